# Sewer segment snapping service

An HTTP service that snaps surveyed sewer pipes to manholes, and checks them before they join the city's network.
