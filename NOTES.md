# Notes

## Rules that must always hold
1. A snapped endpoint never moves farther than the tolerance.
2. If two manholes lie equally close to an endpoint, its segment is held, and only a reviewer chooses between them. A tied end is never left with a list other than the existing manholes that are nearest to it.
3. No accepted segment flows uphill, or falls less than the minimum slope for its diameter.
4. No accepted invert is above the ground at its manhole minus the required cover.
5. A segment is judged by its own row's numbers, the standards for its diameter, and the positions and ground of its own manholes, as corrected. The reason for a rejection is true.
6. Nothing that a crew uploaded is lost: the file is kept as it was sent, and each of its segments is accepted, superseded, retired, rejected with a reason, or still waiting.
7. A waiting segment is never stranded: either a reviewer has a decision to make on it, or the service is taking it further.
8. A reviewer can end any segment's wait, and that rejection is final. Sending back an unchanged sheet never lets the row in.
9. A proposed manhole joins the network only when a reviewer confirms it, and never within the tolerance of an existing one.
10. No correction moves a proposal farther than 5 m, or than the tolerance if that's larger.
11. A manhole that's already in the network never moves.
12. No pipe joins the network beside another between the same two manholes unless a reviewer decided that it should.
13. A pipe leaves the network only by a reviewer's decision, and its record is kept.
14. A replacement never leaves both pipes in the network, or neither, whatever else happens at that moment.
15. Replacing a whole upload never takes out a pipe that one of its rows was rejected for duplicating.

## Other rules

### Files
- An upload's id has up to 100 letters, digits, dots, dashes and underscores, and all crews share one set of ids.
- A file is refused whole, and isn't kept, if it isn't CSV, lacks or repeats a column, has a cell that may hide a row, even in its header, or has no segments or too many. A quote mark that has only spaces before it in its cell isn't CSV, and nor is text after a closing quote.
- Blank rows and unknown columns are ignored, as is the case of a column's name.
- A bad row is rejected alone. A row is bad if a cell that's read has over 100 bytes, or if a number is finer than a millimeter, since none is ever rounded.
- A file may have several columns named `reason`, and any of them can make a row `resent`. The cell has to be just that word, in lower case, apart from spaces around it.

### Rejections
- A rejected segment has one reason, which is the first that was found. A row that can't be read, flows uphill or has no minimum slope is rejected before snapping, so it proposes no manhole.
- In the sheet, a row that had a cell too many or too few has a `?` after each number, and is rejected again until the crew takes those off.
- A line break in a cell is an LF, a CR or both. The sheet writes it as one space in any `detail`, such as a reviewer's note, and in a crew's own cell only if that would have the sheet refused.

### Proposals
- An endpoint snaps to an existing manhole even if a proposed one is closer.
- An endpoint with no manhole waits for every open proposal within the tolerance, even one that's made after its row. That one is listed with it only once its segment is snapped again.
- If those proposals leave it no manhole, the reason is `manhole_moved` if one that it last listed was confirmed out of its reach, and otherwise `manhole_rejected`.
- A confirmation goes by the tolerance at the time of confirming.
- A corrected manhole counts only at its corrected position. That's where it has to be clear of other manholes, and where it can take or tie an end, even one that wasn't waiting for it.
- A proposal stays open however its segments were rejected. If it's rejected itself, a later upload can propose the same place again.

### Snapping again
- A waiting segment is snapped again, at both ends, so a manhole that was added meanwhile can take an end or make a tie. That happens just before it's accepted or judged again, when one of its listed proposals is decided, when a manhole is registered or confirmed within a tied end's own tolerance, and when the service starts and finds its tie out of date. It also happens to each outdated conflicting segment of an upload that's replaced whole, whatever its id. Registering a manhole changes no other segment.
- A reviewer can choose only among the manholes that a tie lists at that moment. The choice gives way to a closer manhole that's added before the segment is accepted. It stands against one that's just as close, so that doesn't make the segment `outdated`.

### Conflicts
- A second survey that differs from a pipe in its id or numbers, even by 1 mm or with its ends swapped, is conflicting and not a duplicate.
- A conflicting segment keeps the ground that it shows, however long it has waited. If an end moves, it's checked afresh, so it isn't a duplicate of a pipe at the manholes that it has left.
- A decision that's both `no_conflict` and `outdated` answers `no_conflict`. In the moment between losing its last conflict and being judged again, a segment can still be accepted by `/keep-both`.
- Replacing a whole upload goes by how things stood when the call began. An upload is earlier than another if it was saved first, whatever the clock said, but those from before there were conflicts go by their times.
- A pipe that's taken out still shows what it `replaces`.

### Requests and retries
- A decision's body and query are checked before its manhole, segment or upload is looked up, so a bad one answers 400 even if that's unknown or decided. A null coordinate or an unknown field is bad, as it is for registering. So is a note that's blank, or has over 1,000 bytes.
- Where a decision takes no body, `{}` may have white space and any content type. A `?` with nothing after it isn't a query parameter.
- While the elevation service fails, a try is due at most ten minutes after the last, but only a few are made each second.
