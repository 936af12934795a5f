fn min_slope(standards: Standards, diameter: Diameter) -> Slope? {
  standards.criteria_for(diameter)?.min_slope
}

test "a diameter between two rows has the narrower one's slope" {
  usual = Standards {}
  expect min_slope(usual, 99) is none
  expect min_slope(usual, 200) == 0.4 and min_slope(usual, 249) == 0.4
  expect min_slope(usual, 250) == 0.28
  expect min_slope(usual, 3000) == 0.046
}

test "a table of slopes can be in any order" {
  slopes = parse_slopes("300:0.2, 100:1.5") else panic("that's a table of slopes")
  expect min_slope(Standards { slopes }, 299) == 1.5
  expect min_slope(Standards { slopes }, 300) == 0.2
}

expect parse_slopes(each("", "200", "200:", "0:1", "200:-1", "200:0.4,", "200:0.4,200:0.5")) is none
expect parse_distance(each("", "-0.1", "0.0005", "101", "1m")) is none
