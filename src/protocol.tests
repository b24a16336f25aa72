import ./samples { map_of }

test "a check is sent its own precincts, each border once, and the crossings" {
  map = map_of("a1 Ash a2\na2 Ash b1\nb1 Birch\n", "a1 1\na2 2\nb1 2\n")
  expect county_input(map, 0)
    == "precinct a1 1\nprecinct a2 2\nborder a1 a2\ncrossing a2 b1 Birch\n"
  expect county_input(map, 1) == "precinct b1 2\ncrossing b1 a2 Ash\n"
}

test "a line is blank, a fragment or a link" {
  expect parse_line(each("", " \t")) == :blank
  expect parse_line("fragment 7  a1\ta2 ") == :fragment("7", ["a1", "a2"])
  expect parse_line("link a1 Birch") == :link("a1", "Birch")
}

test "any other line can't be read" {
  expect parse_line(each("ok", "fragment", "fragment 7", "link a1", "link a1 Birch b1")) is none
  expect parse_line(concat(["fragment 7 a", [u8(0xff)]])) is none
}
