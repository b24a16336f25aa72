import ./mistakes { InvalidInput }
import ./samples { map_of, mistake, short_texts }

test "allowances keep their order and their words, even if they repeat or already touch" {
  map = map_of("a Ash b\nb Ash\ni Birch\n", "a 1\nb 1\ni 2\n")
  expect read(map, each("", "\u{feff}", " \r\n\n")).is_empty()
  expect read(map, "\u{feff}i\ta  ferry from\tPort Ash \r\n\ni a ferry\na b bridge") == [
    Allowance { from: 2, to: 0, reason: "ferry from Port Ash" },
    Allowance { from: 2, to: 0, reason: "ferry" },
    Allowance { from: 0, to: 1, reason: "bridge" },
  ]
}

test "a bad allowance is reported with its line, even if it would be ignored" {
  (line, message) = each(
    ("a", "expected two precincts and a reason"),
    ("a b ", "expected two precincts and a reason"),
    ("a\rb ferry", "lines must end in LF or CRLF"),
    ("a \r a", "lines must end in LF or CRLF"),
    ("a a loop", "precinct a is named twice"),
    ("z a ferry", "precinct z isn't in the adjacency file"),
    ("a Ash ferry", "precinct Ash isn't in the adjacency file"),
  )
  expect mistake("a Ash\nb Ash\n", "a 1\nb 2\n", "a b ferry\n\n{line}\noops\n")
    == "allowances 3: {message}"
}

test "however a line of allowances ends, the next one is read or the file is refused" {
  map = map_of("a Ash\nb Ash\n", "a 1\nb 1\n")
  for end in short_texts(4, ["\r", "\n", " ", "\u{c}"]) {
    file = "{end}a b ferry{end}b a bridge{end}"
    if end.has('\n') {
      expect read(map, file).map(allowance => allowance.reason) == ["ferry", "bridge"]
    } else if end.has('\r') {
      expect read(map, file) fails InvalidInput { line: some(1), .. }
    }
  }
}
