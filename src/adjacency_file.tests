import ./samples { map_of, mistake, short_texts }

test "a border counts once and both ways, and no precinct borders itself" {
  map = map_of("a Ash b b a\nb Ash\n", "a 1\nb 1\n")
  expect map.precincts[0].neighbors == [1] and map.precincts[1].neighbors == [0]
}

test "each mistake in the adjacency file is reported with its line" {
  expect mistake("\n", "") == "adjacency 0: it has no precincts"
  expect mistake("a Ash\n\nb\n", "")
    == "adjacency 3: expected a precinct, its county and its neighbors"
  expect mistake("a Ash\na Birch\n", "") == "adjacency 2: precinct a is listed twice"
  expect mistake("a Ash z\n", "") == "adjacency 1: neighbor z has no line of its own"
}

test "a county with a space is reported with the lines that are too short, ahead of the rest" {
  spaced = "a county's name can't have a space"
  expect mistake("a Ash z\na Ash\nb\tWard 3\nc\n", "oops") == "adjacency 3: {spaced}"
  expect mistake("c\nb\tWard 3\n", "").starts_with("adjacency 1: expected")
  expect mistake("b\tWard 3\n", "\u{ad}") == "plan 1: it has the invisible character U+00AD"
}

test "a county that has a cell of its own is read whole, or its line is refused" {
  for line in short_texts(7, ["é", " ", "\t", each("\r", "\u{c}")]) {
    words = line.words().list()
    if words.size < 2 { continue }

    // These are the cells that a spreadsheet would show, without the blank ones.
    cells = line.split('\t').map(cell => cell.trim()).filter(cell => not cell.is_empty())
    county = if cells[0] == words[0] { cells[1] } else { words[1] }
    adjacency = "\n{line}\n"
    if county.words().count() == 1 {
      expect read_rows(adjacency)
        == [Row { line: 2, name: words[0], county, neighbors: copy words[2..] }]
    } else {
      expect mistake(adjacency, "") == "adjacency 2: a county's name can't have a space"
    }
  }
}
