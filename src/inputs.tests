import ./state_map { Region }

test "a map has each precinct's county, district and neighbors" {
  map = read_map("a1 Ash a2\nb1 Birch a2\na2 Ash a1 b1\n", "b1 east\na1 west\na2 east\n")
  expect map.precincts == [
    Precinct { name: "a1", county: 0, district: 1, neighbors: [2] },
    Precinct { name: "b1", county: 1, district: 0, neighbors: [2] },
    Precinct { name: "a2", county: 0, district: 0, neighbors: [0, 1] },
  ]
  expect map.counties
    == [Region { name: "Ash", precincts: [0, 2] }, Region { name: "Birch", precincts: [1] }]
  expect map.districts
    == [Region { name: "east", precincts: [1, 2] }, Region { name: "west", precincts: [0] }]
}

test "a border counts once and both ways, and no precinct borders itself" {
  map = read_map("a Ash b b a\nb Ash\n", "a 1\nb 1\n")
  expect map.precincts[0].neighbors == [1] and map.precincts[1].neighbors == [0]
}

test "blank lines, tabs, CR LF and a byte-order mark make no difference" {
  plain = read_map("a Ash b\nb Birch\n", "a 1\nb 2\n")
  expect read_map("\u{feff}a\tAsh  b\r\n\r\n b Birch", "\u{feff}a 1\r\n \r\nb\t2") == plain
}

test "allowances keep their order and their words, even if they repeat or already touch" {
  map = read_map("a Ash b\nb Ash\ni Birch\n", "a 1\nb 1\ni 2\n")
  expect read_allowances(map, each("", "\u{feff}", " \r\n\n")).is_empty()
  expect read_allowances(map, "\u{feff}i\ta  ferry from\tPort Ash \r\n\ni a ferry\na b bridge") == [
    Allowance { from: 2, to: 0, reason: "ferry from Port Ash" },
    Allowance { from: 2, to: 0, reason: "ferry" },
    Allowance { from: 0, to: 1, reason: "bridge" },
  ]
}

fn mistake(adjacency: Str, plan: Str, allowances: Str = "") -> Text {
  _ = read_allowances(read_map(adjacency, plan, allowances), allowances) catch e {
    return "{e.source.name} {e.line else 0}: {e.message.unquoted()}"
  }

  "none"
}

test "each mistake is reported with its file and line" {
  expect mistake("\n", "") == "adjacency 0: it has no precincts"
  expect mistake("a Ash\n\nb\n", "")
    == "adjacency 3: expected a precinct, its county and its neighbors"
  expect mistake("a Ash\na Birch\n", "") == "adjacency 2: precinct a is listed twice"
  expect mistake("a Ash z\n", "") == "adjacency 1: neighbor z has no line of its own"
  expect mistake("a Ash\n", each("a", "a 1 2")) == "plan 1: expected a precinct and its district"
  expect mistake("a Ash\n", "a 1\nz 1") == "plan 2: precinct z isn't in the adjacency file"
  expect mistake("a Ash\n", "a 1\na 1") == "plan 2: precinct a is listed twice"
  expect mistake("a Ash\nb Ash\n", "a 1") == "plan 0: precinct b has no district"
}

test "a bad allowance is reported with its line, even if it would be ignored" {
  (line, message) = each(
    ("a", "expected two precincts and a reason"),
    ("a b ", "expected two precincts and a reason"),
    ("a a loop", "precinct a is named twice"),
    ("z a ferry", "precinct z isn't in the adjacency file"),
    ("a Ash ferry", "precinct Ash isn't in the adjacency file"),
  )
  expect mistake("a Ash\nb Ash\n", "a 1\nb 2\n", "a b ferry\n\n{line}\noops\n")
    == "allowances 3: {message}"
}

test "damaged files are read or refused, and never crash" (position: u8, new_byte: u8?) {
  var bytes = copy "a Ash b c\nb Ash a\nc Birch\n|a 1\nb 2\nc 1\n|a c old bridge\n".bytes
  at = Int(position) % bytes.size
  if new_byte is some(byte) { bytes[at] = byte } else { bytes.truncate(at) }
  text = bytes.utf8_lossy()
  files = text.split('|').list()
  _ = mistake(files[0], files.get(1) else "", files.get(2) else "")
}

const sample_files = [
  "a Ash b\r\n\nb\tDoña\n",
  "a 1\n\u{c}\nb\r2",
  "a b\tferry\r\n\nb a old bridge",
]

// There's one of each class, and a byte-order mark.
table Mark       | text: Str   | code: Str {
  vertical_tab   | "\u{b}"     | "000B"
  next_line      | "\u{85}"    | "0085"
  number_sign    | "\u{600}"   | "0600"
  no_break_space | "\u{a0}"    | "00A0"
  line_end       | "\u{2028}"  | "2028"
  paragraph_end  | "\u{2029}"  | "2029"
  hangul_filler  | "\u{3164}"  | "3164"
  variation      | "\u{e01ef}" | "E01EF"
  byte_order     | "\u{feff}"  | "FEFF"
}

test "an invisible character is refused wherever it is, but for one byte-order mark at the start" {
  source = each(Source.all)
  mark = each(Mark.all)
  start = each("", "\u{feff}")
  sample = sample_files[Int(source)]
  for at in 0..=sample.size {
    if not sample.is_boundary(at) { continue }
    var files = sample_files.map(file => start + file)
    files[Int(source)] = start + sample[..at] + mark.text + sample[at..]
    line = sample[..at].count("\n") + 1
    expect mistake(files[0], files[1], files[2])
      == if mark == :byte_order and start == "" and at == 0 {
        "none"
      } else {
        "{source.name} {line}: it has the invisible character U+{mark.code}"
      }
  }
}
