import ./mistakes { Source }
import ./samples { map_of, mistake }
import ./state_map { Region }

const sample_files = [
  "a Ash b\r\n\nb\tDoña\n",
  "a 1\n\u{c}\nb\r2",
  "a b\tferry\r\n\nb a old bridge",
]

// There's one of each class, a byte-order mark, and the first and last reserved characters.
table Mark       | text: Str    | code: Str {
  vertical_tab   | "\u{b}"      | "000B"
  next_line      | "\u{85}"     | "0085"
  number_sign    | "\u{600}"    | "0600"
  no_break_space | "\u{a0}"     | "00A0"
  line_end       | "\u{2028}"   | "2028"
  paragraph_end  | "\u{2029}"   | "2029"
  hangul_filler  | "\u{3164}"   | "3164"
  variation      | "\u{e01ef}"  | "E01EF"
  byte_order     | "\u{feff}"   | "FEFF"
  first_reserved | "\u{10fe80}" | "10FE80"
  last_reserved  | "\u{10feff}" | "10FEFF"
}

test "a map has each precinct's county, district and neighbors" {
  map = map_of("a1 Ash a2\nb1 Birch a2\na2 Ash a1 b1\n", "b1 east\na1 west\na2 east\n")
  expect map.precincts == [
    Precinct { name: "a1", county: 0, district: 1, neighbors: [2] },
    Precinct { name: "b1", county: 1, district: 0, neighbors: [2] },
    Precinct { name: "a2", county: 0, district: 0, neighbors: [0, 1] },
  ]
  expect map.counties
    == [Region { name: "Ash", precincts: [0, 2] }, Region { name: "Birch", precincts: [1] }]
  expect map.districts
    == [Region { name: "east", precincts: [1, 2] }, Region { name: "west", precincts: [0] }]
}

test "blank lines, tabs, CR LF and a byte-order mark make no difference" {
  plain = map_of("a Ash b\nb Birch\n", "a 1\nb 2\n")
  expect map_of("\u{feff}a\tAsh \t b\r\n\r\n b  Birch", "\u{feff}a 1\r\n \r\nb\t2") == plain
}

test "a forbidden character is refused wherever it is, but for one byte-order mark at the start" {
  source = each(Source.all)
  mark = each(Mark.all)
  kind = if mark is :first_reserved | :last_reserved { "reserved" } else { "invisible" }
  start = each("", "\u{feff}")
  sample = sample_files[Int(source)]
  for at in 0..=sample.size {
    if not sample.is_boundary(at) { continue }
    var files = sample_files.map(file => start + file)
    files[Int(source)] = start + sample[..at] + mark.text + sample[at..]
    line = sample[..at].count("\n") + 1
    expect mistake(files[0], files[1], files[2])
      == if mark == :byte_order and start == "" and at == 0 {
        "none"
      } else {
        "{source.name} {line}: it has the {kind} character U+{mark.code}"
      }
  }
}

test "damaged files are read or refused, and never crash" (position: u8, new_byte: u8?) {
  var bytes = copy "a Ash b c\nb Ash a\nc Birch\n|a 1\nb 2\nc 1\n|a c old bridge\n".bytes
  at = Int(position) % bytes.size
  if new_byte is some(byte) { bytes[at] = byte } else { bytes.truncate(at) }
  text = bytes.utf8_lossy()
  files = text.split('|').list()
  _ = mistake(files[0], files.get(1) else "", files.get(2) else "")
}
