import ./adjacency_file { Row }
import ./exceptions { Allowance }
import ./grids { RowStyle }
import ./mistakes { InvalidInput, Source }
import ./samples { map_of }
import ./state_map { Region }

test "a map has each precinct's county, district and neighbors" {
  map = map_of("a1 Ash a2\nb1 Birch a2\na2 Ash a1 b1\n", "b1 east\na1 west\na2 east\n")
  expect map.precincts == [
    Precinct { name: "a1", county: 0, district: 1, neighbors: [2] },
    Precinct { name: "b1", county: 1, district: 0, neighbors: [2] },
    Precinct { name: "a2", county: 0, district: 0, neighbors: [0, 1] },
  ]
  expect map.counties
    == [Region { name: "Ash", precincts: [0, 2] }, Region { name: "Birch", precincts: [1] }]
  expect map.districts
    == [Region { name: "east", precincts: [1, 2] }, Region { name: "west", precincts: [0] }]
}

test "a border counts once and both ways, and no precinct borders itself" {
  map = map_of("a Ash b b a\nb Ash\n", "a 1\nb 1\n")
  expect map.precincts[0].neighbors == [1] and map.precincts[1].neighbors == [0]
}

test "blank lines, tabs, CR LF and a byte-order mark make no difference" {
  plain = map_of("a Ash b\nb Birch\n", "a 1\nb 2\n")
  expect map_of("\u{feff}a\tAsh \t b\r\n\r\n b  Birch", "\u{feff}a 1\r\n \r\nb\t2") == plain
}

test "allowances keep their order and their words, even if they repeat or already touch" {
  map = map_of("a Ash b\nb Ash\ni Birch\n", "a 1\nb 1\ni 2\n")
  expect allowance_file.read(map, each("", "\u{feff}", " \r\n\n")).is_empty()
  expect allowance_file.read(map, "\u{feff}i\ta  ferry from\tPort Ash \r\n\ni a ferry\na b bridge")
    == [
      Allowance { from: 2, to: 0, reason: "ferry from Port Ash" },
      Allowance { from: 2, to: 0, reason: "ferry" },
      Allowance { from: 0, to: 1, reason: "bridge" },
    ]
}

fn mistake(adjacency: Str, plan: Str, allowances: Str = "", format: PlanFormat = :words) -> Text {
  _ = parse(adjacency, plan, format, AllowText { text: allowances }) catch InvalidInput(e) {
    return "{e.source.name} {e.line else 0}: {e.message.unquoted()}"
  }

  "none"
}

test "each mistake is reported with its file and line" {
  expect mistake("\n", "") == "adjacency 0: it has no precincts"
  expect mistake("a Ash\n\nb\n", "")
    == "adjacency 3: expected a precinct, its county and its neighbors"
  expect mistake("a Ash\na Birch\n", "") == "adjacency 2: precinct a is listed twice"
  expect mistake("a Ash z\n", "") == "adjacency 1: neighbor z has no line of its own"
  expect mistake("a Ash\n", each("a", "a 1 2")) == "plan 1: expected a precinct and its district"
  expect mistake("a Ash\n", "a 1\nz 1") == "plan 2: precinct z isn't in the adjacency file"
  expect mistake("a Ash\n", "a 1\na 1") == "plan 2: precinct a is listed twice"
  expect mistake("a Ash\nb Ash\n", "a 1") == "plan 0: precinct b has no district"
}

test "a county with a space is reported with the lines that are too short, ahead of the rest" {
  spaced = "a county's name can't have a space"
  expect mistake("a Ash z\na Ash\nb\tWard 3\nc\n", "oops") == "adjacency 3: {spaced}"
  expect mistake("c\nb\tWard 3\n", "").starts_with("adjacency 1: expected")
  expect mistake("b\tWard 3\n", "\u{ad}") == "plan 1: it has the invisible character U+00AD"
}

test "a bad allowance is reported with its line, even if it would be ignored" {
  (line, message) = each(
    ("a", "expected two precincts and a reason"),
    ("a b ", "expected two precincts and a reason"),
    ("a\rb ferry", "lines must end in LF or CRLF"),
    ("a \r a", "lines must end in LF or CRLF"),
    ("a a loop", "precinct a is named twice"),
    ("z a ferry", "precinct z isn't in the adjacency file"),
    ("a Ash ferry", "precinct Ash isn't in the adjacency file"),
  )
  expect mistake("a Ash\nb Ash\n", "a 1\nb 2\n", "a b ferry\n\n{line}\noops\n")
    == "allowances 3: {message}"
}

test "however a line of allowances ends, the next one is read or the file is refused" {
  map = map_of("a Ash\nb Ash\n", "a 1\nb 1\n")
  for end in short_texts(4, ["\r", "\n", " ", "\u{c}"]) {
    file = "{end}a b ferry{end}b a bridge{end}"
    if end.has('\n') {
      expect allowance_file.read(map, file).map(allowance => allowance.reason)
        == ["ferry", "bridge"]
    } else if end.has('\r') {
      expect allowance_file.read(map, file) fails InvalidInput { line: some(1), .. }
    }
  }
}

test "damaged files are read or refused, and never crash" (position: u8, new_byte: u8?) {
  var bytes = copy "a Ash b c\nb Ash a\nc Birch\n|a 1\nb 2\nc 1\n|a c old bridge\n".bytes
  at = Int(position) % bytes.size
  if new_byte is some(byte) { bytes[at] = byte } else { bytes.truncate(at) }
  text = bytes.utf8_lossy()
  files = text.split('|').list()
  _ = mistake(files[0], files.get(1) else "", files.get(2) else "")
}

const sample_files = [
  "a Ash b\r\n\nb\tDoña\n",
  "a 1\n\u{c}\nb\r2",
  "a b\tferry\r\n\nb a old bridge",
]

// There's one of each class, a byte-order mark, and the first and last reserved characters.
table Mark       | text: Str    | code: Str {
  vertical_tab   | "\u{b}"      | "000B"
  next_line      | "\u{85}"     | "0085"
  number_sign    | "\u{600}"    | "0600"
  no_break_space | "\u{a0}"     | "00A0"
  line_end       | "\u{2028}"   | "2028"
  paragraph_end  | "\u{2029}"   | "2029"
  hangul_filler  | "\u{3164}"   | "3164"
  variation      | "\u{e01ef}"  | "E01EF"
  byte_order     | "\u{feff}"   | "FEFF"
  first_reserved | "\u{10fe80}" | "10FE80"
  last_reserved  | "\u{10feff}" | "10FEFF"
}

test "an invisible character is refused wherever it is, but for one byte-order mark at the start" {
  source = each(Source.all)
  mark = each(Mark.all)
  kind = if mark is :first_reserved | :last_reserved { "reserved" } else { "invisible" }
  start = each("", "\u{feff}")
  sample = sample_files[Int(source)]
  for at in 0..=sample.size {
    if not sample.is_boundary(at) { continue }
    var files = sample_files.map(file => start + file)
    files[Int(source)] = start + sample[..at] + mark.text + sample[at..]
    line = sample[..at].count("\n") + 1
    expect mistake(files[0], files[1], files[2])
      == if mark == :byte_order and start == "" and at == 0 {
        "none"
      } else {
        "{source.name} {line}: it has the {kind} character U+{mark.code}"
      }
  }
}

const pair = "a Ash b\nb Ash\n"

test "a CSV plan gives the same map, whatever its header, quotes and line ends" {
  start = each("", "\u{feff}", "\u{feff}\r\n \t\n")
  header =
    each("", "Id,District\n", "\"Id, 2020\", New\tdistrict\r\r\n", ",\n", "z,01\n\n", "Id,a\n")
  rows = each("b,2\na,1\n", "\"b\",2\r\n \r\na,\"1\"", "\"b\",\"2\"\n\u{c}\na,1\r\n\r\n")
  expect map_of(pair, start + header + rows, format: :csv) == map_of(pair, "b 2\na 1\n")
}

test "a name in CSV is exactly its field's text" {
  (field, name) = each(
    ("01", "01"),
    ("Doña", "Doña"),
    ("'1';2\\", "'1';2\\"),
    (`"1,A"`, "1,A"),
    (`","`, ","),
    (`"2""B"""`, `2"B"`),
    ("\"\"\"\"", "\""),
  )
  adjacency = "{name} Ash b\nb Ash\n"
  expect map_of(adjacency, "{field},{field}\nb,1\n", format: :csv)
    == map_of(adjacency, "{name} {name}\nb 1\n")
}

fn csv_mistake(plan: Str) -> Text { mistake(pair, plan, format: :csv) }

test "a row that isn't two fields is reported with its line, even if it's the header" {
  (row, message) = each(
    ("b", "expected two fields, a precinct and its district"),
    ("b 1", "expected two fields, a precinct and its district"),
    (`""`, "expected two fields, a precinct and its district"),
    (`"b,1"`, "expected two fields, a precinct and its district"),
    ("b,1,", "expected two fields, a precinct and its district"),
    ("Id,District,County", "expected two fields, a precinct and its district"),
    ("Id,District\rb,1", "expected two fields, a precinct and its district"),
    (`b,"1`, "a quote isn't closed"),
    (`b,"1""`, "a quote isn't closed"),
    ("\"Precinct\nId\",District", "a quote isn't closed"),
    (`b,1"`, "an unquoted cell contains a quote"),
    (`b, "1"`, "an unquoted cell contains a quote"),
    (`"b"c,1`, "there's text after a cell's closing quote"),
    (`Id,"District" `, "there's text after a cell's closing quote"),
  )
  expect csv_mistake("\n{row}\na,1\n") == "plan 2: {message}"
  expect csv_mistake("Id,District\na,1\n\n{row}") == "plan 4: {message}"
}

test "a district in CSV can't be empty or have white space" {
  expect csv_mistake(each("a,", `a,""`)) == "plan 1: precinct a has no district"
  space = each(" ", "\t", "\r", "\u{c}")
  name = each(space, "{space}1", "1{space}", "District{space}1")
  message = csv_mistake("a,1\nb," + each(name, "\"{name}\""))
  expect message.starts_with("plan 2: district ")
  expect message.ends_with(" has white space in its name")
}

test "only the first row can be a header" {
  expect csv_mistake("Id,District\nId,Name\na,1\nb,1")
    == "plan 2: precinct Id isn't in the adjacency file"
  expect csv_mistake("a,1\nz,1\nb,1") == "plan 2: precinct z isn't in the adjacency file"
  expect csv_mistake("a,District\na,1\nb,1") == "plan 2: precinct a is listed twice"
  expect csv_mistake(each("", "Id,District", "A,2\nb,1", "a ,2\nb,1"))
    == "plan 0: precinct a has no district"
}

test "a first row whose district comes again is an ordinary row, with its mistakes in order" {
  (plan, message) = each(
    ("z,1\n\nb,2\na,\"1\"", "precinct z isn't in the adjacency file"),
    ("A,1\nb,1", "precinct A isn't in the adjacency file"),
    ("a ,1\nb,1", `precinct "a " isn't in the adjacency file`),
    ("Id,District\nId,District\na,1\nb,1", "precinct Id isn't in the adjacency file"),
    ("z,1\n\"\n\ny,2\na,1", "precinct z isn't in the adjacency file"),
    ("z,Ward 1\na,Ward 1", `district "Ward 1" has white space in its name`),
    ("z,\na,1\nb,", "precinct z has no district"),
  )
  expect csv_mistake(plan) == "plan 1: {message}"
}

test "a CSV plan's mistakes are reported in the same order as any other's" {
  expect csv_mistake("\"\n\"a\u{a0}\",1") == "plan 2: it has the invisible character U+00A0"
  expect csv_mistake("Id\u{ad},District\na,1\nb,1")
    == "plan 1: it has the invisible character U+00AD"
  expect csv_mistake("Id,\u{10fe9b}\n\"") == "plan 1: it has the reserved character U+10FE9B"
  expect csv_mistake("a,1\n\u{feff}b,1") == "plan 2: it has the invisible character U+FEFF"
  expect mistake("a Ash z\n", "\"", format: :csv)
    == "adjacency 1: neighbor z has no line of its own"
  expect csv_mistake("a,1\nz,1\n\"") == "plan 2: precinct z isn't in the adjacency file"
  expect csv_mistake("a,1\n\"a\",1\nb,") == "plan 2: precinct a is listed twice"
  expect csv_mistake("a,1\nz,\nz,1") == "plan 2: precinct z has no district"
  expect mistake(pair, "a,1\n", "oops", :csv) == "plan 0: precinct b has no district"
}

test "a damaged CSV plan is read or refused, and never crashes" (position: u8, new_byte: u8?) {
  var bytes = copy "Id,\"District\"\r\n\"a\",\"1,\"\"é\"\"\"\nb,2\n".bytes
  at = Int(position) % bytes.size
  if new_byte is some(byte) { bytes[at] = byte } else { bytes.truncate(at) }
  _ = csv_mistake(bytes.utf8_lossy())
}

const odd_names = ["1", "a,\"b\"", "01"]

// The last of those names isn't a precinct's.
const odd_adjacency = "1 Ash a,\"b\"\na,\"b\" Ash\n"

test "a plan has the same map or the same mistake in CSV as in words" (
  districts: [grids.Label; 3],
  styles: [RowStyle; 4],
) {
  // The header is level with a blank line, so that mistakes have the same line numbers.
  var in_words = "\n", in_csv = grids.csv_row("Id", "District", styles[3])
  for at in 0..each(0..=3) {
    precinct = odd_names[each(0..3)]
    district = odd_names[districts[at]]
    in_words.add("{precinct} {district}\n")
    in_csv.add(grids.csv_row(precinct, district, styles[at]))
  }

  expected = mistake(odd_adjacency, in_words)
  expect mistake(odd_adjacency, in_csv, format: :csv) == expected
  if expected == "none" {
    expect map_of(odd_adjacency, in_csv, format: :csv) == map_of(odd_adjacency, in_words)
  }
}

fn short_texts(max_size: Int, letters: [Str] = ["a", " ", ",", "\""]) -> List<Text> {
  if max_size == 0 { return [""] }
  var texts: List<Text> = [""]
  for rest in short_texts(max_size - 1, letters) {
    for first in letters { texts.push(first + rest) }
  }

  texts
}

test "a short line is a row exactly when it's a way to write two fields" {
  var written = Map<Text, (Text, Text)>()
  for first in short_texts(6) {
    for second in short_texts(6 - first.size) {
      for quotes in 0..4 {
        style = RowStyle {
          quotes_precinct: quotes >= 2,
          quotes_district: quotes % 2 == 1,
          ends_in_crlf: false,
        }

        written[grids.csv_row(first, second, style)] = (first, second)
      }
    }
  }

  for text in short_texts(7) {
    if written.get(text + "\n") is some((precinct, district)) {
      expect plan_file.read_csv_row(text, 1) == plan_file.Row { line: 1, precinct, district }
    } else {
      expect plan_file.read_csv_row(text, 1) fails InvalidInput { .. }
    }
  }
}

// A line of a plan. A broken one isn't a row, and so has no district.
data DrawnRow { precinct: grids.Label, district: grids.Label, style: RowStyle, is_broken: Bool }

test "a CSV plan is read like one in words, but for a first row that can only be a header" (
  drawn: [DrawnRow; 4],
) {
  rows = drawn[..each(1..=4)]
  first = rows[0]
  is_header = not first.is_broken
    and odd_names[first.precinct] == "01"
    and not rows[1..].any(row => not row.is_broken and row.district == first.district)
  var in_words = "", in_csv = ""
  for at, row in rows {
    precinct = odd_names[row.precinct]
    district = odd_names[row.district]
    if row.is_broken {
      in_words.add("x y {district}\n")
      in_csv.add("x,{grids.csv_row("y", district, row.style)}")
    } else {
      in_words.add(if at == 0 and is_header { "\n" } else { "{precinct} {district}\n" })
      in_csv.add(grids.csv_row(precinct, district, row.style))
    }
  }

  expected = mistake(odd_adjacency, in_words)
  expect mistake(odd_adjacency, in_csv, format: :csv).replace("two fields, ", "") == expected
  if expected == "none" {
    expect map_of(odd_adjacency, in_csv, format: :csv) == map_of(odd_adjacency, in_words)
  }
}

test "a county that has a cell of its own is read whole, or its line is refused" {
  for line in short_texts(7, ["é", " ", "\t", each("\r", "\u{c}")]) {
    words = line.words().list()
    if words.size < 2 { continue }

    // These are the cells that a spreadsheet would show, without the blank ones.
    cells = line.split('\t').map(cell => cell.trim()).filter(cell => not cell.is_empty())
    county = if cells[0] == words[0] { cells[1] } else { words[1] }
    adjacency = "\n{line}\n"
    if county.words().count() == 1 {
      expect read_rows(adjacency)
        == [Row { line: 2, name: words[0], county, neighbors: copy words[2..] }]
    } else {
      expect mistake(adjacency, "") == "adjacency 2: a county's name can't have a space"
    }
  }
}
