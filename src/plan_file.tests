import ./grids { RowStyle }
import ./samples { map_of, mistake, short_texts }

const pair = "a Ash b\nb Ash\n"

fn csv_mistake(plan: Str) -> Text { mistake(pair, plan, format: :csv) }

const odd_names = ["1", "a,\"b\"", "01"]

// The last of those names isn't a precinct's.
const odd_adjacency = "1 Ash a,\"b\"\na,\"b\" Ash\n"

// A line of a plan. A broken one isn't a row, and so has no district.
data DrawnRow { precinct: grids.Label, district: grids.Label, style: RowStyle, is_broken: Bool }

// Expects the same map of the odd names, or the same mistake, which CSV may word a little
// differently.
fn expect_same_reading(in_words: Str, in_csv: Str) {
  expected = mistake(odd_adjacency, in_words).replace("expected a", "expected two fields, a")
  expect mistake(odd_adjacency, in_csv, format: :csv) == expected
  if expected == "none" {
    expect map_of(odd_adjacency, in_csv, format: :csv) == map_of(odd_adjacency, in_words)
  }
}

// Rows

test "each mistake in a plan of words is reported with its line" {
  expect mistake("a Ash\n", each("a", "a 1 2")) == "plan 1: expected a precinct and its district"
  expect mistake("a Ash\n", "a 1\nz 1") == "plan 2: precinct z isn't in the adjacency file"
  expect mistake("a Ash\n", "a 1\na 1") == "plan 2: precinct a is listed twice"
  expect mistake("a Ash\nb Ash\n", "a 1") == "plan 0: precinct b has no district"
}

test "a name in CSV is exactly its field's text" {
  (field, name) = each(
    ("01", "01"),
    ("Doña", "Doña"),
    ("'1';2\\", "'1';2\\"),
    (`"1,A"`, "1,A"),
    (`","`, ","),
    (`"2""B"""`, `2"B"`),
    ("\"\"\"\"", "\""),
  )
  adjacency = "{name} Ash b\nb Ash\n"
  expect map_of(adjacency, "{field},{field}\nb,1\n", format: :csv)
    == map_of(adjacency, "{name} {name}\nb 1\n")
}

test "a row that isn't two fields is reported with its line, even if it's the header" {
  (row, message) = each(
    ("b", "expected two fields, a precinct and its district"),
    ("b 1", "expected two fields, a precinct and its district"),
    (`""`, "expected two fields, a precinct and its district"),
    (`"b,1"`, "expected two fields, a precinct and its district"),
    ("b,1,", "expected two fields, a precinct and its district"),
    ("Id,District,County", "expected two fields, a precinct and its district"),
    ("Id,District\rb,1", "expected two fields, a precinct and its district"),
    (`b,"1`, "a quote isn't closed"),
    (`b,"1""`, "a quote isn't closed"),
    ("\"Precinct\nId\",District", "a quote isn't closed"),
    (`b,1"`, "an unquoted cell contains a quote"),
    (`b, "1"`, "an unquoted cell contains a quote"),
    (`"b"c,1`, "there's text after a cell's closing quote"),
    (`Id,"District" `, "there's text after a cell's closing quote"),
  )
  expect csv_mistake("\n{row}\na,1\n") == "plan 2: {message}"
  expect csv_mistake("Id,District\na,1\n\n{row}") == "plan 4: {message}"
}

test "a short line is a row exactly when it's a way to write two fields" {
  var written = Map<Text, (Text, Text)>()
  for first in short_texts(6) {
    for second in short_texts(6 - first.size) {
      for quotes in 0..4 {
        style = RowStyle {
          quotes_precinct: quotes >= 2,
          quotes_district: quotes % 2 == 1,
          ends_in_crlf: false,
        }

        written[grids.csv_row(first, second, style)] = (first, second)
      }
    }
  }

  for text in short_texts(7) {
    if written.get(text + "\n") is some((precinct, district)) {
      expect read_csv_row(text, 1) == Row { line: 1, precinct, district }
    } else {
      expect read_csv_row(text, 1) fails InvalidInput { .. }
    }
  }
}

test "a district in CSV can't be empty or have white space" {
  expect csv_mistake(each("a,", `a,""`)) == "plan 1: precinct a has no district"
  space = each(" ", "\t", "\r", "\u{c}")
  name = each(space, "{space}1", "1{space}", "District{space}1")
  message = csv_mistake("a,1\nb," + each(name, "\"{name}\""))
  expect message.starts_with("plan 2: district ")
  expect message.ends_with(" has white space in its name")
}

test "a CSV plan's mistakes are reported in the same order as any other's" {
  expect csv_mistake("\"\n\"a\u{a0}\",1") == "plan 2: it has the invisible character U+00A0"
  expect csv_mistake("Id\u{ad},District\na,1\nb,1")
    == "plan 1: it has the invisible character U+00AD"
  expect csv_mistake("Id,\u{10fe9b}\n\"") == "plan 1: it has the reserved character U+10FE9B"
  expect csv_mistake("a,1\n\u{feff}b,1") == "plan 2: it has the invisible character U+FEFF"
  expect mistake("a Ash z\n", "\"", format: :csv)
    == "adjacency 1: neighbor z has no line of its own"
  expect csv_mistake("a,1\nz,1\n\"") == "plan 2: precinct z isn't in the adjacency file"
  expect csv_mistake("a,1\n\"a\",1\nb,") == "plan 2: precinct a is listed twice"
  expect csv_mistake("a,1\nz,\nz,1") == "plan 2: precinct z has no district"
  expect mistake(pair, "a,1\n", "oops", :csv) == "plan 0: precinct b has no district"
}

test "a damaged CSV plan is read or refused, and never crashes" (position: u8, new_byte: u8?) {
  var bytes = copy "Id,\"District\"\r\n\"a\",\"1,\"\"é\"\"\"\nb,2\n".bytes
  at = Int(position) % bytes.size
  if new_byte is some(byte) { bytes[at] = byte } else { bytes.truncate(at) }
  _ = csv_mistake(bytes.utf8_lossy())
}

// Headers

test "a CSV plan gives the same map, whatever its header, quotes and line ends" {
  start = each("", "\u{feff}", "\u{feff}\r\n \t\n")
  header =
    each("", "Id,District\n", "\"Id, 2020\", New\tdistrict\r\r\n", ",\n", "z,01\n\n", "Id,a\n")
  rows = each("b,2\na,1\n", "\"b\",2\r\n \r\na,\"1\"", "\"b\",\"2\"\n\u{c}\na,1\r\n\r\n")
  expect map_of(pair, start + header + rows, format: :csv) == map_of(pair, "b 2\na 1\n")
}

test "only the first row can be a header" {
  expect csv_mistake("Id,District\nId,Name\na,1\nb,1")
    == "plan 2: precinct Id isn't in the adjacency file"
  expect csv_mistake("a,1\nz,1\nb,1") == "plan 2: precinct z isn't in the adjacency file"
  expect csv_mistake("a,District\na,1\nb,1") == "plan 2: precinct a is listed twice"
  expect csv_mistake(each("", "Id,District", "A,2\nb,1", "a ,2\nb,1"))
    == "plan 0: precinct a has no district"
}

test "a first row whose district comes again is an ordinary row, with its mistakes in order" {
  (plan, message) = each(
    ("z,1\n\nb,2\na,\"1\"", "precinct z isn't in the adjacency file"),
    ("A,1\nb,1", "precinct A isn't in the adjacency file"),
    ("a ,1\nb,1", `precinct "a " isn't in the adjacency file`),
    ("Id,District\nId,District\na,1\nb,1", "precinct Id isn't in the adjacency file"),
    ("z,1\n\"\n\ny,2\na,1", "precinct z isn't in the adjacency file"),
    ("z,Ward 1\na,Ward 1", `district "Ward 1" has white space in its name`),
    ("z,\na,1\nb,", "precinct z has no district"),
  )
  expect csv_mistake(plan) == "plan 1: {message}"
}

// CSV against words

test "a plan has the same map or the same mistake in CSV as in words" (
  districts: [grids.Label; 3],
  styles: [RowStyle; 4],
) {
  // The header is level with a blank line, so that mistakes have the same line numbers.
  var in_words = "\n", in_csv = grids.csv_row("Id", "District", styles[3])
  for at in 0..each(0..=3) {
    precinct = odd_names[each(0..3)]
    district = odd_names[districts[at]]
    in_words.add("{precinct} {district}\n")
    in_csv.add(grids.csv_row(precinct, district, styles[at]))
  }

  expect_same_reading(in_words, in_csv)
}

test "a CSV plan is read like one in words, but for a first row that can only be a header" (
  drawn: [DrawnRow; 4],
) {
  rows = drawn[..each(1..=4)]
  first = rows[0]
  is_header = not first.is_broken
    and odd_names[first.precinct] == "01"
    and not rows[1..].any(row => not row.is_broken and row.district == first.district)
  var in_words = "", in_csv = ""
  for at, row in rows {
    precinct = odd_names[row.precinct]
    district = odd_names[row.district]
    if row.is_broken {
      in_words.add("x y {district}\n")
      in_csv.add("x,{grids.csv_row("y", district, row.style)}")
    } else {
      in_words.add(if at == 0 and is_header { "\n" } else { "{precinct} {district}\n" })
      in_csv.add(grids.csv_row(precinct, district, row.style))
    }
  }

  expect_same_reading(in_words, in_csv)
}
