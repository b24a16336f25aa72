// The rules of the plan, whose rows give a precinct and its district, in words or in CSV.
import csv
import ./adjacency_file { Adjacency, is_index }
import ./characters { is_legible }
import ./mistakes { InvalidInput, invalid, unknown_precinct }
import ./numbering { Numbering }
import ./state_map { DistrictId, PrecinctId, StateMap }

pub type PlanFormat = words | csv

pub data Row { line: Size, precinct: Text, district: Text }

// `header` is the row that was skipped, if any.
pub data Plan { district_of: List<DistrictId>, districts: Numbering, header: Row? }

// A CSV plan's first row is a header if it names no precinct, and no later row has its district.
// That's settled as the rows are read, so that none is parsed twice.
pub fn read(file: Str, format: PlanFormat, adjacency: Adjacency) -> Plan {
  proved require is_index(adjacency.ids, adjacency.rows)

  // Every precinct has a row, and is in the district that it names.
  claim if succeeds {
    result.district_of.size == adjacency.rows.size and every id, row in adjacency.rows {
      is_placed_in(file.lines(), format, row.name, result.districts, result.district_of[id])
    }
  }

  // Every row names a precinct, unless it's in CSV and no other row has its district.
  claim if succeeds {
    every at, text in file.lines() {
      if fields(text, format) is [first, second]
          and (format == :words or has_other_row(file.lines(), at, second)) {
        is_known(adjacency.ids, first)
      }
    }
  }

  ids = adjacency.ids
  lines = file.lines()
  header = if format == :csv { unknown_first_row(lines, ids) } else { none }
  var assigned = List<DistrictId?>.filled(adjacency.rows.size, none), districts = Numbering()
  var mistake: InvalidInput? = none
  for index, text in lines {
    invariant mistake is not none or are_placed(lines[..index], format, ids, assigned, districts)
    invariant mistake is not none or are_known(lines[..index], format, ids, header)

    // The first mistake waits for the other rows only if they could still rule out the header.
    if mistake is not none and header is none { break }
    line = index + 1
    if header?.line == line or text.trim().is_empty() { continue }
    row = read_row(text, line, format) catch e {
      mistake = mistake else e
      continue
    }

    // If its district comes again, the first row is an ordinary one, and its mistake comes first.
    if header is some(first) and first.district == row.district {
      fail district_mistake(first) else unknown_precinct(first.precinct, :plan, first.line)
    }

    if mistake is none {
      assign(row, ids, edit assigned, edit districts) catch e { mistake = e }
    }
  }

  if mistake is some(e) { fail e }
  Plan { district_of: districts_of_all(assigned, adjacency.rows), districts, header }
}

// Returns a CSV plan's first row if it names no precinct. That's either a header or a mistake.
fn unknown_first_row(lines: [Str], ids: Map<Text, PrecinctId>) -> Row? {
  claim if succeeds and result is some(row) {
    1 <= row.line <= lines.size
      and (every text in lines[..row.line - 1] { csv_fields(text).is_empty() })
      and csv_fields(lines[row.line - 1]) is [first, second]
      and not is_known(ids, first)
      and second == row.district
  }

  index = try lines.find_where(text => not text.trim().is_empty())
  row = read_row(lines[index], index + 1, :csv)
  if ids.has(row.precinct) { none } else { row }
}

fn read_row(text: Str, line: Size, format: PlanFormat) -> Row {
  proved require not text.trim().is_empty()
  claim if succeeds {
    result.line == line
      and fields(text, format) is [first, second]
      and first == result.precinct
      and second == result.district
  }

  match format {
    :words => read_word_row(text, line)
    :csv => read_csv_row(text, line)
  }
}

fn read_word_row(text: Str, line: Size) -> Row {
  var words = text.words()
  (some(precinct), some(district), none) = (words.next(), words.next(), words.next())
    else fail invalid(:plan, line, "expected a precinct and its district")
  Row { line, precinct, district }
}

// Takes one line, since a field never runs on to the next.
fn read_csv_row(text: Str, line: Size) -> Row {
  // A lone CR is white space, as in the other files, but `csv` would refuse it even in a header.
  rows = csv.rows(text.replace("\r", " "), ',') catch e {
    fail invalid(:plan, line, "{e.kind.message()}")
  }

  [[precinct, district]] =
    rows else fail invalid(:plan, line, "expected two fields, a precinct and its district")
  Row { line, precinct, district }
}

fn assign(
  row: Row,
  ids: Map<Text, PrecinctId>,
  edit assigned: List<DistrictId?>,
  edit districts: Numbering,
) {
  if district_mistake(row) is some(mistake) { fail mistake }
  id = ids.get(row.precinct) else fail unknown_precinct(row.precinct, :plan, row.line)
  if assigned[id] is not none {
    fail invalid(:plan, row.line, "precinct {row.precinct} is listed twice")
  }

  assigned[id] = districts.number(row.district)
}

// Only CSV has a way to write these. White space would pass "1" and "1 " off as two districts, and
// a checker would take "District 1" for two words.
fn district_mistake(row: Row) -> InvalidInput? {
  if row.district.is_empty() {
    invalid(:plan, row.line, "precinct {row.precinct} has no district")
  } else if has_white_space(row.district) {
    invalid(:plan, row.line, "district {row.district} has white space in its name")
  } else {
    none
  }
}

// White space is the only illegible thing left in a file that has no forbidden character.
fn has_white_space(field: Str) -> Bool {
  claim result == not is_legible(field)

  field.chars.first_where(characters.is_illegible) is not none
}

// Refuses a plan that leaves out a precinct.
fn districts_of_all(assigned: [DistrictId?], rows: [adjacency_file.Row]) -> List<DistrictId> {
  claim if succeeds {
    result.size == rows.size
      and every id, district in result { assigned.get(id) == some(some(district)) }
  }

  var district_of = List<DistrictId>()
  for id, row in rows {
    district = assigned[id] else fail invalid(:plan, none, "precinct {row.name} has no district")
    district_of.push(district)
  }

  district_of
}

// Returns the district of this name, if the plan has one, and refuses a plan that has no other.
pub fn read_water(map: StateMap, name: [u8]) -> DistrictId? {
  claim fails == (map.districts is [only] and only.name == name)
  claim if succeeds {
    every id, district in map.districts { (result == id) == (district.name == name) }
  }

  water = try map.districts.find_where(district => district.name == name)

  // Such a plan would otherwise pass, with nothing judged.
  if map.districts.size == 1 { fail invalid(:plan, none, "it has only water") }
  water
}

// The rest are terms for the claims above.

spec fn fields(text: Str, format: PlanFormat) -> List<List<u8>> {
  match format {
    :words => text.word_list()
    :csv => csv_fields(text)
  }
}

// The fields of a line, as RFC 4180 has them. A blank line has none.
pub spec fn csv_fields(text: Str) -> List<List<u8>> {
  if text.trim().is_empty() { return [] }
  csv.table_of(csv.without_bom(text.bytes.replace("\r", " "), true), ',').first() else []
}

// Whether a CSV row other than the one at `at` has this district.
pub spec fn has_other_row(lines: [Str], at: Int, district: [u8]) -> Bool {
  any other, text in lines {
    other != at and csv_fields(text) is [_, second] and second == district
  }
}

// Whether some row puts the precinct in this district, and no row puts it in another.
pub spec fn is_placed(lines: [Str], format: PlanFormat, precinct: [u8], district: [u8]) -> Bool {
  (any text in lines { fields(text, format) is [first, _] and first == precinct })
    and every text in lines {
      if fields(text, format) is [first, second] and first == precinct { second == district }
    }
}

// The same, for a district that's known by its number.
pub spec fn is_placed_in(
  lines: [Str],
  format: PlanFormat,
  precinct: [u8],
  districts: Numbering,
  number: DistrictId,
) -> Bool {
  any title, at in districts.numbers { at == number and is_placed(lines, format, precinct, title) }
}

// Whether just the precincts that these lines name have been assigned, each as its row says.
spec fn are_placed(
  lines: [Str],
  format: PlanFormat,
  ids: Map<Text, PrecinctId>,
  assigned: [DistrictId?],
  districts: Numbering,
) -> Bool {
  every name, id in ids {
    if assigned.get(id) is some(some(number)) {
      is_placed_in(lines, format, name, districts, number)
    } else {
      every text in lines { not (fields(text, format) is [first, _] and first == name) }
    }
  }
}

// Whether each row, apart from the header, names a precinct and hasn't the header's district.
spec fn are_known(
  lines: [Str],
  format: PlanFormat,
  ids: Map<Text, PrecinctId>,
  header: Row?,
) -> Bool {
  every at, text in lines {
    if header?.line != at + 1 and fields(text, format) is [first, second] {
      is_known(ids, first) and not (header is some(row) and row.district == second)
    }
  }
}

spec fn is_known(ids: Map<Text, PrecinctId>, precinct: [u8]) -> Bool {
  any name, _ in ids { name == precinct }
}
