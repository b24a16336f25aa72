// The rules of the plan, whose rows give a precinct and its district, in words or in CSV.
import csv
import ./adjacency_file { known_precinct }
import ./characters { has_legible_words, is_legible }
import ./mistakes { invalid }
import ./numbering { Numbering }
import ./state_map { DistrictId, PrecinctId, StateMap }

pub type PlanFormat = words | csv

// The first row of a CSV plan.
pub data Header { line: Size, first: Text, second: Text }

// Returns each precinct's district, or none where the plan leaves it out.
pub fn read_plan(
  plan: Str,
  ids: Map<Text, PrecinctId>,
  edit districts: Numbering,
) -> List<DistrictId?> {
  proved require has_legible_words(plan)
  claim if succeeds { are_assigned(plan.lines(), ids, result, districts) }

  var district_of = List<DistrictId?>.filled(ids.size, none)
  for index, text in plan.lines() {
    invariant are_assigned(plan.lines()[..index], ids, district_of, districts)

    line = index + 1
    words = text.words().list()
    if words.is_empty() { continue }
    [name, district] = words else fail invalid(:plan, line, "expected a precinct and its district")
    id = unassigned_precinct(ids, district_of, name, line)
    district_of[id] = districts.number(district)
  }

  district_of
}

// Like `read_plan`, for a plan in CSV.
pub fn read_csv_plan(
  plan: Str,
  ids: Map<Text, PrecinctId>,
  edit districts: Numbering,
) -> List<DistrictId?> {
  proved require has_distinct_ids(ids)
  claim if succeeds { are_placed(plan.lines(), ids, result, districts) }
  claim if succeeds {
    every at, text in plan.lines() {
      if csv_fields(text) is [first, second] and has_other_row(plan.lines(), at, second) {
        is_known(ids, first)
      }
    }
  }

  lines = plan.lines()
  if possible_header(lines, ids) is some(header) {
    // Reading the later rows finds their districts, so they're only searched if that stops early.
    later = read_csv_rows(lines, header.line, ids, edit districts) catch e {
      if not has_district(lines[header.line..], header.second) { fail e }
      none
    }

    if later is some(district_of) and not districts.numbers.has(header.second) {
      return district_of
    }
  }

  // There's no header, so a first row with an unknown precinct is refused like any other.
  read_csv_rows(lines, 0, ids, edit districts)
}

// Returns the first row, unless it names a precinct. It's a header if no later row has its
// district.
fn possible_header(lines: [Str], ids: Map<Text, PrecinctId>) -> Header? {
  claim if succeeds and result is some(header) {
    1 <= header.line <= lines.size
      and (every text in lines[..header.line - 1] { csv_fields(text).is_empty() })
      and csv_fields(lines[header.line - 1]) is [first, second]
      and not is_known(ids, first)
      and second == header.second
  }

  index = try lines.find_where(text => not text.trim().is_empty())
  line = index + 1
  (first, second) = read_csv_row(lines[index], line)
  if ids.has(first) { none } else { Header { line, first, second } }
}

// A line that isn't a row of two fields has no district.
fn has_district(lines: [Str], district: Str) -> Bool {
  for index, text in lines {
    if text.trim().is_empty() { continue }
    (_, second) = read_csv_row(text, index + 1) catch _ { continue }
    if second == district { return true }
  }

  false
}

// Returns the row that was skipped, if any, when this map was read from this plan.
pub fn skipped_header(map: StateMap, plan: Str, format: PlanFormat) -> Header? {
  match format {
    :words => none
    :csv => possible_header(plan.lines(), map.ids)
  }
}

// Reads all but the first `skipped` lines.
fn read_csv_rows(
  lines: [Str],
  skipped: Size,
  ids: Map<Text, PrecinctId>,
  edit districts: Numbering,
) -> List<DistrictId?> {
  proved require has_distinct_ids(ids) and skipped <= lines.size
  proved require every text in lines[..skipped] {
    if csv_fields(text) is [first, _] { not is_known(ids, first) }
  }

  claim if succeeds { are_placed(lines, ids, result, districts) }
  claim if succeeds { are_read(lines[skipped..], ids, districts) }

  var district_of = List<DistrictId?>.filled(ids.size, none)
  for index, text in lines {
    invariant are_placed(lines[..index], ids, district_of, districts)
    invariant index <= skipped or are_read(lines[skipped..index], ids, districts)

    line = index + 1
    if line <= skipped or text.trim().is_empty() { continue }
    (name, district) = read_csv_row(text, line)
    if district.is_empty() { fail invalid(:plan, line, "precinct {name} has no district") }

    // It would pass "1" and "1 " off as two districts, and a checker would take "District 1" for
    // two words.
    if has_white_space(district) {
      fail invalid(:plan, line, "district {district} has white space in its name")
    }

    id = unassigned_precinct(ids, district_of, name, line)
    district_of[id] = districts.number(district)
  }

  district_of
}

// Takes one line, since a field never runs on to the next.
pub fn read_csv_row(text: Str, line: Int) -> (Text, Text) {
  proved require not text.trim().is_empty()
  claim if succeeds {
    csv_fields(text) is [first, second] and first == result.0 and second == result.1
  }

  // A lone CR is white space, as in the other files, but `csv` would refuse it even in a header.
  rows = csv.rows(text.replace("\r", " "), ',') catch e {
    fail invalid(:plan, line, "{e.kind.message()}")
  }

  [[first, second]] =
    rows else fail invalid(:plan, line, "expected two fields, a precinct and its district")
  (first, second)
}

// White space is the only illegible thing left in a file that has no forbidden character.
fn has_white_space(field: Str) -> Bool {
  claim result == not is_legible(field)

  field.chars.first_where(characters.is_illegible) is not none
}

fn unassigned_precinct(
  ids: Map<Text, PrecinctId>,
  district_of: [DistrictId?],
  name: Str,
  line: Int,
) -> PrecinctId {
  id = known_precinct(ids, name, :plan, line)
  if district_of[id] is not none { fail invalid(:plan, line, "precinct {name} is listed twice") }
  id
}

// Returns the district of this name, if the plan has one, and refuses a plan that has no other.
pub fn read_water(map: StateMap, name: [u8]) -> DistrictId? {
  claim fails == (map.districts is [only] and only.name == name)
  claim if succeeds {
    every id, district in map.districts { (result == id) == (district.name == name) }
  }

  water = try map.districts.find_where(district => district.name == name)

  // Such a plan would otherwise pass, with nothing judged.
  if map.districts.size == 1 { fail invalid(:plan, none, "it has only water") }
  water
}

// The rest are terms for the claims above.

spec fn are_assigned(
  lines: [Str],
  ids: Map<Text, PrecinctId>,
  district_of: [DistrictId?],
  districts: Numbering,
) -> Bool {
  every text in lines {
    if text.word_list() is [name, district] {
      any known, id in ids {
        known == name and any title, number in districts.numbers {
          title == district and district_of.get(id) == some(some(number))
        }
      }
    }
  }
}

// The fields of a line, as RFC 4180 has them. A blank line has none.
pub spec fn csv_fields(text: Str) -> List<List<u8>> {
  if text.trim().is_empty() { return [] }
  csv.table_of(csv.without_bom(text.bytes.replace("\r", " "), true), ',').first() else []
}

// Whether a row other than the one at `at` has this district.
pub spec fn has_other_row(lines: [Str], at: Int, district: [u8]) -> Bool {
  any other, text in lines {
    other != at and csv_fields(text) is [_, second] and second == district
  }
}

// Whether some row puts the precinct in this district, and no row puts it in another.
pub spec fn is_placed(lines: [Str], precinct: [u8], district: [u8]) -> Bool {
  (any text in lines { csv_fields(text) is [first, _] and first == precinct })
    and every text in lines {
      if csv_fields(text) is [first, second] and first == precinct { second == district }
    }
}

spec fn are_placed(
  lines: [Str],
  ids: Map<Text, PrecinctId>,
  district_of: [DistrictId?],
  districts: Numbering,
) -> Bool {
  every name, id in ids {
    if district_of.get(id) is some(some(number)) {
      any title, at in districts.numbers { at == number and is_placed(lines, name, title) }
    } else {
      every text in lines { not (csv_fields(text) is [first, _] and first == name) }
    }
  }
}

spec fn has_distinct_ids(ids: Map<Text, PrecinctId>) -> Bool {
  every a, i in ids {
    every b, j in ids { i != j or a == b }
  }
}

spec fn is_known(ids: Map<Text, PrecinctId>, precinct: [u8]) -> Bool {
  any name, _ in ids { name == precinct }
}

// Whether each row names a known precinct, and its district has been numbered.
spec fn are_read(lines: [Str], ids: Map<Text, PrecinctId>, districts: Numbering) -> Bool {
  every text in lines {
    if csv_fields(text) is [first, second] {
      is_known(ids, first) and any title, _ in districts.numbers { title == second }
    }
  }
}
