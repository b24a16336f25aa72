// Reads the adjacency file, the plan and the allowances. All are lines of words, unless the plan is
// in CSV.
import csv
import ./exceptions { Allowance }
import ./characters { is_legible }
import ./state_map { DistrictId, Precinct, PrecinctId, StateMap }

pub type Source = adjacency | plan | allowances
pub type PlanFormat = words | csv

// `line` is none if the mistake is something that the file leaves out.
pub data InvalidInput { source: Source, line: Int?, message: LogLine }

// A line of the adjacency file.
data Row { line: Int, name: Str, county: Str, neighbors: List<Str> }

// The first row of a CSV plan.
pub data Header { line: Size, first: Text, second: Text }

// Numbers names in the order that they first appear.
type Numbering { numbers: Map<Text, Size> = Map() }
  claim every at, entry in @numbers.entry_list() { entry.value == at }
  claim every name, _ in @numbers { is_legible(name) }

fn Numbering.number(edit self, name: Str) -> Size {
  proved require is_legible(name)
  claim @numbers.get(name) == result
  claim every other, number in old @numbers { @numbers.get(other) == number }

  next = @numbers.size
  @numbers.get_or_insert(name, next)
}

fn Numbering.names(self) -> Set<Text> {
  claim every name, number in @numbers { number < result.size and result.keys()[number] == name }
  claim every name in result.keys() { is_legible(name) }

  Set.of(@numbers.keys())
}

// Whether two different precincts touch, which either one's line can say.
spec fn share_border(rows: [Row], a: Int, b: Int) -> Bool {
  0 <= a < rows.size
    and 0 <= b < rows.size
    and a != b
    and (rows[a].neighbors.has(rows[b].name) or rows[b].neighbors.has(rows[a].name))
}

pub spec fn has_legible_names(map: StateMap) -> Bool {
  (every precinct in map.precincts { is_legible(precinct.name) })
    and (every county in map.counties { is_legible(county.name) })
    and every district in map.districts { is_legible(district.name) }
}

// The allowances are only searched for forbidden characters. `read_allowances` does the rest.
pub fn read_map(
  adjacency: Str,
  plan: Str,
  allowances: Str = "",
  format: PlanFormat = :words,
) -> StateMap {
  // The map has the precincts and the borders of the adjacency file's rows, and no others.
  claim if succeeds and read_rows(adjacency) returns file_rows {
    result.precincts.size == file_rows.size and every a, precinct in result.precincts {
      precinct.name == file_rows[a].name
        and every b: PrecinctId { precinct.neighbors.has(b) == share_border(file_rows, a, b) }
    }
  }

  // Each precinct is in the county that its row names, and the district that the plan names.
  claim if succeeds and read_rows(adjacency) returns file_rows {
    every id, row in file_rows {
      result.counties[result.precincts[id].county].name == row.county
    }
  }

  claim if succeeds and format == :words {
    every text in plan.lines() {
      if text.word_list() is [name, district] {
        any precinct in result.precincts {
          precinct.name == name and result.districts[precinct.district].name == district
        }
      }
    }
  }

  // In CSV, every precinct has a row, and is in the district that its row names. So no precinct's
  // row is skipped as a header.
  claim if succeeds and format == :csv {
    every precinct in result.precincts {
      is_placed(plan.lines(), precinct.name, result.districts[precinct.district].name)
    }
  }

  // A CSV row is never skipped if another row has its district.
  claim if succeeds and format == :csv {
    every at, text in plan.lines() {
      if csv_fields(text) is [name, district] and has_other_row(plan.lines(), at, district) {
        any precinct in result.precincts { precinct.name == name }
      }
    }
  }

  claim if succeeds { has_legible_names(result) and has_legible_words(allowances) }

  // These come first, since an invisible character is often the cause of another mistake.
  refuse_forbidden_characters(:adjacency, adjacency)
  refuse_forbidden_characters(:plan, plan)
  refuse_forbidden_characters(:allowances, allowances)

  rows = read_rows(adjacency)
  ids = precinct_ids(rows)
  neighbors = mutual_neighbors(rows, ids)
  var counties = Numbering {}, districts = Numbering {}, precincts = List<Precinct>()
  district_of = match format {
    :words => read_plan(plan, ids, edit districts)
    :csv => read_csv_plan(plan, ids, edit districts)
  }

  for id, row in rows {
    invariant precincts.size == id and every done in 0..id {
      precincts[done].name == rows[done].name
        and precincts[done].neighbors == neighbors[done]
        and counties.numbers.get(rows[done].county) == precincts[done].county
        and district_of[done] == precincts[done].district
    }

    district = district_of[id] else fail invalid(:plan, none, "precinct {row.name} has no district")
    county = counties.number(row.county)
    precincts.push(Precinct { name: row.name, county, district, neighbors: neighbors[id] })
  }

  prove if format == :csv {
    every precinct in precincts {
      any title, at in districts.numbers {
        at == precinct.district and is_placed(plan.lines(), precinct.name, title)
      }
    }
  }

  StateMap.new(precincts, counties.names(), districts.names())
}

// Returns the row that was skipped, if any, when this map was read from this plan.
pub fn skipped_header(map: StateMap, plan: Str, format: PlanFormat) -> Header? {
  match format {
    :words => none
    :csv => possible_header(plan.lines(), map.ids)
  }
}

// Whether a carriage return comes between two words, so that this may really be several lines.
spec fn has_inner_return(text: [u8]) -> Bool {
  any at, byte in text {
    byte == '\r'
      and (any i in 0..at { not text[i].is_space() })
      and any i in at..text.size { not text[i].is_space() }
  }
}

spec fn is_valid_allowance(map: StateMap, text: Str) -> Bool {
  text.word_list() is [first, second, _, ..]
    and not has_inner_return(text.bytes)
    and first != second
    and (any name, _ in map.ids { name == first })
    and any name, _ in map.ids { name == second }
}

spec fn is_written_as(map: StateMap, allowance: Allowance, text: Str) -> Bool {
  text.word_list() is [first, second, _, ..]
    and map.precincts.get(allowance.from) is some(from)
    and map.precincts.get(allowance.to) is some(to)
    and from.name == first
    and to.name == second
}

// Whether the lines and the allowances name the same pairs of precincts.
spec fn are_written_as(map: StateMap, allowances: [Allowance], lines: [Str]) -> Bool {
  (every allowance in allowances {
    any text in lines { is_written_as(map, allowance, text) }
  })
    and every text in lines {
      text.word_list().is_empty()
        or any allowance in allowances { is_written_as(map, allowance, text) }
    }
}

// Returns the allowances in the file's order.
pub fn read_allowances(map: StateMap, file: Str) -> List<Allowance> {
  claim succeeds
    == every text in file.lines() { text.word_list().is_empty() or is_valid_allowance(map, text) }
  claim if succeeds { are_written_as(map, result, file.lines()) }

  var allowances = List<Allowance>()
  for index, text in file.lines() {
    invariant are_written_as(map, allowances, file.lines()[..index])

    line = index + 1
    words = text.words().list()
    if words.is_empty() { continue }

    // The lines after a lone CR would otherwise pass for part of this one's reason.
    if text.trim().has('\r') {
      fail invalid(:allowances, line, "lines must end in LF or CRLF")
    }

    [first, second, _, ..] =
      words else fail invalid(:allowances, line, "expected two precincts and a reason")
    if first == second {
      fail invalid(:allowances, line, "precinct {first} is named twice")
    }

    allowances.push(Allowance {
      from: known_precinct(map.ids, first, :allowances, line),
      to: known_precinct(map.ids, second, :allowances, line),
      reason: words[2..].join(" "),
    })
  }

  allowances
}

// Returns the district of this name, if the plan has one, and refuses a plan that has no other.
pub fn read_water(map: StateMap, name: [u8]) -> DistrictId? {
  claim fails == (map.districts is [only] and only.name == name)
  claim if succeeds {
    every id, district in map.districts { (result == id) == (district.name == name) }
  }

  water = try map.districts.find_where(district => district.name == name)

  // Such a plan would otherwise pass, with nothing judged.
  if map.districts.size == 1 { fail invalid(:plan, none, "it has only water") }
  water
}

fn invalid(source: Source, line: Int?, take message: LogLine) -> InvalidInput {
  InvalidInput { source, line, message }
}

fn known_precinct(ids: Map<Text, PrecinctId>, name: Str, source: Source, line: Int) -> PrecinctId {
  ids.get(name) else fail invalid(source, line, "precinct {name} isn't in the adjacency file")
}

spec fn has_legible_words(file: Str) -> Bool {
  every text in file.lines() {
    every word in text.word_list() { is_legible(word) }
  }
}

fn refuse_forbidden_characters(source: Source, file: Str) {
  claim succeeds == every text in file.lines() { characters.is_allowed(text) }
  claim if succeeds { has_legible_words(file) }

  // `lines` drops one byte-order mark, which spreadsheets put at the start of what they export.
  for index, text in file.lines() {
    if text.chars.first_where(characters.is_forbidden) is some(c) {
      code = Int(c).hex(4).upper_ascii()
      kind: LogLine = if characters.is_reserved(c) { "reserved" } else { "invisible" }
      fail invalid(source, index + 1, "it has the {kind} character U+{code}")
    }

    proof characters.words_are_legible(text)
  }
}

fn read_rows(adjacency: Str) -> List<Row> {
  claim if succeeds and has_legible_words(adjacency) {
    every row in result { is_legible(row.name) and is_legible(row.county) }
  }

  var rows = List<Row>()
  for index, text in adjacency.lines() {
    line = index + 1
    words = text.words().list()
    match words {
      [] => {}
      [_] => fail invalid(:adjacency, line, "expected a precinct, its county and its neighbors")
      [name, county, ..] => {
        if county_cell(text, name) is some(cell) and cell != county {
          fail invalid(:adjacency, line, "a county's name can't have a space")
        }

        rows.push(Row { line, name, county, neighbors: copy words[2..] })
      }
    }
  }

  // An empty file would otherwise pass, since none of its districts is split.
  if rows.is_empty() { fail invalid(:adjacency, none, "it has no precincts") }
  rows
}

// Returns the text from the line's second word to the next tab, if there's a tab between that word
// and the first, which is `name`.
fn county_cell(text: Str, name: Str) -> Str? {
  after_name = text.trim_start()[name.size..]
  from_county = after_name.trim_start()
  gap = after_name[..after_name.size - from_county.size]
  if gap.has('\t') { from_county.cut('\t').0.trim_end() } else { none }
}

spec fn is_index(ids: Map<Text, PrecinctId>, rows: [Row]) -> Bool {
  (every id, row in rows { ids.get(row.name) == id })
    and every name, id in ids { id < rows.size and rows[id].name == name }
}

fn precinct_ids(rows: [Row]) -> Map<Text, PrecinctId> {
  claim if succeeds { is_index(result, rows) }

  var ids = Map<Text, PrecinctId>()
  for id, row in rows {
    if ids.has(row.name) {
      fail invalid(:adjacency, row.line, "precinct {row.name} is listed twice")
    }

    ids[row.name] = id
  }

  ids
}

// Whether a's row names b, before position `at` of row `id`.
spec fn is_named_before(rows: [Row], a: Int, b: Int, id: Int, at: Int) -> Bool {
  0 <= a < rows.size
    and 0 <= b < rows.size
    and any i, name in rows[a].neighbors { name == rows[b].name and (a < id or a == id and i < at) }
}

spec fn are_borders_before(neighbors: [List<PrecinctId>], rows: [Row], id: Int, at: Int) -> Bool {
  neighbors.size == rows.size and every a, list in neighbors {
    every b: PrecinctId {
      list.has(b)
        == (a != b and (is_named_before(rows, a, b, id, at) or is_named_before(rows, b, a, id, at)))
    }
  }
}

// A border counts for both of its precincts, whichever of them lists it.
fn mutual_neighbors(rows: [Row], ids: Map<Text, PrecinctId>) -> List<List<PrecinctId>> {
  proved require is_index(ids, rows)
  claim if succeeds {
    result.size == rows.size and every a, list in result {
      every b: PrecinctId { list.has(b) == share_border(rows, a, b) }
    }
  }

  var neighbors = List.filled(rows.size, List<PrecinctId>())
  for id, row in rows {
    invariant are_borders_before(neighbors, rows, id, 0)

    for at, name in row.neighbors {
      invariant are_borders_before(neighbors, rows, id, at)

      neighbor = ids.get(name)
        else fail invalid(:adjacency, row.line, "neighbor {name} has no line of its own")
      if neighbor == id { continue }
      neighbors[id].push(neighbor)
      neighbors[neighbor].push(id)
    }
  }

  for edit list in neighbors {
    list.sort()
    list.dedup()
  }

  neighbors
}

spec fn are_assigned(
  lines: [Str],
  ids: Map<Text, PrecinctId>,
  district_of: [DistrictId?],
  districts: Numbering,
) -> Bool {
  every text in lines {
    if text.word_list() is [name, district] {
      any known, id in ids {
        known == name and any title, number in districts.numbers {
          title == district and district_of.get(id) == some(some(number))
        }
      }
    }
  }
}

// Returns each precinct's district, or none where the plan leaves it out.
fn read_plan(
  plan: Str,
  ids: Map<Text, PrecinctId>,
  edit districts: Numbering,
) -> List<DistrictId?> {
  proved require has_legible_words(plan)
  claim if succeeds { are_assigned(plan.lines(), ids, result, districts) }

  var district_of = List<DistrictId?>.filled(ids.size, none)
  for index, text in plan.lines() {
    invariant are_assigned(plan.lines()[..index], ids, district_of, districts)

    line = index + 1
    words = text.words().list()
    if words.is_empty() { continue }
    [name, district] = words else fail invalid(:plan, line, "expected a precinct and its district")
    id = unassigned_precinct(ids, district_of, name, line)
    district_of[id] = districts.number(district)
  }

  district_of
}

fn unassigned_precinct(
  ids: Map<Text, PrecinctId>,
  district_of: [DistrictId?],
  name: Str,
  line: Int,
) -> PrecinctId {
  id = known_precinct(ids, name, :plan, line)
  if district_of[id] is not none { fail invalid(:plan, line, "precinct {name} is listed twice") }
  id
}

// The fields of a line, as RFC 4180 has them. A blank line has none.
spec fn csv_fields(text: Str) -> List<List<u8>> {
  if text.trim().is_empty() { return [] }
  csv.table_of(csv.without_bom(text.bytes.replace("\r", " "), true), ',').first() else []
}

// Whether a row other than the one at `at` has this district.
spec fn has_other_row(lines: [Str], at: Int, district: [u8]) -> Bool {
  any other, text in lines {
    other != at and csv_fields(text) is [_, second] and second == district
  }
}

// Whether some row puts the precinct in this district, and no row puts it in another.
spec fn is_placed(lines: [Str], precinct: [u8], district: [u8]) -> Bool {
  (any text in lines { csv_fields(text) is [first, _] and first == precinct })
    and every text in lines {
      if csv_fields(text) is [first, second] and first == precinct { second == district }
    }
}

spec fn are_placed(
  lines: [Str],
  ids: Map<Text, PrecinctId>,
  district_of: [DistrictId?],
  districts: Numbering,
) -> Bool {
  every name, id in ids {
    if district_of.get(id) is some(some(number)) {
      any title, at in districts.numbers { at == number and is_placed(lines, name, title) }
    } else {
      every text in lines { not (csv_fields(text) is [first, _] and first == name) }
    }
  }
}

spec fn has_distinct_ids(ids: Map<Text, PrecinctId>) -> Bool {
  every a, i in ids {
    every b, j in ids { i != j or a == b }
  }
}

spec fn is_known(ids: Map<Text, PrecinctId>, precinct: [u8]) -> Bool {
  any name, _ in ids { name == precinct }
}

// Whether each row names a known precinct, and its district has been numbered.
spec fn are_read(lines: [Str], ids: Map<Text, PrecinctId>, districts: Numbering) -> Bool {
  every text in lines {
    if csv_fields(text) is [first, second] {
      is_known(ids, first) and any title, _ in districts.numbers { title == second }
    }
  }
}

// Like `read_plan`, for a plan in CSV.
fn read_csv_plan(
  plan: Str,
  ids: Map<Text, PrecinctId>,
  edit districts: Numbering,
) -> List<DistrictId?> {
  proved require has_distinct_ids(ids)
  claim if succeeds { are_placed(plan.lines(), ids, result, districts) }
  claim if succeeds {
    every at, text in plan.lines() {
      if csv_fields(text) is [first, second] and has_other_row(plan.lines(), at, second) {
        is_known(ids, first)
      }
    }
  }

  lines = plan.lines()
  if possible_header(lines, ids) is some(header) {
    // Reading the later rows finds their districts, so they're only searched if that stops early.
    later = read_csv_rows(lines, header.line, ids, edit districts) catch e {
      if not has_district(lines[header.line..], header.second) { fail e }
      none
    }

    if later is some(district_of) and not districts.numbers.has(header.second) {
      return district_of
    }
  }

  // There's no header, so a first row with an unknown precinct is refused like any other.
  read_csv_rows(lines, 0, ids, edit districts)
}

// Returns the first row, unless it names a precinct. It's a header if no later row has its
// district.
fn possible_header(lines: [Str], ids: Map<Text, PrecinctId>) -> Header? {
  claim if succeeds and result is some(header) {
    1 <= header.line <= lines.size
      and (every text in lines[..header.line - 1] { csv_fields(text).is_empty() })
      and csv_fields(lines[header.line - 1]) is [first, second]
      and not is_known(ids, first)
      and second == header.second
  }

  index = try lines.find_where(text => not text.trim().is_empty())
  line = index + 1
  (first, second) = read_csv_row(lines[index], line)
  if ids.has(first) { none } else { Header { line, first, second } }
}

// A line that isn't a row of two fields has no district.
fn has_district(lines: [Str], district: Str) -> Bool {
  for index, text in lines {
    if text.trim().is_empty() { continue }
    (_, second) = read_csv_row(text, index + 1) catch _ { continue }
    if second == district { return true }
  }

  false
}

// Reads all but the first `skipped` lines.
fn read_csv_rows(
  lines: [Str],
  skipped: Size,
  ids: Map<Text, PrecinctId>,
  edit districts: Numbering,
) -> List<DistrictId?> {
  proved require has_distinct_ids(ids) and skipped <= lines.size
  proved require every text in lines[..skipped] {
    if csv_fields(text) is [first, _] { not is_known(ids, first) }
  }

  claim if succeeds { are_placed(lines, ids, result, districts) }
  claim if succeeds { are_read(lines[skipped..], ids, districts) }

  var district_of = List<DistrictId?>.filled(ids.size, none)
  for index, text in lines {
    invariant are_placed(lines[..index], ids, district_of, districts)
    invariant index <= skipped or are_read(lines[skipped..index], ids, districts)

    line = index + 1
    if line <= skipped or text.trim().is_empty() { continue }
    (name, district) = read_csv_row(text, line)
    if district.is_empty() { fail invalid(:plan, line, "precinct {name} has no district") }

    // It would pass "1" and "1 " off as two districts, and a checker would take "District 1" for
    // two words.
    if has_white_space(district) {
      fail invalid(:plan, line, "district {district} has white space in its name")
    }

    id = unassigned_precinct(ids, district_of, name, line)
    district_of[id] = districts.number(district)
  }

  district_of
}

// White space is the only illegible thing left in a file that has no forbidden character.
fn has_white_space(field: Str) -> Bool {
  claim result == not is_legible(field)

  field.chars.first_where(characters.is_illegible) is not none
}

// Takes one line, since a field never runs on to the next.
fn read_csv_row(text: Str, line: Int) -> (Text, Text) {
  proved require not text.trim().is_empty()
  claim if succeeds {
    csv_fields(text) is [first, second] and first == result.0 and second == result.1
  }

  // A lone CR is white space, as in the other files, but `csv` would refuse it even in a header.
  rows = csv.rows(text.replace("\r", " "), ',') catch e {
    fail invalid(:plan, line, "{e.kind.message()}")
  }

  [[first, second]] =
    rows else fail invalid(:plan, line, "expected two fields, a precinct and its district")
  (first, second)
}
