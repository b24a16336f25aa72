// The rules of the adjacency file, whose lines are PRECINCT COUNTY NEIGHBOR...
import ./characters { has_legible_words, is_legible }
import ./mistakes { invalid }
import ./state_map { PrecinctId }

// A line of the adjacency file.
pub data Row { line: Int, name: Str, county: Str, neighbors: List<Str> }

// A precinct's id is the position of its row.
pub data Adjacency {
  rows: List<Row>,
  ids: Map<Text, PrecinctId>,
  neighbors: List<List<PrecinctId>>,
}

// Each step goes through the whole file, so its mistakes come ahead of the next one's.
pub fn read(file: Str) -> Adjacency {
  rows = read_rows(file)
  ids = precinct_ids(rows)
  neighbors = mutual_neighbors(rows, ids)
  Adjacency { rows, ids, neighbors }
}

pub fn read_rows(file: Str) -> List<Row> {
  claim if succeeds and has_legible_words(file) {
    every row in result { is_legible(row.name) and is_legible(row.county) }
  }

  var rows = List<Row>()
  for index, text in file.lines() {
    line = index + 1
    words = text.words().list()
    match words {
      [] => {}
      [_] => fail invalid(:adjacency, line, "expected a precinct, its county and its neighbors")
      [name, county, ..] => {
        if county_cell(text, name) is some(cell) and cell != county {
          fail invalid(:adjacency, line, "a county's name can't have a space")
        }

        rows.push(Row { line, name, county, neighbors: copy words[2..] })
      }
    }
  }

  // An empty file would otherwise pass, since none of its districts is split.
  if rows.is_empty() { fail invalid(:adjacency, none, "it has no precincts") }
  rows
}

// Returns the text from the line's second word to the next tab, if there's a tab between that word
// and the first, which is `name`.
fn county_cell(text: Str, name: Str) -> Str? {
  after_name = text.trim_start()[name.size..]
  from_county = after_name.trim_start()
  gap = after_name[..after_name.size - from_county.size]
  if gap.has('\t') { from_county.cut('\t').0.trim_end() } else { none }
}

fn precinct_ids(rows: [Row]) -> Map<Text, PrecinctId> {
  claim if succeeds { is_index(result, rows) }

  var ids = Map<Text, PrecinctId>()
  for id, row in rows {
    if ids.has(row.name) {
      fail invalid(:adjacency, row.line, "precinct {row.name} is listed twice")
    }

    ids[row.name] = id
  }

  ids
}

// A border counts for both of its precincts, whichever of them lists it.
fn mutual_neighbors(rows: [Row], ids: Map<Text, PrecinctId>) -> List<List<PrecinctId>> {
  proved require is_index(ids, rows)
  claim if succeeds {
    result.size == rows.size and every a, list in result {
      every b: PrecinctId { list.has(b) == share_border(rows, a, b) }
    }
  }

  var neighbors = List.filled(rows.size, List<PrecinctId>())
  for id, row in rows {
    invariant are_borders_before(neighbors, rows, id, 0)

    for at, name in row.neighbors {
      invariant are_borders_before(neighbors, rows, id, at)

      neighbor = ids.get(name)
        else fail invalid(:adjacency, row.line, "neighbor {name} has no line of its own")
      if neighbor == id { continue }
      neighbors[id].push(neighbor)
      neighbors[neighbor].push(id)
    }
  }

  for edit list in neighbors {
    list.sort()
    list.dedup()
  }

  neighbors
}

// The rest are terms for the claims above.

pub spec fn is_index(ids: Map<Text, PrecinctId>, rows: [Row]) -> Bool {
  (every id, row in rows { ids.get(row.name) == id })
    and every name, id in ids { id < rows.size and rows[id].name == name }
}

// Whether two different precincts touch, which either one's line can say.
pub spec fn share_border(rows: [Row], a: Int, b: Int) -> Bool {
  0 <= a < rows.size
    and 0 <= b < rows.size
    and a != b
    and (rows[a].neighbors.has(rows[b].name) or rows[b].neighbors.has(rows[a].name))
}

// Whether a's row names b, before position `at` of row `id`.
spec fn is_named_before(rows: [Row], a: Int, b: Int, id: Int, at: Int) -> Bool {
  0 <= a < rows.size
    and 0 <= b < rows.size
    and any i, name in rows[a].neighbors { name == rows[b].name and (a < id or a == id and i < at) }
}

spec fn are_borders_before(neighbors: [List<PrecinctId>], rows: [Row], id: Int, at: Int) -> Bool {
  neighbors.size == rows.size and every a, list in neighbors {
    every b: PrecinctId {
      list.has(b)
        == (a != b and (is_named_before(rows, a, b, id, at) or is_named_before(rows, b, a, id, at)))
    }
  }
}
