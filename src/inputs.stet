// Reads all the inputs, and decides which mistake is reported if there are several. Each file's own
// rules are in its own module.
import io
import ./adjacency_file { Adjacency, read_rows, share_border }
import ./allowance_file
import ./characters { has_legible_words, is_legible, refuse_forbidden_characters }
import ./exceptions { Exceptions }
import ./numbering { Numbering }
import ./plan_file { Plan, PlanFormat, csv_fields, has_other_row, is_placed }
import ./state_map { Precinct, PrecinctId, StateMap }

pub data Files { adjacency: Path, plan: Path, format: PlanFormat, allow: Path? }
pub data Inputs { map: StateMap, exceptions: Exceptions, header: plan_file.Row? }

// The allowances' text, which is empty if there's no file or it can't be read.
pub data AllowText { text: Text = "", error: io.Error? = none }

// The first mistake ends the reading, so the order of the steps here and in `parse` is the order of
// mistakes.
pub fn read(files: Files, water_name: List<u8>?) -> Inputs {
  adjacency = io.read_text(files.adjacency)
  plan = io.read_text(files.plan)
  var allow = AllowText {}
  if files.allow is some(path) {
    allow = AllowText { text: io.read_text(path) } catch e { AllowText { error: e } }
  }

  parse(adjacency, plan, files.format, allow, water_name)
}

pub fn parse(
  adjacency: Str,
  plan: Str,
  format: PlanFormat = :words,
  allow: AllowText = AllowText {},
  water_name: List<u8>? = none,
) -> Inputs {
  claim if succeeds {
    has_legible_names(result.map) and has_legible_words(allow.text)
  }

  // These come first, since an invisible character is often the cause of another mistake.
  refuse_forbidden_characters(:adjacency, adjacency)
  refuse_forbidden_characters(:plan, plan)
  refuse_forbidden_characters(:allowances, allow.text)

  (map, header) = read_map(adjacency, plan, format)
  if allow.error is some(e) { fail e }
  allowances = allowance_file.read(map, allow.text)
  water = if water_name is some(name) { plan_file.read_water(map, name) } else { none }
  Inputs { map, exceptions: Exceptions { allowances, water }, header }
}

// Reads the adjacency file, and then the plan.
fn read_map(adjacency: Str, plan: Str, format: PlanFormat) -> (StateMap, plan_file.Row?) {
  proved require has_legible_words(adjacency)

  // The map has the precincts and the borders of the adjacency file's rows, and no others.
  claim if succeeds and read_rows(adjacency) returns file_rows {
    result.0.precincts.size == file_rows.size and every a, precinct in result.0.precincts {
      precinct.name == file_rows[a].name
        and every b: PrecinctId { precinct.neighbors.has(b) == share_border(file_rows, a, b) }
    }
  }

  // Each precinct is in the county that its row names, and the district that the plan names.
  claim if succeeds and read_rows(adjacency) returns file_rows {
    every id, row in file_rows {
      result.0.counties[result.0.precincts[id].county].name == row.county
    }
  }

  claim if succeeds and format == :words {
    every text in plan.lines() {
      if text.word_list() is [name, district] {
        any precinct in result.0.precincts {
          precinct.name == name and result.0.districts[precinct.district].name == district
        }
      }
    }
  }

  // In CSV, every precinct has a row, and is in the district that its row names. So no precinct's
  // row is skipped as a header.
  claim if succeeds and format == :csv {
    every precinct in result.0.precincts {
      is_placed(plan.lines(), :csv, precinct.name, result.0.districts[precinct.district].name)
    }
  }

  // A CSV row is never skipped if another row has its district.
  claim if succeeds and format == :csv {
    every at, text in plan.lines() {
      if csv_fields(text) is [name, district] and has_other_row(plan.lines(), at, district) {
        any precinct in result.0.precincts { precinct.name == name }
      }
    }
  }

  claim if succeeds { has_legible_names(result.0) }

  listed = adjacency_file.read(adjacency)
  Plan { district_of, districts, header } = plan_file.read(plan, format, listed)
  Adjacency { rows, neighbors, .. } = take listed  // This frees each part after its last use.
  var counties = Numbering(), precincts = List<Precinct>()
  spec all_neighbors = neighbors
  for id, own_neighbors in take neighbors {
    invariant precincts.size == id and every done in 0..id {
      precincts[done].name == rows[done].name
        and precincts[done].neighbors == all_neighbors[done]
        and counties.numbers.get(rows[done].county) == precincts[done].county
        and district_of[done] == precincts[done].district
    }

    precincts.push(Precinct {
      name: rows[id].name,
      county: counties.number(rows[id].county),
      district: district_of[id],
      neighbors: own_neighbors,
    })
  }

  (StateMap.new(precincts, counties.names(), districts.names()), header)
}

pub spec fn has_legible_names(map: StateMap) -> Bool {
  (every precinct in map.precincts { is_legible(precinct.name) })
    and (every county in map.counties { is_legible(county.name) })
    and every district in map.districts { is_legible(district.name) }
}
