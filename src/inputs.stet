// Puts the input files together, as a map of the state.
import ./adjacency_file { mutual_neighbors, precinct_ids, read_rows, share_border }
import ./characters { has_legible_words, is_legible, refuse_forbidden_characters }
import ./mistakes { invalid }
import ./numbering { Numbering }
import ./plan_file { PlanFormat, csv_fields, has_other_row, is_placed, read_csv_plan, read_plan }
import ./state_map { Precinct, PrecinctId, StateMap }

// The allowances are only searched for forbidden characters. `read_allowances` does the rest.
pub fn read_map(
  adjacency: Str,
  plan: Str,
  allowances: Str = "",
  format: PlanFormat = :words,
) -> StateMap {
  // The map has the precincts and the borders of the adjacency file's rows, and no others.
  claim if succeeds and read_rows(adjacency) returns file_rows {
    result.precincts.size == file_rows.size and every a, precinct in result.precincts {
      precinct.name == file_rows[a].name
        and every b: PrecinctId { precinct.neighbors.has(b) == share_border(file_rows, a, b) }
    }
  }

  // Each precinct is in the county that its row names, and the district that the plan names.
  claim if succeeds and read_rows(adjacency) returns file_rows {
    every id, row in file_rows {
      result.counties[result.precincts[id].county].name == row.county
    }
  }

  claim if succeeds and format == :words {
    every text in plan.lines() {
      if text.word_list() is [name, district] {
        any precinct in result.precincts {
          precinct.name == name and result.districts[precinct.district].name == district
        }
      }
    }
  }

  // In CSV, every precinct has a row, and is in the district that its row names. So no precinct's
  // row is skipped as a header.
  claim if succeeds and format == :csv {
    every precinct in result.precincts {
      is_placed(plan.lines(), precinct.name, result.districts[precinct.district].name)
    }
  }

  // A CSV row is never skipped if another row has its district.
  claim if succeeds and format == :csv {
    every at, text in plan.lines() {
      if csv_fields(text) is [name, district] and has_other_row(plan.lines(), at, district) {
        any precinct in result.precincts { precinct.name == name }
      }
    }
  }

  claim if succeeds { has_legible_names(result) and has_legible_words(allowances) }

  // These come first, since an invisible character is often the cause of another mistake.
  refuse_forbidden_characters(:adjacency, adjacency)
  refuse_forbidden_characters(:plan, plan)
  refuse_forbidden_characters(:allowances, allowances)

  rows = read_rows(adjacency)
  ids = precinct_ids(rows)
  neighbors = mutual_neighbors(rows, ids)
  var counties = Numbering(), districts = Numbering(), precincts = List<Precinct>()
  district_of = match format {
    :words => read_plan(plan, ids, edit districts)
    :csv => read_csv_plan(plan, ids, edit districts)
  }

  for id, row in rows {
    invariant precincts.size == id and every done in 0..id {
      precincts[done].name == rows[done].name
        and precincts[done].neighbors == neighbors[done]
        and counties.numbers.get(rows[done].county) == precincts[done].county
        and district_of[done] == precincts[done].district
    }

    district = district_of[id] else fail invalid(:plan, none, "precinct {row.name} has no district")
    county = counties.number(row.county)
    precincts.push(Precinct { name: row.name, county, district, neighbors: neighbors[id] })
  }

  prove if format == :csv {
    every precinct in precincts {
      any title, at in districts.numbers {
        at == precinct.district and is_placed(plan.lines(), precinct.name, title)
      }
    }
  }

  StateMap.new(precincts, counties.names(), districts.names())
}

pub spec fn has_legible_names(map: StateMap) -> Bool {
  (every precinct in map.precincts { is_legible(precinct.name) })
    and (every county in map.counties { is_legible(county.name) })
    and every district in map.districts { is_legible(district.name) }
}
