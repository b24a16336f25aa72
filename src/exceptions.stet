// What the reviewer excuses. Only the verdicts depend on it, and never the map or the checks.
import ./state_map { DistrictId, PrecinctId, StateMap }

// A connection such as a bridge or a ferry. It works both ways.
pub data Allowance { from: PrecinctId, to: PrecinctId, reason: Text }

pub data Exceptions { allowances: List<Allowance> = [], water: DistrictId? = none }

pub spec fn is_in_one_district(map: StateMap, allowance: Allowance) -> Bool {
  map.precincts.get(allowance.from) is some(precinct) and lies_in(map, allowance, precinct.district)
}

pub spec fn lies_in(map: StateMap, allowance: Allowance, district: DistrictId) -> Bool {
  map.precincts.get(allowance.from)?.district == district
    and map.precincts.get(allowance.to)?.district == district
}

// Whether its ends fall on different sides of this division of the state.
pub spec fn is_cut(allowance: Allowance, side: [Bool]) -> Bool {
  side.get(allowance.from) != side.get(allowance.to)
}

pub spec fn cuts_no_allowance(side: [Bool], allowances: [Allowance]) -> Bool {
  every allowance in allowances { not is_cut(allowance, side) }
}
