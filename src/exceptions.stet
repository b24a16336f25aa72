// What the reviewer excuses. Only the verdicts depend on it, and never the map or the checks.
import ./state_map { DistrictId, PrecinctId }

// A connection such as a bridge or a ferry. It works both ways.
pub data Allowance { from: PrecinctId, to: PrecinctId, reason: Text }

pub data Exceptions { allowances: List<Allowance> = [], water: DistrictId? = none }
