// What the reviewer excuses. Only the verdicts depend on it, and never the map or the checks.
import ./state_map { DistrictId }

pub data Exceptions { water: DistrictId? = none }
