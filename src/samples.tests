// Helpers for tests that start from the text of the input files.
import ./inputs
import ./plan_file { PlanFormat }
import ./state_map { StateMap }

pub fn map_of(adjacency: Str, plan: Str, format: PlanFormat = :words) -> StateMap {
  inputs.parse(adjacency, plan, format).map
}
