// Helpers for tests that start from the text of the input files.
import ./inputs { AllowText }
import ./mistakes { InvalidInput }
import ./plan_file { PlanFormat }
import ./state_map { StateMap }

pub fn map_of(adjacency: Str, plan: Str, format: PlanFormat = :words) -> StateMap {
  inputs.parse(adjacency, plan, format).map
}

// Returns the first mistake, as its file, line and message, or "none".
pub fn mistake(
  adjacency: Str,
  plan: Str,
  allowances: Str = "",
  format: PlanFormat = :words,
) -> Text {
  _ = inputs.parse(adjacency, plan, format, AllowText { text: allowances }) catch InvalidInput(e) {
    return "{e.source.name} {e.line else 0}: {e.message.unquoted()}"
  }

  "none"
}

// Returns every text of up to this many of these letters.
pub fn short_texts(max_size: Int, letters: [Str] = ["a", " ", ",", "\""]) -> List<Text> {
  if max_size == 0 { return [""] }
  var texts: List<Text> = [""]
  for rest in short_texts(max_size - 1, letters) {
    for first in letters { texts.push(first + rest) }
  }

  texts
}
