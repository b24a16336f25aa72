// Turns the verdicts into what the reviewer sees.
import ./exceptions { Allowance }
import ./findings { Findings }
import ./state_map { StateMap }
import ./stitch { Verdict }

pub fn text(found: Findings, verdicts: [Verdict]) -> Text {
  map = found.map
  var output = ""
  for district, verdict in verdicts {
    output.add("district {map.districts[district].name}: ")
    match verdict {
      :contiguous => output.add("contiguous\n")
      :joined(used) => {
        output.add("joined by {counted(used.size, "allowance")}\n{allowance_lines(map, used)}")
      }
      :split(pieces, used) => {
        output.add("split into {pieces.size} pieces\n")
        for index, piece in pieces {
          names = piece.map(id => map.precincts[id].name[..])
          output.add("  piece {index + 1}: {names.join(" ")}\n")
        }

        output.add(allowance_lines(map, used))
      }
      :unknown(counties) => {
        output.add("unknown\n")
        for county in counties {
          output.add("  county {map.counties[county].name} {found.statuses[county].description}\n")
        }
      }
      :water => {
        output.add("water, {counted(map.districts[district].precincts.size, "precinct")}\n")
      }
    }
  }

  // Nothing needs escaping, since a file with a character that's unsafe to print is refused.
  output
}

// Unlike `with_noun`, this puts no commas in the number.
fn counted(count: Int, noun: Str) -> Text {
  if count == 1 { "1 {noun}" } else { "{count} {noun}s" }
}

fn allowance_lines(map: StateMap, used: [Allowance]) -> Text {
  var lines = ""
  for allowance in used {
    from = map.precincts[allowance.from].name
    to = map.precincts[allowance.to].name
    lines.add("  allowance {from} {to}: {allowance.reason}\n")
  }

  lines
}

pub fn exit_code(verdicts: [Verdict]) -> u8 {
  claim (result == 0) == every verdict in verdicts { verdict is :contiguous | :joined(_) | :water }
  claim (result == 3) == any verdict in verdicts { verdict is :unknown(_) }
  claim (result == 1)
    == ((any verdict in verdicts { verdict is :split(_, _) })
      and every verdict in verdicts { verdict is not :unknown(_) })

  if verdicts.any(verdict => verdict is :unknown(_)) { return 3 }
  if verdicts.any(verdict => verdict is :split(_, _)) { 1 } else { 0 }
}
