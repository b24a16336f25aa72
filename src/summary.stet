// Turns the verdicts into what the reviewer sees.
import printf
import ./findings { Findings }
import ./stitch { Verdict }

pub fn text(found: Findings, verdicts: [Verdict]) -> Text {
  map = found.map
  var output = ""
  for district, verdict in verdicts {
    output.add("district {map.districts[district].name}: ")
    match verdict {
      :contiguous => output.add("contiguous\n")
      :split(pieces) => {
        output.add("split into {pieces.size} pieces\n")
        for index, piece in pieces {
          names = piece.map(id => map.precincts[id].name[..])
          output.add("  piece {index + 1}: {names.join(" ")}\n")
        }
      }
      :unknown(counties) => {
        output.add("unknown\n")
        for county in counties {
          output.add("  county {map.counties[county].name} {found.statuses[county].description}\n")
        }
      }
      :water => {
        size = map.districts[district].precincts.size
        output.add("water, {size} {if size == 1 { "precinct" } else { "precincts" }}\n")
      }
    }
  }

  // Names have no control characters, but may have the private-use ones that stand for raw bytes.
  output.split('\n').map(line => printf.replace_control_chars(line)).join("\n")
}

pub fn exit_code(verdicts: [Verdict]) -> u8 {
  claim (result == 0) == every verdict in verdicts { verdict is :contiguous | :water }
  claim (result == 3) == any verdict in verdicts { verdict is :unknown(_) }
  claim (result == 1)
    == ((any verdict in verdicts { verdict is :split(_) })
      and every verdict in verdicts { verdict is not :unknown(_) })

  if verdicts.any(verdict => verdict is :unknown(_)) { return 3 }
  if verdicts.any(verdict => verdict is :split(_)) { 1 } else { 0 }
}
