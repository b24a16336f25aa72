// What a county check is sent, and the lines that it sends back. README.md describes both.
import ./state_map { CountyId, StateMap }

// A link names only the county at its far end, since no line may name another county's precinct.
pub type Line =
  | blank
  | fragment(district: Str, precincts: List<Str>)
  | link(precinct: Str, far_county: Str)

// Returns none if the line has none of the known forms.
pub fn parse_line(bytes: [u8]) -> Line? {
  // A line is read word for word.
  spec written = bytes.word_list()
  claim match result {
    some(:blank) => written.is_empty()
    some(:fragment(district, names)) => written.size == names.size + 2
      and names.size > 0
      and written[0] == "fragment"
      and written[1] == district
      and every at, name in names { written[at + 2] == name }
    some(:link(name, far_county)) =>
      written.size == 3 and written[0] == "link" and written[1] == name and written[2] == far_county
    none => not is_utf8(bytes)
      or not (written.is_empty()
        or written.size >= 3 and written[0] == "fragment"
        or written.size == 3 and written[0] == "link")
  }

  text = try bytes.utf8()
  words = text.words().list()
  match words {
    [] => :blank
    ["fragment", district, _, ..] => :fragment(district, copy words[2..])
    ["link", precinct, far_county] => :link(precinct, far_county)
    else => none
  }
}

// The part of the map that a check needs: its precincts first, and then their borders.
pub fn county_input(map: StateMap, county: CountyId) -> Text {
  var precincts = "", borders = ""
  for id in map.counties[county].precincts {
    near = map.precincts[id]
    precincts.add("precinct {near.name} {map.districts[near.district].name}\n")
    for neighbor in near.neighbors {
      far = map.precincts[neighbor]
      if far.county != county {
        borders.add("crossing {near.name} {far.name} {map.counties[far.county].name}\n")
      } else if id < neighbor {
        borders.add("border {near.name} {far.name}\n")
      }
    }
  }

  precincts + borders
}
