// The rules of the file of allowances, whose lines are PRECINCT PRECINCT REASON...
import ./exceptions { Allowance }
import ./mistakes { invalid, unknown_precinct }
import ./state_map { StateMap }

// Returns the allowances in the file's order.
pub fn read(map: StateMap, file: Str) -> List<Allowance> {
  claim succeeds
    == every text in file.lines() { text.word_list().is_empty() or is_valid_allowance(map, text) }
  claim if succeeds { are_written_as(map, result, file.lines()) }

  var allowances = List<Allowance>()
  for index, text in file.lines() {
    invariant are_written_as(map, allowances, file.lines()[..index])

    line = index + 1
    words = text.words().list()
    if words.is_empty() { continue }

    // The lines after a lone CR would otherwise pass for part of this one's reason.
    if text.trim().has('\r') {
      fail invalid(:allowances, line, "lines must end in LF or CRLF")
    }

    [first, second, _, ..] =
      words else fail invalid(:allowances, line, "expected two precincts and a reason")
    if first == second {
      fail invalid(:allowances, line, "precinct {first} is named twice")
    }

    allowances.push(Allowance {
      from: map.ids.get(first) else fail unknown_precinct(first, :allowances, line),
      to: map.ids.get(second) else fail unknown_precinct(second, :allowances, line),
      reason: words[2..].join(" "),
    })
  }

  allowances
}

// The rest are terms for the claims above.

spec fn is_valid_allowance(map: StateMap, text: Str) -> Bool {
  text.word_list() is [first, second, _, ..]
    and not has_inner_return(text.bytes)
    and first != second
    and (any name, _ in map.ids { name == first })
    and any name, _ in map.ids { name == second }
}

// Whether a carriage return comes between two words, so that this may really be several lines.
spec fn has_inner_return(text: [u8]) -> Bool {
  any at, byte in text {
    byte == '\r'
      and (any i in 0..at { not text[i].is_space() })
      and any i in at..text.size { not text[i].is_space() }
  }
}

spec fn is_written_as(map: StateMap, allowance: Allowance, text: Str) -> Bool {
  text.word_list() is [first, second, _, ..]
    and map.precincts.get(allowance.from) is some(from)
    and map.precincts.get(allowance.to) is some(to)
    and from.name == first
    and to.name == second
}

// Whether the lines and the allowances name the same pairs of precincts.
spec fn are_written_as(map: StateMap, allowances: [Allowance], lines: [Str]) -> Bool {
  (every allowance in allowances {
    any text in lines { is_written_as(map, allowance, text) }
  })
    and every text in lines {
      text.word_list().is_empty()
        or any allowance in allowances { is_written_as(map, allowance, text) }
    }
}
