// Joins fragments across county lines, and then pieces by allowances, and judges each district.
part areas

import graph
import ./exceptions { Allowance, Exceptions }
import ./findings { Findings }
import ./state_map {
  CountyId, DistrictId, PrecinctId, StateMap, cuts_no_border, has_no_repeats, is_one_area,
}

pub type Verdict =
  | contiguous
  | joined(used: List<Allowance>)
  | split(pieces: List<List<PrecinctId>>, used: List<Allowance>)
  | unknown(unfinished: List<CountyId>)
  | water

// Whether a and b share a border, and are in the same district.
spec fn touches(map: StateMap, a: PrecinctId, b: PrecinctId) -> Bool {
  a < map.precincts.size
    and map.precincts[a].neighbors.has(b)
    and map.precincts[a].district == map.precincts[b].district
}

// Whether they touch across a county line.
spec fn is_crossing(map: StateMap, a: PrecinctId, b: PrecinctId) -> Bool {
  touches(map, a, b) and map.precincts[a].county != map.precincts[b].county
}

// Whether b stands for a's fragment, or a reported link leads from a to b.
spec fn is_joined(found: Findings, a: PrecinctId, b: PrecinctId) -> Bool {
  a < found.fragment_of.size
    and (found.fragment_of[a] == b
      or is_crossing(found.map, a, b) and found.links.has((a, found.map.precincts[b].county)))
}

// A way to divide the precincts into two sides that cuts no fragment and no link. Precincts are
// connected exactly when no such division can part them.
spec fn is_clean_cut(found: Findings, side: [Bool]) -> Bool {
  side.size == found.map.precincts.size and every a in 0..side.size {
    every b in 0..side.size {
      if is_joined(found, a, b) { side[a] == side[b] }
    }
  }
}

spec fn is_connected(found: Findings, ids: [PrecinctId]) -> Bool {
  every side: List<Bool> {
    if is_clean_cut(found, side) {
      every a in ids {
        every b in ids { side.get(a) == side.get(b) }
      }
    }
  }
}

spec fn is_finished(found: Findings, district: DistrictId) -> Bool {
  every precinct in found.map.precincts {
    if precinct.district == district { found.statuses[precinct.county] == :finished }
  }
}

// Whether these are the counties that hold part of the district and didn't finish, once each.
spec fn are_at_fault(found: Findings, district: DistrictId, counties: [CountyId]) -> Bool {
  has_no_repeats(counties) and every county: CountyId {
    counties.has(county) == any precinct in found.map.precincts {
      precinct.district == district
        and precinct.county == county
        and found.statuses[precinct.county] != :finished
    }
  }
}

// Whether the pieces list each of the district's precincts once, and each piece is connected but
// touches no other. It goes by the map's own borders, and not by the links that were reported.
spec fn are_separate_pieces(
  found: Findings,
  district: DistrictId,
  pieces: [List<PrecinctId>],
) -> Bool {
  map = found.map
  (every id, precinct in map.precincts {
    (precinct.district == district) == any piece in pieces { piece.has(id) }
  })
    and (every i, a in pieces {
      every j, b in pieces {
        i == j or every id in a { not b.has(id) }
      }
    })
    and every piece in pieces {
      piece.size > 0 and has_no_repeats(piece) and is_connected(found, piece) and every a in piece {
        a < map.precincts.size and every b in 0..map.precincts.size {
          if touches(map, a, b) or found.fragment_of.get(a) == some(some(b)) { piece.has(b) }
        }
      }
    }
}

spec fn is_right(found: Findings, district: DistrictId, verdict: Verdict) -> Bool {
  district < found.map.districts.size and match verdict {
    :water => true
    :unknown(counties) =>
      not is_finished(found, district) and are_at_fault(found, district, counties)
    :contiguous =>
      is_finished(found, district) and is_connected(found, found.map.districts[district].precincts)
    :joined(_) => is_finished(found, district)
    :split(pieces, _) => is_finished(found, district)
      and pieces.size > 1
      and are_separate_pieces(found, district, pieces)
  }
}

// Returns a verdict for each district, in the map's order.
pub fn verdicts(found: Findings, excused: Exceptions = Exceptions {}) -> List<Verdict> {
  claim result.size == found.map.districts.size
  claim every district, verdict in result { (verdict is :water) == (excused.water == district) }
  claim every district, verdict in result { is_right(found, district, verdict) }
  claim every district, verdict in result { matches_map(found, district, verdict) } by {
    right_verdict_matches_map(found, district, verdict)
  }

  (group_of, used) = apply_allowances(found, groups(found), excused.allowances)
  used_in = used.group_by(allowance => found.map.precincts[allowance.from].district)
  List.filled_by(found.map.districts.size, district => {
    if excused.water == district { return :water }
    judge(found, group_of, used_in.get(district) else [], district)
  })
}

// Whether two precincts have the same number exactly when fragments and links connect them.
spec fn are_groups(found: Findings, group_of: [Size]) -> Bool {
  count = group_of.size
  count == found.map.precincts.size
    and (every a in 0..count {
      every b in 0..count {
        if is_joined(found, a, b) { group_of[a] == group_of[b] }
      }
    })
    and every side: List<Bool> {
      if is_clean_cut(found, side) {
        every a in 0..count { side.get(group_of[a]) == side[a] }
      }
    }
}

fn groups(found: Findings) -> List<Size> {
  claim are_groups(found, result)

  merge(found.map.precincts.size, joins(found))
}

// The pairs of precincts that a fragment or a link holds together.
fn joins(found: Findings) -> List<(PrecinctId, PrecinctId)> {
  claim every (a, b) in result {
    a < found.map.precincts.size and b < found.map.precincts.size and is_joined(found, a, b)
  }

  claim every a in 0..found.map.precincts.size {
    every b in 0..found.map.precincts.size {
      if is_joined(found, a, b) { result.has((a, b)) }
    }
  }

  var pairs = List<(PrecinctId, PrecinctId)>()
  for id in 0..found.map.precincts.size {
    for other in joined_to(found, id) { pairs.push((id, other)) }
  }

  pairs
}

fn joined_to(found: Findings, id: PrecinctId) -> List<PrecinctId> {
  require id < found.map.precincts.size
  claim every other in result {
    other < found.map.precincts.size and is_joined(found, id, other)
  }

  claim every other in 0..found.map.precincts.size {
    if is_joined(found, id, other) { result.has(other) }
  }

  near = found.map.precincts[id]
  var others = near.neighbors.filter(neighbor => {
    far = found.map.precincts[neighbor]
    far.county != near.county
      and far.district == near.district
      and found.links.has((id, far.county))
  })

  if found.fragment_of[id] is some(first) { others.push(first) }
  others
}

spec fn cuts_no_pair(side: [Bool], pairs: [(Size, Size)]) -> Bool {
  every (a, b) in pairs { side.get(a) == side.get(b) }
}

// Labels the numbers below `count`, so that two match exactly when a chain of pairs connects them.
fn merge(count: Size, pairs: [(Size, Size)]) -> List<Size> {
  proved require every (a, b) in pairs { a < count and b < count }
  claim result.size == count
  claim every (a, b) in pairs { result[a] == result[b] }
  claim every side: List<Bool> {
    if cuts_no_pair(side, pairs) {
      every n in 0..count { side.get(result[n]) == side.get(n) }
    }
  }

  var sets = graph.UnionFind.new()
  for at, (first, second) in pairs {
    invariant every (a, b) in pairs[..at] { sets.smallest_in_set(a) == sets.smallest_in_set(b) }
    invariant every side: List<Bool> {
      if cuts_no_pair(side, pairs) {
        every n in 0..count { side.get(sets.smallest_in_set(n)) == side.get(n) }
      }
    }

    _ = sets.union(first, second)
  }

  sets.labels(count)
}

// Merges the groups that allowances connect. Also returns the allowances that it took, in order.
fn apply_allowances(
  found: Findings,
  group_of: [Size],
  allowances: [Allowance],
) -> (List<Size>, List<Allowance>) {
  precincts = found.map.precincts
  var sets = graph.UnionFind.new(), used = List<Allowance>()
  for allowance in allowances {
    if precincts[allowance.from].district != precincts[allowance.to].district { continue }
    if sets.union(group_of[allowance.from], group_of[allowance.to]) { used.push(allowance) }
  }

  merged = sets.labels(group_of.size)
  (group_of.map(group => merged[group]), used)
}

fn judge(found: Findings, group_of: [Size], used: [Allowance], district: DistrictId) -> Verdict {
  proved require are_groups(found, group_of) and district < found.map.districts.size
  claim is_right(found, district, result) and result is not :water

  unfinished = unfinished_counties(found, district)
  if not unfinished.is_empty() { return :unknown(unfinished) }

  pieces = split_by_group(found.map.districts[district].precincts, group_of)
  if pieces.size > 1 { return :split(pieces, used) }
  if used.is_empty() { :contiguous } else { :joined(used) }
}

fn unfinished_counties(found: Findings, district: DistrictId) -> List<CountyId> {
  require district < found.map.districts.size
  claim result.is_empty() == is_finished(found, district)
  claim are_at_fault(found, district, result)

  var counties = Set<CountyId>()
  members = found.map.districts[district].precincts
  for at, id in members {
    invariant counties.is_empty() == every done in members[..at] {
      found.statuses[found.map.precincts[done].county] == :finished
    }

    invariant every county: CountyId {
      counties.has(county) == any done in members[..at] {
        found.map.precincts[done].county == county and found.statuses[county] != :finished
      }
    }

    county = found.map.precincts[id].county
    if found.statuses[county] != :finished { counties.add(county) }
  }

  counties.keys()
}

fn split_by_group(members: [PrecinctId], group_of: [Size]) -> List<List<PrecinctId>> {
  proved require every id in members { id < group_of.size }
  claim every id in members {
    any piece in result { piece.has(id) }
  }

  claim every piece in result {
    piece.size > 0 and every id in piece { members.has(id) }
  }

  claim every piece in result {
    every id in members { piece.has(id) == (group_of[id] == group_of[piece[0]]) }
  }

  claim every i, a in result {
    every j, b in result { i == j or group_of[a[0]] != group_of[b[0]] }
  }

  claim if has_no_repeats(members) {
    every piece in result { has_no_repeats(piece) }
  }

  members.group_by(id => group_of[id]).values()
}
