// Joins fragments across county lines, and then pieces by allowances, and judges each district.
// The steps are here, in order. The terms that their claims use are in the parts, by subject.
part stitch/group_terms, stitch/verdict_terms, stitch/allowance_proofs, stitch/area_proofs

import graph
import ./exceptions {
  Allowance, Exceptions, cuts_no_allowance, is_cut, is_in_one_district, lies_in,
}
import ./findings { Findings }
import ./state_map {
  CountyId, DistrictId, PrecinctId, StateMap, cuts_no_border, has_no_repeats, is_one_area,
}

pub type Verdict =
  | contiguous
  | joined(used: List<Allowance>)
  | split(pieces: List<List<PrecinctId>>, used: List<Allowance>)
  | unknown(unfinished: List<CountyId>)
  | water

// Returns a verdict for each district, in the map's order.
pub fn verdicts(found: Findings, exceptions: Exceptions = Exceptions {}) -> List<Verdict> {
  claim result.size == found.map.districts.size
  claim every district, verdict in result { (verdict is :water) == (exceptions.water == district) }
  claim every district, verdict in result {
    is_right(found, exceptions.allowances, district, verdict)
  }

  claim every district, verdict in result { matches_map(found, district, verdict) } by {
    right_verdict_matches_map(found, exceptions.allowances, district, verdict)
  }

  // Apart from the water, the exceptions have no say in which districts are unknown or contiguous.
  claim every district, verdict in result {
    if verdict is not :water {
      (verdict is not :unknown(_)) == is_finished(found, district)
        and (verdict is :contiguous)
          == (is_finished(found, district) and is_one_area(found.map, members(found, district)))
    }
  }

  (group_of, used) = apply_allowances(found, groups(found), exceptions.allowances)
  used_in = by_district(found.map, used)
  List.filled_by(found.map.districts.size, district => {
    if exceptions.water == district { return :water }
    own = used_in.get(district) else []
    proof own_allowances_are_enough(found, group_of, used, district, own)
    proof some_are_needed(found, used, own)
    judge(found, exceptions.allowances, group_of, own, district)
  })
}

// Numbers the precincts, so that two match exactly when fragments and links connect them.
fn groups(found: Findings) -> List<Size> {
  claim are_groups(found, result, [])

  merge(found.map.precincts.size, stitches(found))
}

// The pairs of precincts that a fragment or a link holds together.
fn stitches(found: Findings) -> List<(PrecinctId, PrecinctId)> {
  claim every (a, b) in result {
    a < found.map.precincts.size and b < found.map.precincts.size and is_stitched(found, a, b)
  }

  claim every a in 0..found.map.precincts.size {
    every b in 0..found.map.precincts.size {
      if is_stitched(found, a, b) { result.has((a, b)) }
    }
  }

  var pairs = List<(PrecinctId, PrecinctId)>()
  for id in 0..found.map.precincts.size {
    for other in stitched_to(found, id) { pairs.push((id, other)) }
  }

  pairs
}

fn stitched_to(found: Findings, id: PrecinctId) -> List<PrecinctId> {
  require id < found.map.precincts.size
  claim every other in result {
    other < found.map.precincts.size and is_stitched(found, id, other)
  }

  claim every other in 0..found.map.precincts.size {
    if is_stitched(found, id, other) { result.has(other) }
  }

  near = found.map.precincts[id]
  var others = near.neighbors.filter(neighbor => {
    far = found.map.precincts[neighbor]
    far.county != near.county
      and far.district == near.district
      and found.links.has((id, far.county))
  })

  if found.fragment_of[id] is some(first) { others.push(first) }
  others
}

// Labels the numbers below `count`, so that two match exactly when a chain of pairs connects them.
fn merge(count: Size, pairs: [(Size, Size)]) -> List<Size> {
  proved require every (a, b) in pairs { a < count and b < count }
  claim result.size == count
  claim every (a, b) in pairs { result[a] == result[b] }
  claim every side: List<Bool> {
    if cuts_no_pair(side, pairs) {
      every n in 0..count { side.get(result[n]) == side.get(n) }
    }
  }

  var sets = graph.UnionFind.new()
  for at, (first, second) in pairs {
    invariant every (a, b) in pairs[..at] { sets.smallest_in_set(a) == sets.smallest_in_set(b) }
    invariant every side: List<Bool> {
      if cuts_no_pair(side, pairs) {
        every n in 0..count { side.get(sets.smallest_in_set(n)) == side.get(n) }
      }
    }

    _ = sets.union(first, second)
  }

  sets.labels(count)
}

// Merges the groups that allowances connect. Also returns the allowances that it took, in order.
fn apply_allowances(
  found: Findings,
  group_of: [Size],
  allowances: [Allowance],
) -> (List<Size>, List<Allowance>) {
  proved require are_groups(found, group_of, [])
  claim are_groups(found, result.0, result.1) and are_applied(found.map, allowances, result.0)
  claim are_needed(found, result.1)
  claim every allowance in result.1 {
    allowances.has(allowance) and is_in_one_district(found.map, allowance)
  }

  precincts = found.map.precincts
  var sets = graph.UnionFind.new(), used = List<Allowance>()
  for at, allowance in allowances {
    invariant every taken in used { are_merged(sets, group_of, taken) }
    invariant every done in allowances[..at] {
      if is_in_one_district(found.map, done) { are_merged(sets, group_of, done) }
    }

    invariant every side: List<Bool> {
      if is_clean_cut(found, side) and cuts_no_allowance(side, used) {
        every n in 0..group_of.size { side.get(sets.smallest_in_set(n)) == side.get(n) }
      }
    }

    // Taking another allowance never makes an earlier one unnecessary.
    invariant are_needed(found, used)

    if precincts[allowance.from].district != precincts[allowance.to].district { continue }

    // Until this one is taken, nothing leads out of the set that it starts in.
    spec start = sets.smallest_in_set(group_of[allowance.from])
    spec apart = group_of.map(group => sets.smallest_in_set(group) == start)
    if sets.union(group_of[allowance.from], group_of[allowance.to]) {
      proof one_more_is_needed(found, used, allowance, apart)
      used.push(allowance)
    }
  }

  merged = sets.labels(group_of.size)
  (group_of.map(group => merged[group]), used)
}

fn by_district(map: StateMap, used: [Allowance]) -> Map<DistrictId, List<Allowance>> {
  proved require every allowance in used { is_in_one_district(map, allowance) }
  claim every allowance in used {
    result.get(map.precincts[allowance.from].district) is some(own) and own.has(allowance)
  }

  claim every district, own in result {
    every allowance in own { used.has(allowance) and lies_in(map, allowance, district) }
  }

  claim if used.all_distinct(allowance => allowance) {
    every _, own in result { own.all_distinct(allowance => allowance) }
  }

  used.group_by(allowance => map.precincts[allowance.from].district)
}

// `used` has just this district's allowances.
fn judge(
  found: Findings,
  allowances: [Allowance],
  group_of: [Size],
  used: [Allowance],
  district: DistrictId,
) -> Verdict {
  proved require district < found.map.districts.size
  proved require are_district_groups(found, group_of, district, used)
  proved require are_applied(found.map, allowances, group_of)
  proved require are_used_fairly(found, allowances, district, used)
  claim is_right(found, allowances, district, result) and result is not :water

  unfinished = unfinished_counties(found, district)
  if not unfinished.is_empty() { return :unknown(unfinished) }

  pieces = split_by_group(found.map.districts[district].precincts, group_of)
  if pieces.size > 1 { return :split(pieces, used) }
  if used.is_empty() { :contiguous } else { :joined(used) }
}

fn unfinished_counties(found: Findings, district: DistrictId) -> List<CountyId> {
  require district < found.map.districts.size
  claim result.is_empty() == is_finished(found, district)
  claim are_at_fault(found, district, result)

  var counties = Set<CountyId>()
  members = found.map.districts[district].precincts
  for at, id in members {
    invariant counties.is_empty() == every done in members[..at] {
      found.statuses[found.map.precincts[done].county] == :finished
    }

    invariant every county: CountyId {
      counties.has(county) == any done in members[..at] {
        found.map.precincts[done].county == county and found.statuses[county] != :finished
      }
    }

    county = found.map.precincts[id].county
    if found.statuses[county] != :finished { counties.add(county) }
  }

  counties.keys()
}

fn split_by_group(members: [PrecinctId], group_of: [Size]) -> List<List<PrecinctId>> {
  proved require every id in members { id < group_of.size }
  claim every id in members {
    any piece in result { piece.has(id) }
  }

  claim every piece in result {
    piece.size > 0 and every id in piece { members.has(id) }
  }

  claim every piece in result {
    every id in members { piece.has(id) == (group_of[id] == group_of[piece[0]]) }
  }

  claim every i, a in result {
    every j, b in result { i == j or group_of[a[0]] != group_of[b[0]] }
  }

  claim if has_no_repeats(members) {
    every piece in result { has_no_repeats(piece) }
  }

  members.group_by(id => group_of[id]).values()
}
