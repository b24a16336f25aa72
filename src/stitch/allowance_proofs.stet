// Terms for the allowances under a district, and proofs that they're enough and are all needed.
part of stitch

// Whether those that were used are among the allowances, lie in the district and are all needed.
spec fn are_used_fairly(
  found: Findings,
  allowances: [Allowance],
  district: DistrictId,
  used: [Allowance],
) -> Bool {
  are_needed(found, used) and every allowance in used {
    allowances.has(allowance) and lies_in(found.map, allowance, district)
  }
}

// Whether each allowance is all that holds some two areas together.
spec fn are_needed(found: Findings, used: [Allowance]) -> Bool {
  used.all_distinct(allowance => allowance) and every one in used {
    any side: List<Bool> { cuts_only(found, side, used, one) }
  }
}

spec fn cuts_only(found: Findings, side: [Bool], used: [Allowance], one: Allowance) -> Bool {
  is_clean_cut(found, side) and every other in used { is_cut(other, side) == (other == one) }
}

// Whether none of the district's allowances, used or not, leads from one piece to another.
spec fn are_kept_apart(
  map: StateMap,
  allowances: [Allowance],
  district: DistrictId,
  pieces: [List<PrecinctId>],
) -> Bool {
  every allowance in allowances {
    if lies_in(map, allowance, district) {
      every piece in pieces { piece.has(allowance.from) == piece.has(allowance.to) }
    }
  }
}

// Whether each allowance within one district has the same number at both ends.
spec fn are_applied(map: StateMap, allowances: [Allowance], group_of: [Size]) -> Bool {
  every allowance in allowances {
    if is_in_one_district(map, allowance) {
      group_of.get(allowance.from) == group_of.get(allowance.to)
    }
  }
}

spec fn are_merged(sets: graph.UnionFind, group_of: [Size], allowance: Allowance) -> Bool {
  group_of.get(allowance.from) is some(a)
    and group_of.get(allowance.to) is some(b)
    and sets.smallest_in_set(a) == sets.smallest_in_set(b)
}

// A division that cuts only an earlier allowance may cut the new one too. Swapping the sides of all
// that's `apart` mends that, and changes nothing else.
proof fn one_more_is_needed(found: Findings, used: [Allowance], next: Allowance, apart: [Bool]) {
  require are_needed(found, used) and is_clean_cut(found, apart)
  require cuts_no_allowance(apart, used) and is_cut(next, apart)
  require every allowance in used + [next] { is_in_one_district(found.map, allowance) }
  claim are_needed(found, used + [next])

  // `apart` itself shows that the new one is needed.
  prove cuts_only(found, apart, used + [next], next)
  prove every one in used {
    every side: List<Bool> {
      if cuts_only(found, side, used, one) {
        any mended: List<Bool> { cuts_only(found, mended, used + [next], one) }
      }
    }
  } by {
    if is_cut(next, side) {
      swapped = range_list(0, side.size).map(id => side[id] != apart[id])
      prove cuts_only(found, swapped, used + [next], one)
    }
  }
}

proof fn some_are_needed(found: Findings, used: [Allowance], own: [Allowance]) {
  require are_needed(found, used) and own.all_distinct(allowance => allowance)
  require every allowance in own { used.has(allowance) }
  claim are_needed(found, own)
}

// Nothing leads out of a district, so other districts' allowances make no difference to it.
proof fn own_allowances_are_enough(
  found: Findings,
  group_of: [Size],
  used: [Allowance],
  district: DistrictId,
  own: [Allowance],
) {
  require are_groups(found, group_of, used)
  require every allowance in used {
    is_in_one_district(found.map, allowance)
      and (own.has(allowance) or not lies_in(found.map, allowance, district))
  }

  claim are_district_groups(found, group_of, district, own)

  prove every side: List<Bool> {
    if is_clean_cut(found, side) and cuts_no_allowance(side, own) {
      every a in members(found, district) {
        every b in members(found, district) {
          if group_of.get(a) == group_of.get(b) { side.get(a) == side.get(b) }
        }
      }
    }
  } by {
    inside =
      range_list(0, side.size).map(id => found.map.precincts[id].district == district and side[id])
    prove is_clean_cut(found, inside)
    prove cuts_no_allowance(inside, used)
  }
}
