// Terms for what the reported fragments and links connect, and the groups that they make.
part of stitch

spec fn members(found: Findings, district: DistrictId) -> [PrecinctId] {
  if district < found.map.districts.size { found.map.districts[district].precincts } else { [] }
}

// Whether a and b share a border, and are in the same district.
spec fn touches(map: StateMap, a: PrecinctId, b: PrecinctId) -> Bool {
  a < map.precincts.size
    and map.precincts[a].neighbors.has(b)
    and map.precincts[a].district == map.precincts[b].district
}

// Whether they touch across a county line.
spec fn is_crossing(map: StateMap, a: PrecinctId, b: PrecinctId) -> Bool {
  touches(map, a, b) and map.precincts[a].county != map.precincts[b].county
}

// Whether b stands for a's fragment, or a reported link leads from a to b.
spec fn is_stitched(found: Findings, a: PrecinctId, b: PrecinctId) -> Bool {
  a < found.fragment_of.size
    and (found.fragment_of[a] == b
      or is_crossing(found.map, a, b) and found.links.has((a, found.map.precincts[b].county)))
}

// A way to divide the precincts into two sides that cuts no fragment and no link. Precincts are
// connected exactly when no such division can part them.
spec fn is_clean_cut(found: Findings, side: [Bool]) -> Bool {
  side.size == found.map.precincts.size and every a in 0..side.size {
    every b in 0..side.size {
      if is_stitched(found, a, b) { side[a] == side[b] }
    }
  }
}

// Whether the reported fragments and links connect these precincts, with these allowances' help.
spec fn is_connected_by_reports(found: Findings, ids: [PrecinctId], used: [Allowance]) -> Bool {
  every side: List<Bool> {
    if is_clean_cut(found, side) and cuts_no_allowance(side, used) {
      every a in ids {
        every b in ids { side.get(a) == side.get(b) }
      }
    }
  }
}

// Whether two precincts have the same number exactly when fragments, links and these allowances
// connect them.
spec fn are_groups(found: Findings, group_of: [Size], used: [Allowance]) -> Bool {
  count = group_of.size
  count == found.map.precincts.size
    and (every a in 0..count {
      every b in 0..count {
        if is_stitched(found, a, b) { group_of[a] == group_of[b] }
      }
    })
    and (every allowance in used { group_of.get(allowance.from) == group_of.get(allowance.to) })
    and every side: List<Bool> {
      if is_clean_cut(found, side) and cuts_no_allowance(side, used) {
        every a in 0..count { side.get(group_of[a]) == side[a] }
      }
    }
}

// The same for one district's precincts, with only its own allowances.
spec fn are_district_groups(
  found: Findings,
  group_of: [Size],
  district: DistrictId,
  used: [Allowance],
) -> Bool {
  count = group_of.size
  count == found.map.precincts.size
    and (every a in 0..count {
      every b in 0..count {
        if is_stitched(found, a, b) { group_of[a] == group_of[b] }
      }
    })
    and every side: List<Bool> {
      if is_clean_cut(found, side) and cuts_no_allowance(side, used) {
        every a in members(found, district) {
          every b in members(found, district) {
            if group_of.get(a) == group_of.get(b) { side.get(a) == side.get(b) }
          }
        }
      }
    }
}

spec fn cuts_no_pair(side: [Bool], pairs: [(Size, Size)]) -> Bool {
  every (a, b) in pairs { side.get(a) == side.get(b) }
}
