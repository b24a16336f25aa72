// Terms for what a verdict says about the map's own borders, and proofs that a right one says it.
part of stitch

// Whether the map's borders between these precincts connect them, with these allowances' help.
spec fn is_one_area_with(map: StateMap, ids: [PrecinctId], used: [Allowance]) -> Bool {
  every side: List<Bool> {
    if cuts_no_border(map, ids, side) and cuts_no_allowance(side, used) {
      every a in ids {
        every b in ids { side.get(a) == side.get(b) }
      }
    }
  }
}

// Whatever the checks reported, a district that gets an answer is called contiguous exactly when it
// is, and each piece of a split one is connected. A joined one is connected by its allowances, and
// wouldn't be without any one of them.
spec fn matches_map(found: Findings, district: DistrictId, verdict: Verdict) -> Bool {
  ids = members(found, district)
  is_whole = is_one_area(found.map, ids)
  match verdict {
    :water => true
    :unknown(_) => not is_finished(found, district)
    :contiguous => is_whole
    :joined(used) => not is_whole and is_one_area_with(found.map, ids, used) and every one in used {
      not is_one_area_with(found.map, ids, used.filter(other => other != one))
    }
    :split(pieces, used) => not is_whole
      and every piece in pieces { is_one_area_with(found.map, piece, used) }
  }
}

// Whether `ids` lie in the district, and no border within it leads out of them.
spec fn is_closed(found: Findings, district: DistrictId, ids: [PrecinctId]) -> Bool {
  every a in ids {
    members(found, district).has(a) and every b in 0..found.map.precincts.size {
      if touches(found.map, a, b) { ids.has(b) }
    }
  }
}

proof fn right_verdict_matches_map(
  found: Findings,
  allowances: [Allowance],
  district: DistrictId,
  verdict: Verdict,
) {
  require is_right(found, allowances, district, verdict)
  claim matches_map(found, district, verdict)

  ids = members(found, district)
  match verdict {
    :water | :unknown(_) => {}
    :contiguous => stitched_is_one_area(found, district, ids, [])
    :joined(used) => {
      stitched_is_one_area(found, district, ids, used)
      prove every one in used {
        not is_one_area_with(found.map, ids, used.filter(other => other != one))
      } by {
        needed_is_missed(found, district, used, one)
      }
    }
    :split(pieces, used) => {
      pieces_are_not_one_area(found, district, pieces, used)

      // Nothing leads out of a piece, so the argument for a whole district works for one too.
      prove every piece in pieces { is_one_area_with(found.map, piece, used) } by {
        stitched_is_one_area(found, district, piece, used)
      }
    }
  }
}

// In a finished district, a division that cuts no fragment and no link cuts no border.
proof fn needed_is_missed(
  found: Findings,
  district: DistrictId,
  used: [Allowance],
  one: Allowance,
) {
  require is_finished(found, district) and are_needed(found, used)
  require used.has(one) and lies_in(found.map, one, district)
  claim not is_one_area_with(
    found.map,
    members(found, district),
    used.filter(other => other != one),
  )

  ids = members(found, district)
  prove every side: List<Bool> {
    if cuts_only(found, side, used, one) {
      cuts_no_border(found.map, ids, side)
        and cuts_no_allowance(side, used.filter(other => other != one))
        and is_cut(one, side)
    }
  }
}

// Dividing the first piece from the rest cuts no border.
proof fn pieces_are_not_one_area(
  found: Findings,
  district: DistrictId,
  pieces: [List<PrecinctId>],
  used: [Allowance],
) {
  require pieces.size > 1 and are_separate_pieces(found, district, pieces, used)
  require district < found.map.districts.size
  claim not is_one_area(found.map, members(found, district))

  side = range_list(0, found.map.precincts.size).map(id => pieces[0].has(id))
  prove cuts_no_border(found.map, members(found, district), side)
  prove members(found, district).has(pieces[0][0]) and members(found, district).has(pieces[1][0])
}

// A division that cuts no border among `ids` cuts no fragment there, and no link.
proof fn stitched_is_one_area(
  found: Findings,
  district: DistrictId,
  ids: [PrecinctId],
  used: [Allowance],
) {
  require is_connected_by_reports(found, ids, used) and is_closed(found, district, ids)
  require every allowance in used {
    lies_in(found.map, allowance, district) and ids.has(allowance.from) == ids.has(allowance.to)
  }

  claim is_one_area_with(found.map, ids, used)

  prove every side: List<Bool> {
    if cuts_no_border(found.map, ids, side) and cuts_no_allowance(side, used) {
      every a in ids {
        every b in ids { side.get(a) == side.get(b) }
      }
    }
  } by {
    inside = range_list(0, side.size).map(id => ids.has(id) and side[id])
    prove findings.cuts_no_district(found.map, inside)
    prove is_clean_cut(found, inside)
    prove cuts_no_allowance(inside, used)
  }
}
