// What the verdicts say about the map itself. There's no code here, only terms for claims, and
// proofs.
part of stitch

spec fn members(found: Findings, district: DistrictId) -> [PrecinctId] {
  if district < found.map.districts.size { found.map.districts[district].precincts } else { [] }
}

// Whatever the checks reported, a district that gets an answer is called contiguous exactly when it
// is, and each piece of a split one is connected.
spec fn matches_map(found: Findings, district: DistrictId, verdict: Verdict) -> Bool {
  is_whole = is_one_area(found.map, members(found, district))
  match verdict {
    :water => true
    :unknown(_) => not is_finished(found, district)
    :contiguous => is_whole
    :joined(_) => not is_whole
    :split(pieces, _) => not is_whole and every piece in pieces { is_one_area(found.map, piece) }
  }
}

proof fn right_verdict_matches_map(found: Findings, district: DistrictId, verdict: Verdict) {
  require is_right(found, district, verdict)
  claim matches_map(found, district, verdict)

  match verdict {
    :water | :joined(_) | :unknown(_) => {}
    :contiguous => joined_is_one_area(found, district, members(found, district))
    :split(pieces, _) => {
      pieces_are_not_one_area(found, district, pieces)

      // No border leads out of a piece, so the argument for a whole district works for one too.
      prove every piece in pieces { is_one_area(found.map, piece) } by {
        joined_is_one_area(found, district, piece)
      }
    }
  }
}

// Dividing the first piece from the rest cuts no border.
proof fn pieces_are_not_one_area(
  found: Findings,
  district: DistrictId,
  pieces: [List<PrecinctId>],
) {
  require pieces.size > 1 and are_separate_pieces(found, district, pieces)
  require district < found.map.districts.size
  claim not is_one_area(found.map, members(found, district))

  side = range_list(0, found.map.precincts.size).map(id => pieces[0].has(id))
  prove cuts_no_border(found.map, members(found, district), side)
  prove members(found, district).has(pieces[0][0]) and members(found, district).has(pieces[1][0])
}

// Whether `ids` lie in the district, and no border within it leads out of them.
spec fn is_closed(found: Findings, district: DistrictId, ids: [PrecinctId]) -> Bool {
  every a in ids {
    members(found, district).has(a) and every b in 0..found.map.precincts.size {
      if touches(found.map, a, b) { ids.has(b) }
    }
  }
}

// A division that cuts no border among `ids` cuts no fragment there, and no link.
proof fn joined_is_one_area(found: Findings, district: DistrictId, ids: [PrecinctId]) {
  require is_connected(found, ids) and is_closed(found, district, ids)
  claim is_one_area(found.map, ids)

  prove every side: List<Bool> {
    if cuts_no_border(found.map, ids, side) {
      every a in ids {
        every b in ids { side.get(a) == side.get(b) }
      }
    }
  } by {
    inside = range_list(0, side.size).map(id => ids.has(id) and side[id])
    prove findings.cuts_no_district(found.map, inside)
    prove is_clean_cut(found, inside)
  }
}
