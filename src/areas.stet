// What the verdicts say about the map itself. There's no code here, only terms for claims, and
// proofs.
part of stitch

// Whether the map's borders connect these precincts, with no detour through others. That's so if
// they all fall on one side of any division that cuts no border between two of them.
spec fn is_one_area(map: StateMap, ids: [PrecinctId]) -> Bool {
  every side: List<Bool> {
    if cuts_no_border(map, ids, side) {
      every a in ids {
        every b in ids { side.get(a) == side.get(b) }
      }
    }
  }
}

spec fn cuts_no_border(map: StateMap, ids: [PrecinctId], side: [Bool]) -> Bool {
  side.size == map.precincts.size and every a in ids {
    every b in ids {
      if a < side.size and map.precincts[a].neighbors.has(b) { side.get(a) == side.get(b) }
    }
  }
}

spec fn fragment(found: Findings, district: DistrictId, first: PrecinctId) -> [PrecinctId] {
  members(found, district).filter(id => found.fragment_of.get(id) == some(some(first)))
}

spec fn members(found: Findings, district: DistrictId) -> [PrecinctId] {
  if district < found.map.districts.size { found.map.districts[district].precincts } else { [] }
}

// The one thing that the checks are trusted for.
spec fn has_true_fragments(found: Findings, district: DistrictId) -> Bool {
  every first in members(found, district) {
    is_one_area(found.map, fragment(found, district, first))
  }
}

// Whatever the checks reported, a district that gets an answer is called contiguous exactly when it
// is, and each piece of a split one is connected.
spec fn matches_map(found: Findings, district: DistrictId, verdict: Verdict) -> Bool {
  is_whole = is_one_area(found.map, members(found, district))
  match verdict {
    :unknown(_) => not is_finished(found, district)
    :contiguous => is_whole
    :split(pieces) => not is_whole and every piece in pieces { is_one_area(found.map, piece) }
  }
}

proof fn right_verdict_matches_map(found: Findings, district: DistrictId, verdict: Verdict) {
  require is_right(found, district, verdict)
  claim matches_map(found, district, verdict)

  match verdict {
    :unknown(_) => {}
    :contiguous => if has_true_fragments(found, district) {
      joined_is_one_area(found, district, members(found, district))
    }
    :split(pieces) => {
      pieces_are_not_one_area(found, district, pieces)
      if has_true_fragments(found, district) {
        prove every piece in pieces { is_one_area(found.map, piece) } by {
          piece_is_closed(found, district, pieces, piece)

          // So the argument for a whole district works for one piece too.
          joined_is_one_area(found, district, piece)
        }
      }
    }
  }
}

// Dividing the first piece from the rest cuts no border.
proof fn pieces_are_not_one_area(
  found: Findings,
  district: DistrictId,
  pieces: [List<PrecinctId>],
) {
  require pieces.size > 1 and are_separate_pieces(found, district, pieces)
  require district < found.map.districts.size
  claim not is_one_area(found.map, members(found, district))

  side = range_list(0, found.map.precincts.size).map(id => pieces[0].has(id))
  prove cuts_no_border(found.map, members(found, district), side)
  prove members(found, district).has(pieces[0][0]) and members(found, district).has(pieces[1][0])
}

// Whether `ids` lie in the district, and no fragment or link leads into or out of them.
spec fn is_closed(found: Findings, district: DistrictId, ids: [PrecinctId]) -> Bool {
  (every id in ids { members(found, district).has(id) })
    and every a in 0..found.map.precincts.size {
      every b in 0..found.map.precincts.size {
        if is_joined(found, a, b) { ids.has(a) == ids.has(b) }
      }
    }
}

proof fn piece_is_closed(
  found: Findings,
  district: DistrictId,
  pieces: [List<PrecinctId>],
  piece: List<PrecinctId>,
) {
  require district < found.map.districts.size and are_separate_pieces(found, district, pieces)
  require pieces.has(piece)
  claim is_closed(found, district, piece)
}

// A division that cuts no border among `ids` cuts no true fragment there, and no link.
proof fn joined_is_one_area(found: Findings, district: DistrictId, ids: [PrecinctId]) {
  require has_true_fragments(found, district) and is_connected(found, ids)
  require is_closed(found, district, ids)
  claim is_one_area(found.map, ids)

  prove every side: List<Bool> {
    if cuts_no_border(found.map, ids, side) {
      every a in ids {
        every b in ids { side.get(a) == side.get(b) }
      }
    }
  } by {
    prove every a in ids {
      if found.fragment_of[a] is some(first) { side.get(a) == side.get(first) }
    } by {
      if found.fragment_of[a] is some(first) {
        prove fragment(found, district, first).has(a)
          and fragment(found, district, first).has(first)
        prove cuts_no_border(found.map, fragment(found, district, first), side)
      }
    }

    inside = range_list(0, side.size).map(id => ids.has(id) and side[id])
    prove is_clean_cut(found, inside)
  }
}
