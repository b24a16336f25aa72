// Terms for when a verdict is right, given what the checks reported.
part of stitch

spec fn is_right(
  found: Findings,
  allowances: [Allowance],
  district: DistrictId,
  verdict: Verdict,
) -> Bool {
  district < found.map.districts.size and match verdict {
    :water => true
    :unknown(counties) =>
      not is_finished(found, district) and are_at_fault(found, district, counties)
    :contiguous =>
      is_finished(found, district) and is_connected_by_reports(found, members(found, district), [])
    :joined(used) => is_finished(found, district)
      and used.size > 0
      and are_used_fairly(found, allowances, district, used)
      and is_connected_by_reports(found, members(found, district), used)
    :split(pieces, used) => is_finished(found, district)
      and pieces.size > 1
      and are_used_fairly(found, allowances, district, used)
      and are_separate_pieces(found, district, pieces, used)
      and are_kept_apart(found.map, allowances, district, pieces)
  }
}

spec fn is_finished(found: Findings, district: DistrictId) -> Bool {
  every precinct in found.map.precincts {
    if precinct.district == district { found.statuses[precinct.county] == :finished }
  }
}

// Whether these are the counties that hold part of the district and didn't finish, once each.
spec fn are_at_fault(found: Findings, district: DistrictId, counties: [CountyId]) -> Bool {
  has_no_repeats(counties) and every county: CountyId {
    counties.has(county) == any precinct in found.map.precincts {
      precinct.district == district
        and precinct.county == county
        and found.statuses[precinct.county] != :finished
    }
  }
}

// Whether the pieces list each of the district's precincts once, and each piece is connected but
// touches no other. It goes by the map's own borders, and not by the links that were reported.
spec fn are_separate_pieces(
  found: Findings,
  district: DistrictId,
  pieces: [List<PrecinctId>],
  used: [Allowance],
) -> Bool {
  map = found.map
  (every id, precinct in map.precincts {
    (precinct.district == district) == any piece in pieces { piece.has(id) }
  })
    and (every i, a in pieces {
      every j, b in pieces {
        i == j or every id in a { not b.has(id) }
      }
    })
    and every piece in pieces {
      piece.size > 0
        and has_no_repeats(piece)
        and is_connected_by_reports(found, piece, used)
        and every a in piece {
          a < map.precincts.size and every b in 0..map.precincts.size {
            if touches(map, a, b) or found.fragment_of.get(a) == some(some(b)) { piece.has(b) }
          }
        }
    }
}
