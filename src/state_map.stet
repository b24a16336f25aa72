// A state's precincts, with the county, the district and the neighbors of each.

// Each id is a position in one of StateMap's lists.
pub type PrecinctId = Size
pub type CountyId = Size
pub type DistrictId = Size

pub data Precinct {
  name: Text,
  county: CountyId,
  district: DistrictId,
  neighbors: List<PrecinctId>,
}

// A county or a district.
pub data Region { name: Text, precincts: List<PrecinctId> }

pub type StateMap {
  pub readonly precincts: List<Precinct>,
  pub readonly counties: List<Region>,
  pub readonly districts: List<Region>,
  pub readonly ids: Map<Text, PrecinctId>,
}
  // A name stands for one precinct, county or district, and every precinct can be found by its own.
  claim every name, id in @ids { id < @precincts.size and @precincts[id].name == name }
  claim every id, precinct in @precincts { @ids.get(precinct.name) == id }
  claim has_unique_names(@counties) and has_unique_names(@districts)

  claim has_mutual_borders(@precincts)

  // A county or a district lists all of its own precincts, and no others.
  claim every id, precinct in @precincts {
    precinct.county < @counties.size and @counties[precinct.county].precincts.has(id)
  }
  claim every county, region in @counties {
    every id in region.precincts { id < @precincts.size and @precincts[id].county == county }
  }
  claim every id, precinct in @precincts {
    precinct.district < @districts.size and @districts[precinct.district].precincts.has(id)
  }
  claim every district, region in @districts {
    every id in region.precincts { id < @precincts.size and @precincts[id].district == district }
  }
  claim every region in @districts { has_no_repeats(region.precincts) }

pub spec fn has_mutual_borders(precincts: [Precinct]) -> Bool {
  every id, precinct in precincts {
    every neighbor in precinct.neighbors {
      neighbor < precincts.size and precincts[neighbor].neighbors.has(id)
    }
  }
}

pub spec fn has_no_repeats(ids: [Size]) -> Bool { ids.all_distinct(id => id) }

pub spec fn has_unique_names(all: [Region]) -> Bool {
  every i, a in all {
    every j, b in all { i == j or a.name != b.name }
  }
}

pub spec fn are_named(all: [Region], names: Set<Text>) -> Bool {
  all.size == names.size and every at, name in names.keys() { all[at].name == name }
}

pub fn StateMap.new(
  take precincts: List<Precinct>,
  county_names: Set<Text>,
  district_names: Set<Text>,
) -> StateMap {
  proved require has_mutual_borders(precincts)
  proved require every i, a in precincts {
    every j, b in precincts { i == j or a.name != b.name }
  }

  claim result.precincts == old precincts
  claim are_named(result.counties, county_names) and are_named(result.districts, district_names)

  counties = regions(county_names, precincts.map(precinct => precinct.county))
  districts = regions(district_names, precincts.map(precinct => precinct.district))
  var ids = Map<Text, PrecinctId>()
  for id, precinct in precincts { ids[precinct.name] = id }
  StateMap { precincts, counties, districts, ids }
}

// Sorts precincts into regions. `region_of` has a position in `names` for each precinct.
fn regions(names: Set<Text>, region_of: [Size]) -> List<Region> {
  claim has_unique_names(result) and are_named(result, names)
  claim every id, at in region_of { at < result.size and result[at].precincts.has(id) }
  claim every at, region in result {
    every id in region.precincts { id < region_of.size and region_of[id] == at }
  }

  claim every region in result { has_no_repeats(region.precincts) }

  var all = names.keys().map(name => Region { name, precincts: [] })
  for id, at in region_of { all[at].precincts.push(id) }
  all
}

// Whether the map's borders connect these precincts, with no detour through others. That's so if
// they all fall on one side of any division that cuts no border between two of them.
pub spec fn is_one_area(map: StateMap, ids: [PrecinctId]) -> Bool {
  every side: List<Bool> {
    if cuts_no_border(map, ids, side) {
      every a in ids {
        every b in ids { side.get(a) == side.get(b) }
      }
    }
  }
}

pub spec fn cuts_no_border(map: StateMap, ids: [PrecinctId], side: [Bool]) -> Bool {
  side.size == map.precincts.size and every a in ids {
    every b in ids {
      if a < side.size and map.precincts[a].neighbors.has(b) { side.get(a) == side.get(b) }
    }
  }
}

// Returns one of these precincts that borders between them don't connect to the first.
pub fn StateMap.find_cut_off(self, ids: [PrecinctId]) -> PrecinctId? {
  proved require every id in ids { id < @precincts.size }
  claim (result is none) == is_one_area(self, ids)

  first = try ids.first()
  var unreached = Set.of(ids), frontier: List<PrecinctId> = [first]
  _ = unreached.swap_remove(first)
  while frontier.pop() is some(id) {
    invariant is_flooding(self, ids, unreached, frontier)

    for at, neighbor in @precincts[id].neighbors {
      invariant is_flooding(self, ids, unreached, frontier + [id])
      invariant every done in @precincts[id].neighbors[..at] { not unreached.has(done) }

      if unreached.swap_remove(neighbor) { frontier.push(neighbor) }
    }
  }

  // What's left is cut off, since dividing it from the rest cuts no border.
  spec side = range_list(0, @precincts.size).map(id => unreached.has(id))
  prove cuts_no_border(self, ids, side)
  ids.first_where(id => unreached.has(id))
}

// Whatever has been reached is connected to the first precinct, and only the frontier touches what
// hasn't.
spec fn is_flooding(
  map: StateMap,
  ids: [PrecinctId],
  unreached: Set<PrecinctId>,
  frontier: [PrecinctId],
) -> Bool {
  ids.size > 0
    and not unreached.has(ids[0])
    and (every id in unreached { ids.has(id) })
    and (every id in frontier { ids.has(id) and not unreached.has(id) })
    and (every id in ids {
      id < map.precincts.size and every neighbor in map.precincts[id].neighbors {
        unreached.has(id) or frontier.has(id) or not unreached.has(neighbor)
      }
    })
    and every side: List<Bool> {
      if cuts_no_border(map, ids, side) {
        every id in ids { unreached.has(id) or side.get(id) == side.get(ids[0]) }
      }
    }
}
