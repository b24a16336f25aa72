// A state's precincts, with the county, the district and the neighbors of each.

// Each id is a position in one of StateMap's lists.
pub type PrecinctId = Size
pub type CountyId = Size
pub type DistrictId = Size

pub data Precinct {
  name: Text,
  county: CountyId,
  district: DistrictId,
  neighbors: List<PrecinctId>,
}

// A county or a district.
pub data Region { name: Text, precincts: List<PrecinctId> }

pub type StateMap {
  pub readonly precincts: List<Precinct>,
  pub readonly counties: List<Region>,
  pub readonly districts: List<Region>,
  pub readonly ids: Map<Text, PrecinctId>,
}
  // A name stands for one precinct, county or district, and every precinct can be found by its own.
  claim every name, id in @ids { id < @precincts.size and @precincts[id].name == name }
  claim every id, precinct in @precincts { @ids.get(precinct.name) == id }
  claim has_unique_names(@counties) and has_unique_names(@districts)

  claim every precinct in @precincts {
    every neighbor in precinct.neighbors { neighbor < @precincts.size }
  }

  // A county or a district lists all of its own precincts, and no others.
  claim every id, precinct in @precincts {
    precinct.county < @counties.size and @counties[precinct.county].precincts.has(id)
  }
  claim every county, region in @counties {
    every id in region.precincts { id < @precincts.size and @precincts[id].county == county }
  }
  claim every id, precinct in @precincts {
    precinct.district < @districts.size and @districts[precinct.district].precincts.has(id)
  }
  claim every district, region in @districts {
    every id in region.precincts { id < @precincts.size and @precincts[id].district == district }
  }
  claim every region in @districts { has_no_repeats(region.precincts) }

pub spec fn has_no_repeats(ids: [Size]) -> Bool { ids.all_distinct(id => id) }

pub spec fn has_unique_names(all: [Region]) -> Bool {
  every i, a in all {
    every j, b in all { i == j or a.name != b.name }
  }
}

pub spec fn are_named(all: [Region], names: Set<Text>) -> Bool {
  all.size == names.size and every at, name in names.keys() { all[at].name == name }
}

pub fn StateMap.new(
  take precincts: List<Precinct>,
  county_names: Set<Text>,
  district_names: Set<Text>,
) -> StateMap {
  require precincts.all(precinct => precinct.neighbors.all(neighbor => neighbor < precincts.size))
  proved require every i, a in precincts {
    every j, b in precincts { i == j or a.name != b.name }
  }

  claim result.precincts == old precincts
  claim are_named(result.counties, county_names) and are_named(result.districts, district_names)

  counties = regions(county_names, precincts.map(precinct => precinct.county))
  districts = regions(district_names, precincts.map(precinct => precinct.district))
  var ids = Map<Text, PrecinctId>()
  for id, precinct in precincts { ids[precinct.name] = id }
  StateMap { precincts, counties, districts, ids }
}

// Sorts precincts into regions. `region_of` has a position in `names` for each precinct.
fn regions(names: Set<Text>, region_of: [Size]) -> List<Region> {
  claim has_unique_names(result) and are_named(result, names)
  claim every id, at in region_of { at < result.size and result[at].precincts.has(id) }
  claim every at, region in result {
    every id in region.precincts { id < region_of.size and region_of[id] == at }
  }

  claim every region in result { has_no_repeats(region.precincts) }

  var all = names.keys().map(name => Region { name, precincts: [] })
  for id, at in region_of { all[at].precincts.push(id) }
  all
}
