// What the county checks have reported so far. Only lines that agree with the map get in.
import ./protocol { Line }
import ./state_map { CountyId, PrecinctId, StateMap, is_one_area }

pub table Status | description: Str {
  pending        | "wasn't checked"
  finished       | "finished"
  failed         | "failed"
  timed_out      | "timed out"
  unreadable     | "sent output that can't be read"
}

// How a check's process ended.
pub type Ending = succeeded | failed | timed_out

// Why a line was rejected.
pub type Rejection =
  | malformed
  | not_in_county(Text)
  | other_district(Text)
  | repeated(Text)
  | cut_off(Text)
  | no_such_link

// What a report left out.
pub type Omission =
  | fragment(PrecinctId)
  | link(PrecinctId, CountyId)
  | border(PrecinctId, PrecinctId)  // They touch and share a district, but not a fragment.

pub type Findings {
  pub readonly map: read StateMap,
  pub readonly statuses: List<Status>,
  // Each precinct's fragment, which is known by the first precinct on its line. So no precinct can
  // be in two.
  pub readonly fragment_of: List<PrecinctId?>,
  pub readonly links: Set<(PrecinctId, CountyId)>,
  // The links that the map has, by their precinct and the name of their far county.
  real_links: Map<(PrecinctId, Text), CountyId>,
}
  claim are_links_before(@real_links, @map, @map.precincts.size)
  claim @statuses.size == @map.counties.size and @fragment_of.size == @map.precincts.size
  claim every method { identical(@map, old @map) }

  // A fragment holds the precinct that it's known by, and lies in one county and one district.
  claim every id, fragment in @fragment_of {
    if fragment is some(first) {
      first < @map.precincts.size
        and @fragment_of[first] == first
        and @map.precincts[first].county == @map.precincts[id].county
        and @map.precincts[first].district == @map.precincts[id].district
    }
  }

  // The district's own borders lead from each precinct to the one that its fragment is known by.
  claim every id, fragment in @fragment_of {
    if fragment is some(first) { are_connected_by_district_borders(@map, id, first) }
  }

  // A finished county has reported a fragment for every precinct, and all of its links. No two of
  // its fragments of one district touch.
  claim every id, precinct in @map.precincts {
    if @statuses[precinct.county] == :finished { is_reported(@map, @fragment_of, @links, id) }
  }

// Whether a path leads from a to b, through precincts of one district that touch.
pub spec fn are_connected_by_district_borders(map: StateMap, a: PrecinctId, b: PrecinctId) -> Bool {
  every side: List<Bool> {
    if cuts_no_district(map, side) { side.get(a) == side.get(b) }
  }
}

// Whether this division of the state leaves any two precincts of a district that touch on one side.
pub spec fn cuts_no_district(map: StateMap, side: [Bool]) -> Bool {
  side.size == map.precincts.size and every a, near in map.precincts {
    every b in near.neighbors {
      if map.precincts[b].district == near.district { side[a] == side[b] }
    }
  }
}

pub spec fn is_reported(
  map: StateMap,
  fragment_of: [PrecinctId?],
  links: Set<(PrecinctId, CountyId)>,
  id: PrecinctId,
) -> Bool {
  id < map.precincts.size
    and id < fragment_of.size
    and fragment_of[id] is not none
    and every neighbor in map.precincts[id].neighbors {
      far = map.precincts[neighbor]
      if far.county != map.precincts[id].county {
        links.has((id, far.county))
      } else {
        far.district != map.precincts[id].district
          or fragment_of.get(neighbor) == fragment_of.get(id)
      }
    }
}

spec fn belongs_to(map: StateMap, name: Str, county: CountyId) -> Bool {
  map.ids.get(name) is some(id) and map.precincts[id].county == county
}

spec fn is_assigned_to(map: StateMap, name: Str, district: Str) -> Bool {
  map.ids.get(name) is some(id) and map.districts[map.precincts[id].district].name == district
}

// Whether the names are those of this county's precincts in this district, and none is repeated or
// already in a fragment.
spec fn are_available(found: Findings, county: CountyId, district: Str, names: [Str]) -> Bool {
  (every name in names {
    belongs_to(found.map, name, county)
      and is_assigned_to(found.map, name, district)
      and found.fragment_of[found.map.ids[name]] is none
  })
    and every i in 0..names.size {
      every j in 0..i { names[i] != names[j] }
    }
}

spec fn is_valid_fragment(found: Findings, county: CountyId, district: Str, names: [Str]) -> Bool {
  are_available(found, county, district, names)
    and is_one_area(found.map, names.map(name => found.map.ids[name]))
}

// Whether the name is that of a precinct of this county, which touches the other county.
spec fn is_valid_link(map: StateMap, county: CountyId, name: Str, far_name: Str) -> Bool {
  belongs_to(map, name, county) and any neighbor in map.precincts[map.ids[name]].neighbors {
    far_county = map.precincts[neighbor].county
    far_county != county and map.counties[far_county].name == far_name
  }
}

spec fn is_valid(found: Findings, county: CountyId, line: Line?) -> Bool {
  match line {
    none => false
    some(:blank) => true
    some(:fragment(district, names)) => is_valid_fragment(found, county, district, names)
    some(:link(name, far_name)) => is_valid_link(found.map, county, name, far_name)
  }
}

pub fn Findings.new(map: StateMap) -> Findings {
  claim identical(result.map, map) and result.links.is_empty()
  claim every fragment in result.fragment_of { fragment is none }
  claim every status in result.statuses { status == :pending }

  Findings {
    map,
    statuses: List.filled(map.counties.size, Status.pending),
    fragment_of: List<PrecinctId?>.filled(map.precincts.size, none),
    links: Set(),
    real_links: find_links(map),
  }
}

// Whether these are the links that lead from the precincts before `end`.
spec fn are_links_before(
  links: Map<(PrecinctId, Text), CountyId>,
  map: StateMap,
  end: Int,
) -> Bool {
  (every (id, name), far in links {
    id < map.precincts.size
      and far != map.precincts[id].county
      and map.counties.get(far)?.name == name
      and any neighbor in map.precincts[id].neighbors { map.precincts[neighbor].county == far }
  })
    and every id, near in map.precincts {
      id >= end or every neighbor in near.neighbors {
        far = map.precincts[neighbor].county
        far == near.county or links.has((id, map.counties[far].name))
      }
    }
}

fn find_links(map: StateMap) -> Map<(PrecinctId, Text), CountyId> {
  claim are_links_before(result, map, map.precincts.size)

  var links = Map<(PrecinctId, Text), CountyId>()
  for id, near in map.precincts {
    for neighbor in near.neighbors {
      far = map.precincts[neighbor].county
      if far != near.county { links[(id, map.counties[far].name)] = far }
    }
  }

  links
}

// Takes in a line of a county's report, which is none if it couldn't be parsed.
pub fn Findings.accept(edit self, county: CountyId, line: Line?) {
  require county < @statuses.size

  // An accepted line names only this county's precincts, and a fragment has their district.
  claim if succeeds and line is some(:link(name, _)) { belongs_to(@map, name, county) }
  claim if succeeds and line is some(:fragment(district, names)) {
    every name in names {
      belongs_to(@map, name, county) and is_assigned_to(@map, name, district)
    }
  }

  // A line is accepted exactly when it's valid.
  claim succeeds == is_valid(old self, county, line)

  // A fragment's precincts end up together, and apart from all others. Any other line, and any
  // that's rejected, leaves the fragments as they were.
  claim if succeeds and line is some(:fragment(_, names)) {
    every id, precinct in @map.precincts {
      if names.has(precinct.name) {
        @fragment_of[id] is not none and every other, far in @map.precincts {
          (@fragment_of[other] == @fragment_of[id]) == names.has(far.name)
        }
      } else {
        @fragment_of[id] == (old @fragment_of)[id]
      }
    }
  } else {
    @fragment_of == old @fragment_of
  }

  // An accepted link is added as it was written, and no other link is added or lost.
  claim if succeeds and line is some(:link(name, far_name)) {
    every id: PrecinctId {
      every far: CountyId {
        @links.has((id, far))
          == ((old @links).has((id, far))
            or @map.precincts.get(id)?.name == name and @map.counties.get(far)?.name == far_name)
      }
    }
  } else {
    identical(@links, old @links)
  }

  // No line moves a precinct to another fragment.
  claim every id, fragment in old @fragment_of { fragment is none or @fragment_of[id] == fragment }

  // A rejected line spoils its own county alone.
  claim @statuses
    == if fails { (old @statuses).with_item_at(county, :unreadable) } else { old @statuses }

  {
    match line else fail Rejection.malformed {
      :blank => {}
      :fragment(district, names) => {
        members = @fragment_members(county, district, names)
        put_in_one_fragment(edit @fragment_of, members)
      }
      :link(name, far_county) => { _ = @links.add(@real_link(county, name, far_county)) }
    }
  } catch rejection {
    @reject(county)
    fail rejection
  }
}

// Marks a county as having sent output that can't be read.
pub fn Findings.reject(edit self, county: CountyId) {
  require county < @statuses.size
  claim @statuses == (old @statuses).with_item_at(county, :unreadable)
  claim @fragment_of == old @fragment_of and identical(@links, old @links)

  @statuses[county] = :unreadable
}

fn Findings.own_precinct(self, county: CountyId, name: Str) -> PrecinctId {
  claim succeeds == belongs_to(@map, name, county)
  claim if succeeds {
    @map.ids.get(name) == result and @map.precincts[result].county == county
  }

  id = @map.ids.get(name) else fail Rejection.not_in_county(name)
  if @map.precincts[id].county != county { fail Rejection.not_in_county(name) }
  id
}

fn Findings.fragment_members(
  self,
  county: CountyId,
  district: Str,
  names: [Str],
) -> List<PrecinctId> {
  claim succeeds == is_valid_fragment(self, county, district, names)
  claim if succeeds {
    result.size == names.size and every at, name in names { @map.ids.get(name) == result[at] }
  }

  claim if succeeds {
    every id in result {
      id < @fragment_of.size
        and @fragment_of[id] is none
        and @map.precincts[id].county == county
        and @map.precincts[id].district == @map.precincts[result[0]].district
    }
  }

  claim if succeeds {
    every id in result { are_connected_by_district_borders(@map, id, result[0]) }
  }

  var members = List<PrecinctId>(), seen = Set<PrecinctId>()
  for at, name in names {
    invariant members.size == at
      and every done in 0..at { @map.ids.get(names[done]) == members[done] }

    invariant every id: PrecinctId { seen.has(id) == members.has(id) }
    invariant are_available(self, county, district, names[..at])

    id = @own_precinct(county, name)
    if @map.districts[@map.precincts[id].district].name != district {
      fail Rejection.other_district(name)
    }

    if @fragment_of[id] is not none or seen.has(id) { fail Rejection.repeated(name) }
    seen.add(id)
    members.push(id)
  }

  if @map.find_cut_off(members) is some(id) { fail Rejection.cut_off(@map.precincts[id].name) }
  members
}

fn put_in_one_fragment(edit fragment_of: List<PrecinctId?>, members: [PrecinctId]) {
  claim fragment_of.size == (old fragment_of).size
  claim every id, fragment in fragment_of {
    if members.has(id) { fragment == members[0] } else { fragment == (old fragment_of)[id] }
  }

  for id in members { fragment_of[id] = members[0] }
}

// A report may have a link for every crossing, so the work for one mustn't grow with the map.
fn Findings.real_link(self, county: CountyId, name: Str, far_name: Str) -> (PrecinctId, CountyId) {
  claim succeeds == is_valid_link(@map, county, name, far_name)
  claim if succeeds {
    @map.ids.get(name) == result.0 and @map.counties.get(result.1)?.name == far_name
  }

  id = @own_precinct(county, name)
  far_county = @real_links.get((id, far_name)) else fail Rejection.no_such_link
  (id, far_county)
}

// Records how a county's check ended. If the check succeeded but its report isn't whole, this
// returns the first thing that's missing.
pub fn Findings.end(edit self, county: CountyId, ending: Ending) -> Omission? {
  require county < @statuses.size

  // A county finishes exactly when its check succeeds, with a whole report and no rejected line.
  claim if (old @statuses)[county] == :pending {
    (@statuses[county] == :finished)
      == (ending == :succeeded and every id in @map.counties[county].precincts {
        is_reported(@map, @fragment_of, @links, id)
      })
  } else {
    @statuses == old @statuses
  }

  // Any other county is given the reason why it didn't finish.
  claim if (old @statuses)[county] == :pending {
    match ending {
      :succeeded => @statuses[county] == :finished or @statuses[county] == :unreadable
      :failed => @statuses[county] == :failed
      :timed_out => @statuses[county] == :timed_out
    }
  }

  // Nothing else changes.
  claim @statuses == (old @statuses).with_item_at(county, @statuses[county])
  claim @fragment_of == old @fragment_of and identical(@links, old @links)

  if @statuses[county] != :pending { return none }
  omission = if ending == :succeeded { @first_omission(county) } else { none }
  @statuses[county] = match ending {
    :succeeded => if omission is none { :finished } else { :unreadable }
    :failed => :failed
    :timed_out => :timed_out
  }

  omission
}

fn Findings.first_omission(self, county: CountyId) -> Omission? {
  require county < @statuses.size
  claim (result is none)
    == every id in @map.counties[county].precincts { is_reported(@map, @fragment_of, @links, id) }

  members = @map.counties[county].precincts
  for id in members {
    if @fragment_of[id] is none { return :fragment(id) }
  }

  for id in members {
    near = @map.precincts[id]
    for neighbor in near.neighbors {
      far = @map.precincts[neighbor]
      if far.county != county {
        if not @links.has((id, far.county)) { return :link(id, far.county) }
      } else if far.district == near.district and @fragment_of[neighbor] != @fragment_of[id] {
        return :border(id, neighbor)
      }
    }
  }

  none
}
