// Works backward from the shelters to find each place's latest departure and its route. Places and
// roads are known here only by their positions.
part proofs/routes

import ./deadline { Deadline, earlier, is_in_time, is_no_later }

// A road, which runs both ways. A crossing has to be over by `open_until`.
pub data Link { from: Size, to: Size, seconds: Size, open_until: Deadline }
  where from != to and seconds > 0

pub data Network { is_shelter: List<Bool>, links: Frozen<List<Link>> }
  where links.all(link => link.from < is_shelter.size and link.to < is_shelter.size)

// One road of a route. `seconds_so_far` runs from the departure to the end of this road.
pub data Leg { road: Size, to: Size, seconds_so_far: Int }

// The best way out of a place. A shelter has no first road, and nor does a place with no way out.
data Way { leave_by: Deadline, seconds: Size = 0, first_road: Size? = none, shelter: Size? = none }

data Candidate { place: Size, way: Way }

pub type Plan { pub readonly network: Network, ways: List<Way> }
  claim @ways.size == @network.is_shelter.size
  claim every place in 0..@ways.size { is_backed(@network, @ways, place) }
  claim every place in 0..@ways.size { is_settled(@network, @ways, place) }

spec fn joins(link: Link, a: Int, b: Int) -> Bool {
  (link.from == a and link.to == b) or (link.from == b and link.to == a)
}

// Each leg starts where and when the last one ended, and is over by the time that its road closes.
pub spec fn is_drivable(network: Network, start: Int, departure: Int, legs: [Leg]) -> Bool {
  every i in 0..legs.size {
    legs[i].road < network.links.size
      and joins(network.links[legs[i].road], place_after(start, legs, i), legs[i].to)
      and legs[i].seconds_so_far == seconds_after(legs, i) + network.links[legs[i].road].seconds
      and is_in_time(departure + legs[i].seconds_so_far, network.links[legs[i].road].open_until)
  }
}

pub spec fn is_escape(network: Network, start: Int, departure: Int, legs: [Leg]) -> Bool {
  end = place_after(start, legs, legs.size)
  is_drivable(network, start, departure, legs)
    and 0 <= end < network.is_shelter.size
    and network.is_shelter[end]
}

spec fn place_after(start: Int, legs: [Leg], count: Int) -> Int {
  if 0 < count <= legs.size { legs[count - 1].to } else { start }
}

spec fn seconds_after(legs: [Leg], count: Int) -> Int {
  if 0 < count <= legs.size { legs[count - 1].seconds_so_far } else { 0 }
}

fn Link.other_end(self, place: Size) -> Size {
  if place == @from { @to } else { @from }
}

// A later departure is better, and then a shorter journey.
fn Way.is_better_than(self, other: Way) -> Bool {
  other.leave_by.is_before(@leave_by) or (@leave_by == other.leave_by and @seconds < other.seconds)
}

// Returns the way that crosses this road and then goes on by `onward`.
fn way_over(road: Size, link: Link, onward: Way) -> Way {
  Way {
    leave_by: earlier(link.open_until, onward.leave_by).moved_by(-link.seconds),
    seconds: link.seconds + onward.seconds,
    first_road: road,
    shelter: onward.shelter,
  }
}

fn is_more_promising(a: Candidate, b: Candidate) -> Bool { a.way.is_better_than(b.way) }

fn roads_by_place(network: Network) -> List<List<Size>> {
  claim result.size == network.is_shelter.size
  claim every place in 0..result.size {
    every road in result[place] {
      road < network.links.size and touches(network.links[road], place)
    }
  }

  claim every road, link in network.links {
    result[link.from].has(road) and result[link.to].has(road)
  }

  var roads = List.filled(network.is_shelter.size, List<Size>())
  for road, link in network.links {
    roads[link.from].push(road)
    roads[link.to].push(road)
  }

  roads
}

// This is Dijkstra's search, from all the shelters at once and with the latest departure first.
pub fn Plan.new(take network: Network) -> Plan {
  claim result.network == network

  roads_at = roads_by_place(network)
  var ways = List.filled(network.is_shelter.size, Way { leave_by: :impossible })
  var queue = Heap<Candidate>()
  for place, is_shelter in network.is_shelter {
    invariant every p in 0..place {
      if network.is_shelter[p] { is_queued(queue.items(), ways, p) }
    }

    if not is_shelter { continue }
    ways[place] = Way { leave_by: :unlimited, shelter: place }
    queue.push(Candidate { place, way: ways[place] }, is_more_promising)
  }

  while queue.pop(is_more_promising) is some(next) {
    // Every way that has been found can be driven, and its place is done with or still queued.
    invariant every p in 0..ways.size { is_backed(network, ways, p) }
    invariant every p in 0..ways.size {
      is_settled(network, ways, p) or is_queued(queue.items(), ways, p)
    }

    invariant is_heap(queue.items(), is_more_promising)
    invariant every waiting in queue.items() {
      every p in 0..ways.size { goes_on_as_well_as(network, ways, p, waiting.way) }
    }

    if next.way != ways[next.place] { continue }  // A better way was found after this was queued.

    for done, road in roads_at[next.place] {
      invariant ways.size == network.is_shelter.size and ways[next.place] == next.way
      invariant every p in 0..ways.size { is_backed(network, ways, p) }
      invariant every p in 0..ways.size {
        p == next.place or is_settled(network, ways, p) or is_queued(queue.items(), ways, p)
      }

      invariant is_heap(queue.items(), is_more_promising)
      invariant every waiting in queue.items() { not waiting.way.is_better_than(next.way) }
      invariant every p in 0..ways.size { goes_on_as_well_as(network, ways, p, next.way) }
      invariant every i in 0..done {
        is_used_up(network.links[roads_at[next.place][i]], ways, next.place)
      }

      link = network.links[road]
      place = link.other_end(next.place)
      way = way_over(road, link, next.way)
      if way.is_better_than(ways[place]) {
        ways[place] = way
        queue.push(Candidate { place, way }, is_more_promising)
      }
    }
  }

  Plan { network, ways }
}

pub fn Plan.leave_by(self, place: Size) -> Deadline {
  require place < @network.is_shelter.size

  @ways[place].leave_by
}

// Where the place's route ends.
pub fn Plan.shelter(self, place: Size) -> Size? {
  require place < @network.is_shelter.size

  claim (result is none) == (@leave_by(place) is :impossible)
  claim if result is some(end) { end < @network.is_shelter.size and @network.is_shelter[end] }

  @ways[place].shelter
}

// The route is empty for a shelter, and for a place with no way out.
pub fn Plan.route(self, start: Size) -> List<Leg> {
  require start < @network.is_shelter.size

  // **Safe.** The route works for every departure up to the deadline.
  claim every departure: Int {
    if is_in_time(departure, @leave_by(start)) { is_escape(@network, start, departure, result) }
  }

  claim if result.last() is some(end) { @shelter(start) == end.to }
  claim every leg in result {
    leg.road < @network.links.size and @network.links[leg.road].seconds <= leg.seconds_so_far
  }

  // It never goes round in a circle.
  claim terminates

  // **Closed means closed.**
  claim every leg in result {
    leg.road < @network.links.size and @network.links[leg.road].open_until != :impossible
  }

  var legs = List<Leg>(), place = start, seconds_so_far = 0
  while @ways[place].first_road is some(road) {
    invariant place < @ways.size and place == place_after(start, legs, legs.size)
    invariant @ways[place].shelter == @ways[start].shelter
    invariant seconds_so_far == seconds_after(legs, legs.size)
    decreases (distance_left(@ways[place]).0, distance_left(@ways[place]).1)

    invariant every departure: Int {
      if is_in_time(departure, @ways[start].leave_by) {
        is_drivable(@network, start, departure, legs)
          and is_in_time(departure + seconds_so_far, @ways[place].leave_by)
      }
    }

    link = @network.links[road]
    place = link.other_end(place)
    seconds_so_far += link.seconds
    legs.push(Leg { road, to: place, seconds_so_far })
  }

  legs
}

// **Latest.** No route at all gets out after a place's deadline.
pub proof fn nothing_leaves_later(plan: Plan, start: Size, departure: Int, legs: [Leg]) {
  require start < plan.network.is_shelter.size, is_escape(plan.network, start, departure, legs)

  claim is_in_time(departure, plan.leave_by(start))

  is_in_time_after(plan, start, departure, legs, 0)
}

// Some route that leaves at this time gets to `end`.
pub spec fn can_reach(network: Network, start: Int, departure: Int, end: Int) -> Bool {
  any legs: List<Leg> {
    is_drivable(network, start, departure, legs) and place_after(start, legs, legs.size) == end
  }
}

pub proof fn whoever_can_reach_is_in_time(plan: Plan, roads: Network, start: Size) {
  require start < plan.network.is_shelter.size, roads.links == plan.network.links

  claim every departure: Int {
    every end, is_shelter in plan.network.is_shelter {
      if is_shelter and can_reach(roads, start, departure, end) {
        is_in_time(departure, plan.leave_by(start))
      }
    }
  }

  prove every departure: Int {
    every legs: List<Leg> {
      if is_escape(plan.network, start, departure, legs) {
        is_in_time(departure, plan.leave_by(start))
      }
    }
  } by {
    nothing_leaves_later(plan, start, departure, legs)
  }
}

// `after` has the same places and roads as `before`, and none of its roads stays open any longer.
pub spec fn is_no_drier(after: Network, before: Network) -> Bool {
  after.is_shelter.size == before.is_shelter.size
    and after.links.size == before.links.size
    and every road, link in after.links {
      before.links[road] == Link { ..link, open_until: before.links[road].open_until }
        and is_no_later(link.open_until, before.links[road].open_until)
    }
}

// A place's deadline can only move later if some road's does, or it's sent to a new shelter.
pub proof fn wetter_is_never_later(after: Plan, before: Plan, place: Size) {
  require place < after.network.is_shelter.size, is_no_drier(after.network, before.network)

  claim is_no_later(after.leave_by(place), before.leave_by(place))
    or (after.shelter(place) is some(end) and not before.network.is_shelter[end])

  is_no_later_from(after, before, place)
}
