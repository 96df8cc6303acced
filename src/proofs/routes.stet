// What the search keeps true of each place's way out, and what follows from that.
part of routes

spec fn touches(link: Link, place: Int) -> Bool { link.from == place or link.to == place }

spec fn far_end(link: Link, place: Int) -> Int {
  if place == link.from { link.to } else { link.from }
}

// Leaving by `deadline` gets across the road in time, and to its far end by `onward`.
spec fn leaves_time_for(deadline: Deadline, link: Link, onward: Deadline) -> Bool {
  match deadline {
    :impossible => false
    :at(last) =>
      is_in_time(last + link.seconds, link.open_until) and is_in_time(last + link.seconds, onward)
    :unlimited => link.open_until is :unlimited and onward is :unlimited
  }
}

// Leaving after `deadline` is too late for the road, or for `onward` at its far end.
spec fn misses_nothing(deadline: Deadline, link: Link, onward: Deadline) -> Bool {
  match deadline {
    :impossible => link.open_until is :impossible or onward is :impossible
    :at(last) => not is_in_time(last + 1 + link.seconds, link.open_until)
      or not is_in_time(last + 1 + link.seconds, onward)
    :unlimited => true
  }
}

// The place's deadline is justified by its first road and the place that this leads to.
spec fn is_backed(network: Network, ways: [Way], place: Int) -> Bool {
  if ways.size != network.is_shelter.size or not (0 <= place < ways.size) { return false }
  way = ways[place]
  if network.is_shelter[place] {
    return way == Way { leave_by: :unlimited, shelter: Size(place) }
  }

  road = way.first_road else return way == Way { leave_by: :impossible }
  if road >= network.links.size { return false }
  link = network.links[road]
  onward = ways[far_end(link, place)]
  touches(link, place)
    and way.shelter == onward.shelter
    and way.shelter is some(end)
    and network.is_shelter.get(end) == true
    and leaves_time_for(way.leave_by, link, onward.leave_by)
    and (way.leave_by is not :unlimited or onward.seconds < way.seconds)
}

// The place's first road leads to a way that's no worse than `bar`. The search takes the best way
// first, so it never replaces one that another goes on by, and no route's shelter changes under it.
spec fn goes_on_as_well_as(network: Network, ways: [Way], place: Int, bar: Way) -> Bool {
  road = ways.get(place)?.first_road else return true
  network.links.get(road) is some(link)
    and ways.get(far_end(link, place)) is some(onward)
    and not bar.is_better_than(onward)
}

// The road's far end can't leave any later by driving to this place.
spec fn is_used_up(link: Link, ways: [Way], place: Int) -> Bool {
  0 <= place < ways.size
    and far_end(link, place) < ways.size
    and misses_nothing(ways[far_end(link, place)].leave_by, link, ways[place].leave_by)
}

spec fn is_settled(network: Network, ways: [Way], place: Int) -> Bool {
  every link in network.links {
    if touches(link, place) { is_used_up(link, ways, place) }
  }
}

spec fn is_queued(queue: [Candidate], ways: [Way], place: Size) -> Bool {
  place < ways.size and queue.has(Candidate { place, way: ways[place] })
}

// Whoever escapes is in time at every place on the way.
proof fn is_in_time_after(plan: Plan, start: Size, departure: Int, legs: [Leg], count: Int) {
  require start < plan.ways.size, 0 <= count <= legs.size
  require is_escape(plan.network, start, departure, legs)
  decreases legs.size - count

  claim place_after(start, legs, count) < plan.ways.size
  claim is_in_time(
    departure + seconds_after(legs, count),
    plan.ways[place_after(start, legs, count)].leave_by,
  )

  if count < legs.size { is_in_time_after(plan, start, departure, legs, count + 1) }
}

// Along a route the deadlines rise until they're unlimited, and from there the journeys shorten.
spec fn distance_left(way: Way) -> (Int, Int) {
  match way.leave_by {
    :impossible => (2, 0)
    :at(last) => (1, Int.max_value() - last)
    :unlimited => (0, way.seconds)
  }
}

proof fn is_no_later_from(after: Plan, before: Plan, place: Size) {
  require place < after.ways.size, is_no_drier(after.network, before.network)
  decreases (distance_left(after.ways[place]).0, distance_left(after.ways[place]).1)

  claim is_no_later(after.ways[place].leave_by, before.ways[place].leave_by)
    or (after.ways[place].shelter is some(end) and before.network.is_shelter.get(end) == false)

  if after.ways[place].first_road is some(road) {
    next = far_end(after.network.links[road], place)
    is_no_later_from(after, before, next)
  }
}
