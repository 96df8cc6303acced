// Puts the forecast and the volunteers' marks together, and keeps the plan up to date with both.
import ./deadline { Deadline, is_in_time, is_no_later }
import ./flood { Estimate, Flood, has_news, is_fair_revision }
import ./reports { Reports }
import ./routes { Leg, Link, Network, Plan, is_escape }
import ./valley { Valley }

// A road or a shelter that's `reported` is closed in the reports file. If that line goes, it stays
// `lost`.
pub type Mark = unmarked | lost | reported

pub type Board {
  pub readonly valley: Frozen<Valley>,
  pub readonly flood: Flood,
  pub readonly road_marks: List<Mark>,
  pub readonly shelter_marks: List<Mark>,  // By place.
  pub readonly cleared: Set<Size>,
  pub readonly plan: Frozen<Plan>,  // It leads to any shelter that isn't lost.
}
  // The plan is never out of date.
  claim describes(@plan.network, @valley, @flood.estimates, @road_marks, @shelter_marks)
  claim keeps_high_roads_dry(@valley, @flood.estimates)

// A road with no low point never floods.
pub spec fn keeps_high_roads_dry(valley: Valley, estimates: [Estimate]) -> Bool {
  estimates.size == valley.roads.size and every index, road in valley.roads {
    road.low_point is not none or estimates[index].dry_until is :unlimited
  }
}

// The network is this map, in which a marked road is closed whatever its estimate says, and a
// marked shelter is only a place to pass through.
spec fn describes(
  network: Network,
  valley: Valley,
  estimates: [Estimate],
  marks: [Mark],
  shelter_marks: [Mark],
) -> Bool {
  network.is_shelter.size == valley.places.size
    and network.links.size == valley.roads.size
    and estimates.size == valley.roads.size
    and marks.size == valley.roads.size
    and shelter_marks.size == valley.places.size
    and (every index, place in valley.places {
      network.is_shelter[index] == (place.kind is :shelter and shelter_marks[index] is :unmarked)
    })
    and every index, road in valley.roads {
      link = network.links[index]
      link.from == road.from
        and link.to == road.to
        and link.seconds == road.seconds
        and link.open_until
          == if marks[index] is :unmarked { estimates[index].dry_until } else { :impossible }
    }
}

// `estimates`, `lost`, `lost_shelters` and `cleared` are what an earlier run left.
pub fn Board.new(
  take valley: Valley,
  reports: Reports,
  estimates: [Estimate],
  lost: Set<Size>,
  lost_shelters: Set<Size>,
  take cleared: Set<Size>,
  now: Int,
) -> Board {
  proved require keeps_high_roads_dry(valley, estimates)

  claim result.road_marks.size == valley.roads.size
  claim every road, mark in result.road_marks {
    (mark is not :unmarked) == (lost.has(road) or reports.closed_roads.has(road))
      and (mark is :reported) == reports.closed_roads.has(road)
  }

  claim every place, mark in result.shelter_marks {
    (mark is not :unmarked) == (lost_shelters.has(place) or reports.closed_shelters.has(place))
      and (mark is :reported) == reports.closed_shelters.has(place)
  }

  claim identical(result.valley, valley) and identical(result.cleared, old cleared)
  claim result.flood.follows(now, valley, reports)
  claim every index, road in valley.roads {
    is_fair_revision(now, valley, reports, road, estimates[index], result.flood.estimates[index])
  }

  flood = Flood.at(now, valley, reports, estimates)
  road_marks = with_closures(marks_of(valley.roads.size, lost), reports.closed_roads)
  shelter_marks =
    with_closures(marks_of(valley.places.size, lost_shelters), reports.closed_shelters)
  plan = Frozen.of(Plan.new(network_of(valley, flood.estimates, road_marks, shelter_marks)))
  Board { valley: Frozen.of(valley), flood, road_marks, shelter_marks, cleared, plan }
}

pub fn Board.update(edit self, reports: Reports, now: Int) {
  claim identical(@valley, old @valley) and identical(@cleared, old @cleared)
  claim @flood.follows(now, @valley, reports)
  claim every index, road in @valley.roads {
    is_fair_revision(
      now,
      @valley,
      reports,
      road,
      (old @flood).estimates[index],
      @flood.estimates[index],
    )
  }

  // **A reported closure always counts,** and no update reopens a marked road or shelter.
  claim every road, mark in @road_marks {
    (mark is not :unmarked)
        == ((old @road_marks)[road] is not :unmarked or reports.closed_roads.has(road))
      and (mark is :reported) == reports.closed_roads.has(road)
  }

  claim every place, mark in @shelter_marks {
    (mark is not :unmarked)
        == ((old @shelter_marks)[place] is not :unmarked or reports.closed_shelters.has(place))
      and (mark is :reported) == reports.closed_shelters.has(place)
  }

  // **Only a fresh reading extends a countdown,** unless readings that had left the file are back.
  claim (any index, road in @valley.roads {
    has_news(now, @valley, reports, road, (old @flood).estimates[index])
  })
    or every place in 0..@valley.places.size {
      is_no_later(@plan.leave_by(place), (old @plan).leave_by(place))
    }

  spec before = @plan
  @flood = Flood.at(now, @valley, reports, @flood.estimates)
  @road_marks = with_closures(@road_marks, reports.closed_roads)
  @shelter_marks = with_closures(@shelter_marks, reports.closed_shelters)
  replan(edit @plan, network_of(@valley, @flood.estimates, @road_marks, @shelter_marks))
  prove every place in 0..@valley.places.size {
    if routes.is_no_drier(@plan.network, before.network) {
      is_no_later(@plan.leave_by(place), before.leave_by(place))
    }
  } by {
    if routes.is_no_drier(@plan.network, before.network) {
      routes.wetter_is_never_later(@plan, before, place)
    }
  }
}

// A reported closure can't be taken back here, since it would return at the next update.
pub fn Board.set_lost(edit self, road: Size, is_lost: Bool) {
  require road < @valley.roads.size

  claim (@road_marks[road] is not :unmarked) == (is_lost or (old @road_marks)[road] is :reported)
  claim (@road_marks[road] is :reported) == ((old @road_marks)[road] is :reported)
  claim every other, mark in @road_marks { other == road or mark == (old @road_marks)[other] }
  claim identical(self, Board { ..old self, road_marks: @road_marks, plan: @plan })

  if @road_marks[road] is :reported { return }
  @road_marks[road] = if is_lost { :lost } else { :unmarked }
  replan(edit @plan, network_of(@valley, @flood.estimates, @road_marks, @shelter_marks))
}

pub fn Board.set_shelter_lost(edit self, shelter: Size, is_lost: Bool) {
  require shelter < @valley.places.size

  spec was_reported = (old @shelter_marks)[shelter] is :reported
  claim (@shelter_marks[shelter] is not :unmarked) == (is_lost or was_reported)
  claim (@shelter_marks[shelter] is :reported) == was_reported
  claim every other, mark in @shelter_marks {
    other == shelter or mark == (old @shelter_marks)[other]
  }

  claim identical(self, Board { ..old self, shelter_marks: @shelter_marks, plan: @plan })

  if @shelter_marks[shelter] is :reported { return }
  @shelter_marks[shelter] = if is_lost { :lost } else { :unmarked }
  replan(edit @plan, network_of(@valley, @flood.estimates, @road_marks, @shelter_marks))
}

pub fn Board.set_cleared(edit self, village: Size, is_cleared: Bool) {
  claim every place: Size {
    @cleared.has(place) == if place == village { is_cleared } else { (old @cleared).has(place) }
  }

  claim identical(self, Board { ..old self, cleared: @cleared })

  if is_cleared { @cleared.add(village) } else { @cleared.swap_remove(village) }
}

// Cleared villages come last. Ties keep the map's order.
pub fn Board.villages_by_urgency(self) -> List<Size> {
  claim every index, place in @valley.places { result.has(index) == (place.kind is :village) }
  claim every village in result { village < @valley.places.size }
  claim every i in 0..result.size {
    every j in i + 1..result.size {
      @cleared.has(result[j])
        or (not @cleared.has(result[i])
          and is_no_later(@plan.leave_by(result[i]), @plan.leave_by(result[j])))
    }
  }

  @valley.places_of(:village)
    .sorted_by(village => (@cleared.has(village), @plan.leave_by(village).rank()))
}

// The route to suggest to someone who leaves now. There's none once the deadline has passed.
pub fn Board.route_at(self, now: Int, village: Size) -> List<Leg> {
  require village < @valley.places.size

  // **The route is safe,** for anyone who leaves between now and the deadline.
  claim every departure: Int {
    if now <= departure and is_in_time(departure, @plan.leave_by(village)) {
      is_escape(@plan.network, village, departure, result)
    }
  }

  claim result.is_empty() or is_escape(@plan.network, village, now, result)

  // **Nobody is sent down a lost road,** or one that's expected to be under water by now.
  claim every leg in result {
    leg.road < @road_marks.size
      and @road_marks[leg.road] is :unmarked
      and is_in_time(now + @valley.roads[leg.road].seconds, @flood.estimates[leg.road].dry_until)
  }

  if @plan.leave_by(village).allows(now) { @plan.route(village) } else { [] }
}

// Returns the leg whose closing sets the village's deadline.
pub fn Board.tightest_leg(self, village: Size, route: [Leg]) -> Leg? {
  :at(last) = @plan.leave_by(village) else return none
  route.first_where(leg => @open_until(leg.road) == :at(last + leg.seconds_so_far))
}

pub fn Board.open_until(self, road: Size) -> Deadline { @plan.network.links[road].open_until }

pub fn Board.has_stale_gauge(self, road: Size) -> Bool {
  low_point = @valley.roads[road].low_point else return false
  @flood.outlooks[low_point.gauge] is some(outlook) and outlook.is_stale
}

// This looks at the village's last route, even if it's now too late to take it.
pub fn Board.rests_on_stale_gauge(self, village: Size) -> Bool {
  @plan.route(village).any(leg => @has_stale_gauge(leg.road))
}

fn marks_of(count: Size, lost: Set<Size>) -> List<Mark> {
  List.filled_by(count, index => if lost.has(index) { Mark.lost } else { :unmarked })
}

fn with_closures(marks: [Mark], closed: Set<Size>) -> List<Mark> {
  List.filled_by(marks.size, index => {
    if closed.has(index) { return Mark.reported }
    if marks[index] is :unmarked { :unmarked } else { :lost }
  })
}

fn network_of(
  valley: Valley,
  estimates: [Estimate],
  marks: [Mark],
  shelter_marks: [Mark],
) -> Network {
  require estimates.size == valley.roads.size, marks.size == valley.roads.size
  require shelter_marks.size == valley.places.size

  claim describes(result, valley, estimates, marks, shelter_marks)

  var links = List<Link>()
  for index, road in valley.roads {
    open_until: Deadline = if marks[index] is :unmarked {
      estimates[index].dry_until
    } else {
      :impossible
    }

    links.push(Link { from: road.from, to: road.to, seconds: road.seconds, open_until })
  }

  is_shelter = List.filled_by(
    valley.places.size,
    place => valley.places[place].kind is :shelter and shelter_marks[place] is :unmarked,
  )
  Network { is_shelter, links: Frozen.of(links) }
}

// Most updates are only a tick of the clock, and change no road.
fn replan(edit plan: Frozen<Plan>, take network: Network) {
  if network != plan.network { plan = Frozen.of(Plan.new(network)) }
}
