// Puts the forecast and the volunteers' marks together, and keeps the plans up to date with both.
part advice, bookings

import ./deadline { Deadline, is_in_time, is_no_later }
import ./flood { Estimate, Flood, has_news, is_fair_revision }
import ./plans { Goal, Plans, Room }
import ./reports { Reports }
import ./routes { Leg, Link, Plan, is_escape }
import ./valley { Place, Valley }

// A road or a shelter that's `reported` is closed in the reports file. If that line goes, it stays
// `lost`.
pub type Mark = unmarked | lost | reported

// What a Mark is on. A shelter is given by its place.
pub type Target = road(Size) | shelter(Size)

pub fn Target.is_on(self, valley: Valley) -> Bool {
  match self {
    :road(road) => road < valley.roads.size
    :shelter(place) => place < valley.places.size
  }
}

pub type Board {
  pub readonly valley: Frozen<Valley>,
  pub readonly flood: Flood,
  pub readonly road_marks: List<Mark>,
  pub readonly shelter_marks: List<Mark>,  // By place.
  pub readonly cleared: Set<Size>,
  pub readonly bookings: Bookings,
  pub readonly plans: Frozen<Plans>,
}
  // The plans are never out of date.
  claim are_links_of(@plans.links, @valley, @flood.estimates, @road_marks)
  claim are_rooms_of(@plans.rooms, @valley, @shelter_marks, @bookings)
  claim are_on_map(@bookings, @valley)
  claim keeps_high_roads_dry(@valley, @flood.estimates)

// A road with no low point never floods.
pub spec fn keeps_high_roads_dry(valley: Valley, estimates: [Estimate]) -> Bool {
  estimates.size == valley.roads.size and every index, road in valley.roads {
    road.low_point is not none or estimates[index].dry_until is :unlimited
  }
}

// The links are this map's roads, and a marked one is closed whatever its estimate says.
spec fn are_links_of(links: [Link], valley: Valley, estimates: [Estimate], marks: [Mark]) -> Bool {
  links.size == valley.roads.size
    and estimates.size == valley.roads.size
    and marks.size == valley.roads.size
    and every index, road in valley.roads {
      link = links[index]
      link.from == road.from
        and link.to == road.to
        and link.seconds == road.seconds
        and link.open_until
          == if marks[index] is :unmarked { estimates[index].dry_until } else { :impossible }
    }
}

// What an earlier run left, by position on this map.
pub data CarriedOver {
  estimates: List<Estimate>,
  lost_roads: Set<Size> = Set(),
  lost_shelters: Set<Size> = Set(),
  cleared: Set<Size> = Set(),
  bookings: Bookings = Map(),
}

pub fn Board.new(take valley: Valley, reports: Reports, earlier: CarriedOver, now: Int) -> Board {
  proved require keeps_high_roads_dry(valley, earlier.estimates)
    and are_on_map(earlier.bookings, valley)

  claim result.road_marks.size == valley.roads.size
  claim every road, mark in result.road_marks {
    (mark is not :unmarked) == (earlier.lost_roads.has(road) or reports.closed_roads.has(road))
      and (mark is :reported) == reports.closed_roads.has(road)
  }

  claim every place, mark in result.shelter_marks {
    (mark is not :unmarked)
        == (earlier.lost_shelters.has(place) or reports.closed_shelters.has(place))
      and (mark is :reported) == reports.closed_shelters.has(place)
  }

  claim identical(result.valley, valley) and identical(result.cleared, earlier.cleared)
  claim identical(result.bookings, earlier.bookings)
  claim result.flood.follows(now, valley, reports)
  claim every index, road in valley.roads {
    is_fair_revision(
      now,
      valley,
      reports,
      road,
      earlier.estimates[index],
      result.flood.estimates[index],
    )
  }

  flood = Flood.at(now, valley, reports, earlier.estimates)
  road_marks = with_closures(marks_of(valley.roads.size, earlier.lost_roads), reports.closed_roads)
  shelter_marks =
    with_closures(marks_of(valley.places.size, earlier.lost_shelters), reports.closed_shelters)
  first_plans = plans_of(valley, flood, road_marks, shelter_marks, earlier.bookings, none)
  Board {
    valley: Frozen.of(valley),
    flood,
    road_marks,
    shelter_marks,
    cleared: earlier.cleared,
    bookings: earlier.bookings,
    plans: first_plans,
  }
}

// All that can put the plans out of date.
type Change =
  | news(Flood, road_marks: List<Mark>, shelter_marks: List<Mark>)
  | mark(Target, Mark)
  | booking(village: Size, shelter: Size?)

spec fn Change.fits(self, valley: Valley) -> Bool {
  match self {
    :news(flood, _, _) => keeps_high_roads_dry(valley, flood.estimates)
    :booking(village, some(shelter)) => is_on_map(village, shelter, valley)
    :booking(_, none) | :mark(_, _) => true
  }
}

// It makes the change itself, since a Board with old plans can't be passed to any function.
fn Board.apply(edit self, take change: Change) {
  proved require change.fits(@valley)

  match take change {
    :news(flood, roads, shelters) =>
      (@flood, @road_marks, @shelter_marks) = (flood, roads, shelters)
    :mark(:road(road), mark) => @road_marks[road] = mark
    :mark(:shelter(place), mark) => @shelter_marks[place] = mark
    :booking(village, some(shelter)) => @bookings[village] = shelter
    :booking(village, none) => _ = @bookings.swap_remove(village)
  }

  @plans = plans_of(@valley, @flood, @road_marks, @shelter_marks, @bookings, @plans)
}

pub fn Board.update(edit self, reports: Reports, now: Int) {
  claim identical(@valley, old @valley) and identical(@cleared, old @cleared)
  claim identical(@bookings, old @bookings)
  claim @flood.follows(now, @valley, reports)
  claim every index, road in @valley.roads {
    is_fair_revision(
      now,
      @valley,
      reports,
      road,
      (old @flood).estimates[index],
      @flood.estimates[index],
    )
  }

  // **A reported closure always counts,** and no update reopens a marked road or shelter.
  claim every road, mark in @road_marks {
    (mark is not :unmarked)
        == ((old @road_marks)[road] is not :unmarked or reports.closed_roads.has(road))
      and (mark is :reported) == reports.closed_roads.has(road)
  }

  claim every place, mark in @shelter_marks {
    (mark is not :unmarked)
        == ((old @shelter_marks)[place] is not :unmarked or reports.closed_shelters.has(place))
      and (mark is :reported) == reports.closed_shelters.has(place)
  }

  // **Only a fresh reading extends a countdown,** unless readings that had left the file are back.
  claim (any index, road in @valley.roads {
    has_news(now, @valley, reports, road, (old @flood).estimates[index])
  }) or @plans.are_no_later_than(old @plans)

  spec before = @plans
  @apply(
    :news(
      Flood.at(now, @valley, reports, @flood.estimates),
      with_closures(@road_marks, reports.closed_roads),
      with_closures(@shelter_marks, reports.closed_shelters),
    )
  )
  prove if @plans.are_no_drier_than(before) { @plans.are_no_later_than(before) } by {
    plans.wetter_is_never_later(@plans, before)
  }
}

pub fn Board.mark_of(self, target: Target) -> Mark {
  // The claims on `set_lost` rest on these.
  claim if target is :road(road) { result == @road_marks[road] }
  claim if target is :shelter(place) { result == @shelter_marks[place] }

  match target {
    :road(road) => @road_marks[road]
    :shelter(place) => @shelter_marks[place]
  }
}

// A reported closure can't be taken back here, since it would return at the next update.
pub fn Board.set_lost(edit self, target: Target, is_lost: Bool) {
  require target.is_on(@valley)

  spec was_reported = (old self).mark_of(target) is :reported
  claim (@mark_of(target) is not :unmarked) == (is_lost or was_reported)
  claim (@mark_of(target) is :reported) == was_reported

  // Nothing else is marked or unmarked.
  claim every road, mark in @road_marks { target == :road(road) or mark == (old @road_marks)[road] }
  claim every place, mark in @shelter_marks {
    target == :shelter(place) or mark == (old @shelter_marks)[place]
  }

  claim identical(self, Board {
    ..old self,
    road_marks: @road_marks,
    shelter_marks: @shelter_marks,
    plans: @plans,
  })

  if @mark_of(target) is :reported { return }
  @apply(:mark(target, if is_lost { :lost } else { :unmarked }))
}

pub fn Board.set_cleared(edit self, village: Size, is_cleared: Bool) {
  claim every place: Size {
    @cleared.has(place) == if place == village { is_cleared } else { (old @cleared).has(place) }
  }

  claim identical(self, Board { ..old self, cleared: @cleared })

  if is_cleared { @cleared.add(village) } else { @cleared.swap_remove(village) }
}

pub fn Board.open_until(self, road: Size) -> Deadline { @plans.links[road].open_until }

pub fn Board.has_stale_gauge(self, road: Size) -> Bool {
  low_point = @valley.roads[road].low_point else return false
  @flood.outlooks[low_point.gauge] is some(outlook) and outlook.is_stale
}

fn marks_of(count: Size, lost: Set<Size>) -> List<Mark> {
  List.filled_by(count, index => if lost.has(index) { Mark.lost } else { :unmarked })
}

fn with_closures(marks: [Mark], closed: Set<Size>) -> List<Mark> {
  List.filled_by(marks.size, index => {
    if closed.has(index) { return Mark.reported }
    if marks[index] is :unmarked { :unmarked } else { :lost }
  })
}

fn plans_of(
  valley: Valley,
  flood: Flood,
  road_marks: [Mark],
  shelter_marks: [Mark],
  bookings: Bookings,
  earlier: Frozen<Plans>?,
) -> Frozen<Plans> {
  claim are_links_of(result.links, valley, flood.estimates, road_marks)
  claim are_rooms_of(result.rooms, valley, shelter_marks, bookings)

  links = links_of(valley, flood.estimates, road_marks)

  // A village that's booked needs both goals, in case it has to be rebooked.
  goals = valley.places.map(place => Goal.room_for(place.people))
    + bookings.map((_, shelter) => Goal.only(shelter))
  Frozen.of(Plans.new(links, rooms_of(valley, shelter_marks, bookings), goals, earlier))
}

fn links_of(valley: Valley, estimates: [Estimate], marks: [Mark]) -> List<Link> {
  require estimates.size == valley.roads.size, marks.size == valley.roads.size

  claim are_links_of(result, valley, estimates, marks)

  var links = List<Link>()
  for index, road in valley.roads {
    open_until: Deadline = if marks[index] is :unmarked {
      estimates[index].dry_until
    } else {
      :impossible
    }

    links.push(Link { from: road.from, to: road.to, seconds: road.seconds, open_until })
  }

  links
}
