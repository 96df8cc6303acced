// The state of the interface, and what the user can do to it. There are no ports here, so the
// caller says what time it is.
import zone { Zone }
import ./board { Board, Target }
import ./deadline { is_in_time }
import ./flood { is_fair_revision }
import ./reports { Reports }
import ./river { is_dry_through, is_stale }
import ./routes { Leg, is_escape }
import ./saved { Marks }

// What the lower half of the screen shows.
pub table Pane | key: Char | help: Str  | control: Str {
  route        | 'v'       | "villages" | "villages"
  roads        | 'r'       | "roads"    | "roads"
  shelters     | 's'       | "shelters" | "shelters"
  gauges       | 'g'       | "gauges"   | "gauges"
  warnings     | 'w'       | "warnings" | "warnings"
}

pub type App {
  pub readonly board: Board,
  pub readonly reports: Frozen<Reports>,
  pub local_zone: Frozen<Zone>,
  pub readonly now: Int,
  pub is_drill: Bool = false,
  // The selection is a village and not a row, so that a key can't land on one that has just risen.
  pub village: Size,
  pub top_row: Size = 0,  // How far the village list is scrolled. It doesn't follow the selection.
  pub road: Size = 0,
  pub shelter_row: Size = 0,
  pub pane: Pane = :route,
  pub detail_row: Size = 0,  // The cursor in a pane that is only there to be read.
  pub notice: Text = "",
  pub readonly strays: Marks,
  pub read_warning: Text? = none,
  pub save_warning: Text? = none,
}
  // The board is never behind the reports or the clock.
  claim @board.flood.follows(@now, @board.valley, @reports)
  claim has_closures(@board, @reports)
  claim @strays.are_strays(@board.valley)

spec fn has_closures(board: Board, reports: Reports) -> Bool {
  (every road, mark in board.road_marks { (mark is :reported) == reports.closed_roads.has(road) })
    and every place, mark in board.shelter_marks {
      (mark is :reported) == reports.closed_shelters.has(place)
    }
}

pub fn App.new(
  take board: Board,
  take reports: Reports,
  take local_zone: Zone,
  now: Int,
  take strays: Marks = Marks {},
) -> App {
  proved require board.flood.follows(now, board.valley, reports) and has_closures(board, reports)
  proved require strays.are_strays(board.valley)

  village = board.villages_by_urgency(now).first() else panic("a map has a village")
  App {
    board,
    reports: Frozen.of(reports),
    local_zone: Frozen.of(local_zone),
    now,
    village,
    strays,
  }
}

// `latest` is what the reports file now says, if it has changed.
pub fn App.advance(edit self, now: Int, take latest: Reports? = none) {
  claim @now == now and identical(@board.bookings, (old @board).bookings)
  claim if old latest is some(given) {
    identical(@reports, given)
  } else {
    identical(@reports, old @reports)
  }

  claim every index, road in @board.valley.roads {
    (before, after) = ((old @board).flood.estimates[index], @board.flood.estimates[index])
    is_fair_revision(now, @board.valley, @reports, road, before, after)
  }

  if take latest is some(given) { @reports = Frozen.of(given) }
  @now = now
  @board.update(@reports, now)
}

// By the readings themselves, each low road is dry from now until it has been crossed.
spec fn App.is_crossed_dry(self, route: [Leg], departure: Int) -> Bool {
  every leg in route {
    if @board.valley.roads[leg.road].low_point is some(low_point) {
      is_dry_through(
        @board.valley.gauges[low_point.gauge],
        low_point,
        @reports.readings[low_point.gauge],
        @now,
        departure + leg.seconds_so_far,
      )
    }
  }
}

// The route that's on the screen.
pub fn App.route(self, village: Size) -> List<Leg> {
  require village < @board.valley.places.size

  claim if is_in_time(@now, @board.plans.open.leave_by(village)) {
    is_escape(@board.plans.open.network, village, @now, result)
  } else {
    result.is_empty()
  }

  // It ends at the shelter that the village is counted in, and that isn't lost.
  claim if result.last() is some(end) {
    @board.advice(@now, village).plan.shelter(village) == end.to
      and @board.is_open_shelter(end.to)
      and not @reports.closed_shelters.has(end.to)
  }

  // **Nobody is sent into the water,** if they leave by the time shown.
  claim every departure: Int {
    if @now <= departure and is_in_time(departure, @board.leave_by(@now, village)) {
      @is_crossed_dry(result, departure)
    }
  }

  // **Nor is a village that starts gathering by its deadline,** if it takes no longer than the map
  // says.
  claim every start: Int, departure: Int {
    if is_in_time(start, @board.gather_by(village, @board.advice(@now, village)))
        and @now <= departure <= start + @board.valley.places[village].gathering {
      @is_crossed_dry(result, departure)
    }
  }

  // **Nor down a road that the reports call closed.**
  claim every leg in result { not @reports.closed_roads.has(leg.road) }

  @board.route_at(@now, village)
}

pub spec fn App.is_gauge_stale(self, gauge: Int) -> Bool {
  0 <= gauge < @board.valley.gauges.size
    and is_stale(@board.valley.gauges[gauge], @reports.readings[gauge], @now)
}

pub spec fn App.is_road_stale(self, road: Int) -> Bool {
  @board.valley.roads.get(road)?.low_point is some(low_point) and @is_gauge_stale(low_point.gauge)
}

pub fn App.village_name(self) -> Str { @board.valley.places[@village].name }

pub fn App.mark_village(edit self, is_cleared: Bool) {
  // Only the selected village is marked.
  claim every place: Size {
    @board.cleared.has(place)
      == if place == @village { is_cleared } else { (old @board).cleared.has(place) }
  }

  // Clearing books it where it was heading, and unmarking cancels its booking.
  claim every place: Size {
    place == @village or @board.bookings.get(place) == (old @board).bookings.get(place)
  }

  claim @board.bookings.get(@village)
    == if is_cleared {
      (old @board).bookings.get(@village) else (old @board).heading_for(@now, @village)
    } else {
      none
    }

  @notice = "{@village_name()} is {if is_cleared { "cleared" } else { "not cleared" }}."
  if is_cleared and @board.heading_for(@now, @village) is some(shelter) {
    @set_booking(shelter)
    @notice.add(" It's booked into {@board.valley.places[shelter].name}.")
  } else if not is_cleared {
    if @board.bookings.has(@village) { @notice.add(" It's no longer booked.") }
    @set_booking(none)
  }

  @board.set_cleared(@village, is_cleared)
}

pub fn App.book_village(edit self) {
  // Only the selected village is booked.
  claim every place: Size {
    place == @village or @board.bookings.get(place) == (old @board).bookings.get(place)
  }

  if @board.next_booking(@now, @village) is some(shelter) {
    @set_booking(shelter)
    @notice = "{@village_name()} is booked into {@board.valley.places[shelter].name}."
  } else {
    @notice = @why_not_booked()
  }
}

// This also drops any booking that the village has in a shelter which has left the map.
fn App.set_booking(edit self, shelter: Size?) {
  proved require if shelter is some(chosen) { @board.could_take(chosen, @village) }

  @board.set_booking(@village, shelter)
  @strays.bookings.retain(stray => @board.valley.place_names.find(stray.village) != @village)
}

// The name comes last, so that a long one can't push the reason off the screen.
fn App.why_not_booked(self) -> Text {
  name = @village_name()
  shelter = if @board.bookings.has(@village) { "other shelter" } else { "shelter" }
  if @board.cleared.has(@village) { return "No {shelter} has room for {name}." }
  if @board.advice(@now, @village).status is :cut_off {
    return "No open shelter can be reached from {name}."
  }

  "No {shelter} within reach has room for {name}."
}

pub fn App.mark_lost(edit self, target: Target, is_lost: Bool) {
  if not target.is_on(@board.valley) { return }  // A map may have no road to select.
  @board.set_lost(target, is_lost)
  (name, when_unmarked) = match target {
    :road(road) => (@board.valley.roads[road].name, "follows the forecast")
    :shelter(place) => (@board.valley.places[place].name, "is open")
  }

  @notice = match @board.mark_of(target) {
    :unmarked => "{name} {when_unmarked}."
    :lost => "{name} is lost."
    :reported => "{name} is closed by a line in the reports file."
  }
}
