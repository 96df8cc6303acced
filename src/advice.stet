// What each village is told: whether it can still leave, by when, and for which shelter.
part of board

// `in_reach` means that the village can still leave for a shelter that it may use, even if it's
// LATE to start gathering. `rank` orders the list of villages.
pub table Status | rank: Int {
  cut_off        | 0
  rebook         | 1
  no_room        | 1
  in_reach       | 2
}

// The village's departure, route and shelter are those of `plan`.
pub data Advice { status: Status, plan: Frozen<Plan> }

pub spec fn Board.can_reach(self, village: Size, departure: Int, shelter: Size) -> Bool {
  routes.can_reach(@plans.open.network, village, departure, shelter)
}

// A booked village may only use its own shelter, and an unbooked one any that has room.
spec fn Board.may_use(self, village: Size, shelter: Size) -> Bool {
  own = @bookings.get(village) else return @could_take(shelter, village)
  shelter == own and @is_open_shelter(shelter)
}

pub fn Board.advice(self, now: Int, village: Size) -> Advice {
  require village < @valley.places.size

  spec status = result.status
  spec leave_by = result.plan.leave_by(village)
  claim result.plan.network.links == @plans.links
  claim result.plan.network.is_shelter.size == @valley.places.size
  claim (status is :cut_off) == not is_in_time(now, leave_by)
  claim (status is :cut_off) == not is_in_time(now, @plans.open.leave_by(village))

  // **Nobody is sent to a lost shelter,** nor to one without room unless the board says so.
  claim every place, is_shelter in result.plan.network.is_shelter {
    @is_open_shelter(place) or not is_shelter
  }

  claim status is :cut_off
    or (result.plan.shelter(village) is some(shelter) and match status {
      :in_reach => @may_use(village, shelter)
      :rebook => @could_take(shelter, village)
      else => @is_open_shelter(shelter)
    })

  // **No way out is overlooked.** Whatever route there is, the status and the time are as good.
  claim every departure: Int, shelter: Size {
    if now <= departure and @is_open_shelter(shelter) and @can_reach(village, departure, shelter) {
      match status {
        :in_reach => is_in_time(departure, leave_by) or not @may_use(village, shelter)
        :rebook => not @may_use(village, shelter)
          and (is_in_time(departure, leave_by) or not @could_take(shelter, village))
        :no_room => is_in_time(departure, leave_by)
          and not @may_use(village, shelter)
          and not @could_take(shelter, village)
        :cut_off => false
      }
    }
  }

  with_room = Goal.room_for(@valley.places[village].people)
  own = @plans.get(if @bookings.get(village) is some(shelter) { :only(shelter) } else { with_room })
  proof routes.whoever_can_reach_is_in_time(own, @plans.open.network, village)
  proof routes.wetter_is_never_later(own, @plans.open, village)
  if own.leave_by(village).allows(now) { return Advice { status: :in_reach, plan: own } }

  // A booked village's own shelter is lost or out of reach by now, so its room makes no difference.
  other = @plans.get(with_room)
  proof routes.whoever_can_reach_is_in_time(other, @plans.open.network, village)
  proof routes.wetter_is_never_later(other, @plans.open, village)
  proof routes.wetter_is_never_later(other, own, village)
  if other.leave_by(village).allows(now) { return Advice { status: :rebook, plan: other } }

  proof routes.whoever_can_reach_is_in_time(@plans.open, @plans.open.network, village)
  can_leave = @plans.open.leave_by(village).allows(now)
  Advice { status: if can_leave { :no_room } else { :cut_off }, plan: @plans.open }
}

pub fn Board.leave_by(self, now: Int, village: Size) -> Deadline {
  @advice(now, village).plan.leave_by(village)
}

// The village's deadline under this advice, which is the last time to start gathering.
pub fn Board.gather_by(self, village: Size, advice: Advice) -> Deadline {
  spec gathering = @valley.places[village].gathering
  spec leave_by = advice.plan.leave_by(village)

  // It's in time to start exactly when it would then be ready in time to leave.
  claim every start: Int {
    is_in_time(start, result) == is_in_time(start + gathering, leave_by)
  }

  claim if gathering == 0 or leave_by is :unlimited { result == leave_by }

  advice.plan.leave_by(village).moved_by(-@valley.places[village].gathering)
}

// Cleared villages come last. Ties keep the map's order.
pub fn Board.villages_by_urgency(self, now: Int) -> List<Size> {
  claim every index, place in @valley.places { result.has(index) == (place.kind is :village) }
  claim every village in result { village < @valley.places.size }
  claim every i in 0..result.size {
    every j in i + 1..result.size {
      (above, below) = (@advice(now, result[i]), @advice(now, result[j]))
      @cleared.has(result[j])
        or (not @cleared.has(result[i])
          and (above.status.rank < below.status.rank
            or (above.status.rank == below.status.rank
              and is_no_later(@gather_by(result[i], above), @gather_by(result[j], below)))))
    }
  }

  keys = List.filled_by(@valley.places.size, place => {
    advice = @advice(now, place)
    (@cleared.has(place), advice.status.rank, @gather_by(place, advice).rank())
  })

  @valley.places_of(:village).sorted_by(village => keys[village])
}

// The route to suggest to someone who leaves now. There's none after the latest departure.
pub fn Board.route_at(self, now: Int, village: Size) -> List<Leg> {
  require village < @valley.places.size

  spec shown = @advice(now, village).plan

  // **The route is safe,** for anyone who leaves between now and the latest departure.
  claim every departure: Int {
    if now <= departure and is_in_time(departure, shown.leave_by(village)) {
      is_escape(shown.network, village, departure, result)
    }
  }

  claim result.is_empty() or is_escape(shown.network, village, now, result)

  // **Nobody is sent down a lost road,** or one that's expected to be under water by now.
  claim every leg in result {
    leg.road < @road_marks.size
      and @road_marks[leg.road] is :unmarked
      and is_in_time(now + @valley.roads[leg.road].seconds, @flood.estimates[leg.road].dry_until)
  }

  plan = @advice(now, village).plan
  if plan.leave_by(village).allows(now) { plan.route(village) } else { [] }
}

// Returns the leg whose closing sets the village's latest departure.
pub fn Board.tightest_leg(self, now: Int, village: Size, route: [Leg]) -> Leg? {
  :at(last) = @leave_by(now, village) else return none
  route.first_where(leg => @open_until(leg.road) == :at(last + leg.seconds_so_far))
}

// This looks at the village's last route, even if it's now too late to take it.
pub fn Board.rests_on_stale_gauge(self, now: Int, village: Size) -> Bool {
  @advice(now, village).plan.route(village).any(leg => @has_stale_gauge(leg.road))
}
