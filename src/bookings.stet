// Who is booked into which shelter, and the room that this leaves.
part of board

// Each village that's booked, with its shelter.
pub type Bookings = Map<Size, Size>

pub spec fn are_on_map(bookings: Bookings, valley: Valley) -> Bool {
  every village, shelter in bookings { is_on_map(village, shelter, valley) }
}

spec fn is_on_map(village: Size, shelter: Size, valley: Valley) -> Bool {
  valley.places.get(village)?.kind is some(:village)
    and valley.places.get(shelter)?.kind is some(:shelter)
}

// The people of these places who are booked into the shelter.
pub spec fn people_booked(places: [Place], bookings: Bookings, shelter: Int) -> Int {
  last = places.last() else return 0
  is_there = bookings.get(places.size - 1) is some(booked) and booked == shelter
  people_booked(places[..places.size - 1], bookings, shelter)
    + if is_there { last.people } else { 0 }
}

spec fn are_rooms_of(rooms: [Room], valley: Valley, marks: [Mark], bookings: Bookings) -> Bool {
  rooms.size == valley.places.size
    and marks.size == valley.places.size
    and every index, place in valley.places {
      is_open = place.kind is :shelter and marks[index] is :unmarked
      match rooms[index] {
        :shut => not is_open
        :places(free) => is_open
          and place.limit is some(limit)
          and free == limit - people_booked(valley.places, bookings, index)
        :unlimited => is_open and place.limit is none
      }
    }
}

pub spec fn Board.is_open_shelter(self, place: Int) -> Bool {
  @valley.places.get(place)?.kind is some(:shelter) and @shelter_marks.get(place) is some(:unmarked)
}

// The village isn't booked there, and the shelter holds all its people besides those who are.
pub spec fn Board.could_take(self, shelter: Size, village: Size) -> Bool {
  (some(host), some(guest)) =
    (@valley.places.get(shelter), @valley.places.get(village)) else return false
  @is_open_shelter(shelter)
    and @bookings.get(village) != shelter
    and if host.limit is some(limit) {
      people_booked(@valley.places, @bookings, shelter) + guest.people <= limit
    } else {
      true
    }
}

// Returns how many people are booked into each place.
pub fn booked_totals(valley: Valley, bookings: Bookings) -> List<Int> {
  claim result.size == valley.places.size
  claim every shelter, total in result { total == people_booked(valley.places, bookings, shelter) }

  var totals = List.filled(valley.places.size, 0)
  for village, place in valley.places {
    invariant every shelter, total in totals {
      total == people_booked(valley.places[..village], bookings, shelter)
    }

    if bookings.get(village) is some(shelter) { totals[shelter] += place.people }
  }

  totals
}

fn rooms_of(valley: Valley, marks: [Mark], bookings: Bookings) -> List<Room> {
  require marks.size == valley.places.size

  claim are_rooms_of(result, valley, marks, bookings)

  booked = booked_totals(valley, bookings)
  List.filled_by(valley.places.size, index => {
    place = valley.places[index]
    if place.kind is not :shelter or marks[index] is not :unmarked { return Room.shut }
    if place.limit is some(limit) { :places(limit - booked[index]) } else { :unlimited }
  })
}

// This is the only way to make, move or cancel a booking.
pub fn Board.set_booking(edit self, village: Size, shelter: Size?) {
  require village < @valley.places.size, @valley.places[village].kind is :village

  // **No village is booked into a shelter without room for it.**
  proved require if shelter is some(chosen) { @could_take(chosen, village) }

  claim every place: Size {
    @bookings.get(place) == if place == village { shelter } else { (old @bookings).get(place) }
  }

  // So nobody who's booked there will be turned away.
  claim if shelter is some(chosen) and @valley.places[chosen].limit is some(limit) {
    people_booked(@valley.places, @bookings, chosen) <= limit
  }

  claim identical(self, Board { ..old self, bookings: @bookings, plans: @plans })

  spec before = @bookings
  @apply(:booking(village, shelter))
  if shelter is some(chosen) {
    proof a_booking_adds_its_people(@valley.places, before, @bookings, village, chosen)
  }
}

proof fn a_booking_adds_its_people(
  places: [Place],
  before: Bookings,
  after: Bookings,
  village: Size,
  shelter: Size,
) {
  require every place: Size { place == village or after.get(place) == before.get(place) }

  claim people_booked(places, after, shelter)
    <= people_booked(places, before, shelter) + (places.get(village)?.people else 0)

  if not places.is_empty() {
    a_booking_adds_its_people(places[..places.size - 1], before, after, village, shelter)
  }
}

pub proof fn same_bookings_same_people(places: [Place], a: Bookings, b: Bookings) {
  require every place: Size { a.get(place) == b.get(place) }

  claim every shelter: Int {
    people_booked(places, a, shelter) == people_booked(places, b, shelter)
  }

  if not places.is_empty() { same_bookings_same_people(places[..places.size - 1], a, b) }
}

// Only a village that's neither booked nor cleared is heading anywhere.
pub fn Board.heading_for(self, now: Int, village: Size) -> Size? {
  claim if result is some(shelter) { @could_take(shelter, village) }

  if @bookings.has(village) or @cleared.has(village) { return none }
  advice = @advice(now, village)
  if advice.status is :in_reach { advice.plan.shelter(village) } else { none }
}

// Returns how many people are heading for each place.
pub fn Board.heading_totals(self, now: Int) -> List<Int> {
  var totals = List.filled(@valley.places.size, 0)
  for village, place in @valley.places {
    if @heading_for(now, village) is some(shelter) { totals[shelter] += place.people }
  }

  totals
}

// Returns the shelter that `b` would book the village into.
pub fn Board.next_booking(self, now: Int, village: Size) -> Size? {
  claim if result is some(shelter) { @could_take(shelter, village) }

  if @cleared.has(village) { return @others_with_room(village).first() }
  advice = @advice(now, village)
  match advice.status {
    :cut_off | :no_room => none
    :in_reach if @bookings.has(village) => @others_with_room(village)
      .first_where(shelter => @plans.get(:only(shelter)).leave_by(village).allows(now))
    :in_reach | :rebook => advice.plan.shelter(village)
  }
}

// They're in the map's order, from the one after the village's own, and wrapping round.
fn Board.others_with_room(self, village: Size) -> List<Size> {
  claim every shelter in result { @could_take(shelter, village) }

  people = @valley.places[village].people
  shelters = @valley.places_of(:shelter).filter(shelter => @plans.rooms[shelter].fits(people))
  own = @bookings.get(village) else return shelters
  shelters.filter(shelter => shelter > own) + shelters.filter(shelter => shelter < own)
}
