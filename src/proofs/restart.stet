// Saves a board and restores it, so that claims can compare the two. The program never calls this.
part of saved

// `map` is the map at the restart, which may have been edited.
pub fn restart(
  before: Board,
  strays: Marks,
  map: Valley,
  reports: Reports,
  now: Int,
) -> (Board, Marks) {
  proved require strays.are_strays(before.valley)

  spec after = result.0
  spec left = result.1

  // **What we've marked is still marked,** on whatever now has its name, or else as a stray.
  claim every index, road in before.valley.roads {
    if before.road_marks[index] is not :unmarked {
      if map.road_names.find(road.name) is some(found) {
        after.road_marks[found] is not :unmarked
      } else {
        left.lost_roads.has(road.name)
      }
    }
  }

  claim every index, place in before.valley.places {
    if before.cleared.has(index) {
      if map.place_names.find(place.name) is some(found) {
        after.cleared.has(found)
      } else {
        left.cleared.has(place.name)
      }
    }
  }

  claim every index, place in before.valley.places {
    if before.shelter_marks[index] is not :unmarked {
      if map.place_names.find(place.name) is some(found) {
        after.shelter_marks[found] is not :unmarked
      } else {
        left.lost_shelters.has(place.name)
      }
    }
  }

  // On the same map, the marks are exactly the same, apart from new closures.
  claim if identical(map, before.valley) {
    every road, mark in after.road_marks {
      (mark is not :unmarked)
        == (before.road_marks[road] is not :unmarked or reports.closed_roads.has(road))
    }
  }

  claim if identical(map, before.valley) {
    every place, mark in after.shelter_marks {
      (mark is not :unmarked)
        == (before.shelter_marks[place] is not :unmarked or reports.closed_shelters.has(place))
    }
  }

  claim if identical(map, before.valley) {
    every place in 0..map.places.size { after.cleared.has(place) == before.cleared.has(place) }
  }

  claim if identical(map, before.valley) {
    every place: Size { after.bookings.get(place) == before.bookings.get(place) }
  }

  claim if identical(map, before.valley) {
    every name: Text {
      left.lost_roads.has(name) == strays.lost_roads.has(name)
        and left.cleared.has(name) == strays.cleared.has(name)
        and left.lost_shelters.has(name) == strays.lost_shelters.has(name)
    }
  }

  // **A restart is like any other update.** Only a fresh reading puts a road's closing off.
  claim every index, road in before.valley.roads {
    every found in 0..map.roads.size {
      if is_same_site(road, before.valley, map, found) {
        is_fair_revision(
          now,
          map,
          reports,
          map.roads[found],
          before.flood.estimates[index],
          after.flood.estimates[found],
        )
      }
    }
  }

  // **So it can't lengthen a countdown that rests on stale readings.**
  claim if identical(map, before.valley) and every index, road in map.roads {
    not has_news(now, map, reports, road, before.flood.estimates[index])
  } {
    after.plans.are_no_later_than(before.plans)
  }

  saved = Saved.of(before, strays)
  prove every index, road in before.valley.roads {
    if before.road_marks[index] is not :unmarked { saved.marks.lost_roads.has(road.name) }
  }

  prove every index in 0..before.valley.roads.size {
    is_named(index, saved.marks.lost_roads, before.valley.road_names)
      == (before.road_marks[index] is not :unmarked)
  }

  prove every index, place in before.valley.places {
    if before.cleared.has(index) { saved.marks.cleared.has(place.name) }
  }

  prove every index in 0..before.valley.places.size {
    is_named(index, saved.marks.cleared, before.valley.place_names) == before.cleared.has(index)
  }

  prove every index, place in before.valley.places {
    if before.shelter_marks[index] is not :unmarked { saved.marks.lost_shelters.has(place.name) }
  }

  prove every index in 0..before.valley.places.size {
    is_named(index, saved.marks.lost_shelters, before.valley.place_names)
      == (before.shelter_marks[index] is not :unmarked)
  }

  prove every index, road in before.valley.roads {
    every found in 0..map.roads.size {
      if is_same_site(road, before.valley, map, found) {
        only_restores(saved, map, found, before.flood.estimates[index])
      }
    }
  } by {
    the_estimate_comes_back(before, saved, map, index, found)
  }

  (board, kept) = saved.restore(map, reports, now)
  prove if identical(map, before.valley) {
    every index, road in map.roads {
      road.low_point is none or is_same_site(road, map, map, index)
    }
  }

  prove if identical(map, before.valley) {
    every place: Size { board.bookings.get(place) == before.bookings.get(place) }
  } by {
    the_bookings_come_back(before, strays, saved, board.bookings, kept.bookings)
  }

  prove if identical(map, before.valley) {
    every place, room in board.plans.rooms { room is :shut or room == before.plans.rooms[place] }
  } by {
    same_bookings_same_people(map.places, board.bookings, before.bookings)
  }

  prove if board.plans.are_no_drier_than(before.plans) {
    board.plans.are_no_later_than(before.plans)
  } by {
    plans.wetter_is_never_later(board.plans, before.plans)
  }

  (board, kept)
}

// `found` is the same low road on `map`, by its name, its gauge's name, its height and its delay.
spec fn is_same_site(road: Road, valley: Valley, map: Valley, found: Size) -> Bool {
  (some(was), some(is_now)) = (road.low_point, map.roads.get(found)?.low_point) else return false
  map.road_names.find(road.name) == found
    and valley.gauges.get(was.gauge) is some(gauge)
    and map.gauge_names.find(gauge.name) == is_now.gauge
    and is_now.height == was.height
    and is_now.delay == was.delay
}

spec fn only_restores(saved: Saved, map: Valley, road: Size, expected: Estimate) -> Bool {
  every estimate: Estimate {
    if is_restored(estimate, road, saved.estimates, map) { estimate == expected }
  }
}

proof fn the_estimate_comes_back(
  before: Board,
  saved: Saved,
  map: Valley,
  index: Size,
  found: Size,
) {
  require index < before.valley.roads.size,
    is_same_site(before.valley.roads[index], before.valley, map, found)
  require saved.has_estimates_of(before)

  claim only_restores(saved, map, found, before.flood.estimates[index])

  prove every other, road in before.valley.roads {
    if map.road_names.find(road.name) == found { other == index }
  }
}

proof fn the_bookings_come_back(
  before: Board,
  strays: Marks,
  saved: Saved,
  found: Bookings,
  left: [Booking],
) {
  require strays.are_strays(before.valley), saved.has_bookings_of(before, strays)
  require are_placed(found, left, saved.marks.bookings, before.valley)

  claim every place: Size { found.get(place) == before.bookings.get(place) }

  places = before.valley.places
  prove every village, shelter in before.bookings {
    booking = Booking { village: places[village].name, shelter: places[shelter].name }
    booking.is_of(before, village)
      and saved.marks.bookings.has(booking)
      and booking.find(before.valley) == (village, shelter)
  }

  prove every village, _ in before.bookings { found.has(village) }
  prove every booking in saved.marks.bookings {
    if booking.find(before.valley) is some((village, shelter)) {
      before.bookings.get(village) == shelter
    }
  }
}
