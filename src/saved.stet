// What the board keeps between runs. It's kept by name, since the map may be edited in between.
part proofs/restart

import json { Json }
import ./board {
  Board, Bookings, CarriedOver, are_on_map, keeps_high_roads_dry, same_bookings_same_people,
}
import ./deadline { Deadline }
import ./flood { Estimate, Shelved, has_news, is_fair_revision }
import ./plans
import ./reports { Reading, Reports }
import ./rows { Millimetres }
import ./valley { Delay, LowPoint, Names, Road, Valley }

// Roads and shelters are listed apart, since one of each may share a name.
pub data Marks {
  lost_roads: List<Text> = [],
  cleared: List<Text> = [],
  lost_shelters: List<Text> = [],
  bookings: List<Booking> = [],
}

pub Marks is Json { lost_roads as "lost" }

pub data Booking { village: Text, shelter: Text }

// Returns the village and the shelter, if the map has both.
fn Booking.find(self, valley: Valley) -> (Size, Size)? {
  (try valley.find_place(:village, @village), try valley.find_place(:shelter, @shelter))
}

// This is the booking of that village on that board.
spec fn Booking.is_of(self, board: Board, village: Int) -> Bool {
  place = board.valley.places.get(village) else return false
  shelter = board.bookings.get(village) else return false
  place.name == @village and board.valley.places[shelter].name == @shelter
}

// None of these marks has a name that's on the map, and no booking has both.
pub spec fn Marks.are_strays(self, valley: Valley) -> Bool {
  (every name in @lost_roads { valley.road_names.find(name) is none })
    and (every name in @lost_shelters { valley.place_names.find(name) is none })
    and (every booking in @bookings { booking.find(valley) is none })
    and every name in @cleared { valley.place_names.find(name) is none }
}

// Estimates are saved so that a restart can't let a stale reading put a closing off.
pub data Saved { marks: Marks = Marks {}, estimates: List<SavedEstimate> = [] }
pub Saved is Json { is_saved = true }

pub data SavedEstimate {
  site: Site,
  dry_until: Deadline,
  basis: List<Reading>,
  shelved: List<Shelved> = [],
} where is_in_range(dry_until) and shelved.all(each => is_in_range(each.dry_until))

// The range is wider than any forecast, and keeps a damaged file from overflowing a sum.
fn is_in_range(deadline: Deadline) -> Bool {
  if deadline is :at(last) { -(1 << 50) < last < 1 << 50 } else { true }
}

pub SavedEstimate is Json {
  version = 2

  fn upgrade(take old: SavedEstimateV1) -> SavedEstimate {
    basis: List<Reading> = if old.basis is some(newest) { [newest] } else { [] }
    SavedEstimate { site: old.site, dry_until: old.dry_until, basis }
  }
}

// The first version's basis was only the newest reading.
data SavedEstimateV1 { site: Site, dry_until: Deadline, basis: Reading? }
  where if dry_until is :at(last) { -(1 << 50) < last < 1 << 50 } else { true }

pub SavedEstimateV1 is Json

// An estimate no longer applies once the volunteers correct any of these.
pub data Site { road: Text, gauge: Text, height: Millimetres, delay: Delay }

fn site_of(road: Road, valley: Valley) -> Site? {
  low_point = try road.low_point
  gauge = valley.gauges[low_point.gauge].name
  Site { road: road.name, gauge, height: low_point.height, delay: low_point.delay }
}

// It has the board's bookings and the strays, and no others.
spec fn Saved.has_bookings_of(self, board: Board, strays: Marks) -> Bool {
  every booking: Booking {
    @marks.bookings.has(booking)
      == (strays.bookings.has(booking)
        or any index in 0..board.valley.places.size { booking.is_of(board, index) })
  }
}

// It has each low road's estimate, and no others.
spec fn Saved.has_estimates_of(self, board: Board) -> Bool {
  (every index, road in board.valley.roads {
    road.low_point is none or any estimate in @estimates { estimate.is_of(board, index) }
  })
    and every estimate in @estimates {
      any index in 0..board.valley.roads.size { estimate.is_of(board, index) }
    }
}

// This is the estimate of that road on that board.
spec fn SavedEstimate.is_of(self, board: Board, index: Int) -> Bool {
  road = board.valley.roads.get(index) else return false
  low_point = road.low_point else return false
  @site.road == road.name
    and @site.gauge == board.valley.gauges[low_point.gauge].name
    and @site.height == low_point.height
    and @site.delay == low_point.delay
    and @dry_until == board.flood.estimates[index].dry_until
    and @basis == board.flood.estimates[index].basis
    and @shelved == board.flood.estimates[index].shelved
}

// Returns the road that's still at this site, whatever capitals the map now uses for its names.
fn Site.find(self, valley: Valley) -> Size? {
  road = try valley.road_names.find(@road)
  low_point = LowPoint {
    gauge: try valley.gauge_names.find(@gauge),
    height: @height,
    delay: @delay,
  }

  if valley.roads[road].low_point == low_point { road } else { none }
}

// `strays` are the marks that `restore` couldn't place, which are kept in case their names return.
pub fn Saved.of(board: Board, strays: Marks) -> Saved {
  // Every mark is saved, and nothing else is.
  claim every name: Text {
    result.marks.lost_roads.has(name)
      == (strays.lost_roads.has(name) or any index, road in board.valley.roads {
        road.name == name and board.road_marks[index] is not :unmarked
      })
  }

  claim every name: Text {
    result.marks.cleared.has(name)
      == (strays.cleared.has(name) or any index, place in board.valley.places {
        place.name == name and board.cleared.has(index)
      })
  }

  claim every name: Text {
    result.marks.lost_shelters.has(name)
      == (strays.lost_shelters.has(name) or any index, place in board.valley.places {
        place.name == name and board.shelter_marks[index] is not :unmarked
      })
  }

  claim result.has_bookings_of(board, strays)
  claim result.has_estimates_of(board)

  var saved = Saved { marks: strays }
  for index, road in board.valley.roads {
    if board.road_marks[index] is not :unmarked { saved.marks.lost_roads.push(road.name) }
    site = site_of(road, board.valley) else continue
    Estimate { dry_until, basis, shelved } = board.flood.estimates[index]
    saved.estimates.push(SavedEstimate { site, dry_until, basis, shelved })
  }

  for index, place in board.valley.places {
    if board.cleared.has(index) { saved.marks.cleared.push(place.name) }
    if board.shelter_marks[index] is not :unmarked { saved.marks.lost_shelters.push(place.name) }
    if board.bookings.get(index) is some(booked) {
      shelter = board.valley.places[booked].name
      saved.marks.bookings.push(Booking { village: place.name, shelter })
    }
  }

  saved
}

// Also returns the marks whose names aren't on this map.
pub fn Saved.restore(self, valley: Valley, reports: Reports, now: Int) -> (Board, Marks) {
  claim identical(result.0.valley, valley) and result.0.flood.follows(now, valley, reports)

  // Every mark comes back, as a stray if its name has gone, and nothing else is marked.
  claim every road, mark in result.0.road_marks {
    (mark is :reported) == reports.closed_roads.has(road)
      and (mark is not :unmarked)
        == (mark is :reported or is_named(road, @marks.lost_roads, valley.road_names))
  }

  claim every place, mark in result.0.shelter_marks {
    (mark is :reported) == reports.closed_shelters.has(place)
      and (mark is not :unmarked)
        == (mark is :reported or is_named(place, @marks.lost_shelters, valley.place_names))
  }

  claim every place: Size {
    result.0.cleared.has(place) == is_named(place, @marks.cleared, valley.place_names)
  }

  claim are_left_over(result.1.lost_roads, @marks.lost_roads, valley.road_names)
  claim are_left_over(result.1.cleared, @marks.cleared, valley.place_names)
  claim are_left_over(result.1.lost_shelters, @marks.lost_shelters, valley.place_names)

  // So does every booking, whatever the shelter now holds.
  claim are_placed(result.0.bookings, result.1.bookings, @marks.bookings, valley)

  // Each road goes on from the estimate that was saved for it.
  claim every index, road in valley.roads {
    any before: Estimate {
      is_restored(before, index, @estimates, valley)
        and is_fair_revision(now, valley, reports, road, before, result.0.flood.estimates[index])
    }
  }

  estimates = @estimates_on(valley)
  (lost_roads, stray_roads) = look_up(@marks.lost_roads, valley.road_names)
  (cleared, stray_villages) = look_up(@marks.cleared, valley.place_names)
  (lost_shelters, stray_shelters) = look_up(@marks.lost_shelters, valley.place_names)
  (bookings, stray_bookings) = look_up_bookings(@marks.bookings, valley)
  earlier = CarriedOver { estimates, lost_roads, lost_shelters, cleared, bookings }
  (
    Board.new(valley, reports, earlier, now),
    Marks {
      lost_roads: stray_roads,
      cleared: stray_villages,
      lost_shelters: stray_shelters,
      bookings: stray_bookings,
    },
  )
}

// Returns an estimate for each road, which is a blank one if none was saved for its site.
fn Saved.estimates_on(self, valley: Valley) -> List<Estimate> {
  claim keeps_high_roads_dry(valley, result)
  claim every road, estimate in result { is_restored(estimate, road, @estimates, valley) }

  var estimates = List.filled(valley.roads.size, Estimate {})
  for done, saved in @estimates {
    invariant every road, estimate in estimates {
      is_restored(estimate, road, @estimates[..done], valley)
    }

    road = saved.site.find(valley) else continue
    estimates[road] = Estimate {
      dry_until: saved.dry_until,
      basis: saved.basis,
      shelved: saved.shelved,
    }
  }

  estimates
}

spec fn is_restored(
  estimate: Estimate,
  road: Size,
  saved: [SavedEstimate],
  valley: Valley,
) -> Bool {
  (estimate == Estimate {} and every each in saved { each.site.find(valley) != road })
    or any each in saved {
      each.site.find(valley) == road
        and each.dry_until == estimate.dry_until
        and each.basis == estimate.basis
        and each.shelved == estimate.shelved
    }
}

// Returns the positions that these names have on the map, and the names that it doesn't have.
fn look_up(marked: [Text], names: Names) -> (Set<Size>, List<Text>) {
  claim every position: Size { result.0.has(position) == is_named(position, marked, names) }
  claim are_left_over(result.1, marked, names)

  var found = Set<Size>(), strays = List<Text>()
  for name in marked {
    if names.find(name) is some(position) { found.add(position) } else { strays.push(name) }
  }

  (found, strays)
}

// Returns the bookings that are on the map, and those that aren't.
fn look_up_bookings(saved: [Booking], valley: Valley) -> (Bookings, List<Booking>) {
  claim are_placed(result.0, result.1, saved, valley) and are_on_map(result.0, valley)

  var found: Bookings = Map(), strays = List<Booking>()
  for booking in saved {
    if booking.find(valley) is some((village, shelter)) {
      found[village] = shelter
    } else {
      strays.push(booking)
    }
  }

  (found, strays)
}

spec fn are_placed(found: Bookings, strays: [Booking], saved: [Booking], valley: Valley) -> Bool {
  (every village, shelter in found {
    any booking in saved { booking.find(valley) == (village, shelter) }
  })
    and (every booking in strays { saved.has(booking) and booking.find(valley) is none })
    and every booking in saved {
      if booking.find(valley) is some((village, _)) {
        found.has(village)
      } else {
        strays.has(booking)
      }
    }
}

spec fn is_named(position: Size, marked: [Text], names: Names) -> Bool {
  any name in marked { names.find(name) == position }
}

spec fn are_left_over(strays: [Text], marked: [Text], names: Names) -> Bool {
  (every name in strays { marked.has(name) and names.find(name) is none })
    and every name in marked { strays.has(name) or names.find(name) is not none }
}
