// What the board keeps between runs. It's kept by name, since the map may be edited in between.
part proofs/restart

import json { Json }
import ./board { Board }
import ./deadline { Deadline }
import ./flood { Estimate }
import ./reports { Reading, Reports }
import ./rows { Millimetres }
import ./valley { Delay, LowPoint, Names, Road, Valley }

pub data Marks { lost: List<Text> = [], cleared: List<Text> = [] }

// None of these marks has a name that's on the map.
pub spec fn Marks.are_strays(self, valley: Valley) -> Bool {
  (every name in @lost { valley.road_names.find(name) is none })
    and every name in @cleared { valley.place_names.find(name) is none }
}

// Estimates are saved so that a restart can't let a stale reading put a closing off.
pub data Saved { marks: Marks = Marks {}, estimates: List<SavedEstimate> = [] }
pub Saved is Json { is_saved = true }

// The range is wider than any forecast, and keeps a damaged file from overflowing a sum.
pub data SavedEstimate { site: Site, dry_until: Deadline, basis: Reading? }
  where if dry_until is :at(last) { -(1 << 50) < last < 1 << 50 } else { true }

// An estimate no longer applies once the volunteers correct any of these.
pub data Site { road: Text, gauge: Text, height: Millimetres, delay: Delay }

fn site_of(road: Road, valley: Valley) -> Site? {
  low_point = try road.low_point
  gauge = valley.gauges[low_point.gauge].name
  Site { road: road.name, gauge, height: low_point.height, delay: low_point.delay }
}

// Returns the road that's still at this site, whatever capitals the map now uses for its names.
fn Site.find(self, valley: Valley) -> Size? {
  road = try valley.road_names.find(@road)
  low_point = LowPoint {
    gauge: try valley.gauge_names.find(@gauge),
    height: @height,
    delay: @delay,
  }

  if valley.roads[road].low_point == low_point { road } else { none }
}

// `strays` are the marks that `restore` couldn't place, which are kept in case their names return.
pub fn Saved.of(board: Board, strays: Marks) -> Saved {
  // Every mark is saved, and nothing else is.
  claim every name: Text {
    result.marks.lost.has(name)
      == (strays.lost.has(name) or any index, road in board.valley.roads {
        road.name == name and board.road_marks[index] is not :unmarked
      })
  }

  claim every name: Text {
    result.marks.cleared.has(name)
      == (strays.cleared.has(name) or any index, place in board.valley.places {
        place.name == name and board.cleared.has(index)
      })
  }

  var saved = Saved { marks: strays }
  for index, road in board.valley.roads {
    if board.road_marks[index] is not :unmarked { saved.marks.lost.push(road.name) }
    site = site_of(road, board.valley) else continue
    Estimate { dry_until, basis } = board.flood.estimates[index]
    saved.estimates.push(SavedEstimate { site, dry_until, basis })
  }

  for index, place in board.valley.places {
    if board.cleared.has(index) { saved.marks.cleared.push(place.name) }
  }

  saved
}

// Also returns the marks whose names aren't on this map.
pub fn Saved.restore(self, valley: Valley, reports: Reports, now: Int) -> (Board, Marks) {
  claim identical(result.0.valley, valley) and result.0.flood.follows(now, valley, reports)

  // Every mark comes back, as a stray if its name has gone, and nothing else is marked.
  claim every road, mark in result.0.road_marks {
    (mark is :reported) == reports.closed_roads.has(road)
      and (mark is not :unmarked)
        == (mark is :reported or is_named(road, @marks.lost, valley.road_names))
  }

  claim every place: Size {
    result.0.cleared.has(place) == is_named(place, @marks.cleared, valley.place_names)
  }

  claim are_left_over(result.1.lost, @marks.lost, valley.road_names)
  claim are_left_over(result.1.cleared, @marks.cleared, valley.place_names)

  var estimates = List.filled(valley.roads.size, Estimate {})
  for saved in @estimates {
    road = saved.site.find(valley) else continue
    estimates[road] = Estimate { dry_until: saved.dry_until, basis: saved.basis }
  }

  (lost, stray_roads) = look_up(@marks.lost, valley.road_names)
  (cleared, stray_villages) = look_up(@marks.cleared, valley.place_names)
  board = Board.new(valley, reports, estimates, lost, cleared, now)
  (board, Marks { lost: stray_roads, cleared: stray_villages })
}

// Returns the positions that these names have on the map, and the names that it doesn't have.
fn look_up(marked: [Text], names: Names) -> (Set<Size>, List<Text>) {
  claim every position: Size { result.0.has(position) == is_named(position, marked, names) }
  claim are_left_over(result.1, marked, names)

  var found = Set<Size>(), strays = List<Text>()
  for done, name in marked {
    invariant every position: Size {
      found.has(position) == is_named(position, marked[..done], names)
    }

    invariant are_left_over(strays, marked[..done], names)

    if names.find(name) is some(position) { found.add(position) } else { strays.push(name) }
  }

  (found, strays)
}

spec fn is_named(position: Size, marked: [Text], names: Names) -> Bool {
  any name in marked { names.find(name) == position }
}

spec fn are_left_over(strays: [Text], marked: [Text], names: Names) -> Bool {
  (every name in strays { marked.has(name) and names.find(name) is none })
    and every name in marked { strays.has(name) or names.find(name) is not none }
}
