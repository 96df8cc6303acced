// What the board keeps between runs. It's kept by name, since the map may be edited in between.
import json { Json }
import ./board { Board }
import ./deadline { Deadline }
import ./flood { Estimate }
import ./reports { Reading, Reports }
import ./rows { Millimetres }
import ./valley { Delay, LowPoint, Road, Valley }

pub data Marks { lost: List<Text> = [], cleared: List<Text> = [] }

// Estimates are saved so that a restart can't let a stale reading put a closing off.
pub data Saved { marks: Marks = Marks {}, estimates: List<SavedEstimate> = [] }
pub Saved is Json { is_saved = true }

// The range is wider than any forecast, and keeps a damaged file from overflowing a sum.
pub data SavedEstimate { site: Site, dry_until: Deadline, basis: Reading? }
  where if dry_until is :at(last) { -(1 << 50) < last < 1 << 50 } else { true }

// An estimate no longer applies once the volunteers correct any of these.
pub data Site { road: Text, gauge: Text, height: Millimetres, delay: Delay }

fn site_of(road: Road, valley: Valley) -> Site? {
  low_point = try road.low_point
  gauge = valley.gauges[low_point.gauge].name
  Site { road: road.name, gauge, height: low_point.height, delay: low_point.delay }
}

// Returns the road that's still at this site, whatever capitals the map now uses for its names.
fn Site.find(self, valley: Valley) -> Size? {
  road = try valley.road_names.find(@road)
  low_point = LowPoint {
    gauge: try valley.gauge_names.find(@gauge),
    height: @height,
    delay: @delay,
  }

  if valley.roads[road].low_point == low_point { road } else { none }
}

// `strays` are the marks that `restore` couldn't place, which are kept in case their names return.
pub fn Saved.of(board: Board, strays: Marks) -> Saved {
  var saved = Saved { marks: strays }
  for index, road in board.valley.roads {
    if board.road_marks[index] is not :unmarked { saved.marks.lost.push(road.name) }
    site = site_of(road, board.valley) else continue
    Estimate { dry_until, basis } = board.flood.estimates[index]
    saved.estimates.push(SavedEstimate { site, dry_until, basis })
  }

  for index, place in board.valley.places {
    if board.cleared.has(index) { saved.marks.cleared.push(place.name) }
  }

  saved
}

// Also returns the marks whose names aren't on this map.
pub fn Saved.restore(self, valley: Valley, reports: Reports, now: Int) -> (Board, Marks) {
  var estimates = List.filled(valley.roads.size, Estimate {})
  for saved in @estimates {
    road = saved.site.find(valley) else continue
    estimates[road] = Estimate { dry_until: saved.dry_until, basis: saved.basis }
  }

  var lost = Set<Size>(), strays = Marks {}
  for name in @marks.lost {
    if valley.road_names.find(name) is some(road) { lost.add(road) } else { strays.lost.push(name) }
  }

  var board = Board.new(valley, reports, estimates, lost, now)
  for name in @marks.cleared {
    if valley.place_names.find(name) is some(place) {
      board.set_cleared(place, true)
    } else {
      strays.cleared.push(name)
    }
  }

  (board, strays)
}
