const weir = Gauge { name: "Weir", stale_after: 45 * 60, assumed_rise: 200 }

// Takes minutes and millimetres.
fn series(points: [(Int, Int)]) -> List<Reading> {
  points.map(((minute, level)) => Reading { at: minute * 60, level })
}

fn rise_at(minute: Int, points: [(Int, Int)]) -> Int? {
  outlook(weir, series(points), minute * 60)?.rise
}

test "a reading is stale once it's older than its gauge allows" {
  expect outlook(weir, series([(0, 1000)]), 2700)?.is_stale == false
  expect outlook(weir, series([(0, 1000)]), 2701)?.is_stale == true
  expect outlook(weir, [], 0) is none
}

test "a reading from the future waits for its time" {
  readings = series([(0, 1000), (10, 900)])
  expect taken_by(readings, 599).size == 1 and taken_by(readings, 600).size == 2
}

test "the steepest recent rise is carried on, and a fall isn't" {
  expect rise_at(30, [(0, 1000), (15, 1000), (30, 1100)]) == 400
  expect rise_at(30, [(0, 1000), (15, 1300), (30, 1300)]) == 600
  expect rise_at(90, [(0, 0), (75, 1300), (90, 1300)]) == 0
  expect rise_at(15, [(0, 1300), (15, 1000)]) == 0
  expect rise_at(14, [(0, 1000), (14, 1002)]) == 9
}

test "with no fresh trend, the river rises at least as fast as the map assumes" {
  expect rise_at(0, [(0, 1000)]) == 200
  expect rise_at(7, [(0, 1000), (7, 1001)]) == 200
  expect rise_at(60, [(0, 1000), (60, 1000)]) == 200
  expect rise_at(60, [(0, 1000), (60, 1500)]) == 500
  expect rise_at(61, [(0, 1300), (15, 1000)]) == 200
  expect rise_at(61, [(0, 1000), (15, 1300)]) == 1200
}

test "a flurry of readings is measured from the latest one that's well before it" {
  expect rise_at(61, [(0, 1600), (60, 2000), (61, 2000)]) == 394
  expect rise_at(120, [(0, 0), (60, 1500), (111, 2000), (120, 2000)]) == 500
  expect rise_at(120, [(0, 0), (60, 1500), (110, 2000), (120, 2000)]) == 0
  expect rise_at(61, [(0, 1600), (60, 1990), (61, 2000)]) == 600
}

test "the reading well before a flurry only shows a trend if it's within the gauge's limit" {
  expect rise_at(45, [(0, 1000), (44, 1000), (45, 1000)]) == 0
  expect rise_at(46, [(0, 1000), (45, 1000), (46, 1000)]) == 200
}

test "half of an odd limit isn't rounded to a minute" {
  gauge = Gauge { ..weir, stale_after: 5 * 60 }
  (at, rise) = each((149, 200), (150, 0))
  expect outlook(gauge, [Reading { at: 0, level: 0 }, Reading { at, level: 0 }], at)?.rise == rise
}

test "a road goes under its delay after the gauge reaches its height" {
  delay = each(-600, 0, 1800)
  low_point = LowPoint { gauge: 0, height: 1500, delay }
  expect dry_until(low_point, series([(0, 1000)]), 250) == :at(2 * 3600 + delay - 1)
  expect dry_until(low_point, series([(0, 1000)]), 0) == :unlimited
}

test "a crest that has passed the gauge still closes the road that it hasn't reached" {
  readings = series([(0, 1000), (20, 2000), (40, 1000), (50, 900)])
  expect dry_until(LowPoint { gauge: 0, height: 1500, delay: 3600 }, readings, 0) == :at(4199)
  expect dry_until(LowPoint { gauge: 0, height: 1500, delay: 600 }, readings, 0) == :unlimited
}

test "the widest times and heights don't overflow" {
  (low, high) = (-10_000_000, 10_000_000)
  readings = [
    Reading { at: -62_167_219_200, level: each(low, high) },
    Reading { at: 253_402_300_798, level: each(low, high) },
    Reading { at: 253_402_300_799, level: each(low, high) },
  ]
  low_point = LowPoint { gauge: 0, height: each(low, high), delay: each(-60_000_000, 60_000_000) }
  found = outlook(weir, readings, 253_402_300_799) else panic("there are readings")
  expect dry_until(low_point, readings, found.rise) != :impossible
  expect local_level(low_point, readings, found.rise, 253_402_300_799) >= low
}

type Small = Int where 0 <= it <= 12
type Points = List<(Small, Small)> where 1 <= it.size <= 6

// The model works out the gauge's level at one second, as a fraction.
fn is_at_least(readings: [Reading], rise_per_hour: Int, time: Int, height: Int) -> Bool {
  before =
    readings.last_where(reading => reading.at <= time) else return readings[0].level >= height
  after = readings.first_where(reading => reading.at > time)
    else return before.level * 3600 + rise_per_hour * (time - before.at) >= height * 3600
  before.level * (after.at - time) + after.level * (time - before.at)
    >= height * (after.at - before.at)
}

test "the closing agrees with watching each second" (points: Points, height: Small, rise: Small) {
  var readings = List<Reading>(), at = 0
  for (gap, level) in points {
    at += gap + 1
    readings.push(Reading { at, level })
  }

  for delay in [-7, 0, 1, 5, 13, 40] {
    var expected = Deadline.unlimited
    for time in min(at, at + delay)..at + 200 {
      if is_at_least(readings, rise * 500, time - delay, height) {
        expected = :at(time - 1)
        break
      }
    }

    expect dry_until(LowPoint { gauge: 0, height, delay }, readings, rise * 500) == expected
    level = local_level(LowPoint { gauge: 0, height, delay }, readings, rise * 500, at)
    expect is_at_least(readings, rise * 500, at - delay, level)
    expect not is_at_least(readings, rise * 500, at - delay, level + 1)
  }
}
