// Projects a gauge's readings, and finds when the water reaches a low road.
import ./deadline { Deadline, is_in_time }
import ./reports { Reading, is_in_order }
import ./river {
  goes_under, is_as_high, is_expected_rise, is_under_water, is_well_before, keeps_up, so_far,
  stays_dry,
}
import ./valley { Gauge, LowPoint }

const hour = 3600
const trend_span = 10 * 60

// What a gauge says at one moment. `rise` is the millimetres per hour that are expected after the
// newest reading.
pub data Outlook { newest: Reading, is_stale: Bool, rise: Int, is_rise_assumed: Bool }

// A reading that's dated in the future waits for its time.
pub fn taken_by(readings: [Reading], now: Int) -> [Reading] {
  claim result.size <= readings.size and result == readings[..result.size]
  claim if is_in_order(readings) {
    every index, reading in readings { (index < result.size) == (reading.at <= now) }
  }

  claim if is_in_order(readings) { result == so_far(readings, now) and is_in_order(result) }

  readings[..readings.partition_point(reading => reading.at <= now)]
}

// `readings` are those taken by now. Returns none if there aren't any.
pub fn outlook(gauge: Gauge, readings: [Reading], now: Int) -> Outlook? {
  proved require is_in_order(readings)

  claim (result is none) == readings.is_empty()
  claim if result is some(found) {
    readings.last() == some(found.newest)
      and found.is_stale == (now - found.newest.at > gauge.stale_after)
      and is_expected_rise(gauge, readings, now, found.rise)
  }

  // **No flurry of readings can call a flood off.** Where the map assumes a rise, a river is only
  // taken to be level if it was already as high well before the newest reading.
  claim if result is some(found) and found.rise <= 0 and gauge.assumed_rise > 0 {
    any reading in readings {
      is_well_before(gauge, reading, found.newest) and reading.level >= found.newest.level
    }
  }

  newest = try readings.last()
  is_stale = now - newest.at > gauge.stale_after

  // The steepest recent rise is used, so that one flat reading doesn't hide a surge.
  var measured = 0, has_trend = false
  for index, reading in reverse readings[..readings.size - 1] {
    invariant every i in index..readings.size - 1 { keeps_up(measured, readings[i], newest) }
    invariant measured == 0
      or any i in index..readings.size - 1 { not keeps_up(measured - 1, readings[i], newest) }

    invariant has_trend == any i in index..readings.size - 1 {
      is_well_before(gauge, readings[i], newest) and newest.at - readings[i].at <= gauge.stale_after
    }

    is_recent = newest.at - reading.at <= gauge.stale_after
    if not is_recent and can_show_trend(gauge, newest.at - readings[index + 1].at) { break }
    rise = ((newest.level - reading.level) * hour).ceil_div(newest.at - reading.at)
    measured = max(measured, rise)
    has_trend = has_trend or (is_recent and can_show_trend(gauge, newest.at - reading.at))
  }

  is_rise_assumed = (is_stale or not has_trend) and gauge.assumed_rise > measured
  rise = if is_rise_assumed { gauge.assumed_rise } else { measured }
  Outlook { newest, is_stale, rise, is_rise_assumed }
}

// Over a shorter time than this, even a river in flood may read the same twice.
fn can_show_trend(gauge: Gauge, seconds: Int) -> Bool {
  seconds >= min(trend_span, gauge.stale_after.ceil_div(2))
}

// Returns the water at the road now, on its gauge's scale.
pub fn local_level(low_point: LowPoint, readings: [Reading], rise: Int, now: Int) -> Int {
  require not readings.is_empty()

  claim if is_in_order(readings) {
    is_under_water(low_point, readings, rise, now) == (result >= low_point.height)
  }

  time = now - low_point.delay
  count = taken_by(readings, time).size
  if count == 0 { return readings[0].level }
  line = line_from(count - 1, readings, rise)
  change =
    line.rise.mul_div(time - line.start.at, line.run, :floor) else panic("times have a range")
  prove reaches(line, low_point.height, time) == (line.start.level + change >= low_point.height)
  prove if is_in_order(readings) {
    every i in 0..readings.size - 1 {
      if river.is_as_high_between(readings[i], readings[i + 1], low_point.height, time) {
        i == count - 1
          or (i == count - 2 and time == line.start.at and line.start.level >= low_point.height)
      }
    }
  }

  line.start.level + change
}

// Water that passes through `start`, and rises by `rise` millimetres every `run` seconds.
data Line { start: Reading, rise: Int, run: Int } where run > 0

// The water moves evenly to the next reading, and after the newest one by `rise` an hour.
fn line_from(index: Size, readings: [Reading], rise: Int) -> Line {
  start = readings[index]
  end = readings.get(index + 1) else return Line { start, rise, run: hour }
  Line { start, rise: end.level - start.level, run: end.at - start.at }
}

spec fn reaches(line: Line, height: Int, time: Int) -> Bool {
  line.start.level * line.run + line.rise * (time - line.start.at) >= height * line.run
}

// Returns the first second, from `since` on, at which the water is at least this high.
fn Line.first_reaching(self, height: Int, since: Int) -> Int? {
  claim if result is some(first) { first >= since and reaches(self, height, first) }
  claim every time: Int {
    if time >= since and reaches(self, height, time) { result is some(first) and first <= time }
  }

  needed = (height - @start.level) * @run
  if @rise * (since - @start.at) >= needed { return since }
  if @rise <= 0 { return none }
  @start.at + needed.ceil_div(@rise)
}

// Returns the last second before the road goes under. It isn't expected to come back up.
pub fn dry_until(low_point: LowPoint, readings: [Reading], rise: Int) -> Deadline {
  require not readings.is_empty()
  proved require is_in_order(readings)

  // **The closing is exact.** The road is dry up to it, and under water one second later.
  claim stays_dry(low_point, readings, rise, result)
  claim goes_under(low_point, readings, rise, result)

  // Water that a gauge has measured isn't forgotten on its way to the road.
  claim every reading in readings {
    arrival = reading.at + low_point.delay
    if reading.level >= low_point.height and arrival >= readings[readings.size - 1].at {
      not is_in_time(arrival, result)
    }
  }

  // A river that's rising closes every low road in the end.
  claim if rise > 0 { result is :at(_) }

  // The water that was still on its way to the road at the newest reading counts too.
  since = readings[readings.size - 1].at - max(low_point.delay, 0)
  reached = first_reaching(readings, rise, low_point.height, since) else return :unlimited
  :at(reached + low_point.delay - 1)
}

// The gauge is taken to be level before its first reading.
fn first_reaching(readings: [Reading], rise: Int, height: Int, since: Int) -> Int? {
  proved require not readings.is_empty() and is_in_order(readings)

  claim if result is some(first) { first >= since and is_as_high(readings, rise, height, first) }
  claim every time: Int {
    if time >= since and is_as_high(readings, rise, height, time) {
      result is some(first) and first <= time
    }
  }

  claim if rise > 0 { result is not none }

  if since <= readings[0].at and readings[0].level >= height { return since }

  for index in max(taken_by(readings, since).size - 1, 0)..readings.size {
    invariant every time: Int {
      if time >= since and is_as_high(readings, rise, height, time) {
        index < readings.size and time >= readings[index].at
      }
    }

    invariant index < readings.size or rise <= 0

    line = line_from(index, readings, rise)
    time = line.first_reaching(height, max(line.start.at, since)) else continue
    if index == readings.size - 1 or time <= readings[index + 1].at { return time }
  }

  none
}
