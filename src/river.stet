// What README.md's "The forecast" means, for the claims on the code that works it out. Nothing here
// is ever run, and it calls none of that code, so that one slip can't change both.
import ./deadline { Deadline, is_in_time }
import ./reports { Reading }
import ./valley { Gauge, LowPoint }

// Whether the gauge is at least this high at this time. It's level before its first reading, moves
// evenly between readings, and after the newest rises by `rise` millimetres an hour.
pub spec fn is_as_high(readings: [Reading], rise: Int, height: Int, time: Int) -> Bool {
  (some(first), some(newest)) = (readings.first(), readings.last()) else return false
  (time <= first.at and first.level >= height)
    or (any i in 0..readings.size - 1 {
      is_as_high_between(readings[i], readings[i + 1], height, time)
    })
    or (time >= newest.at and newest.level * 3600 + rise * (time - newest.at) >= height * 3600)
}

pub spec fn is_as_high_between(a: Reading, b: Reading, height: Int, time: Int) -> Bool {
  a.at <= time <= b.at
    and a.level * (b.at - time) + b.level * (time - a.at) >= height * (b.at - a.at)
}

// The water at a road is its gauge's level one delay earlier.
pub spec fn is_under_water(low_point: LowPoint, readings: [Reading], rise: Int, time: Int) -> Bool {
  is_as_high(readings, rise, low_point.height, time - low_point.delay)
}

// A road is watched from the newest reading on, or if it's upstream, from when that water passed
// it.
pub spec fn is_watched(low_point: LowPoint, readings: [Reading], time: Int) -> Bool {
  readings.last() is some(newest) and (time >= newest.at or time >= newest.at + low_point.delay)
}

// The deadline isn't too late.
pub spec fn stays_dry(
  low_point: LowPoint,
  readings: [Reading],
  rise: Int,
  until: Deadline,
) -> Bool {
  every time: Int {
    if is_watched(low_point, readings, time) and is_in_time(time, until) {
      not is_under_water(low_point, readings, rise, time)
    }
  }
}

// The deadline isn't too early.
pub spec fn goes_under(
  low_point: LowPoint,
  readings: [Reading],
  rise: Int,
  after: Deadline,
) -> Bool {
  match after {
    :impossible => false
    :at(last) => is_watched(low_point, readings, last + 1)
      and is_under_water(low_point, readings, rise, last + 1)
    :unlimited => true
  }
}

// This rise an hour is at least as steep as the one from `a` to `b`.
pub spec fn keeps_up(rise: Int, a: Reading, b: Reading) -> Bool {
  rise * (b.at - a.at) >= (b.level - a.level) * 3600
}

// `a` is at least 10 minutes older than `b`, or half the gauge's limit if that's less.
pub spec fn is_well_before(gauge: Gauge, a: Reading, b: Reading) -> Bool {
  b.at - a.at >= 600 or 2 * (b.at - a.at) >= gauge.stale_after
}

// The rise counts on no fall, and is as steep as every recent one. Those are from the reading
// before the newest, from any within the gauge's limit of it, and from the latest that's well
// before it. If the gauge is stale, or has no trend, the rise is as steep as the map assumes too.
pub spec fn is_steep_enough(gauge: Gauge, readings: [Reading], now: Int, rise: Int) -> Bool {
  newest = readings.last() else return false
  has_trend = any reading in readings {
    is_well_before(gauge, reading, newest) and newest.at - reading.at <= gauge.stale_after
  }

  rise >= 0
    and (every i in 0..readings.size - 1 {
      if i == readings.size - 2
          or newest.at - readings[i].at <= gauge.stale_after
          or (is_well_before(gauge, readings[i], newest)
            and not is_well_before(gauge, readings[i + 1], newest)) {
        keeps_up(rise, readings[i], newest)
      }
    })
    and (rise >= gauge.assumed_rise or (has_trend and now - newest.at <= gauge.stale_after))
}

// The forecast's rise is the least that's steep enough, to the millimetre.
pub spec fn is_expected_rise(gauge: Gauge, readings: [Reading], now: Int, rise: Int) -> Bool {
  is_steep_enough(gauge, readings, now, rise)
    and not is_steep_enough(gauge, readings, now, rise - 1)
}

// The readings that have been taken by now.
pub spec fn so_far(readings: [Reading], now: Int) -> [Reading] {
  readings.filter(reading => reading.at <= now)
}

// Under the forecast that's made now, the road is dry up to `until`. A road whose gauge has no
// reading is never known to be dry.
pub spec fn is_safe_closing(
  gauge: Gauge,
  low_point: LowPoint,
  readings: [Reading],
  now: Int,
  until: Deadline,
) -> Bool {
  taken = so_far(readings, now)
  if taken.is_empty() { return until is :impossible }
  any rise: Int {
    is_expected_rise(gauge, taken, now, rise) and stays_dry(low_point, taken, rise, until)
  }
}

// Under that forecast, it goes under straight afterward.
pub spec fn is_tight_closing(
  gauge: Gauge,
  low_point: LowPoint,
  readings: [Reading],
  now: Int,
  until: Deadline,
) -> Bool {
  taken = so_far(readings, now)
  if taken.is_empty() { return until is :impossible }
  any rise: Int {
    is_expected_rise(gauge, taken, now, rise) and goes_under(low_point, taken, rise, until)
  }
}

// Under that forecast, the road is dry at every second from now to `last`.
pub spec fn is_dry_through(
  gauge: Gauge,
  low_point: LowPoint,
  readings: [Reading],
  now: Int,
  last: Int,
) -> Bool {
  taken = so_far(readings, now)
  any rise: Int {
    is_expected_rise(gauge, taken, now, rise) and every time: Int {
      if now <= time <= last { not is_under_water(low_point, taken, rise, time) }
    }
  }
}

// The gauge has reported, but not within its limit.
pub spec fn is_stale(gauge: Gauge, readings: [Reading], now: Int) -> Bool {
  (any reading in readings { reading.at <= now }) and not has_fresh_reading(gauge, readings, now)
}

pub spec fn has_fresh_reading(gauge: Gauge, readings: [Reading], now: Int) -> Bool {
  any reading in readings { now - gauge.stale_after <= reading.at <= now }
}
