// The estimated closing of every road. Only a fresh reading may put one off.
import ./deadline { Deadline, earlier, is_no_later }
import ./forecast { Outlook }
import ./reports { Reading, Reports }
import ./river {
  has_fresh_reading, is_expected_rise, is_safe_closing, is_stale, is_tight_closing, so_far,
}
import ./valley { Gauge, Road, Valley }

// Each road keeps and saves this many readings. A gauge with more fresh ones than that reports so
// often that a correction further back hasn't long to wait.
const basis_size = 5

// `basis` is the gauge's last few readings when the estimate was last revised, oldest first.
pub data Estimate { dry_until: Deadline = :unlimited, basis: List<Reading> = [] }

// There's an outlook for each gauge, and an estimate for each road.
pub data Flood { outlooks: List<Outlook?>, estimates: List<Estimate> }

// The gauge isn't stale, and a fresh reading has joined or left its last five since this estimate.
pub spec fn has_fresh_news(
  now: Int,
  valley: Valley,
  reports: Reports,
  road: Road,
  before: Estimate,
) -> Bool {
  low_point = road.low_point else return false
  (some(gauge), some(readings)) =
    (valley.gauges.get(low_point.gauge), reports.readings.get(low_point.gauge)) else return false
  taken = so_far(readings, now)
  last_five = taken[max(taken.size - 5, 0)..]
  has_fresh_reading(gauge, readings, now) and any reading: Reading {
    now - reading.at <= gauge.stale_after and last_five.has(reading) != before.basis.has(reading)
  }
}

// No low road is said to be dry for longer than the reports allow.
pub spec fn is_safe(
  now: Int,
  valley: Valley,
  reports: Reports,
  road: Road,
  until: Deadline,
) -> Bool {
  low_point = road.low_point else return true
  (some(gauge), some(readings)) =
    (valley.gauges.get(low_point.gauge), reports.readings.get(low_point.gauge)) else return false
  is_safe_closing(gauge, low_point, readings, now, until)
}

// The reports don't allow the road any longer.
pub spec fn is_tight(
  now: Int,
  valley: Valley,
  reports: Reports,
  road: Road,
  until: Deadline,
) -> Bool {
  low_point = road.low_point else return until is :unlimited
  (some(gauge), some(readings)) =
    (valley.gauges.get(low_point.gauge), reports.readings.get(low_point.gauge)) else return false
  is_tight_closing(gauge, low_point, readings, now, until)
}

// Only a fresh reading puts a closing off. The closing is the forecast's own, unless the earlier
// one is kept for want of such a reading.
pub spec fn is_fair_revision(
  now: Int,
  valley: Valley,
  reports: Reports,
  road: Road,
  before: Estimate,
  after: Estimate,
) -> Bool {
  is_news = has_fresh_news(now, valley, reports, road, before)
  (is_news or is_no_later(after.dry_until, before.dry_until))
    and (is_tight(now, valley, reports, road, after.dry_until)
      or (not is_news and after.dry_until == before.dry_until))
}

spec fn is_outlook_of(outlook: Outlook?, gauge: Gauge, readings: [Reading], now: Int) -> Bool {
  taken = so_far(readings, now)
  found = outlook else return taken.is_empty() and every reading in readings { reading.at > now }
  taken.last() == found.newest
    and found.is_stale == is_stale(gauge, readings, now)
    and found.is_stale != has_fresh_reading(gauge, readings, now)
    and is_expected_rise(gauge, taken, now, found.rise)
}

// The flood is up to date with these reports at this time, so none of them is news any more.
pub spec fn Flood.follows(self, now: Int, valley: Valley, reports: Reports) -> Bool {
  @outlooks.size == valley.gauges.size
    and reports.readings.size == valley.gauges.size
    and @estimates.size == valley.roads.size
    and (every index, gauge in valley.gauges {
      is_outlook_of(@outlooks[index], gauge, reports.readings[index], now)
    })
    and every index, road in valley.roads {
      is_safe(now, valley, reports, road, @estimates[index].dry_until)
        and not has_fresh_news(now, valley, reports, road, @estimates[index])
    }
}

// `previous` has the estimates that were made last time.
pub fn Flood.at(now: Int, valley: Valley, reports: Reports, previous: [Estimate]) -> Flood {
  require previous.size == valley.roads.size, reports.readings.size == valley.gauges.size

  claim result.estimates.size == valley.roads.size and result.outlooks.size == valley.gauges.size
  claim result.follows(now, valley, reports)
  claim every index, road in valley.roads {
    is_fair_revision(now, valley, reports, road, previous[index], result.estimates[index])
  }

  var outlooks = List<Outlook?>()
  for index, gauge in valley.gauges {
    outlooks.push(forecast.outlook(gauge, forecast.taken_by(reports.readings[index], now), now))
  }

  var estimates = List<Estimate>()
  for index, road in valley.roads {
    estimates.push(revise(previous[index], road, valley, outlooks, reports, now))
  }

  Flood { outlooks, estimates }
}

fn revise(
  previous: Estimate,
  road: Road,
  valley: Valley,
  outlooks: [Outlook?],
  reports: Reports,
  now: Int,
) -> Estimate {
  low_point = road.low_point else return previous

  // With no reading at all, nobody can say that the road is dry.
  outlook = outlooks[low_point.gauge] else return Estimate { dry_until: :impossible }
  readings = forecast.taken_by(reports.readings[low_point.gauge], now)
  projected = forecast.dry_until(low_point, readings, outlook.rise)
  basis = readings.last_items(basis_size)
  fresh_from = now - valley.gauges[low_point.gauge].stale_after
  is_news = not outlook.is_stale and differ_since(fresh_from, previous.basis, basis)
  Estimate {
    dry_until: if is_news { projected } else { earlier(previous.dry_until, projected) },
    basis,
  }
}

fn differ_since(time: Int, a: [Reading], b: [Reading]) -> Bool {
  a.any(reading => reading.at >= time and not b.has(reading))
    or b.any(reading => reading.at >= time and not a.has(reading))
}
