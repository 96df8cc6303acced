// The estimated closing of every road. Only a fresh reading may put one off, though readings that
// leave the file and come back restore it to what it was.
import ./deadline { Deadline, earlier, is_no_later }
import ./forecast { Outlook }
import ./reports { Reading, Reports, is_in_order }
import ./river {
  has_fresh_reading, is_expected_rise, is_safe_closing, is_stale, is_tight_closing, so_far,
}
import ./valley { Gauge, Road, Valley }

// Each road keeps and saves this many readings. A gauge with more fresh ones than that reports so
// often that a correction further back hasn't long to wait.
const basis_size = 5

// `basis` is the gauge's last few readings when the estimate was last revised, oldest first.
// `shelved` has earlier estimates, oldest first, whose readings have left the file. They're kept in
// case the file was only caught while it was being rewritten.
pub data Estimate {
  dry_until: Deadline = :unlimited,
  basis: List<Reading> = [],
  shelved: List<Shelved> = [],
}

pub data Shelved { dry_until: Deadline, basis: List<Reading> }

// There's an outlook for each gauge, and an estimate for each road. `projected` has each road's
// closing by the forecast alone, as a board that had kept no estimate would give it.
pub data Flood { outlooks: List<Outlook?>, projected: List<Deadline>, estimates: List<Estimate> }

// The gauge isn't stale, and a fresh reading has joined or left its last five since `basis`.
spec fn has_fresh_news(
  now: Int,
  valley: Valley,
  reports: Reports,
  road: Road,
  basis: [Reading],
) -> Bool {
  low_point = road.low_point else return false
  (some(gauge), some(readings)) =
    (valley.gauges.get(low_point.gauge), reports.readings.get(low_point.gauge)) else return false
  taken = so_far(readings, now)
  last_five = taken[max(taken.size - 5, 0)..]
  has_fresh_reading(gauge, readings, now) and any reading: Reading {
    now - reading.at <= gauge.stale_after and last_five.has(reading) != basis.has(reading)
  }
}

// Each reading of `basis` is there, or else a higher one at the same time.
spec fn covers(readings: [Reading], basis: [Reading]) -> Bool {
  every wanted in basis {
    any found in readings { found.at == wanted.at and found.level >= wanted.level }
  }
}

spec fn is_back(now: Int, reports: Reports, road: Road, shelved: Shelved) -> Bool {
  low_point = road.low_point else return false
  readings = reports.readings.get(low_point.gauge) else return false
  covers(so_far(readings, now), shelved.basis)
}

// There's fresh news, or readings that had left the file are back.
pub spec fn has_news(
  now: Int,
  valley: Valley,
  reports: Reports,
  road: Road,
  before: Estimate,
) -> Bool {
  has_fresh_news(now, valley, reports, road, before.basis)
    or any shelved in before.shelved { is_back(now, reports, road, shelved) }
}

// No low road is said to be dry for longer than the reports allow.
pub spec fn is_safe(
  now: Int,
  valley: Valley,
  reports: Reports,
  road: Road,
  until: Deadline,
) -> Bool {
  low_point = road.low_point else return true
  (some(gauge), some(readings)) =
    (valley.gauges.get(low_point.gauge), reports.readings.get(low_point.gauge)) else return false
  is_safe_closing(gauge, low_point, readings, now, until)
}

// The reports don't allow the road any longer.
pub spec fn is_tight(
  now: Int,
  valley: Valley,
  reports: Reports,
  road: Road,
  until: Deadline,
) -> Bool {
  low_point = road.low_point else return until is :unlimited
  (some(gauge), some(readings)) =
    (valley.gauges.get(low_point.gauge), reports.readings.get(low_point.gauge)) else return false
  is_tight_closing(gauge, low_point, readings, now, until)
}

// Only a fresh reading puts a closing off. The closing is the forecast's own, unless the earlier
// one is kept for want of such a reading.
spec fn goes_on_from(
  now: Int,
  valley: Valley,
  reports: Reports,
  road: Road,
  basis: [Reading],
  before: Deadline,
  after: Deadline,
) -> Bool {
  is_news = has_fresh_news(now, valley, reports, road, basis)
  (is_news or is_no_later(after, before))
    and (is_tight(now, valley, reports, road, after) or (not is_news and after == before))
}

// A road goes on from its last estimate, or from a shelved one whose readings are back. Nothing is
// shelved but an estimate that the road has really had.
pub spec fn is_fair_revision(
  now: Int,
  valley: Valley,
  reports: Reports,
  road: Road,
  before: Estimate,
  after: Estimate,
) -> Bool {
  until = after.dry_until
  (if any shelved in before.shelved { is_back(now, reports, road, shelved) } {
    any shelved in before.shelved {
      is_back(now, reports, road, shelved)
        and goes_on_from(now, valley, reports, road, shelved.basis, shelved.dry_until, until)
    }
  } else {
    goes_on_from(now, valley, reports, road, before.basis, before.dry_until, until)
  })
    and every shelved in after.shelved {
      before.shelved.has(shelved)
        or (shelved.dry_until == before.dry_until and shelved.basis == before.basis)
    }
}

spec fn is_outlook_of(outlook: Outlook?, gauge: Gauge, readings: [Reading], now: Int) -> Bool {
  taken = so_far(readings, now)
  found = outlook else return taken.is_empty() and every reading in readings { reading.at > now }
  taken.last() == found.newest
    and found.is_stale == is_stale(gauge, readings, now)
    and found.is_stale != has_fresh_reading(gauge, readings, now)
    and is_expected_rise(gauge, taken, now, found.rise)
}

spec fn has_outlooks(outlooks: [Outlook?], now: Int, valley: Valley, reports: Reports) -> Bool {
  outlooks.size == valley.gauges.size
    and reports.readings.size == valley.gauges.size
    and every index, gauge in valley.gauges {
      is_outlook_of(outlooks[index], gauge, reports.readings[index], now)
    }
}

// This closing is the forecast's own.
spec fn is_exact(now: Int, valley: Valley, reports: Reports, road: Road, until: Deadline) -> Bool {
  is_safe(now, valley, reports, road, until) and is_tight(now, valley, reports, road, until)
}

// The flood is up to date with these reports at this time, so none of them is news any more.
pub spec fn Flood.follows(self, now: Int, valley: Valley, reports: Reports) -> Bool {
  has_outlooks(@outlooks, now, valley, reports)
    and @projected.size == valley.roads.size
    and @estimates.size == valley.roads.size
    and every index, road in valley.roads {
      is_exact(now, valley, reports, road, @projected[index])
        and is_safe(now, valley, reports, road, @estimates[index].dry_until)
        and not has_news(now, valley, reports, road, @estimates[index])
    }
}

// `previous` has the estimates that were made last time.
pub fn Flood.at(now: Int, valley: Valley, reports: Reports, previous: [Estimate]) -> Flood {
  require previous.size == valley.roads.size, reports.readings.size == valley.gauges.size

  claim result.estimates.size == valley.roads.size and result.outlooks.size == valley.gauges.size
  claim result.follows(now, valley, reports)
  claim every index, road in valley.roads {
    is_fair_revision(now, valley, reports, road, previous[index], result.estimates[index])
  }

  var outlooks = List<Outlook?>()
  for index, gauge in valley.gauges {
    invariant outlooks.size == index and every i in 0..index {
      is_outlook_of(outlooks[i], valley.gauges[i], reports.readings[i], now)
    }

    outlooks.push(forecast.outlook(gauge, forecast.taken_by(reports.readings[index], now), now))
  }

  var projected = List<Deadline>(), estimates = List<Estimate>()
  for index, road in valley.roads {
    closing = project(road, valley, outlooks, reports, now)
    projected.push(closing)
    estimates.push(revise(previous[index], closing, road, valley, outlooks, reports, now))
  }

  Flood { outlooks, projected, estimates }
}

fn project(
  road: Road,
  valley: Valley,
  outlooks: [Outlook?],
  reports: Reports,
  now: Int,
) -> Deadline {
  proved require has_outlooks(outlooks, now, valley, reports)

  claim is_exact(now, valley, reports, road, result)

  low_point = road.low_point else return :unlimited

  // With no reading at all, nobody can say that the road is dry.
  outlook = outlooks[low_point.gauge] else return :impossible
  readings = forecast.taken_by(reports.readings[low_point.gauge], now)
  forecast.dry_until(low_point, readings, outlook.rise)
}

fn revise(
  previous: Estimate,
  projected: Deadline,
  road: Road,
  valley: Valley,
  outlooks: [Outlook?],
  reports: Reports,
  now: Int,
) -> Estimate {
  proved require has_outlooks(outlooks, now, valley, reports)
  proved require is_exact(now, valley, reports, road, projected)

  claim road.low_point is not none or result == previous
  claim is_safe(now, valley, reports, road, result.dry_until)
  claim not has_news(now, valley, reports, road, result)
  claim is_fair_revision(now, valley, reports, road, previous, result)

  low_point = road.low_point else return previous
  readings = forecast.taken_by(reports.readings[low_point.gauge], now)
  start = previous.resumed(readings)
  shelved = start.still_waiting(readings)
  outlook = outlooks[low_point.gauge] else return Estimate { dry_until: projected, shelved }
  basis = readings.last_items(basis_size)
  fresh_from = now - valley.gauges[low_point.gauge].stale_after
  is_news = not outlook.is_stale and differ_since(fresh_from, start.basis, basis)
  Estimate {
    dry_until: if is_news { projected } else { earlier(start.dry_until, projected) },
    basis,
    shelved,
  }
}

// Goes back to the oldest shelved estimate whose readings have returned, if there is one.
fn Estimate.resumed(self, readings: [Reading]) -> Estimate {
  proved require is_in_order(readings)

  claim every shelved in result.shelved {
    @shelved.has(shelved) and not covers(readings, shelved.basis)
  }

  claim if any shelved in @shelved { covers(readings, shelved.basis) } {
    covers(readings, result.basis)
      and @shelved.has(Shelved { dry_until: result.dry_until, basis: result.basis })
  } else {
    result == self
  }

  index = @shelved.find_where(shelved => has_all(readings, shelved.basis)) else return self
  Shelved { dry_until, basis } = @shelved[index]
  Estimate { dry_until, basis, shelved: @shelved[..index] }
}

// An estimate waits for its missing readings until the gauge has a newer one.
fn Estimate.still_waiting(self, readings: [Reading]) -> List<Shelved> {
  proved require is_in_order(readings)

  claim every shelved in result {
    @shelved.has(shelved)
      or (shelved.dry_until == @dry_until
        and shelved.basis == @basis
        and not covers(readings, @basis))
  }

  var waiting = @shelved
  if not has_all(readings, @basis) {
    waiting.push(Shelved { dry_until: @dry_until, basis: @basis })
  }

  newest = readings.last() else return waiting
  waiting.filter(shelved => shelved.basis.any(reading => reading.at >= newest.at))
}

// A higher reading at the same time will do, since another line may have outranked the first.
fn has_all(readings: [Reading], basis: [Reading]) -> Bool {
  proved require is_in_order(readings)

  claim result == covers(readings, basis)

  basis.all(
    wanted => forecast.taken_by(readings, wanted.at).last() is some(found)
      and found.at == wanted.at
      and found.level >= wanted.level
  )
}

fn differ_since(time: Int, a: [Reading], b: [Reading]) -> Bool {
  a.any(reading => reading.at >= time and not b.has(reading))
    or b.any(reading => reading.at >= time and not a.has(reading))
}
