// The estimated closing of every road. Only a fresh reading may put one off.
import ./deadline { Deadline, earlier, is_no_later }
import ./forecast { Outlook }
import ./reports { Reading, Reports }
import ./valley { Road, Valley }

// `basis` is the gauge's newest reading when the estimate was last revised.
pub data Estimate { dry_until: Deadline = :unlimited, basis: Reading? = none }

// There's an outlook for each gauge, and an estimate for each road.
pub data Flood { outlooks: List<Outlook?>, estimates: List<Estimate> }

// The new estimate rests on a reading that the old one didn't, and that reading isn't stale.
pub spec fn has_fresh_news(
  now: Int,
  valley: Valley,
  reports: Reports,
  road: Road,
  before: Estimate,
  after: Estimate,
) -> Bool {
  low_point = road.low_point else return false
  reading = after.basis else return false
  low_point.gauge < valley.gauges.size
    and low_point.gauge < reports.readings.size
    and reports.readings[low_point.gauge].has(reading)
    and now - reading.at <= valley.gauges[low_point.gauge].stale_after
    and before.basis != after.basis
}

// `previous` has the estimates that were made last time.
pub fn Flood.at(now: Int, valley: Valley, reports: Reports, previous: [Estimate]) -> Flood {
  require previous.size == valley.roads.size, reports.readings.size == valley.gauges.size

  claim result.estimates.size == valley.roads.size and result.outlooks.size == valley.gauges.size
  claim every index, road in valley.roads {
    is_no_later(result.estimates[index].dry_until, previous[index].dry_until)
      or has_fresh_news(now, valley, reports, road, previous[index], result.estimates[index])
  }

  var outlooks = List<Outlook?>()
  for index, gauge in valley.gauges {
    invariant every done in 0..index {
      if outlooks[done] is some(found) {
        reports.readings[done].has(found.newest)
          and found.is_stale == (now - found.newest.at > valley.gauges[done].stale_after)
      }
    }

    outlooks.push(forecast.outlook(gauge, forecast.taken_by(reports.readings[index], now), now))
  }

  var estimates = List<Estimate>()
  for index, road in valley.roads {
    estimates.push(revise(previous[index], road, outlooks, reports, now))
  }

  Flood { outlooks, estimates }
}

fn revise(
  previous: Estimate,
  road: Road,
  outlooks: [Outlook?],
  reports: Reports,
  now: Int,
) -> Estimate {
  low_point = road.low_point else return previous

  // With no reading at all, nobody can say that the road is dry.
  outlook = outlooks[low_point.gauge] else return Estimate { dry_until: :impossible }
  readings = forecast.taken_by(reports.readings[low_point.gauge], now)
  projected = forecast.dry_until(low_point, readings, outlook.rise)
  is_news = not outlook.is_stale and previous.basis != some(outlook.newest)
  Estimate {
    dry_until: if is_news { projected } else { earlier(previous.dry_until, projected) },
    basis: outlook.newest,
  }
}
