// Reads the file in which gauge readings and road closures arrive.
import unicode
import zone { Zone }
import ./rows { BadLine, Millimetres, Row }
import ./valley { Valley }

pub data Reading { at: Int, level: Millimetres }

// Oldest first, and with no time in it twice.
pub spec fn is_in_order(readings: [Reading]) -> Bool {
  every j in 0..readings.size {
    every i in 0..j { readings[i].at < readings[j].at }
  }
}

// `readings` has a list for each gauge.
pub type Reports {
  pub readonly readings: List<List<Reading>>,
  pub readonly closed_roads: Set<Size>,
  pub readonly bad_lines: List<BadLine>,
}
  claim every gauge in 0..@readings.size { is_in_order(@readings[gauge]) }

// What one line says.
type Report = closure(road: Size) | reading(gauge: Size, Reading)

// A bad line is set aside, so that it can't hold up the lines around it.
pub fn Reports.parse(text: Str, valley: Valley, local_zone: Zone) -> Reports {
  claim result.readings.size == valley.gauges.size

  var readings = List.filled(valley.gauges.size, List<Reading>())
  var closed_roads = Set<Size>(), bad_lines = List<BadLine>()
  rows.each_row(text, row => {
    report = read_report(row, valley, local_zone) catch bad {
      bad_lines.push(misworded_closure(row, valley) else bad)
      return
    }

    match report {
      :closure(road) => closed_roads.add(road)
      :reading(gauge, reading) => readings[gauge].push(reading)
    }
  })

  for edit of_gauge in readings { put_in_order(edit of_gauge) }

  Reports { readings, closed_roads, bad_lines }
}

// Of two readings with the same time, the higher is kept.
fn put_in_order(edit readings: List<Reading>) {
  claim is_in_order(readings)
  claim every kept in readings { (old readings).has(kept) }
  claim every given in old readings {
    any kept in readings { kept.at == given.at and kept.level >= given.level }
  }

  readings.sort_by(reading => (reading.at, -reading.level))
  readings.dedup_by(reading => reading.at)
}

fn read_report(row: Row, valley: Valley, local_zone: Zone) -> Report {
  // A closure counts at once, even if its time is mistyped or a remark follows it.
  if row.fields is [_, name, said, ..] and says_closed(said) {
    road = valley.road_names.find(name) else fail row.refuse("there's no road called '{name}'")
    return :closure(road)
  }

  // Half of "12.5" is a much lower river.
  if not row.is_finished { fail row.refuse("waiting for the newline that ends it") }

  [time, name, height] =
    row.fields else fail row.refuse("expected 'TIME, GAUGE, METRES' or 'TIME, ROAD, closed'")
  gauge = valley.gauge_names.find(name) else fail row.refuse("there's no gauge called '{name}'")
  at = parse_time(time, local_zone)
    else fail row.refuse("expected a time like '2027-01-07 14:05', not '{time}'")
  level =
    rows.parse_metres(height) else fail row.refuse("expected a height like '2.35', not '{height}'")
  :reading(gauge, Reading { at: at.seconds(), level })
}

fn says_closed(field: Str) -> Bool {
  word = field.first_bytes("closed".size)
  if not word.equals_no_case_ascii("closed") { return false }
  next = field[word.size..].chars.first() else return true
  not unicode.is_letter(next) and not unicode.is_digit(next)
}

// A skipped line that names a road and no gauge was probably meant to close it.
fn misworded_closure(row: Row, valley: Valley) -> BadLine? {
  [_, name, _, ..] = row.fields else return none
  if valley.gauge_names.find(name) is not none { return none }
  road = valley.roads[try valley.road_names.find(name)]
  row.refuse("{road.name} is a road, and \"closed\" closes it")
}

// Where a clock change leaves a local time in doubt, the earlier moment is the cautious one.
pub fn parse_time(text: Str, local_zone: Zone) -> Moment? {
  if not text.has(':') { return none }  // A date alone would be taken for midnight.
  match (try zone.parse_iso8601(text)).moment_in(local_zone) {
    :unique(moment) | :ambiguous(moment, _) | :skipped(moment, _) => moment
  }
}
