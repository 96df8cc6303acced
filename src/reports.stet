// Reads the file in which gauge readings and road closures arrive.
import unicode
import zone { Zone }
import ./rows { BadLine, Millimetres, Row }
import ./valley { Valley }

pub data Reading { at: Int, level: Millimetres }

// `readings` has a list for each gauge, oldest first and with no time in it twice.
pub data Reports {
  readings: List<List<Reading>>,
  closed_roads: Set<Size> = Set(),
  bad_lines: List<BadLine> = [],
}

// A bad line is set aside, so that it can't hold up the lines around it.
pub fn Reports.parse(text: Str, valley: Valley, local_zone: Zone) -> Reports {
  var reports = Reports { readings: List.filled(valley.gauges.size, List<Reading>()) }
  rows.each_row(text, row => {
    reports.add(row, valley, local_zone) catch bad {
      reports.bad_lines.push(misworded_closure(row, valley) else bad)
    }
  })

  // Of two readings with the same time, the higher is kept.
  for edit readings in reports.readings {
    readings.sort_by(reading => (reading.at, -reading.level))
    readings.dedup_by(reading => reading.at)
  }

  reports
}

fn Reports.add(edit self, row: Row, valley: Valley, local_zone: Zone) {
  // A closure counts at once, even if its time is mistyped or a remark follows it.
  if row.fields is [_, name, said, ..] and says_closed(said) {
    road = valley.road_names.find(name) else fail row.refuse("there's no road called '{name}'")
    @closed_roads.add(road)
    return
  }

  // Half of "12.5" is a much lower river.
  if not row.is_finished { fail row.refuse("waiting for the newline that ends it") }

  [time, name, height] =
    row.fields else fail row.refuse("expected 'TIME, GAUGE, METRES' or 'TIME, ROAD, closed'")
  gauge = valley.gauge_names.find(name) else fail row.refuse("there's no gauge called '{name}'")
  at = parse_time(time, local_zone)
    else fail row.refuse("expected a time like '2027-01-07 14:05', not '{time}'")
  level =
    rows.parse_metres(height) else fail row.refuse("expected a height like '2.35', not '{height}'")
  @readings[gauge].push(Reading { at: at.seconds(), level })
}

fn says_closed(field: Str) -> Bool {
  word = field.first_bytes("closed".size)
  if not word.equals_no_case_ascii("closed") { return false }
  next = field[word.size..].chars.first() else return true
  not unicode.is_letter(next) and not unicode.is_digit(next)
}

// A skipped line that names a road and no gauge was probably meant to close it.
fn misworded_closure(row: Row, valley: Valley) -> BadLine? {
  [_, name, _, ..] = row.fields else return none
  if valley.gauge_names.find(name) is not none { return none }
  road = valley.roads[try valley.road_names.find(name)]
  row.refuse("{road.name} is a road, and \"closed\" closes it")
}

// Where a clock change leaves a local time in doubt, the earlier moment is the cautious one.
pub fn parse_time(text: Str, local_zone: Zone) -> Moment? {
  if not text.has(':') { return none }  // A date alone would be taken for midnight.
  match (try zone.parse_iso8601(text)).moment_in(local_zone) {
    :unique(moment) | :ambiguous(moment, _) | :skipped(moment, _) => moment
  }
}
