// Reads the file in which gauge readings and closures arrive.
import unicode
import zone { Zone }
import ./report_line { Field, Line, plain }
import ./rows { BadLine, Millimetres, Sheet, begins_comment }
import ./valley { Valley }

pub data Reading { at: Int, level: Millimetres }

// Oldest first, and with no time in it twice.
pub spec fn is_in_order(readings: [Reading]) -> Bool {
  every j in 0..readings.size {
    every i in 0..j { readings[i].at < readings[j].at }
  }
}

// `readings` has a list for each gauge.
pub type Reports {
  pub readonly readings: List<List<Reading>>,
  pub readonly closed_roads: Set<Size>,
  pub readonly closed_shelters: Set<Size>,
  pub readonly bad_lines: List<BadLine>,
}
  claim every gauge in 0..@readings.size { is_in_order(@readings[gauge]) }

pub spec fn Reports.has_closures_of(self, text: Str, valley: Valley) -> Bool {
  opaque  // Callers only pass this on, and looking inside it slows their proofs down.

  lines = text.trim_prefix("\u{feff}").lines()
  (every road: Size {
    @closed_roads.has(road) == any line in lines { closes_road(fields_of(line), valley, road) }
  })
    and every place: Size {
      @closed_shelters.has(place)
        == any line in lines { closes_shelter(fields_of(line), valley, place) }
    }
}

spec fn fields_of(line: Str) -> [[u8]] { unless_comment(line.parts(',').map(part => part.trim())) }

// A comment has no fields.
spec fn unless_comment(fields: [[u8]]) -> [[u8]] {
  if fields.first() is some(first) and plain(first).starts_with("#") { [] } else { fields }
}

spec fn closes_road(fields: [[u8]], valley: Valley, road: Size) -> Bool {
  is_closure(fields, valley) and any index, field in fields {
    is_called_closed(fields, index) and road_named(field, valley) == road
  }
}

spec fn closes_shelter(fields: [[u8]], valley: Valley, place: Size) -> Bool {
  is_closure(fields, valley) and any index, field in fields {
    is_called_closed(fields, index) and shelter_named(field, valley) == place
  }
}

// README.md's rule: the second field names a road or a shelter, and the third begins with the word
// "closed".
spec fn is_closure(fields: [[u8]], valley: Valley) -> Bool {
  is_called_closed(fields, 1)
    and (road_named(fields[1], valley) is not none or shelter_named(fields[1], valley) is not none)
}

// This is the second field, or a whole field of the remark, and the next begins with the word.
spec fn is_called_closed(fields: [[u8]], index: Int) -> Bool {
  (index == 1 or index >= 3)
    and index + 1 < fields.size
    and begins_with_closed(plain(fields[index + 1]))
}

spec fn road_named(field: [u8], valley: Valley) -> Size? {
  valley.road_names.find_reported(try field.utf8())
}

spec fn shelter_named(field: [u8], valley: Valley) -> Size? {
  place = try valley.place_names.find_reported(try field.utf8())
  if valley.places.get(place)?.kind is some(:shelter) { place } else { none }
}

spec fn begins_with_closed(field: [u8]) -> Bool {
  if not field.starts_with_no_case_ascii("closed") { return false }
  code = utf8_chars(field[6..]).first() else return true
  not (0 <= code <= 0x10ffff and Char.of(u32(code)) is some(next) and unicode.is_letter(next))
}

// What one line says. If a clock change leaves a reading's time in doubt, the reading has the
// earlier moment, and `or_at` is the later one.
type Report =
  | closure(roads: Set<Size>, shelters: Set<Size>)
  | reading(gauge: Size, Reading, or_at: Int?)
  | comment
  | unusable(reason: Text)

spec fn Report.is_closure_of(self, fields: [[u8]], valley: Valley) -> Bool {
  :closure(roads, shelters) = self else return false
  (every road: Size { roads.has(road) == closes_road(fields, valley, road) })
    and every place: Size { shelters.has(place) == closes_shelter(fields, valley, place) }
}

// A bad line is set aside, so that it can't hold up the lines around it.
pub fn Reports.parse(text: Str, valley: Valley, local_zone: Zone) -> Reports {
  claim result.readings.size == valley.gauges.size

  // **A line that calls a road or a shelter closed closes it,** wherever on the line it's named,
  // and whatever else is in the file. Nothing else does.
  claim result.has_closures_of(text, valley)

  sheet = Sheet(text)
  var readings = List.filled(valley.gauges.size, List<Reading>())
  var closed_roads = Set<Size>(), closed_shelters = Set<Size>(), bad_lines = List<BadLine>()
  for index in 0..sheet.lines.size {
    invariant every road: Size {
      closed_roads.has(road)
        == any i in 0..index { closes_road(fields_of(sheet.lines[i]), valley, road) }
    }

    invariant every place: Size {
      closed_shelters.has(place)
        == any i in 0..index { closes_shelter(fields_of(sheet.lines[i]), valley, place) }
    }

    line = Line.of(sheet, index) else continue
    report = read_report(line, valley, local_zone)
    prove fields_of(sheet.lines[index]) == unless_comment(line.as_typed())
    if warning_for(line, report, valley, local_zone) is some(reason) {
      bad_lines.push(BadLine { line_number: index + 1, reason })
    }

    match report {
      :closure(roads, shelters) => {
        closed_roads.add_all(roads)
        closed_shelters.add_all(shelters)
      }
      :reading(gauge, reading, or_at) => {
        at = cautious_time(reading, or_at, readings[gauge])
        readings[gauge].push(Reading { ..reading, at })
      }
      :comment | :unusable(_) => {}
    }
  }

  for edit of_gauge in readings { put_in_order(edit of_gauge) }

  Reports { readings, closed_roads, closed_shelters, bad_lines }
}

// The earlier moment can't make a reading seem fresh, but it mustn't hide a rise behind a lower
// reading from a line above.
fn cautious_time(reading: Reading, or_at: Int?, above: [Reading]) -> Int {
  later = or_at else return reading.at
  between = above.filter(other => reading.at < other.at < later)
  newest = between.max_by(other => (other.at, other.level)) else return reading.at
  if newest.level < reading.level { later } else { reading.at }
}

// Of two readings with the same time, the higher is kept.
fn put_in_order(edit readings: List<Reading>) {
  claim is_in_order(readings)
  claim every kept in readings { (old readings).has(kept) }
  claim every given in old readings {
    any kept in readings { kept.at == given.at and kept.level >= given.level }
  }

  readings.sort_by(reading => (reading.at, -reading.level))
  readings.dedup_by(reading => reading.at)
}

fn read_report(line: Line, valley: Valley, local_zone: Zone) -> Report {
  spec fields = unless_comment(line.as_typed())
  claim if is_closure(fields, valley) {
    result.is_closure_of(fields, valley)
  } else {
    result is not :closure(_, _)
  }

  if begins_comment(line.fields[0].text()) { return :comment }

  // A closure counts at once, even if its time is mistyped or a remark follows it.
  if line.fields is [_, name, said, ..] and says_closed(said) {
    (road, shelter) = (valley.road_names.find_reported(name.typed), find_shelter(name, valley))
    if road is none and shelter is none {
      return :unusable("there's no road called '{name.text()}'")
    }

    return read_closure(line, valley)
  }

  read_reading(line, valley, local_zone)
}

fn read_reading(line: Line, valley: Valley, local_zone: Zone) -> Report {
  claim result is not :closure(_, _)

  // Half of "12.5" is a much lower river.
  if not line.is_finished { return :unusable("waiting for the newline that ends it") }

  [time, name, height] =
    line.fields else return :unusable("expected 'TIME, GAUGE, METRES' or 'TIME, ROAD, closed'")
  gauge = valley.gauge_names.find_reported(name.typed)
    else return :unusable("there's no gauge called '{name.text()}'")
  (at, or_at) = parse_moments(time.text(), local_zone)
    else return :unusable("expected a time like '2027-01-07 14:05', not '{time.text()}'")
  level = rows.parse_metres(height.text())
    else return :unusable("expected a height like '2.35', not '{height.text()}'")
  :reading(gauge, Reading { at: at.seconds(), level }, or_at?.seconds())
}

fn read_closure(line: Line, valley: Valley) -> Report {
  spec typed = line.as_typed()
  proved require is_closure(typed, valley)

  claim result.is_closure_of(typed, valley)

  fields = line.fields
  var roads = Set<Size>(), shelters = Set<Size>()
  for index in 1..fields.size - 1 {
    invariant every road: Size {
      roads.has(road) == any i in 1..index {
        is_called_closed(typed, i) and road_named(typed[i], valley) == road
      }
    }

    invariant every place: Size {
      shelters.has(place) == any i in 1..index {
        is_called_closed(typed, i) and shelter_named(typed[i], valley) == place
      }
    }

    // The remark begins partway through the third field, so that's never a name.
    if index == 2 or not says_closed(fields[index + 1]) { continue }
    if valley.road_names.find_reported(fields[index].typed) is some(road) { roads.add(road) }
    if find_shelter(fields[index], valley) is some(shelter) { shelters.add(shelter) }
  }

  :closure(roads, shelters)
}

fn find_shelter(name: Field, valley: Valley) -> Size? {
  place = try valley.place_names.find_reported(name.typed)
  if valley.places[place].kind is :shelter { place } else { none }
}

fn says_closed(field: Field) -> Bool {
  claim result == begins_with_closed(plain(field.typed))

  said = field.text()
  word = said.first_bytes("closed".size)
  if not word.equals_no_case_ascii("closed") { return false }
  next = said[word.size..].chars.first() else return true
  not unicode.is_letter(next)
}

// A line has one warning at most, which is the first of these that applies.
fn warning_for(line: Line, report: Report, valley: Valley, local_zone: Zone) -> Text? {
  if report is :reading(_, _, _) { return none }  // It has no room for another report.
  if has_run_together(line, valley, local_zone) { return "two lines seem to have run together" }

  :unusable(reason) = report else return none
  misworded_closure(line, valley) else reason
}

// A skipped line that names a road or a shelter, and no gauge, was probably meant to close it.
fn misworded_closure(line: Line, valley: Valley) -> Text? {
  [_, name, _, ..] = line.fields else return none
  if valley.gauge_names.find_reported(name.typed) is not none { return none }
  if valley.road_names.find_reported(name.typed) is some(road) {
    return "{valley.roads[road].name} is a road, and \"closed\" closes it"
  }

  shelter = valley.places[try find_shelter(name, valley)]
  "{shelter.name} is a shelter, and \"closed\" closes it"
}

// These may come before a report that's only indented or commented out.
const margin = ascii_set("# \t\r\x0c")

// Whether "TIME, NAME," comes after the line's start, as when a report is appended to a line that
// has no newline.
fn has_run_together(line: Line, valley: Valley, local_zone: Zone) -> Bool {
  fields = line.fields
  for index in 0..fields.size - 2 {
    name = fields[index + 1]
    is_known = valley.road_names.find_reported(name.typed) is not none
      or valley.gauge_names.find_reported(name.typed) is not none
      or find_shelter(name, valley) is not none
    if not is_known { continue }
    before = fields[index].text()
    start = find_time_at_end(before.trim_start_chars(margin), local_zone) else continue
    if index > 0 or start > 0 { return true }
  }

  false
}

// No date and time is this long, apart from any tags such as "[Europe/Paris]".
const max_time_size = 40

// Returns where the longest date and time that ends the text begins.
fn find_time_at_end(text: Str, local_zone: Zone) -> Size? {
  for start, byte in text.bytes {
    if not byte.is_digit() { continue }
    rest = text[start..]

    // The parser scans all that it's given, which would freeze the screen on a very long line.
    if rest.size > max_time_size and not rest.first_bytes(max_time_size).has('[') { continue }
    if parse_moments(rest, local_zone) is not none { return start }
  }

  none
}

// Where a clock change leaves a local time in doubt, this is the earlier moment.
pub fn parse_time(text: Str, local_zone: Zone) -> Moment? { parse_moments(text, local_zone)?.0 }

// Returns the earlier moment that the text may mean, and the later one if there are two.
fn parse_moments(text: Str, local_zone: Zone) -> (Moment, Moment?)? {
  if not text.has(':') { return none }  // A date alone would be taken for midnight.
  match (try zone.parse_iso8601(text)).moment_in(local_zone) {
    :unique(moment) => (moment, none)
    :ambiguous(earlier, later) | :skipped(earlier, later) => (earlier, some(later))
  }
}
