import unicode
import ./sample

const map = """
  village Ash
  shelter Hall
  gauge Weir, stale after 45 min, assume 0.2 m/h
  road Ford, from Ash, to Hall, 5 min
  """

fn read(text: Str) -> Reports { Reports.parse(text, Valley.parse(map), Zone.new_utc()) }

test "readings are put in order, and the higher of two at one time is kept" {
  reports = read("""
    1970-01-01 00:02, Weir, 1.5
    1970-01-01T00:01:30Z,weir,1
    1970-01-01 01:02+01:00, Weir, 1.75
    1970-01-01 00:02, Weir, 1.6

    """)
  expect reports.readings == [[Reading { at: 90, level: 1000 }, Reading { at: 120, level: 1750 }]]
  expect reports.bad_lines.is_empty()
}

test "a closure counts whatever its time, with or without a newline" {
  time = each("2027-01-07 14:05", "9999-01-01 00:00", "just now", "")
  expect read("{time}, ford, {each("closed", "CLOSED\n", "closed, tree down")}").closed_roads.has(0)
}

test "a closure closes a shelter, and a road of the same name, but no other place" {
  expect read("now, hall, Closed - power cut").closed_shelters == Set.of([1])
  expect read("now, Hall, closed").closed_roads.is_empty()
  expect read("now, {each("Ash", "Ford")}, closed").closed_shelters.is_empty()

  valley = Valley.parse(map.replace("Ford", "Hall"))
  both = Reports.parse("now, Hall, closed", valley, Zone.new_utc())
  expect both.closed_roads.has(0) and both.closed_shelters.has(1) and both.bad_lines.is_empty()
}

test "a shelter's closure is warned of if it's misworded, or runs on to another line" {
  expect read("now, hall, shut\n").bad_lines
    == [BadLine { line_number: 1, reason: `Hall is a shelter, and "closed" closes it` }]
  expect read("# night shift1970-01-01 00:05, Hall, closed\n").bad_lines == [run_together]
}

type RoadNumber = Int where 0 <= it < 4

test "nobody is sent down a road that's called closed, whatever follows the word" (
  road: RoadNumber,
  capitals: [Bool; 6],
  next: Char,
  remark: Text,
) {
  var word = ""
  for index, letter in "closed".bytes {
    word.push(if capitals[index] { letter.upper_ascii() } else { letter })
  }

  gap = if unicode.is_letter(next) { " " } else { "" }
  line = "now, {Valley.parse(sample.map).roads[road].name}, {word}{gap}{next}{remark}"
  board = sample.board_at(30, sample.rising + line + each("", "\n"))
  expect board.road_marks[road] is :reported
  for village in board.villages_by_urgency(30 * 60) {
    expect board.route_at(30 * 60, village).all(leg => leg.road != road)
  }
}

test "only a letter straight after closed makes it another word" {
  for code in 0..128 {
    next = Char(u8(code))
    is_same_word = next is 'a'..='z' | 'A'..='Z'
    expect read("now, Ford, closed{next}").closed_roads.has(0) == not is_same_word
  }

  expect read("now, Ford, closed{each("—tree", "…", "\u{a0}now", "🌳", "٣")}").closed_roads.has(0)
  expect read("now, Ford, {each("closedé", "closed路", "closeé")}").closed_roads.is_empty()
}

test "whatever else is said of a road, the warning says how to close it" (said: Text) {
  start = each("", "shut", "closedx", "shut, closed", "2.35")
  field = (start + said.replace("\n", " ")).trim()
  spaced = field.replace("\u{a0}", " ").trim()
  if start.is_empty() and spaced.lower_ascii().starts_with("closed") { return }
  line = "1970-01-01 00:01, ford, {field}"
  reports = read(line + each("", "\n"))
  expect reports.closed_roads.is_empty() and reports.readings[0].is_empty()
  misworded = BadLine { line_number: 1, reason: `Ford is a road, and "closed" closes it` }
  split = Line.of(Sheet(line), 0) else panic("it isn't blank")
  holds_a_report = has_run_together(split, Valley.parse(map), Zone.new_utc())
  expect reports.bad_lines == [if holds_a_report { run_together } else { misworded }]
}

test "a reading waits until its line is finished" {
  reports = read("1970-01-01 00:02, Weir, 1")
  expect reports.readings[0].is_empty()
  expect reports.bad_lines
    == [BadLine { line_number: 1, reason: "waiting for the newline that ends it" }]
}

test "bad lines are listed, and the others still count" {
  reports = read("""
    1970-01-01 00:01, Weir, 2,35
    1970-01-01 00:01, Wier, 2.35
    1970-01-01, Weir, 2.35
    1970-01-01 00:01, Weir, high
    1970-01-01 00:01, Fjord, closed
    1970-01-01 00:01, Weir, 2.35

    """)
  expect reports.readings == [[Reading { at: 60, level: 2350 }]] and reports.closed_roads.is_empty()
  expect reports.bad_lines.map(bad => "{bad.line_number}: {bad.reason}") == [
    "1: expected 'TIME, GAUGE, METRES' or 'TIME, ROAD, closed'",
    "2: there's no gauge called 'Wier'",
    "3: expected a time like '2027-01-07 14:05', not '1970-01-01'",
    "4: expected a height like '2.35', not 'high'",
    "5: there's no road called 'Fjord'",
  ]
}

fn london_zone() -> Zone {
  zone.parse_posix("GMT0BST,M3.5.0/1,M10.5.0") else panic("that's a zone")
}

test "a time with no offset is local, and the earlier one when the clocks go back" {
  london = london_zone()
  expect parse_time("2027-07-01 12:00", london) == parse_time("2027-07-01 11:00Z", london)
  expect parse_time("2027-10-31 01:30", london) == parse_time("2027-10-31 00:30Z", london)
  expect parse_time("2027-10-31 01:30", london) is not none
}

fn read_in_london(text: Str) -> List<Reading> {
  Reports.parse(text, Valley.parse(map), london_zone()).readings[0]
}

fn utc_seconds(time: Str) -> Int {
  (parse_time(time, Zone.new_utc()) else panic("that's a time")).seconds()
}

test "a surge just after the clocks go back is the newest reading" {
  readings = read_in_london("""
    2027-10-31 01:30, Weir, 1
    2027-10-31 01:45, Weir, 1
    2027-10-31 01:00, Weir, 3.2

    """)
  expect readings.last() == Reading { at: utc_seconds("2027-10-31 01:00"), level: 3200 }
}

test "a surge from a gauge whose clock hasn't gone forward is the newest reading" {
  readings = read_in_london("2027-03-28 00:45, Weir, 1\n2027-03-28 01:00, Weir, 3.2\n")
  expect readings.last() == Reading { at: utc_seconds("2027-03-28 01:00"), level: 3200 }
}

test "a low reading that's out of order in that hour doesn't come back as a fresh one" {
  readings = read_in_london("2027-10-31 01:45, Weir, 2\n2027-10-31 01:30, Weir, {each(1, 2)}\n")
  expect readings.last() == Reading { at: utc_seconds("2027-10-31 00:45"), level: 2000 }
}

type Gap = Int where 1 <= it < 60
type Change = Int where -3 <= it <= 3
type Sent = List<(Gap, Change)> where it.size <= 8

// The lines are in the order in which they were taken, less than an hour apart.
test "a clock change never hides higher water, or makes a reading seem fresher" (sent: Sent) {
  is_rising = each(true, false)
  var text = "", taken = List<Reading>()
  var reading = Reading { at: utc_seconds("2027-10-31 00:00"), level: 0 }
  for (gap, change) in sent {
    reading.at += gap * 60
    reading.level += 1000 * if is_rising { change.abs() + 1 } else { change }
    taken.push(reading)
    time = london_zone().format("%Y-%m-%d %H:%M", Moment.from_seconds(reading.at))
    text.add("{time}, Weir, {reading.level / 1000}\n")

    readings = read_in_london(text)
    expect readings[readings.size - 1].level >= reading.level
    expect readings.all(kept => taken.any(real => real.level == kept.level and real.at >= kept.at))
    expect not is_rising or readings == taken
  }
}

type Minute = Int where 0 <= it < 6

data DrawnReading {
  is_on_lock: Bool,
  minute: Minute,
  level: Millimetres,
  has_offset: Bool,
  after: Filler,
}

type DrawnReadings = List<DrawnReading> where it.size <= 12

table Filler | text: Str {
  newline    | "\n"
  windows    | " \r\n"
  blank      | "\n\n"
  comment    | "\n # 1970-01-01 00:00, Weir, 9\n"
  bad_line   | "\n1970-01-01 00:00, Weir, 9 m\n"
}

test "each reading reaches its own gauge, whatever is around it" (drawn: DrawnReadings) {
  var text = ""
  for line in drawn {
    time = if line.has_offset { "02:0{line.minute}+02:00" } else { "00:0{line.minute}" }
    size = line.level.abs()
    height = "{if line.level < 0 { "-" } else { "" }}{size / 1000}.{(size % 1000).zero_pad(3)}"
    text.add(
      "1970-01-01 {time}, {if line.is_on_lock { "LOCK" } else { "weir" }}, {height}{line.after.text}"
    )
  }

  valley = Valley.parse(map + "\ngauge Lock, stale after 5 min, assume 0 m/h")
  reports = Reports.parse(text, valley, Zone.new_utc())
  expect reports.bad_lines.size == drawn.count(line => line.after is :bad_line)
  for gauge, is_on_lock in [false, true] {
    var expected = List<Reading>()
    for minute in 0..6 {
      lines = drawn.filter(line => line.is_on_lock == is_on_lock and line.minute == minute)
      level = lines.map(line => line.level).max() else continue
      expected.push(Reading { at: minute * 60, level })
    }

    expect reports.readings[gauge] == expected
  }
}

test "a reading's year has four digits, which keeps the forecast's products in range" {
  year = each("-0001", "10000", "+10000", "+017000", "-017000")
  expect read("{year}-01-01 00:00, Weir, 1\n").bad_lines.size == 1
}

// Each of these means 00:05.
table Spelling | time: Str {
  plain        | "1970-01-01 00:05"
  with_seconds | "1970-01-01T00:05:00.000Z"
  with_offset  | "1970-01-01 01:05 +01:00"
  with_zone    | "1970-01-01T01:05+01:00[Europe/Paris]"
  basic        | "19700101T0105+01:00"
  by_week      | "1970-W01-4 00:05"
  longest      | "1970-01-01T01:05:00.000000000 +01:00[Europe/Paris]"
}

data Appended { time: Spelling, has_spaces: Bool, is_closure: Bool }

fn Appended.line(self) -> Text {
  fields: [Str] = if @is_closure { ["FORD", "closed"] } else { ["weir", "2.6"] }
  comma = if @has_spaces { " , " } else { "," }
  "{@time.time}{comma}{fields.join(comma)}"
}

fn Appended.is_in(self, reports: Reports) -> Bool {
  if @is_closure { return reports.closed_roads.has(0) }
  reports.readings[0].has(Reading { at: 300, level: 2600 })
}

const run_together = BadLine { line_number: 1, reason: "two lines seem to have run together" }

type Starts = List<Start> where it.size <= 3

table Start | text: Str {
  comment   | "# night shift"
  hash      | "#"
  indent    | " \t"
  comma     | ","
  closure   | "1970-01-01 00:01, Ford, closed"
  remark    | " - tree down, both lanes"
  reading   | "1970-01-01 00:02, Weir, 2.02"
  half_time | "1970-01-0"
  accent    | "é"
}

test "whatever a report runs on to, it has one warning, unless it's indented or commented out" (
  starts: Starts,
  more: Text,
  report: Appended,
) {
  start = starts.map(part => part.text).join("") + each("", more).replace("\n", " ")
  reports = read(start + report.line() + each("\n", "\r\n", "\n# more\n"))
  if start.trim_prefix("\u{feff}").chars
      .all(c => c is '#' | ' ' | '\u{a0}' | '\t' | '\r' | '\x0c') {
    expect reports.bad_lines.is_empty() and report.is_in(reports) == not start.has('#')
  } else {
    expect reports.bad_lines == [run_together] and reports.readings[0].is_empty()
  }
}

test "a line hasn't run together without a time, a name from the map and both commas" {
  start = each("# ", "# see ", "1970-01-01 00:01, Ford, closed until ")
  rest = each(
    "1970-01-01 00:05, Fjord, closed",
    "1970-01-01 00:05, Ash, closed",
    "1970-01-01 00:05, Ford",
    "1970-01-01 00:05 Ford, closed",
    "1970-01-01 00:05 or so, Ford, closed",
    "1970-01-01, Ford, closed",
    "1970-13-01 00:05, Ford, closed",
    "00:05, Ford, closed",
  )

  expect read(start + rest + each("", "\n")).bad_lines.is_empty()
}

test "a report is found at the end of a very long line" {
  start = each("1", "1970 ", "1970-01-01 00:05[", "1970-01-01 00:05,").repeat(50_000)
  expect read("{start}1970-01-01 00:05, Ford, x\n").bad_lines == [run_together]
}

test "a no-break space may indent a report, or come before the word" {
  reports = read("\u{a0}1970-01-01 00:05,weir,2.6\n1970-01-01 00:01, ford, \u{a0}closed")
  expect reports.readings == [[Reading { at: 300, level: 2600 }]]
  expect reports.closed_roads.has(0) and reports.bad_lines.is_empty()
}

test "a no-break space may indent a comment in the reports, though not on the map" {
  comment = "\u{a0}# now, Ford, closed\n"
  expect read(comment).closed_roads.is_empty() and read(comment).bad_lines.is_empty()
  expect Valley.parse(comment + map) fails BadLine { line_number: 1, .. }
}

const spaced_map = """
  village Ash
  shelter Old Town Hall
  gauge Top Weir, stale after 45 min, assume 0.2 m/h
  road Mill Lane, from Ash, to Old Town Hall, 5 min
  """

table Piece | text: Str {
  closure   | "1970-01-01 00:01 , mill lane , closed "
  second    | ", Old Town Hall ,  Closed for now"
  reading   | "1970-01-01 01:02 +01:00 , Top Weir , 2.02 "
  misworded | "now, Old Town Hall, shut"
  bad_road  | "now, Mill Road , closed"
  bad_gauge | "1970-01-01 00:03, Low Weir , 2"
  bad_time  | "just now , Top Weir, 2"
  bad_level | "1970-01-01 00:03, Top Weir, 2 m "
  comment   | "# "
  indent    | " \t "
}

type Pieces = List<Piece> where it.size <= 3
type Lines = List<Pieces> where it.size <= 4

// The pattern says which spaces become no-break ones, and repeats.
fn with_no_breaks(text: Str, pattern: [Bool]) -> Text {
  var changed = ""
  for index, part in text.split(' ').list() {
    if index > 0 {
      changed.add(if pattern[index % pattern.size] { "\u{a0}" } else { " " })
    }

    changed.add(part)
  }

  changed
}

test "a file says the same whichever of its spaces are no-break ones, and whichever of the map's" (
  lines: Lines,
  in_file: [Bool; 7],
  in_names: [Bool; 2],
) {
  text = lines.map(pieces => pieces.map(piece => piece.text).join("") + "\n").join("")
  expected = Reports.parse(text, Valley.parse(spaced_map), Zone.new_utc())

  var pasted_map = Text(spaced_map)
  for name in ["Old Town Hall", "Top Weir", "Mill Lane"] {
    pasted_map = pasted_map.replace(name, with_no_breaks(name, in_names))
  }

  pasted = with_no_breaks(text, each(in_file, [true; 7]))
  reports = Reports.parse(pasted, Valley.parse(pasted_map), Zone.new_utc())
  expect reports.readings == expected.readings
    and reports.closed_roads == expected.closed_roads
    and reports.closed_shelters == expected.closed_shelters

  // A warning spells a shelter's name as the map does.
  hall = with_no_breaks("Old Town Hall", in_names)
  expect reports.bad_lines == expected.bad_lines.map(bad => BadLine {
    ..bad,
    reason: bad.reason.replace("Old Town Hall is", "{hall} is"),
  })
}

test "names that differ only in their kind of space are each still found" {
  var names: List<Str> = ["A B C", "A\u{a0}B C", "A B\u{a0}C"]
  names.rotate_left(each(0..3))
  valley = Valley.parse(map + names.map(name => "\nroad {name}, from Ash, to Hall, 5 min").join(""))
  for typed in names + ["A\u{a0}B\u{a0}C"] {
    closed = Reports.parse("now,\u{a0}{typed},\u{a0}closed", valley, Zone.new_utc()).closed_roads
    meant = if names.has(typed) { typed } else { "A B C" }
    expect closed.map(road => valley.roads[road].name) == [meant]
  }
}
