import zone { Zone }

const map = """
  village Ash
  shelter Hall
  gauge Weir, stale after 30 min, assume 0.1 m/h
  road Ford, from Ash, to Hall, 5 min, under at 3 m, on Weir, delay 0 min
  road Ridge, from Ash, to Hall, 50 min
  """

// Each step is a minute of the day and the lines that arrive then. Returns the minute at which the
// ford goes under, as estimated after each step.
fn closings(steps: [(Int, [Str])]) -> List<Int?> {
  valley = Valley.parse(map)
  var file = "", estimates = List.filled(2, Estimate {}), minutes = List<Int?>()
  for (minute, lines) in steps {
    for line in lines { file.add("1970-01-01 {line}\n") }
    reports = Reports.parse(file, valley, Zone.new_utc())
    estimates = Flood.at(minute * 60, valley, reports, estimates).estimates
    expect estimates[1].dry_until == :unlimited
    minutes.push(match estimates[0].dry_until {
      :impossible => some(0)
      :at(last) => some((last + 1) / 60)
      :unlimited => none
    })
  }

  minutes
}

// A metre an hour, which reaches the ford at 02:00.
const rising: [Str] = ["00:00, Weir, 1", "00:30, Weir, 1.5"]

test "a fresh reading moves a closing either way" {
  expect closings([(30, rising), (60, ["01:00, Weir, 1.75"])]) == [120, 210]
  expect closings([(30, rising), (60, ["01:00, Weir, 2.5"])]) == [120, 75]
  expect closings([(30, rising), (90, ["01:00, Weir, 1.5"])]) == [120, none]
}

test "a reading that arrives stale can bring a closing forward, but can't put it off" {
  expect closings([(30, rising), (91, ["01:00, Weir, 1.5"]), (92, [])]) == [120, 120, 120]
  expect closings([(30, rising), (91, ["01:00, Weir, 2.5"])]) == [120, 75]
}

test "a stale reading that fills a gap behind a fresh one can't put a closing off" {
  gapped: [Str] = ["00:00, Weir, 0", "01:00, Weir, 2"]
  expect closings([(60, gapped), (70, ["00:35, Weir, 2"])]) == [90, 90]
}

test "a steady river is assumed to rise once its gauge goes quiet, until it reports again" {
  steady: [Str] = ["00:00, Weir, 2.5", "00:30, Weir, 2.5"]
  back: [Str] = ["01:30, Weir, 2.5", "01:40, Weir, 2.5"]
  expect closings([(30, steady), (61, []), (100, back)]) == [none, 330, none]
}

test "a low road isn't used until its gauge has a reading, and a stale one doesn't open it" {
  expect closings([(0, []), (61, rising), (62, ["01:00, Weir, 2"])]) == [0, 0, 120]
}

test "a reading dated far ahead doesn't keep a gauge fresh" {
  expect closings([(61, ["00:00, Weir, 2.5", "00:30, Weir, 2.5", "23:00, Weir, 1"])]) == [330]
}

// Returns the ford's closing after the board has seen each of these files, all at this minute.
fn closing_after(minute: Int, files: [[Str]]) -> Deadline {
  valley = Valley.parse(map)
  var estimates = List.filled(2, Estimate {})
  for lines in files {
    file = lines.map(line => "1970-01-01 {line}\n").join("")
    reports = Reports.parse(file, valley, Zone.new_utc())
    estimates = Flood.at(minute * 60, valley, reports, estimates).estimates
  }

  estimates[0].dry_until
}

test "a road is shut while its readings are out of the file, and then goes on as it was" {
  minute = each(60, 61)
  expect closing_after(minute, [rising, []]) == :impossible
  expect closing_after(minute, [rising, [], rising]) == :at(7199)
}

test "a stale reading that comes back with the others still can't put a closing off" {
  expect closing_after(91, [rising, [], ["00:00, Weir, 1", "00:30, Weir, 1.5", "01:00, Weir, 1.5"]])
    == :at(7199)
}

test "other stale readings don't stand in for one that was removed or raised" {
  level: [Str] = ["00:00, Weir, 1", "00:30, Weir, 1.5", "00:40, Weir, 1"]
  later: [Str] = ["00:00, Weir, 1", "00:30, Weir, 1.5", "00:50, Weir, 1"]
  expect closing_after(91, [level, rising, later]) == :at(7199)
  expect closing_after(91, [level, rising, later, level]) == :at(7199)
  expect closing_after(91, [rising, ["00:00, Weir, 1", "00:30, Weir, 2"], rising]) == :at(3599)
}

test "a line that was removed for good doesn't keep the others from coming back" {
  typo: [Str] = ["00:00, Weir, 1", "00:30, Weir, 1.5", "00:40, Weir, 1"]
  expect closing_after(91, [typo, rising, [], rising]) == :at(7199)
}
