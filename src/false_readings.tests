// Readings that make a rising river look level, as the screen shows them.
import ./drill { Drill, afternoon_drill }
import ./rows { metres }
import ./sample { slow_to_gather }

// Each reading is a time of day and a height on G.
fn start(readings: [(Str, Str)], map: Str = slow_to_gather) -> Drill {
  file = readings.map(((time, height)) => "2027-01-07 {time}, G, {height}\n").join("")
  afternoon_drill(map, file)
}

const all_open: List<Text> = ["Ash open Hall", "Elm open Hall", "Oak open Hall", "Yew open Hall"]

test "a repeated reading doesn't end the countdowns" {
  var drill = start([("13:30", "1.80"), ("14:00", "2.00")])
  expect drill.shows("Elm 0:39:59")
  drill.report("2027-01-07 14:01, G, 2.00")
  drill.report("2027-01-07 14:02, G, 2.00")
  expect drill.village_rows() == [
    "Elm 0:48:59 15:38 Lane Hall",
    "Ash 0:56:59 15:11 Ford Hall",
    "Yew 1:28:59 15:33 Lane Hall",
    "Oak open Hall",
  ]
  expect drill.warnings().is_empty()
}

test "readings show a level river only if they're far enough apart" {
  (limit, too_close, far_enough) = each((30, "13:51", "13:50"), (10, "13:56", "13:55"))
  map = slow_to_gather.replace("stale after 30", "stale after {limit}")
  expect start([(too_close, "2.00"), ("14:00", "2.00")], map).village_rows() == [
    "Ash 2:04:59 16:19 Ford Hall",
    "Elm 2:24:59 17:14 Lane Hall",
    "Yew 3:04:59 17:09 Lane Hall",
    "Oak open Hall",
  ]
  expect start([(far_enough, "2.00"), ("14:00", "2.00")], map).village_rows() == all_open
}

test "a false low reading counts, and is warned of until it's corrected" {
  (typed, shown) = each((".29", "0.29"), ("-9999", "-9999.00"))
  var drill = start([("13:45", "1.90"), ("14:00", "2.00")])
  drill.report("2027-01-07 14:05, G, {typed}")
  warning = "G fell from 2.00 m to {shown} m at 14:05. Check both readings."
  expect drill.village_rows() == all_open and drill.warnings() == [warning]
  expect drill.shows("1 WARNING: {warning}")

  drill.rewrite(drill.file.replace(typed, "2.9"))
  expect drill.village_rows() == ["Elm CUT OFF", "Ash CUT OFF", "Yew CUT OFF", "Oak open Hall"]
  expect drill.warnings().is_empty()
}

fn level_after(first: Str) -> Drill {
  level = ["13:15", "13:30", "13:40", "13:50", "14:00"].map(time => (time, "2.00"))
  start([("13:00", first)] + level)
}

test "a fall of a metre is warned of while it's among the last five readings" {
  var drill = level_after("3.00")
  expect drill.warnings() == ["G fell from 3.00 m to 2.00 m at 13:15. Check both readings."]
  drill.report("2027-01-07 14:05, G, 2.00")
  expect drill.warnings().is_empty()

  drill = level_after(each("2.99", "2.999"))
  expect drill.warnings().is_empty()
}

type Step = Int where -999 <= it <= 999
type Steps = List<Step> where it.size <= 7
type Drop = Int where 1000 <= it <= 9_000_000

// The river moves by less than a metre a minute, apart from the one drop at 14:05.
test "whatever is around a drop, it's warned of from its time until five more readings have come" (
  before: Steps,
  drop: Drop,
  after: Steps,
) {
  var levels: List<Int> = [2000]
  for change in before.map(step => Int(step)) + [-drop] + after.map(step => Int(step)) {
    levels.push(levels[levels.size - 1] + change)
  }

  var lines = List<Text>()
  for index, level in levels {
    minute = 14 * 60 + 4 - before.size + index
    lines.push("2027-01-07 {minute / 60}:{(minute % 60).zero_pad(2)}, G, {metres(level)}\n")
  }

  if each(true, false) { lines.reverse() }
  (from, to) = (metres(levels[before.size]), metres(levels[before.size + 1]))
  warning = "G fell from {from} m to {to} m at 14:05. Check both readings."
  var drill = Drill.new(slow_to_gather, lines.join(""), "2027-01-07 14:04")
  for minutes_since in -1..7 {
    is_due = 0 <= min(minutes_since, after.size) < 5
    expect drill.warnings() == if is_due { [warning] } else { [] }
    drill.wait(60)
  }
}

test "only the latest fall is given, before the gauge's other warnings" {
  var drill = start([])
  drill.make_real()
  drill.rewrite(start([("13:00", "4"), ("13:10", "2"), ("13:20", "1"), ("14:30", "-5")]).file)
  expect drill.warnings() == [
    "G fell from 2.00 m to 1.00 m at 13:20. Check both readings.",
    "G's roads aren't used until it has a fresh reading.",
    "G has a reading dated ahead (14:30), which isn't used yet.",
  ]
}
