// Readings that make a rising river look level, as the screen shows them.
import ./drill { Drill }
import ./sample { slow_to_gather }

// Each reading is a time of day and a height on G.
fn start(readings: [(Str, Str)], map: Str = slow_to_gather) -> Drill {
  file = readings.map(((time, height)) => "2027-01-07 {time}, G, {height}\n").join("")
  Drill.new(map, file, "2027-01-07 14:05")
}

const all_open: List<Text> = ["Ash open Hall", "Elm open Hall", "Oak open Hall", "Yew open Hall"]

test "a repeated reading doesn't end the countdowns" {
  var drill = start([("13:30", "1.80"), ("14:00", "2.00")])
  expect drill.shows("Elm 0:39:59")
  drill.report("2027-01-07 14:01, G, 2.00")
  drill.report("2027-01-07 14:02, G, 2.00")
  expect drill.village_rows() == [
    "Elm 0:48:59 15:38 Lane Hall",
    "Ash 0:56:59 15:11 Ford Hall",
    "Yew 1:28:59 15:33 Lane Hall",
    "Oak open Hall",
  ]
  expect drill.warnings().is_empty()
}

test "readings show a level river only if they're far enough apart" {
  (limit, too_close, far_enough) = each((30, "13:51", "13:50"), (10, "13:56", "13:55"))
  map = slow_to_gather.replace("stale after 30", "stale after {limit}")
  expect start([(too_close, "2.00"), ("14:00", "2.00")], map).village_rows() == [
    "Ash 2:04:59 16:19 Ford Hall",
    "Elm 2:24:59 17:14 Lane Hall",
    "Yew 3:04:59 17:09 Lane Hall",
    "Oak open Hall",
  ]
  expect start([(far_enough, "2.00"), ("14:00", "2.00")], map).village_rows() == all_open
}
