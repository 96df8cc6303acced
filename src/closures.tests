// What a report line closes, as the screen shows it.
import ./drill { Drill, afternoon_drill }
import ./sample {
  afternoon, example_map, example_reports, slow_to_gather, two_shelters, two_villages,
}

fn after_report(line: Str, map: Str = slow_to_gather) -> Drill {
  var drill = afternoon_drill(map)
  drill.report(line)
  drill
}

const only_oak_open: List<Text> = ["Ash CUT OFF", "Elm CUT OFF", "Yew CUT OFF", "Oak open Hall"]

test "a closure's remark can close other roads and shelters" {
  var drill =
    after_report("2027-01-07 14:05, Ford, closed, lane, Closed - tree down, School, closed")
  expect drill.village_rows() == only_oak_open and drill.warnings().is_empty()
  expect drill.shelters()[1].starts_with("School REPORTED CLOSED")
}

test "a remark closes nothing without a whole name, followed by the word" {
  drill =
    after_report("2027-01-07 14:05, Ford, closed, Lane, not closed, use Hill, closed to lorries")
  expect drill.app.reports.closed_roads == Set.of([0]) and drill.shows("Elm 0:39:59")
}

test "a comment or a skipped line closes nothing" {
  (start, warning_count) = each(
    ("# 2027-01-07 14:05, Ford, closed", 0),
    ("2027-01-07 14:05, Ford, shut", 1),
    ("2027-01-07 14:05, Fjord, closed", 1),
    ("2027-01-07 14:05, G, 2.05", 1),
  )

  var drill = after_report("{start}, Lane, closed, Hall, closed")
  expect drill.village_rows() == after_report("").village_rows()
  expect drill.warnings().size == warning_count
}

test "a name in place of the time, or one that holds the first word, isn't in the remark" {
  map = slow_to_gather.replace("road Lane", "road Closed Lane")
  expect after_report("Hill, Closed Lane, closed", map).app.reports.closed_roads == Set.of([1])
  expect after_report("now, Ford, Closed Lane, closed", map).app.reports.closed_roads == Set.of([0])
}

test "a line closes both things that share a name, and a key marks only one" {
  var drill = afternoon_drill(two_villages.replace("Ford", "S"))
  drill.report("now, s, closed")
  drill.press("su")
  expect drill.shows("S is closed by a line in the reports file.")
  expect drill.shelters() == ["S REPORTED CLOSED no limit 0 0"]

  drill.rewrite(afternoon)
  drill.press("u")
  expect drill.village_rows() == ["Ash CUT OFF", "Elm open S"]
}

test "u doesn't reopen a road that's reported closed" {
  drill = Drill.new(sample.map, sample.rising + "00:20, Ford, closed", "1970-01-01 00:30")
  expect drill.after("ru").rows()[23] == "Ford is closed by a line in the reports file."
}

test "a route passes through a shelter that's reported closed, and ends at another" {
  var drill = afternoon_drill(sample.two_shelters)
  drill.report("2027-01-07 14:05, Hall, closed")
  expect drill.shows("Elm 0:19:59 14:24 Bridge School") and drill.shows("Ford Hall 10 min")
}

// The line is the 18th in the reports file.
fn example_with(line: Str) -> Drill {
  var drill = Drill.new(example_map, example_reports, "2027-01-07 14:00")
  drill.report("2027-01-07 14:00, {line}")
  drill
}

test "a closure counts when a remark follows it with no comma" {
  said = each("closed - tree down", "Closed.", "CLOSED (tree down, both lanes)")
  var drill = example_with("Mill Lane, {said}")
  expect drill.shows("Ashby CUT OFF") and drill.shows("Sallow CUT OFF") and drill.shows("3 cut off")
  drill.press("r")
  expect drill.rows().any(row => row.starts_with("Mill Lane") and row.contains("REPORTED CLOSED"))
  expect not drill.shows("WARNING")
}

test "a closure with a remark is for the road, where a gauge has the same name" {
  var drill = example_with("Holm Bridge, closed by police")
  expect drill.shows("Nether Holm CUT OFF") and not drill.shows("WARNING")
  drill.press("r")
  expect drill.rows().any(row => row.starts_with("Holm Bridge") and row.contains("REPORTED CLOSED"))
  drill.press("g")
  expect drill.rows().any(row => row.starts_with("Holm Bridge") and row.contains(" 1.39 m "))
}

test "no word but closed closes a road, and the warning says so" {
  drill = example_with("Mill Lane, {each("shut", "closedown", "not closed")}")
  expect drill.shows("Ashby 1:06:54 15:06 Mill Lane")
  expect drill.rows().has(`1 WARNING: Report line 18: Mill Lane is a road, and "closed" closes it`)
}

test "a misworded closure is taken for a bad height, where a gauge has the road's name" {
  drill = example_with("Holm Bridge, shut")
  expect drill.rows().has("1 WARNING: Report line 18: expected a height like '2.35', not 'shut'")
}

const run_together = "Report line 3: two lines seem to have run together"

test "a closure counts when it runs on to another, which keeps any warning" {
  var drill = after_report("2027-01-07 14:02, Ford, closed07/01/2027 14:04, Lane, closed")
  expect drill.village_rows() == only_oak_open and drill.warnings().is_empty()

  drill = after_report("2027-01-07 14:02, Ford, closed2027-01-07 14:04, Lane, closed")
  expect drill.village_rows() == only_oak_open
  expect drill.warnings() == [run_together]
}

test "a closure that runs on to another is warned of until they're parted" {
  first = afternoon + "2027-01-07 14:01, Ford, closed - tree down"
  var drill = afternoon_drill(two_villages, first)
  expect drill.shows("Ash CUT OFF") and drill.warnings().is_empty()

  drill.report("2027-01-07 14:05, Lane, closed")
  expect drill.village_rows() == ["Ash CUT OFF", "Elm CUT OFF"]
  expect drill.warnings() == [run_together]

  drill.rewrite("{first}\n2027-01-07 14:05, Lane, closed\n")
  expect drill.village_rows() == ["Ash CUT OFF", "Elm CUT OFF"] and drill.warnings().is_empty()
}

test "a closure counts when a date has run straight on to it, even on a board that's new" {
  line = "2027-01-07 14:01, Ford, closed2027-01-07 14:05, G, 2.60\n"
  var drill = afternoon_drill(two_villages, afternoon + line)
  expect drill.village_rows() == ["Ash CUT OFF", "Elm open S"]
  expect drill.warnings() == [run_together]
}

test "a report that's commented out, or a remark with a time in it, hasn't run together" {
  var drill = afternoon_drill(two_villages)
  drill.report("# 2027-01-07 14:05, Lane, closed")
  drill.report("2027-01-07 14:01, Ford, closed until 2027-01-08 09:00, police say, at least")
  expect drill.village_rows() == ["Ash CUT OFF", "Elm open S"] and drill.warnings().is_empty()
}

test "a village that a run-on closure has cut off is heading nowhere" {
  line = "2027-01-07 14:01, Ford, closed2027-01-07 14:05, G, 2.60\n"
  var drill = afternoon_drill(two_shelters, afternoon + line)
  expect drill.village_rows() == ["Ash CUT OFF", "Elm 1:24:59 15:29 Lane Hall", "Oak open Hall"]
  expect drill.warnings() == ["Hall: 210 people for 150 places.", run_together]
}

fn pasted(text: Str) -> Text { text.replace(" ", "\u{a0}") }

test "a closure that's pasted with no-break spaces counts, whichever the map has" {
  map = slow_to_gather.replace("Lane", each("Mill Lane", "Mill\u{a0}Lane"))
  var drill = after_report(pasted("2027-01-07 14:05, Mill Lane, closed"), map)
  expect drill.village_rows()[..2] == ["Elm CUT OFF", "Yew CUT OFF"]
  expect drill.warnings().is_empty()
}

test "a reading that's pasted with no-break spaces counts" {
  var drill = after_report(pasted("2027-01-07 14:05, G, 2.05"))
  expect drill.shows("Elm 0:04:59") and drill.warnings().is_empty()
}
