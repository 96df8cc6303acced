// What a report line closes, as the screen shows it.
import ./drill { Drill, afternoon_drill }
import ./sample { afternoon, slow_to_gather }

fn after_report(line: Str, map: Str = slow_to_gather) -> Drill {
  var drill = afternoon_drill(map)
  drill.report(line)
  drill
}

const only_oak_open: List<Text> = ["Ash CUT OFF", "Elm CUT OFF", "Yew CUT OFF", "Oak open Hall"]

test "a closure's remark can close other roads and shelters" {
  var drill =
    after_report("2027-01-07 14:05, Ford, closed, lane, Closed - tree down, School, closed")
  expect drill.village_rows() == only_oak_open and drill.warnings().is_empty()
  expect drill.shelters()[1].starts_with("School REPORTED CLOSED")
}

test "it closes nothing without a whole name, followed by the word" {
  drill =
    after_report("2027-01-07 14:05, Ford, closed, Lane, not closed, use Hill, closed to lorries")
  expect drill.app.reports.closed_roads == Set.of([0]) and drill.shows("Elm 0:39:59")
}

test "a comment or a skipped line closes nothing" {
  (start, warning_count) = each(
    ("# 2027-01-07 14:05, Ford, closed", 0),
    ("2027-01-07 14:05, Ford, shut", 1),
    ("2027-01-07 14:05, Fjord, closed", 1),
    ("2027-01-07 14:05, G, 2.05", 1),
  )

  var drill = after_report("{start}, Lane, closed, Hall, closed")
  expect drill.village_rows() == after_report("").village_rows()
  expect drill.warnings().size == warning_count
}

test "a closure counts when it runs on to another, which keeps any warning" {
  var drill = after_report("2027-01-07 14:02, Ford, closed07/01/2027 14:04, Lane, closed")
  expect drill.village_rows() == only_oak_open and drill.warnings().is_empty()

  drill = after_report("2027-01-07 14:02, Ford, closed2027-01-07 14:04, Lane, closed")
  expect drill.village_rows() == only_oak_open
  expect drill.warnings() == ["Report line 3: two lines seem to have run together"]
}

test "a name in place of the time, or one that holds the first word, isn't in the remark" {
  map = slow_to_gather.replace("road Lane", "road Closed Lane")
  expect after_report("Hill, Closed Lane, closed", map).app.reports.closed_roads == Set.of([1])
  expect after_report("now, Ford, Closed Lane, closed", map).app.reports.closed_roads == Set.of([0])
}

fn pasted(text: Str) -> Text { text.replace(" ", "\u{a0}") }

test "a closure that's pasted with no-break spaces counts, whichever the map has" {
  map = slow_to_gather.replace("Lane", each("Mill Lane", "Mill\u{a0}Lane"))
  var drill = after_report(pasted("2027-01-07 14:05, Mill Lane, closed"), map)
  expect drill.village_rows()[..2] == ["Elm CUT OFF", "Yew CUT OFF"]
  expect drill.warnings().is_empty()
}

test "so does a reading" {
  var drill = after_report(pasted("2027-01-07 14:05, G, 2.05"))
  expect drill.shows("Elm 0:04:59") and drill.warnings().is_empty()
}
