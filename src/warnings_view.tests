import ./drill { Drill }
import ./sample { afternoon, two_villages }

const run_together = "Report line 3: two lines seem to have run together"

fn drill_at(time: Str, file: Str) -> Drill { Drill.new(two_villages, file, "2027-01-07 {time}") }

test "a closure that runs on to another is warned of until they're parted" {
  first = afternoon + "2027-01-07 14:01, Ford, closed - tree down"
  var drill = drill_at("14:05", first)
  expect drill.shows("Ash CUT OFF") and drill.warnings().is_empty()

  drill.report("2027-01-07 14:05, Lane, closed")
  expect drill.village_rows() == ["Ash CUT OFF", "Elm open S"]
  expect drill.warnings() == [run_together]

  drill.rewrite("{first}\n2027-01-07 14:05, Lane, closed\n")
  expect drill.village_rows() == ["Ash CUT OFF", "Elm CUT OFF"] and drill.warnings().is_empty()
}

test "a reading that runs on to another line isn't used, and has just that warning" {
  (first, row) = each(
    ("# night shift", "Ash 0:59:59 15:04 Ford S"),
    ("2027-01-07 14:01, Ford, closed", "Ash CUT OFF"),
    ("2027-01-07 14:02, G, 2.02", "Ash 0:59:59 15:04 Ford S"),
  )

  var drill = drill_at("14:05", afternoon + first)
  drill.report("2027-01-07 14:05, G, 2.60")
  expect drill.village_rows()[0] == row and drill.warnings() == [run_together]
}

test "a report that's commented out, or a remark with a time in it, hasn't run together" {
  var drill = drill_at("14:05", afternoon)
  drill.report("# 2027-01-07 14:05, Lane, closed")
  drill.report("2027-01-07 14:01, Ford, closed until 2027-01-08 09:00, police say, at least")
  expect drill.village_rows() == ["Ash CUT OFF", "Elm open S"] and drill.warnings().is_empty()
}

const kept = "G: earlier closings are kept until it has a fresh reading."

test "correcting a stale reading gives no time back, and a warning says why" {
  var drill = drill_at("14:40", afternoon.replace("2.00", "20.0"))
  expect drill.shows("Ash CUT OFF STALE") and drill.warnings().is_empty()
  drill.rewrite(afternoon)
  expect drill.shows("Ash CUT OFF STALE") and drill.warnings() == [kept]
  drill.restart(0)
  expect drill.shows("Ash CUT OFF STALE") and drill.warnings() == [kept]

  drill.report("2027-01-07 14:40, G, 2.20")
  expect drill.shows("Ash 0:49:59 15:29 Ford") and not drill.shows("STALE")
  expect drill.warnings().is_empty()
}

test "a closing that's kept is warned of unless its road is lost or closed" {
  var drill = drill_at("14:40", afternoon)
  expect drill.shows("Ash 0:24:59 STALE 15:04") and drill.warnings().is_empty()
  drill.report("2027-01-07 14:05, G, 2.00")
  expect drill.shows("Ash 0:24:59 STALE 15:04") and drill.warnings() == [kept]
  expect drill_at("14:40", drill.file).shows("Ash 0:54:59 STALE 15:34")

  drill.press("rl")
  expect drill.warnings().is_empty()
  drill.press("ru")
  expect drill.warnings() == [kept]
  drill.report("2027-01-07 14:40, Ford, closed")
  expect drill.warnings().is_empty()
}

test "the warning goes once the later closing has passed too" {
  var drill = drill_at("15:14:59", afternoon.replace("2.00", "20.0"))
  drill.rewrite(afternoon)
  expect drill.warnings() == [kept]
  drill.wait(1)
  expect drill.warnings().is_empty()
}

test "a gauge whose roads aren't used has only that warning" {
  var drill = drill_at("14:40", "")
  drill.rewrite(afternoon)
  expect drill.warnings() == ["G's roads aren't used until it has a fresh reading."]
}
