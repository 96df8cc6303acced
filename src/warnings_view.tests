import ./drill { Drill }
import ./sample { afternoon, two_villages }

const run_together = "Report line 3: two lines seem to have run together"

fn drill_at(time: Str, file: Str) -> Drill { Drill.new(two_villages, file, "2027-01-07 {time}") }

test "a closure that runs on to another is warned of until they're parted" {
  first = afternoon + "2027-01-07 14:01, Ford, closed - tree down"
  var drill = drill_at("14:05", first)
  expect drill.shows("Ash CUT OFF") and drill.warnings().is_empty()

  drill.report("2027-01-07 14:05, Lane, closed")
  expect drill.village_rows() == ["Ash CUT OFF", "Elm open S"]
  expect drill.warnings() == [run_together]

  drill.rewrite("{first}\n2027-01-07 14:05, Lane, closed\n")
  expect drill.village_rows() == ["Ash CUT OFF", "Elm CUT OFF"] and drill.warnings().is_empty()
}

test "a reading that runs on to another line isn't used, and has just that warning" {
  (first, row) = each(
    ("# night shift", "Ash 0:59:59 15:04 Ford S"),
    ("2027-01-07 14:01, Ford, closed", "Ash CUT OFF"),
    ("2027-01-07 14:02, G, 2.02", "Ash 0:59:59 15:04 Ford S"),
  )

  var drill = drill_at("14:05", afternoon + first)
  drill.report("2027-01-07 14:05, G, 2.60")
  expect drill.village_rows()[0] == row and drill.warnings() == [run_together]
}

test "a report that's commented out, or a remark with a time in it, hasn't run together" {
  var drill = drill_at("14:05", afternoon)
  drill.report("# 2027-01-07 14:05, Lane, closed")
  drill.report("2027-01-07 14:01, Ford, closed until 2027-01-08 09:00, police say, at least")
  expect drill.village_rows() == ["Ash CUT OFF", "Elm open S"] and drill.warnings().is_empty()
}
