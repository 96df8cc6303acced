import ./drill { Drill, down }
import ./sample { afternoon, two_shelters }

fn start(map: Str = two_shelters) -> Drill { Drill.new(map, afternoon, "2027-01-07 14:05") }

test "l loses the selected shelter, even after a restart, and u brings it back" {
  var drill = start()
  drill.press("sl{down}l")
  if each(true, false) { drill.restart(0) }
  expect drill.shelters() == ["Hall LOST 150", "School LOST 200"]
  expect drill.village_rows() == ["Ash CUT OFF", "Elm CUT OFF", "Oak CUT OFF"]
  drill.press("{down}u")
  expect drill.shelters() == ["Hall LOST 150", "School open 200"]
  expect drill.shows("Ash 0:24:59 14:29 Bridge School")
}

test "a line closes both things that share a name, and a key marks only one" {
  var drill = start(sample.two_villages.replace("Ford", "S"))
  drill.report("now, s, closed")
  drill.press("su")
  expect drill.shows("S is closed by a line in the reports file.")
  expect drill.shelters() == ["S REPORTED CLOSED no limit"]

  drill.rewrite(afternoon)
  drill.press("u")
  expect drill.village_rows() == ["Ash CUT OFF", "Elm open S"]
}
