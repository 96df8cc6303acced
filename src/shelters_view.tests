import ./drill { afternoon_drill, down }
import ./sample { two_shelters }

test "l loses the selected shelter, even after a restart, and u brings it back" {
  var drill = afternoon_drill(two_shelters)
  drill.press("sl{down}l")
  if each(true, false) { drill.restart(0) }
  expect drill.shelters() == ["Hall LOST 150 0 0", "School LOST 200 0 0"]
  expect drill.village_rows() == ["Ash CUT OFF", "Elm CUT OFF", "Oak CUT OFF"]
  drill.press("{down}u")
  expect drill.shelters() == ["Hall LOST 150 0 0", "School open 200 0 330"]
  expect drill.shows("Ash 0:24:59 14:29 Bridge School")
}
