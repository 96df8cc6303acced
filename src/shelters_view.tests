import ./drill { Drill, down }
import ./sample { afternoon, two_shelters }

fn start(map: Str = two_shelters) -> Drill { Drill.new(map, afternoon, "2027-01-07 14:05") }

test "l loses the selected shelter, even after a restart, and u brings it back" {
  var drill = start()
  drill.press("sl{down}l")
  if each(true, false) { drill.restart(0) }
  expect drill.shelters() == ["Hall LOST 150", "School LOST 200"]
  expect drill.village_rows() == ["Ash CUT OFF", "Elm CUT OFF", "Oak CUT OFF"]
  drill.press("{down}u")
  expect drill.shelters() == ["Hall LOST 150", "School open 200"]
  expect drill.shows("Ash 0:24:59 14:29 Bridge School")
}

test "a line closes both things that share a name, and a key marks only one" {
  var drill = start(sample.two_villages.replace("Ford", "S"))
  drill.report("now, s, closed")
  drill.press("su")
  expect drill.shows("S is closed by a line in the reports file.")
  expect drill.shelters() == ["S REPORTED CLOSED no limit"]

  drill.rewrite(afternoon)
  drill.press("u")
  expect drill.village_rows() == ["Ash CUT OFF", "Elm open S"]
}

test "a village is sent past a shelter that's too small, and has NO ROOM once it's too late" {
  var drill = start(two_shelters.replace("holds 150", "holds 120"))
  expect drill.village_rows()[..2]
    == ["Oak 0:29:59 14:34 Bridge School", "Ash 0:59:59 15:04 Ford Hall"]
  drill.wait(30 * 60)
  expect drill.village_rows()[0] == "Oak NO ROOM Hall" and drill.shows("0 cut off · 3 to leave")
  expect drill.shows("Hill Hall 5 min") and drill.shows("No shelter within reach has room.")
}

test "NO ROOM ranks by its departure, below CUT OFF and above a countdown that ends sooner" {
  var drill =
    start(two_shelters.replace("80 people", "800 people").replace("130 people", "201 people"))
  drill.wait(30 * 60)
  no_room: List<Text> = ["Elm NO ROOM STALE 15:29 Lane Hall", "Oak NO ROOM Hall"]
  expect drill.village_rows() == no_room + ["Ash 0:29:59 STALE 15:04 Ford Hall"]
  drill.wait(30 * 60)
  expect drill.village_rows() == ["Ash CUT OFF STALE"] + no_room
}

test "a tie goes to the quickest route that never closes, or else the way on that lasts longest" {
  map = """
    village Ash, 10 people
    village Elm, 10 people
    junction Cross
    shelter Far
    shelter Near
    shelter Full, holds 9
    gauge G, stale after 30 min, assume 0.2 m/h
    road Ford, from Ash, to Cross, 10 min, under at 2.50 m, on G, delay 0 min
    road Dip, from Cross, to Near, 5 min, under at 4 m, on G, delay 0 min
    road Hill, from Cross, to Far, 20 min
    road Steps, from Cross, to Full, 1 min
    road Long Lane, from Elm, to Far, 40 min
    road Short Lane, from Elm, to Near, 30 min
    """
  expect start(map).village_rows() == ["Ash 0:59:59 15:04 Ford Far", "Elm open Near"]
}
