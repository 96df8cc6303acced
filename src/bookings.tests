// Which shelter each village is sent to or booked into, as the screen shows it.
import ./drill { Drill, afternoon_drill }
import ./sample { afternoon, two_shelters }

test "a village is sent past a shelter that's too small, and has NO ROOM once it's too late" {
  var drill = afternoon_drill(two_shelters.replace("holds 150", "holds 120"))
  expect drill.village_rows()[..2]
    == ["Oak 0:29:59 14:34 Bridge School", "Ash 0:59:59 15:04 Ford Hall"]
  drill.wait(30 * 60)
  expect drill.village_rows()[0] == "Oak NO ROOM Hall" and drill.shows("0 cut off · 3 to leave")
  expect drill.shows("Hill Hall 5 min") and drill.shows("No shelter within reach has room.")
}

test "NO ROOM ranks by its departure, below CUT OFF and above a countdown that ends sooner" {
  var drill = afternoon_drill(
    two_shelters.replace("80 people", "800 people").replace("130 people", "201 people")
  )
  drill.wait(30 * 60)
  no_room: List<Text> = ["Elm NO ROOM STALE 15:29 Lane Hall", "Oak NO ROOM Hall"]
  expect drill.village_rows() == no_room + ["Ash 0:29:59 STALE 15:04 Ford Hall"]
  drill.wait(30 * 60)
  expect drill.village_rows() == ["Ash CUT OFF STALE"] + no_room
}

test "a tie goes to the quickest route that never closes, or else the way on that lasts longest" {
  map = """
    village Ash, 10 people
    village Elm, 10 people
    junction Cross
    shelter Far
    shelter Near
    shelter Full, holds 9
    gauge G, stale after 30 min, assume 0.2 m/h
    road Ford, from Ash, to Cross, 10 min, under at 2.50 m, on G, delay 0 min
    road Dip, from Cross, to Near, 5 min, under at 4 m, on G, delay 0 min
    road Hill, from Cross, to Far, 20 min
    road Steps, from Cross, to Full, 1 min
    road Long Lane, from Elm, to Far, 40 min
    road Short Lane, from Elm, to Near, 30 min
    """
  expect afternoon_drill(map).village_rows() == ["Ash 0:59:59 15:04 Ford Far", "Elm open Near"]
}

const all_for_hall: List<Text> = [
  "Ash 0:59:59 15:04 Ford Hall",
  "Elm 1:24:59 15:29 Lane Hall",
  "Oak open Hall",
]

const two_for_school: List<Text> = [
  "Elm 0:19:59 14:24 Bridge School",
  "Oak 0:29:59 14:34 Bridge School",
]

const ash_in_hall = "Ash 0:59:59 15:04 Ford Hall Hall"
const ash_in_school = "Ash 0:24:59 14:29 Bridge School School"
const elm_in_school = "Elm 0:19:59 14:24 Bridge School School"
const school_is_over = "School: 210 people for 200 places."

fn with_ash_booked() -> Drill {
  var drill = afternoon_drill(two_shelters)
  drill.press_on("Ash", "b")
  drill
}

test "a shelter is warned of while more people are heading there than it holds" {
  var drill = afternoon_drill(two_shelters)
  expect drill.village_rows() == all_for_hall
  expect drill.shelters() == ["Hall open 150 0 330", "School open 200 0 0"]
  expect drill.warnings() == ["Hall: 330 people for 150 places."]
  drill.wait(60 * 60 - 1)
  expect drill.warnings() == ["Hall: 330 people for 150 places."]
  drill.wait(1)
  expect drill.warnings() == ["Hall: 210 people for 150 places."]
  drill.restart(0, two_shelters.replace("holds 150", "holds 210"))
  expect drill.warnings().is_empty()
}

test "a booking takes up room, so the others are sent further" {
  var drill = with_ash_booked()
  expect drill.shows("Ash is booked into Hall.")
  if each(true, false) { drill.restart(0) }
  expect drill.village_rows() == two_for_school + [ash_in_hall]
  expect drill.shelters() == ["Hall open 150 120 0", "School open 200 0 210"]
  expect drill.warnings() == [school_is_over]
}

test "b refuses a village with NO ROOM, and moves one that's booked to a shelter that it fills" {
  var drill = with_ash_booked()
  drill.press_on("Elm", "b")
  crowded: List<Text> = ["Oak NO ROOM Hall", elm_in_school, ash_in_hall]
  expect drill.village_rows() == crowded and drill.warnings().is_empty()
  drill.press_on("Oak", "b")
  expect drill.village_rows() == crowded and drill.shows("Hill Hall 5 min")
  expect drill.rows()[23] == "No shelter within reach has room for Oak."
  drill.press_on("Elm", "b")
  expect drill.village_rows() == crowded
  expect drill.rows()[23] == "No other shelter within reach has room for Elm."
  drill.press_on("Ash", "b")
  expect drill.village_rows() == [elm_in_school, ash_in_school, "Oak open Hall"]
  drill.press("b")
  expect drill.village_rows() == crowded
}

test "a village whose shelter is closed has REBOOK, until b moves it" {
  var drill = with_ash_booked()
  drill.report("2027-01-07 14:05, Hall, closed - power cut")
  drill.press("suv")
  expect drill.village_rows() == ["Ash REBOOK 14:29 Bridge School Hall"] + two_for_school
  expect drill.shows("Ford Hall 10 min") and drill.shows("Bridge School 30 min")
  expect drill.shows("It's booked into Hall, which is lost.")
  expect drill.warnings() == ["Hall is lost, with 120 people booked.", school_is_over]
  drill.press_on("Ash", "b")
  expect drill.village_rows()
    == ["Oak NO ROOM 14:34 Bridge School", two_for_school[0], ash_in_school]
  expect drill.warnings().is_empty()
}

test "a village that's too late for its shelter stays booked there, and is shown another" {
  var drill = with_ash_booked()
  drill.press_on("Elm", "b")
  drill.restart(21 * 60)
  expect drill.village_rows() == [
    "Elm NO ROOM 15:29 Lane Hall School",
    "Oak NO ROOM Hall",
    "Ash 0:38:59 15:04 Ford Hall Hall",
  ]
  drill.press_on("Ash", "u")
  expect drill.village_rows()[0] == "Elm REBOOK 15:29 Lane Hall School"
  drill.press_on("Elm", "")
  expect drill.shows("It's booked into School, which is out of reach.")
  drill.press("b")
  expect drill.village_rows() == [
    "Ash 0:03:59 14:29 Bridge School",
    "Oak 0:08:59 14:34 Bridge School",
    "Elm 1:03:59 15:29 Lane Hall Hall",
  ]
}

test "c books a village where it was heading, b says where it really went, and u undoes both" {
  var drill = afternoon_drill(two_shelters)
  drill.press_on("Ash", "c")
  expect drill.village_rows() == two_for_school + ["Ash cleared Hall"]
  drill.press("b")
  expect drill.village_rows() == all_for_hall[1..] + ["Ash cleared School"]
  expect drill.warnings() == ["Hall: 210 people for 150 places."]
  drill.press_on("Ash", "u")
  expect drill.village_rows() == all_for_hall
  expect drill.rows()[23] == "Ash is not cleared. It's no longer booked."
  expect drill.warnings() == ["Hall: 330 people for 150 places."]
}

test "c always clears, but books no village that isn't heading anywhere" {
  var drill = with_ash_booked()
  drill.press_on("Elm", "b")
  drill.report("now, Hall, closed")
  drill.press_on("Oak", "cb")
  expect drill.rows()[23] == "No shelter has room for Oak."
  drill.press_on("Ash", "c")
  drill.press_on("Elm", "u")
  drill.press_on("Oak", "c")
  expect drill.village_rows()[1..] == ["Ash cleared Hall", "Oak cleared"]
}

test "a village that's cut off can be booked only once it's cleared" {
  var drill = afternoon_drill(two_shelters)
  drill.press("rlvb")
  expect drill.village_rows()[0] == "Ash CUT OFF"
  expect drill.rows()[23] == "No open shelter can be reached from Ash."
  drill.press("cb")
  expect drill.village_rows()[2] == "Ash cleared Hall"
}

test "a lowered limit cancels no booking" {
  var drill = with_ash_booked()
  drill.restart(0, two_shelters.replace("holds 150", "holds 100"))
  expect drill.warnings() == ["Hall: 120 people for 100 places.", school_is_over]
  expect drill.village_rows() == two_for_school + [ash_in_hall]
}

test "a booking follows its names, wherever they are on the map and whatever their capitals" {
  var drill = with_ash_booked()
  drill.restart(0, "shelter Barn\n" + two_shelters.replace("Ash", "ASH").replace("Hall", "HALL"))
  expect drill.village_rows()[2] == "ASH 0:59:59 15:04 Ford HALL HALL"
}

test "a village whose shelter has left the map is unbooked, and only a key makes that final" {
  var drill = with_ash_booked()
  without_hall = two_shelters.replace("shelter Hall, holds 150", "junction Hall")
  drill.restart(0, each(without_hall, without_hall.replace("Hall", "Cross")))
  expect drill.village_rows()[1] == "Ash 0:24:59 14:29 Bridge School"
  warning = "Ash was booked into Hall, which isn't a shelter on the map."
  (keys, row) = each(
    ("", ash_in_hall),
    ("u", "Ash 0:59:59 15:04 Ford Hall"),
    ("b", ash_in_school),
    ("c", "Ash cleared School"),
  )
  drill.press_on("Ash", keys)
  expect drill.warnings().has(warning) == keys.is_empty()
  drill.restart(0, two_shelters)
  expect drill.village_rows().has(row)
}

test "a village that has left the map takes up no room, and its booking is kept" {
  var drill = with_ash_booked()
  drill.restart(0, two_shelters.replace("village Ash, 120 people", "junction Ash"))
  expect drill.village_rows() == all_for_hall[1..]
  expect drill.warnings().has("Ash was booked into Hall, but isn't a village on the map.")
  drill.restart(0, two_shelters)
  expect drill.village_rows() == two_for_school + [ash_in_hall]
}

test "at 80 columns, a row has its route's shelter and its booking, which is in full below" {
  var drill = afternoon_drill(
    two_shelters.replace("Hall", "Memorial Hall North").replace("School", "High School")
  )
  drill.press("bslv")
  expect drill.rows().has("Village Time left Leave by Last road Shelter Booked")
  expect drill.village_rows()[0] == "Ash REBOOK 14:29 Bridge High School Memorial Hal…"
  expect drill.shows("Way out of Ash (booked into Memorial Hall North)")
}

test "a cleared village's route still says so if it ends at a shelter with no room" {
  var drill = afternoon_drill(two_shelters.replace("130 people", "201 people"))
  drill.press_on("Oak", "c")
  expect drill.shows("Hill Hall 5 min") and drill.shows("No shelter within reach has room.")
}

test "a lost shelter's warning counts people once it has one booked" {
  (people, guests) = each((0, "1 village"), (1, "1 person"))
  var drill =
    afternoon_drill(sample.two_villages.replace("village Ash", "village Ash, {people} people"))
  drill.press("csl")
  expect drill.village_rows().has("Ash cleared S")
  expect drill.warnings() == ["S is lost, with {guests} booked."]
}

test "a lost shelter's warning counts villages while they come to no people" {
  var drill = afternoon_drill(sample.slow_to_gather)
  drill.press_on("Ash", "c")
  drill.press("sl")
  expect drill.warnings() == ["Hall is lost, with 1 village booked."]
  drill.press("su")
  drill.press_on("Oak", "c")
  drill.press("sl")
  expect drill.warnings() == ["Hall is lost, with 2 villages booked."]
}
