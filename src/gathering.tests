import extra/tui { Style }
import ./drill { Drill, afternoon_drill, end }
import ./sample { afternoon, slow_to_gather }

// The style in which the text is first drawn.
fn Drill.style_of(self, text: Str) -> Style {
  runs = @frame.runs().flat_map(row => row)
  (runs.first_where(run => run.text.contains(text)) else panic("it's drawn")).style
}

// What's said between the village's title and its table of roads.
fn Drill.above_route(edit self, village: Str) -> List<Text> {
  @press_on(village, "")
  rows = @rows()
  title = rows.find_where(row => row.contains("Way out of")) else panic("it's drawn")
  heading = rows.find_where(row => row.starts_with("Take To") or row.starts_with("Road Joins"))
    else panic("it's drawn")
  copy rows[title + 1..heading]
}

const elm = "Elm 0:39:59 15:29 Lane Hall"
const ash = "Ash 0:49:59 15:04 Ford Hall"
const yew = "Yew 1:19:59 15:24 Lane Hall"
const oak = "Oak open Hall"

test "a countdown allows for the village's own gathering, and orders the list" {
  expect afternoon_drill(slow_to_gather).village_rows() == [elm, ash, yew, oak]
}

test "equal deadlines keep the map's order, whichever village leaves first" {
  map = slow_to_gather.replace("gathers in 45", "gathers in 35")
  tied: List<Text> = [ash, "Elm 0:49:59 15:29 Lane Hall"]
  expect afternoon_drill(map).village_rows()[..2] == tied
  ash_line = "village Ash, gathers in 10 min\n"
  expect afternoon_drill(map.replace(ash_line, "") + "\n" + ash_line).village_rows()[..2]
    == tied.reversed()
}

test "a reading moves the deadline with the departure" {
  var drill = afternoon_drill(slow_to_gather)
  drill.report("2027-01-07 14:05, G, 2.05")
  expect drill.village_rows() == [
    "Elm 0:04:59 14:54 Lane Hall",
    "Ash 0:24:59 14:39 Ford Hall",
    "Yew 0:44:59 14:49 Lane Hall",
    oak,
  ]
}

test "a booked village's deadline is for its own shelter, even after a restart" {
  var drill = afternoon_drill(slow_to_gather)
  drill.press_on("Elm", "bb")
  if each(true, false) { drill.restart(0) }
  expect drill.village_rows() == ["Elm 0:34:59 15:24 Bridge School School", ash, yew, oak]
  expect drill.above_route("Elm")
    == ["Start gathering by 14:39, and leave by 15:24 for School, 35 min away."]
}

test "villages with REBOOK go by their deadlines too" {
  var drill = afternoon_drill(slow_to_gather)
  drill.press_on("Ash", "b")
  drill.press_on("Elm", "b")
  drill.press("sl")
  expect drill.village_rows() == [
    "Elm REBOOK 15:24 Bridge School Hall",
    "Ash REBOOK 15:04 Ford School Hall",
    "Oak 0:59:59 15:34 Bridge School",
    "Yew 1:14:59 15:19 Bridge School",
  ]
  expect drill.above_route("Elm") == [
    "Start gathering by 14:39, and leave by 15:24 for School, 35 min away.",
    "It's booked into Hall, which is lost.",
  ]
  expect drill.warnings() == ["Hall is lost, with 80 people booked."]
}

test "a closure still cuts a village off" {
  var drill = afternoon_drill(slow_to_gather)
  drill.report("2027-01-07 14:05, Ford, closed")
  expect drill.village_rows() == ["Ash CUT OFF", elm, yew, oak]
}

test "Time left is coloured by the deadline" {
  var drill = afternoon_drill(slow_to_gather)
  expect drill.style_of("0:39:59").color == :yellow and drill.style_of("1:19:59").color == :green
  drill.wait(25 * 60)
  expect drill.style_of("0:14:59").color == :red and drill.style_of("0:24:59").color == :yellow
}

test "a village that's past its deadline is LATE, and keeps its route until its departure" {
  var drill = afternoon_drill(slow_to_gather)
  drill.wait(40 * 60 - 1)
  expect drill.village_rows()[0] == "Elm 0:00:00 STALE 15:29 Lane Hall"
  drill.wait(1)
  expect drill.village_rows()[0] == "Elm LATE STALE 15:29 Lane Hall"
  expect drill.style_of("LATE").color == :red and drill.shows("0 cut off · 4 to leave")
  drill.wait(45 * 60 - 1)
  expect drill.village_rows()[2] == "Elm LATE STALE 15:29 Lane Hall"
  expect drill.shows("Lane Hall 15 min")
  drill.wait(1)
  expect drill.village_rows()[..3]
    == ["Elm CUT OFF STALE", "Ash CUT OFF STALE", "Yew CUT OFF STALE"]
}

test "a village that's LATE is still heading for its shelter, and can be booked there" {
  var drill =
    afternoon_drill(slow_to_gather.replace("gathers in 45", "gathers in {each(85, 1_000_000)}"))
  expect drill.village_rows() == ["Elm LATE 15:29 Lane Hall", ash, yew, oak]
  expect drill.shelters()[0] == "Hall open no limit 0 80"
  drill.press_on("Elm", each("b", "c"))
  expect drill.shelters()[0] == "Hall open no limit 80 0"
}

test "the urgent line counts down to the deadline" {
  var map = Text(slow_to_gather)
  for n in 1..=20 {
    map.add("\nvillage V{n}\nroad R{n}, from V{n}, to Hall, 5 min")
  }

  var drill = afternoon_drill(map)
  drill.press(end)
  expect drill.rows().has("Most urgent: Elm 0:39:59") and drill.style_of("0:39:59").color == :yellow
  drill.wait(40 * 60)
  expect drill.rows().has("Most urgent: Elm LATE STALE")
}

const elms_times = "Start gathering by 14:44, and leave by 15:29 for Hall, 15 min away."

test "the line above a route gives both times, if there are two" {
  var drill = afternoon_drill(slow_to_gather)
  expect drill.above_route("Elm") == [elms_times]
  expect drill.style_of("Start gathering").color == :yellow
  expect drill.above_route("Yew") == ["Leave by 15:24 for Hall, 20 min away."]
  expect drill.above_route("Oak") == ["No closure is forecast on the way to Hall, 5 min away."]
}

test "a long name pushes neither time nor the distance off the screen" {
  var drill = afternoon_drill(slow_to_gather.replace("Hall", "Memorial Hall North"))
  expect drill.above_route("Elm").join(" ") == elms_times.replace("Hall", "Memorial Hall North")
}

test "the route says that gathering is late, until the village is cleared or cut off" {
  var drill = afternoon_drill(slow_to_gather)
  drill.wait(40 * 60 - 1)
  expect drill.above_route("Elm") == [elms_times]
  drill.wait(1)
  expect drill.above_route("Elm") == [elms_times, "The time to start gathering has passed."]
  drill.press("c")
  expect drill.above_route("Elm") == [elms_times]
  drill.press("u")
  drill.wait(45 * 60)
  expect drill.above_route("Elm") == ["No route stays open. The last departure was 15:29."]
}
