const start = "village Ash\nshelter Hall\ngauge Weir, stale after 45 min, assume 0.2 m/h\n"

fn refusal(line: Str) -> Text {
  _ = Valley.parse(start + line) catch BadLine(bad) { return "{bad.line_number}: {bad.reason}" }
  "accepted"
}

test "a map is read in any order, with comments, capitals and Windows line endings" {
  road = "road Mill Lane, from ash, to HALL, 12 min, under at 2.4 m, on weir, delay -30 min"
  valley = Valley.parse("\u{feff}# The valley\r\n\r\n{road}\r\n{start}junction  The Cross ")
  expect valley.places == [
    Place { name: "Ash", kind: :village },
    Place { name: "Hall", kind: :shelter },
    Place { name: "The Cross", kind: :junction },
  ]
  expect valley.gauges == [Gauge { name: "Weir", stale_after: 2700, assumed_rise: 200 }]
  low_point = LowPoint { gauge: 0, height: 2400, delay: -1800 }
  expect valley.roads == [Road { name: "Mill Lane", from: 0, to: 1, seconds: 720, low_point }]
  expect valley.road_names.find("mill lane") == 0
}

test "a mistake in a place or a gauge is refused with its line" {
  expect refusal("town Elm") == "4: a line begins with village, shelter, junction, gauge or road"
  expect refusal("village") == "4: a name is missing"
  expect refusal("junction Elm, {each("Upper", "5 people", "holds 5")}")
    == "4: a name can't have a comma in it"
  expect refusal("junction ASH") == "4: the name 'ASH' is used twice"
  expect refusal("gauge Top") == "4: expected 'gauge NAME, stale after N min, assume N m/h'"
  expect refusal("gauge Top, stale after 5 min, assume -1 m/h")
    == "4: the assumed rise can't be negative"
}

test "a village may have people, and a shelter a limit" (drawn: People) {
  count = each(drawn, 0, 1_000_000)
  expect Valley.parse("village Ash, {count} people\nshelter Hall , holds  {count}").places == [
    Place { name: "Ash", kind: :village, people: count },
    Place { name: "Hall", kind: :shelter, limit: count },
  ]
}

test "a number of people has to be whole, and from 0 to 1,000,000" {
  number = each("many", "-1", "1000001", "2.5", "99999999999999999999")
  expect refusal(each("village Elm, {number} people", "shelter Barn, holds {number}"))
    == "4: expected a whole number from 0 to 1000000, not '{number}'"
}

test "nothing else may follow the name of a village or a shelter" {
  reason = "4: a name can't have a comma in it, and only something like"
  expect refusal("village Elm, {each("Upper", "", "5", "holds 5", "1,200 people")}")
    == "{reason} '1200 people, gathers in 15 min' may follow it"
  expect refusal("shelter Barn, {each("Upper", "holds", "5 people", "holds 1,200")}")
    == "{reason} 'holds 1200' may follow it"
}

type GatheringMinutes = Int where 0 <= it <= 1_000_000

test "a village may take time to gather, with or without its people" (drawn: GatheringMinutes) {
  minutes = each(drawn, 0, 1_000_000)
  (count, people) = each(("", 0), ("80 people, ", 80))
  valley = Valley.parse("village Elm, {count}gathers in {minutes} min\nshelter Hall")
  expect valley.places[0] == Place { name: "Elm", kind: :village, people, gathering: minutes * 60 }
}

test "a gathering time has to be whole minutes, from 0 to 1,000,000" {
  village = each("village Elm", "village Elm, 80 people")
  unread = "gathers in {each("soon", "2.5 min", "1 h", "5", "999999999999999999 min")}"
  expect refusal("{village}, {unread}")
    == "4: expected something like 'gathers in 15 min', not '{unread}'"
  outside = "gathers in {each(-5, 1_000_001)} min"
  expect refusal("{village}, {outside}") == "4: '{outside}' has to be from 0 to 1,000,000 min"
}

test "only a village gathers, and only at the end of its line" {
  line = each(
    "shelter Barn, gathers in 5 min",
    "shelter Barn, holds 5, gathers in 5 min",
    "junction Cross, gathers in 5 min",
    "village Elm, Upper, gathers in 5 min",
    "village Elm, gathers in 5 min, 80 people",
    "village Elm, gathers in 5 min, gathers in 6 min",
  )
  expect refusal(line).starts_with("4: a name can't have a comma in it")
}

test "a mistake in a road is refused with its line" {
  expect refusal("road A, from Ash") == "4: expected 'road NAME, from PLACE, to PLACE, N min'"
  expect refusal("road A, Ash, to Hall, 5 min") == "4: expected 'from NAME', not 'Ash'"
  expect refusal("road A, from Elm, to Hall, 5 min") == "4: there's no place called 'Elm'"
  expect refusal("road A, from Ash, to Ash, 5 min") == "4: a road has to join two different places"
  expect refusal("road A, from Ash, to Hall, 0 min")
    == "4: '0 min' has to be from 1 to 1,000,000 min"
  expect refusal("road A, from Ash, to Hall, 2 h")
    == "4: expected something like '15 min', not '2 h'"
}

test "a low road that's only partly described is never taken for a high one" {
  road = "road A, from Ash, to Hall, 5 min, under at"
  expect refusal("{road} 2 m") == "4: a low road ends with 'under at N m, on GAUGE, delay N min'"
  expect refusal("{road} 2 m, on Top, delay 0 min") == "4: there's no gauge called 'Top'"
  expect refusal("{road} 6 ft, on Weir, delay 0 min")
    == "4: expected something like 'under at 1.25 m', not 'under at 6 ft'"
  expect refusal("{road} 2 m, on Weir, delay 1000001 min")
    == "4: a delay can't be over 1,000,000 min"
}

test "a map needs a village and a shelter" {
  expect Valley.parse("") fails NoPlaces { kind: :village }
  expect Valley.parse("village Ash") fails NoPlaces { kind: :shelter }
}

type Few = Int where 0 <= it < 3
type Minutes = Int where 1 <= it <= 1_000_000

data DrawnRoad {
  from: Few,
  hop: Bool,
  minutes: Minutes,
  low_point: (Few, Millimetres, Minutes, Bool)?,
}

type DrawnRoads = List<DrawnRoad> where it.size <= 6

fn written(height: Int) -> Text {
  "{if height < 0 { "-" } else { "" }}{height.abs() / 1000}.{(height.abs() % 1000).zero_pad(3)}"
}

test "every number and name on a map is read as it was written" (
  drawn: DrawnRoads,
  limits: [(Minutes, Millimetres); 3],
) {
  var text = "", roads = List<Road>(), gauges = List<Gauge>()
  for index, road in drawn {
    to = (road.from + if road.hop { 2 } else { 1 }) % 3
    text.add("road R{index}, from p{road.from}, to P{to}, {road.minutes} min")
    var low_point: LowPoint? = none
    if road.low_point is some((gauge, height, minutes, is_upstream)) {
      delay = if is_upstream { -minutes } else { minutes }
      text.add(", under at {written(height)} m, on g{gauge}, delay {delay} min")
      low_point = LowPoint { gauge, height, delay: delay * 60 }
    }

    text.add("\n")
    roads.push(Road {
      name: "R{index}",
      from: road.from,
      to,
      seconds: road.minutes * 60,
      low_point,
    })
  }

  for index, (minutes, rise) in limits {
    text.add("gauge G{index}, stale after {minutes} min, assume {written(rise.abs())} m/h\n")
    gauges.push(Gauge { name: "G{index}", stale_after: minutes * 60, assumed_rise: rise.abs() })
  }

  valley = Valley.parse(text + "junction P0\nshelter P1\nvillage P2")
  expect valley.roads == roads and valley.gauges == gauges
}
