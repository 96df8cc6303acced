import ./drill { Drill, afternoon_drill, down, end }
import ./sample { example_map, example_reports, rising }

// The sample valley in a real flood, at this many minutes past midnight.
fn flood_at(minute: Int, file: Str = rising) -> Drill {
  var flood = Drill.new(sample.map, file, "{Moment.from_seconds(minute * 60)}")
  flood.make_real()
  flood
}

test "each village has its countdown, its last dry road and its shelter" {
  expect flood_at(30).rows()[0]
    == "LAST DRY ROAD 0 cut off · 3 to leave · 0 cleared Thu 1 Jan 00:30:00"
  expect flood_at(30).village_rows()
    == ["Birch 0:44:59 01:14 Mill Lane Hall", "Ash 1:19:59 01:49 Ford Hall", "Crag open Hall"]
}

test "a countdown that rests on a stale gauge is marked, and runs out into CUT OFF" {
  var flood = flood_at(30)
  flood.wait(45 * 60 - 1)
  expect flood.village_rows()[0] == "Birch 0:00:00 STALE 01:14 Mill Lane Hall"
  flood.wait(1)
  expect flood.village_rows()
    == ["Birch CUT OFF STALE", "Ash 0:34:59 STALE 01:49 Ford Hall", "Crag open Hall"]
  expect flood.rows()[0].contains("1 cut off · 2 to leave")
}

test "c clears one village however long it's held, and u brings it back" {
  expect flood_at(30).after("ccc").village_rows()
    == ["Ash 1:19:59 01:49 Ford Hall", "Crag open Hall", "Birch cleared Hall"]
  expect flood_at(30).after("{down}c").rows()[23] == "Ash is cleared. It's booked into Hall."
  expect flood_at(30).after("cu").village_rows() == flood_at(30).village_rows()
}

test "the selected village's route is listed road by road" {
  expect flood_at(30).lower_rows() == [
    "Leave by 01:14 for Hall, 15 min away.",
    "Take To So far Road",
    "Mill Lane Ash 5 min under in 0:49:59",
    "Ford Hall 15 min under in 1:29:59",
  ]
  expect flood_at(30).after("{down}{down}").lower_rows()[0]
    == "No closure is forecast on the way to Hall, 50 min away."
}

test "a village that's cut off is offered no route, and its own roads are listed" {
  expect flood_at(85).lower_rows() == [
    "No route stays open. The last departure was 01:14.",
    "Road Joins State Water / limit",
    "Mill Lane Birch – Ash UNDER WATER STALE 2.08 / 2.00 m",
    "Causeway Birch – Hall under in 0:04:59 STALE 2.41 / 2.50 m",
  ]
}

test "each road has its state and its projected water" {
  expect flood_at(30, rising + "00:20, Causeway, closed").after("rl").lower_rows()[1..] == [
    "Ford Ash – Hall LOST 1.50 / 3.00 m",
    "Mill Lane Birch – Ash under in 0:49:59 1.16 / 2.00 m",
    "Causeway Birch – Hall REPORTED CLOSED 1.50 / 2.50 m",
    "Ridge Crag – Hall never floods",
  ]
  expect flood_at(30, "").after("r").lower_rows()[1] == "Ford Ash – Hall NO READING"
}

test "l loses the selected road, which reorders the villages, and u brings it back" {
  to_ridge = "r" + down.repeat(3)
  expect flood_at(30).after("{to_ridge}l").village_rows()[0] == "Crag CUT OFF"
  expect flood_at(30).after("{to_ridge}lu").village_rows() == flood_at(30).village_rows()
  expect flood_at(30).after("rcvl").village_rows() == flood_at(30).village_rows()
}

test "the example runs as README.md shows" {
  var drill = Drill.new(example_map, example_reports, "2027-01-07 14:00")
  expect drill.rows()[..2] == [
    "LAST DRY ROAD 1 cut off · 6 to leave · 0 cleared DRILL Thu 7 Jan 14:00:00",
    "STALE: Sallow Brook (45 min old)",
  ]
  expect drill.village_rows()[..3] == [
    "Kettle End CUT OFF STALE",
    "Sallow 0:03:59 14:03 Osier Track High School",
    "Eel Marsh 0:14:21 14:24 The Causeway High School",
  ]
  drill.press("rl")
  expect drill.shows("Mill Lane is lost.") and drill.shows("Ashby CUT OFF")
  expect drill.after("u").shows("Ashby 1:06:54")
}

test "correcting a fresh reading gives the time back, even if it isn't the newest" {
  right = example_reports
  var drill = Drill.new(example_map, right, "2027-01-07 14:00")
  drill.rewrite(right.replace("13:45, Abbey Weir, 2.08", "13:45, Abbey Weir, 0.08"))
  drill.wait(15 * 60)
  expect drill.shows("Ashby 0:14:35 14:29 Mill Lane")

  if each(true, false) {
    drill.rewrite(right)
  } else {
    drill.file = right
    drill.restart(0)
  }

  expect drill.shows("Ashby 0:39:55 14:54 Mill Lane")
}

test "a stale gauge's countdowns outlast a file that's caught halfway through being rewritten" {
  half = "1970-01-01 00:00, Weir, 1\n1970-01-01 00:10, Weir, 2\n"
  whole = half + "1970-01-01 00:30, Weir, 2\n1970-01-01 00:50, Weir, 2\n"
  var drill = Drill.new(sample.map, whole, "1970-01-01 01:25")
  drill.rewrite(each("", half))
  if each(true, false) { drill.restart(0) }
  drill.rewrite(whole)
  expect drill.shows("Ash 9:14:59 STALE 10:39 Ford")
}

test "emptying the file for a moment doesn't let a stale reading extend a countdown" {
  var drill = Drill.new(sample.map, "1970-01-01 00:00, Weir, 0\n", "1970-01-01 01:10")
  drill.report("1970-01-01 01:00, Weir, 2")
  drill.report("1970-01-01 00:35, Weir, 2")
  whole = drill.file
  drill.rewrite("")
  drill.rewrite(whole)
  expect drill.shows("Ash 0:09:59 01:19 Ford")
}

test "a gauge shows its age, and a stale one is named above the villages" {
  expect flood_at(40).after("g").lower_rows()[1] == "Weir ▁█ 1.50 m 10 min +1.00 m/h"
  expect not flood_at(60).after("g").rows().any(row => row.contains("STALE"))

  stale = flood_at(61, "1970-01-01 00:00, Weir, 1\n")
  expect stale.after("g").lower_rows()[1] == "Weir ▁ 1.00 m 61 min STALE +0.10 m/h assumed"
  expect stale.after(each("v", "r", "g", "w")).rows()[1] == "STALE: Weir (61 min old)"
}

test "bad lines and missing or early readings are warned of" {
  var flood = flood_at(30, "oops\n1970-01-01 01:00, Weir, 1\n01:00, Fjord, closed")
  expect flood.rows()[1] == "4 WARNINGS: Weir has no reading, so its roads aren't used."
  expect flood.warnings()[1..] == [
    "Weir has a reading dated ahead (01:00), which isn't used yet.",
    "Report line 3: there's no road called 'Fjord'",
    "Report line 1: expected 'TIME, GAUGE, METRES' or 'TIME, ROAD, closed'",
  ]

  flood.app.is_drill = true
  expect flood.warnings().size == 3 and flood.rows()[0].contains("DRILL")
  expect flood_at(30).after("w").lower_rows() == ["There's nothing to warn of."]
}

test "a gauge whose first reading arrives stale is still warned of" {
  var drill = Drill.new(sample.map, "", "1970-01-01 01:05")
  drill.rewrite(rising)
  expect drill.shows("Ash CUT OFF")
  expect drill.shows("WARNING: Weir's roads aren't used until it has a fresh reading.")
}

type Minute = Int where 0 <= it <= 59
type Files = List<List<Minute>> where it.size <= 4

test "a road is unused for want of a reading exactly when a warning says so" (files: Files) {
  var drill = Drill.new(sample.map, each("", rising), "1970-01-01 01:10")
  drill.press("r")
  for minutes in files {
    lines = minutes.first_items(3).map(minute => "1970-01-01 00:{minute.zero_pad(2)}, Weir, 1\n")
    drill.rewrite(lines.join(""))
    expect drill.shows("NO READING") == drill.shows("roads aren't used")
  }
}

test "a saved mark that's not on the map is warned of" {
  earlier_map = sample.map + "\nvillage Elm\nroad Old Road, from Elm, to Hall, 5 min"
  var drill = Drill.new(earlier_map, rising, "1970-01-01 00:30")
  drill.press("r{end}l")
  drill.press_on("Elm", "c")
  drill.restart(0, sample.map)
  expect drill.rows()[1] == "2 WARNINGS: Old Road was marked lost, but isn't on the map."
  expect drill.warnings()[1] == "Elm was marked cleared, but isn't on the map."
}

test "a gauge may be silent, steady or hours old" {
  steady = "1970-01-01 00:00, Weir, 1\n1970-01-01 00:30, Weir, 1\n"
  expect flood_at(30, "").after("g").lower_rows()[1] == "Weir NO READING"
  expect flood_at(30, steady).after("g").lower_rows()[1] == "Weir ▁▁ 1.00 m 0 min not rising"
  expect flood_at(210, steady).rows()[1] == "STALE: Weir (3 h old)"
}

test "a map with no roads or gauges can be browsed" {
  var drill = Drill.new("village Ash\nshelter Hall", "", "1970-01-01 00:00")
  expect drill.lower_rows()[0] == "No open road leads to a shelter."
  drill.press("rlu{down}g{down}w{down}v")
  expect drill.village_rows() == ["Ash CUT OFF"]
}

test "a report can't send commands to the terminal" {
  rows = flood_at(30, rising + "now, \x1b[2J, closed").after("w").rows()
  expect rows[1].contains("no road called") and not rows.any(row => row.contains("\x1b"))
}

test "the help fits on one line of 80 columns, and names every other pane" {
  var drill = Drill.new(sample.map, rising, "1970-01-01 00:30")
  open = each(Pane.all)
  drill.press("{open.key}{each("", "\t")}")
  help = drill.rows()[23]
  expect drill.rows()[22].starts_with("╰") and help.ends_with("q quit")
  expect Pane.all.all(pane => pane == open or help.contains("{pane.key} {pane.help}"))
}

test "a notice takes the place of the help for a few seconds" {
  var flood = flood_at(30).after("c")
  expect not flood.shows("quit")
  flood.session.advance(notice_time)
  flood.draw()
  expect flood.shows("quit")
}

test "whatever keys are pressed, no closed road is suggested" (choices: List<u8>) {
  var flood = flood_at(30, rising + "00:20, Causeway, closed")
  for choice in choices.first_items(40) {
    events = flood.session.active_events()
    flood.session.send_event(events[choice % events.size])
    flood.wait(choice)
    app = flood.app
    for leg in app.board.route_at(app.now, app.village) {
      expect leg.road != sample.causeway and app.board.road_marks[leg.road] is :unmarked
    }
  }
}

test "a screen of any size can be drawn" (columns: u8, rows: u8) {
  var flood = flood_at(70)
  flood.session = ui.Session.new((Int(columns), Int(rows)))
  flood.app.pane = each(Pane.all)
  flood.draw()
  expect flood.rows().size <= max(Int(rows), 1)
}
