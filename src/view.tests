// A Session runs the view with no terminal.
import zone { Zone }
import ./reports { Reports }
import ./saved { Marks, Saved }
import ./valley { Valley }
import ./drill { Drill }
import ./sample { board_at, read, rising }

const down = "\x1b[B"

fn app_at(minute: Int, file: Str = rising) -> App {
  App.new(board_at(minute, file), read(file), Zone.new_utc(), minute * 60)
}

fn render(edit session: ui.Session, edit app: App) -> tui.Frame {
  session.render((edit provider) => with ui.View = edit provider { show(edit app) })
}

// Returns the screen's rows after these keys, without borders or extra spaces.
fn rows_after(keys: Str, take app: App) -> List<Text> {
  var session = ui.Session.new((80, 24))
  session.send_keys(keys)
  render(edit session, edit app)
    .text()
    .lines()
    .map(line => line.replace("│", " ").words().list().join(" "))
}

fn village_rows(keys: Str, take app: App) -> List<Text> {
  rows = rows_after(keys, app)
  top = rows.find_where(row => row.starts_with("Village Time left")) else panic("there's a heading")
  copy rows[top + 1..top + 4]
}

test "each village has its countdown, its last dry road and its shelter" {
  expect rows_after("", app_at(30))[0]
    == "LAST DRY ROAD 0 cut off · 3 to leave · 0 cleared Thu 1 Jan 00:30:00"
  expect village_rows("", app_at(30))
    == ["Birch 0:44:59 01:14 Mill Lane Hall", "Ash 1:19:59 01:49 Ford Hall", "Crag open Hall"]
}

test "a countdown that rests on a stale gauge is marked, and runs out into CUT OFF" {
  var app = app_at(30)
  app.advance(75 * 60 - 1)
  expect village_rows("", app)[0] == "Birch 0:00:00 STALE 01:14 Mill Lane Hall"
  app.advance(75 * 60)
  expect village_rows("", app)
    == ["Birch CUT OFF STALE", "Ash 0:34:59 STALE 01:49 Ford Hall", "Crag open Hall"]
  expect rows_after("", app)[0].contains("1 cut off · 2 to leave")
}

test "c clears one village however long it's held, and u brings it back" {
  expect village_rows("ccc", app_at(30))
    == ["Ash 1:19:59 01:49 Ford Hall", "Crag open Hall", "Birch cleared Hall"]
  expect rows_after("{down}c", app_at(30))[23] == "Ash is cleared. It's booked into Hall."
  expect village_rows("cu", app_at(30)) == village_rows("", app_at(30))
}

fn lower_rows(keys: Str, take app: App) -> List<Text> {
  rows = rows_after(keys, app)
  top = rows.find_last_where(row => row.starts_with("╭") or row.starts_with("┌"))
    else panic("there's a panel")
  rows[top + 1..22].filter(row => not row.is_empty())
}

test "the selected village's route is listed road by road" {
  expect lower_rows("", app_at(30)) == [
    "Leave by 01:14 for Hall, 15 min away.",
    "Take To So far Road",
    "Mill Lane Ash 5 min under in 0:49:59",
    "Ford Hall 15 min under in 1:29:59",
  ]
  expect lower_rows("{down}{down}", app_at(30))[0]
    == "No closure is forecast on the way to Hall, 50 min away."
}

test "a village that's cut off is offered no route, and its own roads are listed" {
  expect lower_rows("", app_at(85)) == [
    "No route stays open. The last departure was 01:14.",
    "Road Joins State Water / limit",
    "Mill Lane Birch – Ash UNDER WATER STALE 2.08 / 2.00 m",
    "Causeway Birch – Hall under in 0:04:59 STALE 2.41 / 2.50 m",
  ]
}

test "each road has its state and its projected water" {
  expect lower_rows("rl", app_at(30, rising + "00:20, Causeway, closed"))[1..] == [
    "Ford Ash – Hall LOST 1.50 / 3.00 m",
    "Mill Lane Birch – Ash under in 0:49:59 1.16 / 2.00 m",
    "Causeway Birch – Hall REPORTED CLOSED 1.50 / 2.50 m",
    "Ridge Crag – Hall never floods",
  ]
  expect lower_rows("r", app_at(30, ""))[1] == "Ford Ash – Hall NO READING"
}

test "l loses the selected road, which reorders the villages, and u brings it back" {
  to_ridge = "r" + down.repeat(3)
  expect village_rows("{to_ridge}l", app_at(30))[0] == "Crag CUT OFF"
  expect village_rows("{to_ridge}lu", app_at(30)) == village_rows("", app_at(30))
  expect village_rows("rcvl", app_at(30)) == village_rows("", app_at(30))
}

test "u doesn't reopen a road that's reported closed" {
  rows = rows_after("ru", app_at(30, rising + "00:20, Ford, closed"))
  expect rows[23] == "Ford is closed by a line in the reports file."
}

test "a route passes through a shelter that's reported closed, and ends at another" {
  var drill = Drill.new(sample.two_shelters, sample.afternoon, "2027-01-07 14:05")
  drill.report("2027-01-07 14:05, Hall, closed")
  expect drill.shows("Elm 0:19:59 14:24 Bridge School") and drill.shows("Ford Hall 10 min")
}

const example_map: [u8] = embed "../example/map.txt"
const example_reports: [u8] = embed "../example/reports.txt"

// The line is the 18th in the reports file.
fn example_with(line: Str) -> Drill {
  var drill = Drill.new(example_map.utf8_lossy(), example_reports.utf8_lossy(), "2027-01-07 14:00")
  drill.report("2027-01-07 14:00, {line}")
  drill
}

test "a closure counts when a remark follows it with no comma" {
  said = each("closed - tree down", "Closed.", "CLOSED (tree down, both lanes)")
  var drill = example_with("Mill Lane, {said}")
  expect drill.shows("Ashby CUT OFF") and drill.shows("Sallow CUT OFF") and drill.shows("3 cut off")
  drill.press("r")
  expect drill.rows().any(row => row.starts_with("Mill Lane") and row.contains("REPORTED CLOSED"))
  expect not drill.shows("WARNING")
}

test "a closure with a remark is for the road, where a gauge has the same name" {
  var drill = example_with("Holm Bridge, closed by police")
  expect drill.shows("Nether Holm CUT OFF") and not drill.shows("WARNING")
  drill.press("r")
  expect drill.rows().any(row => row.starts_with("Holm Bridge") and row.contains("REPORTED CLOSED"))
  drill.press("g")
  expect drill.rows().any(row => row.starts_with("Holm Bridge") and row.contains(" 1.39 m "))
}

test "another word doesn't close a road, and the warning says which one does" {
  drill = example_with("Mill Lane, {each("shut", "closedown", "not closed")}")
  expect drill.shows("Ashby 1:06:54 15:06 Mill Lane")
  expect drill.rows().has(`1 WARNING: Report line 18: Mill Lane is a road, and "closed" closes it`)
}

test "another word is taken for a bad height, where a gauge has the road's name" {
  drill = example_with("Holm Bridge, shut")
  expect drill.rows().has("1 WARNING: Report line 18: expected a height like '2.35', not 'shut'")
}

test "correcting a fresh reading gives the time back, even if it isn't the newest" {
  right = example_reports.utf8_lossy()
  var drill = Drill.new(example_map.utf8_lossy(), right, "2027-01-07 14:00")
  drill.rewrite(right.replace("13:45, Abbey Weir, 2.08", "13:45, Abbey Weir, 0.08"))
  drill.wait(15 * 60)
  expect drill.shows("Ashby 0:14:35 14:29 Mill Lane")

  if each(true, false) {
    drill.rewrite(right)
  } else {
    drill.file = right
    drill.restart(0)
  }

  expect drill.shows("Ashby 0:39:55 14:54 Mill Lane")
}

test "a stale gauge's countdowns outlast a file that's caught halfway through being rewritten" {
  half = "1970-01-01 00:00, Weir, 1\n1970-01-01 00:10, Weir, 2\n"
  whole = half + "1970-01-01 00:30, Weir, 2\n1970-01-01 00:50, Weir, 2\n"
  var drill = Drill.new(sample.map, whole, "1970-01-01 01:25")
  drill.rewrite(each("", half))
  if each(true, false) { drill.restart(0) }
  drill.rewrite(whole)
  expect drill.shows("Ash 9:14:59 STALE 10:39 Ford")
}

test "emptying the file for a moment doesn't let a stale reading extend a countdown" {
  var drill = Drill.new(sample.map, "1970-01-01 00:00, Weir, 0\n", "1970-01-01 01:10")
  drill.report("1970-01-01 01:00, Weir, 2")
  drill.report("1970-01-01 00:35, Weir, 2")
  whole = drill.file
  drill.rewrite("")
  drill.rewrite(whole)
  expect drill.shows("Ash 0:09:59 01:19 Ford")
}

test "a gauge shows its age, and a stale one is named above the villages" {
  expect lower_rows("g", app_at(40))[1] == "Weir ▁█ 1.50 m 10 min +1.00 m/h"
  expect not rows_after("g", app_at(60)).any(row => row.contains("STALE"))

  stale = app_at(61, "1970-01-01 00:00, Weir, 1\n")
  expect lower_rows("g", stale)[1] == "Weir ▁ 1.00 m 61 min STALE +0.10 m/h assumed"
  expect rows_after(each("v", "r", "g", "w"), stale)[1] == "STALE: Weir (61 min old)"
}

test "bad lines and missing or early readings are warned of" {
  var app = app_at(30, "oops\n1970-01-01 01:00, Weir, 1\n01:00, Fjord, closed")
  expect rows_after("", app)[1] == "4 WARNINGS: Weir has no reading, so its roads aren't used."
  expect lower_rows("w", app)[1..] == [
    "Weir has a reading dated ahead (01:00), which isn't used yet.",
    "Report line 3: there's no road called 'Fjord'",
    "Report line 1: expected 'TIME, GAUGE, METRES' or 'TIME, ROAD, closed'",
  ]

  app.is_drill = true
  expect lower_rows("w", app).size == 3 and rows_after("", app)[0].contains("DRILL")
  expect lower_rows("w", app_at(30)) == ["There's nothing to warn of."]
}

test "a gauge whose first reading arrives stale is still warned of" {
  var drill = Drill.new(sample.map, "", "1970-01-01 01:05")
  drill.rewrite(rising)
  expect drill.shows("Ash CUT OFF")
  expect drill.shows("WARNING: Weir's roads aren't used until it has a fresh reading.")
}

type Minute = Int where 0 <= it <= 59
type Files = List<List<Minute>> where it.size <= 4

test "a road is unused for want of a reading exactly when a warning says so" (files: Files) {
  var drill = Drill.new(sample.map, each("", rising), "1970-01-01 01:10")
  drill.press("r")
  for minutes in files {
    lines = minutes.first_items(3).map(minute => "1970-01-01 00:{minute.zero_pad(2)}, Weir, 1\n")
    drill.rewrite(lines.join(""))
    expect drill.shows("NO READING") == drill.shows("roads aren't used")
  }
}

test "a saved mark that's not on the map is warned of" {
  strays = Marks { lost: ["Old Road"], cleared: ["Elm"] }
  app = App.new(board_at(30), read(rising), Zone.new_utc(), 30 * 60, strays)
  expect rows_after("", app)[1] == "2 WARNINGS: Old Road was marked lost, but isn't on the map."
  expect lower_rows("w", app)[1] == "Elm was marked cleared, but isn't on the map."
}

test "a gauge may be silent, steady or hours old" {
  steady = "1970-01-01 00:00, Weir, 1\n1970-01-01 00:30, Weir, 1\n"
  expect lower_rows("g", app_at(30, ""))[1] == "Weir NO READING"
  expect lower_rows("g", app_at(30, steady))[1] == "Weir ▁▁ 1.00 m 0 min not rising"
  expect rows_after("", app_at(210, steady))[1] == "STALE: Weir (3 h old)"
}

test "a map with no roads or gauges can be browsed" {
  bare = Valley.parse("village Ash\nshelter Hall")
  empty = Reports.parse("", bare, Zone.new_utc())
  app = App.new(Saved {}.restore(bare, empty, 0).0, empty, Zone.new_utc(), 0)
  expect village_rows("rlu{down}g{down}w{down}v", app)[0] == "Ash CUT OFF"
  expect lower_rows("", app)[0] == "No open road leads to a shelter."
}

test "a report can't send commands to the terminal" {
  rows = rows_after("w", app_at(30, rising + "now, \x1b[2J, closed"))
  expect rows[1].contains("no road called") and not rows.any(row => row.contains("\x1b"))
}

test "the help fits on one line of 80 columns, and names every other pane" {
  var drill = Drill.new(sample.map, rising, "1970-01-01 00:30")
  open = each(Pane.all)
  drill.press("{open.key}{each("", "\t")}")
  help = drill.rows()[23]
  expect drill.rows()[22].starts_with("╰") and help.ends_with("q quit")
  expect Pane.all.all(pane => pane == open or help.contains("{pane.key} {pane.help}"))
}

test "a notice takes the place of the help for a few seconds" {
  var app = app_at(30), session = ui.Session.new((80, 24))
  session.send_keys("c")
  expect not render(edit session, edit app).text().contains("quit")
  session.advance(notice_time)
  expect render(edit session, edit app).text().contains("quit")
}

test "whatever keys are pressed, no closed road is suggested" (choices: List<u8>) {
  var app = app_at(30, rising + "00:20, Causeway, closed"), session = ui.Session.new((80, 24))
  _ = render(edit session, edit app)
  for choice in choices.first_items(40) {
    events = session.active_events()
    session.send_event(events[choice % events.size])
    app.advance(app.now + choice)
    _ = render(edit session, edit app)
    for leg in app.board.route_at(app.now, app.village) {
      expect leg.road != sample.causeway and app.board.road_marks[leg.road] is :unmarked
    }
  }
}

test "a screen of any size can be drawn" (columns: u8, rows: u8) {
  var app = app_at(70), session = ui.Session.new((Int(columns), Int(rows)))
  app.pane = each(Pane.all)
  expect render(edit session, edit app).text().lines().size <= max(Int(rows), 1)
}
