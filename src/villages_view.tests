import ./drill { Drill, afternoon_drill, down, end, home, page_down, page_up, up }
import ./rows

// V1 is the most urgent, and the only one whose road is on gauge H. Nine fit on the screen.
fn twenty_villages() -> Drill {
  var map = Text("shelter S\n"), file = ""
  for gauge in ["G", "H"] {
    map.add("gauge {gauge}, stale after 30 min, assume 0.2 m/h\n")
    file.add("2027-01-07 13:45, {gauge}, 1.90\n2027-01-07 14:00, {gauge}, 2.00\n")
  }

  for n in 1..=20 {
    map.add("village V{n}\nroad R{n}, from V{n}, to S, 10 min, ")
    map.add(
      "under at {rows.metres(2100 + 50 * n)} m, on {if n == 1 { "H" } else { "G" }}, delay 0 min\n"
    )
  }

  afternoon_drill(map, file)
}

fn first_word(row: Str) -> Str { row.cut(' ').0 }

fn Drill.names_in_sight(self) -> List<Text> { @village_rows().map(row => Text(first_word(row))) }

// The header's title is the first thing that's highlighted.
fn Drill.highlighted_name(self) -> Text? {
  Text(first_word(try ui.highlighted_text(@frame).lines().get(1)))
}

fn Drill.urgent_line(self) -> Text? {
  Text(
    try (try @rows().first_where(row => row.starts_with("Most urgent"))).strip_prefix(
      "Most urgent: "
    )
  )
}

test "clearing the top village leaves the next ones in sight" {
  var drill = twenty_villages()
  expect drill.village_rows()[0] == "V1 0:07:29 14:12 R1 S" and drill.highlighted_name() == "V1"
  drill.press("ccc")
  expect drill.village_rows()[..2] == ["V2 0:14:59 14:19 R2 S", "V3 0:22:29 14:27 R3 S"]
  expect drill.shows("1 cleared") and drill.shows("Way out of V1 ")
  expect drill.highlighted_name() is none and drill.urgent_line() is none
  drill.press("u")
  expect drill.names_in_sight()[0] == "V1" and drill.highlighted_name() == "V1"
}

test "while the selection is out of sight, a step only selects the first village in sight" {
  var drill = twenty_villages()
  drill.press("c" + each(down, up, page_down, page_up))
  expect drill.highlighted_name() == "V2" and drill.names_in_sight()[0] == "V2"
  drill.press("c")
  expect drill.names_in_sight()[0] == "V3" and drill.shows("2 cleared")
}

test "a reading that eases the selected village doesn't take the list with it" {
  var drill = twenty_villages()
  drill.report("2027-01-07 14:05, H, 1.85")
  expect drill.village_rows()[0] == "V2 0:14:59 14:19 R2 S"
  drill.press(end)
  expect drill.village_rows().last() == "V1 open S" and drill.highlighted_name() == "V1"
}

test "a line names the most urgent village while the list is scrolled down" {
  var drill = twenty_villages()
  drill.press(end)
  expect drill.highlighted_name() == "V20" and drill.urgent_line() == "V1 0:07:29"
  drill.report("2027-01-07 14:05, R5, closed")
  expect drill.urgent_line() == "V5 CUT OFF"
  drill.press(each("r", "g", "w"))
  expect drill.urgent_line() == "V5 CUT OFF"
  drill.press("v{home}")
  expect drill.names_in_sight()[0] == "V5" and drill.highlighted_name() == "V5"
  expect drill.urgent_line() is none
}

test "a village that loses its road rises into sight" {
  var drill = twenty_villages()
  drill.press("r{down.repeat(19)}l")
  expect drill.village_rows()[..2] == ["V20 CUT OFF", "V1 0:07:29 14:12 R1 S"]
  drill.press("u")
  expect drill.names_in_sight()[0] == "V1"
}

test "moves keep the selection in sight, and a page skips no village" {
  var drill = twenty_villages()
  for (keys, selected, first) in [
    (up, "V1", "V1"),
    (page_down, "V9", "V1"),
    (down, "V10", "V3"),
    (page_down, "V18", "V11"),
    (page_down, "V20", "V13"),
    (down, "V20", "V13"),
    (page_up, "V12", "V12"),
    (up.repeat(10), "V2", "V2"),
    (page_up, "V1", "V1"),
    ("\t{down}\t{down}", "V2", "V1"),
  ] {
    drill.press(keys)
    expect drill.highlighted_name() == Text(selected) and drill.names_in_sight()[0] == first
  }
}

test "the urgent line counts down, and is marked when its gauge is stale" {
  var drill = twenty_villages()
  drill.press("ccc{down}c{down}c{down}c{down}c{end}")
  expect drill.urgent_line() == "V6 0:44:59"
  drill.wait(30 * 60)
  expect drill.urgent_line() == "V6 0:14:59 STALE"
}

test "there's no urgent line once all are cleared, or once the whole list fits" {
  var drill = twenty_villages()
  drill.press("{home}c".repeat(20) + end)
  expect drill.shows("20 cleared") and drill.highlighted_name() == "V20"
  expect drill.urgent_line() is none
  drill.press("u")
  expect drill.urgent_line() == "V20 2:29:59"
  drill.resize(80, 50)
  expect drill.names_in_sight().size == 20 and drill.urgent_line() is none
}

test "a long name leaves room for the time on the urgent line" {
  var map = Text("shelter S\nvillage {"Llanfair".repeat(12)}\n")
  for n in 1..=20 { map.add("village V{n}\n") }
  var drill = afternoon_drill(map, "")
  drill.press(end)
  line = drill.urgent_line() else panic("the list is scrolled")
  expect line.starts_with("LlanfairLlanfair") and line.ends_with("… CUT OFF")
}

test "the keys still move on a terminal that's too small for the list" {
  var drill = twenty_villages()
  drill.resize(each(0, 20), each(0..12))
  drill.press("{down}{down}{end}{up}")
  expect drill.app.village_name() == "V19"
}

table Press | keys: Str | is_step: Bool {
  up        | up        | true
  down      | down      | true
  page_up   | page_up   | true
  page_down | page_down | true
  home      | home      | false
  end       | end       | false
}

type Number = Int where 1 <= it <= 20

type Step =
  | move(Press)
  | clear
  | unmark
  | mark_road(Number, is_lost: Bool)
  | browse_gauges(Press)
  | closure(Number)
  | reading(is_on_h: Bool, decimetres: Number)
  | bad_line
  | wait(minutes: Number)
  | resize(extra_rows: Number)

type Steps = List<Step> where it.size <= 16

// Drawn steps are few, so they start from the top, from the middle and from the end.
const openings: List<List<Step>> = [[], [:move(:page_down), :move(:page_down)], [:move(:end)]]

// Every step leaves the focus on the villages.
fn Drill.perform(edit self, step: Step) {
  match step {
    :move(press) => @press(press.keys)
    :clear => @press("c")
    :unmark => @press("u")
    :mark_road(n, is_lost) => {
      @app.road = n - 1
      @press(if is_lost { "rlv" } else { "ruv" })
    }
    :browse_gauges(press) => @press("g{press.keys}v")
    :closure(n) => @report("now, R{n}, closed")
    :reading(is_on_h, decimetres) => {
      gauge = if is_on_h { "H" } else { "G" }
      @report("{Moment.from_seconds(@app.now)}, {gauge}, {rows.metres(1000 + 100 * decimetres)}")
    }
    :bad_line => @report("oops")
    :wait(minutes) => @wait(minutes * 60)
    :resize(extra_rows) => @resize(80, 23 + extra_rows)
  }
}

fn Drill.names_by_urgency(self) -> List<Text> {
  @app.board.villages_by_urgency(@app.now).map(village => @app.board.valley.places[village].name)
}

// How many villages are above the first one in sight.
fn Drill.hidden_above(self) -> Size {
  @names_by_urgency().find(@names_in_sight()[0]) else panic("that's a village")
}

test "the most urgent village is always named, with its time left" (steps: Steps) {
  var drill = twenty_villages()
  for step in each(openings) + steps {
    drill.perform(step)
    board = drill.app.board
    waiting =
      board.villages_by_urgency(drill.app.now).filter(village => not board.cleared.has(village))
    name = board.valley.places[waiting[0]].name
    mark = if board.rests_on_stale_gauge(drill.app.now, waiting[0]) { " STALE" } else { "" }
    expected = "{name} {time_left(drill.app, waiting[0]).0}{mark}"
    if drill.village_rows().any(row => row.starts_with(expected)) {
      expect drill.urgent_line() is none
    } else {
      expect drill.urgent_line() == expected
    }
  }
}

test "only a move scrolls the list, or changes which village a key marks" (steps: Steps) {
  var drill = twenty_villages(), chosen = Text("V1"), cleared = Set<Text>()
  for step in each(openings) + steps {
    (hidden_before, names_before) = (drill.hidden_above(), drill.names_in_sight())
    drill.perform(step)
    names = drill.names_in_sight()
    if step is :move(press) {
      if press.is_step and not names_before.has(chosen) {
        expect names == names_before and drill.highlighted_name() == names[0]
      }

      chosen = drill.highlighted_name() else panic("a move leaves the selection in sight")
    } else {
      // A list that's at its end can only use more room by showing earlier rows.
      is_filling = names.size > names_before.size and drill.hidden_above() + names.size == 20
      expect drill.hidden_above() == hidden_before
        or (is_filling and drill.hidden_above() < hidden_before)
    }

    if step is :clear { cleared.add(chosen) }
    if step is :unmark { cleared.swap_remove(chosen) }
    board = drill.app.board
    expect Set.of(board.cleared.map(village => board.valley.places[village].name)) == cleared
    expect drill.shows("Way out of {chosen} ")
    expect drill.highlighted_name() == if names.has(chosen) { some(chosen) } else { none }
  }
}

test "no warning can push the most urgent village off the screen" (said: Text) {
  var drill = twenty_villages()
  drill.wait(26 * 60)
  filler = each("\r", "\x0b", "\u{2028}", "long ", "路")
  drill.report("now, {said.replace("\n", " ").replace(",", " ")}{"x{filler}".repeat(60)}, closed")
  expect drill.shows("STALE: G") and drill.shows("1 WARNING")
  expect drill.village_rows()[0] == "V1 CUT OFF STALE"
  drill.press(end)
  expect drill.urgent_line() == "V1 CUT OFF STALE"
}
