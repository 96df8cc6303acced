import ./drill { Drill, down, end, home, page_down, page_up, up }
import ./rows

// V1 is the most urgent, and the only one whose road is on gauge H. Nine fit on the screen.
fn twenty_villages() -> Drill {
  var map = Text("shelter S\n"), file = ""
  for gauge in ["G", "H"] {
    map.add("gauge {gauge}, stale after 30 min, assume 0.2 m/h\n")
    file.add("2027-01-07 13:45, {gauge}, 1.90\n2027-01-07 14:00, {gauge}, 2.00\n")
  }

  for n in 1..=20 {
    map.add("village V{n}\nroad R{n}, from V{n}, to S, 10 min, ")
    map.add(
      "under at {rows.metres(2100 + 50 * n)} m, on {if n == 1 { "H" } else { "G" }}, delay 0 min\n"
    )
  }

  Drill.new(map, file, "2027-01-07 14:05")
}

fn first_word(row: Str) -> Str { row.cut(' ').0 }

fn Drill.names_in_sight(self) -> List<Text> { @village_rows().map(row => Text(first_word(row))) }

// The header's title is the first thing that's highlighted.
fn Drill.highlighted_name(self) -> Text? {
  Text(first_word(try ui.highlighted_text(@frame).lines().get(1)))
}

fn Drill.urgent_line(self) -> Text? {
  Text(
    try (try @rows().first_where(row => row.starts_with("Most urgent"))).strip_prefix(
      "Most urgent: "
    )
  )
}

test "clearing the top village leaves the next ones in sight" {
  var drill = twenty_villages()
  expect drill.village_rows()[0] == "V1 0:07:29 14:12 R1 S" and drill.highlighted_name() == "V1"
  drill.press("ccc")
  expect drill.village_rows()[..2] == ["V2 0:14:59 14:19 R2 S", "V3 0:22:29 14:27 R3 S"]
  expect drill.shows("1 cleared") and drill.shows("Way out of V1 ")
  expect drill.highlighted_name() is none and drill.urgent_line() is none
  drill.press("u")
  expect drill.names_in_sight()[0] == "V1" and drill.highlighted_name() == "V1"
}

test "while the selection is out of sight, a step only selects the first village in sight" {
  var drill = twenty_villages()
  drill.press("c" + each(down, up, page_down, page_up))
  expect drill.highlighted_name() == "V2" and drill.names_in_sight()[0] == "V2"
  drill.press("c")
  expect drill.names_in_sight()[0] == "V3" and drill.shows("2 cleared")
}

test "a reading that eases the selected village doesn't take the list with it" {
  var drill = twenty_villages()
  drill.report("2027-01-07 14:05, H, 1.85")
  expect drill.village_rows()[0] == "V2 0:14:59 14:19 R2 S"
  drill.press(end)
  expect drill.village_rows().last() == "V1 open S" and drill.highlighted_name() == "V1"
}

test "a line names the most urgent village while the list is scrolled down" {
  var drill = twenty_villages()
  drill.press(end)
  expect drill.highlighted_name() == "V20" and drill.urgent_line() == "V1 0:07:29"
  drill.report("2027-01-07 14:05, R5, closed")
  expect drill.urgent_line() == "V5 CUT OFF"
  drill.press(each("r", "g", "w"))
  expect drill.urgent_line() == "V5 CUT OFF"
  drill.press("v{home}")
  expect drill.names_in_sight()[0] == "V5" and drill.highlighted_name() == "V5"
  expect drill.urgent_line() is none
}

test "a village that loses its road rises into sight" {
  var drill = twenty_villages()
  drill.press("r{down.repeat(19)}l")
  expect drill.village_rows()[..2] == ["V20 CUT OFF", "V1 0:07:29 14:12 R1 S"]
  drill.press("u")
  expect drill.names_in_sight()[0] == "V1"
}
