import ./drill { Drill, afternoon_drill, down, home }
import ./sample { afternoon, two_villages }

fn drill_at(time: Str, file: Str) -> Drill { Drill.new(two_villages, file, "2027-01-07 {time}") }

test "warnings are of the files, then gauges, shelters, stray marks and report lines" {
  var drill = afternoon_drill(sample.two_shelters, afternoon + "now, Fjord, closed\n")
  drill.press("rl")
  silent_gauge = "\ngauge H, stale after 30 min, assume 0.2 m/h"
  drill.restart(0, sample.two_shelters.replace("Ford", "Wade") + silent_gauge)
  (drill.app.read_warning, drill.app.save_warning) = ("Can't read.", "Can't save.")
  expect drill.warnings() == [
    "Can't read.",
    "Can't save.",
    "H has no reading, so its roads aren't used.",
    "Hall: 330 people for 150 places.",
    "Ford was marked lost, but isn't on the map.",
    "Report line 3: there's no road called 'Fjord'",
  ]
}

test "a reading that runs on to another line isn't used, and has just that warning" {
  (first, row) = each(
    ("# night shift", "Ash 0:59:59 15:04 Ford S"),
    ("2027-01-07 14:01, Ford, closed", "Ash CUT OFF"),
    ("2027-01-07 14:02, G, 2.02", "Ash 0:59:59 15:04 Ford S"),
  )

  var drill = drill_at("14:05", afternoon + first)
  drill.report("2027-01-07 14:05, G, 2.60")
  expect drill.village_rows()[0] == row
  expect drill.warnings() == ["Report line 3: two lines seem to have run together"]
}

const kept = "G: earlier closings are kept until it has a fresh reading."

test "correcting a stale reading gives no time back, and a warning says why" {
  var drill = drill_at("14:40", afternoon.replace("2.00", "20.0"))
  expect drill.shows("Ash CUT OFF STALE") and drill.warnings().is_empty()
  drill.rewrite(afternoon)
  expect drill.shows("Ash CUT OFF STALE") and drill.warnings() == [kept]
  drill.restart(0)
  expect drill.shows("Ash CUT OFF STALE") and drill.warnings() == [kept]

  drill.report("2027-01-07 14:40, G, 2.20")
  expect drill.shows("Ash 0:49:59 15:29 Ford") and not drill.shows("STALE")
  expect drill.warnings().is_empty()
}

test "a closing that's kept is warned of unless its road is lost or closed" {
  var drill = drill_at("14:40", afternoon)
  expect drill.shows("Ash 0:24:59 STALE 15:04") and drill.warnings().is_empty()
  drill.report("2027-01-07 14:05, G, 2.00")
  expect drill.shows("Ash 0:24:59 STALE 15:04") and drill.warnings() == [kept]
  expect drill_at("14:40", drill.file).shows("Ash 0:54:59 STALE 15:34")

  drill.press("rl")
  expect drill.warnings().is_empty()
  drill.press("ru")
  expect drill.warnings() == [kept]
  drill.report("2027-01-07 14:40, Ford, closed")
  expect drill.warnings().is_empty()
}

test "the warning of a kept closing goes once the later closing has passed too" {
  var drill = drill_at("15:14:59", afternoon.replace("2.00", "20.0"))
  drill.rewrite(afternoon)
  expect drill.warnings() == [kept]
  drill.wait(1)
  expect drill.warnings().is_empty()
}

test "losing the trend behind a flurry, even briefly, gives the assumed rise until fresh news" {
  flurry = [0, 1, 2, 3, 4].map(minute => "2027-01-07 14:0{minute}, G, 2.00\n").join("")
  whole = flurry + "2027-01-07 13:50, G, 2.00\n"
  var drill = drill_at("14:05", whole)
  expect drill.shows("Ash open")
  drill.rewrite(flurry)
  drill.rewrite(whole)
  expect drill.shows("Ash 2:18:59") and drill.warnings() == [kept]
  drill.report("2027-01-07 14:05, G, 2.00")
  expect drill.shows("Ash open") and drill.warnings().is_empty()
}

test "a gauge whose roads aren't used has only that warning" {
  var drill = drill_at("14:40", "")
  drill.rewrite(afternoon)
  expect drill.warnings() == ["G's roads aren't used until it has a fresh reading."]
}

type Minute = Int where 0 <= it <= 90
type Decimetres = Int where 10 <= it <= 32
type Readings = List<(Minute, Decimetres)> where it.size <= 3
type RoadNumber = Int where 0 <= it < 4
type Event = wait(Minute) | rewrite(Readings) | append(Readings) | lose(RoadNumber) | restart
type Events = List<Event> where it.size <= 6

fn lines_of(readings: Readings) -> Text {
  readings
    .map(
      ((minute, level)) => "{Moment.from_seconds(minute * 60)}, Weir, {level / 10}.{level % 10}\n"
    )
    .join("")
}

test "one warning says so whenever a new folder would keep a road open for longer" (
  events: Events,
) {
  var drill = Drill.new(sample.map, sample.rising, "1970-01-01 01:00")
  for event in events {
    match event {
      :wait(minutes) => drill.wait(minutes * 60)
      :rewrite(readings) => drill.rewrite(lines_of(readings))
      :append(readings) => drill.rewrite(drill.file + lines_of(readings))
      :lose(road) => drill.press("r{home}{down.repeat(road)}l")
      :restart => drill.restart(0)
    }

    var warnings = drill.warnings()
    (board, now) = (drill.app.board, drill.app.now)
    last_six = copy drill.app.reports.readings[0].filter(reading => reading.at <= now).last_items(6)
    if any i in 1..last_six.size { last_six[i].level <= last_six[i - 1].level - 1000 } {
      expect warnings.remove(0).starts_with("Weir fell from")
    }

    afresh = sample.board_at(now / 60, drill.file)
    is_held_back = [sample.ford, sample.mill_lane, sample.causeway].any(
      road => board.road_marks[road] is :unmarked
        and board.open_until(road).is_before(afresh.open_until(road))
        and afresh.open_until(road).allows(now)
    )

    if warnings.any(text => text.contains("roads aren't used")) {
      expect warnings.size == 1
    } else {
      expect warnings == if is_held_back { [kept.replace("G:", "Weir:")] } else { [] }
    }
  }
}
