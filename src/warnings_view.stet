// Whatever the volunteers should know before they trust the countdowns.
import extra/term_ui as ui
import ./app { App }
import ./board { booked_totals }
import ./deadline { is_in_time, is_no_later }
import ./forecast
import ./reports { Reading }
import ./rows { metres }
import ./wording

// A fall of this many millimetres is warned of, while it's among this many of the last readings.
const suspect_fall = 1000
const readings_checked = 5

// These stay above the villages, whichever pane is open.
pub fn banners(app: App) {
  stale = stale_gauges(app)
    .map(((gauge, age)) => "{app.board.valley.gauges[gauge].name} ({wording.age(age)} old)")
  if not stale.is_empty() { ui.label(" STALE: {stale.join(", ")}", style: wording.stale) }

  warnings = board_warnings(app)
  count = warnings.size + app.reports.bad_lines.size
  if count > 0 {
    ui.label(
      " {count.with_noun("WARNING", "WARNINGS")}: {warning(app, warnings, 0)}",
      style: wording.danger,
    )
  }
}

// Returns each stale gauge, with the age of its newest reading.
fn stale_gauges(app: App) -> List<(Size, Int)> {
  claim every gauge in 0..app.board.valley.gauges.size {
    app.is_gauge_stale(gauge) == any listed in result { listed.0 == gauge }
  }

  var stale = List<(Size, Int)>()
  for gauge, outlook in app.board.flood.outlooks {
    if outlook is some(found) and found.is_stale { stale.push((gauge, app.now - found.newest.at)) }
  }

  stale
}

pub fn show(edit app: App) {
  warnings = board_warnings(app)
  count = warnings.size + app.reports.bad_lines.size
  ui.panel("Warnings", height: :fill, () => {
    if count == 0 {
      ui.label("There's nothing to warn of.", style: wording.quiet)
    }

    app.detail_row =
      ui.list("warnings", count, app.detail_row, row => ui.text(warning(app, warnings, row)))
  })
}

// The bad lines follow the other warnings, newest first. There may be very many, so each is only
// worded when it's shown.
fn warning(app: App, warnings: [Text], row: Size) -> Text {
  if row < warnings.size { return warnings[row] }
  bad_lines = app.reports.bad_lines
  bad = bad_lines[bad_lines.size - 1 - (row - warnings.size)]
  "Report line {bad.line_number}: {bad.reason}"
}

fn board_warnings(app: App) -> List<Text> {
  var warnings = List<Text>()
  if app.read_warning is some(text) { warnings.push(text) }
  if app.save_warning is some(text) { warnings.push(text) }

  (awaited, held_back) = (awaited_gauges(app), held_back_gauges(app))
  for index, gauge in app.board.valley.gauges {
    readings = app.reports.readings[index]
    taken = forecast.taken_by(readings, app.now).size
    if latest_suspect_fall(readings[..taken]) is some((before, after)) {
      fall = "from {metres(before.level)} m to {metres(after.level)} m"
      time = wording.clock(after.at, app.now, app.local_zone)
      warnings.push("{gauge.name} fell {fall} at {time}. Check both readings.")
    }

    if taken == 0 {
      warnings.push("{gauge.name} has no reading, so its roads aren't used.")
    } else if awaited.has(index) {
      warnings.push("{gauge.name}'s roads aren't used until it has a fresh reading.")
    } else if held_back.has(index) {
      warnings.push("{gauge.name}: earlier closings are kept until it has a fresh reading.")
    }

    // In a drill, the readings that are still to come are the script.
    if readings.get(taken) is some(next) and not app.is_drill {
      time = wording.clock(next.at, app.now, app.local_zone)
      warnings.push("{gauge.name} has a reading dated ahead ({time}), which isn't used yet.")
    }
  }

  warnings.append(shelter_warnings(app))

  for name in app.strays.lost + app.strays.lost_shelters {
    warnings.push("{name} was marked lost, but isn't on the map.")
  }

  for name in app.strays.cleared {
    warnings.push("{name} was marked cleared, but isn't on the map.")
  }

  for stray in app.strays.bookings {
    missing = if app.board.valley.find_place(:village, stray.village) is none {
      "but isn't a village"
    } else {
      "which isn't a shelter"
    }

    warnings.push("{stray.village} was booked into {stray.shelter}, {missing} on the map.")
  }

  warnings
}

// Returns the readings before and after the fall.
fn latest_suspect_fall(readings: [Reading]) -> (Reading, Reading)? {
  latest = readings.last_items(readings_checked + 1)
  for index in reverse 1..latest.size {
    (before, after) = (latest[index - 1], latest[index])
    if before.level - after.level >= suspect_fall { return (before, after) }
  }

  none
}

fn shelter_warnings(app: App) -> List<Text> {
  booked = booked_totals(app.board.valley, app.board.bookings)
  heading = app.board.heading_totals(app.now)
  var villages_booked = Map<Size, Int>()
  for _, shelter in app.board.bookings { villages_booked.increment(shelter) }

  var warnings = List<Text>()
  for index, place in app.board.valley.places {
    expected = booked[index] + heading[index]
    if app.board.shelter_marks[index] is not :unmarked
        and villages_booked.get(index) is some(count) {
      guests = if booked[index] > 0 { people(booked[index]) } else { villages(count) }
      warnings.push("{place.name} is lost, with {guests} booked.")
    } else if place.limit is some(limit) and expected > limit {
      places = if limit == 1 { "place" } else { "places" }
      warnings.push("{place.name}: {people(expected)} for {limit} {places}.")
    }
  }

  warnings
}

// These numbers have no commas, as on the map.
fn people(count: Int) -> Text { "{count} {if count == 1 { "person" } else { "people" }}" }
fn villages(count: Int) -> Text { "{count} {if count == 1 { "village" } else { "villages" }}" }

// Returns the gauges that have a road which is unused for want of a reading.
fn awaited_gauges(app: App) -> Set<Size> {
  var gauges = Set<Size>()
  for index, road in app.board.valley.roads {
    low_point = road.low_point else continue
    if app.board.flood.estimates[index].dry_until is :impossible { gauges.add(low_point.gauge) }
  }

  gauges
}

// Returns the gauges that have an unmarked road whose closing is earlier than the forecast's own,
// while that one is still to come.
fn held_back_gauges(app: App) -> Set<Size> {
  claim every gauge: Size {
    result.has(gauge) == any index, road in app.board.valley.roads {
      road.low_point?.gauge == gauge
        and app.board.road_marks[index] is :unmarked
        and not is_no_later(app.board.flood.projected[index], app.board.open_until(index))
        and is_in_time(app.now, app.board.flood.projected[index])
    }
  }

  var gauges = Set<Size>()
  for index, road in app.board.valley.roads {
    low_point = road.low_point else continue
    projected = app.board.flood.projected[index]
    if app.board.road_marks[index] is :unmarked
        and app.board.open_until(index).is_before(projected)
        and projected.allows(app.now) {
      gauges.add(low_point.gauge)
    }
  }

  gauges
}
