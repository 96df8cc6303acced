// Whatever the volunteers should know before they trust the countdowns.
import extra/term_ui as ui
import ./app { App }
import ./board { booked_totals }
import ./deadline { is_in_time, is_no_later }
import ./forecast
import ./reports { Reading }
import ./rows { metres }
import ./saved { Booking }
import ./wording

// A fall of this many millimetres is warned of, while it's among this many of the last readings.
const suspect_fall = 1000
const readings_checked = 5

// These stay above the villages, whichever pane is open.
pub fn banners(app: App) {
  stale = stale_gauges(app)
    .map(((gauge, age)) => "{app.board.valley.gauges[gauge].name} ({wording.age(age)} old)")
  if not stale.is_empty() { ui.label(" STALE: {stale.join(", ")}", style: wording.stale) }

  warnings = board_warnings(app)
  count = warnings.size + app.reports.bad_lines.size
  if count > 0 {
    ui.label(
      " {count.with_noun("WARNING", "WARNINGS")}: {warning(app, warnings, 0)}",
      style: wording.danger,
    )
  }
}

// Returns each stale gauge, with the age of its newest reading.
fn stale_gauges(app: App) -> List<(Size, Int)> {
  claim every gauge in 0..app.board.valley.gauges.size {
    app.is_gauge_stale(gauge) == any listed in result { listed.0 == gauge }
  }

  var stale = List<(Size, Int)>()
  for gauge, outlook in app.board.flood.outlooks {
    if outlook is some(found) and found.is_stale { stale.push((gauge, app.now - found.newest.at)) }
  }

  stale
}

pub fn show(edit app: App) {
  warnings = board_warnings(app)
  count = warnings.size + app.reports.bad_lines.size
  ui.panel("Warnings", height: :fill, () => {
    if count == 0 {
      ui.label("There's nothing to warn of.", style: wording.quiet)
    }

    app.detail_row =
      ui.list("warnings", count, app.detail_row, row => ui.text(warning(app, warnings, row)))
  })
}

// The bad lines follow the other warnings, newest first. There may be very many, so each is only
// worded when it's shown.
fn warning(app: App, warnings: [Text], row: Size) -> Text {
  if row < warnings.size { return warnings[row] }
  bad_lines = app.reports.bad_lines
  bad = bad_lines[bad_lines.size - 1 - (row - warnings.size)]
  "Report line {bad.line_number}: {bad.reason}"
}

// The order matters, since the banner shows only the first.
fn board_warnings(app: App) -> List<Text> {
  file_warnings(app) + gauge_warnings(app) + shelter_warnings(app) + stray_warnings(app)
}

fn those_given(warnings: [Text?]) -> List<Text> { warnings.filter_map(given => given) }

fn file_warnings(app: App) -> List<Text> { those_given([app.read_warning, app.save_warning]) }

fn gauge_warnings(app: App) -> List<Text> {
  (awaited, held_back) = (awaited_gauges(app), held_back_gauges(app))
  var warnings = List<Text>()
  for gauge in 0..app.board.valley.gauges.size {
    warnings += those_given([
      fall_warning(app, gauge),
      roads_warning(app, gauge, is_awaited: awaited.has(gauge), is_held_back: held_back.has(gauge)),
      dated_ahead_warning(app, gauge),
    ])
  }

  warnings
}

fn fall_warning(app: App, gauge: Size) -> Text? {
  (before, after) = try latest_suspect_fall(forecast.taken_by(app.reports.readings[gauge], app.now))
  fall = "from {metres(before.level)} m to {metres(after.level)} m"
  time = wording.clock(after.at, app.now, app.local_zone)
  "{app.board.valley.gauges[gauge].name} fell {fall} at {time}. Check both readings."
}

// Says why the gauge's roads aren't used, or close earlier than its readings say.
fn roads_warning(app: App, gauge: Size, is_awaited: Bool, is_held_back: Bool) -> Text? {
  name = app.board.valley.gauges[gauge].name
  if forecast.taken_by(app.reports.readings[gauge], app.now).is_empty() {
    return "{name} has no reading, so its roads aren't used."
  }

  if is_awaited {
    return "{name}'s roads aren't used until it has a fresh reading."
  }

  if is_held_back {
    return "{name}: earlier closings are kept until it has a fresh reading."
  }

  none
}

fn dated_ahead_warning(app: App, gauge: Size) -> Text? {
  if app.is_drill { return none }  // The readings that are still to come are its script.
  readings = app.reports.readings[gauge]
  next = try readings.get(forecast.taken_by(readings, app.now).size)
  time = wording.clock(next.at, app.now, app.local_zone)
  "{app.board.valley.gauges[gauge].name} has a reading dated ahead ({time}), which isn't used yet."
}

fn stray_warnings(app: App) -> List<Text> {
  lost = app.strays.lost_roads + app.strays.lost_shelters
  lost.map(name => "{name} was marked lost, but isn't on the map.")
    + app.strays.cleared.map(name => "{name} was marked cleared, but isn't on the map.")
    + app.strays.bookings.map(stray => stray_booking_warning(app, stray))
}

fn stray_booking_warning(app: App, stray: Booking) -> Text {
  has_village = app.board.valley.find_place(:village, stray.village) is not none
  missing = if has_village { "which isn't a shelter" } else { "but isn't a village" }
  "{stray.village} was booked into {stray.shelter}, {missing} on the map."
}

// Returns the readings before and after the fall.
fn latest_suspect_fall(readings: [Reading]) -> (Reading, Reading)? {
  latest = readings.last_items(readings_checked + 1)
  for index in reverse 1..latest.size {
    (before, after) = (latest[index - 1], latest[index])
    if before.level - after.level >= suspect_fall { return (before, after) }
  }

  none
}

fn shelter_warnings(app: App) -> List<Text> {
  booked = booked_totals(app.board.valley, app.board.bookings)
  heading = app.board.heading_totals(app.now)
  var villages_booked = Map<Size, Int>()
  for _, shelter in app.board.bookings { villages_booked.increment(shelter) }

  var warnings = List<Text>()
  for index, place in app.board.valley.places {
    expected = booked[index] + heading[index]
    if app.board.shelter_marks[index] is not :unmarked
        and villages_booked.get(index) is some(count) {
      guests = if booked[index] > 0 { people(booked[index]) } else { villages(count) }
      warnings.push("{place.name} is lost, with {guests} booked.")
    } else if place.limit is some(limit) and expected > limit {
      places = if limit == 1 { "place" } else { "places" }
      warnings.push("{place.name}: {people(expected)} for {limit} {places}.")
    }
  }

  warnings
}

// These numbers have no commas, as on the map.
fn people(count: Int) -> Text { "{count} {if count == 1 { "person" } else { "people" }}" }
fn villages(count: Int) -> Text { "{count} {if count == 1 { "village" } else { "villages" }}" }

// Returns the gauges that have a road which is unused for want of a reading.
fn awaited_gauges(app: App) -> Set<Size> {
  var gauges = Set<Size>()
  for index, road in app.board.valley.roads {
    low_point = road.low_point else continue
    if app.board.flood.estimates[index].dry_until is :impossible { gauges.add(low_point.gauge) }
  }

  gauges
}

// Returns the gauges that have an unmarked road whose closing is earlier than the forecast's own,
// while that one is still to come.
fn held_back_gauges(app: App) -> Set<Size> {
  claim every gauge: Size {
    result.has(gauge) == any index, road in app.board.valley.roads {
      road.low_point?.gauge == gauge
        and app.board.road_marks[index] is :unmarked
        and not is_no_later(app.board.flood.projected[index], app.board.open_until(index))
        and is_in_time(app.now, app.board.flood.projected[index])
    }
  }

  var gauges = Set<Size>()
  for index, road in app.board.valley.roads {
    low_point = road.low_point else continue
    projected = app.board.flood.projected[index]
    if app.board.road_marks[index] is :unmarked
        and app.board.open_until(index).is_before(projected)
        and projected.allows(app.now) {
      gauges.add(low_point.gauge)
    }
  }

  gauges
}
