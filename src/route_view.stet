// The selected village's way out, road by road.
import extra/term_ui as ui
import extra/tui { Run, Style }
import ./app { App }
import ./deadline { Deadline }
import ./roads_view
import ./routes { Leg }
import ./table_view
import ./wording

table Column | layout: ui.TableColumn {
  road       | ui.TableColumn { title: "Take" }
  to         | ui.TableColumn { title: "To" }
  so_far     | ui.TableColumn { title: "So far", width: :fixed(9), align: :right }
  state      | ui.TableColumn { title: "Road", width: :fixed(17) }
  stale_mark | ui.TableColumn { title: "", width: :fixed(5) }
}

const columns = Column.all.map(column => (column, column.layout))

pub fn show(edit app: App) {
  route = app.route(app.village)
  gather_by = app.board.gather_by(app.village, app.board.advice(app.now, app.village))
  ui.panel(title(app), height: :fill, () => {
    // With two times, even an ordinary shelter's name can take the sentence past 80 columns.
    ui.styled_text(
      [Run { text: summary(app, route, gather_by), style: wording.urgency(gather_by, app.now) }],
      wraps: gather_by != app.board.leave_by(app.now, app.village),
    )
    if trouble(app) is some(text) { ui.label(text, style: wording.danger) }
    if not (route.is_empty() or gather_by.allows(app.now) or app.board.cleared.has(app.village)) {
      ui.label("The time to start gathering has passed.", style: wording.danger)
    }

    if route.is_empty() {
      app.detail_row = roads_view.list("route", app, own_roads(app), app.detail_row)
    } else {
      app.detail_row = table_view.list(
        "route",
        columns,
        route.size,
        app.detail_row,
        (row, column) => { cell(app, route[row], column) },
      )
    }
  })
}

// The list of villages may have had to cut the shelter's name short.
fn title(app: App) -> Text {
  start = "Way out of {app.village_name()}"
  shelter = app.board.bookings.get(app.village) else return start
  "{start} (booked into {app.board.valley.places[shelter].name})"
}

fn summary(app: App, route: [Leg], gather_by: Deadline) -> Text {
  time = if app.board.leave_by(app.now, app.village) is :at(last) {
    some(wording.clock(last, app.now, app.local_zone))
  } else {
    none
  }

  end = route.last() else {
    departure = time else return "No open road leads to a shelter."
    return "No route stays open. The last departure was {departure}."
  }

  shelter = "{app.board.valley.places[end.to].name}, {end.seconds_so_far / 60} min away"
  departure = time else return "No closure is forecast on the way to {shelter}."
  if app.board.valley.places[app.village].gathering > 0 and gather_by is :at(last) {
    start = wording.clock(last, app.now, app.local_zone)
    return "Start gathering by {start}, and leave by {departure} for {shelter}."
  }

  "Leave by {departure} for {shelter}."
}

// Says what's behind a REBOOK or a NO ROOM.
fn trouble(app: App) -> Text? {
  status = app.board.advice(app.now, app.village).status
  if status is :in_reach | :cut_off { return none }
  if status is :no_room { return "No shelter within reach has room." }
  own = app.board.bookings.get(app.village) else panic("only a booked village has REBOOK")
  reason = if app.board.shelter_marks[own] is :unmarked { "out of reach" } else { "lost" }
  "It's booked into {app.board.valley.places[own].name}, which is {reason}."
}

fn cell(app: App, leg: Leg, column: Column) -> (Text, Style) {
  claim if column is :stale_mark {
    result.0 == if app.is_road_stale(leg.road) { "STALE" } else { "" }
  }

  match column {
    :road => (app.board.valley.roads[leg.road].name, wording.plain)
    :to => (app.board.valley.places[leg.to].name, wording.plain)
    :so_far => ("{leg.seconds_so_far / 60} min", wording.plain)
    :state => roads_view.state(app, leg.road)
    :stale_mark => roads_view.stale_mark(app, leg.road)
  }
}

fn own_roads(app: App) -> List<Size> {
  var roads = List<Size>()
  for index, road in app.board.valley.roads {
    if road.from == app.village or road.to == app.village { roads.push(index) }
  }

  roads
}
