// The list of roads, with the water that's projected at each.
import extra/term_ui as ui
import extra/tui { Style }
import ./app { App }
import ./forecast
import ./rows
import ./table_view
import ./wording

table Column | layout: ui.TableColumn {
  road       | ui.TableColumn { title: "Road", width: :weighted(3) }
  joins      | ui.TableColumn { title: "Joins", width: :weighted(4) }
  state      | ui.TableColumn { title: "State", width: :fixed(17) }
  stale_mark | ui.TableColumn { title: "", width: :fixed(5) }
  water      | ui.TableColumn { title: "Water / limit", width: :fixed(17), align: :right }
}

const columns = Column.all.map(column => (column, column.layout))

pub fn show(edit app: App) {
  ui.panel("Roads", height: :fill, () => {
    app.road =
      list("roads", app, List.filled_by(app.board.valley.roads.size, road => road), app.road)
    if ui.is_pressed(:char('l'), help: "lost") { app.mark_lost(:road(app.road), true) }
    if ui.is_pressed(:char('u'), help: "unmark") { app.mark_lost(:road(app.road), false) }
  })
}

// Returns the selected row.
pub fn list(name: Str, app: App, roads: [Size], selected: Size) -> Size {
  table_view.list(name, columns, roads.size, selected, (row, column) => {
    cell(app, roads[row], column)
  })
}

fn cell(app: App, index: Size, column: Column) -> (Text, Style) {
  claim if column is :stale_mark {
    result.0 == if app.is_road_stale(index) { "STALE" } else { "" }
  }

  places = app.board.valley.places
  road = app.board.valley.roads[index]
  match column {
    :road => (road.name, wording.plain)
    :joins => ("{places[road.from].name} – {places[road.to].name}", wording.quiet)
    :state => state(app, index)
    :stale_mark => stale_mark(app, index)
    :water => (water(app, index), wording.plain)
  }
}

pub fn state(app: App, road: Size) -> (Text, Style) {
  open_until = app.board.open_until(road)
  text: Text = match (app.board.road_marks[road], open_until) {
    (:reported, _) => "REPORTED CLOSED"
    (:lost, _) => "LOST"
    (_, :impossible) => "NO READING"
    (_, :at(last)) if last < app.now => "UNDER WATER"
    (_, :at(last)) => "under in {wording.countdown(last - app.now)}"
    _ if app.board.valley.roads[road].low_point is none => "never floods"
    else => "dry, not rising"
  }

  (text, wording.urgency(open_until, app.now))
}

pub fn stale_mark(app: App, road: Size) -> (Text, Style) {
  (if app.board.has_stale_gauge(road) { "STALE" } else { "" }, wording.stale)
}

fn water(app: App, road: Size) -> Text {
  low_point = app.board.valley.roads[road].low_point else return ""
  outlook = app.board.flood.outlooks[low_point.gauge] else return ""
  readings = forecast.taken_by(app.reports.readings[low_point.gauge], app.now)
  level = forecast.local_level(low_point, readings, outlook.rise, app.now)
  "{rows.metres(level.floor_div(10) * 10)} / {rows.metres(low_point.height)} m"
}
