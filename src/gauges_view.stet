// The list of gauges, with each one's newest reading and its age.
import extra/term_ui as ui
import extra/tui { Style }
import ./app { App }
import ./forecast { Outlook }
import ./reports { Reading }
import ./rows
import ./table_view
import ./wording

const bars = "▁▂▃▄▅▆▇█"
const history_size = 10

table Column | layout: ui.TableColumn {
  gauge      | ui.TableColumn { title: "Gauge" }
  history    | ui.TableColumn { title: "Readings", width: :fixed(history_size) }
  level      | ui.TableColumn { title: "Level", width: :fixed(9), align: :right }
  age        | ui.TableColumn { title: "Age", width: :fixed(10), align: :right }
  stale_mark | ui.TableColumn { title: "", width: :fixed(5) }
  trend      | ui.TableColumn { title: "Forecast", width: :fixed(19) }
}

const columns = Column.all.map(column => (column, column.layout))

pub fn show(edit app: App) {
  count = app.board.valley.gauges.size
  ui.panel("Gauges", height: :fill, () => {
    app.detail_row = table_view.list("gauges", columns, count, app.detail_row, (row, column) => {
      cell(app, row, column)
    })
  })
}

fn cell(app: App, gauge: Size, column: Column) -> (Text, Style) {
  claim if column is :stale_mark {
    result.0 == if app.is_gauge_stale(gauge) { "STALE" } else { "" }
  }

  match (column, app.board.flood.outlooks[gauge]) {
    (:gauge, _) => (app.board.valley.gauges[gauge].name, wording.plain)
    (:history, none) => ("NO READING", wording.danger)
    (_, none) => ("", wording.danger)
    (:history, _) =>
      (history(forecast.taken_by(app.reports.readings[gauge], app.now)), Style { color: :cyan })
    (:level, some(outlook)) => ("{rows.metres(outlook.newest.level)} m", style_of(outlook))
    (:age, some(outlook)) => (wording.age(app.now - outlook.newest.at), style_of(outlook))
    (:stale_mark, some(outlook)) => (if outlook.is_stale { "STALE" } else { "" }, style_of(outlook))
    (:trend, some(outlook)) => (trend(outlook), style_of(outlook))
  }
}

fn style_of(outlook: Outlook) -> Style {
  if outlook.is_stale { wording.stale } else { wording.plain }
}

fn trend(outlook: Outlook) -> Text {
  if outlook.rise == 0 { return "not rising" }
  "+{rows.metres(outlook.rise.round_up(10))} m/h{if outlook.is_rise_assumed { " assumed" } else { "" }}"
}

// Draws the last few readings as bars, from the lowest of them to the highest.
fn history(readings: [Reading]) -> Text {
  levels = readings.last_items(history_size).map(reading => reading.level)
  (some(low), some(high)) = (levels.min(), levels.max()) else return ""
  shapes = bars.char_list()
  levels.map(level => "{shapes[(level - low) * (shapes.size - 1) / max(high - low, 1)]}").join("")
}
