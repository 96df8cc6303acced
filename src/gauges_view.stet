// The list of gauges, with each one's newest reading and its age.
import extra/term_ui as ui
import extra/tui { Style }
import ./app { App }
import ./forecast { Outlook }
import ./reports { Reading }
import ./rows
import ./wording

const bars = "▁▂▃▄▅▆▇█"
const history_size = 10

const columns = [
  ui.TableColumn { title: "Gauge" },
  ui.TableColumn { title: "Readings", width: :fixed(history_size) },
  ui.TableColumn { title: "Level", width: :fixed(9), align: :right },
  ui.TableColumn { title: "Age", width: :fixed(10), align: :right },
  ui.TableColumn { title: "", width: :fixed(5) },
  ui.TableColumn { title: "Forecast", width: :fixed(19) },
]

pub fn show(edit app: App) {
  count = app.board.valley.gauges.size
  ui.panel("Gauges", height: :fill, () => {
    app.detail_row = ui.table_list("gauges", columns, count, app.detail_row, (row, column) => {
      (text, style) = cell(app, row, column)
      ui.label(text, style: style, align: columns[column].align)
    })
  })
}

fn cell(app: App, gauge: Size, column: Size) -> (Text, Style) {
  claim if column == 4 {
    result.0 == if app.is_gauge_stale(gauge) { "STALE" } else { "" }
  }

  if column == 0 { return (app.board.valley.gauges[gauge].name, wording.plain) }
  outlook = app.board.flood.outlooks[gauge]
    else return (if column == 1 { "NO READING" } else { "" }, wording.danger)
  style = if outlook.is_stale { wording.stale } else { wording.plain }
  match column {
    1 => (history(forecast.taken_by(app.reports.readings[gauge], app.now)), Style { color: :cyan })
    2 => ("{rows.metres(outlook.newest.level)} m", style)
    3 => (wording.age(app.now - outlook.newest.at), style)
    4 => (if outlook.is_stale { "STALE" } else { "" }, style)
    else => (trend(outlook), style)
  }
}

fn trend(outlook: Outlook) -> Text {
  if outlook.rise == 0 { return "not rising" }
  "+{rows.metres(outlook.rise.round_up(10))} m/h{if outlook.is_rise_assumed { " assumed" } else { "" }}"
}

// Draws the last few readings as bars, from the lowest of them to the highest.
fn history(readings: [Reading]) -> Text {
  levels = readings.last_items(history_size).map(reading => reading.level)
  (some(low), some(high)) = (levels.min(), levels.max()) else return ""
  shapes = bars.char_list()
  levels.map(level => "{shapes[(level - low) * (shapes.size - 1) / max(high - low, 1)]}").join("")
}
