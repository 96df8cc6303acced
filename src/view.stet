// The whole screen. This runs again after every key or timer.
import extra/term_ui as ui
import extra/tui { Run, Style }
import ./app { App, Pane }
import ./gauges_view
import ./roads_view
import ./route_view
import ./shelters_view
import ./villages_view
import ./warnings_view
import ./wording

const notice_time = 5s

pub fn show(edit app: App) {
  villages = app.board.villages_by_urgency(app.now)
  header(app, villages)
  warnings_view.banners(app)
  villages_view.show(edit app, villages)
  ui.column(height: :percent(42), () => match app.pane {
    :route => route_view.show(edit app)
    :roads => roads_view.show(edit app)
    :shelters => shelters_view.show(edit app)
    :gauges => gauges_view.show(edit app)
    :warnings => warnings_view.show(edit app)
  })

  footer(edit app)

  for pane in Pane.all {
    // The help has to fit on one line, so it leaves out the pane that's open.
    if ui.is_pressed(:char(pane.key), help: if pane == app.pane { "" } else { pane.help }) {
      (app.pane, app.detail_row) = (pane, 0)
      ui.focus(pane.control)
    }
  }

  if ui.is_pressed(:char('q'), help: "quit") { ui.quit() }
}

fn header(app: App, villages: [Size]) {
  waiting = villages.filter(village => not app.board.cleared.has(village))
  cut_off = waiting.count(village => not app.board.plans.open.leave_by(village).allows(app.now))
  ui.row(gap: 2, () => {
    ui.label(" LAST DRY ROAD ", style: Style { bold: true, reverse: true })
    ui.styled_text(
      [
        Run {
          text: "{cut_off} cut off",
          style: if cut_off > 0 { wording.danger } else { wording.plain },
        },
        Run {
          text: " · {waiting.size - cut_off} to leave · {villages.size - waiting.size} cleared",
        },
      ],
      wraps: false,
      width: :fill,
    )
    if app.is_drill { ui.label("DRILL", style: Style { color: :cyan, bold: true }) }
    ui.label(app.local_zone.format("%a %-d %b %H:%M:%S", Moment.from_seconds(app.now)))
  })
}

fn footer(edit app: App) {
  if app.notice.is_empty() { return ui.key_help() }
  ui.label(app.notice, style: Style { bold: true })

  // The timer is named after the notice, so that a new notice gets its full time.
  if ui.after(app.notice, notice_time) { app.notice.clear() }
}
