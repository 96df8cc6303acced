// The list of villages, with the most urgent at the top.
import extra/term_ui as ui
import extra/tui { Style }
import ./app { App }
import ./wording

const columns = [
  ui.TableColumn { title: "Village" },
  ui.TableColumn { title: "Time left", width: :fixed(9), align: :right },
  ui.TableColumn { title: "", width: :fixed(5) },
  ui.TableColumn { title: "Leave by", width: :fixed(9) },
  ui.TableColumn { title: "Last dry road" },
  ui.TableColumn { title: "Shelter" },
]

pub fn show(edit app: App, villages: [Size]) {
  ui.panel("Villages", height: :fill, () => {
    selected = villages.find(app.village) else panic("the selection is a village")
    row = ui.table_list("villages", columns, villages.size, selected, (row, column) => {
      (text, style) = cell(app, villages[row], column)
      ui.label(text, style: style, align: columns[column].align)
    })

    if row != selected { (app.village, app.detail_row) = (villages[row], 0) }

    if ui.is_pressed(:char('c'), help: "cleared") { app.mark_village(true) }
    if ui.is_pressed(:char('u'), help: "unmark") { app.mark_village(false) }
  })
}

fn cell(app: App, village: Size, column: Size) -> (Text, Style) {
  board = app.board
  is_cleared = board.cleared.has(village)
  route = if is_cleared { [] } else { board.route_at(app.now, village) }
  leave_by = board.plan.leave_by(village)
  match column {
    0 => (
      board.valley.places[village].name,
      if is_cleared { wording.quiet } else { Style { bold: true } },
    )
    1 => time_left(app, village)
    2 if not is_cleared and board.rests_on_stale_gauge(village) => ("STALE", wording.stale)
    _ if route.is_empty() => ("", wording.plain)
    3 if leave_by is :at(last) => (wording.clock(last, app.now, app.local_zone), wording.plain)
    4 if board.tightest_leg(village, route) is some(leg) =>
      (board.valley.roads[leg.road].name, wording.plain)
    5 => (board.valley.places[route[route.size - 1].to].name, wording.plain)
    else => ("", wording.plain)
  }
}

pub fn time_left(app: App, village: Size) -> (Text, Style) {
  if app.board.cleared.has(village) { return ("cleared", wording.quiet) }
  leave_by = app.board.plan.leave_by(village)
  text: Text = match leave_by {
    :unlimited => "open"
    :at(last) if last >= app.now => wording.countdown(last - app.now)
    :at(_) | :impossible => "CUT OFF"
  }

  (text, wording.urgency(leave_by, app.now))
}
