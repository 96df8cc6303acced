// The list of villages, with the most urgent at the top.
import extra/term_ui as ui
import extra/tui { Style }
import ./app { App }
import ./river { has_fresh_reading }
import ./window { Move, Window }
import ./wording

table Column | layout: ui.TableColumn {
  village    | ui.TableColumn { title: "Village" }
  time_left  | ui.TableColumn { title: "Time left", width: :fixed(9), align: :right }
  stale_mark | ui.TableColumn { title: "", width: :fixed(5) }
  leave_by   | ui.TableColumn { title: "Leave by", width: :fixed(9) }
  last_road  | ui.TableColumn { title: "Last dry road" }
  shelter    | ui.TableColumn { title: "Shelter" }
  booked     | ui.TableColumn { title: "Booked" }
}

// This isn't a `ui.table_list`, which would scroll to wherever the selected village had moved.
pub fn show(edit app: App, villages: [Size]) {
  ui.panel("Villages", height: :fill, () => {
    ui.control("villages", height: :fill, has_focus => ui.with_size((width, height) => {
      selected = villages.find(app.village) else panic("the selection is a village")
      lines = max(height - 1, 0)  // The heading takes one.
      var window = Window(app.top_row, villages.size, lines, not app.board.cleared.has(villages[0]))
      for move in Move.all {
        if ui.is_pressed(move.key) {
          row = window.move(selected, move)
          if row != selected { (app.village, app.detail_row) = (villages[row], 0) }
        }
      }

      app.top_row = window.top
      if window.has_urgent_line() { urgent_line(app, villages[0], width) }
      table_rows(app, villages, window, has_focus)
    }))

    if ui.is_pressed(:char('b'), help: "book") { app.book_village() }
    if ui.is_pressed(:char('c'), help: "clear") { app.mark_village(true) }
    if ui.is_pressed(:char('u'), help: "unmark") { app.mark_village(false) }
  })
}

// A long name is cut short, so that it can't push the time off the screen.
fn urgent_line(app: App, village: Size, width: Size) {
  title = "Most urgent:"
  (time, style) = time_left(app, village)
  mark = stale_mark(app, village)
  room = max(width - "{title}  {time} {mark}".size, 0)
  ui.row(gap: 1, () => {
    ui.label(title, style: style)
    ui.label(app.board.valley.places[village].name, style: style, width: :at_most(room))
    ui.label(time, style: style)
    ui.label(mark, style: wording.stale)
  })
}

fn table_rows(app: App, villages: [Size], window: Window, has_focus: Bool) {
  selection = if has_focus { ui.theme().selection } else { ui.theme().inactive_selection }

  // Until a village is booked, that column's room goes to the names.
  has_bookings = not app.board.bookings.is_empty()
  shown = Column.all.filter(column => has_bookings or column is not :booked)
  ui.row(height: :fill, () => {
    ui.column(width: :fill, () => {
      table_row(shown, Style { bold: true }, column => {
        is_narrow = column is :last_road and has_bookings
        (if is_narrow { "Last road" } else { column.layout.title }, wording.plain)
      })

      for village in villages[window.top..window.end()] {
        style = if village == app.village { selection } else { wording.plain }
        table_row(shown, style, column => cell(app, village, column))
      }
    })

    if window.end() - window.top < window.count { scrollbar(window) }
  })
}

fn table_row(columns: [Column], row_style: Style, content: fn(Column) -> (Text, Style)) {
  ui.row(gap: 1, style: row_style, () => {
    for column in columns {
      (text, style) = content(column)
      ui.label(text, style: style, align: column.layout.align, width: column.layout.width)
    }
  })
}

// It begins below the heading.
fn scrollbar(window: Window) {
  style = ui.theme().muted
  ui.canvas(width: :fixed(1), (edit frame) => {
    shown = window.end() - window.top
    length = max(shown * shown / window.count, 1)
    start = 1 + (shown - length) * window.top / (window.count - shown)
    for row in start..start + length { frame.put(0, row, "┃", style) }
  })
}

fn cell(app: App, village: Size, column: Column) -> (Text, Style) {
  claim if column is :stale_mark { result.0 == stale_mark(app, village) }

  board = app.board
  blank = (Text(""), wording.plain)
  is_cleared = board.cleared.has(village)
  route = if is_cleared { [] } else { app.route(village) }
  match column {
    :village => (
      board.valley.places[village].name,
      if is_cleared { wording.quiet } else { Style { bold: true } },
    )
    :time_left => time_left(app, village)
    :stale_mark => (stale_mark(app, village), wording.stale)
    :leave_by => {
      if route.is_empty() { return blank }
      :at(last) = board.leave_by(app.now, village) else return blank
      (wording.clock(last, app.now, app.local_zone), wording.plain)
    }
    :last_road => {
      leg = board.tightest_leg(app.now, village, route) else return blank
      (board.valley.roads[leg.road].name, wording.plain)
    }
    :shelter => {
      end = route.last() else return blank
      (board.valley.places[end.to].name, wording.plain)
    }
    :booked => {
      shelter = board.bookings.get(village) else return blank
      is_open = board.shelter_marks[shelter] is :unmarked
      (board.valley.places[shelter].name, if is_open { wording.plain } else { wording.danger })
    }
  }
}

fn stale_mark(app: App, village: Size) -> Text {
  require village < app.board.valley.places.size

  spec is_waiting = not app.board.cleared.has(village)
  claim result
    == if is_waiting and any leg in app.board.advice(app.now, village).plan.route(village) {
      app.is_road_stale(leg.road)
    } {
      "STALE"
    } else {
      ""
    }

  // **An unmarked countdown can be trusted.** Each low road on its route has a fresh reading.
  claim if is_waiting and result == "" {
    every leg in app.route(village) {
      if app.board.valley.roads[leg.road].low_point is some(low_point) {
        has_fresh_reading(
          app.board.valley.gauges[low_point.gauge],
          app.reports.readings[low_point.gauge],
          app.now,
        )
      }
    }
  }

  if not app.board.cleared.has(village) and app.board.rests_on_stale_gauge(app.now, village) {
    "STALE"
  } else {
    ""
  }
}

pub fn time_left(app: App, village: Size) -> (Text, Style) {
  require village < app.board.valley.places.size

  // A countdown leaves time to gather. Without that time, the village is LATE and not CUT OFF.
  claim if not app.board.cleared.has(village)
      and app.board.advice(app.now, village).status is :in_reach {
    if app.board.leave_by(app.now, village) is :at(departure) {
      spare = departure - app.board.valley.places[village].gathering - app.now
      if spare < 0 { result.0 == "LATE" } else { result.0 == wording.countdown(spare) }
    } else {
      result.0 == "open"
    }
  }

  if app.board.cleared.has(village) { return ("cleared", wording.quiet) }
  advice = app.board.advice(app.now, village)
  gather_by = app.board.gather_by(village, advice)
  style = wording.urgency(gather_by, app.now)
  match advice.status {
    :cut_off => ("CUT OFF", wording.danger)
    :rebook => ("REBOOK", wording.danger)
    :no_room => ("NO ROOM", wording.danger)
    :in_reach if not gather_by.allows(app.now) => ("LATE", wording.danger)
    :in_reach if gather_by is :at(last) => (wording.countdown(last - app.now), style)
    :in_reach => ("open", style)
  }
}
