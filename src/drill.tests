// Runs the whole screen on a map and a reports file, with no terminal. Times are in UTC.
import json
import zone { Zone }
import extra/term_ui as ui
import extra/tui
import ./app { App }
import ./reports { Reports }
import ./sample
import ./saved { Saved }
import ./valley { Valley }
import ./view

pub const up = "\x1b[A"
pub const down = "\x1b[B"
pub const page_up = "\x1b[5~"
pub const page_down = "\x1b[6~"
pub const home = "\x1b[H"
pub const end = "\x1b[F"

pub data Drill { app: App, file: Text, session: ui.Session, frame: tui.Frame }

pub fn Drill.new(map: Str, file: Str, start: Str) -> Drill {
  utc = Zone.new_utc()
  valley = Valley.parse(map)
  first_reports = Reports.parse(file, valley, utc)
  now = (reports.parse_time(start, utc) else panic("that's a time")).seconds()
  var drill = Drill {
    app: App.new(Saved {}.restore(valley, first_reports, now).0, first_reports, utc, now),
    file,
    session: ui.Session.new((80, 24)),
    frame: tui.Frame.new((80, 24)),
  }

  drill.app.is_drill = true
  drill.draw()
  drill
}

// Most drills start five minutes after the afternoon's last reading.
pub fn afternoon_drill(map: Str, file: Str = sample.afternoon) -> Drill {
  Drill.new(map, file, "2027-01-07 14:05")
}

// Shows the board as it is in a real flood.
pub fn Drill.make_real(edit self) {
  @app.is_drill = false
  @draw()
}

pub fn Drill.draw(edit self) {
  @frame = @session.render((edit provider) => with ui.View = edit provider { view.show(edit @app) })
}

pub fn Drill.press(edit self, keys: Str) {
  @session.send_keys(keys)
  @draw()
}

pub fn Drill.after(take self, keys: Str) -> Drill {
  @press(keys)
  self
}

// Selects a village that's among the first in the list, and presses these keys.
pub fn Drill.press_on(edit self, village: Str, keys: Str) {
  @press("v{home}")
  row = @village_rows().find_where(text => text.starts_with("{village} "))
    else panic("it's in sight")
  @press(down.repeat(row) + keys)
}

pub fn Drill.resize(edit self, columns: Int, rows: Int) {
  @session.resize((columns, rows))
  @draw()
}

pub fn Drill.wait(edit self, seconds: Int) {
  @app.advance(@app.now + seconds)
  @draw()
}

// Adds a line to the reports file.
pub fn Drill.report(edit self, line: Str) { @rewrite("{@file}{line}\n") }

// Replaces all that's in the reports file.
pub fn Drill.rewrite(edit self, take file: Text) {
  @file = file
  @app.advance(@app.now, Reports.parse(@file, @app.board.valley, @app.local_zone))
  @draw()
}

// Stops the board and starts it again, with only what it would have saved.
pub fn Drill.restart(edit self, seconds_later: Int, edited_map: Str? = none) {
  saved = json.decode_saved<Saved>(json.encode(Saved.of(@app.board, @app.strays)))
  valley = if edited_map is some(map) { Valley.parse(map) } else { @app.board.valley.value }
  latest = Reports.parse(@file, valley, @app.local_zone)
  now = @app.now + seconds_later
  (board, strays) = saved.restore(valley, latest, now)
  @app = App.new(board, latest, Zone.new_utc(), now, strays)
  @app.is_drill = true
  @session = ui.Session.new((80, 24))
  @draw()
}

// Returns the screen's rows, without borders, scrollbars or extra spaces.
pub fn Drill.rows(self) -> List<Text> {
  @frame.text()
    .lines()
    .map(line => line.replace("│", " ").replace("┃", " ").words().list().join(" "))
}

pub fn Drill.shows(self, text: Str) -> Bool { @rows().any(row => row.contains(text)) }

pub fn Drill.village_rows(self) -> List<Text> {
  rows = @rows()
  heading = rows.find_where(row => row.starts_with("Village Time left")) else panic("it's drawn")
  border = rows.find_where(row => row.starts_with("╰")) else panic("it's drawn")
  rows[heading + 1..border].filter(row => not row.is_empty())
}

// Returns the lower pane's top border, which has its title, and the rows that fit in it.
fn Drill.lower_pane(self) -> (Text, List<Text>) {
  rows = @rows()
  top = rows.find_last_where(row => row.starts_with("╭")) else panic("it's drawn")
  (rows[top], rows[top + 1..rows.size - 2].filter(row => not row.is_empty()))
}

pub fn Drill.lower_rows(self) -> List<Text> { @lower_pane().1 }

// Opens a pane, and returns the rows that fit in it.
fn Drill.pane_rows(edit self, key: Str, title: Str) -> List<Text> {
  @press(key)
  (border, rows) = @lower_pane()
  expect border.contains(" {title} ")
  rows
}

pub fn Drill.warnings(edit self) -> List<Text> {
  @pane_rows("w", "Warnings").filter(row => row != "There's nothing to warn of.")
}

pub fn Drill.shelters(edit self) -> List<Text> { copy @pane_rows("s", "Shelters")[1..] }
