// A Session runs the view with no terminal.
import zone { Zone }
import ./sample { board_at, read, rising }

const down = "\x1b[B"

fn app_at(minute: Int, file: Str = rising) -> App {
  App.new(board_at(minute, file), read(file), Zone.new_utc(), minute * 60)
}

fn render(edit session: ui.Session, edit app: App) -> tui.Frame {
  session.render((edit provider) => with ui.View = edit provider { show(edit app) })
}

// Returns the screen's rows after these keys, without borders or extra spaces.
fn rows_after(keys: Str, take app: App) -> List<Text> {
  var session = ui.Session.new((80, 24))
  session.send_keys(keys)
  render(edit session, edit app)
    .text()
    .lines()
    .map(line => line.replace("│", " ").words().list().join(" "))
}

fn village_rows(keys: Str, take app: App) -> List<Text> {
  rows = rows_after(keys, app)
  top = rows.find_where(row => row.starts_with("Village Time left")) else panic("there's a heading")
  copy rows[top + 1..top + 4]
}

test "each village has its countdown, its last dry road and its shelter" {
  expect rows_after("", app_at(30))[0]
    == "LAST DRY ROAD 0 cut off · 3 to leave · 0 cleared Thu 1 Jan 00:30:00"
  expect village_rows("", app_at(30))
    == ["Birch 0:44:59 01:14 Mill Lane Hall", "Ash 1:19:59 01:49 Ford Hall", "Crag open Hall"]
}

test "a countdown that rests on a stale gauge is marked, and runs out into CUT OFF" {
  var app = app_at(30)
  app.advance(75 * 60 - 1)
  expect village_rows("", app)[0] == "Birch 0:00:00 STALE 01:14 Mill Lane Hall"
  app.advance(75 * 60)
  expect village_rows("", app)
    == ["Birch CUT OFF", "Ash 0:34:59 STALE 01:49 Ford Hall", "Crag open Hall"]
  expect rows_after("", app)[0].contains("1 cut off · 2 to leave")
}

test "c clears one village however long it's held, and u brings it back" {
  expect village_rows("ccc", app_at(30))
    == ["Ash 1:19:59 01:49 Ford Hall", "Crag open Hall", "Birch cleared"]
  expect rows_after("{down}c", app_at(30))[23] == "Ash is cleared."
  expect village_rows("cu", app_at(30)) == village_rows("", app_at(30))
}

test "a screen of any size can be drawn" (columns: u8, rows: u8) {
  var app = app_at(70), session = ui.Session.new((Int(columns), Int(rows)))
  expect render(edit session, edit app).text().lines().size <= max(Int(rows), 1)
}
