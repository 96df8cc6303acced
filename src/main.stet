// dryroad MAP REPORTS FOLDER
//
// Counts down to each village's last way out of a flood.
import cli
import io
import screen_io { ScreenIo }
import system
import tasks
import terminal
import zone { Zone }
import extra/term_ui as ui
import ./app { App }
import ./failure { Failure }
import ./feed { Feed }
import ./marks_folder { Custody, MarksFolder }
import ./reader { Inbox }
import ./reports
import ./rows { BadLine }
import ./saved { Saved }
import ./valley { NoPlaces, Valley }
import ./view

// Counts down to each village's last way out of a flood.
data Options {
  map: cli.File,      // the places, gauges and roads
  reports: cli.File,  // where gauge readings and closures arrive
  folder: cli.File,   // where the board keeps its marks; use a new one for each flood
  at: Text?,          // for a drill, start the clock at a time such as "2027-01-07 14:00"
}

Options is cli.Cli {
  map as "MAP", reports as "REPORTS", folder as "FOLDER", at as "--at TIME"
}

// How long the program has to finish after a signal such as SIGTERM.
const time_to_stop = 5s

// This is well under a second, so that the countdowns don't skip.
const tick = 250ms

const screen_options = ui.Options { uses_mouse: false, redraw_on: reader.changed }

type State { app: App, feed: Feed, offset: Duration, folder: MarksFolder }

// Nothing but `save_changes` writes a file.
claim never uses files except [files.read, marks_folder.make_and_lock, MarksFolder.save_changes]

fn read_map(path: Path) -> Valley {
  Valley.parse(io.read_text(path)) catch e {
    fail Failure {
      message: match e {
        io.Error(problem) => "can't read the map: {problem}"
        BadLine(bad) => "line {bad.line_number} of the map: {bad.reason}"
        NoPlaces(missing) => "the map has no {missing.kind.name}"
      },
    }
  }
}

// Returns how far the board's clock is ahead of the computer's.
fn clock_offset(drill_start: Text?, local_zone: Zone) -> Duration {
  typed = drill_start else return 0s
  moment = reports.parse_time(typed, local_zone)
    else fail Failure { message: "--at takes a time like '2027-01-07 14:00'" }
  moment - Clock.now()
}

fn State.load(options: Options) -> (State, io.Lock) {
  claim if succeeds {
    any Feed.read(_, map, _) returned latest {
      identical(map, result.0.app.board.valley) and identical(result.0.app.reports, latest)
    }
  }

  // The board starts from what was saved.
  claim if succeeds {
    any MarksFolder.read(_) returned (folder, saved) {
      identical(folder, result.0.folder)
        and any Saved.restore(from, _, _, _) returned restored {
          from == saved and identical(restored, (result.0.app.board, result.0.app.strays))
        }
    }
  }

  local_zone = zone.local(system.time_zone()) catch e { fail Failure { message: "{e}" } }
  offset = clock_offset(options.at, local_zone)
  valley = read_map(options.map.path())
  var feed = Feed.new(options.reports.path())
  first_reports = feed.read(valley, local_zone) catch e {
    fail Failure { message: "can't read the reports: {e}" }
  }

  lock = marks_folder.make_and_lock(options.folder.path())
  (folder, saved) = MarksFolder.read(options.folder.path())

  now = (Clock.now() + offset).seconds()
  (board, strays) = saved.restore(valley, first_reports, now)
  var app = App.new(board, first_reports, local_zone, now, strays)
  app.is_drill = options.at is not none
  (State { app, feed, offset, folder }, lock)
}

// While the file can't be read, the board carries on with what it had, which in time goes stale.
fn State.catch_up(edit self) {
  // Whatever the reader has found reaches the board at once, and so does its warning.
  claim any Inbox.warning(_) returned warning { @app.read_warning == warning }
  claim any Inbox.contents returned contents {
    any Feed.parse_if_changed(_, given, map, _) returned changed {
      given == contents
        and identical(map, @app.board.valley)
        and if changed is some(latest) { identical(@app.reports, latest) } else { true }
    }
  }

  @app.read_warning = Inbox.warning(Clock.monotonic())
  changed = @feed.parse_if_changed(Inbox.contents(), @app.board.valley, @app.local_zone)
  now = (Clock.now() + @offset).seconds()
  if changed is none and now == @app.now { return }
  @app.advance(now, changed)
}

// The river won't wait for a full disk, so the board carries on, and tries again at the next tick.
fn State.tick(edit self) {
  claim @app.save_warning is not none or @folder.is_up_to_date(@app)

  // **Only a key changes a booking.**
  claim identical(@app.board.bookings, (old @app).board.bookings)

  @catch_up()
  @folder.heed_watcher()
  @app.save_warning = none
  @folder.save_changes(@app) catch e { @app.save_warning = "Marks aren't being saved: {e}" }
}

// Shows the board until it's stopped, with the reader and the watcher of its saved file beside it.
fn State.run_screen(edit self) -> ui.Ending {
  (reports_path, save_path) = (@feed.path, @folder.file())
  with Inbox = reader.Tray.new(@feed.seen) {
    tasks.cancel_when(
      () => ui.run(edit self, screen_options, show),
      () => {
        _ = tasks.all(() => reader.follow(reports_path), () => marks_folder.watch(save_path))
      },
    )
  }
}

fn show(edit state: State, edit provider: ui.ViewProvider) {
  // The screen waits for this, so it reads no file.
  claim never uses files except [MarksFolder.save_changes]

  with ui.View = edit provider {
    (is_due, has_news) = (ui.every("tick", tick), Inbox.take_news())
    if is_due or has_news { state.tick() }
    view.show(edit state.app)
  }
}

fn run(options: Options) -> ui.Ending {
  claim after terminal.full_screen returned _ { MarksFolder.save_on_exit called }
  claim if succeeds { MarksFolder.save_on_exit returned _ }

  (loaded, lock) = State.load(options)
  var state = loaded
  with Custody = marks_folder.Held.new(lock) {
    (ending, received) = terminal.full_screen(time_to_stop, screen => with ScreenIo = screen.io() {
      state.run_screen()
    }) catch e {
      fail Failure { message: "can't use the terminal: {e}" }
    }

    // If a signal stopped the program, it exits by that signal once main has returned.
    if received is some(signal) { Signals.exit_with_signal(signal) }
    state.folder.save_on_exit(state.app) catch e {
      fail Failure { message: "the last marks weren't saved: {e}" }
    }

    ending
  }
}

fn main() -> u8 {
  options = cli.read<Options>("dryroad") catch e { return cli.report(e) }
  ending = run(options) catch failure {
    return io.report(1, "dryroad: {system.unquoted_line(failure.message)}")
  }

  match ending {
    :quit => 0
    :interrupted => 130  // as a shell reports Ctrl-C
  }
}
