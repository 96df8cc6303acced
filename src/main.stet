// dryroad MAP REPORTS FOLDER
//
// Counts down to each village's last way out of a flood.
import cli
import io
import json
import screen_io { ScreenIo }
import system
import tasks
import terminal
import zone { Zone }
import extra/term_ui as ui
import ./app { App }
import ./feed { Feed }
import ./marks_folder { Contents, Custody }
import ./reader { Inbox }
import ./reports
import ./rows { BadLine }
import ./saved { Saved }
import ./valley { NoPlaces, Valley }
import ./view

// Counts down to each village's last way out of a flood.
data Options {
  map: cli.File,      // the places, gauges and roads
  reports: cli.File,  // where gauge readings and closures arrive
  folder: cli.File,   // where the board keeps its marks; use a new one for each flood
  at: Text?,          // for a drill, start the clock at a time such as "2027-01-07 14:00"
}

Options is cli.Cli {
  map as "MAP", reports as "REPORTS", folder as "FOLDER", at as "--at TIME"
}

// How long the program has to finish after a signal such as SIGTERM.
const time_to_stop = 5s

// This is well under a second, so that the countdowns don't skip.
const tick = 250ms

const screen_options = ui.Options { uses_mouse: false, redraw_on: reader.changed }

// `saved` is what the file at `save_path` holds. That isn't known after a failed save, or once the
// file differs from `contents`, which is how the board found it at the start or last wrote it.
type State {
  app: App,
  feed: Feed,
  offset: Duration,
  folder: Path,
  save_path: Path,
  saved: Saved?,
  contents: Contents,
}

// Nothing but `save_changes` writes a file.
claim never uses files except [files.read, lock_folder, State.save_changes]

type Failure { message: Text }

fn read_map(path: Path) -> Valley {
  Valley.parse(io.read_text(path)) catch e {
    fail Failure {
      message: match e {
        io.Error(problem) => "can't read the map: {problem}"
        BadLine(bad) => "line {bad.line_number} of the map: {bad.reason}"
        NoPlaces(missing) => "the map has no {missing.kind.name}"
      },
    }
  }
}

// Two boards in one folder would each save over the other's marks.
fn lock_folder(folder: Path) -> io.Lock {
  {
    io.make_folders(folder)
    io.lock("{folder}/", 0s)
  } catch e {
    if e.reason is :busy {
      fail Failure { message: "another board is using that folder" }
    }

    fail Failure { message: "can't use the folder: {e}" }
  }
}

spec fn is_file_of(bytes: [u8], saved: Saved) -> Bool {
  is_utf8(json.unmarked(bytes)) and json.means_as_saved(json.unmarked(bytes), saved)
}

fn read_saved(path: Path) -> (Saved, Contents) {
  // It returns what the file says, and starts afresh only if there's no file.
  claim every io.read(from, _) returned bytes {
    from == path and every saved: Saved {
      if is_file_of(bytes, saved) { succeeds and result.0 == saved }
    }
  }

  claim if succeeds {
    io.read returned _ or io.read failed io.Error { reason: :missing, .. }
  }

  bytes = io.read(path) catch e {
    if e.reason is :missing { return (Saved {}, :no_file) }
    fail Failure { message: "can't read the marks: {e}" }
  }

  saved = json.decode_saved<Saved>(bytes) catch e {
    fail Failure { message: "the folder's board.json is damaged: {e}" }
  }

  (saved, :bytes(Frozen.of(bytes)))
}

// Returns how far the board's clock is ahead of the computer's.
fn clock_offset(drill_start: Text?, local_zone: Zone) -> Duration {
  typed = drill_start else return 0s
  moment = reports.parse_time(typed, local_zone)
    else fail Failure { message: "--at takes a time like '2027-01-07 14:00'" }
  moment - Clock.now()
}

fn State.load(options: Options) -> (State, io.Lock) {
  claim if succeeds {
    any Feed.read(_, map, _) returned latest {
      identical(map, result.0.app.board.valley) and identical(result.0.app.reports, latest)
    }
  }

  // The board starts from what was saved.
  claim if succeeds {
    any read_saved(path) returned (saved, _) {
      path == result.0.save_path
        and result.0.saved == saved
        and any Saved.restore(from, _, _, _) returned restored {
          from == saved and identical(restored, (result.0.app.board, result.0.app.strays))
        }
    }
  }

  local_zone = zone.local(system.time_zone()) catch e { fail Failure { message: "{e}" } }
  offset = clock_offset(options.at, local_zone)
  valley = read_map(options.map.path())
  var feed = Feed.new(options.reports.path())
  first_reports = feed.read(valley, local_zone) catch e {
    fail Failure { message: "can't read the reports: {e}" }
  }

  folder = options.folder.path()
  lock = lock_folder(folder)
  save_path: Path = "{folder}/board.json"
  (saved, contents) = read_saved(save_path)

  now = (Clock.now() + offset).seconds()
  (board, strays) = saved.restore(valley, first_reports, now)
  var app = App.new(board, first_reports, local_zone, now, strays)
  app.is_drill = options.at is not none
  (State { app, feed, offset, folder, save_path, saved, contents }, lock)
}

// While the file can't be read, the board carries on with what it had, which in time goes stale.
fn State.catch_up(edit self) {
  // Whatever the reader has found reaches the board at once, and so does its warning.
  claim any Inbox.warning(_) returned warning { @app.read_warning == warning }
  claim any Inbox.contents returned contents {
    any Feed.parse_if_changed(_, given, map, _) returned changed {
      given == contents
        and identical(map, @app.board.valley)
        and if changed is some(latest) { identical(@app.reports, latest) } else { true }
    }
  }

  @app.read_warning = Inbox.warning(Clock.monotonic())
  changed = @feed.parse_if_changed(Inbox.contents(), @app.board.valley, @app.local_zone)
  now = (Clock.now() + @offset).seconds()
  if changed is none and now == @app.now { return }
  @app.advance(now, changed)
}

fn State.save_changes(edit self) {
  // What's written reads back as the board's marks and estimates.
  claim before io.save(path, bytes, is_durable) {
    path == old @save_path
      and is_durable
      and is_file_of(bytes, Saved.of(old @app.board, old @app.strays))
  }

  // A save is skipped only if the file is known to hold them already.
  claim if succeeds {
    @saved == Saved.of(@app.board, @app.strays) and (old @saved == @saved or io.save returned _)
  } else {
    @saved is none
  }

  // The file is later compared with just what was written.
  claim if succeeds and old @saved != @saved {
    any io.save(_, written, _) returned _ { @contents is :bytes(kept) and kept == written }
  } else {
    @contents == old @contents
  }

  current = Saved.of(@app.board, @app.strays)
  if @saved == some(current) { return }
  @saved = none
  marks_folder.renew_lock(@folder)
  text = json.pretty(json.encode(current))
  io.save(@save_path, text)
  (@saved, @contents) = (current, :bytes(Frozen.of(text.into_bytes())))
}

// If the file was found just before one of the board's own saves, that only costs another.
fn State.doubt_if_changed(edit self, found: Contents) {
  if found != @contents { @saved = none }
}

fn State.save_on_exit(edit self) {
  // **The board doesn't take it on trust that its marks are saved.** It has just written them, or
  // seen that the file which held them is as it was.
  claim if succeeds {
    @saved == Saved.of(@app.board, @app.strays)
      and (io.save returned _
        or (old @saved == @saved and any marks_folder.look(path) returned found {
          path == @save_path and found == old @contents
        }))
  }

  @doubt_if_changed(marks_folder.look(@save_path))
  @save_changes()
}

// The river won't wait for a full disk, so the board carries on, and tries again at the next tick.
fn State.tick(edit self) {
  claim @app.save_warning is not none or @saved == Saved.of(@app.board, @app.strays)

  // **Only a key changes a booking.**
  claim identical(@app.board.bookings, (old @app).board.bookings)

  @catch_up()
  if Custody.take_found() is some(found) { @doubt_if_changed(found) }
  @app.save_warning = none
  @save_changes() catch e { @app.save_warning = "Marks aren't being saved: {e}" }
}

// Shows the board until it's stopped, with the reader and the watcher of its saved file beside it.
fn State.run_screen(edit self) -> ui.Ending {
  (reports_path, save_path) = (@feed.path, @save_path)
  with Inbox = reader.Tray.new(@feed.seen) {
    tasks.cancel_when(
      () => ui.run(edit self, screen_options, show),
      () => {
        _ = tasks.all(() => reader.follow(reports_path), () => marks_folder.watch(save_path))
      },
    )
  }
}

fn show(edit state: State, edit provider: ui.ViewProvider) {
  // The screen waits for this, so it reads no file.
  claim never uses files except [State.save_changes]

  with ui.View = edit provider {
    (is_due, has_news) = (ui.every("tick", tick), Inbox.take_news())
    if is_due or has_news { state.tick() }
    view.show(edit state.app)
  }
}

fn run(options: Options) -> ui.Ending {
  claim after terminal.full_screen returned _ { State.save_on_exit called }
  claim if succeeds { State.save_on_exit returned _ }

  (loaded, lock) = State.load(options)
  var state = loaded
  with Custody = marks_folder.Held.new(lock) {
    (ending, received) = terminal.full_screen(time_to_stop, screen => with ScreenIo = screen.io() {
      state.run_screen()
    }) catch e {
      fail Failure { message: "can't use the terminal: {e}" }
    }

    // If a signal stopped the program, it exits by that signal once main has returned.
    if received is some(signal) { Signals.exit_with_signal(signal) }
    state.save_on_exit() catch e {
      fail Failure { message: "the last marks weren't saved: {e}" }
    }

    ending
  }
}

fn main() -> u8 {
  options = cli.read<Options>("dryroad") catch e { return cli.report(e) }
  ending = run(options) catch failure {
    return io.report(1, "dryroad: {system.unquoted_line(failure.message)}")
  }

  match ending {
    :quit => 0
    :interrupted => 130  // as a shell reports Ctrl-C
  }
}
