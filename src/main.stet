// dryroad MAP REPORTS
//
// Counts down to each village's last way out of a flood.
import cli
import io
import screen_io { ScreenIo }
import system
import terminal
import zone { Zone }
import extra/term_ui as ui
import ./app { App }
import ./board { Board }
import ./feed { Feed }
import ./flood { Estimate }
import ./reports
import ./rows { BadLine }
import ./valley { NoPlaces, Valley }
import ./view

// Counts down to each village's last way out of a flood.
data Options {
  map: cli.File,      // the places, gauges and roads
  reports: cli.File,  // where gauge readings and closures arrive
  at: Text?,          // for a drill, start the clock at a time such as "2027-01-07 14:00"
}

Options is cli.Cli { map as "MAP", reports as "REPORTS", at as "--at TIME" }

// How long the program has to finish after a signal such as SIGTERM.
const time_to_stop = 5s

// This is well under a second, so that the countdowns don't skip.
const tick = 250ms

const screen_options = ui.Options { uses_mouse: false }

type State { app: App, feed: Feed, offset: Duration }

type Failure { message: Text }

fn read_map(path: Path) -> Valley {
  Valley.parse(io.read_text(path)) catch e {
    fail Failure {
      message: match e {
        io.Error(problem) => "can't read the map: {problem}"
        BadLine(bad) => "line {bad.line_number} of the map: {bad.reason}"
        NoPlaces(missing) => "the map has no {missing.kind.name}"
      },
    }
  }
}

// Returns how far the board's clock is ahead of the computer's.
fn clock_offset(drill_start: Text?, local_zone: Zone) -> Duration {
  typed = drill_start else return 0s
  moment = reports.parse_time(typed, local_zone)
    else fail Failure { message: "--at takes a time like '2027-01-07 14:00'" }
  moment - Clock.now()
}

fn State.load(options: Options) -> State {
  local_zone = zone.local(system.time_zone()) catch e { fail Failure { message: "{e}" } }
  offset = clock_offset(options.at, local_zone)
  valley = read_map(options.map.path())
  var feed = Feed.new(options.reports.path())
  first_reports = feed.read(valley, local_zone) catch e {
    fail Failure { message: "can't read the reports: {e}" }
  }

  now = (Clock.now() + offset).seconds()
  board = Board.new(valley, first_reports, List.filled(valley.roads.size, Estimate {}), now)
  var app = App.new(board, first_reports, local_zone, now)
  app.is_drill = options.at is not none
  State { app, feed, offset }
}

// While the file can't be read, the board carries on with what it had, which in time goes stale.
fn State.catch_up(edit self) {
  @app.read_warning = none
  changed = @feed.read_if_changed(@app.board.valley, @app.local_zone) catch e {
    @app.read_warning = "Can't read the reports: {e}"
    none
  }

  now = (Clock.now() + @offset).seconds()
  if changed is none and now == @app.now { return }
  if take changed is some(latest) { @app.reports = Frozen.of(latest) }
  @app.advance(now)
}

fn run(options: Options) -> ui.Ending {
  var state = State.load(options)
  (ending, received) = terminal.full_screen(time_to_stop, screen => with ScreenIo = screen.io() {
    ui.run(edit state, screen_options, (edit draft, edit provider) => with ui.View = edit provider {
      if ui.every("tick", tick) { draft.catch_up() }
      view.show(edit draft.app)
    })
  }) catch e {
    fail Failure { message: "can't use the terminal: {e}" }
  }

  // If a signal stopped the program, it exits by that signal once main has returned.
  if received is some(signal) { Signals.exit_with_signal(signal) }
  ending
}

fn main() -> u8 {
  options = cli.read<Options>("dryroad") catch e { return cli.report(e) }
  ending = run(options) catch failure {
    return io.report(1, "dryroad: {system.unquoted_line(failure.message)}")
  }

  match ending {
    :quit => 0
    :interrupted => 130  // as a shell reports Ctrl-C
  }
}
