// These tests run the real main on a simulated machine, so waiting takes no time.
import file_details
import extra/tui
import server/scenarios {
  HostProcess, becomes_true, main_host, power_loss, read_file, remove_file, set_disk_fault,
  run_command, start_command, wait, write_file,
}
import ./sample

const files = "map.txt reports.txt marks"
const half_past_midnight = "1970-01-01T00:30"
const five_past_two = "2027-01-07T14:05"

fn write_files(map: Str, reports: Str) {
  write_file("map.txt", map)
  write_file("reports.txt", reports)
}

// Starts a drill on the files as they are, and doesn't wait for its screen.
fn start_at(time: Str) -> HostProcess { start_command("{files} --at {time}", has_terminal: true) }

fn quit(board: HostProcess) {
  board.type_text("q")
  expect board.wait_for_exit(1s) == 0
}

type Stop = quit | term | kill

// A board that's killed can't save on its way out, so it's first given `time_to_save`.
fn stop(board: HostProcess, how: Stop, time_to_save: Duration) {
  match how {
    :quit => return quit(board)
    :term => board.signal(:term)
    :kill => {
      wait(time_to_save)
      board.signal(:kill)
    }
  }

  _ = board.wait_for_exit(1s)
}

// Returns the screen's text, with single spaces.
fn screen(board: HostProcess) -> Text {
  var pane = tui.Pane.new(80, 24, 0)
  _ = pane.push(board.terminal_output().bytes)
  pane.frame(0).text().words().list().join(" ")
}

fn shows(board: HostProcess, text: Str) -> Bool {
  becomes_true(2s, () => screen(board).contains(text))
}

test "the countdown runs by itself, and q quits" with scenarios {
  scenarios.run(main, autostart: false, () => {
    write_files(sample.map, sample.rising)
    board = start_at(half_past_midnight)
    expect shows(board, "Birch 0:44:59")
    wait(10s)
    expect shows(board, "Birch 0:44:48")
    quit(board)
  })
}

test "Ctrl-C isn't a success" with scenarios {
  scenarios.run(main, autostart: false, () => {
    write_files(sample.map, sample.rising)
    board = start_at(half_past_midnight)
    expect shows(board, "Birch")
    board.type_text("\x03")
    expect board.wait_for_exit(1s) == 130
  })
}

test "keys that are typed before the screen appears count" with scenarios {
  scenarios.run(main, autostart: false, () => {
    write_files(sample.map, sample.rising)
    board = start_at(half_past_midnight)
    expect not screen(board).contains("Birch")
    board.type_text("crl")
    expect shows(board, "Birch cleared") and shows(board, "Ford is lost.")
  })
}

test "reports count as they arrive, once their lines are finished" with scenarios {
  scenarios.run(main, autostart: false, () => {
    write_files(sample.map, sample.rising)
    board = start_at("1970-01-01T00:45")
    expect shows(board, "01:14 Mill Lane")

    write_file("reports.txt", sample.rising + "1970-01-01 00:45, Weir, 1")
    expect shows(board, "Report line 3: waiting for the newline")
      and shows(board, "01:14 Mill Lane")
    write_file("reports.txt", sample.rising + "1970-01-01 00:45, Weir, 1.95\n")
    expect shows(board, "01:01 Mill Lane") and not screen(board).contains("WARNING")

    write_file("reports.txt", sample.rising + "1970-01-01 00:45, Ridge, closed\n")
    expect shows(board, "Crag CUT OFF")
  })
}

test "the board carries on while the reports file is away" with scenarios {
  scenarios.run(main, autostart: false, () => {
    write_files(sample.map, sample.rising)
    board = start_at("1970-01-01T00:59:55")
    expect shows(board, "01:14 Mill Lane")
    remove_file("reports.txt")
    expect shows(board, "Can't read the reports")
    wait(6s)
    expect shows(board, "STALE 01:14 Mill Lane")

    write_file("reports.txt", sample.rising + "1970-01-01 01:00, Weir, 1.5\n")
    expect shows(board, "Birch open") and not screen(board).contains("WARNING")
  })
}

const no_answer = "1 WARNING: The reports file isn't answering."

test "a closure is shown at the next look at the file, with no wait for a tick" with scenarios {
  scenarios.run(main, autostart: false, () => {
    write_files(sample.two_villages, sample.afternoon)
    board = start_at(five_past_two)
    expect shows(board, "Ash 0:59:59")
    wait(50ms * each(0..5))
    write_file("reports.txt", sample.afternoon + "2027-01-07 14:05, Lane, closed\n")
    wait(300ms)
    expect screen(board).contains("Elm CUT OFF")
  })
}

test "the clock, the keys and the marks carry on while the reports file hangs" with scenarios {
  scenarios.run(main, autostart: false, () => {
    write_files(sample.two_villages, sample.afternoon)
    board = start_at(five_past_two)
    expect shows(board, "Ash 0:59:59")
    set_disk_fault(:stalled("reports.txt"))
    wait(4500ms)
    expect not screen(board).contains("WARNING")
    wait(1s)
    expect screen(board).contains(no_answer)
    wait(4s)
    expect shows(board, "14:05:10 {no_answer}") and screen(board).contains("Ash 0:59:49")

    board.type_text("c")
    expect shows(board, "Ash cleared")
    stop(board, each(Stop.all), time_to_save: 1s)
    set_disk_fault(:ok)
    expect shows(start_at("2027-01-07T14:06"), "Ash cleared")
  })
}

test "when a read that hung comes back, its warning goes and its reports count" with scenarios {
  scenarios.run(main, autostart: false, () => {
    write_files(sample.two_villages, sample.afternoon)
    board = start_at(five_past_two)
    expect shows(board, "Ash 0:59:59")
    set_disk_fault(:stalled("reports.txt"))
    wait(6s)
    expect screen(board).contains(no_answer)
    write_file("reports.txt", sample.afternoon + "2027-01-07 14:05, Lane, closed\n")
    set_disk_fault(:ok)
    expect shows(board, "Elm CUT OFF") and not screen(board).contains("WARNING")
  })
}

test "a gauge goes stale while the reports file hangs" with scenarios {
  scenarios.run(main, autostart: false, () => {
    write_files(sample.map, sample.rising)
    board = start_at("1970-01-01T00:59:55")
    expect shows(board, "01:14 Mill Lane")
    set_disk_fault(:stalled("reports.txt"))
    wait(6s)
    expect shows(board, "STALE 01:14 Mill Lane")
    set_disk_fault(:ok)
  })
}

type FileState = sound | missing | hung
type Seconds = Int where 1 <= it <= 7
type Spells = List<(FileState, Seconds)> where it.size <= 4

test "whatever the reports file does, the countdown runs and each mark is saved" (spells: Spells)
    with scenarios {
  set_time_limit(120s)
  scenarios.run(main, autostart: false, () => {
    write_files(sample.two_villages, sample.afternoon)
    board = start_at(five_past_two)
    expect shows(board, "Ash 0:59:59")
    board.type_text("\x1b[B")
    var elapsed = 0, hung_for = 0, is_cleared = false
    for (state, seconds) in spells {
      if state is :missing {
        remove_file("reports.txt")
      } else {
        write_file("reports.txt", sample.afternoon)
      }

      set_disk_fault(if state is :hung { :stalled("reports.txt") } else { :ok }, optional: true)
      is_cleared = not is_cleared
      board.type_text(if is_cleared { "c" } else { "u" })
      wait(1s * seconds)
      elapsed += seconds
      hung_for = if state is :hung { hung_for + seconds } else { 0 }

      shown = screen(board)
      expect shown.contains("14:05:{elapsed.zero_pad(2)}")
        and shown.contains("Ash 0:59:{59 - elapsed}")
      expect (read_file("marks/board.json") else "").contains("Elm") == is_cleared

      // At five seconds it depends on when in the tick the read began.
      if hung_for != 5 { expect shown.contains(no_answer) == (hung_for > 5) }
      if state is not :hung { expect shown.contains("WARNING") == (state is :missing) }
    }

    set_disk_fault(:ok)
  })
}

test "marks outlast a quit, a signal and a kill" with scenarios {
  scenarios.run(main, autostart: false, () => {
    write_files(sample.map, sample.rising)
    first = start_at(half_past_midnight)
    expect shows(first, "Birch")
    first.type_text("crl")
    expect shows(first, "Ford is lost.")
    stop(first, each(Stop.all), time_to_save: 1s)
    power_loss()
    second = start_at("1970-01-01T00:31")
    second.type_text("r")
    expect shows(second, "Birch cleared") and shows(second, "Ford Ash – Hall LOST")
  })
}

test "a booking and a lost shelter outlast a power cut" with scenarios {
  scenarios.run(main, autostart: false, () => {
    write_files(sample.two_shelters, sample.afternoon)
    first = start_at(five_past_two)
    expect shows(first, "Ash")
    first.type_text("bsl")
    wait(300ms)
    power_loss()
    second = start_at(five_past_two)
    expect shows(second, "Ash REBOOK 14:29 Bridge School Hall")
  })
}

const saved_file = "marks/board.json"
const not_saved = "1 WARNING: Marks aren't being saved"

fn has_both_marks(board: HostProcess) -> Bool {
  shows(board, "Elm cleared Hall") and shows(board, "Ash CUT OFF")
}

fn rename(from: Path, to: Path) {
  main_host().run_function(() => io.rename(from, to) catch e { panic("{e}") })
}

test "marks outlast the loss of their file, or an older copy of it" with scenarios {
  scenarios.run(main, autostart: false, () => {
    write_files(sample.slow_to_gather, sample.afternoon)
    board = start_at(five_past_two)
    wait(1s)
    older = read_file(saved_file) else panic("the closings have been saved")
    board.type_text("crl")
    wait(1s)
    if each(true, false) { remove_file(saved_file) } else { write_file(saved_file, older) }
    stop(board, each(Stop.all), time_to_save: 5s)
    expect has_both_marks(start_at(five_past_two))
  })
}

test "a folder that's renamed is a failed save, until it has its name back" with scenarios {
  scenarios.run(main, autostart: false, () => {
    write_files(sample.slow_to_gather, sample.afternoon)
    board = start_at(five_past_two)
    wait(1s)
    board.type_text("crl")
    wait(1s)
    rename("marks", "moved")
    wait(5s)
    expect screen(board).contains(not_saved)
    if each(true, false) {
      board.type_text("q")
      expect board.wait_for_exit(1s) == 1
      return
    }

    rename("moved", "marks")
    wait(5s)
    expect not screen(board).contains("WARNING")
    power_loss()
    expect has_both_marks(start_at(five_past_two))
  })
}

type Meddling = delete | older_copy | empty | unseen_edit | move_folder | new_folder
type Pause = Int where 0 <= it <= 1500
type Meddlings = List<(Bool, Pause, Meddling)> where it.size <= 4

// Changes a name in the saved file, and leaves the file its size and its time.
fn edit_unseen() {
  text = read_file(saved_file) else return
  main_host().run_function(() => {
    {
      file = io.open_to_write("marks/board.json")
      modified = file.stat().modified
      file.write_at(0, text.replace("Elm", "Oak"))
      file_details.set_times("marks/board.json", modified, modified)
    } catch e {
      panic("{e}")
    }
  })
}

test "whatever is done to the folder, the marks are kept, or the board says that they aren't" (
  meddlings: Meddlings,
  is_killed: Bool,
) with scenarios {
  set_time_limit(120s)
  scenarios.run(main, autostart: false, () => {
    write_files(sample.slow_to_gather, sample.afternoon)
    board = start_at(five_past_two)
    wait(1s)
    older = read_file(saved_file) else panic("the closings have been saved")
    board.type_text("cr")
    wait(1s)

    var is_ford_lost = false, has_folder = true
    for index, (is_key_pressed, pause, meddling) in meddlings {
      if is_key_pressed {
        is_ford_lost = not is_ford_lost
        board.type_text(if is_ford_lost { "l" } else { "u" })
      }

      wait(1ms * pause)
      match meddling {
        :delete => remove_file(saved_file)
        :older_copy => write_file(saved_file, older)
        :empty => write_file(saved_file, "")
        :unseen_edit => edit_unseen()
        :move_folder | :new_folder => {
          if has_folder { rename("marks", "./moved{index}") }
          if meddling is :new_folder { write_file("marks/other", "") }
        }
      }

      has_folder = main_host().edit_disk(disk => disk.is_folder("marks"))
    }

    if is_killed {
      wait(5s)
      expect screen(board).contains(not_saved) == not has_folder
      board.signal(:kill)
      _ = board.wait_for_exit(1s)
    } else {
      board.type_text("q")
      expect board.wait_for_exit(1s) == if has_folder { 0 } else { 1 }
    }

    if not has_folder { return }
    restarted = start_at(five_past_two)
    wait(1s)
    expect screen(restarted).contains("Elm cleared Hall")
    expect screen(restarted).contains("Ash CUT OFF") == is_ford_lost
  })
}

test "a board leaves a new folder of the same name to the board that's using it" with scenarios {
  scenarios.run(main, autostart: false, () => {
    write_files(sample.slow_to_gather, sample.afternoon)
    first = start_at(five_past_two)
    wait(1s)
    rename("marks", "moved")
    second = start_at(five_past_two)
    wait(1s)
    first.type_text("crl")
    second.type_text("sl")
    for _ in 0..20 {
      wait(300ms)
      expect read_file(saved_file) is some(text)
        and text.contains("Hall")
        and not text.contains("Elm")
    }

    expect screen(first).contains(not_saved) and not screen(second).contains("WARNING")
    quit(second)

    wait(5s)
    expect not screen(first).contains("WARNING")
    expect refusal(files) == "dryroad: another board is using that folder"
  })
}

test "the countdown runs on while a folder with nothing new to save hangs" with scenarios {
  scenarios.run(main, autostart: false, () => {
    write_files(sample.slow_to_gather, sample.afternoon)
    board = start_at(five_past_two)
    wait(1s)
    set_disk_fault(:stalled("marks"), optional: true)
    wait(9s)
    expect shows(board, "Elm 0:39:48")
    set_disk_fault(:ok)
  })
}

test "a file that's as the board left it isn't written again" with scenarios {
  scenarios.run(main, autostart: false, () => {
    write_files(sample.slow_to_gather, sample.afternoon)
    var board = start_at(five_past_two)
    wait(1s)
    if each(true, false) {
      power_loss()
      board = start_at(five_past_two)
    }

    set_disk_fault(:full, optional: true)
    wait(5s)
    expect not screen(board).contains("WARNING")
    quit(board)
    set_disk_fault(:ok)
  })
}

test "a second board can't use the same folder" with scenarios {
  scenarios.run(main, autostart: false, () => {
    write_files(sample.map, sample.rising)
    expect shows(start_at(half_past_midnight), "Birch")
    expect refusal(files) == "dryroad: another board is using that folder"
  })
}

test "a full disk is warned of, and the marks are saved once there's room" with scenarios {
  scenarios.run(main, autostart: false, () => {
    write_files(sample.map, sample.rising)
    board = start_at(half_past_midnight)
    expect shows(board, "Birch")
    set_disk_fault(:full)
    board.type_text("c")
    expect shows(board, "Marks aren't being saved") and shows(board, "Birch cleared")
    set_disk_fault(:ok)
    wait(1s)
    expect not screen(board).contains("WARNING")
    expect (read_file("marks/board.json") else "").contains("Birch")
  })
}

test "quitting with marks that can't be saved is a failure" with scenarios {
  scenarios.run(main, autostart: false, () => {
    write_files(sample.map, sample.rising)
    board = start_at(half_past_midnight)
    expect shows(board, "Birch")
    set_disk_fault(:full)
    board.type_text("cq")
    expect board.wait_for_exit(1s) == 1
    set_disk_fault(:ok)
  })
}

test "damaged marks are left alone" with scenarios {
  scenarios.run(main, autostart: false, () => {
    write_files(sample.map, sample.rising)
    write_file("marks/board.json", "shopping list")
    expect refusal(files).starts_with("dryroad: the folder's board.json is damaged")
    expect read_file("marks/board.json") == "shopping list"
  })
}

fn refusal(arguments: Str) -> Text {
  ended = run_command(arguments)
  expect ended.exit_code == 1
  ended.stderr.trim()
}

test "a board that can't start says why" with scenarios {
  scenarios.run(main, autostart: false, () => {
    expect refusal(files).starts_with("dryroad: can't read the map")
    write_file("map.txt", "village Ash\nvillage Ash")
    expect refusal(files) == "dryroad: line 2 of the map: the name 'Ash' is used twice"
    write_file("map.txt", sample.two_shelters.replace("holds 200", "holds many"))
    expect refusal(files).starts_with("dryroad: line 2 of the map: expected a whole number")
    write_file("map.txt", "village Ash")
    expect refusal(files) == "dryroad: the map has no shelter"
    write_file("map.txt", sample.map)
    expect refusal(files).starts_with("dryroad: can't read the reports")
    write_files(sample.map, sample.rising)
    expect refusal("{files} --at noon") == "dryroad: --at takes a time like '2027-01-07 14:00'"
    expect refusal(files).starts_with("dryroad: can't use the terminal")
  })
}

test "a bad gathering time stops the board, and its line is named" with scenarios {
  scenarios.run(main, autostart: false, () => {
    write_file("reports.txt", sample.afternoon)
    for time in ["soon", "-5 min", "2.5 min", "1000001 min"] {
      write_file("map.txt", sample.slow_to_gather.replace("in 10 min", "in {time}"))
      expect refusal(files).starts_with("dryroad: line 3 of the map: ")
    }

    write_file(
      "map.txt",
      sample.slow_to_gather.replace("shelter Hall", "shelter Hall, gathers in 5 min"),
    )
    expect refusal(files).starts_with("dryroad: line 1 of the map: ")
  })
}

test "a stale reading that came while the power was off doesn't extend a countdown" with scenarios {
  scenarios.run(main, autostart: false, () => {
    write_files(sample.map, sample.rising)
    expect shows(start_at(half_past_midnight), "Birch 0:44:59")
    wait(300ms)
    power_loss()
    write_file("reports.txt", sample.rising + "1970-01-01 00:35, Weir, 0.5\n")

    // At 01:05 the reading is still just fresh.
    (time, row) = each(
      ("01:05", "Birch 19:04:59 Thu 20:09 Causeway"),
      ("01:06", "Birch 0:08:59 STALE 01:14 Mill Lane"),
    )

    expect shows(start_at("1970-01-01T{time}"), row)
  })
}

test "correcting an assumed rise gives no time back, and a warning says why" with scenarios {
  scenarios.run(main, autostart: false, () => {
    write_files(sample.two_villages.replace("0.2 m/h", "2 m/h"), sample.afternoon)
    first = start_at("2027-01-07T14:40")
    expect shows(first, "Ash CUT OFF STALE") and not screen(first).contains("WARNING")
    quit(first)

    write_file("map.txt", sample.two_villages)
    second = start_at("2027-01-07T14:40")
    expect shows(second, "Ash CUT OFF STALE") and shows(second, "G: earlier closings are kept")
  })
}

test "an edit to the map has no warning, and counts only after a restart" with scenarios {
  scenarios.run(main, autostart: false, () => {
    write_files(sample.slow_to_gather, sample.afternoon)
    first = start_at(five_past_two)
    wait(1s)
    write_file("map.txt", sample.slow_to_gather.replace("2.70 m", "2.10 m"))
    first.type_text("w")
    wait(5s)
    expect shows(first, "Elm 0:39:52 15:29 Lane") and shows(first, "There's nothing to warn of.")
    quit(first)

    second = start_at(five_past_two)
    expect shows(second, "Ash 0:49:59")
    expect shows(second, "Elm CUT OFF") and shows(second, "Yew CUT OFF")
    expect not screen(second).contains("WARNING")
  })
}

test "whatever fails during a save, a restart has all the old marks or all the new" with scenarios {
  set_time_limit(120s)
  scenarios.run(main, autostart: false, () => {
    write_files(sample.map, sample.rising)
    first = start_at(half_past_midnight)
    expect shows(first, "Birch")
    first.type_text("c")
    wait(300ms)

    simulate(() => {
      first.type_text("url")
      wait(1s)
    })

    power_loss()
    second = start_at("1970-01-01T00:31")
    second.type_text("r")
    expect shows(second, "Ford Ash – Hall")
    is_new = screen(second).contains("Ford Ash – Hall LOST")
    expect screen(second).contains("Birch cleared") == not is_new
  })
}

test "a closure that's read while the disk is full still closes its road" with scenarios {
  scenarios.run(main, autostart: false, () => {
    write_files(sample.map, sample.rising)
    board = start_at(half_past_midnight)
    expect shows(board, "Crag open")
    write_file("reports.txt", sample.rising + "now, Ridge, closed")
    set_disk_fault(:full)
    expect shows(board, "Crag CUT OFF") and shows(board, "Marks aren't being saved")
    set_disk_fault(:ok)
  })
}

test "a folder or marks that can't be used stop the board, and aren't taken for none"
    with scenarios {
  scenarios.run(main, autostart: false, () => {
    write_files(sample.map, sample.rising)
    write_file("marks/board.json/stuck", "")
    expect refusal(files).starts_with("dryroad: can't read the marks")
    write_file("taken", "")
    expect refusal("map.txt reports.txt taken").starts_with("dryroad: can't use the folder")
  })
}
