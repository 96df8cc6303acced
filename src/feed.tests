import file_details
import system { FakeDisk }
import ./reader { Inbox }
import ./sample

with Fs, Disk, FileInfo, FileControl = FakeDisk.new(), Inbox = reader.Tray.new(Frozen.of([]))

fn Feed.look_again(edit self, valley: Valley) -> Reports? {
  reader.look(@path)
  @parse_if_changed(Inbox.contents(), valley, Zone.new_utc())
}

// Changes the file in place and puts its time back, as a FAT stick or `cp -p` may.
fn overwrite(path: Path, text: Str) {
  modified = (io.stat(path) else panic("it's there")).modified
  file = io.open_to_write(path)
  file.resize(0)
  file.write_at(0, text)
  file_details.set_times(path, modified, modified)
}

test "a correction counts even if the file keeps its size and its time" {
  valley = Valley.parse(sample.map)
  io.save("reports.txt", "1970-01-01 00:30, Weir, 1.3\n")
  var feed = Feed.new("reports.txt")
  _ = feed.read(valley, Zone.new_utc())

  overwrite("reports.txt", "1970-01-01 00:30, Weir, 3.1\n")
  expect feed.look_again(valley)?.readings[0][0].level == 3100
}

type Digit = Int where 1 <= it <= 3
type Change = edit_level(Digit) | close_road | empty | unreadable
type Changes = List<Change> where it.size <= 8

test "whatever is done to the file, the board ends up with what it says" (changes: Changes) {
  valley = Valley.parse(sample.map)
  io.save("reports.txt", "1970-01-01 00:30, Weir, 1\n")
  var feed = Feed.new("reports.txt")
  var held = feed.read(valley, Zone.new_utc())
  for change in changes {
    match change {
      :edit_level(metres) => overwrite("reports.txt", "1970-01-01 00:30, Weir, {metres}\n")
      :close_road => overwrite("reports.txt", "00:30, Mill Lane, closed.\n")
      :empty => overwrite("reports.txt", "")
      :unreadable => {
        Fs.denied = ["reports.txt"]
        reader.look("reports.txt")
        expect Inbox.warning(Clock.monotonic())?.starts_with("Can't read the reports") == true
        Fs.denied = []
      }
    }

    if feed.look_again(valley) is some(latest) { held = latest }
    expected = sample.read(io.read_text("reports.txt"))
    expect held.readings == expected.readings and held.closed_roads == expected.closed_roads
    expect feed.look_again(valley) is none and Inbox.warning(Clock.monotonic()) is none
  }
}
