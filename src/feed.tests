import file_details
import system { FakeDisk }
import ./sample

with Fs, Disk, FileInfo, FileControl = FakeDisk.new()

// Changes the file in place and puts its time back, as a FAT stick or `cp -p` may.
fn overwrite(path: Path, text: Str) {
  modified = (io.stat(path) else panic("it's there")).modified
  file = io.open_to_write(path)
  file.resize(0)
  file.write_at(0, text)
  file_details.set_times(path, modified, modified)
}

test "a correction counts even if the file keeps its size and its time" {
  valley = Valley.parse(sample.map)
  io.save("reports.txt", "1970-01-01 00:30, Weir, 1.3\n")
  var feed = Feed.new("reports.txt")
  _ = feed.read(valley, Zone.new_utc())

  overwrite("reports.txt", "1970-01-01 00:30, Weir, 3.1\n")
  expect feed.read_if_changed(valley, Zone.new_utc())?.readings[0][0].level == 3100
}
