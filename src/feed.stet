// Follows the reports file. It's read whole every time, since a line can be corrected in place
// without a change to the file's size or time.
import io
import zone { Zone }
import ./reports { Reports }
import ./valley { Valley }

// `seen` is what the file held when it was last read.
pub type Feed { path: Path, seen: Frozen<List<u8>> = Frozen.of([]) }

pub fn Feed.new(take path: Path) -> Feed { Feed { path } }

pub fn Feed.read(edit self, valley: Valley, local_zone: Zone) -> Reports {
  claim if succeeds {
    last io.read(path, _) returned bytes
      and path == @path
      and @seen == bytes
      and result.has_closures_of(bytes.utf8_lossy(), valley)
  }

  @seen = Frozen.of(io.read(@path))
  Reports.parse(@seen.utf8_lossy(), valley, local_zone)
}

pub fn Feed.read_if_changed(edit self, valley: Valley, local_zone: Zone) -> Reports? {
  // It takes the file for unchanged only if it has read the same bytes as last time.
  claim if succeeds {
    last io.read(path, _) returned bytes
      and path == @path
      and @seen == bytes
      and if result is some(latest) {
        latest.has_closures_of(bytes.utf8_lossy(), valley)
      } else {
        old @seen == bytes
      }
  } else {
    @seen == old @seen
  }

  contents = Frozen.of(io.read(@path))
  if contents == @seen { return none }
  @seen = contents
  Reports.parse(@seen.utf8_lossy(), valley, local_zone)
}
