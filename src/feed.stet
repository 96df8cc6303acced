// Follows the reports file. It's read whole at each change, so a line can be corrected in place.
import io
import zone { Zone }
import ./reports { Reports }
import ./valley { Valley }

// `seen` is how the file looked just before it was last read.
pub type Feed { path: Path, seen: io.Stat? = none }

pub fn Feed.new(take path: Path) -> Feed { Feed { path } }

pub fn Feed.read(edit self, valley: Valley, local_zone: Zone) -> Reports {
  claim if succeeds {
    last io.read(path, _) returned bytes
      and path == @path
      and result.has_closures_of(bytes.utf8_lossy(), valley)
  }

  stat = io.stat(@path)
  @seen = none
  bytes = io.read(@path)
  @seen = stat
  Reports.parse(bytes.utf8_lossy(), valley, local_zone)
}

pub fn Feed.read_if_changed(edit self, valley: Valley, local_zone: Zone) -> Reports? {
  // It never takes the file for unchanged without reading it.
  claim if succeeds {
    last io.read(path, _) returned bytes
      and path == @path
      and if result is some(latest) {
        latest.has_closures_of(bytes.utf8_lossy(), valley)
      } else {
        true
      }
  }

  if @seen is not none and io.stat(@path) == @seen { return none }
  @read(valley, local_zone)
}
