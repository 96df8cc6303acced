// Turns what the reports file holds into reports, at the start and whenever it has changed.
import io
import zone { Zone }
import ./reports { Reports }
import ./valley { Valley }

// `seen` is what the file held when it was last parsed.
pub type Feed { pub readonly path: Path, pub readonly seen: Frozen<List<u8>> = Frozen.of([]) }

pub fn Feed.new(take path: Path) -> Feed { Feed { path } }

pub fn Feed.read(edit self, valley: Valley, local_zone: Zone) -> Reports {
  claim if succeeds {
    last io.read(path, _) returned bytes
      and path == @path
      and @seen == bytes
      and result.has_closures_of(bytes.utf8_lossy(), valley)
  }

  @seen = Frozen.of(io.read(@path))
  Reports.parse(@seen.utf8_lossy(), valley, local_zone)
}

pub fn Feed.parse_if_changed(
  edit self,
  contents: Frozen<List<u8>>,
  valley: Valley,
  local_zone: Zone,
) -> Reports? {
  // It takes the file for unchanged only if it has the same bytes as last time.
  claim @seen == contents
  claim if result is some(latest) {
    latest.has_closures_of(contents.utf8_lossy(), valley)
  } else {
    old @seen == contents
  }

  if contents == @seen { return none }
  @seen = contents
  Reports.parse(@seen.utf8_lossy(), valley, local_zone)
}
