// Reads the reports file over and over, in a task of its own, so that a read which hangs holds up
// nothing else. It reads the file whole, since a line can be corrected in place without a change to
// the file's size or time.
import cores
import io
import tasks

const pause = 250ms

// How long a read may take before it's warned of.
const patience = 5s

// This is woken when the file has changed.
pub const changed = tasks.Notify.new()

// Where the reader leaves what it has found, for the screen.
pub shared port Inbox = Tray { begin_read, deliver, report_failure, contents, take_news, warning }

// `latest` is what the file held when it was last read. `failure` is why a read since then failed.
pub type Tray {
  latest: Frozen<List<u8>>,
  is_news: Bool = false,
  failure: Text? = none,
  waiting_since: MonotonicTime? = none,
}

pub fn Tray.new(take latest: Frozen<List<u8>>) -> Tray { Tray { latest } }

fn Tray.begin_read(edit self, now: MonotonicTime) {
  claim identical(self, Tray { ..old self, waiting_since: now })

  @waiting_since = now
}

fn Tray.deliver(edit self, take bytes: Frozen<List<u8>>) {
  claim @latest == old bytes and @failure is none and @waiting_since is none
  claim @is_news or old @latest == old bytes

  (@failure, @waiting_since) = (none, none)
  if bytes == @latest { return }
  (@latest, @is_news) = (bytes, true)
  changed.wake_all()
}

fn Tray.report_failure(edit self, take failure: Text) {
  claim @failure is not none and @latest == old @latest

  (@failure, @waiting_since) = (failure, none)
}

fn Tray.contents(self) -> Frozen<List<u8>> {
  claim result == @latest

  @latest
}

// Returns true once for each change.
fn Tray.take_news(edit self) -> Bool {
  claim result == old @is_news and identical(self, Tray { ..old self, is_news: false })

  replace(edit @is_news, false)
}

fn Tray.warning(self, now: MonotonicTime) -> Text? {
  claim @failure is none or result is not none

  if @waiting_since is some(began) and now - began >= patience {
    return "The reports file isn't answering."
  }

  @failure
}

// Runs until it's canceled.
pub fn follow(path: Path) {
  while tasks.sleep(pause) is :woke { look(path) }
}

// A read is never given up for a new one, since each that's abandoned keeps a thread.
pub fn look(path: Path) {
  // The whole file is handed on, or else there's a warning.
  claim every io.read(from, _) returned _ { from == path }
  claim Inbox.report_failure called or any io.read returned bytes {
    any Inbox.deliver(given) returned _ { given == bytes }
  }

  Inbox.begin_read(Clock.monotonic())
  bytes = cores.without_blocking(() => io.read(path)) catch e {
    return Inbox.report_failure("Can't read the reports: {e}")
  }

  Inbox.deliver(Frozen.of(bytes))
}
