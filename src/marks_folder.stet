// Looks after the folder where the marks are saved, which others may change, move or replace while
// the board runs.
import cores
import io
import tasks
import unix { FileInfo }

const pause = 1s

pub type Contents = no_file | bytes(Frozen<List<u8>>)

pub shared port Custody = Held { has_locked, keep_lock, deliver, take_found }

// `found` is what the watcher last saw of the saved file, until the screen takes it.
pub type Held { lock: io.Lock, found: Contents? = none }

pub fn Held.new(take lock: io.Lock) -> Held { Held { lock } }

fn Held.has_locked(self, folder: io.Stat) -> Bool {
  FileInfo.stat_of(@lock.file) is :ok(locked)
    and (locked.device, locked.inode) == (folder.device, folder.inode)
}

fn Held.keep_lock(edit self, take lock: io.Lock) { @lock = lock }
fn Held.deliver(edit self, take found: Contents) { @found = found }
fn Held.take_found(edit self) -> Contents? { @found.take() }

// A lock stays with its folder, so a new folder of the same name may be another board's.
pub fn renew_lock(folder: Path) {
  if io.stat(folder) is some(found) and not Custody.has_locked(found) {
    Custody.keep_lock(io.lock("{folder}/", 0s))
  }
}

// It reads the file whole, since an edit can keep its size and time. One that can't be read is of
// no more use to a restart than one that has gone.
pub fn look(path: Path) -> Contents {
  {
    if io.stat(path)?.kind is not some(:file) { return :no_file }  // A pipe would never answer.
    Contents.bytes(Frozen.of(io.read(path)))
  } catch _ {
    :no_file
  }
}

// Runs until it's canceled, in a task of its own, so that a look which hangs holds up nothing else.
pub fn watch(path: Path) {
  while tasks.sleep(pause) is :woke {
    Custody.deliver(cores.without_blocking(() => look(path)) catch _ { return })
  }
}
