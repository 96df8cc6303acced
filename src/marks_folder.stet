// Locks the folder where the marks are saved, reads them at the start, and keeps them saved. Others
// may change, move or replace the folder while the board runs.
import cores
import io
import json
import tasks
import unix { FileInfo }
import ./app { App }
import ./failure { Failure }
import ./saved { Saved }

const pause = 1s

// A file that can't be read is of no more use to a restart than one that has gone.
pub type Contents = missing_or_unreadable | bytes(Frozen<List<u8>>)

// The file as the board found it at the start, or last wrote it. It's kept decoded too, so that a
// tick with nothing new to save needn't encode anything.
data Snapshot { contents: Contents, decoded: Saved }

// Nothing is `known` of the file after a failed save, or once it's seen to have changed.
pub type MarksFolder { path: Path, known: Snapshot? }

fn file_in(folder: Path) -> Path { "{folder}/board.json" }

pub fn MarksFolder.file(self) -> Path { file_in(@path) }

// The file is known to hold this board's marks and estimates.
pub spec fn MarksFolder.is_up_to_date(self, app: App) -> Bool {
  @known is some(known) and known.decoded == Saved.of(app.board, app.strays)
}

spec fn is_file_of(bytes: [u8], saved: Saved) -> Bool {
  is_utf8(json.unmarked(bytes)) and json.means_as_saved(json.unmarked(bytes), saved)
}

pub fn MarksFolder.read(path: Path) -> (MarksFolder, Saved) {
  // It returns what's in the file that it will go on to save to.
  claim if succeeds {
    any Snapshot.read(file) returned found {
      file == result.0.file() and result.0.known == found and result.1 == found.decoded
    }
  }

  found = Snapshot.read(file_in(path))
  (MarksFolder { path, known: found }, found.decoded)
}

fn Snapshot.read(file: Path) -> Snapshot {
  // It returns what the file says, and starts afresh only if there's no file.
  claim every io.read(from, _) returned bytes {
    from == file and every saved: Saved {
      if is_file_of(bytes, saved) { succeeds and result.decoded == saved }
    }
  }

  claim if succeeds {
    io.read returned _ or io.read failed io.Error { reason: :missing, .. }
  }

  bytes = io.read(file) catch e {
    if e.reason is :missing {
      return Snapshot { contents: :missing_or_unreadable, decoded: Saved {} }
    }

    fail Failure { message: "can't read the marks: {e}" }
  }

  decoded = json.decode_saved<Saved>(bytes) catch e {
    fail Failure { message: "the folder's board.json is damaged: {e}" }
  }

  Snapshot { contents: :bytes(Frozen.of(bytes)), decoded }
}

pub fn MarksFolder.save_changes(edit self, app: App) {
  // What's written reads back as the board's marks and estimates.
  claim before io.save(file, bytes, is_durable) {
    file == (old self).file() and is_durable and is_file_of(bytes, Saved.of(app.board, app.strays))
  }

  // A save is skipped only if the file is known to hold them already.
  claim if succeeds {
    @is_up_to_date(app) and ((old self).is_up_to_date(app) or io.save returned _)
  } else {
    @known is none
  }

  // The file is later compared with just what was written.
  claim if (old self).is_up_to_date(app) {
    @known == old @known
  } else {
    fails or any io.save(_, written, _) returned _ {
      @known?.contents is some(:bytes(kept)) and kept == written
    }
  }

  current = Saved.of(app.board, app.strays)
  if @known is some(known) and known.decoded == current { return }
  @known = none
  renew_lock(@path)
  text = json.pretty(json.encode(current))
  io.save(@file(), text)
  @known = Snapshot { contents: :bytes(Frozen.of(text.into_bytes())), decoded: current }
}

pub fn MarksFolder.save_on_exit(edit self, app: App) {
  // **The board doesn't take it on trust that its marks are saved.** It has just written them, or
  // seen that the file which held them is as it was.
  claim if succeeds {
    @is_up_to_date(app)
      and (io.save returned _
        or ((old self).is_up_to_date(app) and any look(file) returned found {
          file == @file() and (old @known)?.contents == found
        }))
  }

  @doubt_if_changed(look(@file()))
  @save_changes(app)
}

pub fn MarksFolder.heed_watcher(edit self) {
  if Custody.take_found() is some(found) { @doubt_if_changed(found) }
}

// If the file was found just before one of the board's own saves, that only costs another.
fn MarksFolder.doubt_if_changed(edit self, found: Contents) {
  if @known is some(known) and found != known.contents { @known = none }
}

// What the board holds while it runs.
pub shared port Custody = Held { has_locked, keep_lock, deliver, take_found }

// `found` is what the watcher last saw of the saved file, until the screen takes it.
pub type Held { lock: io.Lock, found: Contents? = none }

pub fn Held.new(take lock: io.Lock) -> Held { Held { lock } }

fn Held.has_locked(self, folder: io.Stat) -> Bool {
  FileInfo.stat_of(@lock.file) is :ok(locked)
    and (locked.device, locked.inode) == (folder.device, folder.inode)
}

fn Held.keep_lock(edit self, take lock: io.Lock) { @lock = lock }
fn Held.deliver(edit self, take found: Contents) { @found = found }
fn Held.take_found(edit self) -> Contents? { @found.take() }

// Two boards in one folder would each save over the other's marks, so this fails with :busy at
// once. Without the slash, `io.lock` would make a file of that name if the folder had just gone.
fn take_lock(folder: Path) -> io.Lock { io.lock("{folder}/", 0s) }

// Only a board that's starting makes its folder.
pub fn make_and_lock(folder: Path) -> io.Lock {
  {
    io.make_folders(folder)
    take_lock(folder)
  } catch e {
    if e.reason is :busy {
      fail Failure { message: "another board is using that folder" }
    }

    fail Failure { message: "can't use the folder: {e}" }
  }
}

// A lock stays with its folder, so a new folder of the same name may be another board's.
fn renew_lock(folder: Path) {
  if io.stat(folder) is some(found) and not Custody.has_locked(found) {
    Custody.keep_lock(take_lock(folder))
  }
}

// It reads the file whole, since an edit can keep its size and time.
fn look(file: Path) -> Contents {
  {
    // A pipe would never answer.
    if io.stat(file)?.kind is not some(:file) { return :missing_or_unreadable }
    Contents.bytes(Frozen.of(io.read(file)))
  } catch _ {
    :missing_or_unreadable
  }
}

// Runs until it's canceled, in a task of its own, so that a look which hangs holds up nothing else.
pub fn watch(file: Path) {
  while tasks.sleep(pause) is :woke {
    Custody.deliver(cores.without_blocking(() => look(file)) catch _ { return })
  }
}
