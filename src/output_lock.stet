// Keeps other desks away from the output. Each write replaces the output, so the lock is on a file
// beside it. A Lease owns the lock, and the system lets go of it if the desk is killed.
import file_details
import io
import unix

// The desk has the lock from `acquire` until this is dropped.
pub unique type Lease {} cleanup release()

pub data InUse {}

pub InUse is Shown {
  fn text(self) -> LogLine { "another desk is using the output" }
}

// Which file a name leads to, or a handle is on.
pub data FileId { device: Int, inode: Int }

pub data LockFile { path: Path, id: FileId }

// The open file is kept behind a port, since the interface copies the rest of the state.
pub type Holder { locked: (io.File, LockFile)? = none }

pub shared port OutputLock = Holder { current, keep, let_go }

default OutputLock = Holder {}

pub fn Holder.current(self) -> LockFile? { @locked?.1 }

pub fn Holder.keep(edit self, take file: io.File, take lock_file: LockFile) {
  @locked = (file, lock_file)
}

pub fn Holder.let_go(edit self) { @locked = none }

pub fn acquire(out_path: Path) -> Lease {
  lock(lock_path(out_path), out_path)
  Lease {}
}

// Makes sure that the Lease still locks the output, since the lock's file can be deleted, its
// folder replaced, or a link to the output changed.
pub fn renew(out_path: Path) {
  path = lock_path(out_path)
  if not is_held_at(path) { lock(path, out_path) }
}

fn lock(path: Path, out_path: Path) {
  // Whoever may write the output may open this file too, if it's left behind.
  file = io.create_new(path, replacing: out_path) catch e {
    // Any other failure here is one that a write of the output would have too.
    if e.reason is not :exists { fail io.error(out_path, e.reason) }
    io.open_to_write(path, durable: false)
  }

  file.lock(wait: 0s) catch io.Error { reason: :busy, .. } { fail InUse {} }

  // A desk that was just ending may have removed the file since it was opened.
  id = id_of(file_details.metadata_of(file))
  if id_at(path) != id { fail InUse {} }
  OutputLock.keep(file, LockFile { path, id })
}

// Removes the lock's file and lets go. If the file has to stay, it keeps nobody out.
fn release() {
  if OutputLock.current() is some(held) {
    as_cleanup(() => if is_held_at(held.path) { io.remove(held.path, durable: false) }) catch _ {}
  }

  OutputLock.let_go()
}

// Returns true if a running desk has this file as its output.
pub fn is_an_output(path: Path) -> Bool {
  file = io.open(lock_path(path)) catch io.Error { reason: :missing, .. } { return false }
  file.lock(wait: 0s, shared: true) catch io.Error { reason: :busy, .. } { return true }
  false
}

fn lock_path(out_path: Path) -> Path { "{file_details.resolve_link(out_path)}.desk-lock" }

fn is_held_at(path: Path) -> Bool {
  OutputLock.current() is some(held) and id_at(path) == held.id
}

fn id_at(path: Path) -> FileId? { id_of(try file_details.metadata(path, follow: true)) }

fn id_of(found: unix.Metadata) -> FileId { FileId { device: found.device, inode: found.inode } }
