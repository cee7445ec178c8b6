// Keeps other games off a save. The lock is on a file beside it, since each save is a new file.
part of save_file

// It's held until it's dropped, or the process ends.
type SaveLock { lock: io.Lock? = none }

// A game that has just been killed can take a moment to let go of its lock.
const time_to_let_go = 500ms

// Fails only if another game has the save. Any other trouble is met again at the first save, and is
// shown then.
fn SaveLock.hold_at_start(edit self, path: Path) {
  @hold(path, time_to_let_go) catch e {
    if e is io.Error(error) and error.reason is :busy { fail error }
  }
}

// Locks the save at `path`, unless it's locked already. It's locked again if the lock file has
// gone, as when its folder was removed and made again.
fn SaveLock.hold(edit self, path: Path, wait: Duration) {
  lock_path: Path = "{unblocked(path, () => target_of(path))}.lock"
  if unblocked(path, () => @is_on(lock_path)) { return }
  @lock = unblocked(path, () => io.lock(lock_path, wait)) catch e {
    is_refusal = e.reason is :denied | :not_file | :missing | :not_folder | :invalid
    if is_refusal and unblocked(path, () => io.stat_no_follow(lock_path)) is not none {
      fail SaveTrouble.unusable_lock_file
    }

    fail e
  }
}

// resolve_link also says :denied of a link into a missing folder, where no permission is lacking.
fn target_of(path: Path) -> Path {
  file_details.resolve_link(path) catch e {
    fail if e.reason is :denied and io.stat(path) is none { io.error(path, :missing) } else { e }
  }
}

fn SaveLock.is_on(self, lock_path: Path) -> Bool {
  lock = @lock else return false
  named = io.stat(lock_path) else return false
  held = file_details.metadata_of(lock.file)
  held.device == named.device and held.inode == named.inode
}
