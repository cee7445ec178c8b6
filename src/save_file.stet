// The file that holds the player's progress.
part save_lock

import cores
import file_details
import io
import ./game { Game }
import ./progress { Progress, Saves }
import ./save_trouble { SaveTrouble }

pub type SaveFile {
  path: Path?,  // This is none if there's no home folder, and no file was given.
  lock: SaveLock = SaveLock {},
  // The contents that this game may write over: those that it loaded, or last put there. There's
  // more than one only if a save failed, and the game couldn't see whether it had got there.
  own_contents: List<List<u8>> = [],
  // What was loaded, or last saved. This is none while a change hasn't safely reached the disk.
  kept: Progress?,
}

pub fn SaveFile.new(take path: Path?) -> SaveFile { SaveFile { path, kept: Game.new().progress() } }

// A save is about 20 KB at most. This keeps some other, huge file from being read into memory.
const max_bytes = 1 << 20

pub data Refused { file: Text, trouble: Text }

// Returns the game that the file holds, or a new one if it's missing, and keeps other games out.
pub fn SaveFile.load(edit self) -> Game fails Refused {
  path = @path else return Game.new()
  @load_from(path) catch e {
    trouble: Text = match e {
      progress.Damage(damage) => damage.message
      io.Error(error) => save_trouble.refusal(error.reason)
    }

    fail Refused { file: path.display(), trouble }
  }
}

fn SaveFile.load_from(edit self, path: Path) -> Game {
  // This first look is only so that no lock file is left beside something that isn't a save.
  _ = game_in(read(path))

  @lock.hold_at_start(path)
  contents = read(path)
  game = game_in(contents)
  if contents is some(loaded) { (@own_contents, @kept) = ([loaded], game.progress()) }
  game
}

// Every call on a file goes through this. Most would otherwise stop the task that times the keys.
fn unblocked<R: Owned, E>(path: Path, calls: concurrent fn() -> R fails E | io.Error) -> R {
  cores.without_blocking(calls) catch cores.Interrupted(_) { fail io.error(path, :canceled) }
}

fn read(path: Path) -> List<u8>? {
  unblocked(path, () => {
    if io.stat(path) is none { return none }
    some(file_details.open_regular_file(path).read_all(max_bytes))
  })
}

fn game_in(contents: List<u8>?) -> Game {
  if contents is some(saved) { Game.resume(progress.decode(saved)) } else { Game.new() }
}

// Returns :saved once it's safely on the disk. If it's there already, this only reads, so it needs
// neither the lock nor a folder that can be written.
pub fn SaveFile.save(edit self, latest: Progress) -> Saves.save {
  if @kept != latest { @kept = none } else if @is_intact() { return :saved }
  path = @path else return :not_saved(:no_home)
  @write(path, latest.encode()) catch e {
    return match e {
      SaveTrouble(trouble) => :not_saved(trouble)
      io.Error(error) => :not_saved(:disk(error.reason))
    }
  }

  @kept = latest
  :saved
}

// A game that has never had a file has nothing there to lose.
fn SaveFile.is_intact(self) -> Bool {
  path = @path else return true
  own = @own_contents.last() else return true
  (read(path) == own) catch _ { false }  // Writing meets the same trouble, and reports it.
}

fn SaveFile.write(edit self, path: Path, contents: List<u8>) {
  @lock.hold(path, 0s)

  // Without this first look, a failed write could take someone else's file for its own work.
  @refuse_other_file(read(path))
  unblocked(path, () => io.update(path, max_bytes, 0s, found => {
    @refuse_other_file(found)
    contents
  })) catch e {
    @note_failed_write(path, contents)
    fail e
  }

  @own_contents = [contents]
}

fn SaveFile.refuse_other_file(self, found: [u8]?) {
  if found is some(there) and not @is_own(there) { fail SaveTrouble.other_file }
}

fn SaveFile.is_own(self, contents: [u8]) -> Bool { @own_contents.any(own => own == contents) }

// The new file may still have taken the old one's place. This has to look now, since the player may
// later put either of them there.
fn SaveFile.note_failed_write(edit self, path: Path, contents: List<u8>) {
  @kept = none
  found = read(path) catch _ { return @own_contents.push_unique(contents) }
  if found is some(there) and (there == contents or @is_own(there)) { @own_contents = [there] }
}
