// The file that holds the player's progress.
part save_lock

import cores
import file_details
import io
import ./game { Game }
import ./progress { Progress, Saves }
import ./save_trouble { SaveTrouble }

pub type SaveFile {
  path: Path?,  // This is none if there's no home folder, and no file was given.
  lock: SaveLock = SaveLock {},
  state: State = :untouched,
}

// How the file stands to the game.
type State =
  // There was no file to load, and nothing has changed since.
  | untouched
  // This progress was loaded from these contents, or saved as them, and nothing has changed since.
  | in_step(progress: Progress, contents: List<u8>)
  // The game has changed, or a write has failed part way, and no write has worked since.
  | behind(own: OwnFile)

// The file that this game may write over, known by its contents.
type OwnFile =
  // It has never loaded or written one.
  | no_file
  // It loaded this, or last put it there.
  | known(List<u8>)
  // A write failed, and the game couldn't see whether it had got there.
  | any_of(List<List<u8>>)

pub fn SaveFile.new(take path: Path?) -> SaveFile { SaveFile { path } }

// A save is about 20 KB at most. This keeps some other, huge file from being read into memory.
const max_bytes = 1 << 20

pub data Refused { file: Text, trouble: Text }

// Returns the game that the file holds, or a new one if it's missing, and keeps other games out.
pub fn SaveFile.load(edit self) -> Game fails Refused {
  path = @path else return Game.new()
  @load_from(path) catch e {
    trouble: Text = match e {
      progress.Damage(damage) => damage.message
      io.Error(error) => save_trouble.refusal(error.reason)
    }

    fail Refused { file: path.display(), trouble }
  }
}

fn SaveFile.load_from(edit self, path: Path) -> Game {
  // This first look is only so that no lock file is left beside something that isn't a save.
  _ = game_in(read(path))

  @lock.hold_at_start(path)
  contents = read(path)
  game = game_in(contents)
  if contents is some(loaded) { @state = :in_step(game.progress(), loaded) }
  game
}

fn game_in(contents: List<u8>?) -> Game {
  if contents is some(saved) { Game.resume(progress.decode(saved)) } else { Game.new() }
}

// Returns :saved once it's safely on the disk. If it's there already, this only reads, so it needs
// neither the lock nor a folder that can be written.
pub fn SaveFile.save(edit self, latest: Progress) -> Saves.save {
  @state.note_any_change(latest)
  if @state is :untouched { return :saved }  // There's nothing to lose.

  path = @path else return :not_saved(:no_home)
  if @state is :in_step(_, contents) and still_holds(path, contents) { return :saved }

  @write(path, latest) catch e {
    return match e {
      SaveTrouble(trouble) => :not_saved(trouble)
      io.Error(error) => :not_saved(:disk(error.reason))
    }
  }

  :saved
}

fn still_holds(path: Path, contents: List<u8>) -> Bool {
  (read(path) == contents) catch _ { false }  // Writing meets the same trouble, and reports it.
}

fn SaveFile.write(edit self, path: Path, latest: Progress) {
  (own, contents) = (@state.own_file(), latest.encode())
  @lock.hold(path, 0s)

  // Without this first look, a failed write could take someone else's file for its own work.
  own.refuse_other(read(path))
  unblocked(path, () => io.update(path, max_bytes, 0s, found => {
    own.refuse_other(found)
    contents
  })) catch e {
    @state = :behind(own.after_failed_write(path, contents))
    fail e
  }

  @state = :in_step(latest, contents)
}

// Once it's behind, it stays so until a write works, even if the player takes the change back.
fn State.note_any_change(edit self, latest: Progress) {
  match self {
    :untouched => if latest != Game.new().progress() { self = :behind(:no_file) }
    :in_step(kept, contents) => if latest != kept { self = :behind(:known(contents)) }
    :behind(_) => {}
  }
}

fn State.own_file(self) -> OwnFile {
  match self {
    :untouched => :no_file
    :in_step(_, contents) => :known(contents)
    :behind(own) => own
  }
}

fn OwnFile.matches(self, contents: [u8]) -> Bool {
  match self {
    :no_file => false
    :known(own) => own == contents
    :any_of(versions) => versions.any(own => own == contents)
  }
}

fn OwnFile.refuse_other(self, found: [u8]?) {
  if found is some(there) and not @matches(there) { fail SaveTrouble.other_file }
}

// The new file may still have taken the old one's place. This has to look now, since the player may
// later put either of them there.
fn OwnFile.after_failed_write(self, path: Path, written: List<u8>) -> OwnFile {
  found = read(path) catch _ { return @widened_to(written) }
  if found is some(there) and (there == written or @matches(there)) { :known(there) } else { self }
}

fn OwnFile.widened_to(self, written: List<u8>) -> OwnFile {
  if @matches(written) { return self }
  match self {
    :no_file => :any_of([written])
    :known(own) => :any_of([own, written])
    :any_of(versions) => :any_of(versions + [written])
  }
}

// Every call on a file goes through this. Most would otherwise stop the task that times the keys.
fn unblocked<R: Owned, E>(path: Path, calls: concurrent fn() -> R fails E | io.Error) -> R {
  cores.without_blocking(calls) catch cores.Interrupted(_) { fail io.error(path, :canceled) }
}

fn read(path: Path) -> List<u8>? {
  unblocked(path, () => {
    if io.stat(path) is none { return none }
    some(file_details.open_regular_file(path).read_all(max_bytes))
  })
}
