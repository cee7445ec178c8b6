import sim
import system { FakeDisk }

with Fs, Disk, FileInfo, FileControl = FakeDisk.new()

// A new game, but for this riff in its first bar.
fn with_riff(riff: Int) -> Progress {
  var game = Game.new()
  game.attempts[0].toggle_hands(:play(riff))
  game.progress()
}

fn opened(path: Path) -> SaveFile {
  var file = SaveFile.new(path)
  _ = file.load()
  file
}

// Saves, and returns the reason that the player would read after "Not saved", if any.
fn SaveFile.trouble_saving(edit self, latest: Progress) -> Text? {
  outcome = @save(latest)
  if outcome is :not_saved(why) { return why.message() }
  expect outcome is :saved
  none
}

fn loaded(path: Path) -> Progress {
  var file = SaveFile.new(path)
  file.load().progress()
}

test "a missing file is a new game, and the next game gets what was saved last" {
  expect loaded("save") == Game.new().progress() and not io.exists("save")
  for riff in 1..=2 {
    var file = opened("save")
    expect file.trouble_saving(with_riff(3)) is none
      and file.trouble_saving(with_riff(riff)) is none
    _ = take file
    expect loaded("save") == with_riff(riff)
  }
}

test "what can't be read is refused, and gets no lock file" {
  io.make_folders("folder")
  io.save("private", with_riff(1).encode())
  file_details.chmod("private", 0)
  expect loaded("folder") fails Refused {
    file: "folder",
    trouble: "it can't be read: it's a folder",
  }

  expect loaded("private") fails Refused { trouble: "it can't be read: permission denied", .. }
  expect io.list_names(".") == ["folder", "private"]
}

test "a file is in use before and after it's saved, under any name, until its game ends" {
  file_details.make_symlink("save", "link")
  var file = opened(each("save", "link"))
  if each(true, false) { expect file.trouble_saving(with_riff(1)) is none }
  expect loaded(each("save", "/here/save", "link")) fails Refused { trouble: "already in use", .. }
  _ = loaded("other")
  _ = take file
  _ = loaded("save")
}

test "a save fails for the same reason by any links as by its own name" {
  (target, reason) = each(
    ("missing/save", "its folder is missing"),
    ("missing/deeper/save", "its folder is missing"),
    ("file/save", "its folder is missing"),
    ("read_only/save", "permission denied"),
    ("closed/save", "permission denied"),
  )

  path = system.any_path(target)
  file_details.make_symlink(path, "link")
  file_details.make_symlink("link", "chain")
  file_details.make_symlink(system.any_path("/here/{target}"), "absolute")
  file_details.make_symlink(".", "same_folder")
  names: List<Path> = [path, "link", "chain", "absolute", "same_folder/link"]
  var file = opened(names[each(0..names.size)])

  io.save("file", "hello")
  file_details.make_folder("read_only", 0o500)
  file_details.make_folder("closed", 0o700)
  file_details.chmod("closed", 0)
  expect file.trouble_saving(with_riff(1)) == reason
}

type LockFile = absent | usable | read_only | unreadable | pipe | broken_link

test "the lock file is blamed exactly when one is there that can't be opened" {
  (lock, is_save_writable, is_folder_writable) =
    (each(LockFile.all), each(true, false), each(true, false))
  io.make_folders("folder")
  io.save("folder/save", with_riff(1).encode())
  file_details.make_symlink("folder/save", "link")
  if lock is :usable | :read_only | :unreadable { io.save("folder/save.lock", "") }
  match lock {
    :absent | :usable => {}
    :read_only => file_details.chmod("folder/save.lock", 0o400)
    :unreadable => file_details.chmod("folder/save.lock", 0)
    :pipe => file_details.make_pipe("folder/save.lock", 0o600)
    :broken_link => file_details.make_symlink("later/lock", "folder/save.lock")
  }

  if not is_save_writable { file_details.chmod("folder/save", 0o400) }
  if not is_folder_writable { file_details.chmod("folder", 0o500) }

  var file = opened(each("folder/save", "link"))
  if lock is not :absent | :usable {
    expect file.trouble_saving(with_riff(2)) == "can't open .lock file"
    if not is_folder_writable { return }
    io.remove("folder/save.lock")
  }

  is_writable = is_save_writable and is_folder_writable
  expect file.trouble_saving(with_riff(2)) == if is_writable { none } else { "permission denied" }
}

test "a full disk leaves the old save, and the next try can work" {
  var file = opened("save")
  expect file.trouble_saving(with_riff(1)) is none
  free = replace(edit Fs.free_bytes, 0)
  expect file.trouble_saving(with_riff(2)) == "the disk is full"
    and io.read("save") == with_riff(1).encode()
  Fs.free_bytes = free
  expect file.trouble_saving(with_riff(3)) is none and io.read("save") == with_riff(3).encode()
}

test "wherever a save fails, the game still knows the file for its own" {
  var file = opened("save")
  if each(true, false) { expect file.trouble_saving(with_riff(1)) is none }
  Fs.failing_changes = [each(0..10)]
  _ = file.save(with_riff(2))
  Fs.failing_changes = []

  latest = with_riff(each(1, 2, 3))
  expect file.trouble_saving(latest) is none
  _ = take file
  Disk.restart(each(0..4))
  expect loaded("save") == latest
}

test "saving resumes even if the file can't be read just after a save has failed" {
  var file = opened("save")
  expect file.trouble_saving(with_riff(1)) is none
  Fs.failing_calls = [each(0..60)] + List.filled(100, 0)
  _ = file.save(with_riff(2))
  Fs.failing_calls = []
  expect file.trouble_saving(with_riff(3)) is none and io.read("save") == with_riff(3).encode()

  io.save("save", with_riff(each(1, 2)).encode())
  expect file.trouble_saving(with_riff(3)) == "another file is there"
}

test "a file that appears, or is changed, is never written over" {
  var file = opened("save")
  if each(true, false) { expect file.trouble_saving(with_riff(1)) is none }
  theirs = each(with_riff(2).encode(), [])
  io.save("save", theirs)
  for riff in [3, 2, 1] {
    expect file.trouble_saving(with_riff(riff)) == "another file is there"
  }

  expect io.read("save") == theirs

  io.remove("save")
  expect file.trouble_saving(with_riff(3)) is none
}

fn on_disk() -> List<u8>? {
  if io.exists("save") { io.read("save") } else { none }
}

// There are only three saves, so the file that the player puts there is often an earlier one.
test "whatever was saved, failed or put back, the game replaces its latest save and nothing else" (
  _run: u16,
) {
  set_time_limit(120s)
  saves = [1, 2, 3].map(riff => with_riff(riff))
  if Sim.below(2) == 0 { io.save("save", saves[0].encode()) }
  var file = opened("save"), latest = on_disk()
  for _ in 0..20 {
    match Sim.below(6) {
      0 => io.remove("save")
      1 | 2 => io.save("save", sim.one_of(saves).encode())
      else => {}
    }

    (found, wanted, fault) = (on_disk(), sim.one_of(saves), Sim.below(4))
    if fault == 0 { Fs.failing_changes = [Sim.below(8)] }
    if fault == 1 { Fs.failing_calls = [Sim.below(40)] }
    trouble = file.trouble_saving(wanted)
    (Fs.failing_changes, Fs.failing_calls) = ([], [])

    is_theirs = found is not none and found != latest
    if is_theirs { expect on_disk() == found and trouble is not none }
    if fault > 1 {
      expect trouble == if is_theirs { "another file is there" } else { none }
    }

    if trouble is none { expect on_disk() == wanted.encode() }
    if on_disk() != found { latest = on_disk() }
  }
}

test "saving what's already there only reads, even once another file has come and gone" {
  io.save("save", with_riff(1).encode() + " ".bytes)
  var file = opened("save")
  io.rename("save", "aside")
  io.save("save", "hello")
  expect file.trouble_saving(with_riff(1)) == "another file is there"
  io.rename("aside", "save")

  changes = Fs.changes_tried
  expect file.trouble_saving(with_riff(1)) is none and Fs.changes_tried == changes
}

test "a game that began with no save and changed nothing has nothing to save" {
  paths: List<Path?> = [none, "save", "later/save"]
  var file = SaveFile.new(paths[each(0..paths.size)])
  game = file.load()
  if each(true, false) { io.save("save", "hello") }

  changes = Fs.changes_tried
  expect file.trouble_saving(game.progress()) is none and Fs.changes_tried == changes
}

test "a missing save that's made again lasts, even if the first try fails" {
  var file = opened("save")
  expect file.trouble_saving(with_riff(1)) is none
  io.remove("save")
  Fs.failing_changes = [each(0..10)]
  _ = file.save(with_riff(1))
  Fs.failing_changes = []

  expect file.trouble_saving(with_riff(1)) is none
  _ = take file
  Disk.restart(each(0..4))
  expect loaded("save") == with_riff(1)
}

test "of two games that began with no folder, only the first to save gets the file" {
  var first = opened("later/save"), second = opened("later/save")
  expect first.trouble_saving(with_riff(1)) == "its folder is missing" and not io.exists("later")
  io.make_folders("later")
  expect first.trouble_saving(with_riff(1)) is none
    and second.trouble_saving(with_riff(2)) == "already in use"
  _ = take first
  expect second.trouble_saving(with_riff(2)) == "another file is there"
}

test "a folder that's removed and made again is locked again at the next save" {
  io.make_folders("folder")
  var file = opened("folder/save")
  io.remove_tree("folder")
  expect file.trouble_saving(with_riff(1)) == "its folder is missing"
  io.make_folders("folder")
  expect file.trouble_saving(with_riff(1)) is none
  expect loaded("folder/save") fails Refused { trouble: "already in use", .. }
  _ = take file
}
