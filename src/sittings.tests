// These run whole games, one after another or side by side, on a simulated machine.
import file_details
import io
import server/scenarios {
  CommandResult, HostProcess, becomes_true, main_host, read_file, remove_file, run_command,
  start_command, write_file,
}
import ./main
import ./testing/screen
import ./testing/typing { almost_win, down, end, home, typed, win }

const save = "/home/me/.looper-save"
const lock = "/home/me/.looper-save.lock"

fn on_machine(scene: fn()) {
  scenarios.run(main.main, autostart: false, settings: ["HOME=/home/me"], () => {
    make_folder("/home/me")
    scene()
  })
}

fn make_folder(path: Str) { main_host().edit_disk(disk => disk.folders[path] = true) }

fn set_mode(path: Path, mode: Int) {
  main_host().run_function(() => file_details.chmod(path, mode))
}

fn shown(game: HostProcess) -> Text { screen.read_back(game.terminal_output()).text() }

// Types the keys, and waits for the text to show.
fn press(game: HostProcess, keys: Str, expected: Str) {
  game.type_text(typed(keys))
  expect becomes_true(2s, () => shown(game).contains(expected))
}

fn start(arguments: Str, covered: Int = 0) -> HostProcess {
  game = start_command(arguments, has_terminal: true)
  expect becomes_true(2s, () => shown(game).contains(" {covered} of 12 covered"))
  game
}

fn quit(game: HostProcess, keys: Str) {
  game.type_text(keys)
  expect game.wait_for_exit(2s) == 0
}

fn expect_refusal(file: Str, trouble: Str) {
  refusal = CommandResult { exit_code: 1, stderr: "looper: {file}: {trouble}\n" }
  expect run_command("--save {file}") == refusal
}

// Wins Soundcheck with no option, quits, and returns the save.
fn first_win() -> Text {
  game = start("")
  press(game, "\r{win}", "That's the song!")
  quit(game, "qq")
  read_file(save) else panic("nothing was saved")
}

test "the save is in the home folder, unless another is given" with scenarios {
  on_machine(() => {
    _ = first_win()
    quit(start("--save other"), "q")
    quit(start("", covered: 1), "q")
    expect read_file("other") is none
  })
}

test "with no HOME and no --save, it says so at the first change, and q then asks" with scenarios {
  scenarios.run(main.main, autostart: false, () => {
    game = start("")
    expect not shown(game).contains("Not saved")
    press(game, "\r1", "Not saved: HOME isn't set")
    press(game, "qq", "Quit?")
    quit(game, "y")
    quit(start(""), "q")
  })
}

test "--help and a wrong command line make no save and no lock file" with scenarios {
  on_machine(() => {
    help = run_command("--help")
    expect help.exit_code == 0 and help.stdout.contains("--save FILE")
    expect run_command("--nope")
      == CommandResult { exit_code: 2, stderr: "looper: unknown option --nope (see --help)\n" }
    expect run_command("--save").exit_code == 2
    expect read_file(save) is none and read_file(lock) is none
  })
}

// An earlier build of the game wrote this, after `win` and x. Players have such saves, so don't
// make it again.
const earlier_save: [u8] = embed "testing/soundcheck.save"

test "a save is written just as an earlier build wrote it" with scenarios {
  on_machine(() => {
    quit(start(""), "\r{typed(win)}xqq")
    expect earlier_save.size == 4072 and scenarios.read_file_bytes(save) == earlier_save
  })
}

test "a save that an earlier build wrote opens" with scenarios {
  on_machine(() => {
    write_file(save, earlier_save)
    game = start("", covered: 1)
    press(game, "{home}\r", "Bar 8 is missing Sax 3")
    expect shown(game).contains("Presses 2, best 2, par 2")
    quit(game, "qq")
  })
}

test "a paste changes neither the screen nor the save, and only stops a run" with scenarios {
  paste = "\x1b[200~3xqq\x1b[201~"
  on_machine(() => {
    game = start("")
    press(game, "\r1,2", "In bar 2 she plays guitar riff 2.")
    (planned, saved) = (shown(game), read_file(save))
    game.type_text(paste)
    scenarios.wait(2s)
    expect shown(game) == planned and read_file(save) == saved and saved is not none

    game.type_text(" {paste}")
    scenarios.wait(2s)
    expect shown(game).contains("In bar 1 she plays guitar riff 1.")
    expect shown(game).contains("Space run") and read_file(save) == saved
    quit(game, "qq")
  })
}

test "every plan and best that was shown is back after a kill" with scenarios {
  on_machine(() => {
    killed = start("")
    press(killed, "\r{win}x\r", "Bar 8 is missing Sax 3")
    press(killed, "q", "1 of 12 covered")
    press(killed, "{end}\r{end}{down}m", "mutes loop B")
    killed.signal(:kill)

    game = start("", covered: 1)
    expect shown(game).contains("★★  1  Soundcheck")
    press(game, "\r", "Bumper to Bumper  Presses 0, par 4")
    press(game, "q{home}\r", "Bar 8 is missing Sax 3")
    press(game, "wy", "That's the song!")
    press(game, "q{end}\r", "In bar 1 she rests at the keys.")
    expect shown(game).contains("▸ Loop A")
    press(game, end, "In bar 22 she rests at the keys, and mutes loop B.")
    quit(game, "qq")
  })
}

test "edits are forgotten when the game ends" with scenarios {
  on_machine(() => {
    first = start("")
    press(first, "\r1,2", "In bar 2 she plays guitar riff 2.")
    quit(first, "qq")

    game = start("")
    game.type_text("\rz")
    scenarios.wait(1s)
    expect shown(game).contains("In bar 1 she plays guitar riff 1.")
    press(game, ",", "In bar 2 she plays guitar riff 2.")
    quit(game, "qq")
  })
}

test "a move that z brought back is still there after a kill" with scenarios {
  on_machine(() => {
    killed = start("")
    press(killed, "\r12", "In bar 1 she plays guitar riff 2.")
    press(killed, "z", "In bar 1 she plays guitar riff 1.")
    killed.signal(:kill)

    game = start("")
    press(game, "\r", "In bar 1 she plays guitar riff 1.")
    quit(game, "qq")
  })
}

test "a file that's cut short, empty or not a save is named, and left as it was" with scenarios {
  on_machine(() => {
    whole = first_win()
    files: List<(Text, Text)> = [
      (whole.first_bytes(whole.size / 2), "it's cut short or damaged"),
      ("", "it's empty"),
      ("hello", "it's not a save"),
    ]
    for (contents, trouble) in files {
      write_file("bad", contents)
      expect_refusal("bad", trouble)
      expect read_file("bad") == contents
    }
  })
}

test "a huge file or a named pipe is refused at once, and gets no lock file" with scenarios {
  on_machine(() => {
    write_file("big", List.filled(2_000_000, u8(0)))
    main_host().run_function(() => file_details.make_pipe("pipe", 0o600))
    started = Clock.monotonic()
    expect_refusal("big", "it can't be read: too large")
    expect_refusal("pipe", "it can't be read: it's not a file")
    expect Clock.monotonic() - started < 400ms
    expect read_file("big.lock") is none and read_file("pipe.lock") is none
  })
}

test "a second game on one file is refused, until the first is killed" with scenarios {
  on_machine(() => {
    first = start("--save mine")
    expect_refusal("mine", "already in use")
    quit(start("--save other"), "q")
    first.signal(:kill)
    quit(start("--save mine"), "q")
  })
}

// Plans a bar while the save's folder is missing, stays at "Quit?", and then makes the folder.
fn game_with_late_folder() -> HostProcess {
  game = start("--save later/save")
  press(game, "\r1", "Not saved: its folder is missing")
  press(game, "qq", "Your latest changes will be lost.")
  game.type_text("\x1b")
  expect becomes_true(2s, () => not shown(game).contains("Quit?"))
  expect shown(game).contains("Not saved: its folder is missing")
  make_folder("later")
  game
}

test "q tries again, and quits at once if that works" with scenarios {
  on_machine(() => {
    quit(game_with_late_folder(), "q")
    next = start("--save later/save")
    press(next, "\r", "In bar 1 she plays guitar riff 1.")
    quit(next, "qq")
  })
}

test "q doesn't write over a save that has turned up since the start" with scenarios {
  on_machine(() => {
    theirs = first_win()
    game = game_with_late_folder()
    write_file("later/save", theirs)
    press(game, "q", "Quit?")
    quit(game, "y")
    expect read_file("later/save") == theirs
  })
}

fn game_with_win() -> HostProcess {
  game = start("")
  press(game, "\r{win}", "That's the song!")
  game
}

test "q makes a deleted save again, even if nothing has changed since it was loaded"
    with scenarios {
  on_machine(() => {
    first = game_with_win()
    won = read_file(save)
    remove_file(save)
    quit(first, "qq")
    expect read_file(save) == won

    second = start("", covered: 1)
    remove_file(save)
    quit(second, "q")

    third = start("", covered: 1)
    press(third, "{home}\r", "That's the song!")
    expect shown(third).contains("Presses 2, best 2") and read_file(save) == won
    quit(third, "qq")
  })
}

test "q asks while another file is in the save's place, and saves once it's gone" with scenarios {
  on_machine(() => {
    game = game_with_win()
    write_file(save, "hello")
    press(game, "qq", "Quit?")
    expect shown(game).contains("Not saved: another file is there")
    game.type_text("n")
    expect becomes_true(2s, () => not shown(game).contains("Quit?")) and read_file(save) == "hello"

    remove_file(save)
    quit(game, "q")
    quit(start("", covered: 1), "q")
  })
}

test "q asks if the save's folder has gone" with scenarios {
  on_machine(() => {
    game = game_with_win()
    main_host().run_function(() => io.remove_tree("/home/me"))
    press(game, "qq", "Quit?")
    expect shown(game).contains("Not saved: its folder is missing")
    quit(game, "y")
  })
}

test "q writes nothing if there's nothing to save, or the save is intact" with scenarios {
  on_machine(() => {
    quit(start(""), "q")
    expect read_file(save) is none

    quit(start(""), "\r1qq")
    earlier = main_host().run_function(() => io.stat(save))
    set_mode(lock, 0o400)
    set_mode("/home/me", 0o500)
    quit(start(""), "q")
    expect earlier is not none and main_host().run_function(() => io.stat(save)) == earlier
  })
}

// Moving a file brings its own inode, and copying over one keeps the old inode.
fn put_back(contents: Str, is_moved: Bool) {
  main_host().run_function(() => if is_moved {
    io.save("/home/me/backup", contents)
    io.rename("/home/me/backup", save)
  } else {
    file = io.open_to_write(save)
    file.resize(0)
    file.add(contents)
    file.sync()
  })
}

test "a backup that's put back is left alone, even if it's just one change old" with scenarios {
  (keys, is_moved) = (each("cy", "x"), each(true, false))
  on_machine(() => {
    game = start("")
    press(game, "\rr1,2", "In bar 2 she plays guitar riff 2.")
    backup = read_file(save) else panic("nothing was saved")
    press(game, keys, "she rests")
    put_back(backup, is_moved)
    press(game, "3", "Not saved: another file is there")
    quit(game, "qqy")
    expect read_file(save) == backup

    next = start("")
    press(next, "\r", "In bar 1 she plays guitar riff 1, and starts recording loop A.")
    press(next, ",", "In bar 2 she plays guitar riff 2.")
    quit(next, "qq")
  })
}

test "an exact copy of the latest save is the game's own" with scenarios {
  is_moved = each(true, false)
  on_machine(() => {
    game = start("")
    press(game, "\r1", "In bar 1 she plays guitar riff 1.")
    put_back(read_file(save) else panic("nothing was saved"), is_moved)
    press(game, "2", "In bar 1 she plays guitar riff 2.")
    expect not shown(game).contains("Not saved")
    quit(game, "qq")

    next = start("")
    press(next, "\r", "In bar 1 she plays guitar riff 2.")
    quit(next, "qq")
  })
}

test "keys keep their timing while calls on the save or its folder hang" with scenarios {
  stalled = each(save, "/home/me")
  on_machine(() => {
    game = start("")
    press(game, "\r3", "In bar 1 she plays guitar riff 3.")
    scenarios.set_disk_fault(:stalled(stalled))
    for key in ["1", "\x1b", down, "\r", "2"] {
      game.type_text(key)
      scenarios.wait(200ms)
    }

    expect shown(game).contains("In bar 1 she plays guitar riff 3.")  // Riff 1 isn't saved yet.
    scenarios.set_disk_fault(:ok)
    press(game, "", "In bar 1 she plays drums riff 2.")
    press(game, "q{home}\r", "In bar 1 she plays guitar riff 1.")
    quit(game, "qq")
  })
}

test "a read-only lock file is named, and deleting it mends that" with scenarios {
  on_machine(() => {
    quit(start(""), "\r1qq")
    set_mode(lock, 0o400)
    game = start("")
    press(game, "\r2", "Not saved: can't open .lock file")
    remove_file(lock)
    press(game, "3", "In bar 1 she plays guitar riff 3.")
    expect not shown(game).contains("Not saved")
    quit(game, "qq")

    remove_file(lock)
    set_mode("/home/me", 0o500)
    next = start("")
    press(next, "\r", "In bar 1 she plays guitar riff 3.")
    press(next, "1", "Not saved: permission denied")
    quit(next, "qqy")
  })
}

test "a link into a missing folder says so, and is saved through once that's made" with scenarios {
  arguments = each("", "--save {save}")
  on_machine(() => {
    main_host().run_function(() => file_details.make_symlink("sync/looper", save))
    game = start(arguments)
    press(game, "\r1", "Not saved: its folder is missing")
    make_folder("/home/me/sync")
    press(game, "2", "In bar 1 she plays guitar riff 2.")
    expect not shown(game).contains("Not saved")
    quit(game, "qq")
    expect main_host().run_function(() => file_details.link_target(save)) == "sync/looper"

    next = start("--save /home/me/sync/looper")
    press(next, "\r", "In bar 1 she plays guitar riff 2.")
    quit(next, "qq")
  })
}

test "through a kill, a power cut or a bad disk, nothing that was shown as saved is lost"
    with scenarios {
  set_time_limit(120s)
  on_machine(() => {
    game = start("")
    press(game, "\r{almost_win}r", "Presses 3, par 2")

    // The keys 3, r and r lead from each of these to the next.
    tallies: List<Text> = ["3, par", "3, best 3", "2, best 2", "3, best 2"]
    var shown_as_saved = 0
    simulate(
      () => for key in ["3", "r", "r"] {
        game.type_text(key)
        scenarios.wait(1s)
        text = shown(game)
        if not text.contains("Not saved") {
          shown_as_saved = tallies.find_where(tally => text.contains(tally)) else panic("no tally")
        }
      }
    )

    game.signal(:kill)
    scenarios.power_loss()
    next = start_command("", has_terminal: true)
    press(next, "{home}\r", "Presses")
    expect tallies[shown_as_saved..].any(tally => shown(next).contains(tally))
    quit(next, "qq")
  })
}
