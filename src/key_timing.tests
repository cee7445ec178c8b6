// When Esc begins a key with Alt, and that a slow save changes nothing that keys do. These run the
// game on a fake terminal, in simulated time.
import sim
import sockets { FakeSignals }
import system { FakeDisk, FakeEnv, FakeLog, FakeStdin, FakeStdout }
import unix { FakeTerminal }
import ./game { Game }
import ./main { run_on_screen }
import ./progress { Progress, Saves }
import ./save_trouble { SaveTrouble }
import ./stage { Hands }
import ./testing/attempts { won_attempt }
import ./testing/every_screen { Screen }
import ./testing/fake_saves { FakeSaves }
import ./testing/typing { down, left, right, typed, win }

with Env = FakeEnv.new(),
  Fs, Disk, FileInfo, FileControl = FakeDisk.new(),
  Log = FakeLog.new(),
  Saves = FakeSaves {},
  Signals = FakeSignals.new(),
  Stdin = FakeStdin { input: [], stays_open: true },
  Stdout, Console = FakeStdout.new(),
  Terminal = FakeTerminal.new()

test "Esc and a key that comes 100 ms later are two keys" {
  run_as_written()
  Stdin.after(1s, "\r\x1b")
  Stdin.after(1100ms, "q")
  Stdin.after(2s, "\x03")
  expect main.main() == 0
}

test "Alt-x during a run doesn't erase a bar" {
  run_as_written()
  Stdin.after(1s, "\r1 ")
  Stdin.after(1200ms, "\x1bx")
  Stdin.after(2s, "\x03")
  var game = Game.new()
  _ = run_on_screen(edit game)
  expect game.attempts[0].plan[0].hands == :play(1)
}

test "Alt-q in a song doesn't quit" {
  run_as_written()
  Stdin.after(1s, "\r1")
  Stdin.after(2s, "\x1bq")
  Stdin.after(3s, "\x03")
  expect main.main() == 130
}

// The game has no use for Alt, so whichever key it's held with, the most that it does is stop a
// run.
test "a key with Alt is one keystroke, which changes nothing on any screen" {
  set_time_limit(120s)
  run_as_written()
  var game = Game.new()
  (game.attempts[11], game.chosen) = (won_attempt(11), 11)
  game.attempts[11].step_to(0)
  each(Screen.all).open_in(edit game)
  var expected = copy game
  expected.attempts[11].stop_run()

  // These are Enter, Backspace and all that can be typed.
  keys = [u8('\r'), 127] + List.filled_by(95, index => u8(32 + index))
  Stdin.after(100ms, [27, each(keys)])
  Stdin.after(400ms, "\x03")
  expect run_on_screen(edit game) is :interrupted
  expect game == expected
}

data SlowSaves { time: Duration }

SlowSaves is Saves {
  fn save(self, latest: Progress) -> Saves.save {
    if tasks.sleep(@time) is not :woke { return :canceled }
    Saves.save(latest)
  }
}

// Types each key after its pause, and returns the game once it has dealt with them all.
fn game_after(keys: [(Duration, Text)], save_time: Duration) -> Game {
  (Stdin.input, Stdin.scheduled) = ([], [])
  var game = Game.new(), time = 0s
  for (pause, key) in keys {
    time += pause
    Stdin.after(time, key)
  }

  Stdin.after(time + 1h, "\x03")
  with Saves = SlowSaves { time: save_time } { _ = run_on_screen(edit game) }
  game
}

// Presses Enter and 1, and then these keys while that change is being saved.
fn game_on_slow_disk(keys: [Str], pause: Duration) -> Game {
  game_after((["\r", "1"] + keys).map(key => (pause, "{key}")), 600ms)
}

fn Game.first_riffs(self) -> List<Hands> { @attempts[..2].map(attempt => attempt.plan[0].hands) }

test "Ctrl-J isn't Enter" {
  run_as_written()
  expect game_after([(1s, "\n")], 0s) == Game.new()
}

test "an Esc during a slow save leaves the song" {
  run_as_written()
  game = game_on_slow_disk(["\x1b", down, "\r", "2"], 200ms)
  expect game.chosen == 1 and game.is_song_open and game.first_riffs() == [:play(1), :play(2)]
}

test "an Esc during a slow save closes the hint" {
  run_as_written()
  game = game_on_slow_disk(["h", "\x1b", "2"], 150ms)
  expect game.dialog is none and game.first_riffs() == [:play(2), :rest]
}

test "a key with Alt during a slow save does nothing" {
  run_as_written()
  game = game_on_slow_disk(["\x1b2"], 200ms)
  expect game.chosen == 0 and game.is_song_open and game.first_riffs() == [:play(1), :rest]
}

test "keys that follow Ctrl-Z during a slow save aren't the game's" {
  run_as_written()
  game = game_on_slow_disk(["\x1a", "2"], 200ms)
  expect game.first_riffs() == [:play(1), :rest]
}

test "keys that are waiting for a save still count if the input ends" {
  run_as_written()
  (Stdin.input, Stdin.stays_open) = (copy "\r12".bytes, false)
  var game = Game.new()
  with Saves = SlowSaves { time: 600ms } { expect run_on_screen(edit game) is :interrupted }
  expect Saves.kept == game.progress() and game.first_riffs() == [:play(2), :rest]
}

test "a run that's started during a slow save counts from its Space" {
  run_as_written()

  // The run ends at bar 2 after 600 ms, so the 2 is an edit.
  game = game_after([(1s, "\r1"), (200ms, " "), (700ms, "2")], each(0s, 600ms, 5s))
  expect game.attempts[0].plan[..2].map(move => move.hands) == [:play(1), :play(2)]
}

// These are Esc, Alt keys, Ctrl keys, a paste, a focus report and parts of keys, among plain ones.
const typed_keys: List<Text> = [
  "\x1b",
  "\x1b",
  "\x1b2",
  "\x1b[",
  "\x1bO",
  "\x1b[1;",
  "\x01",
  "\x1b[1;5C",
  "\x1b[200~ 3\x1b[201~",
  "\x1b[I",
  right,
  left,
  down,
  "\r",
  "\r",
  " ",
  " ",
  " ",
  "1",
  "2",
  "3",
  "r",
  "x",
  "z",
  "h",
  "c",
  "y",
  "q",
]

// These start and stop runs often, and each m shows in the plan where one was stopped.
const keys_of_runs: List<Text> = [" ", " ", " ", "m", "m", "\x1b", "\x01"]

test "a slow disk doesn't change what any keys do, however they're timed" (_run: u16) {
  set_time_limit(120s)
  run_as_written()
  Saves.trouble = sim.one_of([none, some(SaveTrouble.disk(:full))])

  // This plans six bars of the first song, so that a run lasts for a while.
  opening: List<(Duration, Text)> = [(1s, typed("\r{win.trim_suffix(",2,3")}"))]
  pauses = [0ms, 13ms, 41ms, 59ms, 211ms, 587ms, 647ms, 1301ms]
  choices = each(typed_keys, keys_of_runs)
  keys = opening + List.filled_by(12, _ => (sim.one_of(pauses), sim.one_of(choices)))
  expect game_after(keys, sim.one_of([30ms, 150ms, 600ms, 4s])) == game_after(keys, 0s)
}

const pieces: List<Text> = [
  "\x1b", "\x1b", "\x1b", "[", "O", "P", "]", "1;", "3", "A", "~", "u", "2", "é", " ", "\r", "\x03",
  "\x7f", "\x1b[200~", "\x1b[201~", "\x1b[I",
]

fn is_key_or_paste(event: Event) -> Bool { event is :key(..) | :paste(_) }

test "keys that were typed with any pauses read the same with none" (_run: u16) {
  var timed = tui.InputParser.new(1000), hurried = tui.InputParser.new(1000)
  for _ in 0..200 {
    if Sim.below(3) == 0 { timed.flush() } else { timed.push(sim.one_of(pieces)) }
    while timed.next() is some(event) {
      if spell(event, timed.last_bytes()) is some(bytes) { hurried.push(bytes) }
      if is_key_or_paste(event) { expect hurried.next() == event }
      expect hurried.next() is none and not hurried.is_waiting()
    }
  }
}
