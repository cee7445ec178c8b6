// These tests run the real main on a fake terminal. Time is simulated, so waiting takes no time.
// HOME isn't set, so main has nowhere to save.
import sim
import sockets { FakeSignals }
import system { FakeDisk, FakeEnv, FakeLog, FakeStdin, FakeStdout }
import unix { FakeTerminal }
import extra/tui { Color }
import ./look
import ./music { Instrument, Part }
import ./set_list { songs }
import ./stage { Hands }
import ./testing/attempts { random_attempt, won_attempt }
import ./testing/every_screen { Screen, win_and_leave }
import ./testing/fake_saves { FakeSaves }
import ./testing/screen { Row }
import ./testing/typing { down, left, right, typed, win }

with Env = FakeEnv.new(),
  Fs, Disk, FileInfo, FileControl = FakeDisk.new(),
  Log = FakeLog.new(),
  Saves = FakeSaves {},
  Signals = FakeSignals.new(),
  Stdin = FakeStdin { input: [], stays_open: true },
  Stdout, Console = FakeStdout.new(),
  Terminal = FakeTerminal.new()

test "q quits, and the terminal is put back" {
  // If the q were lost, the program would rightly keep running.
  run_as_written()
  Stdin.after(1s, "\rq")
  Stdin.after(2s, "q")
  expect main() == 0 and Terminal.mode is :normal
  expect Stdout.out.contains("Soundcheck")
}

test "one q too many doesn't end a game that has a plan which isn't saved" {
  run_as_written()
  Stdin.after(1s, "\r1qq")
  Stdin.after(2s, "\x03")
  expect main() == 130
}

test "y quits when it's asked for, and the terminal is put back" {
  run_as_written()
  Stdin.after(1s, "\r1qqy")
  Stdin.after(2s, "\x03")
  expect main() == 0 and Terminal.mode is :normal
}

test "Esc and a quick second key are two keys" {
  run_as_written()
  Stdin.after(1s, "\r\x1b")
  Stdin.after(1100ms, "q")
  Stdin.after(2s, "\x03")
  expect main() == 0
}

// Stays on a new game's set list, or leads to each screen with a plan to lose.
fn each_opening() -> Text {
  if each(true, false) { "" } else { typed("{win_and_leave}{each(Screen.all).keys}") }
}

test "Ctrl-C ends the game on every screen, and isn't a success" {
  run_as_written()
  Stdin.after(1s, "{each_opening()}\x03")
  expect main() == 130
}

test "the terminal is put back after SIGTERM, on every screen" {
  run_as_written()  // If the signal were lost, the program would rightly keep running.
  Stdin.after(500ms, each_opening())
  Signals.after(1s, :term)
  _ = main()
  expect Terminal.mode is :normal and Signals.exit_signal == :term
}

test "it says so if there's no terminal" {
  Terminal.attached = false
  expect main() == 1 and Log.lines.any(line => line.contains("can't use the terminal"))
}

test "Alt-x during a run doesn't erase a bar" {
  run_as_written()
  Stdin.after(1s, "\r1 ")
  Stdin.after(1200ms, "\x1bx")
  Stdin.after(2s, "\x03")
  var game = Game.new()
  _ = run_on_screen(edit game)
  expect game.attempts[0].plan[0].hands == :play(1)
}

test "Alt-q in a song doesn't quit" {
  run_as_written()
  Stdin.after(1s, "\r1")
  Stdin.after(2s, "\x1bq")
  Stdin.after(3s, "\x03")
  expect main() == 130
}

// The game has no use for Alt, so whichever key it's held with, the most that it does is stop a
// run.
test "a key with Alt is one keystroke, which changes nothing on any screen" {
  set_time_limit(120s)
  run_as_written()
  var game = Game.new()
  (game.attempts[11], game.chosen) = (won_attempt(11), 11)
  game.attempts[11].step_to(0)
  each(Screen.all).open_in(edit game)
  var expected = copy game
  expected.attempts[11].stop_run()

  // These are Enter, Backspace and all that can be typed.
  keys = [u8('\r'), 127] + List.filled_by(95, index => u8(32 + index))
  Stdin.after(100ms, [27, each(keys)])
  Stdin.after(400ms, "\x03")
  expect run_on_screen(edit game) is :interrupted
  expect game == expected
}

data SlowSaves { time: Duration }

SlowSaves is Saves {
  fn save(self, latest: Progress) -> Saves.save {
    if tasks.sleep(@time) is not :woke { return :canceled }
    Saves.save(latest)
  }
}

// Types each key after its pause, and returns the game once it has dealt with them all.
fn game_after(keys: [(Duration, Text)], save_time: Duration) -> Game {
  (Stdin.input, Stdin.scheduled) = ([], [])
  var game = Game.new(), time = 0s
  for (pause, key) in keys {
    time += pause
    Stdin.after(time, key)
  }

  Stdin.after(time + 1h, "\x03")
  with Saves = SlowSaves { time: save_time } { _ = run_on_screen(edit game) }
  game
}

// Presses Enter and 1, and then these keys while that change is being saved.
fn game_on_slow_disk(keys: [Str], pause: Duration) -> Game {
  game_after((["\r", "1"] + keys).map(key => (pause, "{key}")), 600ms)
}

fn Game.first_riffs(self) -> List<Hands> { @attempts[..2].map(attempt => attempt.plan[0].hands) }

test "an Esc during a slow save leaves the song" {
  run_as_written()
  game = game_on_slow_disk(["\x1b", down, "\r", "2"], 200ms)
  expect game.chosen == 1 and game.is_song_open and game.first_riffs() == [:play(1), :play(2)]
}

test "an Esc during a slow save closes the hint" {
  run_as_written()
  game = game_on_slow_disk(["h", "\x1b", "2"], 150ms)
  expect game.dialog is none and game.first_riffs() == [:play(2), :rest]
}

test "a key with Alt during a slow save does nothing" {
  run_as_written()
  game = game_on_slow_disk(["\x1b2"], 200ms)
  expect game.chosen == 0 and game.is_song_open and game.first_riffs() == [:play(1), :rest]
}

test "Ctrl-J isn't Enter" {
  run_as_written()
  expect game_after([(1s, "\n")], 0s) == Game.new()
}

test "keys that follow Ctrl-Z during a slow save aren't the game's" {
  run_as_written()
  game = game_on_slow_disk(["\x1a", "2"], 200ms)
  expect game.first_riffs() == [:play(1), :rest]
}

test "keys that are waiting for a save still count if the input ends" {
  run_as_written()
  (Stdin.input, Stdin.stays_open) = (copy "\r12".bytes, false)
  var game = Game.new()
  with Saves = SlowSaves { time: 600ms } { expect run_on_screen(edit game) is :interrupted }
  expect Saves.kept == game.progress() and game.first_riffs() == [:play(2), :rest]
}

test "a run that's started during a slow save counts from its Space" {
  run_as_written()

  // The run ends at bar 2 after 600 ms, so the 2 is an edit.
  game = game_after([(1s, "\r1"), (200ms, " "), (700ms, "2")], each(0s, 600ms, 5s))
  expect game.attempts[0].plan[..2].map(move => move.hands) == [:play(1), :play(2)]
}

// These are Esc, Alt keys, Ctrl keys, a paste, a focus report and parts of keys, among plain ones.
const typed_keys: List<Text> = [
  "\x1b",
  "\x1b",
  "\x1b2",
  "\x1b[",
  "\x1bO",
  "\x1b[1;",
  "\x01",
  "\x1b[1;5C",
  "\x1b[200~ 3\x1b[201~",
  "\x1b[I",
  right,
  left,
  down,
  "\r",
  "\r",
  " ",
  " ",
  " ",
  "1",
  "2",
  "3",
  "r",
  "x",
  "z",
  "h",
  "c",
  "y",
  "q",
]

// These start and stop runs often, and each m shows in the plan where one was stopped.
const keys_of_runs: List<Text> = [" ", " ", " ", "m", "m", "\x1b", "\x01"]

test "a slow disk doesn't change what any keys do, however they're timed" (_run: u16) {
  set_time_limit(120s)
  run_as_written()
  Saves.trouble = sim.one_of([none, some("the disk is full")])

  // This plans six bars of the first song, so that a run lasts for a while.
  opening: List<(Duration, Text)> = [(1s, typed("\r{win.trim_suffix(",2,3")}"))]
  pauses = [0ms, 13ms, 41ms, 59ms, 211ms, 587ms, 647ms, 1301ms]
  choices = each(typed_keys, keys_of_runs)
  keys = opening + List.filled_by(12, _ => (sim.one_of(pauses), sim.one_of(choices)))
  expect game_after(keys, sim.one_of([30ms, 150ms, 600ms, 4s])) == game_after(keys, 0s)
}

// Runs the game under this TERM, and reads back what an emulator makes of its output.
fn shown_on(term: Str, take game: Game) -> List<Row> {
  Env.vars["TERM"] = term
  Stdout.out = []
  Stdin.after(100ms, "\x03")
  _ = run_on_screen(edit game)
  screen.rows_of(screen.read_back(Stdout.out))
}

fn song_on(term: Str, index: Size) -> List<Row> {
  shown_on(term, Game { ..Game.new(), chosen: index, is_song_open: true })
}

test "in 16 colors, the loops' dots can be seen in the current bar" {
  run_as_written()
  rows = song_on(each("xterm", "linux", "screen"), 11)
  for row in rows[screen.find_row(rows, " ▸ Loop A")..][..2] {
    dot = row[screen.margin + 1]
    expect dot.text == "·" and dot.style.color != dot.style.background
  }
}

// Returns the colors of the blocks in the row that starts with this label.
fn block_colors(rows: [Row], label: Str) -> List<Color> {
  var colors = List<Color>()
  for cell in rows[screen.find_row(rows, " {label} ")] {
    if cell.style.reverse { colors.push_unique(cell.style.color) }
  }

  expect not colors.is_empty()
  colors
}

test "in 16 colors, a song's instruments share no color with each other or the ✗" {
  run_as_written()
  (index, letters) = each((11, "d b k s"), (8, "d b g k"), (0, "g s"))
  rows = song_on("xterm", index)
  var colors = block_colors(rows, "Bar")
  for letter in letters.words() { colors += block_colors(rows, letter) }
  expect colors.all(color => colors.count(other => other == color) == 1)
}

// Returns the instrument that has this color in 256 colors, as the timeline's tests check.
fn instrument_with(color: Color) -> Instrument? {
  Instrument.all.first_where(instrument => {
    [1, 2, 3].any(riff => look.part_color(Part { instrument, riff }) == color)
  })
}

// Some terminals show a bright color just as they do its dark one, so those count as the same.
fn hue(color: Color) -> Color {
  dark: [Color; 8] = [:black, :red, :green, :yellow, :blue, :magenta, :cyan, :white]
  if color is :numbered(number) { dark[number - 8] } else { color }
}

// The screen in 256 colors says what each cell stands for.
test "in 16 colors as in 256, every mark shows, and no instrument looks like another or the ✗" (
  _run: u16,
) {
  set_time_limit(120s)
  run_as_written()
  opened = each(Screen.all)
  var game = Game { ..Game.new(), chosen: Sim.below(songs.size) }
  game.attempts[game.chosen] = random_attempt(game.chosen)
  opened.open_in(edit game)

  in_256 = shown_on("xterm-256color", game).flat_map(row => row)
  in_16 = shown_on(sim.one_of(["xterm", "linux", "screen"]), game).flat_map(row => row)
  expect screen.text_of(in_16) == screen.text_of(in_256)

  var meanings = List<(Text, Color)>()
  for index, cell in in_16 {
    (full, reduced) = (in_256[index].style, cell.style)
    for style in [full, reduced] {
      expect style.color != style.background or style.color is :usual
    }

    // The current bar keeps the block on its number, and its own background.
    expect reduced.reverse == full.reverse
    expect (reduced.background == in_16[0].style.background)
      == (full.background == in_256[0].style.background or full.reverse)

    if full.color == look.red { meanings.push_unique(("✗", hue(reduced.color))) }
    if instrument_with(full.color) is some(instrument) {
      meanings.push_unique((instrument.title, hue(reduced.color)))
    }
  }

  for (_, color) in meanings { expect meanings.filter(other => other.1 == color) is [_] }
}
