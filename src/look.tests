// The colors, in terminals with 256, 16 or none.
import sim
import sockets { FakeSignals }
import system { FakeEnv, FakeStdin, FakeStdout }
import unix { FakeTerminal }
import ./game { Game }
import ./main { run_on_screen }
import ./progress { Saves }
import ./set_list { songs }
import ./testing/attempts { random_attempt }
import ./testing/every_screen { Screen }
import ./testing/fake_saves { FakeSaves }
import ./testing/screen { Row }

with Env = FakeEnv.new(),
  Saves = FakeSaves {},
  Signals = FakeSignals.new(),
  Stdin = FakeStdin { input: [], stays_open: true },
  Stdout, Console = FakeStdout.new(),
  Terminal = FakeTerminal.new()

test "each riff of each instrument has a color of its own, which isn't a warning's" {
  var colors: List<Color> = [red, gray, backdrop.color, backdrop.background]
  for instrument in Instrument.all {
    own = [1, 2, 3].map(riff => part_color(Part { instrument, riff }))
    expect own.has(instrument_color(instrument))
    colors += own
  }

  expect colors.all(color => colors.count(other => other == color) == 1)
}

// Runs the game under this TERM, types these keys, and reads back what an emulator makes of its
// output.
fn shown_on(term: Str, take game: Game, keys: Str = "") -> List<Row> {
  Env.vars["TERM"] = term
  Stdout.out = []
  Stdin.after(100ms, "{keys}\x03")
  _ = run_on_screen(edit game)
  screen.rows_of(screen.read_back(Stdout.out))
}

fn song_on(term: Str, index: Size) -> List<Row> {
  shown_on(term, Game { ..Game.new(), chosen: index, is_song_open: true })
}

test "in 16 colors, the loops' dots can be seen in the current bar" {
  run_as_written()
  rows = song_on(each("xterm", "linux", "screen"), 11)
  for row in rows[screen.find_row(rows, " ▸ Loop A")..][..2] {
    dot = row[screen.margin + 1]
    expect dot.text == "·" and dot.style.color != dot.style.background
  }
}

test "in 16 colors, the set list names each instrument in its own hue" {
  run_as_written()
  rows = shown_on("xterm", Game.new())
  (title, number) = each(("Drums", 14), ("Bass", 12), ("Guitar", 10), ("Keys", 13), ("Sax", 11))
  for index in 1..songs.size {
    row = rows.first_where(each => screen.text_of(each).contains(songs[index].title))
      else panic("a song isn't listed")
    colored = row.filter(cell => cell.style.color == :numbered(u8(number)))
    is_in_song = songs[index].instruments().any(instrument => instrument.title == title)
    expect screen.text_of(colored).trim() == if is_in_song { title } else { "" }
  }
}

// Returns the colors of the blocks in the row that starts with this label.
fn block_colors(rows: [Row], label: Str) -> List<Color> {
  var colors = List<Color>()
  for cell in rows[screen.find_row(rows, " {label} ")] {
    if cell.style.reverse { colors.push_unique(cell.style.color) }
  }

  expect not colors.is_empty()
  colors
}

test "in 16 colors, a song's instruments share no color with each other or the ✗" {
  run_as_written()
  (index, letters) = each((11, "d b k s"), (8, "d b g k"), (0, "g s"))
  rows = song_on("xterm", index)
  var colors = block_colors(rows, "Bar")
  for letter in letters.words() { colors += block_colors(rows, letter) }
  expect colors.all(color => colors.count(other => other == color) == 1)
}

// Returns the instrument that has this color in 256 colors, as the timeline's tests check.
fn instrument_with(color: Color) -> Instrument? {
  Instrument.all.first_where(instrument => {
    [1, 2, 3].any(riff => part_color(Part { instrument, riff }) == color)
  })
}

// Some terminals show a bright color just as they do its dark one, so those count as the same.
fn base_hue(color: Color) -> Color {
  dark: [Color; 8] = [:black, :red, :green, :yellow, :blue, :magenta, :cyan, :white]
  if color is :numbered(number) { dark[number - 8] } else { color }
}

// The screen in 256 colors says what each cell stands for.
test "in 16 colors as in 256, every mark shows, and no instrument looks like another or the ✗" (
  _run: u16,
) {
  set_time_limit(120s)
  run_as_written()
  opened = each(Screen.all)
  var game = Game { ..Game.new(), chosen: Sim.below(songs.size) }
  game.attempts[game.chosen] = random_attempt(game.chosen)
  opened.open_in(edit game)

  in_256 = shown_on("xterm-256color", game).flat_map(row => row)
  in_16 = shown_on(sim.one_of(["xterm", "linux", "screen"]), game).flat_map(row => row)
  expect screen.text_of(in_16) == screen.text_of(in_256)

  var meanings = List<(Text, Color)>()
  for index, cell in in_16 {
    (full, reduced) = (in_256[index].style, cell.style)
    for style in [full, reduced] {
      expect style.color != style.background or style.color is :usual
    }

    // The current bar keeps the block on its number, and its own background.
    expect reduced.reverse == full.reverse
    expect (reduced.background == in_16[0].style.background)
      == (full.background == in_256[0].style.background or full.reverse)

    if full.color == red { meanings.push_unique(("✗", base_hue(reduced.color))) }
    if instrument_with(full.color) is some(instrument) {
      meanings.push_unique((instrument.title, base_hue(reduced.color)))
    }
  }

  for (_, color) in meanings { expect meanings.filter(other => other.1 == color) is [_] }
}

// Returns what's in reverse video in the row that starts with this label, without its padding.
fn reversed_in(rows: [Row], label: Str) -> Text {
  blocks = rows[screen.find_row(rows, label)].filter(cell => cell.style.reverse)
  screen.plain_rows(screen.text_of(blocks)).join("")
}

test "with NO_COLOR, the text is the same, no cell has a color, and blocks are in reverse video" {
  run_as_written()
  in_256 = shown_on("xterm-256color", Game.new(), "\r1")
  Env.vars["NO_COLOR"] = "1"
  rows = shown_on("xterm-256color", Game.new(), "\r1")
  expect rows.size == in_256.size
  for index, row in rows {
    // A row that's read back leaves out the blank cells at its end, unless they have a color.
    expect screen.text_of(row).trim_end() == screen.text_of(in_256[index]).trim_end()
    expect row.all(cell => cell.style.color is :usual and cell.style.background is :usual)
  }

  expect reversed_in(rows, " Bar ") == "1" and reversed_in(rows, "   Hands") == "1"
  expect reversed_in(rows, " g Guitar") == "1 2 1 2 1 2 1 2"
  expect reversed_in(rows, " s Sax") == "1 1 2 3"
}
