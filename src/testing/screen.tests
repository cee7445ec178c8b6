// Draws a plan, and reads the screen back with its colors.
import extra/tui { Color, Frame, Run }
import ../attempt { Attempt }
import ../game { Game }
import ../progress { Saves }
import ./fake_saves { FakeSaves }
import ./player { Player }

// A row of the screen, with a Run for each column. Everything that the game draws is one wide.
pub type Row = List<Run>

pub fn draw(attempt: Attempt, size: (Int, Int)) -> List<Row> {
  draw_game(Game { attempts: [attempt], is_song_open: true }, size)
}

pub fn draw_game(take game: Game, size: (Int, Int)) -> List<Row> {
  var player = Player.new(size, game)
  with Saves = FakeSaves {} { rows_of(player.frame()) }
}

// Returns the last screen that the game's output left on a terminal of 80 by 24.
pub fn read_back(output: [u8]) -> Frame {
  var pane = tui.Pane.new(80, 24, 0)
  _ = pane.push(output.cut_bytes("\x1b[?1049l").0)  // That's where it leaves the full screen.
  pane.frame(0)
}

pub fn rows_of(frame: Frame) -> List<Row> {
  frame.runs().map(runs => runs.flat_map(run => {
    run.text.char_list().map(symbol => Run { text: "{symbol}", style: run.style })
  }))
}

pub fn text_of(columns: [Run]) -> Text { columns.map(column => column.text).join("") }

// Returns the screen's rows with single spaces, and without the bar lines.
pub fn plain_rows(shown: Str) -> List<Text> {
  shown.replace("▏", " ").lines().map(line => line.words().list().join(" "))
}

// Returns the index of the first row that starts with this text.
pub fn find_row(rows: [Row], start: Str) -> Size {
  rows.find_where(row => text_of(row).starts_with(start)) else panic("no row starts with {start}")
}

// How a cell looks, whatever its width: padding is left out, and a line is cut to one character.
pub type Cell = blank | ink(Text, Color) | block(Text, Color)

fn cell_of(columns: [Run]) -> Cell {
  style = columns[0].style
  expect columns.all(column => column.style == style)

  var text = ""
  for column in columns {
    is_more_line = "─╌━".contains(column.text) and text.ends_with(column.text)
    if not " ▏".contains(column.text) and not is_more_line { text.add(column.text) }
  }

  if style.reverse { return :block(text, style.color) }
  if text.is_empty() { :blank } else { :ink(text, style.color) }
}

// A row's label takes this many columns, with the arrow after it.
pub const margin = 11

pub fn label_of(row: [Run]) -> Text { text_of(row[..margin - 1]).trim() }

pub fn cell_at(row: [Run], index: Size, width: Size) -> Cell {
  cell_of(row[margin + index * width..][..width])
}

// The numbers above a table's cells. `first` and `end` count from 0, and `width` is a cell's.
pub data Ruler { first: Size, end: Size, width: Size }

// Reads a row of numbers, in which the current one has a background of its own. Expects an arrow on
// each side where some of the `count` are left out.
pub fn ruler_of(row: [Run], count: Size) -> Ruler {
  width = row.count(column => column.style.background != row[0].style.background)
  is_number =
    row[margin..].chunks(width).map(chunk => text_of(chunk).bytes.any(byte => byte.is_digit()))
  digits = text_of(row[margin..][..width]).bytes.filter(byte => byte.is_digit())
  first = (digits.to_int() else panic("the first cell has no number")) - 1
  end = first + is_number.count(it_is => it_is)
  expect end <= count
  expect text_of(row).contains("‹") == (first > 0) and text_of(row).contains("›") == (end < count)
  Ruler { first, end, width }
}
