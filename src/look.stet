// The colors, and the small pieces that the screen's rows are made of.
import colors { ColorSupport }
import extra/term_ui as ui
import extra/tui { Color, Run, Style }
import ./looper { Mode }
import ./music { Instrument, Part }

// How many colors the terminal has. In 16, term_ui rounds each of the game's to the nearest, so
// those that would run together there are replaced.
pub port Palette {
  has_only_16() -> Bool
}

pub data TerminalPalette { support: ColorSupport }

pub TerminalPalette is Palette {
  fn has_only_16(self) -> Bool { @support is :ansi16 }
}

// main gives the real one. This is for a view that has no terminal, as in a test.
default Palette = TerminalPalette { support: :ansi256 }

// The game paints its own dark stage, so that its colors read the same in any terminal theme.
pub const backdrop = Style { color: :numbered(252), background: :numbered(233) }
const spotlight: Color = :numbered(238)
pub const gray: Color = :numbered(245)
pub const red: Color = :numbered(203)
pub const amber: Color = :numbered(221)
pub const green: Color = :numbered(114)

// Each riff has its own shade, so that a pattern shows at a glance.
table shades(instrument: Instrument) -> [u8; 3] {
  :drums  => [208, 215, 223]
  :bass   => [33, 75, 153]
  :guitar => [35, 78, 157]
  :keys   => [135, 177, 225]
  :sax    => [178, 220, 229]
}

// 16 colors have just six hues, and red is for the ✗.
table hue(instrument: Instrument) -> u8 {
  :drums  => 14  // cyan
  :bass   => 12  // blue
  :guitar => 10  // green
  :keys   => 13  // magenta
  :sax    => 11  // yellow
}

pub fn instrument_color(instrument: Instrument) -> Color {
  part_color(Part { instrument, riff: 2 })
}

pub fn part_color(part: Part) -> Color {
  if Palette.has_only_16() { return :numbered(hue(part.instrument)) }
  :numbered(shades(part.instrument)[part.riff - 1])
}

pub table mode_color(mode: Mode) -> Color {
  :empty     => gray
  :recording => red
  :playing   => green
  :layering  => amber
}

pub fn ink(color: Color) -> Style { Style { color } }

// Dark text on a block of color. It uses reverse video, so it's still a block under NO_COLOR.
pub fn block(color: Color) -> Style { Style { color, background: :numbered(16), reverse: true } }

pub fn centered(text: Str, width: Size, fill: Str = " ") -> Text {
  spare = max(width - text.char_count(), 0)
  fill.repeat(spare / 2) + text + fill.repeat(spare - spare / 2)
}

// A block with a bar line down its left edge.
pub fn tile(text: Str, width: Size, color: Color) -> Run {
  padded = centered(text, width)
  edged = if padded.strip_prefix(" ") is some(rest) { "▏{rest}" } else { padded }
  Run { text: edged, style: block(color) }
}

// A row has `count` cells, of which those from `first` up to `end` are on the screen.
pub data Window { count: Size, focus: Size, first: Size, end: Size }

// Returns as many of `count` cells as there's room for, and always the one in focus.
pub fn window(count: Size, focus: Size, room: Int) -> Window {
  require focus < count
  claim result.first <= focus < result.end <= count
  claim result.end - result.first == min(count, max(room, 1))

  shown = room.clamp(1, count)
  first = (focus - shown / 2).clamp(0, count - shown)
  Window { count, focus, first, end: first + shown }
}

const label_width = 10

// Leaves out the label, and an arrow on each side.
pub fn room_for_cells(columns: Size) -> Int { columns - label_width - 2 }

// In 16 colors the spotlight is the same gray as the marks, so they take the color of the text.
fn in_spotlight(style: Style) -> Style {
  color = if style.color == gray and Palette.has_only_16() { backdrop.color } else { style.color }
  Style { ..style, color, background: spotlight }
}

// Draws a label and the cells that are in the window, with an arrow where some are left out.
pub fn row(title: Str, color: Color, shown: Window, cell: fn(Size) -> Run) {
  var runs: List<Run> = [
    Run { text: " {title}".pad_end(label_width), style: ink(color) },
    Run { text: if shown.first > 0 { "‹" } else { " " } },
  ]
  for index in shown.first..shown.end {
    var run = cell(index)
    if index == shown.focus and not run.style.reverse { run.style = in_spotlight(run.style) }
    runs.push(run)
  }

  if shown.end < shown.count { runs.push(Run { text: "›" }) }
  ui.styled_text(runs, wraps: false)
}

expect window(22, 0, 10) is Window { first: 0, end: 10, .. }
expect window(22, 21, 10) is Window { first: 12, end: 22, .. }
expect centered("1", 4, fill: "━") == "━1━━"

// Lists keys, each with what it does.
pub fn key_row(keys: [(Text, Text)]) {
  var runs = List<Run>()
  for (key, action) in keys {
    runs.push(Run { text: " {key}", style: Style { bold: true } })
    runs.push(Run { text: " {action} ", style: ink(gray) })
  }

  ui.styled_text(runs, wraps: false)
}
