// Reads each loop's panel from the screen, and compares it with the model and with examples.
import extra/tui
import ./attempt { Attempt }
import ./progress { Saves }
import ./set_list { songs }
import ./testing/attempts { attempt_at, random_attempt }
import ./testing/fake_saves { FakeSaves }
import ./testing/model { Take, Tape }
import ./testing/notation { plan_of }
import ./testing/player { screen_after }
import ./testing/screen { Cell, Row, plain_rows }
import ./testing/typing { end, left }

with Saves = FakeSaves {}

data Panel { title: Text, border: tui.Color, room: Int, inside: List<Row> }

fn panels_of(rows: [Row]) -> List<Panel> {
  (top, bottom) = (screen.find_row(rows, "╭"), screen.find_row(rows, "╰"))
  var panels = List<Panel>(), start = 0
  for column, corner in rows[top] {
    if corner.text == "╭" { start = column }
    if corner.text != "╮" { continue }
    panels.push(Panel {
      title: screen.text_of(rows[top][start + 1..column]).replace("─", "").trim(),
      border: corner.style.color,
      room: bottom - top - 1,
      inside: rows[top + 1..bottom]
        .map(row => copy row[start + 1..column])
        .filter(row => not screen.text_of(row).is_blank()),
    })
  }

  panels
}

// Returns what the title says of the loop, and the color that goes with that.
fn expected_status(tape: Tape, bar: Size) -> (Text, tui.Color) {
  muted = if tape.is_muted() { ", MUTED" } else { "" }
  if tape.takes.is_empty() { return ("empty{muted}", look.gray) }
  length = tape.length else return ("recording{muted}, bar {tape.place_of(bar)}", look.red)
  place = "{tape.place_of(bar)} of {length}"
  if tape.is_open() { return ("layering{muted}, {place}", look.amber) }
  ("playing{muted}, {place}", look.green)
}

fn expected_cell(tape: Tape, takes: [Take], place: Int) -> Cell {
  var parts = List<Part>()
  for each in takes {
    for (when, part) in each.played {
      if tape.place_of(when) == place { parts.push_unique(part) }
    }
  }

  if parts.is_empty() { return :ink("·", look.gray) }
  text = parts.map(part => "{part.instrument.name[..1]}{part.riff}").join("")
  color = if parts is [only] { look.part_color(only) } else { look.backdrop.color }
  if tape.is_muted() { :ink(text, color) } else { :block(text, color) }
}

fn check_contents(panel: Panel, tape: Tape, bar: Size, color: tui.Color) {
  rows = panel.inside
  if tape.takes.is_empty() {
    expect rows.size == 1 and screen.text_of(rows[0]).trim() == "Nothing is recorded."
    return
  }

  now = tape.place_of(bar)
  ruler = screen.ruler_of(rows[0], tape.length else now)
  expect ruler.first < now <= ruler.end

  // The latest layers have a row each, and the last row has all the rest.
  rest = tape.takes.size - (rows.size - 2)
  expect rest == 1 or (rest > 1 and rows.size == panel.room)
  var labels: List<Text> = [""]
  for index in reverse rest..tape.takes.size { labels.push("Layer {index + 1}") }
  labels.push(if rest == 1 { "Layer 1" } else { "1 to {rest}" })
  expect rows.map(row => screen.label_of(row)) == labels

  for place in ruler.first + 1..=ruler.end {
    var column: List<Cell> = [
      if place == now { :ink("▼{place}", color) } else { :ink("{place}", look.gray) },
    ]
    for index in reverse rest..tape.takes.size {
      column.push(expected_cell(tape, tape.takes[index..=index], place))
    }

    column.push(expected_cell(tape, tape.takes[..rest], place))
    expect rows.map(row => screen.cell_at(row, place - 1 - ruler.first, ruler.width)) == column
  }
}

fn check_pedal(attempt: Attempt, size: (Int, Int)) {
  tapes = model.play(attempt.song.starts_holding, attempt.plan)[attempt.bar].tapes
  panels = panels_of(screen.draw(attempt, size))
  expect panels.size == attempt.song.loop_count
  for index, panel in panels {
    (status, color) = expected_status(tapes[index], attempt.bar)
    expect panel.title == "Loop {["A", "B"][index]}: {status}"
    expect panel.border == if index == attempt.loop_index { color } else { look.gray }
    check_contents(panel, tapes[index], attempt.bar, color)
  }
}

type Columns = Int where 80 <= it <= 170
type Rows = Int where 24 <= it <= 40

test "every cell of each loop's panel agrees with the model" (columns: Columns, rows: Rows) {
  set_time_limit(120s)
  attempt = random_attempt(each(0..songs.size))
  check_pedal(attempt, (80, 24))
  check_pedal(attempt, (columns, rows))
}

test "the panels agree with the model in each bar of a plan with the most layers" {
  var attempt = attempt_at(11, plan_of(["123d123b123s123k123d12", "rrrrrrrrrrrrrrrrrrrrrm"]))
  attempt.step_to(each(0..22))
  check_pedal(attempt, (80, each(24, 40)))
}

// Returns the rows of the loops' panels, without their borders.
fn pedal_rows(shown: Str) -> List<Text> {
  inside = shown.lines().filter(line => line.starts_with("│")).join("\n")
  plain_rows(inside.replace("│", " ")).filter(row => not row.is_empty())
}

test "stepping shows each loop's layers and position, as they are in that bar" {
  keys = "r1,2,rb,,r1,2,r"
  expect screen_after(1, keys).contains("Loop A: playing, 1 of 2")
  expect pedal_rows(screen_after(1, keys)) == ["▼1 2", "Layer 2 b1 b2", "Layer 1 d1 d2"]
  expect pedal_rows(screen_after(1, "{keys},")) == ["1 ▼2", "Layer 2 b1 b2", "Layer 1 d1 d2"]

  earlier = screen_after(1, keys + left.repeat(2))
  expect earlier.contains("Loop A: layering, 1 of 2")
  expect pedal_rows(earlier) == ["▼1 2", "Layer 2 b1 ·", "Layer 1 d1 d2"]
  expect screen_after(1, "{keys},m").contains("Loop A: playing, MUTED, 2 of 2")
}

test "layers that don't fit share a row, so nothing that's recorded is hidden" {
  expect pedal_rows(screen_after(11, "r1,r,r2,r,r3,rd,r1"))
    == ["▼1 Nothing is recorded.", "Layer 4 d1", "Layer 3 k3", "1 to 2 k1k2"]
}

test "a taller screen gives more layers a row of their own" {
  shown = pedal_rows(screen_after(11, "r1,r,r2,r,r3,rd,r1", size: (80, 30)))
  expect shown[1..] == ["Layer 4 d1", "Layer 3 k3", "Layer 2 k2", "Layer 1 k1"]
}

test "a long loop scrolls to keep its position in view" {
  expect pedal_rows(screen_after(11, "r{end}"))[0] == "‹ 17 18 19 20 21 ▼22 Nothing is recorded."
}

test "the fullest loop that a song allows is drawn at any size" {
  // One bar long, with a layer left open while she plays every riff of every instrument.
  keys = "r1,r,r2,3,d,1,2,3,b,1,2,3,s,1,2,3,k,1"
  expect screen_after(11, keys).contains("k2k3d1d2d3b1b2b3s1s2s3k1")
  _ = screen_after(11, keys, size: (each(1, 12, 30, 200), each(1, 10, 60)))
}
