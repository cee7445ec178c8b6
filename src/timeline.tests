// Reads the timeline from the screen, and compares it with what the model says and with examples.
import extra/tui { Color }
import ./progress { Saves }
import ./set_list { songs }
import ./stage { Move }
import ./testing/attempts { attempt_at, random_attempt }
import ./testing/fake_saves { FakeSaves }
import ./testing/model { Tape }
import ./testing/notation { plan_of }
import ./testing/player { screen_after }
import ./testing/screen { Cell, Row, plain_rows }
import ./testing/typing { end, left }

with Saves = FakeSaves {}

fn riffs_in(sound: Sound, instrument: Instrument) -> Text {
  [1, 2, 3].filter(riff => sound.has(Part { instrument, riff })).map(riff => "{riff}").join("")
}

fn color_of(instrument: Instrument, riffs: Str) -> Color {
  look.part_color(Part { instrument, riff: riffs.to_int() else panic("that isn't one riff") })
}

fn expected_number(bar: Size, cursor: Size, is_departure: Bool) -> Cell {
  match (is_departure, bar == cursor) {
    (true, true) => :block("✗{bar + 1}", look.red)
    (true, false) => :ink("✗{bar + 1}", look.red)
    (false, true) => :block("{bar + 1}", look.backdrop.color)
    (false, false) => :ink("{bar + 1}", look.gray)
  }
}

// Returns the instrument's cell in the song, and the one below it for what's heard.
fn expected_part(
  instrument: Instrument,
  wanted: Sound,
  heard: Sound,
  is_departure: Bool,
) -> [Cell; 2] {
  (target, actual) = (riffs_in(wanted, instrument), riffs_in(heard, instrument))
  above: Cell = if target == "" { :blank } else { :block(target, color_of(instrument, target)) }
  below: Cell = if actual == target {
    if target == "" { :blank } else { :ink("━{target}━", color_of(instrument, target)) }
  } else if is_departure {
    :block(if actual == "" { "?" } else { actual }, look.red)
  } else {
    if actual == "" { :ink("?", look.gray) } else { :ink(actual, look.red) }
  }

  [above, below]
}

fn expected_hands(hands: Hands, holding: Instrument, width: Size) -> Cell {
  color = look.instrument_color(holding)
  match hands {
    :rest => :ink("·", color)
    :play(riff) => :block("{riff}", color_of(holding, "{riff}"))
    :pick_up(next) if 1 + next.title.size <= width => :ink("↑{next.title}", color)
    :pick_up(next) => :ink("↑{next.title[..2]}", color)
  }
}

fn expected_press(switch: Switch, tape: Tape, width: Size) -> Cell {
  (long, short, color) = match switch {
    :undo => ("UNDO", "UND", look.backdrop.color)
    :mute => if tape.is_muted() { ("MUTE", "MUT", look.gray) } else { ("UNMUTE", "ON", look.green) }
    :record if not tape.is_open() => ("CLOSE", "END", look.green)
    :record if tape.takes.size == 1 => ("RECORD", "REC", look.red)
    :record => ("LAYER", "LAY", look.amber)
  }

  :block(if long.size <= width { long } else { short }, color)
}

fn expected_loop(move: Move, index: Size, tape: Tape, bar: Size, width: Size) -> Cell {
  if move.foot is some(press) and press.loop_index == index {
    return expected_press(press.switch, tape, width)
  }

  if tape.takes.is_empty() {
    return :ink(if tape.is_muted() { "╌·╌" } else { "·" }, look.gray)
  }

  notch = if tape.place_of(bar) == 1 { "├" } else { "" }
  if tape.is_muted() { return :ink("{notch}╌", look.gray) }
  color = if tape.length is none {
    look.red
  } else if tape.is_open() {
    look.amber
  } else {
    look.green
  }

  :ink("{notch}─", color)
}

fn check_timeline(attempt: Attempt, size: (Int, Int)) {
  song = attempt.song
  played = model.play(song.starts_holding, attempt.plan)
  departure = List.filled_by(played.size, bar => played[bar].sound != song.bars[bar]).find(true)
  instruments = Instrument.all.filter(each => song.bars.any(sound => riffs_in(sound, each) != ""))

  var labels: List<Text> = ["Bar"]
  for each in instruments { labels += ["{each.letter} {each.title}", "heard"] }
  labels.push("Hands")
  for index, name in ["Loop A", "Loop B"][..song.loop_count] {
    labels.push(if index == attempt.loop_index { "▸ {name}" } else { name })
  }

  whole = screen.draw(attempt, size)
  rows: [Row] = whole[screen.find_row(whole, " Bar ")..][..labels.size]
  expect rows.map(row => screen.label_of(row)) == labels
  for index, instrument in instruments {
    expect rows[1 + 2 * index][1].style.color == look.instrument_color(instrument)
  }

  ruler = screen.ruler_of(rows[0], played.size)
  expect ruler.first <= attempt.bar < ruler.end
  if size.0 >= 80 { expect ruler.first == 0 and ruler.end == played.size }
  for bar in ruler.first..ruler.end {
    (move, now) = (attempt.plan[bar], played[bar])
    var column: List<Cell> = [expected_number(bar, attempt.bar, departure == bar)]
    for instrument in instruments {
      column.extend(expected_part(instrument, song.bars[bar], now.sound, departure == bar))
    }

    column.push(expected_hands(move.hands, now.holding, ruler.width))
    for index in 0..song.loop_count {
      column.push(expected_loop(move, index, now.tapes[index], bar, ruler.width))
    }

    expect rows.map(row => screen.cell_at(row, bar - ruler.first, ruler.width)) == column
  }

  verdict = if departure is some(bar) { " ✗ Bar {bar + 1} " } else { "  ★ That's the song!" }
  expect whole.any(row => screen.text_of(row).starts_with(verdict))
}

type Columns = Int where 30 <= it <= 170

test "every cell of the timeline agrees with the model" (columns: Columns) {
  set_time_limit(120s)
  attempt = random_attempt(each(0..songs.size))
  check_timeline(attempt, (80, 24))
  check_timeline(attempt, (columns, 40))
}

test "every riff that's heard is shown, when an instrument has several at once" {
  attempt = attempt_at(0, plan_of(["123.....", "rrr....."]))
  rows = screen.draw(attempt, (80, 24))
  heard = rows[screen.find_row(rows, "   heard")]
  expect screen.cell_at(heard, 1, width: 7) == :block("12", look.red)
  expect screen.cell_at(heard, 2, width: 7) == :ink("13", look.red)
}

test "each loop's row shows that loop" {
  plan = plan_of(["12b123..........", "r.r.......m.....", "...r..r........."])
  rows = screen.draw(attempt_at(5, plan), (80, 24))
  top = screen.find_row(rows, " ▸ Loop A")
  expect rows[top..][..2].map(row => screen.text_of(row[screen.margin..][..16 * 4])) == [
    "REC ────END ────├───────├───────├───────MUTE╌╌╌╌├╌╌╌╌╌╌╌├╌╌╌╌╌╌╌",
    " ·   ·   ·  REC ────────END ────────├───────────├───────────├───",
  ]
}

test "the timeline shows the song, what's heard, the plan and the first departure" {
  expect plain_rows(screen_after(0, "r1,2,rs,,2"))[3..10] == [
    "Bar 1 2 3 4 ✗5 6 7 8",
    "g Guitar 1 2 1 2 1 2 1 2",
    "heard ━━━1━━━━━━2━━━━━━1━━━━━━2━━━━━━1━━━━━━2━━━━━━1━━━━━━2━━━",
    "s Sax 1 1 2 3",
    "heard 2 ? ? ?",
    "Hands 1 2 ↑Sax · 2 · · ·",
    "▸ Loop A RECORD ─────── CLOSE ───────├─────────────├─────────────",
  ]
}

test "a narrow screen scrolls to keep the current bar in view" {
  expect plain_rows(screen_after(11, "{end}{left}", size: (30, 24))).has("Bar ‹17 18 19 20 21 22")
}
