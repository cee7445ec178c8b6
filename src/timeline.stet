// The song as colored bars, with what the crowd hears under each instrument, and the plan below.
import extra/tui { Run, Style }
import ./attempt { Attempt }
import ./look { block, centered, ink, tile }
import ./looper { Loop, Switch }
import ./music { Instrument, Part, Sound }
import ./performance { Performance }
import ./song { Song }
import ./stage { Hands, Stage }
import ./words { loop_name }

const narrowest_bar = 3
const widest_bar = 7

// The bar numbers, two rows for each instrument, her hands and a row for each loop.
pub fn height(song: Song) -> Int { 1 + 2 * song.instruments().size + 1 + song.loop_count }

pub fn show(attempt: Attempt, performance: Performance, columns: Size) {
  proved require performance.fits(attempt.song)

  bars = attempt.song.bars
  stages = performance.stages
  room = look.room_for_cells(columns)
  width = (room / bars.size).clamp(narrowest_bar, widest_bar)
  shown = look.window(bars.size, attempt.bar, room / width)

  look.row(
    "Bar",
    look.gray,
    shown,
    bar => number_cell(bar, attempt.bar, performance.departure, width),
  )
  for instrument in attempt.song.instruments() {
    look.row(
      "{instrument.letter} {instrument.title}",
      look.instrument_color(instrument),
      shown,
      bar => { song_cell(parts_of(bars[bar], instrument), width) },
    )

    look.row("  heard", look.gray, shown, bar => {
      heard = parts_of(stages[bar].sound(), instrument)
      heard_cell(parts_of(bars[bar], instrument), heard, performance.departure == bar, width)
    })
  }

  look.row("  Hands", :usual, shown, bar => hands_cell(attempt.plan[bar].hands, stages[bar], width))
  for index in 0..attempt.song.loop_count {
    pointer = if index == attempt.loop_index { "▸" } else { " " }
    look.row("{pointer} Loop {loop_name(index)}", :usual, shown, bar => {
      state = stages[bar].loops[index]
      switch = attempt.plan[bar].switch_on(index) else return loop_cell(state, width)
      press_cell(switch, state, width)
    })
  }
}

fn parts_of(sound: Sound, instrument: Instrument) -> List<Part> {
  sound.keys().filter(part => part.instrument == instrument).sorted_by(part => part.riff)
}

fn riffs_text(parts: [Part]) -> Text { parts.map(part => "{part.riff}").join("") }

fn blank(width: Size) -> Run { Run { text: " ".repeat(width) } }

fn number_cell(bar: Size, cursor: Size, departure: Size?, width: Size) -> Run {
  is_departure = departure == bar
  text = centered(if is_departure { "✗{bar + 1}" } else { "{bar + 1}" }, width)
  color = if is_departure {
    look.red
  } else if bar == cursor {
    look.backdrop.color
  } else {
    look.gray
  }

  Run {
    text,
    style: if bar == cursor { block(color) } else { Style { color, bold: is_departure } },
  }
}

fn song_cell(wanted: [Part], width: Size) -> Run {
  part = wanted.first() else return blank(width)
  tile(riffs_text(wanted), width, look.part_color(part))
}

fn heard_cell(wanted: [Part], heard: [Part], is_departure: Bool, width: Size) -> Run {
  if heard == wanted {
    part = heard.first() else return blank(width)
    return Run {
      text: centered(riffs_text(heard), width, fill: "━"),
      style: ink(look.part_color(part)),
    }
  }

  // Only the first bar that departs is loud about it, since the later ones may not be planned yet.
  is_silent = heard.is_empty()
  text = centered(if is_silent { "?" } else { riffs_text(heard) }, width)
  if is_departure { return Run { text, style: block(look.red) } }
  Run { text, style: ink(if is_silent { look.gray } else { look.red }) }
}

fn hands_cell(hands: Hands, stage: Stage, width: Size) -> Run {
  if stage.live is some(part) { return tile("{part.riff}", width, look.part_color(part)) }
  title = stage.holding.title
  text = if hands is :rest {
    "·"
  } else if title.size < width {
    "↑{title}"
  } else {
    "↑{title[..2]}"
  }

  Run { text: centered(text, width), style: ink(look.instrument_color(stage.holding)) }
}

// A line that's notched wherever the loop starts over, and dashed while it's muted.
fn loop_cell(state: Loop, width: Size) -> Run {
  line = if state.is_muted { "╌" } else { "─" }
  text = if state.mode is :empty {
    centered("·", width, fill: if state.is_muted { line } else { " " })
  } else {
    (if state.position == 0 { "├" } else { line }) + line.repeat(width - 1)
  }

  Run { text, style: ink(if state.is_muted { look.gray } else { look.mode_color(state.mode) }) }
}

// `state` is the loop after the press.
fn press_cell(switch: Switch, state: Loop, width: Size) -> Run {
  (long, short, color) = match switch {
    :mute if state.is_muted => ("MUTE", "MUT", look.gray)
    :mute => ("UNMUTE", "ON", look.green)
    :undo => ("UNDO", "UND", look.backdrop.color)
    :record if state.mode is :recording => ("RECORD", "REC", look.red)
    :record if state.mode is :layering => ("LAYER", "LAY", look.amber)
    :record => ("CLOSE", "END", look.green)
  }

  tile(if long.size <= width { long } else { short }, width, color)
}
