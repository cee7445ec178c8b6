// What the game says about a plan.
import ./attempt { Attempt }
import ./looper { Loop, Switch }
import ./music { Sound }
import ./stage { Stage, presses }

pub fn loop_name(index: Size) -> Char {
  require index < 2

  Char(u8(Int('A') + index))
}

pub fn tally(attempt: Attempt) -> Text {
  best = if attempt.best is some(plan) { ", best {presses(plan)}" } else { "" }
  "Presses {presses(attempt.plan)}{best}, par {attempt.song.par}"
}

// Says what she does in the current bar.
pub fn narration(attempt: Attempt, stages: [Stage]) -> Text {
  proved require stages.size == attempt.plan.size
  proved require every stage in stages { stage.loops.size == attempt.song.loop_count }

  move = attempt.plan[attempt.bar]
  stage = stages[attempt.bar]
  instrument = stage.holding.name
  hands = match move.hands {
    :rest => "rests at the {instrument}"
    :play(riff) => "plays {instrument} riff {riff}"
    :pick_up(_) => "picks up the {instrument}"
  }

  press = move.foot else return "In bar {attempt.bar + 1} she {hands}."
  foot =
    press_text(press.switch, "loop {loop_name(press.loop_index)}", stage.loops[press.loop_index])
  "In bar {attempt.bar + 1} she {hands}, and {foot}."
}

// `state` is the loop after the press.
fn press_text(switch: Switch, name: Str, state: Loop) -> Text {
  match switch {
    :mute if state.is_muted => "mutes {name}"
    :mute => "unmutes {name}"
    :undo if state.mode is :empty => "presses undo, leaving {name} empty"
    :undo => "undoes layer {state.layers.size + 1} of {name}"
    :record if state.mode is :recording => "starts recording {name}"
    :record if state.mode is :layering => "opens layer {state.layers.size} of {name}"
    :record if state.layers.size == 1 => "closes {name} at {state.length.with_noun("bar", "bars")}"
    :record => "closes layer {state.layers.size} of {name}"
  }
}

// Says how a bar departs from the song.
pub fn departure(bar: Size, wanted: Sound, heard: Sound) -> Text {
  var faults = List<Text>()
  missing = wanted.difference(heard)
  extra = heard.difference(wanted)
  if not missing.is_empty() { faults.push("is missing {listed(missing)}") }
  if not extra.is_empty() { faults.push("shouldn't have {listed(extra)}") }
  "Bar {bar + 1} {faults.join(", and ")}."
}

fn listed(sound: Sound) -> Text {
  parts = sound.keys().sorted_by(part => (Int(part.instrument), part.riff))
  parts.map(part => "{part}").join(" + ")
}
