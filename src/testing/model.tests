// A model of the rules that has no positions or modes. It remembers the bar in which each part was
// played, and the part comes back a whole number of loop lengths later. It shares no code with the
// game, and has to stay that way.
import sim
import ../looper { Switch }
import ../music { Instrument, Part, Sound }
import ../stage { Hands, Move, Press }

pub data Take { is_open: Bool = true, played: List<(Int, Part)> = [] }

pub data Tape {
  takes: List<Take> = [],
  started: Int = 0,
  length: Int? = none,
  mute_presses: Int = 0,
}

pub fn Tape.is_muted(self) -> Bool { @mute_presses % 2 == 1 }

pub fn Tape.is_open(self) -> Bool { @takes.any(each => each.is_open) }

// Returns which bar of the loop this bar of the song falls on, counting from 1.
pub fn Tape.place_of(self, bar: Int) -> Int {
  1 + if @length is some(length) { (bar - @started) % length } else { bar - @started }
}

fn Tape.press(edit self, switch: Switch, bar: Int) {
  if switch is :mute {
    @mute_presses += 1
  } else if switch is :undo {
    _ = @takes.pop()
    if @takes.is_empty() { @length = none }
  } else if @is_open() {
    for edit each in @takes { each.is_open = false }
    if @length is none { @length = bar - @started }
  } else {
    if @takes.is_empty() { @started = bar }
    @takes.push(Take {})
  }
}

pub data Bar { holding: Instrument, tapes: [Tape; 2], sound: Sound }

// Returns how things stand in each bar of the plan.
pub fn play(starts_holding: Instrument, plan: [Move]) -> List<Bar> {
  var tapes = [Tape {}, Tape {}], holding = starts_holding, bars = List<Bar>()
  for bar, move in plan {
    if move.foot is some(press) { tapes[press.loop_index].press(press.switch, bar) }
    if move.hands is :pick_up(instrument) { holding = instrument }

    var sound = Sound()
    for edit tape in tapes {
      for edit each in tape.takes {
        if move.hands is :play(riff) and each.is_open {
          each.played.push((bar, Part { instrument: holding, riff }))
        }

        for (when, part) in each.played {
          is_due = tape.length is some(length) and (bar - when) % length == 0
          if is_due and tape.mute_presses % 2 == 0 { sound.add(part) }
        }
      }
    }

    if move.hands is :play(riff) { sound.add(Part { instrument: holding, riff }) }
    bars.push(Bar { holding, tapes, sound })
  }

  bars
}

// Record is the likeliest press and playing the likeliest move, so that loops get several layers.
pub fn random_move(instruments: [Instrument], loop_count: Int) -> Move {
  hands: Hands = match Sim.below(6) {
    0 => :rest
    1 => :pick_up(sim.one_of(instruments))
    else => :play(1 + Sim.below(3))
  }

  switches: List<Switch?> = [none, none, none, :record, :record, :record, :record, :mute, :undo]
  Move {
    hands,
    foot: sim.one_of(switches).map(switch => Press { loop_index: Sim.below(loop_count), switch }),
  }
}
