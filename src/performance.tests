import sim
import ./looper { Switch }
import ./music { Instrument, Part, Riff, Sound }
import ./notation { plan_of }
import ./song { score }
import ./stage { Hands, Press }

fn song_of(bars: List<Sound>) -> Song {
  Song { title: "", story: "", hint: "", loop_count: 2, starts_holding: :guitar, bars }
}

fn departure(lines: [Str]) -> Size? {
  perform(song_of(score(["g 121212", "s ....13"])), plan_of(lines)).departure
}

test "different plans win the same song" {
  expect departure(["12s.13", "r.r..."]) is none
  expect departure(["121s13", "......", ".r.r.."]) is none
  expect departure(["121s13", "r.r...", ".m.r.u"]) is none
}

test "the first bar that departs is marked, whatever is wrong with it" {
  expect departure(["......"]) == 0            // a part is missing
  expect departure(["11s.13", "r.r..."]) == 1  // the wrong riff
  expect departure(["12s113", "r.r..."]) == 3  // a part too many
  expect departure(["121s13", "r..r.."]) == 3  // a loop of the wrong length
  expect departure(["12s.1.", "r.r..."]) == 5  // only the last bar
}

// A model of the rules that has no positions or modes. It remembers the bar in which each part was
// played, and the part comes back a whole number of loop lengths later.
type Take { is_open: Bool = true, played: List<(Int, Part)> = [] }
type Tape { takes: List<Take> = [], started: Int = 0, length: Int? = none, mute_presses: Int = 0 }

fn Tape.press(edit self, switch: Switch, bar: Int) {
  if switch is :mute {
    @mute_presses += 1
  } else if switch is :undo {
    _ = @takes.pop()
    if @takes.is_empty() { @length = none }
  } else if @takes.any(each => each.is_open) {
    for edit each in @takes { each.is_open = false }
    if @length is none { @length = bar - @started }
  } else {
    if @takes.is_empty() { @started = bar }
    @takes.push(Take {})
  }
}

fn model_sounds(plan: [Move]) -> List<Sound> {
  var tapes = [Tape {}, Tape {}], holding = Instrument.guitar, sounds = List<Sound>()
  for bar, move in plan {
    if move.foot is some(press) { tapes[press.loop_index].press(press.switch, bar) }
    if move.hands is :pick_up(instrument) { holding = instrument }

    var sound = Sound()
    for edit tape in tapes {
      for edit each in tape.takes {
        if move.hands is :play(riff) and each.is_open {
          each.played.push((bar, Part { instrument: holding, riff }))
        }

        for (when, part) in each.played {
          is_due = tape.length is some(length) and (bar - when) % length == 0
          if is_due and tape.mute_presses % 2 == 0 { sound.add(part) }
        }
      }
    }

    if move.hands is :play(riff) { sound.add(Part { instrument: holding, riff }) }
    sounds.push(sound)
  }

  sounds
}

// Record is the likeliest press and playing the likeliest move, so that loops get several layers.
fn random_move() -> Move {
  hands: Hands = match Sim.below(6) {
    0 => :rest
    1 => :pick_up(Instrument.all[Sim.below(5)])
    else => :play(1 + Sim.below(3))
  }

  switches: List<Switch?> = [none, none, none, :record, :record, :record, :record, :mute, :undo]
  Move {
    hands,
    foot: switches[Sim.below(9)].map(switch => Press { loop_index: Sim.below(2), switch }),
  }
}

test "a plan wins the song that the model hears, and no other" (choice: u8, stray: Part) {
  plan = List.filled_by(24, _ => random_move())
  var bars = model_sounds(plan)
  expect perform(song_of(bars), plan).is_win()

  changed = choice % bars.size
  if not bars[changed].swap_remove(stray) { bars[changed].add(stray) }
  expect perform(song_of(bars), plan).departure == changed
}
