// The musician and her pedal, one bar at a time.
import ./looper { Loop, Switch }
import ./music { Instrument, Part, Riff, Sound }

// Picking up an instrument takes both hands for the whole bar.
pub type Hands = rest | play(Riff) | pick_up(Instrument)

pub data Press { loop_index: Size, switch: Switch }

// All that she does in one bar. It has no room for a second instrument or a second switch.
pub data Move { hands: Hands = :rest, foot: Press? = none }

pub fn Move.switch_on(self, loop_index: Int) -> Switch? {
  claim every switch: Switch {
    (result == switch)
      == (@foot is some(press) and press.loop_index == loop_index and press.switch == switch)
  }

  if @foot is some(press) and press.loop_index == loop_index { press.switch } else { none }
}

// Counts the bars that have a switch press, on either loop.
pub fn presses(plan: [Move]) -> Size { plan.count(move => move.foot is not none) }

// How things stand during one bar.
pub type Stage {
  pub readonly holding: Instrument,
  pub readonly live: Part? = none,  // what she's playing
  pub readonly loops: List<Loop>,
}
  // She can only play the instrument that she's holding.
  claim if @live is some(part) { part.instrument == @holding }

pub fn Stage.new(holding: Instrument, loop_count: Size) -> Stage {
  claim result.holding == holding and result.loops.size == loop_count
  claim every each_loop in result.loops { each_loop.mode is :empty and not each_loop.is_muted }
  claim every each_loop in result.loops { each_loop == Loop.new() }

  Stage { holding, loops: List.filled(loop_count, Loop.new()) }
}

// Returns the stage during the next bar, in which she makes this move.
pub fn Stage.after(self, move: Move) -> Stage {
  claim result.holding == if move.hands is :pick_up(instrument) { instrument } else { @holding }
  claim result.live
    == if move.hands is :play(riff) { Part { instrument: @holding, riff } } else { none }

  // Every loop moves on by one bar, and a press reaches only the loop that it's for.
  claim result.loops.size == @loops.size
  claim every index in 0..@loops.size {
    @loops[index].leads_to(move.switch_on(index), result.live, result.loops[index])
  }

  holding = if move.hands is :pick_up(instrument) { instrument } else { @holding }
  live: Part? = if move.hands is :play(riff) { Part { instrument: holding, riff } } else { none }
  loops = List.filled_by(@loops.size, index => @loops[index].after(move.switch_on(index), live))
  Stage { holding, live, loops }
}

// Returns what the crowd hears.
pub fn Stage.sound(self) -> Sound {
  claim every part: Part {
    result.has(part) == (@live == part or any each_loop in @loops { each_loop.plays(part) })
  }

  var sound = Sound()
  if @live is some(part) { sound.add(part) }
  for each_loop in @loops { sound.add_all(each_loop.sound()) }
  sound
}
