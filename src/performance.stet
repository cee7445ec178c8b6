// What a plan leads to, and whether that's the song.
import ./looper { Loop }
import ./song { Song }
import ./stage { Move, Stage }

pub data Performance {
  stages: List<Stage>,  // one for each bar
  departure: Size?,     // the first bar that isn't as the song has it
}

// It has a stage for each of the song's bars, with the song's loops, so the screen can index it.
pub spec fn Performance.fits(self, song: Song) -> Bool {
  @stages.size == song.bars.size
    and (every stage in @stages { stage.loops.size == song.loop_count })
    and if @departure is some(bar) { bar < @stages.size }
}

pub fn Performance.is_win(self) -> Bool { @departure is none }

// The loop at `index` starts empty, and goes through the plan one bar at a time.
pub spec fn is_played_out(stages: [Stage], plan: [Move], index: Int) -> Bool {
  stages.size == plan.size
    and (every stage in stages { 0 <= index < stage.loops.size })
    and every bar in 0..plan.size {
      before = if bar == 0 { Loop.new() } else { stages[bar - 1].loops[index] }
      before.leads_to(plan[bar].switch_on(index), stages[bar].live, stages[bar].loops[index])
    }
}

// The plan has a move for each bar of the song.
pub fn perform(song: Song, plan: [Move]) -> Performance {
  require plan.size == song.bars.size

  // Each bar follows from the one before it and its own move, starting from an empty pedal.
  claim result.stages.size == plan.size and result.fits(song)
  claim result.stages[0] == Stage.new(song.starts_holding, song.loop_count).after(plan[0])
  claim every bar in 1..plan.size {
    result.stages[bar] == result.stages[bar - 1].after(plan[bar])
  }

  claim every index in 0..song.loop_count { is_played_out(result.stages, plan, index) }

  // It's judged by its sound alone, so any plan that produces the song wins.
  claim result.is_win()
    == every bar in 0..plan.size { result.stages[bar].sound() == song.bars[bar] }
  claim if result.departure is some(first) {
    first < plan.size
      and result.stages[first].sound() != song.bars[first]
      and every bar in 0..first { result.stages[bar].sound() == song.bars[bar] }
  }

  var stages = List<Stage>(), current = Stage.new(song.starts_holding, song.loop_count)
  for done, move in plan {
    invariant every index in 0..song.loop_count { is_played_out(stages, plan[..done], index) }
    invariant current
      == if done == 0 { Stage.new(song.starts_holding, song.loop_count) } else { stages[done - 1] }
    invariant if done > 0 {
      stages[0] == Stage.new(song.starts_holding, song.loop_count).after(plan[0])
    }

    current = current.after(move)
    stages.push(current)
  }

  Performance { departure: first_departure(song, stages), stages }
}

fn first_departure(song: Song, stages: [Stage]) -> Size? {
  require stages.size == song.bars.size

  for bar, wanted in song.bars {
    if stages[bar].sound() != wanted { return bar }
  }

  none
}
