// What a loop does over a whole song. The claims in looper.stet say how one bar leads to the next.
// The public ones here say what a player counts on, in bars and laps, and mention no position.
import ./looper { Loop, Recorded, Switch }
import ./music { Part }
import ./performance { is_played_out, perform }
import ./song { Song }
import ./stage { Move, Stage }

// What she plays into a loop is heard again after each whole lap, unless it's muted or undone.
pub proof fn parts_come_around(song: Song, plan: [Move], index: Size, played: Size, now: Size) {
  require plan.size == song.bars.size and index < song.loop_count and played <= now < plan.size
  require every bar in played + 1..=now { plan[bar].switch_on(index) != :undo }

  claim if perform(song, plan) returns performance {
    stages = performance.stages
    if stages[played].live is some(part) and is_due(stages, index, played, now) {
      stages[now].sound().has(part)
    }
  }

  if perform(song, plan) returns performance
      and performance.stages[played].live is some(part)
      and performance.stages[played].loops[index].is_listening() {
    stages = performance.stages
    position = stages[played].loops[index].position
    stays_in_step(stages, plan, index, played, now, Recorded { position, part })
    whole_laps(stages[now].loops[index], position, now - played)
  }
}

// A loop only plays what she played into it, and only a whole number of laps afterward.
pub proof fn nothing_else_comes_around(
  song: Song,
  plan: [Move],
  index: Size,
  now: Size,
  part: Part,
) {
  require plan.size == song.bars.size and index < song.loop_count and now < plan.size

  claim if perform(song, plan) returns performance {
    stages = performance.stages
    if stages[now].loops[index].plays(part) {
      any played in 0..=now {
        stages[played].live == part and is_due(stages, index, played, now)
      }
    }
  }

  if perform(song, plan) returns performance and performance.stages[now].loops[index].plays(part) {
    stages = performance.stages
    position = stages[now].loops[index].position
    was_played(stages, plan, index, now, Recorded { position, part })
  }
}

// The loop was taking in what she played in bar `played`, and isn't muted in bar `now`, which is a
// whole number of laps later.
spec fn is_due(stages: [Stage], index: Size, played: Int, now: Int) -> Bool {
  state = stages[now].loops[index]
  stages[played].loops[index].is_listening()
    and not state.is_muted
    and state.length > 0
    and (now - played) % state.length == 0
}

// The loop is where it would be if it had been at `position` this many bars ago.
spec fn is_in_step(state: Loop, position: Int, age: Int) -> Bool {
  0 <= position < state.length
    and 0 <= age
    and if state.mode is :recording {
      state.position == position + age
    } else {
      state.position == (position + age) % state.length
    }
}

proof fn whole_laps(state: Loop, position: Int, age: Int) {
  require is_in_step(state, position, age)
  claim (state.position == position) == (age % state.length == 0)
}

proof fn stays_in_step(
  stages: [Stage],
  plan: [Move],
  index: Size,
  played: Size,
  now: Size,
  recorded: Recorded,
) {
  require is_played_out(stages, plan, index), played <= now < plan.size
  require every bar in played + 1..=now { plan[bar].switch_on(index) != :undo }
  require stages[played].live == recorded.part,
    stages[played].loops[index].is_listening(),
    stages[played].loops[index].position == recorded.position
  claim stages[now].loops[index].holds(recorded)
  claim is_in_step(stages[now].loops[index], recorded.position, now - played)

  if now > played {
    stays_in_step(stages, plan, index, played, now - 1, recorded)
  }
}

// Returns the bar since which the loop has held this.
spec fn held_since(stages: [Stage], index: Size, now: Int, recorded: Recorded) -> Int {
  if now > 0
      and stages.get(now - 1) is some(stage)
      and stage.loops.get(index) is some(state)
      and state.holds(recorded) {
    held_since(stages, index, now - 1, recorded)
  } else {
    now
  }
}

proof fn was_played(stages: [Stage], plan: [Move], index: Size, now: Size, recorded: Recorded) {
  require is_played_out(stages, plan, index),
    now < plan.size,
    stages[now].loops[index].holds(recorded)

  spec played = held_since(stages, index, now, recorded)
  claim 0 <= played <= now
    and stages[played].live == recorded.part
    and stages[played].loops[index].is_listening()
  claim is_in_step(stages[now].loops[index], recorded.position, now - played)

  if now > 0 and stages[now - 1].loops[index].holds(recorded) {
    was_played(stages, plan, index, now - 1, recorded)
  }
}
