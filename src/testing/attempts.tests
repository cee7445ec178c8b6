// Songs with a plan already entered, for tests to start from.
import sim
import ../attempt { Attempt }
import ../set_list { songs }
import ../stage { Move }
import ./model
import ./solutions { solutions }

pub fn attempt_at(song_index: Size, plan: [Move]) -> Attempt {
  var attempt = Attempt.new(songs[song_index])
  for bar, move in plan {
    attempt.step_to(bar)
    attempt.toggle_hands(move.hands)
    press = move.foot else continue
    if attempt.loop_index != press.loop_index { attempt.choose_next_loop() }
    attempt.toggle_switch(press.switch)
  }

  expect attempt.plan == plan
  attempt
}

// Follows the song's winning plan for a while and then goes astray, so any bar may be the first to
// depart. It's left on a random bar and loop.
pub fn random_attempt(song_index: Size) -> Attempt {
  song = songs[song_index]
  var plan = copy solutions()[song_index]
  for bar in Sim.below(plan.size + 1)..plan.size {
    plan[bar] = model.random_move(song.instruments(), song.loop_count)
  }

  var attempt = attempt_at(song_index, plan)
  attempt.step_to(plan.size - 1 - Sim.below(plan.size))
  if Sim.below(2) == 1 { attempt.choose_next_loop() }
  attempt
}

pub fn won_attempt(song_index: Size) -> Attempt { attempt_at(song_index, solutions()[song_index]) }
