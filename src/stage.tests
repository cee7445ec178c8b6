const drum_beat = Part { instrument: :drums, riff: 1 }
const bass_line = Part { instrument: :bass, riff: 2 }

fn record(loop_index: Size) -> Press { Press { loop_index, switch: :record } }

test "picking up an instrument takes a silent bar" {
  changing = Stage.new(:drums, 1).after(Move { hands: :pick_up(:bass) })
  expect changing.sound().is_empty()
  expect changing.after(Move { hands: :play(2) }).sound() == Set.of([bass_line])
}

test "a loop records what she plays, and not the other loop" {
  stage = Stage.new(:drums, 2)
    .after(Move { hands: :play(1), foot: record(0) })
    .after(Move { hands: :pick_up(:bass), foot: record(0) })
    .after(Move { hands: :play(2), foot: record(1) })
    .after(Move { foot: record(1) })
  expect stage.sound() == Set.of([drum_beat, bass_line])

  muted = stage.after(Move { foot: Press { loop_index: 0, switch: :mute } })
  expect muted.sound() == Set.of([bass_line])
}

test "playing along with a loop sounds as one part" {
  move = Move { hands: :play(1), foot: record(0) }
  expect Stage.new(:drums, 1).after(move).after(move).sound() == Set.of([drum_beat])
}
