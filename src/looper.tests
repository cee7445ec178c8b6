// Runs a loop through a line of presses (r, m or u) and a line of guitar riffs, one for each bar.
fn run(presses: Str, riffs: Str) -> List<Loop> {
  var current = Loop.new(), states = List<Loop>()
  for bar, press in presses.bytes {
    switch: Switch? = match press {
      'r' => :record
      'm' => :mute
      'u' => :undo
      else => none
    }

    riff = riffs.get(bar)?.to_digit(10)
    current = current.after(switch, riff.map(number => Part { instrument: :guitar, riff: number }))
    states.push(current)
  }

  states
}

// Returns the riffs that the loop sounds, with a word for each bar.
fn heard(presses: Str, riffs: Str) -> Text {
  run(presses, riffs)
    .map(state => {
      sounding = state.sound().map(part => "{part.riff}").sorted().join("")
      if sounding.is_empty() { "." } else { sounding }
    })
    .join(" ")
}

test "a loop repeats at the length it was recorded, rests and all" {
  expect heard("r..r.....", "12.") == "1 2 . 1 2 . 1 2 ."
  expect heard("rr..", "3") == "3 3 3 3"
}

test "what she plays over a closed loop isn't kept" { expect heard("rr..", "1232") == "1 1 1 1" }

test "a layer lands where the loop is, and adds up over several laps" {
  expect heard("r.rrr...", "1..2") == "1 . 1 2 1 2 1 2"
  expect heard("rrr.r.", "1.23") == "1 1 12 123 123 123"
}

test "a muted loop keeps turning, and can record" {
  expect heard("r..rm.m..", "123") == "1 2 3 1 . . 1 2 3"
  expect heard("rmr..m.", "12") == "1 . . . . 2 1"
}

test "undo removes layers one at a time, latest first" {
  expect heard("rrrrrruuu", "1.2.3") == "1 1 12 12 123 123 12 1 ."
}

test "undo drops a layer that's still open, with all of its laps" {
  expect heard("rrr.u.", "1.2333") == "1 1 12 123 1 1"
  expect heard("r.u..", "12333") == "1 2 . . ."
}

test "a layer with nothing in it is still the latest" {
  expect heard("rrrruu", "1") == "1 1 1 1 1 ."
}

test "an emptied loop takes a new length, and stays muted if it was" {
  expect heard("rrur.r..", "1..23") == "1 1 . 2 3 2 3 2"
  expect run("rrmu", "1").last()?.is_muted == true
}

test "undo does nothing to an empty loop" { expect run("u", "1") == [Loop.new()] }
