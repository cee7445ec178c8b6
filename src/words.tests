import ./song { score }
import ./testing/attempts { attempt_at }
import ./testing/notation { plan_of }

test "each kind of move is put into words" {
  var attempt = attempt_at(0, plan_of(["1s2.....", "rrrrmmuu"])), lines = List<Text>()
  for bar in 0..8 {
    attempt.step_to(bar)
    lines.push(narration(attempt, attempt.performance().stages))
  }

  expect lines == [
    "In bar 1 she plays guitar riff 1, and starts recording loop A.",
    "In bar 2 she picks up the sax, and closes loop A at 1 bar.",
    "In bar 3 she plays sax riff 2, and opens layer 2 of loop A.",
    "In bar 4 she rests at the sax, and closes layer 2 of loop A.",
    "In bar 5 she rests at the sax, and mutes loop A.",
    "In bar 6 she rests at the sax, and unmutes loop A.",
    "In bar 7 she rests at the sax, and undoes layer 2 of loop A.",
    "In bar 8 she rests at the sax, and presses undo, leaving loop A empty.",
  ]
}

test "the words name the loop that's pressed, with its own length and layers" {
  plan = plan_of(["1...............", "..m.............", "r..rrrrru......."])
  var attempt = attempt_at(5, plan), lines = List<Text>()
  attempt.choose_next_loop()  // The keys are now on loop A, but the bars keep their own presses.
  for bar in [0, 3, 6, 7, 8] {
    attempt.step_to(bar)
    lines.push(narration(attempt, attempt.performance().stages))
  }

  expect lines == [
    "In bar 1 she plays drums riff 1, and starts recording loop B.",
    "In bar 4 she rests at the drums, and closes loop B at 3 bars.",
    "In bar 7 she rests at the drums, and opens layer 3 of loop B.",
    "In bar 8 she rests at the drums, and closes layer 3 of loop B.",
    "In bar 9 she rests at the drums, and undoes layer 3 of loop B.",
  ]
}

test "a departure names every fault, and no part that's right" {
  bars = score(["s 13", "k 22", "g 1.", "b 3.", "d .2", "d .1"])
  expect departure(0, bars[0], bars[1])
    == "Bar 1 is missing Bass 3 + Guitar 1 + Sax 1, and shouldn't have Drums 1 + Drums 2 + Sax 3."
}

test "a departure names what's missing and what's extra" {
  bars = score(["s 12.", "d 11."])
  expect departure(0, bars[0], bars[2]) == "Bar 1 is missing Drums 1 + Sax 1."
  expect departure(0, bars[2], bars[1]) == "Bar 1 shouldn't have Drums 1 + Sax 2."
  expect departure(4, bars[0], bars[1]) == "Bar 5 is missing Sax 1, and shouldn't have Sax 2."
}
