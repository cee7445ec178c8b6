import ./notation { plan_of }
import ./set_list { songs }
import ./song { score }

test "each kind of move is put into words" {
  var attempt = Attempt.new(songs[0]), lines = List<Text>()
  for bar, move in plan_of(["1s2.....", "rrrrmmuu"]) {
    attempt.step_to(bar)
    attempt.toggle_hands(move.hands)
    if move.foot is some(press) { attempt.toggle_switch(press.switch) }
    lines.push(narration(attempt, attempt.performance().stages))
  }

  expect lines == [
    "In bar 1 she plays guitar riff 1, and starts recording loop A.",
    "In bar 2 she picks up the sax, and closes loop A at 1 bar.",
    "In bar 3 she plays sax riff 2, and opens layer 2 of loop A.",
    "In bar 4 she rests at the sax, and closes layer 2 of loop A.",
    "In bar 5 she rests at the sax, and mutes loop A.",
    "In bar 6 she rests at the sax, and unmutes loop A.",
    "In bar 7 she rests at the sax, and undoes layer 2 of loop A.",
    "In bar 8 she rests at the sax, and presses undo, leaving loop A empty.",
  ]
}

test "a departure names what's missing and what's extra" {
  bars = score(["s 12.", "d 11."])
  expect departure(0, bars[0], bars[2]) == "Bar 1 is missing Drums 1 + Sax 1."
  expect departure(0, bars[2], bars[1]) == "Bar 1 shouldn't have Drums 1 + Sax 2."
  expect departure(4, bars[0], bars[1]) == "Bar 5 is missing Sax 1, and shouldn't have Sax 2."
}
