import ./song { score }
import ./testing/notation { plan_of }

fn three_bars() -> Attempt {
  bars = score(["d 111", "b ..1"])
  Attempt.new(Song {
    title: "",
    story: "",
    hint: "",
    par: 2,
    loop_count: 2,
    starts_holding: :drums,
    bars,
  })
}

test "a second choice for her hands or her foot replaces the first" {
  var attempt = three_bars()
  attempt.toggle_hands(:play(1))
  attempt.toggle_switch(:record)
  expect attempt.plan == plan_of(["1..", "r.."])

  attempt.toggle_hands(:pick_up(:bass))
  attempt.choose_next_loop()
  attempt.toggle_switch(:record)
  expect attempt.plan == plan_of(["b..", "...", "r.."])
}

test "the same choice again removes the move" {
  var attempt = three_bars()
  for _ in 0..2 {
    attempt.toggle_hands(:play(2))
    attempt.toggle_switch(:mute)
  }

  expect attempt.plan == three_bars().plan
}

test "stepping stops at the ends, and erasing a bar leaves the others" {
  var attempt = three_bars()
  attempt.step_to(-1)
  attempt.toggle_hands(:play(1))
  attempt.step_to(3)
  attempt.toggle_switch(:undo)
  expect attempt.plan == plan_of(["1..", "..u"])

  attempt.erase_bar()
  expect attempt.plan == plan_of(["1.."])
}

test "taking back an edit restores the move, the bar and the loop" {
  var attempt = three_bars()
  attempt.toggle_hands(:play(1))
  attempt.toggle_switch(:record)
  attempt.choose_next_loop()
  earlier = copy attempt

  match each(0..3) {
    0 => attempt.toggle_hands(:pick_up(:bass))
    1 => attempt.toggle_switch(:mute)
    else => attempt.erase_bar()
  }

  attempt.step_to(2)
  attempt.choose_next_loop()
  attempt.erase_bar()  // It's blank, so this isn't an edit.
  attempt.take_back()
  expect attempt == earlier
}

test "with no edit left, taking back does nothing" {
  var attempt = three_bars()
  attempt.step_to(1)
  attempt.choose_next_loop()
  earlier = copy attempt
  attempt.take_back()
  expect attempt == earlier
}
