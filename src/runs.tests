// The run-through that Space starts.
import ./progress { Saves }
import ./testing/fake_saves { FakeSaves }
import ./testing/player { Player, screen_after }
import ./testing/typing { left, right, win }

with Saves = FakeSaves {}

// Plans the first song, presses Space, and returns the bar that's shown after each beat.
fn bars_of_run(plan_keys: Str, beats: Int) -> List<Int> {
  var player = Player.new(), bars = List<Int>()
  _ = player.press("\r{plan_keys} ")
  for _ in 0..beats {
    bars.push(player.game.attempts[0].bar + 1)
    _ = player.wait(600ms)
  }

  expect not player.game.attempts[0].is_running
  bars
}

test "Space runs from the top to the first departure, or to the end" {
  expect bars_of_run(",,", 2) == [1, 1]
  expect bars_of_run("1,2,,,", 5) == [1, 2, 3, 3, 3]
  expect bars_of_run(win, 9) == [1, 2, 3, 4, 5, 6, 7, 8, 8]
}

test "a run stays on a bar for its full time" {
  var player = Player.new()
  _ = player.press("\r1,2 ")
  expect player.wait(599ms).contains("In bar 1 she")
}

test "a key stops a run, and changes nothing" {
  expect screen_after(0, "1,2 {each("x", " ", "q", right)}") == screen_after(0, "1,2{left}")
}

test "Ctrl-Shift-Right doesn't stop a run" {
  expect screen_after(0, "1,2 \x1b[1;6C").contains("Space stop")
}

test "Ctrl-C still quits during a run" {
  var player = Player.new()
  expect player.press("\r1,2 ").contains("Space stop")
  _ = player.press("\x03")
  expect player.session.has_quit()
}
