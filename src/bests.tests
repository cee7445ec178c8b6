// How a best is earned and kept, and how w brings it back.
import ./progress { Saves }
import ./testing/fake_saves { FakeSaves }
import ./testing/notation { plan_of }
import ./testing/player { Player, screen_after }
import ./testing/screen { plain_rows }
import ./testing/solutions { winning_keys }
import ./testing/typing { almost_win, end, home, win }

with Saves = FakeSaves {}

// This ties with `win`, in two presses.
const late_win = "1,r2,1,rs,1,1,2,3"

test "a win becomes the best, and only one with fewer presses replaces it" {
  var player = Player.new()
  won = player.press("\r{almost_win}r3")
  expect won.contains("That's the song!") and won.contains("Presses 3, best 3, par 2")

  listed = plain_rows(player.press("q"))
  expect listed.has("★ 1 Soundcheck 8 bars 1 loop Guitar Sax 3/2")
  expect listed.has("12 Headlights 22 bars 2 loops Drums Bass Keys Sax -/11")

  expect player.press("\rr").contains("Presses 2, best 2, par 2")
  expect player.press("r").contains("Presses 3, best 2, par 2")
  expect plain_rows(player.press("q")).has("★★ 1 Soundcheck 8 bars 1 loop Guitar Sax 2/2")
}

test "clearing keeps the best, and so does a tie" {
  var player = Player.new()
  expect player.press("\r{win}cy").contains("Presses 0, best 2, par 2")
  expect player.press(late_win).contains("That's the song!")
  expect player.game.attempts[0].best == plan_of(["12s.1123", "r.r....."])
}

test "a song stays covered when its plan stops winning, but Enter needs a win to go on" {
  var player = Player.new()
  spoiled = player.press("\r{win}x")
  expect spoiled.contains("Bar 8 is missing Sax 3") and player.press("\r") == spoiled
  expect player.press("q").contains("1 of 12 covered")

  // From the last song, Enter passes over the first.
  next = player.press("{end}\r{winning_keys(11)}\r")
  expect next.starts_with(" Bumper to Bumper")
}

test "w does nothing without a best, and only stops a run" {
  expect screen_after(0, "w") == screen_after(0, "") and not screen_after(0, "").contains("w best")
  expect screen_after(0, "{win} w") == screen_after(0, "{win}{home}")
}

test "w asks, and only y brings back the best" {
  tie = "{win}cy{late_win}"
  asked = screen_after(0, "{tie}w")
  expect asked.contains("╭ Bring back your best? ─") and asked.contains("replaces your plan")
  expect screen_after(0, "{tie}w{each("n", "\r", "\x1b", "q")}") == screen_after(0, tie)
  expect screen_after(0, "{tie}wy") == screen_after(0, "{win}{home}")
}

test "a best comes back at bar 1 and loop A, and w is offered beside the other keys" {
  back = screen_after(11, "{winning_keys(11)}xwy")
  expect back.contains("In bar 1 she") and back.contains("▸ Loop A") and back.contains("That's the")
  expect plain_rows(back)[22].ends_with("u undo ↑↓ loop w best h hint")
}
