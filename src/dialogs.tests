// The rules, the hints and "Start over?". The other boxes are in bests.tests and quitting.tests.
import ./progress { Saves }
import ./set_list { songs }
import ./testing/fake_saves { FakeSaves }
import ./testing/player { Player, screen_after }
import ./testing/screen { plain_rows }
import ./testing/typing { down, up }

with Saves = FakeSaves {}

test "the rules and a hint open, take no planning keys, and close" {
  expect screen_after(0, "?").contains("The same key takes it back.")
  expect screen_after(3, "h").contains("Give the bass a layer of its own.")
  expect screen_after(0, "1{each("?", "h")}2r,y\x1b") == screen_after(0, "1")
}

test "the rules explain z, and their box still fits at 80 by 24" {
  shown = screen_after(0, "?")
  expect shown.contains("Press z to take back your latest edit in this song")
  expect shown.contains("╭ How to play") and shown.contains("Esc close") and not shown.contains("…")
}

test "each song shows its own hint in full" {
  index = each(0..songs.size)

  // The box is 56 columns wide, in the middle of 80.
  inside = screen_after(index, "h")
    .lines()
    .map(line => line.pad_end(80).char_list()[13..67].map(symbol => "{symbol}").join(""))
  expect plain_rows(inside.join(" "))[0].contains(songs[index].hint)
}

test "a plan is cleared only after y" {
  expect screen_after(0, "r1,2cy") == screen_after(0, "")
  expect screen_after(0, "r1,2c{each("n", "\r", "\x1b")}") == screen_after(0, "r1,2")
}

test "clearing one song's plan leaves the songs before and after it" {
  var player = Player.new()
  _ = player.press("\r1q{down}\r2q{down}\r3q{up}\rcy")
  expect player.game.attempts[..3].map(attempt => attempt.plan[0].hands)
    == [:play(1), :rest, :play(3)]
}
