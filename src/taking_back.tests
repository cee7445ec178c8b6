// What z takes back, and what counts as an edit.
import ./progress { Saves }
import ./set_list { songs }
import ./stage { Move }
import ./testing/fake_saves { FakeSaves }
import ./testing/player { Player, screen_after }
import ./testing/typing { down, end, home, left, up, win }

with Saves = FakeSaves {}

test "each z takes back one more edit, wherever I've stepped, until there are none" {
  keys = "r1,2{end}"
  once = screen_after(0, "{keys}z")
  expect once.contains("In bar 2 she") and once.contains("Bar 2 is missing Guitar 2")
  expect once.contains("Presses 1, par 2")

  twice = screen_after(0, "{keys}zz")
  expect twice.contains("In bar 1 she rests at the guitar, and starts recording loop A.")
  expect twice.contains("Bar 1 is missing Guitar 1")

  expect screen_after(0, "{keys}zzz").contains("Presses 0, par 2")
  expect screen_after(0, "{keys}zzzz") == screen_after(0, "{keys}zzz")
}

test "z restores a press on the other loop, and chooses the loop that was chosen then" {
  keys = "r{down}m{up}{end}"
  once = screen_after(5, "{keys}z")
  expect once.contains("In bar 1 she rests at the drums, and starts recording loop A.")
  expect once.contains("▸ Loop B") and once == screen_after(5, "r{down}")
  expect screen_after(5, "{keys}zz") == screen_after(5, "")
}

test "erasing a blank bar isn't an edit" {
  back = screen_after(0, "{win}{home},,x,xz")
  expect screen_after(0, "{win}{home},,x,x").contains("Bar 3 is missing Guitar 1")
  expect back.contains("In bar 3 she picks up the sax, and closes loop A")
  expect back.contains("That's the song!")
}

test "a key that removes or replaces a move is an edit" {
  expect screen_after(0, "122").contains("In bar 1 she rests")
  expect screen_after(0, each("122z", "122z3z")).contains("In bar 1 she plays guitar riff 2.")
  expect screen_after(0, "122z3zz").contains("In bar 1 she plays guitar riff 1.")
}

test "each song remembers its own edits, and z does nothing on the set list" {
  var player = Player.new()
  set_list = player.press("\r1q{down}\r2q")
  expect player.press("z") == set_list
  expect player.press("{up}\r").contains("In bar 1 she plays guitar riff 1.")
  expect player.press("zz") == screen_after(0, "")
  expect player.press("q{down}\r").contains("In bar 1 she plays drums riff 2.")
  expect player.press("z") == screen_after(1, "")
}

test "a song forgets its edits at a yes to clearing it or to bringing back its best" {
  expect screen_after(0, "1,2cnz") == screen_after(0, "1,")
  expect screen_after(0, "1,2cnzcyz") == screen_after(0, "")
  expect screen_after(0, "1,2cnzcyz{win}xwyz") == screen_after(0, "{win}{home}")
  expect screen_after(0, "{win}xwnz") == screen_after(0, win)
}

test "z only stops a run, and does nothing in a box or with Alt" {
  var player = Player.new()
  stopped = player.press("\r{win}x z")
  expect stopped.contains("Space run") and stopped.contains("Bar 8 is missing Sax 3")
  expect player.press("{each("h", "?", "c", "w")}z\x1b") == stopped

  player.session.send_keys("\x1bz")
  expect player.look() == stopped

  back = player.press("z")
  expect back.contains("In bar 8 she") and back.contains("That's the song!")
}

test "taking back the edit that won keeps the best" {
  back = screen_after(0, "{win}z")
  expect back.contains("Bar 8 is missing Sax 3") and back.contains("Presses 2, best 2, par 2")
  expect screen_after(0, "{win}zwy") == screen_after(0, "{win}{home}")
}

test "as many presses of z as edits restore the plan, and each shows the one bar that it changed" (
  song: u8,
  choices: List<u8>,
) {
  index = song % songs.size
  keys = "1 2 3 d b g k s r m u x , f {left} {down} {home} {end} q\r cn".split(' ').list()
  var player = Player.in_song(index), past = List<List<Move>>()
  _ = player.press("r1,2")
  for choice in choices.first_items(30) {
    earlier = player.game.attempts[index].plan
    _ = player.press(keys[choice % keys.size])
    if player.game.attempts[index].plan != earlier { past.push(earlier) }
  }

  for earlier in reverse past {
    later = player.game.attempts[index].plan
    shown = player.press("z")
    expect player.game.attempts[index].plan == earlier
    for bar, move in later {
      expect move == earlier[bar] or shown.contains("In bar {bar + 1} she")
    }
  }
}
