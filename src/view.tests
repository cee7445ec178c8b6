import ./set_list { songs }
import ./stage { Move }
import ./testing/every_screen { Screen, win_and_leave }
import ./testing/fake_saves { FakeSaves }
import ./testing/notation { plan_of }
import ./testing/player { Player, screen_after }
import ./testing/screen { plain_rows }
import ./testing/solutions { winning_keys }
import ./testing/typing { almost_win, down, end, home, left, right, up, win }

with Saves = FakeSaves {}

// This ties with `win`, in two presses.
const late_win = "1,r2,1,rs,1,1,2,3"

test "a win becomes the best, and only one with fewer presses replaces it" {
  var player = Player.new()
  won = player.press("\r{almost_win}r3")
  expect won.contains("That's the song!") and won.contains("Presses 3, best 3, par 2")

  listed = plain_rows(player.press("q"))
  expect listed.has("★ 1 Soundcheck 8 bars 1 loop Guitar Sax 3/2")
  expect listed.has("12 Headlights 22 bars 2 loops Drums Bass Keys Sax -/11")

  expect player.press("\rr").contains("Presses 2, best 2, par 2")
  expect player.press("r").contains("Presses 3, best 2, par 2")
  expect plain_rows(player.press("q")).has("★★ 1 Soundcheck 8 bars 1 loop Guitar Sax 2/2")
}

test "clearing keeps the best, and so does a tie" {
  var player = Player.new()
  expect player.press("\r{win}cy").contains("Presses 0, best 2, par 2")
  expect player.press(late_win).contains("That's the song!")
  expect player.game.attempts[0].best == plan_of(["12s.1123", "r.r....."])
}

test "a song stays covered when its plan stops winning, but Enter needs a win to go on" {
  var player = Player.new()
  spoiled = player.press("\r{win}x")
  expect spoiled.contains("Bar 8 is missing Sax 3") and player.press("\r") == spoiled
  expect player.press("q").contains("1 of 12 covered")

  // From the last song, Enter passes over the first.
  next = player.press("{end}\r{winning_keys(11)}\r")
  expect next.starts_with(" Bumper to Bumper")
}

test "w does nothing without a best, and only stops a run" {
  expect screen_after(0, "w") == screen_after(0, "") and not screen_after(0, "").contains("w best")
  expect screen_after(0, "{win} w") == screen_after(0, "{win}{home}")
}

test "w asks, and only y brings back the best" {
  tie = "{win}cy{late_win}"
  asked = screen_after(0, "{tie}w")
  expect asked.contains("╭ Bring back your best? ─") and asked.contains("replaces your plan")
  expect screen_after(0, "{tie}w{each("n", "\r", "\x1b", "q")}") == screen_after(0, tie)
  expect screen_after(0, "{tie}wy") == screen_after(0, "{win}{home}")
}

test "a best comes back at bar 1 and loop A, and w is offered beside the other keys" {
  back = screen_after(11, "{winning_keys(11)}xwy")
  expect back.contains("In bar 1 she") and back.contains("▸ Loop A") and back.contains("That's the")
  expect plain_rows(back)[22].ends_with("u undo ↑↓ loop w best h hint")
}

test "each z takes back one more edit, wherever I've stepped, until there are none" {
  keys = "r1,2{end}"
  once = screen_after(0, "{keys}z")
  expect once.contains("In bar 2 she") and once.contains("Bar 2 is missing Guitar 2")
  expect once.contains("Presses 1, par 2")

  twice = screen_after(0, "{keys}zz")
  expect twice.contains("In bar 1 she rests at the guitar, and starts recording loop A.")
  expect twice.contains("Bar 1 is missing Guitar 1")

  expect screen_after(0, "{keys}zzz").contains("Presses 0, par 2")
  expect screen_after(0, "{keys}zzzz") == screen_after(0, "{keys}zzz")
}

test "z restores a press on the other loop, and chooses the loop that was chosen then" {
  keys = "r{down}m{up}{end}"
  once = screen_after(5, "{keys}z")
  expect once.contains("In bar 1 she rests at the drums, and starts recording loop A.")
  expect once.contains("▸ Loop B") and once == screen_after(5, "r{down}")
  expect screen_after(5, "{keys}zz") == screen_after(5, "")
}

test "erasing a blank bar isn't an edit" {
  back = screen_after(0, "{win}{home},,x,xz")
  expect screen_after(0, "{win}{home},,x,x").contains("Bar 3 is missing Guitar 1")
  expect back.contains("In bar 3 she picks up the sax, and closes loop A")
  expect back.contains("That's the song!")
}

test "a key that removes or replaces a move is an edit" {
  expect screen_after(0, "122").contains("In bar 1 she rests")
  expect screen_after(0, each("122z", "122z3z")).contains("In bar 1 she plays guitar riff 2.")
  expect screen_after(0, "122z3zz").contains("In bar 1 she plays guitar riff 1.")
}

test "each song remembers its own edits, and z does nothing on the set list" {
  var player = Player.new()
  set_list = player.press("\r1q{down}\r2q")
  expect player.press("z") == set_list
  expect player.press("{up}\r").contains("In bar 1 she plays guitar riff 1.")
  expect player.press("zz") == screen_after(0, "")
  expect player.press("q{down}\r").contains("In bar 1 she plays drums riff 2.")
  expect player.press("z") == screen_after(1, "")
}

test "a song forgets its edits at a yes to clearing it or to bringing back its best" {
  expect screen_after(0, "1,2cnz") == screen_after(0, "1,")
  expect screen_after(0, "1,2cnzcyz") == screen_after(0, "")
  expect screen_after(0, "1,2cnzcyz{win}xwyz") == screen_after(0, "{win}{home}")
  expect screen_after(0, "{win}xwnz") == screen_after(0, win)
}

test "z only stops a run, and does nothing in a box or with Alt" {
  var player = Player.new()
  stopped = player.press("\r{win}x z")
  expect stopped.contains("Space run") and stopped.contains("Bar 8 is missing Sax 3")
  expect player.press("{each("h", "?", "c", "w")}z\x1b") == stopped

  player.session.send_keys("\x1bz")
  expect player.look() == stopped

  back = player.press("z")
  expect back.contains("In bar 8 she") and back.contains("That's the song!")
}

test "taking back the edit that won keeps the best" {
  back = screen_after(0, "{win}z")
  expect back.contains("Bar 8 is missing Sax 3") and back.contains("Presses 2, best 2, par 2")
  expect screen_after(0, "{win}zwy") == screen_after(0, "{win}{home}")
}

test "as many presses of z as edits restore the plan, and each shows the one bar that it changed" (
  song: u8,
  choices: List<u8>,
) {
  index = song % songs.size
  keys = "1 2 3 d b g k s r m u x , f {left} {down} {home} {end} q\r cn".split(' ').list()
  var player = Player.in_song(index), past = List<List<Move>>()
  _ = player.press("r1,2")
  for choice in choices.first_items(30) {
    earlier = player.game.attempts[index].plan
    _ = player.press(keys[choice % keys.size])
    if player.game.attempts[index].plan != earlier { past.push(earlier) }
  }

  for earlier in reverse past {
    later = player.game.attempts[index].plan
    shown = player.press("z")
    expect player.game.attempts[index].plan == earlier
    for bar, move in later {
      expect move == earlier[bar] or shown.contains("In bar {bar + 1} she")
    }
  }
}

test "the whole set can be won from the keyboard, and nothing is cut off at 80 by 24" {
  set_time_limit(120s)
  var player = Player.new()
  expect player.look().contains("0 of 12 covered")
  for index, song in songs {
    opened = player.press("\r")
    expect opened.contains(song.story) and opened.contains("✗ Bar 1")
    won = player.press(winning_keys(index))
    expect won.contains("That's the song!") and not won.contains("…") and not won.contains("‹")
  }

  finale = player.press("\r")
  expect finale.contains("12 of 12 covered") and finale.contains("The band bursts in")
}

// Plans the first song, presses Space, and returns the bar that's shown after each beat.
fn bars_of_run(plan_keys: Str, beats: Int) -> List<Int> {
  var player = Player.new(), bars = List<Int>()
  _ = player.press("\r{plan_keys} ")
  for _ in 0..beats {
    bars.push(player.game.attempts[0].bar + 1)
    _ = player.wait(600ms)
  }

  expect not player.game.attempts[0].is_running
  bars
}

test "Space runs from the top to the first departure, or to the end" {
  expect bars_of_run(",,", 2) == [1, 1]
  expect bars_of_run("1,2,,,", 5) == [1, 2, 3, 3, 3]
  expect bars_of_run(win, 9) == [1, 2, 3, 4, 5, 6, 7, 8, 8]
}

test "a run stays on a bar for its full time" {
  var player = Player.new()
  _ = player.press("\r1,2 ")
  expect player.wait(599ms).contains("In bar 1 she")
}

test "a key stops a run, and changes nothing" {
  expect screen_after(0, "1,2 {each("x", " ", "q", right)}") == screen_after(0, "1,2{left}")
}

test "Ctrl-Shift-Right doesn't stop a run" {
  expect screen_after(0, "1,2 \x1b[1;6C").contains("Space stop")
}

test "Ctrl-C still quits during a run" {
  var player = Player.new()
  expect player.press("\r1,2 ").contains("Space stop")
  _ = player.press("\x03")
  expect player.session.has_quit()
}

test "holding q comes to rest at the question, and the win is still there after staying" {
  Saves.trouble = "the disk is full"
  var player = Player.new()
  set_list = player.press("\r{win}q")
  expect set_list.contains("★  1  Soundcheck")

  asked = player.press("q".repeat(each(19, 20)))
  expect asked.contains("╭ Quit? ─") and asked.contains("Your latest changes will be lost.")
  expect asked.contains("y quit  Esc stay")
  expect player.press(each("\r", "n", "\x1b")) == set_list
  expect not player.session.has_quit()

  _ = player.press("qy")
  expect player.session.has_quit()
}

test "one unsaved press in another song's last bar is worth asking about, and only a plain y answers" {
  Saves.trouble = "the disk is full"
  var player = Player.new()
  _ = player.press("{end}\r{end}mq{home}q")
  player.session.send_keys("\x1by\x19")  // Alt-y and Ctrl-Y
  expect player.look().contains("Quit?") and not player.session.has_quit()
  expect player.game.chosen == 0

  reopened = player.press("n{end}\r")
  expect reopened.contains("In bar 22 she") and reopened.contains("mutes loop A")
}

test "q quits at once if nothing has changed, or every change is saved" {
  var player = Player.new()
  _ = player.press(each("q", "\r11qq", "\r1cyqq", "\r,mxqq", "\r{win}qq"))
  expect player.session.has_quit()
}

type Columns = Int where 1 <= it <= 140
type Rows = Int where 1 <= it <= 45

// A Session doesn't catch panics, so any panic in the view fails this test.
test "any keys at any size leave a game that draws" (
  columns: Columns,
  lines: Rows,
  song: u8,
  choices: List<u8>,
) {
  var player = Player.in_song(song % songs.size, (columns, lines))
  for choice in choices.first_items(40) {
    events = player.session.active_events()
    player.session.send_event(events[choice % events.size])
    _ = player.wait(300ms)
  }
}

test "a window that has no room for the last song's layers says that it's too small" {
  shown = screen_after(11, winning_keys(11) + left.repeat(7), size: (80, 20))
  expect shown.contains("In bar 15 she") and not shown.contains("Layer 1")
  expect shown.lines()[0] == "Too small: needs 80 by 24"
}

// On each screen, with and without a change that isn't saved, starts at the first size and is
// resized to each of the others.
fn check_notice(sizes: [(Int, Int)]) {
  Saves.trouble = "the disk is full"  // Otherwise "Quit?" wouldn't open.
  var player = Player.new(sizes[0])
  _ = player.press("{each("", win_and_leave)}{each(Screen.all).keys}")
  opened = copy player.game
  for (columns, lines) in sizes {
    player.session.resize((columns, lines))
    shown = player.look()
    if columns >= 80 and lines >= 24 {
      expect not shown.contains("Too small")
    } else {
      expect shown.lines()[0] == "Too small: needs 80 by 24".first_bytes(columns).trim_end()
    }

    expect player.game == opened
  }
}

test "one row or one column too few brings the notice, on every screen" {
  check_notice([(80, 23), (80, 24), (79, 24), (80, 24), (25, 2), (24, 1), (1, 1)])
}

test "the top row is the notice exactly while the window is under 80 by 24" (
  first: (Columns, Rows),
  second: (Columns, Rows),
) {
  set_time_limit(120s)
  check_notice([first, second, first])
}

test "a song can be won and run through under the notice, and a resize loses nothing" {
  var player = Player.new((80, 20))
  won = player.press("\r{win}")
  expect won.starts_with("Too small") and won.contains("That's the song!")

  player.session.resize((80, 24))
  resized = player.look()
  expect resized.lines()[0] == " Soundcheck  Presses 2, best 2, par 2"
  expect resized.contains("In bar 8 she") and resized.contains("That's the song!")

  // The run keeps its beat as the notice comes and goes.
  _ = player.press(" ")
  for bar in 2..=8 {
    player.session.advance(300ms)
    player.session.resize((80, if bar % 2 == 0 { 20 } else { 24 }))
    expect player.look().contains("In bar {bar - 1} she")
    expect player.wait(300ms).contains("In bar {bar} she")
  }

  expect player.look() == won
}

// Otherwise a plan could be seen, and then lost, with no warning.
test "no box or notice hides that the game isn't saved" (columns: Columns, lines: Rows) {
  Saves.trouble = "the disk is full"
  var player = Player.new((columns, lines))
  shown = player.press("{each("\r3xq", win_and_leave)}{each(Screen.all).keys}").lines()
  warning = "Not saved: the disk is full"
  if columns >= 80 and lines >= 24 {
    expect shown[0].ends_with(warning)
  } else if lines > 1 {
    expect shown[1] == warning.first_bytes(columns).trim_end()
  }
}

test "the longest reason fits beside each song's title and presses, until a save works" {
  index = each(0..songs.size)
  song = songs[index]
  reason = each("its folder is missing", "can't open .lock file")
  Saves.trouble = reason
  var player = Player.in_song(index)
  keys = "{winning_keys(index)}cy{"m,".repeat(song.bars.size)}"
  heading = "{song.title} Presses {song.bars.size}, best {song.par}, par {song.par}"
  expect plain_rows(player.press(keys))[0] == "{heading} Not saved: {reason}"

  Saves.trouble = none
  expect player.press(left).contains("Not saved")
  expect plain_rows(player.press("1"))[0] == heading
}
