// "Too small" and "Not saved", which are shown over every screen.
import ./progress { Saves }
import ./save_trouble { SaveTrouble }
import ./set_list { songs }
import ./testing/every_screen { Screen, win_and_leave }
import ./testing/fake_saves { FakeSaves }
import ./testing/player { AnyColumns, AnyRows, Player, screen_after }
import ./testing/screen { plain_rows }
import ./testing/solutions { winning_keys }
import ./testing/typing { left, win }

with Saves = FakeSaves {}

test "a window that has no room for the last song's layers says that it's too small" {
  shown = screen_after(11, winning_keys(11) + left.repeat(7), size: (80, 20))
  expect shown.contains("In bar 15 she") and not shown.contains("Layer 1")
  expect shown.lines()[0] == "Too small: needs 80 by 24"
}

// On each screen, with and without a change that isn't saved, starts at the first size and is
// resized to each of the others.
fn check_notice(sizes: [(Int, Int)]) {
  Saves.trouble = :disk(:full)  // Otherwise "Quit?" wouldn't open.
  var player = Player.new(sizes[0])
  _ = player.press("{each("", win_and_leave)}{each(Screen.all).keys}")
  opened = copy player.game
  for (columns, lines) in sizes {
    player.session.resize((columns, lines))
    shown = player.look()
    if columns >= 80 and lines >= 24 {
      expect not shown.contains("Too small")
    } else {
      expect shown.lines()[0] == "Too small: needs 80 by 24".first_bytes(columns).trim_end()
    }

    expect player.game == opened
  }
}

test "one row or one column too few brings the notice, on every screen" {
  check_notice([(80, 23), (80, 24), (79, 24), (80, 24), (25, 2), (24, 1), (1, 1)])
}

test "the top row is the notice exactly while the window is under 80 by 24" (
  first: (AnyColumns, AnyRows),
  second: (AnyColumns, AnyRows),
) {
  set_time_limit(120s)
  check_notice([first, second, first])
}

test "a song can be won and run through under the notice, and a resize loses nothing" {
  var player = Player.new((80, 20))
  won = player.press("\r{win}")
  expect won.starts_with("Too small") and won.contains("That's the song!")

  player.session.resize((80, 24))
  resized = player.look()
  expect resized.lines()[0] == " Soundcheck  Presses 2, best 2, par 2"
  expect resized.contains("In bar 8 she") and resized.contains("That's the song!")

  // The run keeps its beat as the notice comes and goes.
  _ = player.press(" ")
  for bar in 2..=8 {
    player.session.advance(300ms)
    player.session.resize((80, if bar % 2 == 0 { 20 } else { 24 }))
    expect player.look().contains("In bar {bar - 1} she")
    expect player.wait(300ms).contains("In bar {bar} she")
  }

  expect player.look() == won
}

// Otherwise a plan could be seen, and then lost, with no warning.
test "no box or notice hides that the game isn't saved" (columns: AnyColumns, lines: AnyRows) {
  Saves.trouble = :disk(:full)
  var player = Player.new((columns, lines))
  shown = player.press("{each("\r3xq", win_and_leave)}{each(Screen.all).keys}").lines()
  warning = "Not saved: the disk is full"
  if columns >= 80 and lines >= 24 {
    expect shown[0].ends_with(warning)
  } else if lines > 1 {
    expect shown[1] == warning.first_bytes(columns).trim_end()
  }
}

test "the longest reason fits beside each song's title and presses, until a save works" {
  index = each(0..songs.size)
  song = songs[index]
  (trouble, reason) = each(
    (SaveTrouble.disk(:missing), "its folder is missing"),
    (:unusable_lock_file, "can't open .lock file"),
  )

  Saves.trouble = trouble
  var player = Player.in_song(index)
  keys = "{winning_keys(index)}cy{"m,".repeat(song.bars.size)}"
  heading = "{song.title} Presses {song.bars.size}, best {song.par}, par {song.par}"
  expect plain_rows(player.press(keys))[0] == "{heading} Not saved: {reason}"

  Saves.trouble = none
  expect player.press(left).contains("Not saved")
  expect plain_rows(player.press("1"))[0] == heading
}
