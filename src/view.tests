// The game as a whole, from the set list to the ending.
import ./set_list { songs }
import ./testing/fake_saves { FakeSaves }
import ./testing/player { AnyColumns, AnyRows, Player }
import ./testing/solutions { winning_keys }

with Saves = FakeSaves {}

test "the whole set can be won from the keyboard, and nothing is cut off at 80 by 24" {
  set_time_limit(120s)
  var player = Player.new()
  expect player.look().contains("0 of 12 covered")
  for index, song in songs {
    opened = player.press("\r")
    expect opened.contains(song.story) and opened.contains("✗ Bar 1")
    won = player.press(winning_keys(index))
    expect won.contains("That's the song!") and not won.contains("…") and not won.contains("‹")
  }

  finale = player.press("\r")
  expect finale.contains("12 of 12 covered") and finale.contains("The band bursts in")
}

// A Session doesn't catch panics, so any panic in the view fails this test.
test "any keys at any size leave a game that draws" (
  columns: AnyColumns,
  lines: AnyRows,
  song: u8,
  choices: List<u8>,
) {
  var player = Player.in_song(song % songs.size, (columns, lines))
  for choice in choices.first_items(40) {
    events = player.session.active_events()
    player.session.send_event(events[choice % events.size])
    _ = player.wait(300ms)
  }
}
