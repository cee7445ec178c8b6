// The one list of screens, for each test of what holds on all of them. A new box needs a row here.
import ../game { Dialog, Game }
import ../progress { Saves }
import ./fake_saves { FakeSaves }
import ./player { Player }
import ./typing { win }

// `keys` lead to the screen from the set list. "Quit?" opens only if saving fails, and "Bring back
// your best?" only if the chosen song has one.
pub table Screen | keys: Str | is_song_open: Bool | dialog: Dialog? {
  set_list       | ""        | false              | none
  set_list_rules | "?"       | false              | :rules
  quit           | "q"       | false              | :quit
  song           | "\r"      | true               | none
  run            | "\r "     | true               | none
  song_rules     | "\r?"     | true               | :rules
  hint           | "\rh"     | true               | :hint
  clear          | "\rc"     | true               | :clear
  bring_back     | "\rw"     | true               | :bring_back
}

// From a new game, this wins the first song and returns to the set list. If saving fails, every
// screen can then be reached, with a plan to lose.
pub const win_and_leave = "\r{win}q"

// Puts a game that's on the set list on this screen, with no key pressed.
pub fn Screen.open_in(self, edit game: Game) {
  (game.is_song_open, game.dialog) = (@is_song_open, @dialog)
  if self is :run { game.attempts[game.chosen].start_run() }
}

test "every box is on the list" {
  expect Dialog.all.all(dialog => Screen.all.any(listed => listed.dialog == dialog))
}

test "each screen's keys lead to it" with Saves = FakeSaves { trouble: :disk(:full) } {
  screen = each(Screen.all)
  var player = Player.new()
  _ = player.press(win_and_leave)
  var expected = copy player.game
  screen.open_in(edit expected)
  _ = player.press(screen.keys)
  expect player.game == expected
}
