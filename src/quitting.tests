// When q asks "Quit?", and which keys answer. What q does to the file is in sittings.tests.
import ./progress { Saves }
import ./testing/fake_saves { FakeSaves }
import ./testing/player { Player }
import ./testing/typing { end, home, win }

with Saves = FakeSaves {}

test "q quits at once if nothing has changed, or every change is saved" {
  var player = Player.new()
  _ = player.press(each("q", "\r11qq", "\r1cyqq", "\r,mxqq", "\r{win}qq"))
  expect player.session.has_quit()
}

test "holding q comes to rest at the question, and the win is still there after staying" {
  Saves.trouble = :disk(:full)
  var player = Player.new()
  set_list = player.press("\r{win}q")
  expect set_list.contains("★  1  Soundcheck")

  asked = player.press("q".repeat(each(19, 20)))
  expect asked.contains("╭ Quit? ─") and asked.contains("Your latest changes will be lost.")
  expect asked.contains("y quit  Esc stay")
  expect player.press(each("\r", "n", "\x1b")) == set_list
  expect not player.session.has_quit()

  _ = player.press("qy")
  expect player.session.has_quit()
}

test "one unsaved press in another song's last bar is worth asking about, and only a plain y answers" {
  Saves.trouble = :disk(:full)
  var player = Player.new()
  _ = player.press("{end}\r{end}mq{home}q")
  player.session.send_keys("\x1by\x19")  // Alt-y and Ctrl-Y
  expect player.look().contains("Quit?") and not player.session.has_quit()
  expect player.game.chosen == 0

  reopened = player.press("n{end}\r")
  expect reopened.contains("In bar 22 she") and reopened.contains("mutes loop A")
}
