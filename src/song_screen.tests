// What a song's screen says of the plan, and its keys. Runs, z and bests have files of their own.
import ./progress { Saves }
import ./set_list { songs }
import ./testing/fake_saves { FakeSaves }
import ./testing/player { Player, screen_after }
import ./testing/screen { plain_rows }
import ./testing/solutions { winning_keys }
import ./testing/typing { almost_win, down, end, left, right, up, win }

with Saves = FakeSaves {}

test "a plan wins when its last bar is right, and stops winning if that's erased" {
  expect screen_after(0, almost_win + left).contains("✗ Bar 8 is missing Sax 3.")
  expect screen_after(0, win).contains("That's the song!")
  expect not screen_after(0, "{win}x").contains("That's the song!")
}

test "presses are counted on both loops, beside the song's par" {
  expect screen_after(0, "1,s").contains("Presses 0, par 2")
  expect screen_after(11, "r,{down}m,ru,1").contains("Presses 3, par 11")
  expect screen_after(0, "?").contains("The fewest switch presses that can win a song.")
}

test "a departure with many faults wraps, and the pedal makes room for it" {
  shown = screen_after(11, "r1,2,3,rd,r1,1,1", size: (40, 24))
  expect plain_rows(shown)
    .join(" ")
    .contains("✗ Bar 6 is missing Drums 2, and shouldn't have Drums 1.")
  expect shown.lines()[21].starts_with("╰") and shown.contains("1 2 3 play")
}

test "the keys that are listed are the ones that the song can use" {
  expect plain_rows(screen_after(0, ""))[22]
    == "1 2 3 play g s pick up r record m mute u undo h hint"
  expect plain_rows(screen_after(11, ""))[22]
    == "1 2 3 play d b k s pick up r record m mute u undo ↑↓ loop h hint"
}

test "z is offered in every song, and crowds out no other key at 80 by 24" {
  index = each(0..songs.size)
  var player = Player.in_song(index)
  won = plain_rows(player.press(winning_keys(index)))
  expect won[22].starts_with("1 2 3 play") and won[22].ends_with("w best h hint")
  expect won[23] == "←→ step Space run f to ✗ x erase z take back c clear ? rules Esc back"

  running = plain_rows(player.press(" "))
  expect running[22] == won[22] and running[23] == won[23].replace("Space run", "Space stop")
}

test "f goes to the first departure" {
  expect screen_after(0, "1,2{end}f").contains("In bar 3 she")
}

test "stepping anywhere and back shows the same bar as before" (steps: List<Bool>) {
  keys = "r1,2,rb,,r1,2,u,m"
  wander = steps.first_items(20).map(is_forward => if is_forward { right } else { left }).join("")
  expect screen_after(1, "{keys}{wander}{end}{left.repeat(4)}") == screen_after(1, keys)
}

test "a switch acts on the chosen loop" {
  expect screen_after(5, "{down}r").contains("starts recording loop B")
  expect screen_after(0, "{down}r").contains("starts recording loop A")
}

test "she can't pick up an instrument that the song doesn't have" {
  expect screen_after(0, "d") == screen_after(0, "")
}

test "Enter doesn't leave a song that isn't won" {
  expect screen_after(0, "1\r") == screen_after(0, "1")
}

test "each song keeps its own plan while another is open" {
  expect screen_after(0, "r1,2\x1b{down}\r3,3q{up}\r") == screen_after(0, "r1,2")
}
