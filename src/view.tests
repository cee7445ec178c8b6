// A Session runs the view with no terminal.
import ./set_list { songs }

const left = "\x1b[D"
const right = "\x1b[C"
const down = "\x1b[B"
const end = "\x1b[F"

// Returns the text on the screen after these keys are typed. A comma stands for the right arrow.
fn screen_after(song_index: Size, keys: Str, size: (Int, Int) = (80, 24)) -> Text {
  var attempt = Attempt.new(songs[song_index]), session = ui.Session.new(size)
  session.send_keys(keys.replace(",", right))
  session.render((edit provider) => with ui.View = edit provider { show(edit attempt) }).text()
}

// Returns the screen's rows with single spaces, and without the bar lines.
fn rows(screen: Str) -> List<Text> {
  screen.replace("▏", " ").lines().map(line => line.words().list().join(" "))
}

test "the timeline shows the song, what's heard, the plan and the first departure" {
  expect rows(screen_after(0, "r1,2,rs,,2"))[2..9] == [
    "Bar 1 2 3 4 ✗5 6 7 8",
    "g Guitar 1 2 1 2 1 2 1 2",
    "heard ━━━1━━━━━━2━━━━━━1━━━━━━2━━━━━━1━━━━━━2━━━━━━1━━━━━━2━━━",
    "s Sax 1 1 2 3",
    "heard 2 ? ? ?",
    "Hands 1 2 ↑Sax · 2 · · ·",
    "▸ Loop A RECORD ─────── CLOSE ───────├─────────────├─────────────",
  ]
}

test "a plan wins when its last bar is right, and stops winning if that's erased" {
  expect screen_after(0, "r1,2,rs,,1,1,2").contains("✗ Bar 8 is missing Sax 3.")
  expect screen_after(0, "r1,2,rs,,1,1,2,3").contains("That's the song!")
  expect not screen_after(0, "r1,2,rs,,1,1,2,3x").contains("That's the song!")
}

test "f goes to the first departure" {
  expect screen_after(0, "1,2{end}f").contains("In bar 3 she")
}

test "a switch acts on the chosen loop" {
  expect screen_after(5, "{down}r").contains("starts recording loop B")
  expect screen_after(0, "{down}r").contains("starts recording loop A")
}

test "she can't pick up an instrument that the song doesn't have" {
  expect screen_after(0, "d") == screen_after(0, "")
}

test "a narrow screen scrolls to keep the current bar in view" {
  expect rows(screen_after(11, "{end}{left}", size: (30, 24))).has("Bar ‹17 18 19 20 21 22")
}
