import ./music { Instrument, Part, Sound }
import ./song { score }
import ./testing/model
import ./testing/notation { plan_of }

fn song_of(bars: List<Sound>) -> Song {
  Song { title: "", story: "", hint: "", par: 0, loop_count: 2, starts_holding: :guitar, bars }
}

fn departure(lines: [Str]) -> Size? {
  perform(song_of(score(["g 121212", "s ....13"])), plan_of(lines)).departure
}

test "different plans win the same song" {
  expect departure(["12s.13", "r.r..."]) is none
  expect departure(["121s13", "......", ".r.r.."]) is none
  expect departure(["121s13", "r.r...", ".m.r.u"]) is none
}

test "the first bar that departs is marked, whatever is wrong with it" {
  expect departure(["......"]) == 0            // a part is missing
  expect departure(["11s.13", "r.r..."]) == 1  // the wrong riff
  expect departure(["12s113", "r.r..."]) == 3  // a part too many
  expect departure(["121s13", "r..r.."]) == 3  // a loop of the wrong length
  expect departure(["12s.1.", "r.r..."]) == 5  // only the last bar
}

test "a plan wins the song that the model hears, and no other" (choice: u8, stray: Part) {
  plan = List.filled_by(24, _ => model.random_move(Instrument.all, loop_count: 2))
  var bars = model.play(:guitar, plan).map(bar => bar.sound)
  expect perform(song_of(bars), plan).is_win()

  changed = choice % bars.size
  if not bars[changed].swap_remove(stray) { bars[changed].add(stray) }
  expect perform(song_of(bars), plan).departure == changed
}
