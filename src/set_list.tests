import ./looper { Switch }
import ./performance { perform }
import ./stage { Hands, Move, Press, Stage, presses }
import ./testing/solutions { solutions }

test "every song can be won" {
  expect solutions().size == songs.size
  index = each(0..songs.size)
  expect perform(songs[index], solutions()[index]).is_win()
}

test "no song can be won without the pedal, since each has two parts at once" {
  expect songs.all(song => song.bars.any(sound => sound.size > 1))
}

test "she walks on holding the instrument that opens the song" {
  song = songs[each(0..songs.size)]
  expect song.bars[0].map(part => part.instrument) == [song.starts_holding]
}

expect songs.map(song => song.par) == [2, 4, 4, 4, 5, 4, 5, 6, 8, 7, 8, 11]

fn every_move(song: Song) -> List<Move> {
  var all_hands: List<Hands> = [:rest, :play(1), :play(2), :play(3)], feet: List<Press?> = [none]
  for instrument in song.instruments() { all_hands.push(:pick_up(instrument)) }
  for loop_index in 0..song.loop_count {
    for switch in Switch.all { feet.push(Press { loop_index, switch }) }
  }

  all_hands.flat_map(hands => feet.map(foot => Move { hands, foot }))
}

// Tries every plan of at most `limit` presses, a bar at a time. It keeps each stage that has
// sounded right so far, with the fewest presses that lead to it.
fn fewest_presses(song: Song, limit: Int) -> Int? {
  moves = every_move(song)
  var reached = Map<Stage, Int>()
  reached[Stage.new(song.starts_holding, song.loop_count)] = 0
  for wanted in song.bars {
    for earlier, so_far in replace(edit reached, Map()) {
      for move in moves {
        (next, count) = (earlier.after(move), so_far + presses([move]))
        if count > limit or next.sound() != wanted { continue }
        edit fewest = reached.get_or_insert(next, count)
        fewest = min(fewest, count)
      }
    }
  }

  reached.values().min()
}

test "each song can be won at par, and no plan wins with fewer presses" {
  set_time_limit(120s)
  song = songs[each(0..songs.size)]
  expect fewest_presses(song, song.par) == song.par
}
