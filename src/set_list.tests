import ./performance { perform }
import ./solutions { solutions }

test "every song can be won" {
  expect solutions().size == songs.size
  index = each(0..songs.size)
  expect perform(songs[index], solutions()[index]).is_win()
}

test "no song can be won without the pedal, since each has two parts at once" {
  expect songs.all(song => song.bars.any(sound => sound.size > 1))
}
