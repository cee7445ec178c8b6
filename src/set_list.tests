import ./performance { perform }
import ./solutions { solutions }

test "every song can be won" {
  expect solutions().size == songs.size
  index = each(0..songs.size)
  expect perform(songs[index], solutions()[index]).is_win()
}

test "no song can be won without the pedal, since each has two parts at once" {
  expect songs.all(song => song.bars.any(sound => sound.size > 1))
}

test "she walks on holding the instrument that opens the song" {
  song = songs[each(0..songs.size)]
  expect song.bars[0].map(part => part.instrument) == [song.starts_holding]
}
