// The arrangement that she has to produce, and what she has to do it with.
import ./music { Instrument, Part, Riff, Sound }

pub type LoopCount = Size where 1 <= it <= 2

pub data Song {
  title: Text,
  story: Text,
  hint: Text,
  par: Size,  // the fewest presses that win
  loop_count: LoopCount,
  starts_holding: Instrument,
  bars: List<Sound>,
} where bars.size > 0

// Returns the instruments that the song uses, in a score's usual order.
pub fn Song.instruments(self) -> List<Instrument> {
  Instrument.all.filter(instrument => {
    @bars.any(sound => sound.any(part => part.instrument == instrument))
  })
}

// Reads a score, which has a line for each instrument, such as "d 12.1". That's the instrument's
// letter, a space, and then a riff or a dot for each bar. Scores are constants, so a mistake in one
// stops the build.
pub fn score(lines: [Str]) -> List<Sound> {
  if lines.is_empty() or lines[0].size < 2 { panic("a score has no bars") }
  var bars = List.filled(lines[0].size - 2, Sound())
  for line in lines {
    if line.size != bars.size + 2 { panic("a score's lines differ in length") }
    instrument = Instrument.all.first_where(each => each.letter == Char(line[0]))
      else panic("no instrument has that letter")

    for bar, symbol in line.bytes[2..] {
      if symbol == '.' { continue }
      riff = Riff.of(Int(symbol) - Int('0')) else panic("that isn't a riff")
      bars[bar].add(Part { instrument, riff })
    }
  }

  bars
}

expect score(["d 1.2", "s ..3"]).map(sound => "{sound.map(part => "{part}").join(", ")}")
  == ["Drums 1", "", "Drums 2, Sax 3"]
