// Plans as text, for tests.
import ../looper { Switch }
import ../music { Instrument }
import ../stage { Hands, Move, Press }

// Each line has a character for each bar, which is a dot for nothing. The first is for her hands:
// a riff to play, or the letter of an instrument to pick up. Then each loop has a line of r, m or
// u.
pub fn plan_of(lines: [Str]) -> List<Move> {
  var plan = lines[0].char_list().map(symbol => Move { hands: hands_of(symbol) })
  for loop_index, presses in lines[1..] {
    expect presses.size == plan.size
    for bar, symbol in presses.char_list() {
      switch = switch_of(symbol) else continue
      expect plan[bar].foot is none
      plan[bar].foot = Press { loop_index, switch }
    }
  }

  plan
}

fn hands_of(symbol: Char) -> Hands {
  if symbol == '.' { return :rest }
  if symbol.to_digit(10) is some(riff) { return :play(riff) }
  :pick_up(
    Instrument.all.first_where(each => each.letter == symbol) else panic("no such instrument")
  )
}

fn switch_of(symbol: Char) -> Switch? {
  match symbol {
    '.' => none
    'r' => :record
    'm' => :mute
    'u' => :undo
    else => panic("no such switch")
  }
}
