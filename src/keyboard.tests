import sim

const pieces: List<Text> = [
  "\x1b", "\x1b", "\x1b", "[", "O", "P", "]", "1;", "3", "A", "~", "u", "2", "é", " ", "\r", "\x03",
  "\x7f", "\x1b[200~", "\x1b[201~", "\x1b[I",
]

fn is_key_or_paste(event: Event) -> Bool { event is :key(..) | :paste(_) }

test "keys that were typed with any pauses read the same with none" (_run: u16) {
  var timed = tui.InputParser.new(1000), hurried = tui.InputParser.new(1000)
  for _ in 0..200 {
    if Sim.below(3) == 0 { timed.flush() } else { timed.push(sim.one_of(pieces)) }
    while timed.next() is some(event) {
      if spell(event, timed.last_bytes()) is some(bytes) { hurried.push(bytes) }
      if is_key_or_paste(event) { expect hurried.next() == event }
      expect hurried.next() is none and not hurried.is_waiting()
    }
  }
}
