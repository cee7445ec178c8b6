// A winning plan for each song on the set list, in order.
import ../stage { Move }
import ./notation { plan_of }
import ./typing { down }

pub fn solutions() -> List<List<Move>> {
  [
    plan_of([
      "12.s1123",
      "r.r.....",
    ]),
    plan_of([
      "12b.11.g1231",
      "r.r.r.r.....",
    ]),
    plan_of([
      "123s1122..13",
      "r..r..m.m...",
    ]),
    plan_of([
      "12b121g1122312",
      "r.r.r....u....",
    ]),
    plan_of([
      "3111b1231k112233",
      ".r..r.r...r...m.",
    ]),
    plan_of([
      "12b123k1.2.11332",
      "r.r.............",
      "...r..r.........",
    ]),
    plan_of([
      "12b12k11s123.32231",
      "r.rr....r.....u...",
    ]),
    plan_of([
      "12d1g1231.21321132",
      "rmr.........m.....",
      "...rr.............",
    ]),
    plan_of([
      "12b12g3.1k11221233",
      "r.rr.r..r.r..uu...",
    ]),
    plan_of([
      "1b12s123.g1231s11223",
      "rr..................",
      "..r.r.....ur..r.....",
    ]),
    plan_of([
      "12b123g123b3..3g1123",
      "r.r.........m.m.....",
      "...r..r....m...m....",
    ]),
    plan_of([
      "123d121b12s1122331d2s3",
      "r..r..m.....m.......u.",
      ".....r.rr..r....u..m..",
    ]),
  ]
}

// Returns the keys that enter a song's winning plan, starting from the first bar and loop A.
pub fn winning_keys(song_index: Size) -> Text {
  var keys = "", loop_index = 0
  for move in solutions()[song_index] {
    if move.foot is some(foot) {
      if foot.loop_index != loop_index { keys.add(down) }
      loop_index = foot.loop_index
      keys.add(foot.switch.name[..1])
    }

    keys.add(match move.hands {
      :rest => ","
      :play(riff) => "{riff},"
      :pick_up(instrument) => "{instrument.letter},"
    })
  }

  keys
}
