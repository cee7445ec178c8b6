// The songs, easiest first. Each is built around one idea, and has a winning plan in the tests.
import ./song { Song, score }

pub const songs: List<Song> = [
  Song {
    title: "Soundcheck",
    story: "The van is stuck at mile 40. Loop the guitar, and free your hands for the sax.",
    hint: "In bar 1 press r to record and 1 to play. In bar 2 press 2. In bar 3 press r again to close the loop, and s to pick up the sax.",
    par: 2,
    loop_count: 1,
    starts_holding: :guitar,
    bars: score([
      "g 12121212",
      "s ....1123",
    ]),
  },
  Song {
    title: "Bumper to Bumper",
    story: "Press r on a playing loop to add a layer, and again to close that layer.",
    hint: "Loop the drums, and layer the bass over both bars. Close the layer before the guitar solo, or the solo will come around too.",
    par: 4,
    loop_count: 1,
    starts_holding: :drums,
    bars: score([
      "d 121212121212",
      "b ....11111111",
      "g ........1231",
    ]),
  },
  Song {
    title: "Tunnel",
    story: "The keys drop out for two bars. Press m to mute a loop, which keeps turning.",
    hint: "The keys come back on riff 3, just where a three-bar loop has got to by then.",
    par: 4,
    loop_count: 1,
    starts_holding: :keys,
    bars: score([
      "k 123123..3123",
      "s ....1122..13",
    ]),
  },
  Song {
    title: "Exit Only",
    story: "The bass leaves and the drums go on. Press u to undo a loop's latest layer.",
    hint: "Give the bass a layer of its own. Your foot can undo it while your hands play.",
    par: 4,
    loop_count: 1,
    starts_holding: :drums,
    bars: score([
      "d 12121212121212",
      "b ...121212.....",
      "g .......1122312",
    ]),
  },
  Song {
    title: "Low Clearance",
    story: "One bar of drums would do for the drums. The bass has other ideas.",
    hint: "A layer can't be longer than its loop, so record as many bars of drums as the bass needs. Leave out the opening fill.",
    par: 5,
    loop_count: 1,
    starts_holding: :drums,
    bars: score([
      "d 31111111111111..",
      "b .....123123123..",
      "k ..........112233",
    ]),
  },
  Song {
    title: "Two Lanes",
    story: "Someone has lent you a second loop. Choose between them with ↑ and ↓.",
    hint: "The drums repeat every two bars and the bass every three, so give each its own loop.",
    par: 4,
    loop_count: 2,
    starts_holding: :drums,
    bars: score([
      "d 1212121212121212",
      "b ...1231231231231",
      "k .......1.2.11332",
    ]),
  },
  Song {
    title: "Carpool",
    story: "They want their loop back. Now bass and keys must leave on one stomp.",
    hint: "A layer stays open until you close it, even while you change instruments.",
    par: 5,
    loop_count: 1,
    starts_holding: :drums,
    bars: score([
      "d 121212121212121212",
      "b ...12121212121....",
      "k ......11111111....",
      "s .........123.32231",
    ]),
  },
  Song {
    title: "Rear-View Mirror",
    story: "The opening hook returns at the end, when your hands are full.",
    hint: "A muted loop still records. Mute it before you close it, and nobody hears it until you want them to.",
    par: 6,
    loop_count: 2,
    starts_holding: :sax,
    bars: score(["d ...111111111111111", "g .....1231.21321132", "s 12..........121212"]),
  },
  Song {
    title: "Slip Road",
    story: "Bass and guitar leave together again, but that guitar squeal can't repeat.",
    hint: "The squeal forces bass and guitar onto separate layers. Nobody notices a layer go in a bar where it's silent.",
    par: 8,
    loop_count: 1,
    starts_holding: :drums,
    bars: score([
      "d 121212121212121212",
      "b ...12121212121....",
      "g ......3.1.1.1.....",
      "k ..........11221233",
    ]),
  },
  Song {
    title: "Detour",
    story: "Three parts want looping, at three lengths, and you have two loops.",
    hint: "Undoing a loop's only layer frees it for a new length. A loop needn't start on riff 1.",
    par: 7,
    loop_count: 2,
    starts_holding: :drums,
    bars: score([
      "d 11111111111111111111",
      "b ..12121212..........",
      "g ..........1231231231",
      "s .....123.......11223",
    ]),
  },
  Song {
    title: "Dead Stop",
    story: "Two loops stop on the same beat, and start on the same beat. With one foot.",
    hint: "Mute one loop a bar early, and play its part yourself. Come back in the same way.",
    par: 8,
    loop_count: 2,
    starts_holding: :drums,
    bars: score(["d 121212121212..121212", "b ...123123123..312312", "g .......123......1123"]),
  },
  Song {
    title: "Headlights",
    story: "The van is pulling in. One last song, with everything you know.",
    hint: "The keys need your foot in bar 7, so start the drum loop a bar late. At the end, cover for one loop by hand.",
    par: 11,
    loop_count: 2,
    starts_holding: :keys,
    bars: score([
      "d ....1212121212121212..",
      "b ........12121212......",
      "k 123123......12312312..",
      "s ...........1122331...3",
    ]),
  },
]
