import ./progress { Saves }
import ./testing/attempts { attempt_at }
import ./testing/fake_saves { FakeSaves }
import ./testing/player { Player }
import ./testing/screen
import ./testing/solutions { solutions }
import ./testing/typing { page_down, page_up }

with Saves = FakeSaves {}

// Returns the screen's rows, with single spaces, when these songs are won. The others' plans are
// right until their last bar.
fn set_list_with(won: [Size]) -> List<Text> {
  var game = Game.new()
  for index, plan in solutions() {
    var planned = copy plan
    if not won.has(index) { planned[plan.size - 1].hands = :rest }
    game.attempts[index] = attempt_at(index, planned)
  }

  var player = Player.new(game: game)
  screen.plain_rows(player.look())
}

test "the set list describes each song, and stars just the ones that are won" {
  rows = set_list_with([1, 5])
  top = rows.find_where(row => row.contains("Soundcheck")) else panic("there's no list")
  expect rows[top - 1] == "best/par"
  expect rows[top..][..12] == [
    "1 Soundcheck 8 bars 1 loop Guitar Sax -/2",
    "★★ 2 Bumper to Bumper 12 bars 1 loop Drums Bass Guitar 4/4",
    "3 Tunnel 12 bars 1 loop Keys Sax -/4",
    "4 Exit Only 14 bars 1 loop Drums Bass Guitar -/4",
    "5 Low Clearance 16 bars 1 loop Drums Bass Keys -/5",
    "★★ 6 Two Lanes 16 bars 2 loops Drums Bass Keys 4/4",
    "7 Carpool 18 bars 1 loop Drums Bass Keys Sax -/5",
    "8 Rear-View Mirror 18 bars 2 loops Drums Guitar Sax -/6",
    "9 Slip Road 18 bars 1 loop Drums Bass Guitar Keys -/8",
    "10 Detour 20 bars 2 loops Drums Bass Guitar Sax -/7",
    "11 Dead Stop 20 bars 2 loops Drums Bass Guitar -/8",
    "12 Headlights 22 bars 2 loops Drums Bass Keys Sax -/11",
  ]
}

test "the van gets nearer with each win, and arrives only with the last" {
  count = each(0, 1, 11, 12)
  rows = set_list_with(List.filled_by(count, index => index))
  (behind, ahead) = ("─ ─ ".repeat(count), "─ ─ ".repeat(12 - count))
  expect rows.has("{behind}VAN {ahead}⚑ {count} of 12 covered")
  expect rows.any(row => row.contains("The band bursts in")) == (count == 12)
}

test "a song's instruments are listed in their own colors" {
  rows = screen.draw_game(Game.new(), (80, 24))
  row = rows[screen.find_row(rows, "     12  Headlights")]
  for instrument in [Instrument.drums, :bass, :keys, :sax] {
    colored = row.filter(column => column.style.color == look.instrument_color(instrument))
    expect screen.text_of(colored).trim() == instrument.title
  }
}

test "Page Down and Page Up turn the set list's page, and do nothing in a song" {
  var player = Player.new()
  opened = player.press("{page_down}\r")
  expect opened.starts_with(" Headlights")
  expect player.press(page_down) == opened and player.press(page_up) == opened
  expect player.press("q{page_up}\r").starts_with(" Soundcheck")
}
