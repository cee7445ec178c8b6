// What each key does on each screen. The game is compared with a plain model of README.md's table,
// which has to stay apart from the game's code.
import sim
import extra/tui { Key, Mods }
import ./attempt { Attempt }
import ./game { Dialog, Game }
import ./looper { Switch }
import ./music { Instrument }
import ./progress { Saves }
import ./set_list { songs }
import ./stage { Hands, Move, Press }
import ./testing/attempts { random_attempt, won_attempt }
import ./testing/every_screen { Screen }
import ./testing/fake_saves { FakeSaves }
import ./testing/model
import ./testing/player { Player }

with Saves = FakeSaves {}

// How a song stood just before an edit.
data Snapshot { plan: List<Move>, bar: Int, loop_index: Int }

data Sheet {
  plan: List<Move>,
  past: List<Snapshot>,
  best: List<Move>?,
  bar: Int,
  loop_index: Int,
  is_running: Bool,
}

data State {
  sheets: List<Sheet>,
  chosen: Int,
  is_song_open: Bool,
  dialog: Dialog?,
  is_saved: Bool,
  save_tries: Int,
}

fn past_of(attempt: Attempt) -> List<Snapshot> {
  var plan = copy attempt.plan, past = List<Snapshot>()
  for made in reverse attempt.edits {
    plan[made.bar] = made.replaced
    past.push(Snapshot { plan, bar: made.bar, loop_index: made.loop_index })
  }

  past.reverse()
  past
}

fn state_of(game: Game) -> State {
  sheets = game.attempts.map(each => {
    Sheet {
      plan: each.plan,
      past: past_of(each),
      best: each.best,
      bar: each.bar,
      loop_index: each.loop_index,
      is_running: each.is_running,
    }
  })

  State {
    sheets,
    chosen: game.chosen,
    is_song_open: game.is_song_open,
    dialog: game.dialog,
    is_saved: game.save_trouble is none,
    save_tries: Saves.tries,
  }
}

fn State.departure(self, index: Int) -> Int? {
  played = model.play(songs[index].starts_holding, @sheets[index].plan)
  List.filled_by(played.size, bar => played[bar].sound != songs[index].bars[bar]).find(true)
}

fn State.quits_at(self, key: Key) -> Bool {
  if @dialog is some(dialog) { return dialog is :quit and key == :char('y') }
  key == :char('q') and not @is_song_open and Saves.trouble is none
}

fn State.work(self) -> List<(List<Move>, List<Move>?)> {
  @sheets.map(sheet => (sheet.plan, sheet.best))
}

fn State.try_to_save(edit self) {
  (@is_saved, @save_tries) = (Saves.trouble is none, @save_tries + 1)
}

fn State.press(edit self, key: Key) {
  if @sheets[@chosen].is_running {
    @sheets[@chosen].is_running = false
  } else if @dialog == :clear and key == :char('y') {
    @replace_plan(@sheets[@chosen].plan.map(_ => Move {}))
  } else if @dialog == :bring_back and key == :char('y') {
    @replace_plan(@sheets[@chosen].best else panic("it asked about a best that isn't there"))
  } else if @dialog == :quit {
    if key is :escape | :enter | :char('n') { @dialog = none }
  } else if @dialog is not none {
    if key is :escape | :enter | :char('q' | 'n' | 'h' | '?') { @dialog = none }
  } else if key == :char('?') {
    @dialog = :rules
  } else if @is_song_open {
    @press_in_song(key)
  } else {
    match key {
      :up => @chosen = max(@chosen - 1, 0)
      :down => @chosen = min(@chosen + 1, songs.size - 1)
      :home => @chosen = 0
      :end => @chosen = songs.size - 1
      :enter => @is_song_open = true
      :char('q') => {
        @try_to_save()
        @dialog = :quit
      }
      else => {}
    }
  }
}

fn State.replace_plan(edit self, take plan: List<Move>) {
  @sheets[@chosen] = Sheet { ..@sheets[@chosen], plan, past: [], bar: 0, loop_index: 0 }
  @dialog = none
}

fn idle_feet(plan: [Move]) -> Int { plan.count(move => move.foot is none) }

fn State.note_best(edit self) {
  if @departure(@chosen) is not none { return }
  edit sheet = @sheets[@chosen]
  if idle_feet(sheet.plan) > (sheet.best.map(best => idle_feet(best)) else -1) {
    sheet.best = sheet.plan
  }
}

fn State.press_in_song(edit self, key: Key) {
  match key {
    :char('h') => @dialog = :hint
    :char('c') => @dialog = :clear
    :char('w') => if @sheets[@chosen].best is not none { @dialog = :bring_back }
    :escape | :char('q') => @is_song_open = false
    :enter => if @departure(@chosen) is none {
      in_turn = List.filled_by(songs.size, ahead => (@chosen + ahead) % songs.size)
      next = in_turn.first_where(index => @sheets[index].best is none)
      (@chosen, @is_song_open) = (next else @chosen, next is not none)
    }
    :char('z') => @sheets[@chosen].go_back()
    else => {
      @sheets[@chosen].press(key, @chosen, @departure(@chosen))
      @note_best()
    }
  }
}

fn Sheet.press(edit self, key: Key, song_index: Int, departure: Int?) {
  song = songs[song_index]
  earlier = Snapshot { plan: @plan, bar: @bar, loop_index: @loop_index }
  match key {
    :left => @bar = max(@bar - 1, 0)
    :right => @bar = min(@bar + 1, @plan.size - 1)
    :home => @bar = 0
    :end => @bar = @plan.size - 1
    :up | :down => @loop_index = song.loop_count - 1 - @loop_index
    :char('f') => @bar = departure else @bar
    :char(' ') => (@bar, @is_running) = (0, true)
    :char('x') | :backspace | :delete => @plan[@bar] = Move {}
    :char('r') => @stomp(:record)
    :char('m') => @stomp(:mute)
    :char('u') => @stomp(:undo)
    :char('1') => @use_hands(:play(1))
    :char('2') => @use_hands(:play(2))
    :char('3') => @use_hands(:play(3))
    :char(letter) => for instrument in Instrument.all {
      is_in_song = song.bars.any(sound => sound.any(part => part.instrument == instrument))
      if is_in_song and instrument.name.starts_with("{letter}") { @use_hands(:pick_up(instrument)) }
    }
    else => {}
  }

  if @plan != earlier.plan { @past.push(earlier) }
}

fn Sheet.go_back(edit self) {
  earlier = @past.pop() else return
  (@plan, @bar, @loop_index) = (earlier.plan, earlier.bar, earlier.loop_index)
}

fn Sheet.stomp(edit self, switch: Switch) {
  press = Press { loop_index: @loop_index, switch }
  @plan[@bar].foot = if @plan[@bar].foot == press { none } else { press }
}

fn Sheet.use_hands(edit self, hands: Hands) {
  @plan[@bar].hands = if @plan[@bar].hands == hands { :rest } else { hands }
}

fn State.wait_a_bar(edit self) {
  last = @departure(@chosen) else (@sheets[@chosen].plan.size - 1)
  edit sheet = @sheets[@chosen]
  if sheet.is_running {
    sheet.bar = min(sheet.bar + 1, last)
    sheet.is_running = sheet.bar != last
  }
}

// A few of these do nothing anywhere.
fn all_keys() -> List<Key> {
  named: List<Key> = [
    :left,
    :right,
    :up,
    :down,
    :home,
    :end,
    :enter,
    :escape,
    :backspace,
    :delete,
    :tab,
  ]
  named + "123dbgksrmuxzf hcw?qyn04aR".char_list().map(symbol => Key.char(symbol))
}

// Most songs start out won, or else random keys would never see what follows a win.
fn random_game() -> Game {
  var game = Game.new()
  for index in 0..songs.size { game.attempts[index] = won_attempt(index) }
  for _ in 0..Sim.below(6) {
    index = Sim.below(songs.size)
    game.attempts[index] = random_attempt(index)
  }

  game.chosen = Sim.below(songs.size)
  game
}

type Step = press(Key) | wait_a_bar | break_disk | mend_disk

fn check_keys(take game: Game, steps: [Step]) {
  size = each((80, 24), (79, 20))  // The second is too small, which makes no difference to keys.
  var state = state_of(game), player = Player.new(size, game)
  var shown = player.look()
  for step in steps {
    earlier = state.work()
    match step {
      :press(key) => {
        player.session.send_event(:key(key, :plain))
        if state.quits_at(key) {
          _ = player.look()
          expect player.session.has_quit()
          return
        }

        state.press(key)
      }
      :wait_a_bar => {
        player.session.advance(600ms)
        state.wait_a_bar()
      }
      :break_disk => Saves.trouble = :disk(:other)
      :mend_disk => Saves.trouble = none
    }

    if state.work() != earlier { state.try_to_save() }
    shown = player.look()
    expect state_of(player.game) == state and not player.session.has_quit()
    if state.is_saved and Saves.kept is some(kept) {
      expect kept.songs.map(song => (song.plan, song.best)) == state.work()
    }
  }

  // The screen shows the game as it stands, and keeps nothing of how it got there, but for how far
  // a set list that doesn't fit has scrolled.
  if size.1 < 24 and not state.is_song_open { return }
  var fresh = Player.new(size, player.game)
  expect shown == fresh.look()
}

// The last song is chosen. It's won, and left on a bar that has a move for her hands and her foot.
fn game_in_progress() -> Game {
  var game = Game.new()
  (game.attempts[11], game.chosen) = (won_attempt(11), 11)
  game.attempts[11].step_to(5)
  game
}

// Leads from there to each screen, both with the song won and with a bar erased and not saved.
fn each_opening() -> Text { "{each("", "\rxq")}{each(Screen.all).keys}" }

test "each key does what the model says, on each screen" {
  set_time_limit(120s)
  typed = each_opening()
    .char_list()
    .map(symbol => Step.press(if symbol == '\r' { :enter } else { :char(symbol) }))
  last: List<Step> = [each(:break_disk, :mend_disk), :press(each(all_keys())), :wait_a_bar]
  check_keys(game_in_progress(), [Step.break_disk] + typed + last)
}

test "a key with modifiers does nothing, but for stopping a run if Ctrl isn't among them" {
  set_time_limit(120s)
  Saves.trouble = :disk(:other)
  var player = Player.new(game: game_in_progress())
  _ = player.press(each_opening())
  opened = copy player.game

  mods = each(Mods.all.filter(held => held is not :plain))
  var expected = state_of(opened)
  if not mods.has_ctrl { expected.sheets[expected.chosen].is_running = false }

  for key in all_keys() {
    if key == :char('c') and mods is :ctrl { continue }  // That quits, and has its own tests.
    player.game = opened
    _ = player.look()
    player.session.send_event(:key(key, mods))
    _ = player.look()
    expect state_of(player.game) == expected and not player.session.has_quit()
  }
}

test "random keys do what the model says" (_run: u16) {
  set_time_limit(120s)
  steps = List.filled_by(68, _ => match Sim.below(9) {
    0 => Step.wait_a_bar
    1 => :press(:enter)
    2 => sim.one_of([Step.break_disk, :mend_disk])
    else => :press(sim.one_of(all_keys()))
  })

  check_keys(random_game(), [Step.break_disk] + steps)
}
