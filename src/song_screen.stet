// The screen on which one song is planned, and its keys. Only ?, which works on every screen, is in
// view.stet.
import extra/term_ui as ui
import extra/tui { Event, Key, Run, Style }
import ./attempt { Attempt, is_same_or_better }
import ./game { Game }
import ./key_timing
import ./look { ink }
import ./pedal_view
import ./performance { Performance }
import ./timeline
import ./words

pub spec fn no_planning_key_was_pressed() -> Bool {
  every ui.is_pressed(key) returned is_down { not (is_down and is_planning_key(key)) }
}

spec fn is_planning_key(key: Key) -> Bool {
  key is :char('1' | '2' | '3' | 'd' | 'b' | 'g' | 'k' | 's' | 'r' | 'm' | 'u' | 'x' | 'z')
    | :backspace
    | :delete
}

// Shows the chosen song.
pub fn show(edit game: Game) {
  claim game.differs_only_at(old game.chosen, old game)
  claim is_same_or_better(game.attempts[old game.chosen].best, old game.attempts[game.chosen].best)

  show_attempt(edit game.attempts[game.chosen])
  leaving_keys(edit game)
}

fn show_attempt(edit attempt: Attempt) {
  // A key changes only the bar that the player is looking at, and nothing during a run-through.
  claim attempt.differs_only_at(attempt.bar, old attempt)
  claim if old attempt.is_running { attempt.plan == old attempt.plan }
  claim is_same_or_better(attempt.best, old attempt.best)

  ui.with_size((columns, rows) => draw(attempt, columns, rows))
  if attempt.is_running { return run_through(edit attempt) }
  stepping_keys(edit attempt)
  planning_keys(edit attempt)
}

// The title and story, the verdict and narration, a pedal that shows three layers, and the keys.
const rows_around_timeline = 2 + 2 + 6 + 2
const gap_count = 3

fn draw(attempt: Attempt, columns: Size, rows: Size) {
  performance = attempt.performance()
  spare = rows - rows_around_timeline - timeline.height(attempt.song)
  gap = if spare >= gap_count { 1 } else { 0 }

  ui.column(height: :fill, gap: gap, () => {
    ui.column(padding: (1, 0), () => {
      heading(attempt)
      ui.label(attempt.song.story, style: ink(look.gray))
    })

    ui.column(() => timeline.show(attempt, performance, columns))
    ui.column(padding: (1, 0), () => {
      verdict(attempt, performance)
      ui.label(words.narration(attempt, performance.stages))
    })

    loops = performance.stages[attempt.bar].loops
    ui.with_size((_, rows_left) => pedal_view.show(loops, attempt.loop_index, rows_left))
  })

  key_help(attempt)
}

fn heading(attempt: Attempt) {
  title = Run { text: attempt.song.title, style: Style { bold: true } }
  ui.styled_text([title, Run { text: "  {words.tally(attempt)}" }], wraps: false)
}

fn verdict(attempt: Attempt, performance: Performance) {
  proved require performance.fits(attempt.song)

  if performance.departure is some(bar) {
    fault = words.departure(bar, attempt.song.bars[bar], performance.stages[bar].sound())
    ui.text("✗ {fault}", style: ink(look.red))
  } else {
    ui.label(
      " ★ That's the song! The crowd never missed the band. Press Enter to go on. ",
      style: look.block(look.green),
      width: :fit,
    )
  }
}

// At their longest, both rows only just fit in 80 columns.
fn key_help(attempt: Attempt) {
  letters = attempt.song.instruments().map(instrument => "{instrument.letter}").join(" ")
  var planning: List<(Text, Text)> = [
    ("1 2 3", "play"),
    (letters, "pick up"),
    ("r", "record"),
    ("m", "mute"),
    ("u", "undo"),
  ]
  if attempt.song.loop_count > 1 { planning.push(("↑↓", "loop")) }
  if attempt.is_covered() { planning.push(("w", "best")) }
  planning.push(("h", "hint"))
  look.key_row(planning)
  look.key_row([
    ("←→", "step"),
    ("Space", if attempt.is_running { "stop" } else { "run" }),
    ("f", "to ✗"),
    ("x", "erase"),
    ("z", "take back"),
    ("c", "clear"),
    ("?", "rules"),
    ("Esc", "back"),
  ])
}

const bar_time = 600ms

// A run has one timer, which term_ui knows by this name. The first call starts it, and so sets the
// time to the first beat. A later call's period applies only from that beat on.
fn is_beat_due(period: Duration) -> Bool { ui.every("bar", period) }

// Any key or paste stops a run, unless Ctrl is held. So Ctrl-C still quits.
fn stops_run(event: Event) -> Bool {
  if event is :key(_, mods) { not mods.has_ctrl } else { event is :paste(_) }
}

// A run counts from when Space was pressed, even if that key then had to wait for a save. So it
// first catches up, to now or to the waiting key that stops it.
fn start_run(edit attempt: Attempt) {
  claim attempt.has_same_work(old attempt)

  attempt.start_run()
  var until_beat = bar_time - key_timing.time_since_key(until: stops_run)
  while until_beat <= 0s and attempt.is_running {
    attempt.advance_run()
    until_beat += bar_time
  }

  // This only starts the timer, for what's left of the bar. `run_through` gets its beats.
  if attempt.is_running { _ = is_beat_due(until_beat) }
}

fn run_through(edit attempt: Attempt) {
  if is_beat_due(bar_time) { attempt.advance_run() }

  // A key only stops the run, since the bar that it was meant for may have just gone by.
  ui.intercept_keys(event => {
    if not stops_run(event) { return false }
    attempt.stop_run()
    true
  })
}

fn stepping_keys(edit attempt: Attempt) {
  claim attempt.plan == old attempt.plan and attempt.best == old attempt.best

  if ui.is_pressed(:char(' ')) { start_run(edit attempt) }
  if ui.is_pressed(:left) { attempt.step_to(attempt.bar - 1) }
  if ui.is_pressed(:right) { attempt.step_to(attempt.bar + 1) }
  if ui.is_pressed(:home) { attempt.step_to(0) }
  if ui.is_pressed(:end) { attempt.step_to(attempt.plan.size - 1) }
  if ui.is_pressed(:char('f')) and attempt.performance().departure is some(bar) {
    attempt.step_to(bar)
  }

  // There are two loops at most, so the next is also the previous.
  if ui.is_pressed(:up) or ui.is_pressed(:down) { attempt.choose_next_loop() }
}

fn planning_keys(edit attempt: Attempt) {
  if ui.is_pressed(:char('z')) { attempt.take_back() } else { editing_keys(edit attempt) }
}

fn editing_keys(edit attempt: Attempt) {
  claim attempt.bar == old attempt.bar and attempt.differs_only_at(attempt.bar, old attempt)
  claim is_same_or_better(attempt.best, old attempt.best)

  for index, digit in ['1', '2', '3'] {
    if ui.is_pressed(:char(digit)) { attempt.toggle_hands(:play(index + 1)) }
  }

  for instrument in attempt.song.instruments() {
    if ui.is_pressed(:char(instrument.letter)) { attempt.toggle_hands(:pick_up(instrument)) }
  }

  if ui.is_pressed(:char('r')) { attempt.toggle_switch(:record) }
  if ui.is_pressed(:char('m')) { attempt.toggle_switch(:mute) }
  if ui.is_pressed(:char('u')) { attempt.toggle_switch(:undo) }
  if ui.is_pressed(:char('x')) or ui.is_pressed(:backspace) or ui.is_pressed(:delete) {
    attempt.erase_bar()
  }
}

// These lead to another song, a box or the set list.
fn leaving_keys(edit game: Game) {
  if ui.is_pressed(:enter) and game.attempts[game.chosen].performance().is_win() { game.move_on() }
  if ui.is_pressed(:char('h')) { game.dialog = :hint }
  if ui.is_pressed(:char('c')) { game.dialog = :clear }
  if game.attempts[game.chosen].is_covered() and ui.is_pressed(:char('w')) {
    game.dialog = :bring_back
  }

  if ui.is_pressed(:escape) or ui.is_pressed(:char('q')) { game.is_song_open = false }
}
