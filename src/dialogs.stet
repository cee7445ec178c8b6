// The boxes that open over a screen: the rules, a hint, and the questions before plans are lost.
import extra/term_ui as ui
import extra/tui { Key, Style }
import ./game { Dialog, Game }
import ./look

const rules: List<(Text, Text)> = [
  (
    "Goal",
    "Make what's heard match the song's colored bars, in every bar. The number on a bar is the riff that's played in it.",
  ),
  (
    "Hands",
    "In each bar she plays one riff on the instrument that she's holding, or rests, or spends the bar picking up another.",
  ),
  ("Foot", "In each bar she can also press one switch, on the first beat."),
  (
    "Record",
    "Starts an empty loop. Press it again to close the loop, which then repeats at exactly that length. After that, one press opens a layer and the next closes it. All that she plays in between comes around again.",
  ),
  ("Mute", "Silences a loop, or brings it back. It keeps turning."),
  ("Undo", "Removes a loop's latest layer. With none left, it's empty."),
  ("Planning", "Step to any bar and press keys. The same key takes it back."),
  (
    "Slips",
    "Press z to take back your latest edit in this song, and return to its bar. Press it again for the edit before that.",
  ),
  (
    "Par",
    "The fewest switch presses that can win a song. Your win with the fewest is your best, and a best at par gets two stars.",
  ),
]

pub fn show(edit game: Game, dialog: Dialog) {
  // Only the two questions about a plan can touch one, and only the chosen song's.
  claim if dialog is not :clear | :bring_back { identical(game.attempts, old game.attempts) }
  claim game.chosen == old game.chosen and game.differs_only_at(game.chosen, old game)
  claim game.attempts[game.chosen].best == (old game.attempts)[game.chosen].best

  title = match dialog {
    :rules => "How to play"
    :hint => "Hint"
    :clear => "Start over?"
    :bring_back => "Bring back your best?"
    :quit => "Quit?"
  }

  ui.dialog(dialog.name, title, width: :fixed(if dialog is :rules { 76 } else { 56 }), () => {
    ui.column(gap: 1, padding: (1, 1), () => match dialog {
      :rules => {
        ui.column(() => for (topic, rule) in rules { show_rule(topic, rule) })
        look.key_row([("Esc", "close")])
      }
      :hint => {
        ui.text(game.attempts[game.chosen].song.hint)
        look.key_row([("Esc", "close")])
      }
      :clear => ask_to_clear(edit game)
      :bring_back => ask_to_bring_back(edit game)
      :quit => ask_to_quit()
    })

    for key in closing_keys(dialog) {
      if ui.is_pressed(key) { game.dialog = none }
    }
  })
}

// "Quit?" stays open at q, so that holding that key comes to rest there.
fn closing_keys(dialog: Dialog) -> List<Key> {
  keys: List<Key> = [:escape, :enter, :char('n')]
  if dialog is :quit { keys } else { keys + [:char('q'), :char('h'), :char('?')] }
}

fn show_rule(topic: Str, rule: Str) {
  ui.row(() => {
    ui.label(topic, style: Style { bold: true }, width: :fixed(10))
    ui.text(rule, width: :fill)
  })
}

fn ask_to_clear(edit game: Game) {
  ui.text("This erases every bar of your plan for this song.")
  look.key_row([("y", "erase it"), ("Esc", "keep it")])
  if ui.is_pressed(:char('y')) {
    game.clear_plan()
    game.dialog = none
  }
}

fn ask_to_bring_back(edit game: Game) {
  ui.text("This replaces your plan for this song.")
  look.key_row([("y", "replace it"), ("Esc", "keep it")])
  if ui.is_pressed(:char('y')) {
    game.bring_back_best()
    game.dialog = none
  }
}

fn ask_to_quit() {
  ui.text("Your latest changes will be lost.")
  look.key_row([("y", "quit"), ("Esc", "stay")])
  if ui.is_pressed(:char('y')) { ui.quit() }
}
