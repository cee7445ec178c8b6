// looper
//
// Runs One Foot on the Looper on the terminal until the player quits.
must only panic explicitly

import cli
import io
import screen_io { ScreenIo }
import terminal
import extra/term_ui as ui
import ./game { Game }
import ./look
import ./view

// The claims of view.show say when the game may quit, so nothing else gets to.
claim never uses ui.quit except [view.show]

// One Foot on the Looper: a silent puzzle about covering for a whole band with a loop pedal.
data Options is cli.Cli {}

// How long the program has to finish after a signal such as SIGTERM.
const time_to_stop = 5s

// The game has no Alt keys, but has to read them as such, or each would act as Esc and then a key.
const options = ui.Options { uses_alt: true, uses_mouse: false }

// Takes over the terminal, runs the view until it ends, and then puts the terminal back.
fn run_on_screen(edit game: Game) -> ui.Ending {
  (ending, received) = terminal.full_screen(time_to_stop, screen => with ScreenIo = screen.io() {
    palette = look.TerminalPalette { support: ScreenIo.palette() }
    ui.run(edit game, options, (edit draft, edit provider) => {
      with ui.View = edit provider, look.Palette = palette { view.show(edit draft) }
    })
  })

  // If a signal stopped the program, it exits by that signal once main has returned.
  if received is some(signal) { Signals.exit_with_signal(signal) }
  ending
}

fn main() -> u8 {
  _ = cli.read<Options>("looper") catch e { return cli.report(e) }
  var game = Game.new()
  ending = run_on_screen(edit game) catch e {
    return io.report(1, "looper: can't use the terminal: {e}")
  }

  match ending {
    :quit => 0
    :interrupted => 130  // as a shell reports Ctrl-C
  }
}
