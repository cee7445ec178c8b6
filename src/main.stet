// looper [--save FILE]
//
// Runs One Foot on the Looper on the terminal until the player quits.
must only panic explicitly

import cli
import io
import screen_io { ScreenIo }
import settings
import system
import tasks
import terminal
import extra/term_ui as ui
import server/mailbox
import ./game { Game }
import ./key_timing
import ./look
import ./progress { Progress, Saves }
import ./save_file { SaveFile }
import ./view

// The claims of view.show say when the game may quit, so nothing else gets to.
claim never uses ui.quit except [view.show]

// It makes no folders and removes nothing.
claim never uses files except [files.read, io.lock, io.update]

// One Foot on the Looper: a silent puzzle about covering for a whole band with a loop pedal.
data Options {
  save: cli.File?,  // keep plans and bests in FILE, and not in .looper-save in your home folder
}

Options is cli.Cli { save as "--save FILE" }

// How long the program has to finish after a signal such as SIGTERM.
const time_to_stop = 5s

// The game has no Alt keys, but has to read them as such, or each would act as Esc and then a key.
// key_timing.BacklogInput needs leaves_type_ahead.
const options = ui.Options { uses_alt: true, uses_mouse: false, leaves_type_ahead: true }

// Runs the view, beside the task that listens for its keys.
fn run_view(edit game: Game) -> ui.Ending {
  palette = look.TerminalPalette { support: ScreenIo.palette() }
  with key_timing.Backlog = key_timing.KeyQueue.new() {
    tasks.cancel_when(
      () => with ScreenIo = key_timing.BacklogInput {} {
        ui.run(edit game, options, (edit draft, edit provider) => {
          with ui.View = edit provider, look.Palette = palette { view.show(edit draft) }
        })
      },
      () => key_timing.listen(options.max_paste_bytes),
    )
  }
}

// Takes over the terminal, runs the view until it ends, and then puts the terminal back.
pub fn run_on_screen(edit game: Game) -> ui.Ending {
  (ending, received) = terminal.full_screen(time_to_stop, screen => with ScreenIo = screen.io() {
    run_view(edit game)
  })

  // If a signal stopped the program, it exits by that signal once main has returned.
  if received is some(signal) { Signals.exit_with_signal(signal) }
  ending
}

// term_ui runs the view in a task of its own, which can't hold the file's lock. So another task
// owns the file, and the view waits for its reply.
shared port SaveRequests = mailbox.Mailbox<Progress, Saves.save>

data ByMailbox {}

ByMailbox is Saves {
  fn save(self, latest: Progress) -> Saves.save {
    mailbox.call(SaveRequests, latest) catch _ { :canceled }
  }
}

fn play(edit game: Game, edit file: SaveFile) -> ui.Ending {
  with SaveRequests = mailbox.new(), Saves = ByMailbox {} {
    tasks.cancel_when_with(
      edit file,
      () => run_on_screen(edit game),
      lent => mailbox.serve(SaveRequests, latest => lent.save(latest)),
    )
  }
}

fn main() -> u8 {
  given = cli.read<Options>("looper") catch e { return cli.report(e) }
  var file = SaveFile.new(given.save?.path() else settings.path("HOME/.looper-save"))
  var game = file.load() catch e {
    return io.report(1, system.unquoted_line("looper: {e.file}: {e.trouble}"))
  }

  ending = play(edit game, edit file) catch e {
    return io.report(1, "looper: can't use the terminal: {e}")
  }

  match ending {
    :quit => 0
    :interrupted => 130  // as a shell reports Ctrl-C
  }
}
