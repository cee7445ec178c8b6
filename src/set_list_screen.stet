// The opening screen, on which a song is chosen.
import extra/term_ui as ui
import extra/tui { Run, Style }
import ./attempt { Attempt }
import ./game { Game }
import ./look { ink }
import ./music { Instrument }
import ./stage { presses }

pub fn show(edit game: Game) {
  claim identical(game.attempts, old game.attempts)

  ui.column(height: :fill, gap: 1, padding: (2, 1), () => {
    banner()
    ui.text(
      if game.covered_count() == game.attempts.size {
        "The band bursts in as the last chord fades. You covered the whole set, and the crowd wants to know who these other people are."
      } else {
        "The rest of the band is stuck on the highway. You have their instruments, a loop pedal and one free foot. Cover the set."
      }
    )
    ui.column(() => {
      highway(game.covered_count(), game.attempts.size)
      ui.label("best/par".pad_start(row_width), style: ink(look.gray))
      game.chosen = ui.list("songs", game.attempts.size, game.chosen, index => {
        song_row(index, game.attempts[index], index == game.chosen)
      })
    })
  })

  look.key_row([("↑↓", "choose"), ("Enter", "take the stage"), ("?", "how to play"), ("q", "quit")])
  if ui.is_pressed(:enter) { game.is_song_open = true }
  if ui.is_pressed(:char('q')) {
    game.save()  // Something may have happened to the file since the last change.
    if game.save_trouble is none { ui.quit() } else { game.dialog = :quit }
  }
}

fn banner() {
  var runs = List<Run>()
  for index, word in ["ONE", "FOOT", "ON", "THE", "LOOPER"] {
    runs.push(Run {
      text: "  {word}  ",
      style: look.block(look.instrument_color(Instrument.all[index])),
    })
  }

  ui.styled_text(runs, wraps: false)
}

// The van gets nearer with each song that's covered.
fn highway(covered: Size, total: Size) {
  require covered <= total

  stretch = "─ ─ "
  ui.styled_text(
    [
      Run { text: stretch.repeat(covered), style: ink(look.gray) },
      Run { text: " VAN ", style: look.block(look.amber) },
      Run { text: " " + stretch.repeat(total - covered), style: ink(look.gray) },
      Run { text: "⚑  {covered} of {total} covered" },
    ],
    wraps: false,
  )
}

// This is what 80 columns leave, after the padding and the list's scroll bar.
const row_width = 75

fn song_row(index: Size, attempt: Attempt, is_chosen: Bool) {
  song = attempt.song
  best = attempt.best.map(plan => presses(plan))
  stars = if best is none { "   " } else if best == song.par { "★★ " } else { " ★ " }
  var runs: List<Run> = [
    Run { text: stars, style: ink(look.green) },
    Run { text: "{index + 1}".pad_start(2) + "  " + song.title.pad_end(20) },
    Run {
      text: "{song.bars.size} bars  ".pad_start(9)
        + song.loop_count.with_noun("loop", "loops").pad_end(10),
      style: ink(look.gray),
    },
  ]
  for instrument in song.instruments() {
    runs.push(Run { text: "{instrument.title} ", style: ink(look.instrument_color(instrument)) })
  }

  score = "{best.map(count => "{count}") else "-"}/{song.par}"
  used = runs.map(run => run.text).join("").char_count()
  runs.push(Run { text: score.pad_start(row_width - used) })

  // The list reverses the chosen row, which would turn several colors into a patchwork.
  if is_chosen {
    for edit run in runs { run.style = Style {} }
  }

  ui.styled_text(runs, wraps: false)
}
