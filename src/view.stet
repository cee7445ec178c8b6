// The whole screen, which is either the set list or a song.
import extra/term_ui as ui
import extra/tui { Run }
import ./attempt { is_same_or_better }
import ./dialogs
import ./game { Game }
import ./look
import ./progress { Saves }
import ./save_trouble { SaveTrouble }
import ./set_list_screen
import ./song_screen

pub fn show(edit game: Game) {
  // Whatever is pressed, the songs that the player isn't on keep their plans.
  claim game.attempts.size == (old game.attempts).size
  claim every index in 0..game.attempts.size {
    index == old game.chosen
      or index == game.chosen
      or identical(game.attempts[index], (old game.attempts)[index])
  }

  // A plan is cleared only by a plain y, in answer to the question that c asks.
  claim before Game.clear_plan {
    last ui.is_pressed(key, mods) returned true and key == :char('y') and mods is :plain
  }

  claim before Game.clear_plan {
    old game.dialog == :clear or ui.is_pressed(:char('c')) returned true
  }

  // It's replaced by its best only by a plain y, in answer to the question that w asks.
  claim before Game.bring_back_best {
    last ui.is_pressed(key, mods) returned true and key == :char('y') and mods is :plain
  }

  claim before Game.bring_back_best {
    old game.dialog == :bring_back or ui.is_pressed(:char('w')) returned true
  }

  // Otherwise only its current bar changes, and never during a run.
  claim if Game.clear_plan never called and Game.bring_back_best never called {
    every index, attempt in game.attempts {
      earlier = (old game.attempts)[index]
      attempt.differs_only_at(attempt.bar, earlier)
        and if earlier.is_running { attempt.plan == earlier.plan }
    }
  }

  // Any other key, such as an arrow, Enter or Esc, leaves every plan and its edits as they were.
  claim if Game.clear_plan never called
      and Game.bring_back_best never called
      and song_screen.no_planning_key_was_pressed() {
    every index, attempt in game.attempts { attempt.has_same_work((old game.attempts)[index]) }
  }

  // A best is never lost, and only one with fewer presses takes its place.
  claim every index, attempt in game.attempts {
    is_same_or_better(attempt.best, (old game.attempts)[index].best)
  }

  // Unless it says "Not saved", every plan and best has just been saved, or already was.
  claim if game.save_trouble is none {
    (last Saves.save(latest) returned :saved and latest == game.progress())
      or (Saves.save never called
        and old game.save_trouble is none
        and game.progress() == (old game).progress())
  }

  // Quitting takes a plain y in answer to the question that q asks, unless every plan and best
  // has just been saved. An earlier save won't do, since anything may have happened to its file.
  claim before ui.quit {
    (last ui.is_pressed(key, mods) returned true
        and key == :char('y')
        and mods is :plain
        and (old game.dialog == :quit or ui.is_pressed(:char('q')) returned true))
      or (last Saves.save(latest) returned :saved and latest == (old game).progress())
  }

  ui.with_size((columns, rows) => {
    earlier = game.progress()
    ui.column(height: :fill, style: look.backdrop, () => {
      if game.is_song_open { song_screen.show(edit game) } else { set_list_screen.show(edit game) }
      if ui.is_pressed(:char('?')) { game.dialog = :rules }
      if game.dialog is some(dialog) { dialogs.show(edit game, dialog) }
    })

    // Nothing is painted until this returns, so a change is saved before it's seen.
    if game.progress() != earlier { game.save() }

    // These come last, so that they cover a box too.
    notices(game.save_trouble, columns, rows)
  })
}

const needed_columns = 80
const needed_rows = 24

fn notices(trouble: SaveTrouble?, columns: Size, rows: Size) {
  var lines = List<Run>()
  if columns < needed_columns or rows < needed_rows {
    text = "Too small: needs {needed_columns} by {needed_rows}".pad_end(columns)
    lines.push(Run { text, style: look.block(look.backdrop.color) })
  }

  if trouble is some(why) {
    lines.push(Run { text: "Not saved: {why.message()}", style: look.block(look.red) })
  }

  top = lines.first() else return
  width = min(top.text.char_count(), columns)

  // They're on a canvas, since a label that didn't fit would lose a letter to an ellipsis.
  ui.overlay(:top_right, width: :fixed(width), height: :fixed(lines.size), () => {
    ui.canvas(
      (edit frame) => for row, line in lines {
        frame.put(0, row, line.text.pad_end(width), line.style)
      }
    )
  })
}
