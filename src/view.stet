// The whole screen, which is either the set list or a song.
import extra/term_ui as ui
import ./dialogs
import ./game { Game }
import ./look
import ./set_list_screen
import ./song_screen

pub fn show(edit game: Game) {
  ui.column(height: :fill, style: look.backdrop, () => {
    if game.is_song_open { open_song(edit game) } else { set_list_screen.show(edit game) }
    if ui.is_pressed(:char('?')) { game.dialog = :rules }
    if game.dialog is some(dialog) { dialogs.show(edit game, dialog) }
  })
}

fn open_song(edit game: Game) {
  song_screen.show(edit game.attempts[game.chosen])
  if ui.is_pressed(:enter) and game.attempts[game.chosen].performance().is_win() { game.move_on() }
  if ui.is_pressed(:char('h')) { game.dialog = :hint }
  if ui.is_pressed(:char('c')) { game.dialog = :clear }
  if ui.is_pressed(:escape) or ui.is_pressed(:char('q')) { game.is_song_open = false }
}
