// The whole screen.
import extra/term_ui as ui
import ./attempt { Attempt }
import ./look
import ./song_screen

pub fn show(edit attempt: Attempt) {
  ui.column(height: :fill, style: look.backdrop, () => song_screen.show(edit attempt))
  if ui.is_pressed(:char('q')) { ui.quit() }
}
