// Plays the game through its view, with no terminal. A test that uses this provides Saves.
import extra/term_ui as ui
import extra/tui { Frame }
import ../game { Game }
import ../view
import ./typing { down, typed }

// A window's size, which may be too small.
pub type AnyColumns = Int where 1 <= it <= 140
pub type AnyRows = Int where 1 <= it <= 45

pub data Player { game: Game, session: ui.Session }

pub fn Player.new(size: (Int, Int) = (80, 24), take game: Game = Game.new()) -> Player {
  Player { game, session: ui.Session.new(size) }
}

// Has the view deal with all that the session has been sent, and returns what it then draws.
pub fn Player.frame(edit self) -> Frame {
  edit game = @game
  @session.render((edit provider) => with ui.View = edit provider { view.show(edit game) })
}

pub fn Player.look(edit self) -> Text { @frame().text() }

// Types these keys, and returns the text on the screen. Esc is always a key of its own, as if there
// were a pause after it.
pub fn Player.press(edit self, keys: Str) -> Text {
  @session.send_keys(typed(keys), uses_alt: false)
  @look()
}

// Lets this time pass, and returns the text on the screen.
pub fn Player.wait(edit self, time: Duration) -> Text {
  @session.advance(time)
  @look()
}

// Opens a song in a new game.
pub fn Player.in_song(song_index: Size, size: (Int, Int) = (80, 24)) -> Player {
  var player = Player.new(size)
  _ = player.press("{down.repeat(song_index)}\r")
  player
}

// Returns the text on the screen, once these keys are typed in a song of a new game.
pub fn screen_after(song_index: Size, keys: Str, size: (Int, Int) = (80, 24)) -> Text {
  var player = Player.in_song(song_index, size)
  player.press(keys)
}
