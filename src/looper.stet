// One loop of the pedal, and what its three switches do.
import ./music { Part, Sound }

pub type Switch = record | mute | undo

pub type Mode =
  | empty
  | recording  // The first layer is being recorded, so the loop is still growing.
  | playing
  | layering  // The loop is playing, and what she plays goes into its latest layer.

// A part that was recorded at this position in the loop.
pub data Recorded { position: Size, part: Part }

// A layer that stays open for several laps can have several parts at one position.
pub type Layer = List<Recorded>

// A loop as it stands during one bar.
pub type Loop {
  pub readonly mode: Mode = :empty,
  pub readonly is_muted: Bool = false,
  pub readonly length: Size = 0,
  pub readonly position: Size = 0,
  pub readonly layers: List<Layer> = [],  // oldest first
}
  claim (@mode is :empty) == @layers.is_empty()
  claim if @mode is :empty { @length == 0 and @position == 0 } else { @position < @length }
  claim if @mode is :recording { @layers.size == 1 and @position == @length - 1 }
  claim if @mode is :layering { @layers.size >= 2 }

pub fn Loop.new() -> Loop { Loop {} }

pub fn Loop.is_listening(self) -> Bool { @mode is :recording | :layering }

// Moves on to the next bar, in which she presses `switch` on the downbeat and plays `live`.
pub fn Loop.play_bar(edit self, switch: Switch?, live: Part?) {
  // A recording grows by a bar, unless this press closes it. Then it starts over.
  if @mode is :recording and switch != :record { @length += 1 }
  if @mode is not :empty {
    @position = if @position + 1 == @length { 0 } else { @position + 1 }
  }

  match switch {
    none => {}
    some(:mute) => @is_muted = not @is_muted
    some(:record) => match @mode {
      :empty => (@mode, @length, @layers) = (:recording, 1, [[]])
      :playing => {
        @mode = :layering
        @layers.push([])
      }
      :recording | :layering => @mode = :playing
    }
    some(:undo) => {
      _ = @layers.pop()
      if @layers.is_empty() {
        (@mode, @length, @position) = (:empty, 0, 0)
      } else {
        @mode = :playing
      }
    }
  }

  if @is_listening() and live is some(part) {
    @layers[@layers.size - 1].push(Recorded { position: @position, part })
  }
}

// Returns what the loop sends to the speakers in this bar.
pub fn Loop.sound(self) -> Sound {
  var sound = Sound()
  if @is_muted { return sound }
  for layer in @layers {
    for recorded in layer {
      if recorded.position == @position { sound.add(recorded.part) }
    }
  }

  sound
}
