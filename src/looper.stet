// One loop of the pedal, and what its three switches do.
import ./music { Part, Sound }

pub type Switch = record | mute | undo

pub type Mode =
  | empty
  | recording  // The first layer is being recorded, so the loop is still growing.
  | playing
  | layering  // The loop is playing, and what she plays goes into its latest layer.

// A part that was recorded at this position in the loop.
pub data Recorded { position: Size, part: Part }

// A layer that stays open for several laps can have several parts at one position.
pub type Layer = List<Recorded>

// A loop as it stands during one bar.
pub type Loop {
  pub readonly mode: Mode = :empty,
  pub readonly is_muted: Bool = false,
  pub readonly length: Size = 0,
  pub readonly position: Size = 0,
  pub readonly layers: List<Layer> = [],  // oldest first
}
  claim (@mode is :empty) == @layers.is_empty()
  claim if @mode is :empty { @length == 0 and @position == 0 } else { @position < @length }
  claim if @mode is :recording { @layers.size == 1 and @position == @length - 1 }
  claim if @mode is :layering { @layers.size >= 2 }

pub fn Loop.new() -> Loop { Loop {} }

pub fn Loop.is_listening(self) -> Bool { @mode is :recording | :layering }

spec fn mode_after(mode: Mode, switch: Switch?, layer_count: Int) -> Mode {
  match (switch, mode) {
    (some(:record), :empty) => :recording
    (some(:record), :playing) => :layering
    (some(:record), :recording | :layering) => :playing
    (some(:undo), _) => if layer_count <= 1 { :empty } else { :playing }
    (some(:mute) | none, _) => mode
  }
}

// Moves on to the next bar, in which she presses `switch` on the downbeat and plays `live`.
fn Loop.play_bar(edit self, switch: Switch?, live: Part?) {
  // Only the mute switch mutes or unmutes.
  claim @is_muted == (old @is_muted != (switch == :mute))
  claim @mode == mode_after(old @mode, switch, (old @layers).size)

  // A loop is as long as the bars from the press that starts it to the press that closes it.
  claim if @mode is :recording { @length == old @length + 1 }

  // Once it's closed, it keeps that length and moves on by one bar, whatever is pressed.
  claim if @mode is :playing | :layering {
    @length == old @length and @position == (old @position + 1) % @length
  }

  // Undo removes the latest layer, and leaves the others as they were.
  claim if switch == :undo { @layers == (old @layers)[..max((old @layers).size - 1, 0)] }

  // Otherwise nothing is erased, and all that's added is what she plays into an open layer.
  claim if switch != :undo and not @is_listening() { @layers == old @layers }
  claim if @is_listening() {
    was_open = (old self).is_listening()
    latest = @layers.size - 1
    kept: [Recorded] = if was_open { (old @layers)[latest] } else { [] }
    added: [Recorded] = if live is some(part) {
      [Recorded { position: @position, part }]
    } else {
      []
    }

    @layers.size == (old @layers).size + (if was_open { 0 } else { 1 })
      and @layers[..latest] == (old @layers)[..latest]
      and @layers[latest] == kept + added
  }

  // A recording grows by a bar, unless this press closes it. Then it starts over.
  if @mode is :recording and switch != :record { @length += 1 }
  if @mode is not :empty {
    @position = if @position + 1 == @length { 0 } else { @position + 1 }
  }

  match switch {
    none => {}
    some(:mute) => @is_muted = not @is_muted
    some(:record) => match @mode {
      :empty => (@mode, @length, @layers) = (:recording, 1, [[]])
      :playing => {
        @mode = :layering
        @layers.push([])
      }
      :recording | :layering => @mode = :playing
    }
    some(:undo) => {
      _ = @layers.pop()
      if @layers.is_empty() {
        (@mode, @length, @position) = (:empty, 0, 0)
      } else {
        @mode = :playing
      }
    }
  }

  if @is_listening() and live is some(part) {
    @layers[@layers.size - 1].push(Recorded { position: @position, part })
  }
}

spec fn Loop.holds(self, recorded: Recorded) -> Bool {
  any layer in @layers { layer.has(recorded) }
}

// Returns the loop during the next bar.
pub fn Loop.after(self, switch: Switch?, live: Part?) -> Loop {
  // Nothing that she recorded is lost unless she presses undo.
  claim every recorded: Recorded {
    if @holds(recorded) and switch != :undo { result.holds(recorded) }
  }

  // Nothing gets into a loop that she didn't play in that very bar.
  claim every recorded: Recorded {
    if result.holds(recorded) and not @holds(recorded) {
      live == recorded.part and recorded.position == result.position
    }
  }

  var next = self
  next.play_bar(switch, live)
  next
}

pub spec fn Loop.plays(self, part: Part) -> Bool {
  not @is_muted and any layer in @layers { layer.has(Recorded { position: @position, part }) }
}

// Returns what the loop sends to the speakers in this bar.
pub fn Loop.sound(self) -> Sound {
  claim every part: Part { result.has(part) == @plays(part) }

  var sound = Sound()
  if @is_muted { return sound }
  for layer in @layers {
    for recorded in layer {
      if recorded.position == @position { sound.add(recorded.part) }
    }
  }

  sound
}
