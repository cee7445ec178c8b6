// One loop of the pedal, and what its three switches do.
import ./music { Part, Sound }

pub type Switch = record | mute | undo

pub type Mode =
  | empty
  | recording  // The first layer is being recorded, so the loop is still growing.
  | playing
  | layering  // The loop is playing, and what she plays goes into its latest layer.

// A part that was recorded at this position in the loop.
pub data Recorded { position: Size, part: Part }

// A layer that stays open for several laps can have several parts at one position.
pub type Layer = List<Recorded>

// A loop as it stands during one bar.
pub type Loop {
  pub readonly mode: Mode = :empty,
  pub readonly is_muted: Bool = false,
  pub readonly length: Size = 0,
  pub readonly position: Size = 0,
  pub readonly layers: List<Layer> = [],  // oldest first
}
  claim (@mode is :empty) == @layers.is_empty()
  claim if @mode is :empty { @length == 0 and @position == 0 } else { @position < @length }
  claim if @mode is :recording { @layers.size == 1 and @position == @length - 1 }
  claim if @mode is :layering { @layers.size >= 2 }
  // Nothing is recorded at a position that the loop never reaches.
  claim every layer in @layers {
    every recorded in layer { recorded.position < @length }
  }

pub fn Loop.new() -> Loop { Loop {} }

pub fn Loop.is_listening(self) -> Bool {
  // The code and the claims both ask this, so they would share a mistake in it.
  claim result == (@mode is not :empty and @mode is not :playing)

  @mode is :recording | :layering
}

spec fn mode_after(mode: Mode, switch: Switch?, layer_count: Int) -> Mode {
  match (switch, mode) {
    (some(:record), :empty) => :recording
    (some(:record), :playing) => :layering
    (some(:record), :recording | :layering) => :playing
    (some(:undo), _) => if layer_count <= 1 { :empty } else { :playing }
    (some(:mute) | none, _) => mode
  }
}

// Does the work of `after`, which has the claims because it's what the stage calls.
fn Loop.play_bar(edit self, switch: Switch?, live: Part?) {
  // A recording grows by a bar, unless this press closes it. Then it starts over.
  if @mode is :recording and switch != :record { @length += 1 }
  if @mode is not :empty {
    @position = if @position + 1 == @length { 0 } else { @position + 1 }
  }

  match switch {
    none => {}
    some(:mute) => @is_muted = not @is_muted
    some(:record) => match @mode {
      :empty => (@mode, @length, @layers) = (:recording, 1, [[]])
      :playing => {
        @mode = :layering
        @layers.push([])
      }
      :recording | :layering => @mode = :playing
    }
    some(:undo) => {
      _ = @layers.pop()
      if @layers.is_empty() {
        (@mode, @length, @position) = (:empty, 0, 0)
      } else {
        @mode = :playing
      }
    }
  }

  if @is_listening() and live is some(part) {
    @layers[@layers.size - 1].push(Recorded { position: @position, part })
  }
}

pub spec fn Loop.holds(self, recorded: Recorded) -> Bool {
  any layer in @layers { layer.has(recorded) }
}

// Returns the loop during the next bar, in which she presses `switch` on the downbeat and plays
// `live`.
pub fn Loop.after(self, switch: Switch?, live: Part?) -> Loop {
  // Only the mute switch mutes or unmutes.
  claim result.is_muted == (@is_muted != (switch == :mute))
  claim result.mode == mode_after(@mode, switch, @layers.size)

  // A loop is as long as the bars from the press that starts it to the press that closes it.
  claim if result.mode is :recording { result.length == @length + 1 }

  // Once it's closed, it keeps that length and moves on by one bar, whatever is pressed.
  claim if result.mode is :playing | :layering {
    result.length == @length and result.position == (@position + 1) % @length
  }

  // Undo removes the latest layer, and leaves the others as they were.
  claim if switch == :undo { result.layers == @layers[..max(@layers.size - 1, 0)] }

  // Otherwise nothing is erased, and all that's added is what she plays into an open layer.
  claim if switch != :undo and not result.is_listening() { result.layers == @layers }
  claim if result.is_listening() {
    was_open = @is_listening()
    latest = result.layers.size - 1
    kept: [Recorded] = if was_open { @layers[latest] } else { [] }
    added: [Recorded] = if live is some(part) {
      [Recorded { position: result.position, part }]
    } else {
      []
    }

    result.layers.size == @layers.size + (if was_open { 0 } else { 1 })
      and result.layers[..latest] == @layers[..latest]
      and result.layers[latest] == kept + added
  }

  // Nothing that she recorded is lost unless she presses undo.
  claim every recorded: Recorded {
    if @holds(recorded) and switch != :undo { result.holds(recorded) }
  }

  // Nothing gets into a loop that she didn't play in that very bar.
  claim every recorded: Recorded {
    if result.holds(recorded) and not @holds(recorded) {
      live == recorded.part and recorded.position == result.position
    }
  }

  var next = self
  next.play_bar(switch, live)
  next
}

// Says that `after` gives `next`. A proof about many bars needs to know that those calls return.
pub spec fn Loop.leads_to(self, switch: Switch?, live: Part?, next: Loop) -> Bool {
  @after(switch, live) returns _ and @after(switch, live) == next
}

pub spec fn Loop.plays(self, part: Part) -> Bool {
  not @is_muted and any layer in @layers { layer.has(Recorded { position: @position, part }) }
}

// Returns what the loop sends to the speakers in this bar.
pub fn Loop.sound(self) -> Sound {
  claim every part: Part { result.has(part) == @plays(part) }

  var sound = Sound()
  if @is_muted { return sound }
  for layer in @layers {
    for recorded in layer {
      if recorded.position == @position { sound.add(recorded.part) }
    }
  }

  sound
}
