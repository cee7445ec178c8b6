// Each loop's contents and position during one bar.
import extra/term_ui as ui
import extra/tui { Run, Style }
import ./look { centered, ink }
import ./looper { Layer, Loop }
import ./music { Part }
import ./words { loop_name }

const narrowest_cell = 4
const most_layer_rows = 6
const frame_rows = 3  // two borders, and the positions

// Draws the loops side by side.
pub fn show(loops: [Loop], chosen: Size, rows: Size) {
  require loops.size <= 2

  layer_rows = (rows - frame_rows).clamp(1, most_layer_rows)
  ui.row(height: :fixed(layer_rows + frame_rows), () => {
    for index, state in loops {
      border = ink(if index == chosen { look.mode_color(state.mode) } else { look.gray })
      ui.panel(title(index, state), width: :fill, border_style: border, () => {
        ui.with_size((columns, _) => contents(state, columns, layer_rows))
      })
    }
  })
}

fn title(index: Size, state: Loop) -> Text {
  require index < 2

  var facts: List<Text> = [state.mode.name]
  if state.is_muted { facts.push("MUTED") }
  if state.mode is :recording { facts.push("bar {state.length}") }
  if state.mode is :playing | :layering { facts.push("{state.position + 1} of {state.length}") }
  "Loop {loop_name(index)}: {facts.join(", ")}"
}

data LayerRow { title: Text, recorded: Layer }

// Returns a row for each layer, latest first. If there's no room, the oldest share the last row.
fn rows_of(layers: [Layer], room: Size) -> List<LayerRow> {
  sharing = if layers.size > room { layers.size - max(room, 1) + 1 } else { 0 }
  var rows = List<LayerRow>()
  for index in reverse sharing..layers.size {
    rows.push(LayerRow { title: "Layer {index + 1}", recorded: layers[index] })
  }

  if sharing > 0 {
    rows.push(LayerRow {
      title: "1 to {sharing}",
      recorded: layers[..sharing].flat_map(layer => layer),
    })
  }

  rows
}

fn LayerRow.parts_at(self, position: Size) -> List<Part> {
  Set.of(@recorded.filter(each => each.position == position).map(each => each.part)).keys()
}

// Such as "d1b2" for drums riff 1 with bass riff 2.
fn cell_text(parts: [Part]) -> Text {
  parts.map(part => "{part.instrument.letter}{part.riff}").join("")
}

fn contents(state: Loop, columns: Size, room: Size) {
  if state.mode is :empty {
    return ui.label(" Nothing is recorded.", style: ink(look.gray))
  }

  rows = rows_of(state.layers, room)
  var width = narrowest_cell
  for row in rows {
    for position in 0..state.length {
      width = max(width, cell_text(row.parts_at(position)).size + 2)
    }
  }

  shown = look.window(state.length, state.position, look.room_for_cells(columns) / width)
  look.row("", look.gray, shown, position => {
    if position != state.position {
      return Run { text: centered("{position + 1}", width), style: ink(look.gray) }
    }

    Run {
      text: centered("▼{position + 1}", width),
      style: Style { color: look.mode_color(state.mode), bold: true },
    }
  })

  for row in rows {
    look.row(
      row.title,
      look.gray,
      shown,
      position => part_cell(row.parts_at(position), state.is_muted, width),
    )
  }
}

fn part_cell(parts: [Part], is_muted: Bool, width: Size) -> Run {
  if parts.is_empty() {
    return Run { text: centered("·", width), style: ink(look.gray) }
  }

  color = if parts.size == 1 { look.part_color(parts[0]) } else { look.backdrop.color }
  if is_muted {
    return Run { text: centered(cell_text(parts), width), style: ink(color) }
  }

  look.tile(cell_text(parts), width, color)
}
