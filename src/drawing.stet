// Draws the machine in ASCII. Four columns of parts just fit an 80-column terminal.
import ./layout { Belt, Layout, Part, letter, name }
import ./ledger { Readings }
import ./machine { Machine }
import ./notebook { Notebook }

const box_width = 13
const box_height = 4
const gap_width = 9
const gap_height = 3

pub fn draw_notebook(notebook: Notebook) -> Text {
  suspects = notebook.suspects()
  draw(notebook.layout, notebook.readings, part => if suspects.has(part) {
    ""
  } else {
    " cleared "
  })
}

// Shows the plug, and every belt's power.
pub fn draw_exposed(machine: Machine) -> Text {
  readings = machine.power.map(watts => some(watts))
  draw(machine.layout, readings, part => if part == machine.plug { " PLUGGED " } else { "" })
}

fn draw(layout: Layout, readings: Readings, stamp: fn(Part) -> Text) -> Text {
  var canvas = Canvas {}
  for part, loss in layout.losses {
    (x, y) = corner(layout, part)
    canvas.write(x, y, "+{"- {letter(part)} ".pad_end(box_width - 2, '-')}+")
    canvas.write(x, y + 1, "| {name(part).pad_end(box_width - 4)} |")
    canvas.write(x, y + 2, "| loses {loss} W |")
    canvas.write(x, y + 3, "+{centered(stamp(part), box_width - 2, "-")}+")
  }

  for index, belt in layout.belts {
    caption = if readings[index] is some(watts) {
      "{watts} W"
    } else if belt.is_caged {
      "caged"
    } else {
      ""
    }

    (x, y) = corner(layout, min(belt.from, belt.to))
    if belt.from / layout.columns == belt.to / layout.columns {
      canvas.write(x + box_width, y + 1, sideways_arrow(belt, index))
      canvas.write(x + box_width, y + 2, centered(caption, gap_width, " "))
    } else {
      strand = if belt.is_caged { "#" } else { "|" }
      (top, bottom) = if belt.from < belt.to { (strand, "v") } else { ("^", strand) }
      column = x + 3  // This is under the letter, which leaves room for the caption.
      canvas.write(column, y + box_height, top)
      canvas.write(column - 1, y + box_height + 1, "({index + 1}) {caption}")
      canvas.write(column, y + box_height + 2, bottom)
    }
  }

  canvas.text()
}

fn corner(layout: Layout, part: Part) -> (Int, Int) {
  (
    part % layout.columns * (box_width + gap_width),
    part / layout.columns * (box_height + gap_height),
  )
}

fn sideways_arrow(belt: Belt, index: Int) -> Text {
  shaft = centered("({index + 1})", gap_width - 1, if belt.is_caged { "#" } else { "-" })
  if belt.from < belt.to { "{shaft}>" } else { "<{shaft}" }
}

fn centered(text: Str, width: Int, fill: Str) -> Text {
  room = width - text.size
  "{fill.repeat(room - room / 2)}{text}{fill.repeat(room / 2)}"
}

// It grows to hold whatever is written on it.
type Canvas { rows: List<List<u8>> = [] }

fn Canvas.write(edit self, x: Int, y: Int, text: Str) {
  @rows.grow_to(y + 1, [])
  @rows[y].grow_to(x + text.size, ' ')
  for offset, byte in text.bytes { @rows[y][x + offset] = byte }
}

fn Canvas.text(self) -> Text { @rows.map(row => row.trim_end().utf8_lossy()).join("\n") }
