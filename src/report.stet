// What the player is shown while a case is open. Nothing here knows where the plug is.
import ./blueprint { Level }
import ./drawing { draw_notebook }
import ./ending
import ./game { Verdict }
import ./group { Group }
import ./help
import ./notebook { Notebook }
import ./sheet { belt_label, letters, write_up }

pub fn heading(level: Level, number: u32) -> Text {
  "FIND THE HIDDEN PLUG: case {number}, {level.name}"
}

pub fn opening(notebook: Notebook) -> Text {
  claim never panics
  claim terminates

  """
    "It runs forever," says the inventor, "on nothing at all!" Yet by the posted
    figures it loses {notebook.layout.losses.sum()} W. One part is wired to the wall, and every other passes
    on what it receives, less its loss. Your meter is good for {notebook.allowance} readings, and
    can't reach a caged belt. Find the cheat, and prove it.

    {draw_notebook(notebook)}

    {help.commands}

    {status(notebook, notebook.suspects())}
    """
}

// Also writes up each boundary that the new readings decide, by its own figures.
pub fn new_readings(before: Notebook, after: Notebook, belts: [Int]) -> Text {
  var lines = belts.map(index => {
    reading_line(after, index) + if before.readings[index] is none { "" } else { " (already read)" }
  })

  for boundary in after.boundaries {
    if after.finding(boundary) != before.finding(boundary) {
      lines.push(write_up(after.layout, after.readings, boundary))
    }
  }

  lines.push(status(after, after.suspects()))
  lines.join("\n")
}

pub fn new_boundary(notebook: Notebook, group: Group) -> Text {
  suspects = notebook.suspects()
  books = write_up(notebook.layout, notebook.readings, group, suspects)
  "{books}\n{status(notebook, suspects)}"
}

pub fn rehearsal(verdict: Verdict) -> Text {
  caveat = if verdict is :not_proved {
    " That doesn't mean that you have the right part."
  } else {
    ""
  }

  "Rehearsal: {ending.label(verdict)}.{caveat}"
}

pub fn map(notebook: Notebook) -> Text {
  "{draw_notebook(notebook)}\n{status(notebook, notebook.suspects())}"
}

pub fn notes(notebook: Notebook) -> Text {
  var lines = notebook.belts_read().map(index => reading_line(notebook, index))
  for boundary in notebook.boundaries {
    finding = match notebook.finding(boundary) {
      :inside => "holds the plug"
      :outside => "clear"
      :undecided => "undecided"
    }

    lines.push("Boundary around {letters(boundary)}: {finding}")
  }

  lines.push(status(notebook, notebook.suspects()))
  lines.join("\n")
}

fn reading_line(notebook: Notebook, index: Int) -> Text {
  require notebook.readings.get(index) is some(some(_))

  watts = notebook.readings[index] else panic("only belts that were read are listed")
  "Meter on {belt_label(notebook.layout, index)}: {watts} W"
}

// It's given the suspects because finding them totals every boundary, and the reply to a boundary
// has done that already.
fn status(notebook: Notebook, suspects: Group) -> Text {
  left = "Readings left: {notebook.readings_left()} of {notebook.allowance}."
  if suspects.size() == 1 { return "{left} Only {letters(suspects)} is left to accuse." }
  "{left} Suspects: {letters(suspects)}"
}
