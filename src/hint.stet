// Suggests a next move, from the notebook alone.
import ./detective { best_lead }
import ./evidence { argument }
import ./notebook { Notebook }
import ./sheet { letters, numbers }

// Each command that it suggests is on an indented line of its own.
pub fn hint(notebook: Notebook) -> Text {
  suspects = notebook.suspects()
  boundaries = argument(notebook.layout, notebook.readings)
  if boundaries.first_where(boundary => not boundary.contains(suspects)) is some(boundary) {
    return "Your readings show more than you've totaled. Try:\n  boundary {letters(boundary)}"
  }

  lead = best_lead(notebook.layout, notebook.readings)
    else return "You have all that you need:\n  accuse {letters(suspects)} all"

  left = notebook.readings_left()
  if lead.belts.size > left {
    return "I see no sure way with so few readings. You may need luck, or a fresh start."
  }

  outlook = if lead.worst_case <= left {
    "You can still prove it in {lead.worst_case.with_noun("more reading", "more readings")} at most. Try:"
  } else {
    "The surest way may take {lead.worst_case} readings, and you have {left}. With luck:"
  }

  "{outlook}\n  boundary {letters(lead.boundary)}\n  read {numbers(lead.belts)}"
}
