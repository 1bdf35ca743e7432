// What an accusation is worth.
import ./notebook { Notebook }

const for_a_proof = 50
const per_spare_reading = 10
const per_extra_citation = -5
const per_hint = -10
const least_for_a_proof = 10

// What counts for a proof, and against it.
pub data Marks { spare_readings: Size, extra_citations: Size, hints: Size }

pub fn Marks.new(notebook: Notebook, extra_citations: Size) -> Marks {
  require notebook.readings_left() >= 0

  Marks { spare_readings: notebook.readings_left(), extra_citations, hints: notebook.hints.size }
}

fn Marks.sum(self) -> Int {
  for_a_proof
    + per_spare_reading * @spare_readings
    + per_extra_citation * @extra_citations
    + per_hint * @hints
}

pub fn Marks.points(self) -> Int {
  claim result == max(50 + 10 * @spare_readings - 5 * @extra_citations - 10 * @hints, 10)

  max(@sum(), least_for_a_proof)
}

// It doesn't look at what the readings prove, which would be a free hint.
pub fn prospects(notebook: Notebook) -> Text {
  require notebook.readings_left() >= 0

  best = Marks.new(notebook, extra_citations: 0)
  "Hints taken: {best.hints}. A proof now would score {best.points()} at most."
}
