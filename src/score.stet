// What an accusation is worth.
import ./evidence { fewest_to_convict, is_enough, is_selection }
import ./layout { BeltIndexes, Part }
import ./notebook { Notebook }
import ./sheet { numbers }

const for_a_proof = 50
const per_spare_reading = 10
const per_extra_citation = -5
const per_hint = -10
const least_for_a_proof = 10

// What counts for a proof, and against it.
pub data Marks { spare_readings: Size, extra_citations: Size, hints: Size }

// `fewest` lists the fewest of the belts that were read that would have proved the case.
pub type Scorecard = unproved | proved(marks: Marks, fewest: BeltIndexes)

fn Marks.new(notebook: Notebook, extra_citations: Size) -> Marks {
  require notebook.readings_left() >= 0

  Marks { spare_readings: notebook.readings_left(), extra_citations, hints: notebook.hints.size }
}

fn Marks.sum(self) -> Int {
  for_a_proof
    + per_spare_reading * @spare_readings
    + per_extra_citation * @extra_citations
    + per_hint * @hints
}

pub fn Marks.points(self) -> Int {
  claim result == max(50 + 10 * @spare_readings - 5 * @extra_citations - 10 * @hints, 10)

  max(@sum(), least_for_a_proof)
}

// Scores an accusation that was proved by citing these belts.
pub fn for_proof(notebook: Notebook, accused: Part, cited: [Int]) -> Scorecard {
  proved require notebook.readings_left() >= 0, is_selection(notebook.readings, cited)
  proved require is_enough(notebook.layout, notebook.readings, cited, accused)
  claim result is :proved(marks, fewest)
    and fewest == fewest_to_convict(notebook.layout, notebook.readings, accused)
    and marks.spare_readings == notebook.readings_left()
    and marks.extra_citations == cited.size - fewest.size
    and marks.hints == notebook.hints.size
  claim never panics
  claim terminates

  fewest = fewest_to_convict(notebook.layout, notebook.readings, accused)
    else panic("the cited belts convict, and they were read")
  :proved(Marks.new(notebook, extra_citations: cited.size - fewest.size), fewest)
}

pub fn Scorecard.points(self) -> Int {
  claim if self is :proved(marks, _) { result == marks.points() } else { result == 0 }

  match self {
    :unproved => 0
    :proved(marks, _) => marks.points()
  }
}

pub fn Scorecard.write_up(self) -> Text {
  total = "Score: {@points()}"
  :proved(marks, fewest) = self else return total
  var lines = List<Text>()
  if marks.extra_citations > 0 {
    lines.push("Citing {numbers(fewest)} would have been enough.")
  }

  lines.push(row("proof", for_a_proof))
  lines.push(row("spare readings", per_spare_reading * marks.spare_readings))
  lines.push(row("extra citations", per_extra_citation * marks.extra_citations))
  lines.push(row("hints", per_hint * marks.hints))
  lines.push(if marks.sum() < least_for_a_proof { "{total}, the least for a proof" } else { total })
  lines.join("\n")
}

fn row(label: Str, points: Int) -> Text {
  amount = "{points}"
  "  {label.pad_end(16)}{amount.pad_start(5)}"
}

// How the points work, for `help`.
pub fn rules() -> Text {
  """
    A proof scores {for_a_proof} points, and {per_spare_reading} more for each reading that you didn't spend.
    Each belt that you cite beyond the fewest of your readings that would prove it
    costs {-per_extra_citation}. Each hint costs {-per_hint}, unless you've had the same one in this case. A
    proof never scores under {least_for_a_proof}, and any other accusation scores 0.
    """
}

// It doesn't look at what the readings prove, which would be a free hint.
pub fn prospects(notebook: Notebook) -> Text {
  require notebook.readings_left() >= 0

  best = Marks.new(notebook, extra_citations: 0)
  "Hints taken: {best.hints}. A proof now would score {best.points()} at most."
}
