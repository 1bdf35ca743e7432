// The rules of play: spending readings, drawing boundaries, and rehearsing and making the
// accusation.
part proofs/game

import ./evidence {
  convicts, fewest_to_convict, is_cleared, is_enough, is_selection, only, suspects,
}
import ./group { Group }
import ./hint
import ./layout { Part, Watts }
import ./ledger { agrees }
import ./mystery { Mystery }
import ./notebook { Notebook }
import ./score { Scorecard }

// The mystery is private, and only comes out in a ruling.
pub type Game { mystery: Mystery, pub readonly notebook: Notebook }
  claim @notebook.layout == @mystery.machine.layout and @notebook.allowance == @mystery.allowance
  // The meter tells the truth.
  claim agrees(@mystery.machine, @notebook.readings)
  // It's never used more than is allowed, or on a caged belt.
  claim @notebook.readings.count(reading => reading is not none) <= @mystery.allowance
  claim every index, reading in @notebook.readings {
    reading is none or @notebook.layout.can_reach(index)
  }

// The first two hold a belt's index.
pub type Refusal =
  | out_of_reach(Int)
  | never_read(Int)
  | too_few_readings(needed: Int, left: Int)
  | already_rehearsed

pub type Verdict = proved | not_proved | wrong

pub data Ruling {
  verdict: Verdict,
  accused: Part,
  evidence: List<Watts?>,
  mystery: Mystery,
  scorecard: Scorecard,
} where evidence.size == mystery.machine.layout.belts.size

// Each belt exists and has no cage, and the allowance covers them and the earlier readings, with no
// belt counted twice.
pub spec fn is_within_rules(notebook: Notebook, belts: [Int]) -> Bool {
  (every index in belts {
    notebook.layout.belts.get(index) is some(belt) and not belt.is_caged
  })
    and range_list(0, notebook.readings.size)
        .count(index => belts.has(index) or notebook.readings.get(index) is some(some(_)))
      <= notebook.allowance
}

// Lets other modules' claims say which case a game is, though their code can't look.
pub spec fn Game.is_case(self, mystery: Mystery) -> Bool { identical(@mystery, mystery) }

pub fn Game.new(mystery: Mystery) -> Game {
  claim identical(result.mystery, mystery) and result.notebook.boundaries.is_empty()
  claim every reading in result.notebook.readings { reading is none }
  claim result.notebook.hints.is_empty() and not result.notebook.has_rehearsed

  layout = mystery.machine.layout
  readings: List<Watts?> = List.filled(layout.belts.size, none)
  Game { mystery, notebook: Notebook { layout, allowance: mystery.allowance, readings } }
}

// Reads all of the belts or none. A belt is only ever paid for once.
pub fn Game.read(edit self, belts: [Int]) {
  // A request is granted exactly when it's within the rules.
  claim succeeds == is_within_rules(old @notebook, belts)
  claim if fails refusal { refusal == refusal_to_read(@notebook, belts) }
  claim if fails { identical(self, old self) }
  claim identical(@mystery, old @mystery) and @notebook.boundaries == old @notebook.boundaries
  claim @notebook.hints == old @notebook.hints
  claim if succeeds {
    every index, reading in @notebook.readings {
      (reading is not none) == (belts.has(index) or (old @notebook.readings)[index] is not none)
    }
  }

  if refusal_to_read(@notebook, belts) is some(refusal) { fail refusal }
  @notebook.readings = @mystery.machine.meter(@notebook.belts_read() + belts)
}

// It only sees the notebook, so a refusal says nothing about the plug.
fn refusal_to_read(notebook: Notebook, belts: [Int]) -> Refusal? {
  claim (result is none) == is_within_rules(notebook, belts)
  claim if result is some(:out_of_reach(index) | :never_read(index)) { belts.has(index) }

  if belts.first_where(index => not notebook.layout.can_reach(index)) is some(index) {
    return :out_of_reach(index)
  }

  var needed = 0
  for index, reading in notebook.readings {
    invariant range_list(0, index)
        .count(done => belts.has(done) or notebook.readings.get(done) is some(some(_)))
      == needed + notebook.readings[..index].count(earlier => earlier is not none)

    if reading is none and belts.has(index) { needed += 1 }
  }

  left = notebook.readings_left()
  if needed > left { :too_few_readings(needed, left) } else { none }
}

pub fn Game.draw(edit self, boundary: Group) {
  // A boundary is free, and is kept.
  claim identical(@mystery, old @mystery) and @notebook.readings == old @notebook.readings
  claim @notebook.hints == old @notebook.hints
  claim every group: Group {
    @notebook.boundaries.has(group) == (group == boundary or (old @notebook.boundaries).has(group))
  }

  @notebook.boundaries.push_unique(boundary)
}

pub fn Game.take_hint(edit self) -> Text {
  // A hint costs no readings, and counts against the score unless it has been given before.
  spec given = old @notebook.hints
  claim identical(@mystery, old @mystery)
  claim @notebook == Notebook { ..old @notebook, hints: @notebook.hints }
  claim @notebook.hints == if given.has(result) { given } else { given + [result] }

  // The player is told the hint that was chosen, in its own words.
  claim result == hint.choose(old @notebook).wording()

  text = hint.choose(@notebook).wording()
  @notebook.hints.push_unique(text)
  text
}

pub fn Game.accuse(self, accused: Part, cited: [Int]) -> Ruling {
  // Only readings that were taken can be cited, and only those that are cited count.
  claim succeeds == every index in cited { @notebook.readings.get(index) is some(some(_)) }
  claim if fails refusal { refusal == refusal_to_cite(@notebook, cited) }
  claim if succeeds {
    result.evidence.size == @notebook.readings.size and every index, reading in result.evidence {
      if cited.has(index) { reading == @notebook.readings[index] } else { reading is none }
    }
  }

  claim if succeeds { identical(result.mystery, @mystery) }

  // It's proved exactly when they clear every other part.
  claim if succeeds {
    (result.verdict == :proved) == every part in 0..@notebook.layout.part_count() {
      part == accused or is_cleared(@notebook.layout, result.evidence, part)
    }
  }

  // An honest part is never convicted, and the cheat is never called honest.
  claim if succeeds {
    (result.verdict == :wrong) == (accused != @mystery.machine.plug)
  }

  // A proof is marked on the readings left, the hints given and the belts cited, counted once each.
  claim if succeeds and result.verdict == :proved {
    result.scorecard is :proved(marks, fewest)
      and fewest == fewest_to_convict(@notebook.layout, @notebook.readings, accused)
      and marks.spare_readings == @notebook.readings_left()
      and marks.hints == @notebook.hints.size
      and marks.extra_citations
        == range_list(0, @notebook.readings.size).count(index => cited.has(index)) - fewest.size
  }

  // A proof always scores more than any accusation that isn't proved.
  claim if succeeds {
    if result.verdict == :proved {
      result.scorecard.points() >= 10
    } else {
      result.scorecard.points() == 0
    }
  }

  if refusal_to_cite(@notebook, cited) is some(refusal) { fail refusal }
  evidence = @mystery.machine.meter(cited)
  verdict: Verdict = if convicts(@notebook.layout, evidence, accused) {
    :proved
  } else if accused == @mystery.machine.plug {
    :not_proved
  } else {
    :wrong
  }

  scorecard: Scorecard = if verdict is :proved {
    belts = @notebook.layout.belts_where((index, _) => cited.has(index))
    prove only(@notebook.readings, belts) == evidence
    score.for_proof(@notebook, accused, belts)
  } else {
    :unproved
  }

  Ruling { verdict, accused, evidence, mystery: @mystery, scorecard }
}

// Tries out an accusation, once a case.
pub fn Game.rehearse(edit self, accused: Part, cited: [Int]) -> Verdict {
  // It's granted once, for citations that an accusation could make. Those are checked first.
  spec before = old self
  claim succeeds
    == (not before.notebook.has_rehearsed
      and every index in cited { @notebook.readings.get(index) is some(some(_)) })
  claim if fails refusal {
    refusal == (refusal_to_cite(before.notebook, cited) else Refusal.already_rehearsed)
  }

  // All that it changes is that it's been had.
  claim if fails { identical(self, before) } else { @notebook.has_rehearsed }
  claim identical(@mystery, before.mystery)
  claim @notebook == Notebook { ..before.notebook, has_rehearsed: @notebook.has_rehearsed }

  // The verdict comes from what the player knows.
  claim if succeeds { result == foreseen_verdict(@notebook, accused, cited) }

  // It's proved exactly when the accusation would be, and it never calls the cheat honest.
  claim if succeeds and before.accuse(accused, cited) returns ruling {
    (result == :proved) == (ruling.verdict == :proved)
  }

  claim if succeeds and accused == @mystery.machine.plug { result != :wrong }

  // The two only differ on an honest part that the readings taken haven't cleared.
  spec is_secret = accused != before.mystery.machine.plug
    and accused < before.notebook.layout.part_count()
    and not is_cleared(before.notebook.layout, before.notebook.readings, accused)
  claim if succeeds and before.accuse(accused, cited) returns ruling {
    result == if is_secret { :not_proved } else { ruling.verdict }
  }

  if refusal_to_cite(@notebook, cited) is some(refusal) { fail refusal }
  if @notebook.has_rehearsed { fail Refusal.already_rehearsed }
  @notebook.has_rehearsed = true
  foreseen_verdict(@notebook, accused, cited)
}

// It only sees the notebook, so it can't give the plug away. An honest part that no readings have
// cleared gets the same verdict as the cheat would.
fn foreseen_verdict(notebook: Notebook, accused: Part, cited: [Int]) -> Verdict {
  if convicts(notebook.layout, only(notebook.readings, cited), accused) {
    :proved
  } else if suspects(notebook.layout, notebook.readings).has(accused) {
    :not_proved
  } else {
    :wrong
  }
}

fn refusal_to_cite(notebook: Notebook, cited: [Int]) -> Refusal? {
  claim if result is some(:out_of_reach(index) | :never_read(index)) { cited.has(index) }

  :never_read(try cited.first_where(index => notebook.readings.get(index) is not some(some(_))))
}
