// Suggests a next move, from the notebook alone.
import ./detective { Lead, best_lead, is_fair }
import ./evidence { argument, exposes, own_belts_convict }
import ./forecast { always_wins, best_chance, never_wins }
import ./group { Group }
import ./layout { BeltIndex, BeltIndexes, Layout, Part, Watts }
import ./ledger { Readings, agrees, can_still_read, could_be_caught, could_follow, is_overdrawn }
import ./machine { Machine }
import ./notebook { Notebook }
import ./sheet { letters, numbers }

pub type Hint =
  // These are tried first, in this order.
  | draw(boundary: Group)
  | accuse(suspects: Group)
  | follow_plan(step: Step, worst_case: Int)
  // The plan doesn't fit, and there are two or more readings left.
  | check_each(step: Step)
  | gamble(step: Step, worst_case: Int, left: Int)
  | no_sure_way
  // The plan doesn't fit, and there's one reading left or none.
  | sure_reading(index: BeltIndex)
  | lucky_reading(index: BeltIndex)
  | lost

// A boundary to draw, and the belts to read for it.
pub data Step { boundary: Group, belts: BeltIndexes }

// The notebook comes from a case that could have been set.
pub spec fn is_in_play(notebook: Notebook) -> Bool {
  any machine: Machine {
    machine.layout == notebook.layout and is_fair(machine, notebook.readings)
  }
}

// Whichever machine this is, the case isn't proved, and no reading that's left would prove it.
pub spec fn is_lost(notebook: Notebook) -> Bool {
  Notebook { layout, readings, .. } = notebook
  (every machine: Machine {
    if machine.layout == layout and is_fair(machine, readings) { not exposes(machine, readings) }
  })
    and notebook.readings_left() <= 1
    and if notebook.readings_left() == 1 {
      every index in 0..layout.belts.size { never_wins(layout, readings, index) }
    }
}

pub fn choose(notebook: Notebook) -> Hint {
  proved require is_in_play(notebook)

  // It never gives up on a case that could still be proved.
  claim if result is :lost { is_lost(notebook) }

  // A last reading that it calls sure can be taken, and proves the case.
  claim if result is :sure_reading(index) {
    notebook.readings_left() == 1
      and notebook.layout.can_reach(index)
      and notebook.readings[index] is none
      and always_wins(notebook.layout, notebook.readings, index)
  }

  suspects = notebook.suspects()
  boundaries = argument(notebook.layout, notebook.readings)
  if boundaries.first_where(boundary => not boundary.contains(suspects)) is some(boundary) {
    return :draw(boundary)
  }

  lead = best_lead(notebook.layout, notebook.readings) else return :accuse(suspects)
  left = notebook.readings_left()
  if lead.worst_case <= left { return :follow_plan(first_step(lead), lead.worst_case) }
  if left <= 1 { choose_at_last(notebook) } else { choose_when_short(notebook, lead) }
}

// The detective's plan doesn't fit, and there's one reading left or none.
fn choose_at_last(notebook: Notebook) -> Hint {
  if notebook.readings_left() <= 0 { return :lost }
  match best_chance(notebook.layout, notebook.readings) {
    :sure(index) => :sure_reading(index)
    :lucky(index) => :lucky_reading(index)
    :hopeless => :lost
  }
}

// The detective's plan doesn't fit, and its first step may be worth nothing by itself. So that's
// only taken if it leaves enough readings to check some suspect.
fn choose_when_short(notebook: Notebook, lead: Lead) -> Hint {
  proved require is_in_play(notebook)

  left = notebook.readings_left()
  checks = spot_checks(notebook.layout, notebook.readings)
  cheapest = checks.min_by(check => check.belts.size) else panic("the cheat can always be caught")
  if cheapest.belts.size > left { return :no_sure_way }

  first_check = Step { boundary: Group.of([cheapest.suspect]), belts: cheapest.belts }
  if Set.of(checks.flat_map(check => check.belts)).size <= left { return :check_each(first_check) }

  leaves_a_check = checks.any(check => Set.of(lead.belts).union(Set.of(check.belts)).size <= left)
  :gamble(if leaves_a_check { first_step(lead) } else { first_check }, lead.worst_case, left)
}

fn first_step(lead: Lead) -> Step { Step { boundary: lead.boundary, belts: lead.belts } }

// What the player is told. Each command that it suggests is on an indented line of its own.
pub fn Hint.wording(self) -> Text {
  // These words mean just the kinds of hint that `choose` makes its promises about.
  claim (result == "This case can't be proved now.") == (self is :lost)
  claim if self is :sure_reading(index) {
    result == "One reading will settle it. Try:\n  read {index + 1}"
  } else {
    not result.starts_with("One reading will settle it.")
  }

  match self {
    :draw(boundary) =>
      "Your readings show more than you've totaled. Try:\n  boundary {letters(boundary)}"
    :accuse(suspects) => "You have all that you need:\n  accuse {letters(suspects)} all"
    :follow_plan(step, worst_case) => {
      needed = worst_case.with_noun("more reading", "more readings")
      "You can still prove it in {needed} at most. Try:\n{step.commands()}"
    }
    :check_each(step) =>
      "You still have enough readings to check each suspect in turn. Try:\n{step.commands()}"
    :gamble(step, worst_case, left) =>
      "My plan may take {worst_case} readings, and you have {left}. With luck:\n{step.commands()}"
    :no_sure_way => "I see no sure way with so few readings. You may need luck, or a fresh start."
    :sure_reading(index) => "One reading will settle it. Try:\n  read {index + 1}"
    :lucky_reading(index) => "Only luck can prove it now. Try:\n  read {index + 1}"
    :lost => "This case can't be proved now."
  }
}

fn Step.commands(self) -> Text { "  boundary {letters(@boundary)}\n  read {numbers(@belts)}" }

// If the suspect is the cheat, reading these belts proves it.
data SpotCheck { suspect: Part, belts: List<Int> }

// Leaves out any suspect that its own belts could never convict, as no case has its plug there.
fn spot_checks(layout: Layout, readings: Readings) -> List<SpotCheck> {
  require readings.size == layout.belts.size

  // The cheat is never left out.
  claim every machine: Machine {
    if machine.layout == layout and is_fair(machine, readings) {
      any check in result { check.suspect == machine.plug }
    }
  } by {
    spec later = machine.meter(
      range_list(0, layout.belts.size)
        .filter(index => readings[index] is not none or layout.can_reach(index))
    )
    own_belts_convict(machine, later)
    prove could_follow(layout, readings, later)
  }

  // Once its belts are read, a boundary around it shows the plug.
  claim every machine: Machine {
    every check in result {
      every later: List<Watts?> {
        if machine.layout == layout
            and is_fair(machine, readings)
            and check.suspect == machine.plug
            and agrees(machine, later)
            and (every index, reading in later {
              reading is not none or (readings[index] is none and not check.belts.has(index))
            }) {
          is_overdrawn(layout, later, Group {}.with_part(machine.plug))
        }
      }
    }
  } by {
    // Every belt of the cheat's that can be reached has now been read.
    own_belts_convict(machine, later)
  }

  evidence.suspects(layout, readings)
    .filter(suspect => could_be_caught(layout, readings, Group {}.with_part(suspect)))
    .map(suspect => SpotCheck {
      suspect,
      belts: layout.belts_where((index, belt) => {
        belt.touches(suspect) and can_still_read(layout, readings, index)
      }),
    })
}
