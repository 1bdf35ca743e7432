// Suggests a next move, from the notebook alone.
import ./detective { Lead, best_lead, is_fair }
import ./evidence { argument, exposes, own_belts_convict }
import ./forecast { Chance, always_wins, best_chance, never_wins }
import ./group { Group }
import ./layout { Layout, Part, Watts, max_belts }
import ./ledger { Readings, agrees, can_still_read, could_be_caught, could_follow, is_overdrawn }
import ./machine { Machine }
import ./notebook { Notebook }
import ./sheet { letters, numbers }

// The notebook comes from a case that could have been set.
pub spec fn is_in_play(notebook: Notebook) -> Bool {
  any machine: Machine {
    machine.layout == notebook.layout and is_fair(machine, notebook.readings)
  }
}

// Whichever machine this is, the case isn't proved, and no reading that's left would prove it.
pub spec fn is_lost(notebook: Notebook) -> Bool {
  Notebook { layout, readings, .. } = notebook
  (every machine: Machine {
    if machine.layout == layout and is_fair(machine, readings) { not exposes(machine, readings) }
  })
    and notebook.readings_left() <= 1
    and if notebook.readings_left() == 1 {
      every index in 0..layout.belts.size { never_wins(layout, readings, index) }
    }
}

// Each command that it suggests is on an indented line of its own.
pub fn hint(notebook: Notebook) -> Text {
  proved require is_in_play(notebook)

  // It never gives up on a case that could still be proved.
  claim if result == "This case can't be proved now." { is_lost(notebook) }

  // A last reading that it says will settle the case can be taken, and proves it.
  claim if result.starts_with("One reading will settle it.") {
    notebook.readings_left() == 1 and any index in 0..notebook.layout.belts.size {
      result == "One reading will settle it. Try:\n  read {index + 1}"
        and notebook.layout.can_reach(index)
        and notebook.readings[index] is none
        and always_wins(notebook.layout, notebook.readings, index)
    }
  }

  suspects = notebook.suspects()
  boundaries = argument(notebook.layout, notebook.readings)
  if boundaries.first_where(boundary => not boundary.contains(suspects)) is some(boundary) {
    return "Your readings show more than you've totaled. Try:\n  boundary {letters(boundary)}"
  }

  lead = best_lead(notebook.layout, notebook.readings)
    else return "You have all that you need:\n  accuse {letters(suspects)} all"

  left = notebook.readings_left()
  if lead.worst_case > left {
    return if left <= 1 { hint_at_last(notebook) } else { hint_when_short(notebook, lead) }
  }

  needed = lead.worst_case.with_noun("more reading", "more readings")
  "You can still prove it in {needed} at most. Try:\n{steps(lead.boundary, lead.belts)}"
}

// The detective's plan doesn't fit, and there's one reading left or none.
fn hint_at_last(notebook: Notebook) -> Text {
  chance: Chance = if notebook.readings_left() > 0 {
    best_chance(notebook.layout, notebook.readings)
  } else {
    :hopeless
  }

  match chance {
    :sure(index) => "One reading will settle it. Try:\n  read {index + 1}"
    :lucky(index) => "Only luck can prove it now. Try:\n  read {index + 1}"
    :hopeless => "This case can't be proved now."
  }
}

// The detective's plan doesn't fit, and its first step may be worth nothing by itself. So that's
// only taken if it leaves enough readings to check some suspect.
fn hint_when_short(notebook: Notebook, lead: Lead) -> Text {
  proved require is_in_play(notebook)

  // None of these can be taken for the hint that promises a win from the last reading.
  claim not result.starts_with("One reading will settle it.")

  left = notebook.readings_left()
  checks = spot_checks(notebook.layout, notebook.readings)
  cheapest = checks.min_by(check => check.belts.size) else panic("the cheat can always be caught")
  if cheapest.belts.size > left {
    return "I see no sure way with so few readings. You may need luck, or a fresh start."
  }

  first_check = steps(Group.of([cheapest.suspect]), cheapest.belts)
  if Set.of(checks.flat_map(check => check.belts)).size <= left {
    return "You still have enough readings to check each suspect in turn. Try:\n{first_check}"
  }

  outlook = "My plan may take {lead.worst_case} readings, and you have {left}. With luck:"
  if checks.any(check => Set.of(lead.belts).union(Set.of(check.belts)).size <= left) {
    "{outlook}\n{steps(lead.boundary, lead.belts)}"
  } else {
    "{outlook}\n{first_check}"
  }
}

fn steps(boundary: Group, belts: [Int]) -> Text {
  require every index in belts { index < max_belts }

  "  boundary {letters(boundary)}\n  read {numbers(belts)}"
}

// If the suspect is the cheat, reading these belts proves it.
data SpotCheck { suspect: Part, belts: List<Int> }

// Leaves out any suspect that its own belts could never convict, as no case has its plug there.
fn spot_checks(layout: Layout, readings: Readings) -> List<SpotCheck> {
  require readings.size == layout.belts.size

  // The cheat is never left out.
  claim every machine: Machine {
    if machine.layout == layout and is_fair(machine, readings) {
      any check in result { check.suspect == machine.plug }
    }
  } by {
    spec later = machine.meter(
      range_list(0, layout.belts.size)
        .filter(index => readings[index] is not none or layout.can_reach(index))
    )
    own_belts_convict(machine, later)
    prove could_follow(layout, readings, later)
  }

  // Once its belts are read, a boundary around it shows the plug.
  claim every machine: Machine {
    every check in result {
      every later: List<Watts?> {
        if machine.layout == layout
            and is_fair(machine, readings)
            and check.suspect == machine.plug
            and agrees(machine, later)
            and (every index, reading in later {
              reading is not none or (readings[index] is none and not check.belts.has(index))
            }) {
          is_overdrawn(layout, later, Group {}.with_part(machine.plug))
        }
      }
    }
  } by {
    // Every belt of the cheat's that can be reached has now been read.
    own_belts_convict(machine, later)
  }

  evidence.suspects(layout, readings)
    .filter(suspect => could_be_caught(layout, readings, Group {}.with_part(suspect)))
    .map(suspect => SpotCheck {
      suspect,
      belts: layout.belts_where((index, belt) => {
        belt.touches(suspect) and can_still_read(layout, readings, index)
      }),
    })
}
