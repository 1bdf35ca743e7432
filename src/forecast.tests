// Checks the hints for a last reading against a slow model, which knows nothing of boundaries. It
// goes through machines, a figure at a time.
import random
import ./blueprint { Level }
import ./hint { Hint }
import ./model { could_be_plugged, find_power }
import ./mystery { Mystery }
import ./notebook { Notebook }
import ./player { draw_argument, follow_hints, late_game }

fn plugs_that_fit(layout: Layout, readings: [Watts?]) -> List<Part> {
  layout.parts().filter(part => could_be_plugged(layout, readings, part))
}

fn supposing(take readings: List<Watts?>, index: Int, watts: Watts) -> List<Watts?> {
  readings[index] = watts
  readings
}

// The power of one machine for each figure that the belt could show, with the plug in that part.
fn machines_along(layout: Layout, readings: [Watts?], plug: Part, index: Int) -> List<List<Int>> {
  first = find_power(layout, readings, plug) else panic("the plug fits the readings")

  // A belt can only carry more than this round a loop of unread belts, which changes nothing.
  limit = readings.sum(reading => Int(reading else 0)) + layout.losses.sum()
  var machines: List<List<Int>> = [first]
  for step in [-1, 1] {
    var watts = first[index] + step
    while 0 <= watts <= limit {
      machines.push(find_power(layout, supposing(readings, index, watts), plug) else break)
      watts += step
    }
  }

  machines
}

// Whether some machine with this plug gives the readings, and its reachable belts prove its case.
fn could_be_set(layout: Layout, readings: [Watts?], plug: Part) -> Bool {
  cage = layout.belts.find_where(belt => belt.is_caged and belt.touches(plug)) else return true
  machines_along(layout, readings, plug, cage).any(power => {
    reachable = List.filled_by(power.size, index => {
      if layout.can_reach(index) { Watts.of(power[index]) } else { none }
    })

    plugs_that_fit(layout, reachable) == [plug]
  })
}

// Whether some possible figure on the belt would prove the case, and whether some wouldn't.
fn outcomes(layout: Layout, readings: [Watts?], index: Int) -> (Bool, Bool) {
  plugs = plugs_that_fit(layout, readings)
  var could_win = false, could_lose = false
  for plug in plugs {
    // The part that drives a caged belt could always have supplied what the other end gives out.
    if layout.belts.any(belt => belt.is_caged and belt.to == plug) { continue }
    for power in machines_along(layout, readings, plug, index) {
      later = supposing(readings, index, power[index])
      if plugs.all(other => other == plug or not could_be_plugged(layout, later, other)) {
        could_win = true
      } else if not could_lose {
        could_lose = could_be_set(layout, later, plug)
      }
    }
  }

  (could_win, could_lose)
}

fn model_hint(notebook: Notebook) -> Hint {
  var lucky: Int? = none
  for index, belt in notebook.layout.belts {
    if notebook.readings_left() == 0 or belt.is_caged or notebook.readings[index] is not none {
      continue
    }

    (could_win, could_lose) = outcomes(notebook.layout, notebook.readings, index)
    if not could_lose { return :sure_reading(index) }
    if could_win and lucky is none { lucky = index }
  }

  match lucky {
    some(index) => :lucky_reading(index)
    none => :lost
  }
}

test "with one reading left or none, a hint is sure if it can be, and else lucky if it can be" (
  level: Level,
  number: u32,
) {
  set_time_limit(120s)
  mystery = Mystery.new(level, number)
  layout = mystery.machine.layout
  var rng = random.new(number)
  for left in [1, 1, 1, 0] {
    var game = late_game(mystery, left, edit rng)
    draw_argument(edit game)
    given = hint.choose(game.notebook)
    if plugs_that_fit(layout, game.notebook.readings).size == 1 {
      expect given is :accuse(_)
    } else if detective.readings_needed(layout, game.notebook.readings) <= left {
      expect given is :follow_plan(_, _) and follow_hints(game) == :sure_win
    } else {
      expect given == model_hint(game.notebook)
    }
  }
}
