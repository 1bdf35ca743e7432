import random { Rng }
import ./blueprint { Level }
import ./detective
import ./evidence
import ./game { Game }
import ./layout { Belt }
import ./model { could_be_plugged, find_power }
import ./mystery { Mystery }
import ./player { draw_argument }
import ./session

// The player has read belts at random, until this many readings are left.
fn late_game(mystery: Mystery, left: Int, edit rng: Rng) -> Game {
  reachable = mystery.machine.layout.belts_where((_, belt) => not belt.is_caged)
  var game = Game.new(mystery)
  game.read(rng.sample(reachable, mystery.allowance - left))
  game
}

// Types what the hints say, lucky or not, until they make an accusation or have nothing to suggest.
fn hints_win(take game: Game) -> Bool {
  for _ in 0..2 * game.notebook.layout.part_count() {
    suggestions = hint(game.notebook).lines()[1..].map(line => "{line}")
    if suggestions.is_empty() { return false }
    for line in suggestions {
      reply = session.respond(edit game, line) else panic("the line isn't blank")
      if reply.ends_game { return reply.text.contains("\nPROVED.") }
    }
  }

  panic("the hints went round in circles")
}

// A player with no plan meters all that touches the suspects. The one thing that they know is that
// a case is never set with its plug at the far end of a caged belt.
fn plodder_wins(take game: Game) -> Bool {
  layout = game.notebook.layout
  suspects = evidence.suspects(layout, game.notebook.readings)
    .filter(part => not layout.belts.any(belt => belt.is_caged and belt.to == part))
  belts = layout.belts_where((_, belt) => {
    not belt.is_caged and suspects.any(part => belt.touches(part))
  })

  game.read(belts) catch :too_few_readings(_, _) { return false }
  evidence.suspects(layout, game.notebook.readings).size == 1
}

test "when the plan doesn't fit, a hint's gamble leaves enough to check a suspect" {
  set_time_limit(120s)
  var gambles = 0
  for number in 0..50 {
    mystery = Mystery.new(:normal, u32(number))
    layout = mystery.machine.layout
    var rng = random.new(number)
    for _ in 0..10 {
      var game = late_game(mystery, rng.between(1, 3), edit rng)
      suspects = evidence.suspects(layout, game.notebook.readings)
      draw_argument(edit game)
      (_, some(gamble)) = hint(game.notebook).cut_text("With luck:") else continue
      for line in gamble.lines() { _ = session.respond(edit game, line) }
      gambles += 1

      expect suspects.any(part => {
        unread = layout.belts_where((index, belt) => {
          belt.touches(part) and not belt.is_caged and game.notebook.readings[index] is none
        })

        unread.size <= game.notebook.readings_left()
      })
    }
  }

  expect gambles > 0
}

test "a hint sees no sure way if two readings can't check any suspect" {
  // Each of the four parts has three belts.
  belts = [(0, 1), (1, 2), (2, 3), (3, 0), (0, 2), (1, 3)].map(((from, to)) => Belt { from, to })
  layout = Layout { columns: 2, losses: [1, 2, 3, 4], belts }
  notebook = Notebook { layout, allowance: 2, readings: List.filled(belts.size, none) }
  expect hint(notebook).starts_with("I see no sure way")
}

// Only about one such game in a thousand is hard to get right, so it takes many.
test "late in a game, the hints win whenever metering every suspect would" {
  set_time_limit(120s)
  level = each(Level.easy, Level.normal)
  for number in 0..250 {
    mystery = Mystery.new(level, u32(number))
    var rng = random.new(number)
    for _ in 0..40 {
      game = late_game(mystery, rng.between(1, 3), edit rng)
      if plodder_wins(game) { expect hints_win(game) }
    }
  }
}

// The rest is a model of the hints for a last reading. It goes through machines, a figure at a
// time.

fn plugs_that_fit(layout: Layout, readings: [Watts?]) -> List<Part> {
  layout.parts().filter(part => could_be_plugged(layout, readings, part))
}

fn supposing(take readings: List<Watts?>, index: Int, watts: Watts) -> List<Watts?> {
  readings[index] = watts
  readings
}

// The power of one machine for each figure that the belt could show, with the plug in that part.
fn machines_along(layout: Layout, readings: [Watts?], plug: Part, index: Int) -> List<List<Int>> {
  first = find_power(layout, readings, plug) else panic("the plug fits the readings")

  // A belt can only carry more than this round a loop of unread belts, which changes nothing.
  limit = readings.sum(reading => Int(reading else 0)) + layout.losses.sum()
  var machines: List<List<Int>> = [first]
  for step in [-1, 1] {
    var watts = first[index] + step
    while 0 <= watts <= limit {
      machines.push(find_power(layout, supposing(readings, index, watts), plug) else break)
      watts += step
    }
  }

  machines
}

// Whether some machine with this plug gives the readings, and its reachable belts prove its case.
fn could_be_set(layout: Layout, readings: [Watts?], plug: Part) -> Bool {
  cage = layout.belts.find_where(belt => belt.is_caged and belt.touches(plug)) else return true
  machines_along(layout, readings, plug, cage).any(power => {
    reachable = List.filled_by(power.size, index => {
      if layout.can_reach(index) { Watts.of(power[index]) } else { none }
    })

    plugs_that_fit(layout, reachable) == [plug]
  })
}

// Whether some possible figure on the belt would prove the case, and whether some wouldn't.
fn outcomes(layout: Layout, readings: [Watts?], index: Int) -> (Bool, Bool) {
  plugs = plugs_that_fit(layout, readings)
  var could_win = false, could_lose = false
  for plug in plugs {
    // The part that drives a caged belt could always have supplied what the other end gives out.
    if layout.belts.any(belt => belt.is_caged and belt.to == plug) { continue }
    for power in machines_along(layout, readings, plug, index) {
      later = supposing(readings, index, power[index])
      if plugs.all(other => other == plug or not could_be_plugged(layout, later, other)) {
        could_win = true
      } else if not could_lose {
        could_lose = could_be_set(layout, later, plug)
      }
    }
  }

  (could_win, could_lose)
}

fn model_hint(notebook: Notebook) -> Text {
  var lucky: Int? = none
  for index, belt in notebook.layout.belts {
    if notebook.readings_left() == 0 or belt.is_caged or notebook.readings[index] is not none {
      continue
    }

    (could_win, could_lose) = outcomes(notebook.layout, notebook.readings, index)
    if not could_lose {
      return "One reading will settle it. Try:\n  read {index + 1}"
    }

    if could_win and lucky is none { lucky = index }
  }

  match lucky {
    some(index) => "Only luck can prove it now. Try:\n  read {index + 1}"
    none => "This case can't be proved now."
  }
}

test "with one reading left or none, a hint is sure if it can be, and else lucky if it can be" (
  level: Level,
  number: u32,
) {
  set_time_limit(120s)
  mystery = Mystery.new(level, number)
  layout = mystery.machine.layout
  var rng = random.new(number)
  for left in [1, 1, 1, 0] {
    var game = late_game(mystery, left, edit rng)
    draw_argument(edit game)
    given = hint(game.notebook)
    if plugs_that_fit(layout, game.notebook.readings).size == 1 {
      expect given.starts_with("You have all")
    } else if detective.readings_needed(layout, game.notebook.readings) <= left {
      expect given.starts_with("You can still prove") and hints_win(game)
    } else {
      expect given == model_hint(game.notebook)
    }
  }
}
