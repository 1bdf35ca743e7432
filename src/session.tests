import random
import ./blueprint { Level }
import ./layout { letter }
import ./player { draw_some_of_argument, new_game, say }
import ./sheet { letters }

table Slip   | line: Str              | answer: Str {
  gibberish  | "xyzzy"                | "That's not a command. Try: help"
  no_tour    | "next"                 | "That's not a command. Try: help"
  bare_verb  | "read"                 | "Write it like this: read BELT..."
  wrong_belt | "read 1 16"            | "There's no belt \"16\". They go from 1 to 15."
  wrong_part | "b am"                 | "There's no part \"am\". They go from A to L."
  escape     | "b \u{1b}[2j"          | "There's no part \"\u{fffd}[2j\". They go from A to L."
  caged      | "read 1 9"             | "Belt 9 is caged, out of your meter's reach. Nothing was read."
  greedy     | "r 1 2 3 4 5 6 7 8 10" | "That takes 9 readings, and you have 8. Nothing was read."
  bluff      | "accuse d 4"           | "You haven't read belt 4, so you can't cite it. Nobody was accused."
  bare_trial | "rehearse d"           | "Write it like this: rehearse PART BELT..., or rehearse PART all"
  rash_trial | "rehearse d 4"         | "You haven't read belt 4, so you can't cite it. Nobody was accused."
}

test "a slip is explained, and costs nothing" {
  slip = each(Slip.all)
  var game = new_game()
  expect say(edit game, slip.line) == slip.answer
  expect game.notebook == new_game().notebook
}

test "a reading writes up the boundaries that it decides, and no others" {
  var game = new_game()
  _ = say(edit game, "b cd")
  _ = say(edit game, "b ab")
  expect not say(edit game, "r 3").contains("Boundary")
  expect say(edit game, "r 3 5 6") == """
    Meter on belt 3, C to B: 72 W (already read)
    Meter on belt 5, G to C: 6 W
    Meter on belt 6, H to D: 21 W
    Boundary around C D
      in    belt 5, G to C        6 W
      in    belt 6, H to D       21 W
      out   belt 3, C to B       72 W
      lost  as posted            10 W
      out + lost - in            55 W
    55 W come from nowhere. The plug is inside.
    Readings left: 5 of 8. Suspects: C D
    """
  expect say(edit game, "notes") == """
    Meter on belt 3, C to B: 72 W
    Meter on belt 5, G to C: 6 W
    Meter on belt 6, H to D: 21 W
    Boundary around C D: holds the plug
    Boundary around A B: undecided
    Readings left: 5 of 8. Suspects: C D
    """
  expect say(edit game, "map").count("cleared") == 10
}

test "a boundary that balances crosses off its own parts" {
  var game = new_game()
  _ = say(edit game, "b c")
  expect say(edit game, "r 3 4 5").ends_with("Suspects: A B D E F G H I J K L")
  expect say(edit game, "notes").contains("\nBoundary around C: clear\n")
}

test "a boundary with a cage going in and one coming out asks for no readings" {
  var game = new_game()
  expect not say(edit game, "b gkl").contains(": read ")
}

test "a boundary asks for no readings that could only take it further from being decided" {
  // Only a caged belt drives the Hub, and it already gives out more than the plug supplies.
  var game = Game.new(Mystery.new(:normal, 13))
  _ = say(edit game, "r 12")
  expect not say(edit game, "b h").contains(": read ")
}

test "a boundary asks for no reading once others show which side has the plug" {
  var game = new_game()
  _ = say(edit game, "read 4 6")
  expect say(edit game, "boundary H").contains("but you could: read 10\n")
  _ = say(edit game, "boundary D")

  // The last of these has a cage going in and one coming out.
  (parts, side) = each(("H", "outside"), ("D H", "inside"), ("A", "outside"), ("G K L", "outside"))
  expect say(edit game, "boundary {parts}")
    .contains("\nUndecided, but your other boundaries show that the plug is {side}.\n")
  expect say(edit game, "notes").contains("\nBoundary around {parts}: undecided\n")
}

test "an undecided sheet names a side exactly when the status line's suspects are all on it" (
  level: Level,
  number: u32,
) {
  set_time_limit(120s)
  mystery = Mystery.new(level, number)
  everyone = mystery.machine.layout.parts()
  var game = Game.new(mystery), rng = random.new(number)
  for belt in mystery.solution {
    game.read([belt])
    draw_some_of_argument(edit game, () => rng.chance(0.5))

    for _ in 0..10 {
      parts = letters(Group.of(rng.sample(everyone, rng.between(1, everyone.size))))
      reply = respond(edit game, "boundary {parts}") else panic("the line isn't blank")
      lines = reply.text.lines()
      [conclusion, status_line] = lines.last_items(2) else panic("a sheet has more lines")
      if not conclusion.starts_with("Undecided") { continue }

      listed = everyone.filter(part => status_line.words().has(letter(part)))
      held = listed.count(part => parts.contains(letter(part)))
      if held == 0 or held == listed.size {
        side = if parts.contains(letter(mystery.machine.plug)) { "inside" } else { "outside" }
        expect conclusion == "Undecided, but your other boundaries show that the plug is {side}."
      } else {
        expect not conclusion.contains("plug")
      }
    }
  }
}

test "a boundary doesn't take \"and\" for parts" {
  var game = Game.new(Mystery.new(:hard, 3))
  expect say(edit game, "boundary A and B").lines()[0] == "Boundary around A B"
  expect say(edit game, "b Axle, Bellows, AND Cam").lines()[0] == "Boundary around A B C"
  expect say(edit game, "boundary and") == "Write it like this: boundary PART..."
  expect say(edit game, "boundary adn").lines()[0] == "Boundary around A D N"
  expect say(edit game, "boundary band of").lines()[0] == "Boundary around A B D F N O"
}

test "play goes on once the meter is spent" {
  var game = new_game()
  _ = say(edit game, "r 1 2 3 4 5 6 7 8")
  expect say(edit game, "r 10").starts_with("Your meter is spent.")
  expect say(edit game, "b d").ends_with("is left to accuse.")
  expect say(edit game, "help").contains("out + lost - in = 0")
}

test "a hint costs points, unless it's word for word one that was given before" {
  var game = new_game()
  expect say(edit game, "score") == "Hints taken: 0. A proof now would score 130 at most."
  first = say(edit game, "hint")
  _ = say(edit game, "b a")
  expect say(edit game, "hint") == first
  expect say(edit game, "score") == "Hints taken: 1. A proof now would score 120 at most."

  _ = say(edit game, "r 4 6")
  expect say(edit game, "hint") != first
  expect say(edit game, "score") == "Hints taken: 2. A proof now would score 90 at most."
  expect game.notebook.readings_left() == 6
}

test "the score that's in prospect is never under the least for a proof" {
  var game = new_game()
  for belt in [1, 2, 3, 5, 7, 8, 10, 11] {
    _ = say(edit game, "r {belt}")
    _ = say(edit game, "hint")
  }

  expect say(edit game, "score") == "Hints taken: 6. A proof now would score 10 at most."
}

test "help explains the points" {
  var game = new_game()
  expect say(edit game, "help").contains("A proof scores 50 points, and 10 more for each reading")
}

fn rehearsal_after(first_line: Str, accusation: Str) -> Text {
  var game = new_game()
  _ = say(edit game, first_line)
  say(edit game, "rehearse {accusation}")
}

test rehearsal_after {
  "r 4 6", "d all"   => "Rehearsal: PROVED."
  "r 4 6", "d 4"     => "Rehearsal: NOT PROVED. That doesn't mean that you have the right part."
  "r 4 6", "c all"   => "Rehearsal: WRONG."

  // A reading that isn't cited is no secret, so it still shows that a part is honest.
  "r 4 6", "c 4"     => "Rehearsal: WRONG."

  // These readings leave just the Cam and the Drum, and a rehearsal mustn't tell them apart.
  "r 3 5 6", "a all" => "Rehearsal: WRONG."
  "r 3 5 6", "c all" => "Rehearsal: NOT PROVED. That doesn't mean that you have the right part."
  "r 3 5 6", "d all" => "Rehearsal: NOT PROVED. That doesn't mean that you have the right part."
}

test "a rehearsal leaves the rest of the game as it would have been" {
  var game = new_game()
  for line in ["hint", "r 4 6", "b cd"] { _ = say(edit game, line) }
  var unrehearsed = copy game
  line = each("rehearse d all", "rehearse d 4", "rehearse a all")
  expect say(edit game, line).starts_with("Rehearsal: ")
  expect say(edit game, line) == "You've had your rehearsal for this case."
  for later in ["map", "notes", "score", "hint", "r 5", each("accuse d all", "accuse a 4")] {
    expect respond(edit game, later) == respond(edit unrehearsed, later)
  }
}

// Two cases with the same map, and their plugs in different parts.
fn twin_cases(level: Level, seed: u32) -> (Mystery, Mystery) {
  var rng = random.new(seed)
  layout = blueprint.design(level, edit rng)
  one = Mystery.on_layout(level, layout, edit rng)
  loop {
    other = Mystery.on_layout(level, layout, edit rng)
    if other.machine.plug != one.machine.plug { return (one, other) }
  }
}

test "two plugs look the same until a reading tells them apart" (level: Level, seed: u32) {
  set_time_limit(120s)
  (one, other) = twin_cases(level, seed)
  var game = Game.new(one), twin = Game.new(other)
  expect report.opening(game.notebook) == report.opening(twin.notebook)

  layout = one.machine.layout
  is_alike = List.filled_by(layout.belts.size, index => {
    one.machine.power[index] == other.machine.power[index]
  })

  reachable = layout.belts_where((index, _) => layout.can_reach(index))
  var lines: List<Text> = ["help", "hint", "xyzzy", "read {sheet.numbers(reachable)}"]
  for part in 0..layout.part_count() { lines += ["b {letter(part)}", "accuse {letter(part)} 1"] }
  for index, belt in layout.belts {
    if belt.is_caged or is_alike[index] { lines.push("read {index + 1}") }
  }

  for line in lines + ["map", "notes", "hint", "score", "help", "quit"] {
    expect respond(edit game, line) == respond(edit twin, line)
  }
}

test "a rehearsal doesn't tell two plugs apart" (level: Level, seed: u32) {
  set_time_limit(120s)
  (one, other) = twin_cases(level, seed)
  var game = Game.new(one), twin = Game.new(other)
  line = "rehearse {letter(one.machine.plug)} all"
  expect say(edit game, line) == say(edit twin, line)
}
