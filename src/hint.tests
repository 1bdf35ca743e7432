import random
import ./blueprint { Level }
import ./evidence
import ./game { Game }
import ./layout { Belt }
import ./mystery { Mystery }
import ./player { draw_argument, follow_hints, late_game, new_game, promises_a_proof, say }
import ./session

test "each kind of hint has its own words" {
  step = Step { boundary: Group.of([0, 2]), belts: [3, 4] }
  commands = "\n  boundary A C\n  read 4 5"
  expect Hint.draw(step.boundary).wording()
    == "Your readings show more than you've totaled. Try:\n  boundary A C"
  expect Hint.accuse(Group.of([3])).wording() == "You have all that you need:\n  accuse D all"
  expect Hint.follow_plan(step, 3).wording()
    == "You can still prove it in 3 more readings at most. Try:{commands}"
  expect Hint.check_each(step).wording()
    == "You still have enough readings to check each suspect in turn. Try:{commands}"
  expect Hint.gamble(step, 3, 2).wording()
    == "My plan may take 3 readings, and you have 2. With luck:{commands}"
  expect Hint.no_sure_way.wording()
    == "I see no sure way with so few readings. You may need luck, or a fresh start."
  expect Hint.sure_reading(4).wording() == "One reading will settle it. Try:\n  read 5"
  expect Hint.lucky_reading(4).wording() == "Only luck can prove it now. Try:\n  read 5"
  expect Hint.lost.wording() == "This case can't be proved now."
}

test "a player who types just what the hints say always proves the case" (
  level: Level,
  number: u32,
) {
  set_time_limit(120s)
  expect follow_hints(Game.new(Mystery.new(level, number))) == :sure_win
}

// Some of these belts are caged, and on the smaller levels some belts and parts don't exist.
type BeltNumber = Int where 1 <= it <= 21
type Move = read(BeltNumber) | boundary(Group) | look
type Moves = List<Move> where it.size <= 12

test "after any moves, a hint that promises a proof leads to one" (
  level: Level,
  number: u32,
  moves: Moves,
) {
  set_time_limit(120s)
  var game = Game.new(Mystery.new(level, number))
  for move in moves {
    line = match move {
      :read(belt) => "read {belt}"
      :boundary(group) => "boundary {letters(group)}"
      :look => "map"
    }

    expect session.respond(edit game, line)?.ends_game == false
  }

  draw_argument(edit game)
  given = choose(game.notebook)
  expect say(edit game, "hint") == given.wording()
  if promises_a_proof(given) { expect follow_hints(game) == :sure_win }
}

test "a hint points out a boundary that's been paid for but not drawn" {
  var game = new_game()
  _ = say(edit game, "r 4 6")
  expect say(edit game, "hint") == "Your readings show more than you've totaled. Try:\n  boundary D"
  _ = say(edit game, "b d")
  expect say(edit game, "hint") == "You have all that you need:\n  accuse D all"
}

test "a hint admits it when readings have been wasted" {
  var game = new_game()
  _ = say(edit game, "r 1 2 7 8 13 14")
  _ = say(edit game, "b bcdghkl")
  expect say(edit game, "hint").starts_with("My plan may take 5 readings, and you have 2.")
  _ = say(edit game, "r 3 15")
  _ = say(edit game, "b cdghk")
  expect say(edit game, "hint") == "This case can't be proved now."
}

test "a hint doesn't throw away a win that's still sure" {
  // That leaves B, E and F, and one reading. A caged belt drives B, and belt 7 goes from E to F.
  var game = Game.new(Mystery.new(:easy, 21))
  _ = say(edit game, "r 2 3 5 6 8 9")
  _ = say(edit game, "b bef")
  expect say(edit game, "hint").ends_with("\n  read 7")
  expect follow_hints(game) == :sure_win
}

fn hint_after(level: Level, number: u32, belts: Str, parts: Str) -> Text {
  var game = Game.new(Mystery.new(level, number))
  _ = say(edit game, "read {belts}")
  _ = say(edit game, "boundary {parts}")
  say(edit game, "hint")
}

test "a hint finds a last reading that's sure to win" {
  (level, number, belts, parts, sure) = each(
    (Level.normal, 1496, "2 4 6 7 9 10 11", "B C D", 5),
    (Level.easy, 1354, "1 3 6 7 8 10", "F H I", 11),
    (Level.hard, 56, "5 9 11 12 15 16 21", "E F", 8),

    // These could only fail if a caged belt carried exactly the plug's power, or more.
    (Level.easy, 356, "4 5 8 9 10 11", "A B C", 3),
    (Level.normal, 486, "3 5 6 9 12 14 15", "I J", 7),
  )
  expect hint_after(level, u32(number), belts, parts)
    == "One reading will settle it. Try:\n  read {sure}"
}

test "a hint says when the last reading needs luck, and when no luck could help" {
  expect hint_after(:easy, 31, "2 3 5 8 9 10", "A B D E G")
    == "Only luck can prove it now. Try:\n  read 7"
  expect hint_after(:easy, 31, "2 3 5 7 8 9 10", "A B D E") == "This case can't be proved now."
  expect hint_after(:hard, 28, "3 10 14 15 18 19 20 21", "A B E F")
    == "This case can't be proved now."
}

// A player with no plan meters all that touches the suspects. The one thing that they know is that
// a case is never set with its plug at the far end of a caged belt.
fn plodder_wins(take game: Game) -> Bool {
  layout = game.notebook.layout
  suspects = evidence.suspects(layout, game.notebook.readings)
    .filter(part => not layout.belts.any(belt => belt.is_caged and belt.to == part))
  belts = layout.belts_where((_, belt) => {
    not belt.is_caged and suspects.any(part => belt.touches(part))
  })

  game.read(belts) catch :too_few_readings(_, _) { return false }
  evidence.suspects(layout, game.notebook.readings).size == 1
}

test "when the plan doesn't fit, a hint's gamble leaves enough to check a suspect" {
  set_time_limit(120s)
  var gambles = 0
  for number in 0..50 {
    mystery = Mystery.new(:normal, u32(number))
    layout = mystery.machine.layout
    var rng = random.new(number)
    for _ in 0..10 {
      var game = late_game(mystery, rng.between(1, 3), edit rng)
      suspects = evidence.suspects(layout, game.notebook.readings)
      draw_argument(edit game)
      given = choose(game.notebook)
      if given is not :gamble(_, _, _) { continue }
      for line in given.wording().lines()[1..] { _ = session.respond(edit game, line) }
      gambles += 1

      expect suspects.any(part => {
        unread = layout.belts_where((index, belt) => {
          belt.touches(part) and not belt.is_caged and game.notebook.readings[index] is none
        })

        unread.size <= game.notebook.readings_left()
      })
    }
  }

  expect gambles > 0
}

test "a hint sees no sure way if two readings can't check any suspect" {
  // Each of the four parts has three belts.
  belts = [(0, 1), (1, 2), (2, 3), (3, 0), (0, 2), (1, 3)].map(((from, to)) => Belt { from, to })
  layout = Layout { columns: 2, losses: [1, 2, 3, 4], belts }
  notebook = Notebook { layout, allowance: 2, readings: List.filled(belts.size, none) }
  expect choose(notebook) == :no_sure_way
}

// Only about one such game in a thousand is hard to get right, so it takes many.
test "late in a game, the hints win whenever metering every suspect would" {
  set_time_limit(120s)
  level = each(Level.easy, Level.normal)
  for number in 0..250 {
    mystery = Mystery.new(level, u32(number))
    var rng = random.new(number)
    for _ in 0..40 {
      game = late_game(mystery, rng.between(1, 3), edit rng)
      if plodder_wins(game) { expect follow_hints(game) != :no_win }
    }
  }
}
