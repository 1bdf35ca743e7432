import random { Rng }
import ./blueprint { Level }
import ./evidence
import ./game { Game }
import ./mystery { Mystery }
import ./session

// The player has read belts at random, and has at most three readings left.
fn late_game(mystery: Mystery, edit rng: Rng) -> Game {
  reachable = mystery.machine.layout.belts_where((_, belt) => not belt.is_caged)
  var game = Game.new(mystery)
  game.read(rng.sample(reachable, mystery.allowance - rng.between(1, 3)))
  game
}

// Types what the hints say, lucky or not, until they make an accusation or have nothing to suggest.
fn hints_win(take game: Game) -> Bool {
  for _ in 0..2 * game.notebook.layout.losses.size {
    suggestions = hint(game.notebook).lines()[1..].map(line => "{line}")
    if suggestions.is_empty() { return false }
    for line in suggestions {
      reply = session.respond(edit game, line) else panic("the line isn't blank")
      if reply.ends_game { return reply.text.contains("\nPROVED.") }
    }
  }

  panic("the hints went round in circles")
}

// A player with no plan meters all that touches the suspects. The one thing that they know is that
// a case is never set with its plug at the far end of a caged belt.
fn plodder_wins(take game: Game) -> Bool {
  layout = game.notebook.layout
  suspects = evidence.suspects(layout, game.notebook.readings)
    .filter(part => not layout.belts.any(belt => belt.is_caged and belt.to == part))
  belts = layout.belts_where((_, belt) => {
    not belt.is_caged and suspects.any(part => belt.touches(part))
  })

  game.read(belts) catch :too_few_readings(_, _) { return false }
  evidence.suspects(layout, game.notebook.readings).size == 1
}

test "when the plan doesn't fit, a hint's gamble leaves enough to check a suspect" {
  set_time_limit(120s)
  var gambles = 0
  for number in 0..50 {
    mystery = Mystery.new(:normal, u32(number))
    layout = mystery.machine.layout
    var rng = random.new(number)
    for _ in 0..10 {
      var game = late_game(mystery, edit rng)
      suspects = evidence.suspects(layout, game.notebook.readings)
      for boundary in evidence.argument(layout, game.notebook.readings) { game.draw(boundary) }
      (_, some(gamble)) = hint(game.notebook).cut_text("With luck:") else continue
      for line in gamble.lines() { _ = session.respond(edit game, line) }
      gambles += 1

      expect suspects.any(part => {
        unread = layout.belts_where((index, belt) => {
          belt.touches(part) and not belt.is_caged and game.notebook.readings[index] is none
        })

        unread.size <= game.notebook.readings_left()
      })
    }
  }

  expect gambles > 0
}

// Only about one such game in a thousand is hard to get right, so it takes many.
test "late in a game, the hints win whenever metering every suspect would" {
  set_time_limit(120s)
  level = each(Level.easy, Level.normal)
  for number in 0..250 {
    mystery = Mystery.new(level, u32(number))
    var rng = random.new(number)
    for _ in 0..40 {
      game = late_game(mystery, edit rng)
      if plodder_wins(game) { expect hints_win(game) }
    }
  }
}
