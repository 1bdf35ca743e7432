// What the tests of several modules do as a player.
import random { Rng }
import ./evidence
import ./game { Game }
import ./hint { Hint }
import ./mystery { Mystery }
import ./session { Reply }
import ./tour { Tour }

// In this case the plug is in the Drum, belts 9 and 12 are caged, and there are 8 readings.
pub fn new_game() -> Game { Game.new(Mystery.new(:normal, 7)) }

// The player has read belts at random, until this many readings are left.
pub fn late_game(mystery: Mystery, left: Int, edit rng: Rng) -> Game {
  reachable = mystery.machine.layout.belts_where((_, belt) => not belt.is_caged)
  var game = Game.new(mystery)
  game.read(rng.sample(reachable, mystery.allowance - left))
  game
}

pub trait Playable { reply_to(edit self, line: Str) -> Reply? }

pub Game is Playable {
  fn reply_to(edit self, line: Str) -> Reply? { session.respond(edit self, line) }
}

pub Tour is Playable {
  fn reply_to(edit self, line: Str) -> Reply? { @respond(line) }
}

// Types a line that mustn't end play, and whose reply has to fit a terminal.
pub fn say<T: Playable>(edit played: T, line: Str) -> Text {
  reply = played.reply_to(line) else panic("the line isn't blank")
  expect not reply.ends_game
  expect reply.text.lines().all(printed => printed.size < 80)
  reply.text
}

// Draws the boundaries that between them clear all that the readings can.
pub fn draw_argument(edit game: Game) { draw_some_of_argument(edit game, () => true) }

pub fn draw_some_of_argument(edit game: Game, should_draw: fn() -> Bool) {
  for boundary in evidence.argument(game.notebook.layout, game.notebook.readings) {
    if should_draw() { game.draw(boundary) }
  }
}

pub fn promises_a_proof(given: Hint) -> Bool {
  match given {
    :draw(_) | :accuse(_) | :follow_plan(_, _) | :check_each(_) | :sure_reading(_) => true
    :gamble(_, _, _) | :no_sure_way | :lucky_reading(_) | :lost => false
  }
}

// Types what the hints say, lucky or not, until they make an accusation or have nothing to suggest.
pub fn hints_win(take game: Game) -> Bool {
  for _ in 0..2 * game.notebook.layout.part_count() {
    suggestions = hint.choose(game.notebook).wording().lines()[1..].map(line => "{line}")
    if suggestions.is_empty() { return false }
    for line in suggestions {
      reply = session.respond(edit game, line) else panic("the line isn't blank")
      if reply.ends_game { return reply.text.contains("\nPROVED.") }
    }
  }

  panic("the hints went round in circles")
}
