// What the tests of several modules do as a player.
import random { Rng }
import ./evidence
import ./game { Game }
import ./hint { Hint }
import ./mystery { Mystery }
import ./session { Reply }
import ./tour { Tour }

// In this case the plug is in the Drum, belts 9 and 12 are caged, and there are 8 readings.
pub fn new_game() -> Game { Game.new(Mystery.new(:normal, 7)) }

// The player has read belts at random, until this many readings are left.
pub fn late_game(mystery: Mystery, left: Int, edit rng: Rng) -> Game {
  reachable = mystery.machine.layout.belts_where((_, belt) => not belt.is_caged)
  var game = Game.new(mystery)
  game.read(rng.sample(reachable, mystery.allowance - left))
  game
}

pub trait Playable { reply_to(edit self, line: Str) -> Reply? }

pub Game is Playable {
  fn reply_to(edit self, line: Str) -> Reply? { session.respond(edit self, line) }
}

pub Tour is Playable {
  fn reply_to(edit self, line: Str) -> Reply? { @respond(line) }
}

fn fits_a_terminal(text: Str) -> Bool { text.lines().all(line => line.size < 80) }

// Types a line that mustn't end play.
pub fn say<T: Playable>(edit played: T, line: Str) -> Text {
  reply = played.reply_to(line) else panic("the line isn't blank")
  expect not reply.ends_game
  expect fits_a_terminal(reply.text)
  reply.text
}

// Draws the boundaries that between them clear all that the readings can.
pub fn draw_argument(edit game: Game) { draw_some_of_argument(edit game, () => true) }

pub fn draw_some_of_argument(edit game: Game, should_draw: fn() -> Bool) {
  for boundary in evidence.argument(game.notebook.layout, game.notebook.readings) {
    if should_draw() { game.draw(boundary) }
  }
}

pub fn promises_a_proof(given: Hint) -> Bool {
  match given {
    :draw(_) | :accuse(_) | :follow_plan(_, _) | :check_each(_) | :sure_reading(_) => true
    :gamble(_, _, _) | :no_sure_way | :lucky_reading(_) | :lost => false
  }
}

// A win is sure if every hint on the way promised it.
pub type Outcome = sure_win | lucky_win | no_win

// Types what the hints say, until they make an accusation or have nothing to suggest. Each turn
// takes a reading, clears a part or ends the game, so it can't go on for long.
pub fn follow_hints(take game: Game) -> Outcome {
  var win = Outcome.sure_win
  for _ in 0..2 * game.notebook.layout.part_count() {
    given = hint.choose(game.notebook)
    if not promises_a_proof(given) { win = :lucky_win }
    wording = given.wording()
    expect fits_a_terminal(wording)

    suggestions = wording.lines()[1..]
    if suggestions.is_empty() { return :no_win }
    for line in suggestions {
      reply = session.respond(edit game, line) else panic("the line isn't blank")
      if reply.ends_game {
        return if reply.text.contains("\nPROVED.") { win } else { :no_win }
      }
    }
  }

  panic("the hints went round in circles")
}
