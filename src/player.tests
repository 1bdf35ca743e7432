// What the tests of several modules do as a player.
import ./evidence
import ./game { Game }
import ./session { Reply }
import ./tour { Tour }

pub trait Playable { reply_to(edit self, line: Str) -> Reply? }

pub Game is Playable {
  fn reply_to(edit self, line: Str) -> Reply? { session.respond(edit self, line) }
}

pub Tour is Playable {
  fn reply_to(edit self, line: Str) -> Reply? { @respond(line) }
}

// Types a line that mustn't end play, and whose reply has to fit a terminal.
pub fn say<T: Playable>(edit played: T, line: Str) -> Text {
  reply = played.reply_to(line) else panic("the line isn't blank")
  expect not reply.ends_game
  expect reply.text.lines().all(printed => printed.size < 80)
  reply.text
}

// Draws the boundaries that between them clear all that the readings can.
pub fn draw_argument(edit game: Game) { draw_some_of_argument(edit game, () => true) }

pub fn draw_some_of_argument(edit game: Game, should_draw: fn() -> Bool) {
  for boundary in evidence.argument(game.notebook.layout, game.notebook.readings) {
    if should_draw() { game.draw(boundary) }
  }
}
