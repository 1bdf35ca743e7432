// Why a case in a tour is the same as it is alone. Nothing calls this, but it's proved for every
// tour and every line.
part of tour

// The open case is sent a line, and so is a copy of it that's on its own.
pub fn plays_as_alone(edit tour: Tour, line: Str) -> ProofOnly<Bool> fails nothing {
  claim result

  if tour.is_over() or tour.rulings.size > tour.position { return proof_only(true) }

  var alone = copy tour.game
  is_about_tour =
    (command.parse(line, alone.notebook.layout) catch _ { none }) is some(:next | :score | :help)
  reply = tour.respond(line)
  reply_alone = session.respond(edit alone, line)

  // A tour answers `next` itself, and adds to the text of `score`, `help` and a ruling.
  proof_only(
    identical(tour.game, alone)
      and identical(reply?.ruling, reply_alone?.ruling)
      and (is_about_tour or reply?.ruling is not none or reply == reply_alone)
  )
}
