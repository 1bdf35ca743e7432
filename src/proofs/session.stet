// Why the replies can't give the plug away. Nothing calls this, but it's proved for every pair of
// games and every line, so a reply that looks at the mystery fails the proof.
part of session

// Two games that look the same so far are sent the same line. Their plugs may be anywhere.
pub fn keeps_secret(edit one: Game, edit other: Game, line: Str) -> ProofOnly<Bool> fails nothing {
  claim result

  if one.notebook != other.notebook { return proof_only(true) }
  is_accusation = (command.parse(line, one.notebook.layout) catch _ { none }) is some(:accuse(_, _))
  reply = respond(edit one, line)
  other_reply = respond(edit other, line)

  // The same belts have been read in both, whatever the meter showed on them.
  spec read_alike = every index, reading in one.notebook.readings {
    (reading is none) == (other.notebook.readings.get(index) is some(none))
  }

  // Only an accusation that ends both games may be answered differently.
  spec answered_alike = reply == other_reply
    or (is_accusation and reply?.ends_game == true and other_reply?.ends_game == true)

  proof_only(
    read_alike
      and if one.notebook.readings == other.notebook.readings {
        one.notebook == other.notebook and answered_alike
      }
  )
}
