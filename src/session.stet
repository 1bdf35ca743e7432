// Answers the player's lines, one at a time.
part session_rules, proofs/session

import ./command { Citation, Command }
import ./ending
import ./explain { explain_mistake, explain_refusal }
import ./game { Game, Ruling, is_within_rules }
import ./group { Group }
import ./help
import ./hint
import ./layout { Part }
import ./mystery { Mystery }
import ./notebook { Notebook }
import ./report
import ./score

// `ruling` is the one that the text announces, if the line was an accusation.
pub data Reply { text: Text, ends_game: Bool = false, ruling: Ruling? = none }

pub const farewell = "You pack up your meter."

// Returns none for a blank line.
pub fn respond(edit game: Game, line: Str) -> Reply? {
  // Nothing that's typed can crash the game, or hang it.
  claim never panics
  claim terminates

  // A command is obeyed, and a line that's blank or mistyped changes nothing.
  claim if command.parse(line, old game.notebook.layout) returns some(parsed) {
    result is some(reply)
      and stays_on_case(old game, game, reply)
      and ends_rightly(parsed, reply)
      and does_its_job(old game, parsed, game, reply)
  } else {
    identical(game, old game) and result?.ruling is none and result?.ends_game != true
  }

  typed = command.parse(line, game.notebook.layout) catch mistake {
    return Reply { text: explain_mistake(mistake, game.notebook.layout) }
  }

  obey(edit game, try typed)
}

pub fn obey(edit game: Game, typed: Command) -> Reply {
  claim never panics
  claim terminates
  claim stays_on_case(old game, game, result)
  claim ends_rightly(typed, result)
  claim does_its_job(old game, typed, game, result)

  carry_out(edit game, typed) catch refusal { Reply { text: explain_refusal(refusal) } }
}

fn carry_out(edit game: Game, typed: Command) -> Reply {
  match typed {
    :read(belts) => Reply { text: read(edit game, belts) }
    :boundary(group) => Reply { text: draw_boundary(edit game, group) }
    :accuse(part, citation) => accuse(game, part, citation)
    :rehearse(part, citation) => Reply { text: rehearse(edit game, part, citation) }
    :map => Reply { text: report.map(game.notebook) }
    :notes => Reply { text: report.notes(game.notebook) }
    :score => Reply { text: score.prospects(game.notebook) }
    :hint => Reply { text: game.take_hint() }
    :help => Reply { text: help.for_a_case() }
    // It's only a command in a tour, which answers it itself.
    :next => Reply { text: explain_mistake(:unknown_command, game.notebook.layout) }
    :quit => Reply { text: "{farewell} The wheels keep turning.", ends_game: true }
  }
}

fn read(edit game: Game, belts: [Int]) -> Text {
  claim reads_all_or_none(old game, belts, game)

  before = game.notebook
  game.read(belts)
  report.new_readings(before, game.notebook, belts)
}

fn draw_boundary(edit game: Game, group: Group) -> Text {
  claim keeps_boundary(old game.notebook, group, game.notebook)

  game.draw(group)
  report.new_boundary(game.notebook, group)
}

fn accuse(game: Game, part: Part, citation: Citation) -> Reply {
  claim if succeeds { announces_ruling(game, part, citation, result) }

  ruling = game.accuse(part, belts_cited(game.notebook, citation))
  Reply { text: ending.announce(ruling, game.notebook.readings_taken()), ends_game: true, ruling }
}

fn rehearse(edit game: Game, part: Part, citation: Citation) -> Text {
  claim uses_up_rehearsal(old game.notebook, citation, game.notebook)
  claim if succeeds { foretells_ruling(old game, part, citation, result) }

  verdict = game.rehearse(part, belts_cited(game.notebook, citation))
  report.rehearsal(verdict)
}

fn belts_cited(notebook: Notebook, citation: Citation) -> List<Int> {
  match citation {
    :every_reading => notebook.belts_read()
    :belts(belts) => belts
  }
}
