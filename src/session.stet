// Answers the player's lines, one at a time.
part proofs/session

import ./command { Citation, Command }
import ./ending
import ./explain { explain_mistake, explain_refusal }
import ./game { Game, Ruling, is_within_rules }
import ./group { Group }
import ./help
import ./layout { Part }
import ./mystery { Mystery }
import ./notebook { Notebook }
import ./report
import ./score

// `ruling` is the one that the text announces, if the line was an accusation.
pub data Reply { text: Text, ends_game: Bool = false, ruling: Ruling? = none }

// Returns none for a blank line.
pub fn respond(edit game: Game, line: Str) -> Reply? {
  // Nothing that's typed can crash the game, or hang it.
  claim never panics
  claim terminates

  // It's still the same case.
  claim every mystery: Mystery { game.is_case(mystery) == (old game).is_case(mystery) }

  // A line that's mistyped changes nothing, and the meter is only used on the belts that it asks
  // for.
  spec floor = old game.notebook.layout
  claim if command.parse(line, floor) fails _ { identical(game, old game) }
  claim every index, reading in game.notebook.readings {
    reading == (old game.notebook.readings)[index]
      or (command.parse(line, floor) returns some(:read(belts)) and belts.has(index))
  }

  // A request for readings is granted whole if it's within the rules, and otherwise changes
  // nothing.
  claim if command.parse(line, floor) returns some(:read(belts)) {
    if is_within_rules(old game.notebook, belts) {
      every index in belts { game.notebook.readings.get(index) is some(some(_)) }
    } else {
      identical(game, old game)
    }
  }

  // A boundary is kept from when it's asked for.
  claim every group: Group {
    game.notebook.boundaries.has(group)
      == ((old game.notebook.boundaries).has(group)
        or (command.parse(line, floor) returns some(:boundary(drawn)) and drawn == group))
  }

  // Only asking for a hint can count as one, and it does unless the reply has been given before.
  spec given = old game.notebook.hints
  claim if command.parse(line, floor) returns some(:hint) {
    result is some(reply)
      and game.notebook.hints == if given.has(reply.text) { given } else { given + [reply.text] }
  } else {
    game.notebook.hints == given
  }

  // What's announced is the ruling on the part that was named, and the readings that were cited.
  claim if command.parse(line, floor) returns some(:accuse(part, citation)) {
    cited = match citation {
      :every_reading => game.notebook.belts_read()
      :belts(belts) => belts
    }

    if game.accuse(part, cited) returns ruling {
      result is some(reply)
        and reply.ends_game
        and reply.ruling == ruling
        and reply.text == ending.announce(ruling, game.notebook.readings_taken())
    } else {
      result is some(reply) and not reply.ends_game and reply.ruling is none
    }
  } else {
    result?.ruling is none
  }

  // A rehearsal says PROVED exactly when the same accusation would be proved.
  spec had_rehearsed = old game.notebook.has_rehearsed
  claim if command.parse(line, floor) returns some(:rehearse(part, citation)) {
    cited = match citation {
      :every_reading => (old game.notebook).belts_read()
      :belts(belts) => belts
    }

    if not had_rehearsed and (old game).accuse(part, cited) returns ruling {
      result is some(reply) and (reply.text == "Rehearsal: PROVED.") == (ruling.verdict == :proved)
    }
  }

  // A rehearsal never seems to confirm an honest part: it either says WRONG, or warns that it may
  // be.
  claim if command.parse(line, floor) returns some(:rehearse(part, citation)) {
    if not had_rehearsed
        and (old game).accuse(part, belts_cited(old game.notebook, citation)) returns ruling
        and ruling.verdict == :wrong {
      result is some(reply)
        and (reply.text == "Rehearsal: WRONG."
          or reply.text.ends_with("That doesn't mean that you have the right part."))
    }
  }

  // A rehearsal is used up just by one that cites readings that were taken, and is never given
  // back. It changes nothing else in the notebook.
  claim if command.parse(line, floor) returns some(:rehearse(_, citation)) {
    is_well_cited = match citation {
      :every_reading => true
      :belts(belts) => every index in belts { game.notebook.readings.get(index) is some(some(_)) }
    }

    game.notebook == Notebook { ..old game.notebook, has_rehearsed: had_rehearsed or is_well_cited }
  } else {
    game.notebook.has_rehearsed == had_rehearsed
  }

  // Nothing but a ruling or `quit` ends the game.
  claim if result is some(reply) {
    reply.ends_game == (reply.ruling is not none or command.parse(line, floor) returns some(:quit))
  }

  typed = command.parse(line, game.notebook.layout) catch mistake {
    return Reply { text: explain_mistake(mistake, game.notebook.layout) }
  }

  obey(edit game, try typed) catch refusal { Reply { text: explain_refusal(refusal) } }
}

fn obey(edit game: Game, typed: Command) -> Reply {
  match typed {
    :read(belts) => Reply { text: read(edit game, belts) }
    :boundary(group) => Reply { text: draw_boundary(edit game, group) }
    :accuse(part, citation) => accuse(game, part, citation)
    :rehearse(part, citation) => Reply { text: rehearse(edit game, part, citation) }
    :map => Reply { text: report.map(game.notebook) }
    :notes => Reply { text: report.notes(game.notebook) }
    :score => Reply { text: score.prospects(game.notebook) }
    :hint => Reply { text: game.take_hint() }
    :help => Reply { text: help.for_a_case() }
    :quit => farewell()
  }
}

pub fn farewell() -> Reply {
  Reply { text: "You pack up your meter. The wheels keep turning.", ends_game: true }
}

fn read(edit game: Game, belts: [Int]) -> Text {
  before = game.notebook
  game.read(belts)
  report.new_readings(before, game.notebook, belts)
}

fn draw_boundary(edit game: Game, group: Group) -> Text {
  game.draw(group)
  report.new_boundary(game.notebook, group)
}

fn accuse(game: Game, part: Part, citation: Citation) -> Reply {
  ruling = game.accuse(part, belts_cited(game.notebook, citation))
  Reply { text: ending.announce(ruling, game.notebook.readings_taken()), ends_game: true, ruling }
}

fn rehearse(edit game: Game, part: Part, citation: Citation) -> Text {
  verdict = game.rehearse(part, belts_cited(game.notebook, citation))
  report.rehearsal(verdict)
}

fn belts_cited(notebook: Notebook, citation: Citation) -> List<Int> {
  match citation {
    :every_reading => notebook.belts_read()
    :belts(belts) => belts
  }
}
