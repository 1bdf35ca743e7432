// What each command has to do, and to leave alone. These are only for claims, so they don't share
// the helpers of the code that they check. A command takes the game from `before` to `after`.
part of session

// It's still the same case, and any ruling is on that case.
pub spec fn stays_on_case(before: Game, after: Game, reply: Reply) -> Bool {
  (every mystery: Mystery { after.is_case(mystery) == before.is_case(mystery) })
    and if reply.ruling is some(ruling) { before.is_case(ruling.mystery) }
}

// Only an accusation gets a ruling, and nothing but a ruling or `quit` ends the game.
pub spec fn ends_rightly(typed: Command, reply: Reply) -> Bool {
  (reply.ruling is none or typed is :accuse(_, _))
    and reply.ends_game == (reply.ruling is not none or typed is :quit)
}

pub spec fn does_its_job(before: Game, typed: Command, after: Game, reply: Reply) -> Bool {
  match typed {
    :read(belts) => reads_all_or_none(before, belts, after)
    :boundary(group) => keeps_boundary(before.notebook, group, after.notebook)
    :accuse(part, citation) =>
      identical(after, before) and announces_ruling(before, part, citation, reply)
    :rehearse(part, citation) => uses_up_rehearsal(before.notebook, citation, after.notebook)
      and (before.notebook.has_rehearsed or foretells_ruling(before, part, citation, reply.text))
    :hint => counts_hint(before.notebook, after.notebook, reply)
      and reply.text == hint.choose(before.notebook).wording()
    :map | :notes | :score | :help | :next | :quit => identical(after, before)
  }
}

// A request for readings is granted whole if it's within the rules, and otherwise changes nothing.
// The meter is only used on the belts that it asks for.
spec fn reads_all_or_none(before: Game, belts: [Int], after: Game) -> Bool {
  if not is_within_rules(before.notebook, belts) { return identical(after, before) }
  readings = after.notebook.readings
  readings.size == before.notebook.readings.size
    and after.notebook == Notebook { ..before.notebook, readings }
    and (every index in belts { readings.get(index) is some(some(_)) })
    and every index, reading in readings {
      belts.has(index) or reading == before.notebook.readings[index]
    }
}

// A boundary is kept from when it's asked for.
spec fn keeps_boundary(before: Notebook, drawn: Group, after: Notebook) -> Bool {
  after == Notebook { ..before, boundaries: after.boundaries } and every group: Group {
    after.boundaries.has(group) == (group == drawn or before.boundaries.has(group))
  }
}

// A hint counts against the score, unless the same words have been given before.
spec fn counts_hint(before: Notebook, after: Notebook, reply: Reply) -> Bool {
  given = before.hints
  after == Notebook { ..before, hints: after.hints }
    and after.hints == if given.has(reply.text) { given } else { given + [reply.text] }
}

spec fn cited_by(citation: Citation, notebook: Notebook) -> List<Int> {
  match citation {
    :every_reading => notebook.belts_read()
    :belts(belts) => belts
  }
}

// What's announced is the ruling on the part that was named, and the readings that were cited.
spec fn announces_ruling(game: Game, part: Part, citation: Citation, reply: Reply) -> Bool {
  if game.accuse(part, cited_by(citation, game.notebook)) returns ruling {
    reply.ruling == ruling and reply.text == ending.announce(ruling, game.notebook.readings_taken())
  } else {
    reply.ruling is none
  }
}

// A rehearsal is used up just by one that cites readings that were taken, and is never given back.
spec fn uses_up_rehearsal(before: Notebook, citation: Citation, after: Notebook) -> Bool {
  is_well_cited = match citation {
    :every_reading => true
    :belts(belts) => every index in belts { before.readings.get(index) is some(some(_)) }
  }

  after == Notebook { ..before, has_rehearsed: before.has_rehearsed or is_well_cited }
}

// A rehearsal says PROVED exactly when the same accusation would be proved. It never seems to
// confirm an honest part: it either says WRONG, or warns that it may be.
spec fn foretells_ruling(game: Game, part: Part, citation: Citation, text: Str) -> Bool {
  if game.accuse(part, cited_by(citation, game.notebook)) returns ruling {
    (text == "Rehearsal: PROVED.") == (ruling.verdict == :proved)
      and if ruling.verdict == :wrong {
        text == "Rehearsal: WRONG."
          or text.ends_with("That doesn't mean that you have the right part.")
      }
  }
}
