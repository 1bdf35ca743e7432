// Answers the player's lines, one at a time.
part proofs/session

import printf
import ./blueprint { Level }
import ./command { Citation, Command, Mistake }
import ./drawing { draw_notebook }
import ./ending
import ./game { Game, Refusal, Ruling, is_within_rules }
import ./group { Group }
import ./layout { Layout, Part, letter, max_belts }
import ./mystery { Mystery }
import ./notebook { Notebook }
import ./score
import ./sheet { belt_label, letters, write_up, write_up_among }

// `ruling` is the one that the text announces, if the line was an accusation.
pub data Reply { text: Text, ends_game: Bool = false, ruling: Ruling? = none }

const commands = """
  read 3 7         meter these belts, for one reading each
  boundary A B E   total the power around these parts, for free
  accuse E 3 7     name the cheat and cite your readings (or: accuse E all)
  rehearse E 3 7   try out an accusation, once a case, and play on
  map, notes       look at the machine, or at your readings and boundaries
  score            see your points: spare readings add, and hints take away
  hint, help, quit
  """

const advice = """
  Belts carry power the way that they point, and never backward. An honest part
  gives out exactly what it takes in, less its posted loss. So does a group of
  honest parts, and only the belts that cross its boundary matter:

    out + lost - in = 0

  If that comes to more than 0, the plug is inside. Look for a boundary that few
  belts cross, read them, and then split whichever side holds the plug. You can
  draw a boundary first, to see which belts it needs.

  You get one accusation. It's proved only if the readings that you cite clear
  every other part. You always start with enough readings to do that.
  """

const shortcuts = "For short, type r, b, m or n, and run letters together: b abe"

pub fn heading(level: Level, number: u32) -> Text {
  "FIND THE HIDDEN PLUG: case {number}, {level.name}"
}

pub fn opening(notebook: Notebook) -> Text {
  claim never panics
  claim terminates

  """
    "It runs forever," says the inventor, "on nothing at all!" Yet by the posted
    figures it loses {notebook.layout.losses.sum()} W. One part is wired to the wall, and every other passes
    on what it receives, less its loss. Your meter is good for {notebook.allowance} readings, and
    can't reach a caged belt. Find the cheat, and prove it.

    {draw_notebook(notebook)}

    {commands}

    {status(notebook, notebook.suspects())}
    """
}

// Returns none for a blank line.
pub fn respond(edit game: Game, line: Str) -> Reply? {
  // Nothing that's typed can crash the game, or hang it.
  claim never panics
  claim terminates

  // It's still the same case.
  claim every mystery: Mystery { game.is_case(mystery) == (old game).is_case(mystery) }

  // A line that's mistyped changes nothing, and the meter is only used on the belts that it asks
  // for.
  spec floor = old game.notebook.layout
  claim if command.parse(line, floor) fails _ { identical(game, old game) }
  claim every index, reading in game.notebook.readings {
    reading == (old game.notebook.readings)[index]
      or (command.parse(line, floor) returns some(:read(belts)) and belts.has(index))
  }

  // A request for readings is granted whole if it's within the rules, and otherwise changes
  // nothing.
  claim if command.parse(line, floor) returns some(:read(belts)) {
    if is_within_rules(old game.notebook, belts) {
      every index in belts { game.notebook.readings.get(index) is some(some(_)) }
    } else {
      identical(game, old game)
    }
  }

  // A boundary is kept from when it's asked for.
  claim every group: Group {
    game.notebook.boundaries.has(group)
      == ((old game.notebook.boundaries).has(group)
        or (command.parse(line, floor) returns some(:boundary(drawn)) and drawn == group))
  }

  // Only asking for a hint can count as one, and it does unless the reply has been given before.
  spec given = old game.notebook.hints
  claim if command.parse(line, floor) returns some(:hint) {
    result is some(reply)
      and game.notebook.hints == if given.has(reply.text) { given } else { given + [reply.text] }
  } else {
    game.notebook.hints == given
  }

  // What's announced is the ruling on the part that was named, and the readings that were cited.
  claim if command.parse(line, floor) returns some(:accuse(part, citation)) {
    cited = match citation {
      :every_reading => game.notebook.belts_read()
      :belts(belts) => belts
    }

    if game.accuse(part, cited) returns ruling {
      result is some(reply)
        and reply.ends_game
        and reply.ruling == ruling
        and reply.text == ending.announce(ruling, game.notebook.readings_taken())
    } else {
      result is some(reply) and not reply.ends_game and reply.ruling is none
    }
  } else {
    result?.ruling is none
  }

  // A rehearsal says PROVED exactly when the same accusation would be proved.
  spec had_rehearsed = old game.notebook.has_rehearsed
  claim if command.parse(line, floor) returns some(:rehearse(part, citation)) {
    cited = match citation {
      :every_reading => (old game.notebook).belts_read()
      :belts(belts) => belts
    }

    if not had_rehearsed and (old game).accuse(part, cited) returns ruling {
      result is some(reply) and (reply.text == "Rehearsal: PROVED.") == (ruling.verdict == :proved)
    }
  }

  // A rehearsal never seems to confirm an honest part: it either says WRONG, or warns that it may
  // be.
  claim if command.parse(line, floor) returns some(:rehearse(part, citation)) {
    if not had_rehearsed
        and (old game).accuse(part, belts_cited(old game.notebook, citation)) returns ruling
        and ruling.verdict == :wrong {
      result is some(reply)
        and (reply.text == "Rehearsal: WRONG."
          or reply.text.ends_with("That doesn't mean that you have the right part."))
    }
  }

  // A rehearsal is used up just by one that cites readings that were taken, and is never given
  // back. It changes nothing else in the notebook.
  claim if command.parse(line, floor) returns some(:rehearse(_, citation)) {
    is_well_cited = match citation {
      :every_reading => true
      :belts(belts) => every index in belts { game.notebook.readings.get(index) is some(some(_)) }
    }

    game.notebook == Notebook { ..old game.notebook, has_rehearsed: had_rehearsed or is_well_cited }
  } else {
    game.notebook.has_rehearsed == had_rehearsed
  }

  // Nothing but a ruling or `quit` ends the game.
  claim if result is some(reply) {
    reply.ends_game == (reply.ruling is not none or command.parse(line, floor) returns some(:quit))
  }

  typed = command.parse(line, game.notebook.layout) catch mistake {
    return Reply { text: explain_mistake(mistake, game.notebook.layout) }
  }

  obey(edit game, try typed) catch refusal { Reply { text: explain_refusal(refusal) } }
}

fn obey(edit game: Game, typed: Command) -> Reply {
  match typed {
    :read(belts) => Reply { text: read(edit game, belts) }
    :boundary(group) => Reply { text: draw_boundary(edit game, group) }
    :accuse(part, citation) => accuse(game, part, citation)
    :rehearse(part, citation) => Reply { text: rehearse(edit game, part, citation) }
    :map => Reply { text: map(game.notebook) }
    :notes => Reply { text: notes(game.notebook) }
    :score => Reply { text: score.prospects(game.notebook) }
    :hint => Reply { text: game.take_hint() }
    :help => Reply { text: help() }
    :quit => farewell()
  }
}

pub fn help() -> Text { "{commands}\n\n{advice}\n\n{score.rules()}\n\n{shortcuts}" }

pub fn farewell() -> Reply {
  Reply { text: "You pack up your meter. The wheels keep turning.", ends_game: true }
}

fn read(edit game: Game, belts: [Int]) -> Text {
  before = game.notebook
  game.read(belts)
  report_readings(before, game.notebook, belts)
}

// Also writes up each boundary that the new readings decide.
fn report_readings(before: Notebook, after: Notebook, belts: [Int]) -> Text {
  var lines = belts.map(index => {
    reading_line(after, index) + if before.readings[index] is none { "" } else { " (already read)" }
  })

  for boundary in after.boundaries {
    if after.finding(boundary) != before.finding(boundary) {
      lines.push(write_up(after.layout, after.readings, boundary))
    }
  }

  lines.push(status(after, after.suspects()))
  lines.join("\n")
}

fn draw_boundary(edit game: Game, group: Group) -> Text {
  game.draw(group)
  notebook = game.notebook
  suspects = notebook.suspects()
  books = write_up_among(notebook.layout, notebook.readings, group, suspects)
  "{books}\n{status(notebook, suspects)}"
}

fn accuse(game: Game, part: Part, citation: Citation) -> Reply {
  ruling = game.accuse(part, belts_cited(game.notebook, citation))
  Reply { text: ending.announce(ruling, game.notebook.readings_taken()), ends_game: true, ruling }
}

fn rehearse(edit game: Game, part: Part, citation: Citation) -> Text {
  verdict = game.rehearse(part, belts_cited(game.notebook, citation))
  caveat = if verdict is :not_proved {
    " That doesn't mean that you have the right part."
  } else {
    ""
  }

  "Rehearsal: {ending.label(verdict)}.{caveat}"
}

fn belts_cited(notebook: Notebook, citation: Citation) -> List<Int> {
  match citation {
    :every_reading => notebook.belts_read()
    :belts(belts) => belts
  }
}

fn map(notebook: Notebook) -> Text {
  "{draw_notebook(notebook)}\n{status(notebook, notebook.suspects())}"
}

fn notes(notebook: Notebook) -> Text {
  var lines = notebook.belts_read().map(index => reading_line(notebook, index))
  for boundary in notebook.boundaries {
    finding = match notebook.finding(boundary) {
      :inside => "holds the plug"
      :outside => "clear"
      :undecided => "undecided"
    }

    lines.push("Boundary around {letters(boundary)}: {finding}")
  }

  lines.push(status(notebook, notebook.suspects()))
  lines.join("\n")
}

fn reading_line(notebook: Notebook, index: Int) -> Text {
  require notebook.readings.get(index) is some(some(_))

  watts = notebook.readings[index] else panic("only belts that were read are listed")
  "Meter on {belt_label(notebook.layout, index)}: {watts} W"
}

// It's given the suspects because finding them totals every boundary, and the reply to a boundary
// has done that already.
fn status(notebook: Notebook, suspects: Group) -> Text {
  left = "Readings left: {notebook.readings_left()} of {notebook.allowance}."
  if suspects.size() == 1 { return "{left} Only {letters(suspects)} is left to accuse." }
  "{left} Suspects: {letters(suspects)}"
}

fn explain_mistake(mistake: Mistake, layout: Layout) -> Text {
  match mistake {
    :unknown_command => "That's not a command. Try: help"
    :no_such_part(word) =>
      "There's no part {quoted(word)}. They go from A to {letter(layout.part_count() - 1)}."
    :no_such_belt(word) => "There's no belt {quoted(word)}. They go from 1 to {layout.belts.size}."
    :usage(verb) => "Write it like this: {verb.usage}"
  }
}

fn quoted(word: Str) -> Text { "\"{printf.replace_control_chars(word)}\"" }

fn explain_refusal(refusal: Refusal) -> Text {
  require if refusal is :out_of_reach(index) | :never_read(index) { index < max_belts }

  match refusal {
    :out_of_reach(index) =>
      "Belt {index + 1} is caged, out of your meter's reach. Nothing was read."
    :never_read(index) =>
      "You haven't read belt {index + 1}, so you can't cite it. Nobody was accused."
    :too_few_readings(_, 0) => "Your meter is spent. You can still draw boundaries, and accuse."
    :too_few_readings(needed, left) =>
      "That takes {needed} readings, and you have {left}. Nothing was read."
    :already_rehearsed => "You've had your rehearsal for this case."
  }
}
