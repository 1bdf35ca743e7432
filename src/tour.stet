// Plays three cases in a row, each larger than the last, and adds up their scores.
part proofs/tour

import ./blueprint { Level }
import ./command { Command }
import ./ending
import ./explain { explain_mistake }
import ./game { Game, Ruling }
import ./help
import ./mystery { Mystery }
import ./report
import ./score
import ./session { Reply }

const case_count = 3

// Which of the tour's cases it is, counting from 0.
type Position = Int where 0 <= it < case_count

// `game` is the case at `position`. It's closed once its ruling is in `rulings`.
pub type Tour { first_number: u32, position: Position, game: Game, rulings: List<Ruling> }
  // No case is scored twice or skipped: each earlier one has one ruling, in order.
  claim @position <= @rulings.size <= @position + 1
  claim every at, ruling in @rulings { identical(ruling.mystery, mystery_at(@first_number, at)) }
  claim @game.is_case(mystery_at(@first_number, @position))

table level_at(position: Position) -> Level {
  0    => :easy
  1    => :normal
  else => :hard
}

// After the highest case number comes 0.
fn number_at(first_number: u32, position: Position) -> u32 {
  claim result == (Int(first_number) + position) % 4_294_967_296

  first_number +% u32(position)
}

fn mystery_at(first_number: u32, position: Position) -> Mystery {
  claim never panics
  claim terminates

  Mystery.new(level_at(position), number_at(first_number, position))
}

pub fn Tour.new(first_number: u32) -> Tour {
  claim result.first_number == first_number and result.position == 0 and result.rulings.is_empty()
  claim identical(result.game, Game.new(Mystery.new(:easy, first_number)))
  claim result.total() == 0
  claim never panics
  claim terminates

  Tour { first_number, position: 0, game: Game.new(mystery_at(first_number, 0)), rulings: [] }
}

fn Tour.is_closed(self) -> Bool { @rulings.size > @position }

// Whether the verdicts have ended it. The player can also leave sooner.
pub fn Tour.is_over(self) -> Bool {
  @rulings.size == case_count or @rulings.any(ruling => ruling.verdict is :wrong)
}

// Introduces the current case.
pub fn Tour.opening(self) -> Text {
  claim never panics
  claim terminates

  heading = report.heading(level_at(@position), number_at(@first_number, @position))
  "{heading} ({@position + 1} of {case_count})\n\n{report.opening(@game.notebook)}"
}

// Returns none for a blank line. A reply only has `ends_game` if it ends the whole tour.
pub fn Tour.respond(edit self, line: Str) -> Reply? {
  proved require not @is_over()
  claim never panics
  claim terminates
  claim @first_number == old @first_number

  spec floor = (old @game).notebook.layout

  // The rulings that count are just those that were announced, and the total is their scores.
  claim match result?.ruling {
    some(ruling) => identical(@rulings, old @rulings + [ruling])
      and @total() == (old self).total() + ruling.scorecard.points()
    none => identical(@rulings, old @rulings)
  }

  // Once a case has its ruling, all that can change is that `next` starts the following one afresh.
  claim if (old @rulings).size == old @position {
    @position == old @position
  } else if command.parse(line, floor) returns some(:next) {
    @position == old @position + 1
      and identical(@game, Game.new(mystery_at(@first_number, @position)))
  } else {
    identical(self, old self)
  }

  // A rehearsal never enters the tally, or ends the tour.
  claim if command.parse(line, floor) returns some(:rehearse(_, _)) {
    identical(@rulings, old @rulings) and result?.ends_game != true
  }

  // It ends at a wrong verdict, at the third ruling or on `quit`, and at nothing else.
  claim (result?.ends_game == true)
    == (@rulings.size == 3
      or (any ruling in @rulings { ruling.verdict == :wrong })
      or command.parse(line, floor) returns some(:quit))

  if @is_closed() { @respond_when_closed(line) } else { @respond_when_open(line) }
}

// A closed case allows just four commands.
fn Tour.respond_when_closed(edit self, line: Str) -> Reply? {
  proved require @is_closed(), not @is_over()

  refusal = Reply { text: "This case is closed. Type next, score or quit." }
  typed = command.parse(line, @game.notebook.layout) catch _ { return refusal }
  match try typed {
    :next => Reply { text: @open_next_case() }
    :score => Reply { text: @tally() }
    :help => Reply { text: help.for_a_tour() }
    :quit => Reply { text: session.farewell, ends_game: true }
    :read(_) | :boundary(_) | :accuse(_, _) | :rehearse(_, _) | :map | :notes | :hint => refusal
  }
}

fn Tour.open_next_case(edit self) -> Text {
  proved require @is_closed(), not @is_over()

  @position += 1
  @game = Game.new(mystery_at(@first_number, @position))
  @opening()
}

// An open case gets every command but those that are about the tour.
fn Tour.respond_when_open(edit self, line: Str) -> Reply? {
  proved require not @is_closed()

  parsed = command.parse(line, @game.notebook.layout) catch mistake {
    return Reply { text: explain_mistake(mistake, @game.notebook.layout) }
  }

  match try parsed {
    :next => Reply { text: "Accuse a part first." }
    :score => Reply { text: "{@tally()}\n{score.prospects(@game.notebook)}" }
    :help => Reply { text: help.for_a_tour() }
    typed => @play(typed)
  }
}

// A ruling closes the case.
fn Tour.play(edit self, typed: Command) -> Reply {
  proved require not @is_closed()

  reply = session.obey(edit @game, typed)
  ruling = reply.ruling else return reply
  @rulings.push(ruling)
  if @is_over() { return reply }
  prompt = "Type next for case {@position + 2} of {case_count}."
  Reply { text: "{reply.text}\n\n{prompt}", ruling }
}

fn Tour.total(self) -> Int {
  claim never panics
  claim terminates

  @rulings.sum(ruling => ruling.scorecard.points())
}

fn Tour.tally(self) -> Text {
  var lines = List<Text>()
  for position, ruling in @rulings {
    title = "Case {number_at(@first_number, position)}, {level_at(position).name}"
    lines.push("{title}: {ending.label(ruling.verdict)}, {ruling.scorecard.points()}")
  }

  lines.push("Tour total: {@total()}")
  lines.join("\n")
}

// What the player is told at the end, however the tour ended.
pub fn Tour.closing(self) -> Text {
  claim never panics
  claim terminates

  "{@tally()}\nRank: {rank(@total())}"
}

table rank(total: Int) -> Str {
  220.. => "Debunker"
  170.. => "Chief Inspector"
  100.. => "Inspector"
  else  => "Apprentice"
}
