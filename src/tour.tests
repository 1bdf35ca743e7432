import ./layout { letter }
import ./player { say }
import ./sheet { numbers }

// Its first case has been proved, for 70 points.
fn waiting_tour() -> Tour {
  var tour = Tour.new(6)
  _ = say(edit tour, "read 4 5 6 7 8")
  expect say(edit tour, "accuse E 5 7 8").ends_with("\nScore: 70\n\nType next for case 2 of 3.")
  tour
}

// A player who left now would only hear of the wheels if the case had no verdict yet.
fn expect_farewell(take tour: Tour, verdict: Str) {
  wheels = if verdict == "" { " The wheels keep turning." } else { "" }
  expect tour.respond("quit") == Reply { text: "You pack up your meter.{wheels}", ends_game: true }
}

test "a closed case can't be played on" {
  var tour = waiting_tour()
  line = each(
    "read 1",
    "b e",
    "accuse E all",
    "rehearse E all",
    "map",
    "notes",
    "hint",
    "xyzzy",
    "read 99",
    "quit now",
  )
  expect say(edit tour, line) == "This case is closed. Type next, score or quit."
  expect tour == waiting_tour()
}

test "score, help and quit still work between cases" {
  var tour = waiting_tour()
  expect say(edit tour, "score") == "Case 6, easy: PROVED, 70\nTour total: 70"
  expect say(edit tour, each("help", "?")).contains("type\nnext to go on")
  expect tour.respond(" ") is none
  expect_farewell(tour, "PROVED")
  expect tour.closing() == "Case 6, easy: PROVED, 70\nTour total: 70\nRank: Apprentice"
}

test "a case can't be skipped, even by an accusation that's refused" {
  var tour = Tour.new(6)
  expect say(edit tour, "accuse E 5").ends_with("Nobody was accused.")
  expect say(edit tour, "next") == "Accuse a part first."
  expect say(edit tour, "score")
    == "Tour total: 0\nHints taken: 0. A proof now would score 120 at most."
  expect tour == Tour.new(6)
}

test "each case has its own rehearsal, which neither closes it nor enters the tally" {
  var tour = Tour.new(6)
  _ = say(edit tour, "read 5 7 8")
  (accusation, verdict) = each(
    ("E all", "PROVED."),
    ("E 5", "NOT PROVED. That doesn't mean that you have the right part."),
    ("A all", "WRONG."),
  )
  expect say(edit tour, "rehearse {accusation}") == "Rehearsal: {verdict}"
  expect say(edit tour, "rehearse E all") == "You've had your rehearsal for this case."
  expect say(edit tour, "next") == "Accuse a part first."
  expect say(edit tour, "score").starts_with("Tour total: 0\n")

  _ = say(edit tour, "accuse E all")
  _ = say(edit tour, "next")
  expect say(edit tour, "rehearse D all")
    == "Rehearsal: NOT PROVED. That doesn't mean that you have the right part."
}

test "a rehearsal doesn't seem to confirm an honest part" {
  var tour = Tour.new(6)
  expect say(edit tour, "rehearse A all")
    == "Rehearsal: NOT PROVED. That doesn't mean that you have the right part."
  expect tour.respond("accuse A all")?.ruling?.verdict == :wrong
}

test rank {
  0   => "Apprentice"
  95  => "Apprentice"
  100 => "Inspector"
  165 => "Inspector"
  170 => "Chief Inspector"
  215 => "Chief Inspector"
  220 => "Debunker"
}

type Move = solve | hint | boundary | accuse_cheat | accuse_honest | slip | next
type Moves = List<Move> where it.size <= 6

fn line_for(move: Move, mystery: Mystery) -> Text {
  match move {
    :solve => "read {numbers(mystery.solution)}"
    :hint => "hint"
    :boundary => "boundary {letter(mystery.machine.plug)}"
    :accuse_cheat => "accuse {letter(mystery.machine.plug)} all"
    :accuse_honest => "accuse {letter((mystery.machine.plug + 1) % 9)} all"
    :slip => "read 99"
    :next => "next"
  }
}

// The number on the scorecard, as the player would read it.
fn printed_score(text: Str) -> Int {
  (_, some(score)) = text.cut_text("\nScore: ") else panic("there's a scorecard")
  score.cut(',').0.to_int() else panic("it's a number")
}

test "a tour is three cases as they'd go alone, and its total is their printed scores" (
  first_number: u32,
  easy: Moves,
  normal: Moves,
  hard: Moves,
) {
  set_time_limit(120s)
  var tour = Tour.new(first_number), opening = tour.opening(), tally = "", total = 0
  for at, (level, moves) in [(Level.easy, easy), (Level.normal, normal), (Level.hard, hard)] {
    number = u32((Int(first_number) + at) % 4_294_967_296)
    mystery = Mystery.new(level, number)
    var alone = Game.new(mystery), verdict = ""
    heading = "FIND THE HIDDEN PLUG: case {number}, {level.name} ({at + 1} of 3)"
    expect opening == "{heading}\n\n{report.opening(alone.notebook)}"

    for move in moves + [Move.accuse_cheat] {
      expect_farewell(tour, verdict)
      line = line_for(move, mystery)
      if verdict != "" {
        if move is :next { break }
        expect say(edit tour, line) == "This case is closed. Type next, score or quit."
      } else if move is :next {
        expect say(edit tour, line) == "Accuse a part first."
      } else {
        expected = session.respond(edit alone, line) else panic("the line isn't blank")
        if not expected.ends_game {
          expect say(edit tour, line) == expected.text
          continue
        }

        verdict = ["PROVED", "NOT PROVED", "WRONG"].first_where(
          word => expected.text.contains("\n{word}.")
        ) else panic("it's announced")
        tally += "Case {number}, {level.name}: {verdict}, {printed_score(expected.text)}\n"
        total += printed_score(expected.text)
        if verdict == "WRONG" or at == 2 {
          expect tour.respond(line) == expected
          expect tour.closing().starts_with("{tally}Tour total: {total}\nRank: ")
          return
        }

        expect say(edit tour, line) == "{expected.text}\n\nType next for case {at + 2} of 3."
      }
    }

    expect say(edit tour, "score") == "{tally}Tour total: {total}"
    expect_farewell(tour, verdict)
    opening = say(edit tour, "next")
  }
}
