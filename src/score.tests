import random
import ./blueprint { Level }
import ./game { Game }
import ./mystery { Mystery }
import ./session

// The last paragraph of the last reply.
fn scorecard_after(level: Level, number: u32, lines: Str) -> Text {
  var game = Game.new(Mystery.new(level, number)), text = ""
  for line in lines.lines() {
    text = session.respond(edit game, line)?.text else panic("the line isn't blank")
  }

  text.split_text("\n\n").last() else panic("there's a reply")
}

test "a proof from just the readings that it needs has nothing taken off" {
  accusation = each("accuse D 4 6", "accuse D all", "accuse D 6 4 6")
  expect scorecard_after(:normal, 7, "read 4 6\n{accusation}") == """
      proof              50
      spare readings     60
      extra citations     0
      hints               0
    Score: 110
    """
}

test "extra citations and different hints cost points" {
  expect scorecard_after(:normal, 7, "hint\nread 9\nhint\nread 4 5 6\nhint\naccuse D all") == """
    Citing 4 6 would have been enough.
      proof              50
      spare readings     50
      extra citations    -5
      hints             -20
    Score: 75
    """
}

test "the fewest readings needn't be among those cited, and the lowest belts win a tie" {
  // Belts 7 and 9 would prove it too.
  expect scorecard_after(:easy, 4, "read 4 5 6 7 9\naccuse F 4 7 9")
    .starts_with("Citing 5 7 would have been enough.\n")
  expect scorecard_after(:easy, 4, "read 4 5 6 7 9\naccuse F 7 9").starts_with("  proof ")
}

test "an accusation that isn't proved gets no points" {
  accusation = each("accuse D 4", "accuse C all")
  expect scorecard_after(:normal, 7, "read 4 6\n{accusation}") == "Score: 0"
}

fn last_line(spare_readings: Size, extra_citations: Size, hints: Size) -> Text {
  scorecard = Scorecard.proved(Marks { spare_readings, extra_citations, hints }, [0, 1])
  scorecard.write_up().lines().last() else panic("there's a score")
}

test last_line {
  0, 1, 3  => "Score: 15"
  0, 0, 4  => "Score: 10"
  0, 1, 4  => "Score: 10, the least for a proof"
  1, 5, 12 => "Score: 10, the least for a proof"
}

test "once the evidence proves the case, nothing more raises the score" (level: Level, seed: u32) {
  set_time_limit(120s)
  var rng = random.new(seed)
  mystery = Mystery.new(level, seed)
  plug = mystery.machine.plug
  layout = mystery.machine.layout
  var cited = layout.belts_where((_, belt) => belt.touches(plug) and not belt.is_caged)
  var game = Game.new(mystery)
  game.read(cited)
  var points = game.accuse(plug, cited).scorecard.points()
  for _ in 0..12 {
    match rng.below(3) {
      0 => game.read([rng.below(layout.belts.size)]) catch _ {}
      1 => _ = game.take_hint()
      else => cited += rng.sample(game.notebook.belts_read(), 1)
    }

    later = game.accuse(plug, cited).scorecard.points()
    expect 10 <= later <= points
    points = later
  }
}
