// Why every case can be won at the table, and not just on paper. Nothing calls this, but it's
// proved for every mystery.
part of game

// The meter grants the solution's readings, and citing them proves the accusation.
pub fn solution_wins(mystery: Mystery) -> Bool {
  claim succeeds and result
  claim terminates
  claim never panics

  var game = Game.new(mystery)
  proof no_more_than_listed(mystery.solution, game.notebook.readings.size)
  game.read(mystery.solution)
  ruling = game.accuse(mystery.machine.plug, mystery.solution)
  ruling.verdict == :proved
}

proof fn no_more_than_listed(belts: [Int], count: Int) {
  claim range_list(0, count).count(index => belts.has(index)) <= belts.size

  if belts.last() is some(last) {
    spec earlier = belts[..belts.size - 1]
    no_more_than_listed(earlier, count)
  }
}

// Once the evidence proves the case, more readings, hints or citations never raise the score.
pub proof fn more_never_scores_more(
  game: Game,
  later: Game,
  accused: Part,
  cited: [Int],
  more_cited: [Int],
) {
  require identical(game.mystery, later.mystery)
  require every index, reading in game.notebook.readings {
    reading is none or later.notebook.readings.get(index) is some(some(_))
  }

  require game.notebook.hints.size <= later.notebook.hints.size
  require every index in cited { more_cited.has(index) }

  claim if game.accuse(accused, cited) returns first
      and first.verdict == :proved
      and later.accuse(accused, more_cited) returns second {
    second.scorecard.points() <= first.scorecard.points()
  }

  // The fewest readings that were enough still are, so a new reading can't excuse a citation.
  spec layout = game.notebook.layout
  if fewest_to_convict(layout, game.notebook.readings, accused) is some(fewest) {
    prove only(later.notebook.readings, fewest) == only(game.notebook.readings, fewest)
    prove is_selection(later.notebook.readings, fewest)
    prove is_enough(layout, later.notebook.readings, fewest, accused)
  }

  prove game.notebook.readings_taken() <= later.notebook.readings_taken()
  prove range_list(0, layout.belts.size).count(index => cited.has(index))
    <= range_list(0, layout.belts.size).count(index => more_cited.has(index))
}

// After a rehearsal, any accusation gets the ruling and the score that it would have got before.
pub fn rehearsal_is_free(
  game: Game,
  tried: Part,
  tried_citing: [Int],
  accused: Part,
  cited: [Int],
) -> ProofOnly<Bool> fails nothing {
  claim result

  var rehearsed = copy game
  _ = rehearsed.rehearse(tried, tried_citing) catch _ {}
  before = some(game.accuse(accused, cited)) catch _ { none }
  after = some(rehearsed.accuse(accused, cited)) catch _ { none }
  proof_only(identical(before, after))
}
