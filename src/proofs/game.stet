// Why every case can be won at the table, and not just on paper. Nothing calls this, but it's
// proved for every mystery.
part of game

// The meter grants the solution's readings, and citing them proves the accusation.
pub fn solution_wins(mystery: Mystery) -> Bool {
  claim succeeds and result
  claim terminates
  claim never panics

  var game = Game.new(mystery)
  proof no_more_than_listed(mystery.solution, game.notebook.readings.size)
  game.read(mystery.solution)
  ruling = game.accuse(mystery.machine.plug, mystery.solution)
  prove ruling.evidence == mystery.machine.meter(mystery.solution)
  ruling.verdict == :proved
}

proof fn no_more_than_listed(belts: [Int], count: Int) {
  claim range_list(0, count).count(index => belts.has(index)) <= belts.size

  if belts.last() is some(last) {
    spec earlier = belts[..belts.size - 1]
    no_more_than_listed(earlier, count)
  }
}
