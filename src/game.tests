// Some of these aren't belts at all.
type BeltIndex = Int where -1 <= it <= 12
type Request = List<BeltIndex> where it.size <= 4

test "the meter agrees with a plain set of the belts that were read" (
  number: u32,
  requests: List<Request>,
) {
  mystery = Mystery.new(:easy, number)
  belts = mystery.machine.layout.belts
  var game = Game.new(mystery), model = Set<Int>()
  for request in requests {
    wanted = request.map(index => Int(index))
    after = model.union(Set.of(wanted))
    if wanted.any(index => index < 0 or index >= belts.size or belts[index].is_caged) {
      expect game.read(wanted) fails :out_of_reach(_)
    } else if after.size > mystery.allowance {
      expect game.read(wanted) fails :too_few_readings(_, _)
    } else {
      game.read(wanted)
      model = after
    }

    expect game.notebook.belts_read() == model.keys().sorted()
    expect game.notebook.readings_left() == mystery.allowance - model.size
  }
}

test "the last reading can be spent, and old ones looked at again, but no more taken" {
  mystery = Mystery.new(:normal, 1)
  reachable = mystery.machine.layout.belts_where((_, belt) => not belt.is_caged)
  allowance = mystery.allowance
  var game = Game.new(mystery)
  game.read(reachable[..allowance - 1])
  expect game.read(reachable[..allowance + 1]) fails :too_few_readings(2, 1)
  game.read([reachable[allowance], reachable[allowance]])
  game.read(reachable[..2])
  expect game.read([reachable[allowance - 1]]) fails :too_few_readings(1, 0)
}

test "the verdict goes by what's cited, and not by what was read" (number: u32) {
  mystery = Mystery.new(:easy, number)
  plug = mystery.machine.plug
  var game = Game.new(mystery)
  expect game.accuse(plug, mystery.solution) fails :never_read(_)

  game.read(mystery.solution)
  expect game.accuse(plug, mystery.solution).verdict == :proved
  expect game.accuse(plug, []).verdict == :not_proved
  expect game.accuse((plug + 1) % 9, mystery.solution).verdict == :wrong

  // Without the belts that drive the cheat, whatever drives them can't be cleared.
  others = mystery.solution.filter(index => mystery.machine.layout.belts[index].to != plug)
  expect game.accuse(plug, others).verdict == :not_proved
}

test "a boundary crosses parts off once its belts are read" (number: u32) {
  mystery = Mystery.new(:easy, number)
  cheat = Group.of([mystery.machine.plug])
  var game = Game.new(mystery)
  game.draw(each(cheat, Group.whole(9).without(cheat)))
  expect game.notebook.suspects() == Group.whole(9)

  game.read(
    mystery.machine.layout.belts_where(
      (_, belt) => belt.touches(mystery.machine.plug) and not belt.is_caged
    )
  )
  expect game.notebook.suspects() == cheat
}

test "a rehearsal gets the accusation's verdict, unless that would give the plug away" (
  number: u32,
  skipped: Request,
  uncited: Request,
) {
  set_time_limit(120s)
  mystery = Mystery.new(:easy, number)
  var game = Game.new(mystery)
  game.read(mystery.solution.filter(index => skipped.all(other => other != index)))
  cited = game.notebook.belts_read().filter(index => uncited.all(other => other != index))
  uncleared = suspects(game.notebook.layout, game.notebook.readings)
  for part in Group.whole(9).parts() {
    var rehearsed = copy game
    ruling = game.accuse(part, cited)
    is_secret = part != mystery.machine.plug and uncleared.has(part)
    expect rehearsed.rehearse(part, cited) == if is_secret { :not_proved } else { ruling.verdict }
    expect rehearsed.accuse(part, cited) == ruling
  }
}

test "a case has one rehearsal, which a refusal doesn't use up" {
  var game = Game.new(Mystery.new(:normal, 7))
  expect game.rehearse(3, [3, 5]) fails :never_read(3)
  game.read([3, 5])
  expect game.rehearse(3, [3, 5]) == :proved
  expect game.rehearse(3, [4]) fails :never_read(4)
  expect game.rehearse(3, [3, 5]) fails :already_rehearsed
}
