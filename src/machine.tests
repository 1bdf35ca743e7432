import ./blueprint { Level }

test "every belt turns, and only the plugged part is out of balance" (level: Level, seed: u32) {
  var rng = random.new(seed)
  layout = blueprint.design(level, edit rng)
  plug = rng.below(layout.part_count())
  machine = Machine.start(layout, plug, edit rng)
  expect machine.power.all(watts => watts > 0)
  for part, loss in layout.losses {
    var received = 0, passed_on = 0
    for index, belt in layout.belts {
      if belt.to == part { received += machine.power[index] }
      if belt.from == part { passed_on += machine.power[index] }
    }

    expect (passed_on == received - loss) == (part != plug)
  }
}
