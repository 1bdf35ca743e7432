test "the allowance is enough, but too small to read every belt" (level: Level, number: u32) {
  set_time_limit(120s)
  mystery = Mystery.new(level, number)
  layout = mystery.machine.layout
  expect evidence.suspects(layout, mystery.machine.meter(mystery.solution))
    == [mystery.machine.plug]
  expect mystery.solution.size + level.spare_readings <= mystery.allowance
  expect mystery.allowance < layout.belts.count(belt => not belt.is_caged)
}

test "with no tries left, the plug goes in a part that no cage touches" (level: Level, seed: u32) {
  set_time_limit(120s)
  var rng = random.new(seed)
  layout = blueprint.design(level, edit rng)
  machine = hide_plug(layout, edit rng, tries: 0)
  expect not layout.belts.any(belt => belt.is_caged and belt.touches(machine.plug))
  expect evidence.suspects(layout, machine.meter(investigate(machine))) == [machine.plug]
}

test "the plug turns up in every part, and sometimes drives a caged belt" {
  var plugs = Set<Int>(), behind_a_cage = 0
  for number in 0..100 {
    machine = Mystery.new(:easy, u32(number)).machine
    plugs.add(machine.plug)
    behind_a_cage += machine.layout.belts.count(belt => belt.is_caged and belt.from == machine.plug)
  }

  expect plugs.size == 9 and behind_a_cage > 0
}
