test "the allowance is enough, but too small to read every belt" (level: Level, number: u32) {
  set_time_limit(120s)
  mystery = Mystery.new(level, number)
  layout = mystery.machine.layout
  expect evidence.suspects(layout, mystery.machine.meter(mystery.solution))
    == [mystery.machine.plug]
  expect mystery.solution.size + level.spare_readings <= mystery.allowance
  expect mystery.allowance < layout.belts.count(belt => not belt.is_caged)
}

test "the check refuses a solution that's too long, unreachable or incomplete" {
  Mystery { machine, allowance, solution, .. } = Mystery.new(:easy, 1)
  caged = machine.layout.belts_where((_, belt) => belt.is_caged)
  expect is_winnable(machine, allowance, solution)
  expect not is_winnable(machine, solution.size - 1, solution)
  expect not is_winnable(machine, 99, solution + caged)
  expect not is_winnable(machine, allowance, solution[..1])
}

test "the plug turns up in every part, and sometimes drives a caged belt" {
  var plugs = Set<Int>(), behind_a_cage = 0
  for number in 0..100 {
    machine = Mystery.new(:easy, u32(number)).machine
    plugs.add(machine.plug)
    behind_a_cage += machine.layout.belts.count(belt => belt.is_caged and belt.from == machine.plug)
  }

  expect plugs.size == 9 and behind_a_cage > 0
}
