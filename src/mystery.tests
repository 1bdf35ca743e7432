import ./layout { letter }
import ./sheet { numbers }

test "the allowance is enough, but too small to read every belt" (level: Level, number: u32) {
  set_time_limit(120s)
  mystery = Mystery.new(level, number)
  layout = mystery.machine.layout
  expect evidence.suspects(layout, mystery.machine.meter(mystery.solution))
    == [mystery.machine.plug]
  expect mystery.solution.size + level.spare_readings <= mystery.allowance
  expect mystery.allowance < layout.belts.count(belt => not belt.is_caged)
}

test "with no tries left, the plug goes in a part that no cage touches" (level: Level, seed: u32) {
  set_time_limit(120s)
  var rng = random.new(seed)
  layout = blueprint.design(level, edit rng)
  machine = hide_plug(layout, edit rng, tries: 0)
  expect not layout.belts.any(belt => belt.is_caged and belt.touches(machine.plug))
  expect evidence.suspects(layout, machine.meter(investigate(machine))) == [machine.plug]
}

test "the plug turns up in every part, and sometimes drives a caged belt" {
  set_time_limit(120s)
  level = each(Level.all)
  var plugs = Set<Int>(), behind_a_cage = 0
  for number in 0..100 {
    machine = Mystery.new(level, u32(number)).machine
    plugs.add(machine.plug)
    behind_a_cage += machine.layout.belts.count(belt => belt.is_caged and belt.from == machine.plug)
  }

  expect plugs.size == level.columns * level.rows and behind_a_cage > 0
}

// The plug's letter, the power that it supplies, the allowance and the solution.
fn outline(level: Level, number: u32) -> Text {
  Mystery { machine, allowance, solution, .. } = Mystery.new(level, number)
  "{letter(machine.plug)}, {machine.layout.losses.sum()} W, {allowance}: {numbers(solution)}"
}

// Players pass case numbers on, so a change that renumbers the cases has to be meant.
test outline {
  :easy, 0               => "B, 64 W, 8: 4 5 6 7"
  :easy, 1               => "I, 47 W, 7: 4 5 6 8 11 9"
  :easy, 4_294_967_295   => "G, 49 W, 7: 4 5 6 8 11 10"
  :normal, 0             => "B, 51 W, 8: 1 7 10 11 4 6 3"
  :normal, 1             => "D, 75 W, 8: 2 5 10 11 7"
  :normal, 4_294_967_295 => "H, 57 W, 8: 5 8 10 11 12"
  :hard, 0               => "O, 79 W, 8: 2 9 12 15 19 17 21 20"
  :hard, 1               => "L, 91 W, 9: 2 8 10 16 21 5 11 18"
  :hard, 4_294_967_295   => "G, 74 W, 9: 6 7 8 10"
}
