import random
import ./blueprint { Level }
import ./layout { Watts }
import ./model { could_be_plugged }
import ./samples { sample_layout, sample_readings }

fn sample_suspects(numbers: [Int]) -> List<Part> {
  suspects(sample_layout(), sample_readings(numbers))
}

test sample_suspects {
  []     => [0, 1, 2, 3, 4, 5]
  [3, 7] => [0, 1, 3, 4]
  [1, 3] => [1]
  [2, 6] => [0, 1, 2, 5]  // These four get only 10 W, and lose 12 W between them.
}

test "the argument is the tightest boundary that the readings allow" {
  expect argument(sample_layout(), sample_readings([])) == []
  expect argument(sample_layout(), sample_readings([1, 3, 7])) == [Group.of([1])]
}

test "a part stays a suspect exactly when its plug could explain the readings" (
  level: Level,
  seed: u32,
) {
  var rng = random.new(seed)
  layout = blueprint.design(level, edit rng)
  machine = Machine.start(layout, rng.below(layout.part_count()), edit rng)
  share_read = rng.float()
  var readings = List<Watts?>()
  for watts in machine.power {
    readings.push(if rng.chance(share_read) { watts } else { none })
  }

  everyone = layout.parts()
  possible = everyone.filter(part => could_be_plugged(layout, readings, part))
  expect suspects(layout, readings) == possible

  boundaries = argument(layout, readings)
  expect everyone.filter(part => boundaries.all(group => group.has(part))) == possible
}

test "the model agrees on every choice of the sample's readings" {
  for choice in 0..128 {
    numbers = [1, 2, 3, 4, 5, 6, 7].filter(number => (choice >> (number - 1)) & 1 == 1)
    possible = Group.whole(6)
      .parts()
      .filter(part => could_be_plugged(sample_layout(), sample_readings(numbers), part))
    expect sample_suspects(numbers) == possible
  }
}

fn sample_fewest(numbers: [Int], accused: Part) -> List<Int>? {
  belts = try fewest_to_convict(sample_layout(), sample_readings(numbers), accused)
  belts.map(index => index + 1)
}

test sample_fewest {
  [1, 3], 1             => [1, 3]
  [1, 2, 3, 5, 6, 7], 1 => [1, 3]
  [1, 2, 3, 5, 6, 7], 0 => none
  [3, 7], 1             => none
  [], 1                 => none
}

// Goes through the sets of `count` more belts in dictionary order, and asks the model about each.
fn first_proof(machine: Machine, chosen: [Int], rest: [Int], count: Int) -> List<Int>? {
  if count == 0 {
    readings = machine.meter(chosen)
    is_proof = machine.layout.parts()
      .all(part => part == machine.plug or not could_be_plugged(machine.layout, readings, part))
    return if is_proof { copy chosen } else { none }
  }

  for at, index in rest {
    if first_proof(machine, chosen + [index], rest[at + 1..], count - 1) is some(belts) {
      return belts
    }
  }

  none
}

test "the fewest readings that convict are the first that the model finds" (
  level: Level,
  seed: u32,
) {
  set_time_limit(120s)
  var rng = random.new(seed)
  layout = blueprint.design(level, edit rng)
  machine = Machine.start(layout, rng.below(layout.part_count()), edit rng)

  // Most of the cheat's own belts are read, or there would seldom be a proof.
  var taken = List<Int>()
  for index, belt in layout.belts {
    if rng.chance(if belt.touches(machine.plug) { 0.9 } else { 0.3 }) { taken.push(index) }
  }

  var expected: List<Int>? = none
  for count in 0..=taken.size {
    if expected is none { expected = first_proof(machine, [], taken, count) }
  }

  expect fewest_to_convict(layout, machine.meter(taken), machine.plug) == expected
}
