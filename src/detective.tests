import random
import ./blueprint { Level }
import ./layout { Watts }
import ./ledger
import ./machine { Machine }
import ./samples { sample_layout, sample_readings }

// Two readings cut off each side of the caged belt, and one more splits the second side.
test "the sample takes five readings at worst, and none once it's proved" {
  expect best_lead(sample_layout(), sample_readings([]))?.worst_case == 5
  expect best_lead(sample_layout(), sample_readings([1, 3])) is none
}

test "readings that were already taken aren't paid for again" {
  expect best_lead(sample_layout(), sample_readings([2, 3, 6, 7]))
    == Lead { boundary: Group.of([0]), belts: [0], worst_case: 1 }
}

test "a ring of eight is halved three times" {
  var belts = List<Belt>()
  for from in 0..8 { belts.push(Belt { from, to: (from + 1) % 8 }) }
  ring = Layout { columns: 8, losses: List.filled(8, 1), belts }
  readings: List<Watts?> = List.filled(8, none)
  expect best_lead(ring, readings)?.worst_case == 2 + 1 + 1
}

// The player may have taken any readings before asking for the first lead.
test "wherever the plug is, the leads prove it within the worst case" (level: Level, seed: u32) {
  set_time_limit(120s)
  var rng = random.new(seed)
  layout = blueprint.design(level, edit rng)
  head_start = rng.choice([0.0, 0.0, 0.2, 0.4]) else panic("there are choices")
  for plug in 0..layout.part_count() {
    machine = Machine.start(layout, plug, edit rng)
    var reachable = List<Watts?>(), readings = List<Watts?>()
    for index, belt in layout.belts {
      reachable.push(if belt.is_caged { none } else { machine.power[index] })
      readings.push(if rng.chance(head_start) { reachable[index] } else { none })
    }

    if evidence.suspects(layout, reachable) != [plug] {
      expect layout.belts.any(belt => belt.is_caged and belt.touches(plug))
      continue
    }

    var left = layout.belts.size
    while best_lead(layout, readings) is some(lead) {
      expect 1 <= lead.belts.size <= lead.worst_case <= left
      left = lead.worst_case - lead.belts.size
      for index in lead.belts {
        expect readings[index] is none and not layout.belts[index].is_caged
        readings[index] = machine.power[index]
      }

      expect ledger.finding(layout, readings, lead.boundary) != :undecided
    }

    expect evidence.suspects(layout, readings) == [plug]
  }
}
