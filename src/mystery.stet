// Sets a case: a machine, and an allowance of readings that's enough to expose it.
import random { Rng }
import ./blueprint { Level, is_playable }
import ./detective { best_lead, is_fair, lead_keeps_its_word, readings_needed }
import ./evidence {
  closed_boundary_clears, convicts, could_be_read, exposes, is_cleared, is_provable,
}
import ./group { Group }
import ./layout { Layout, Part, Watts, has_lone_cages, is_uncaged }
import ./machine { Machine }

// `solution` lists the belts that the detective read, in order.
pub type Mystery {
  level: Level,
  pub readonly machine: Machine,
  pub readonly allowance: Size,
  pub readonly solution: List<Int>,
}
  // The allowance goes by what the player can see, so it says nothing about the plug.
  claim @allowance == allowance_for(@level, @machine.layout)
  // The reachable belts and the allowance are always enough.
  claim is_winnable(@machine, @allowance, @solution)
  // That takes no luck: the detective's claims apply to this case, and its worst case is allowed
  // for.
  claim is_fair(@machine, @machine.meter([])) and readings_at_worst(@machine.layout) <= @allowance

// The belts can be reached, are within the allowance, and clear every part but the plugged one.
pub spec fn is_winnable(machine: Machine, allowance: Int, solution: [Int]) -> Bool {
  solution.size <= allowance
    and (every index in solution {
      machine.layout.belts.get(index) is some(belt) and not belt.is_caged
    })
    and exposes(machine, machine.meter(solution))
}

pub fn Mystery.new(level: Level, number: u32) -> Mystery {
  // Every level and number gives a case.
  claim terminates
  claim never panics

  // The map is designed once, before the plug is placed, and isn't touched afterward.
  claim result.level == level and blueprint.design.calls.size == 1
  claim last blueprint.design returned designed and result.machine.layout == designed

  var rng = random.stream(number, Int(level))
  layout = blueprint.design(level, edit rng)
  Mystery.on_layout(level, layout, edit rng)
}

// Hides a plug in a machine that has been designed already.
pub fn Mystery.on_layout(level: Level, layout: Layout, edit rng: Rng) -> Mystery {
  proved require is_playable(layout)
  claim result.level == level and result.machine.layout == layout

  machine = hide_plug(layout, edit rng)
  Mystery {
    level,
    machine,
    allowance: allowance_for(level, layout),
    solution: investigate(machine),
  }
}

fn allowance_for(level: Level, layout: Layout) -> Size {
  claim terminates
  claim never panics

  readings_at_worst(layout) + level.spare_readings
}

fn readings_at_worst(layout: Layout) -> Size {
  claim result <= detective.loose_limit
  claim terminates
  claim never panics

  readings_needed(layout, List.filled(layout.belts.size, none))
}

// Tries again if a caged belt would make the case impossible to prove. That can only happen at a
// part that touches a cage, so after a run of bad luck it settles for one that doesn't.
fn hide_plug(layout: Layout, edit rng: Rng, tries: Size = 100) -> Machine {
  proved require is_playable(layout)
  claim result.layout == layout and is_provable(result)
  claim terminates
  claim never panics

  reachable = layout.belts_where((_, belt) => not belt.is_caged)
  for _ in 0..tries {
    plug = rng.below(layout.part_count())
    machine = Machine.start(layout, plug, edit rng)
    readings = machine.meter(reachable)
    if convicts(layout, readings, plug) { return machine }
  }

  machine = Machine.start(layout, uncaged_part(layout), edit rng)
  proof uncaged_plug_is_provable(machine, machine.meter(reachable))
  machine
}

fn uncaged_part(layout: Layout) -> Part {
  proved require is_playable(layout)
  claim result < layout.part_count() and is_uncaged(layout.belts, result)
  claim never panics

  for part in 0..layout.part_count() {
    if not layout.belts.any(belt => belt.is_caged and belt.touches(part)) { return part }
  }

  panic("there are too few cages to touch every part")
}

proof fn uncaged_plug_is_provable(machine: Machine, readings: List<Watts?>) {
  require is_uncaged(machine.layout.belts, machine.plug), could_be_read(machine, readings)
  require every index, belt in machine.layout.belts { belt.is_caged or readings[index] is not none }
  claim is_provable(machine)

  prove exposes(machine, readings) by {
    prove every part in 0..machine.layout.part_count() {
      part == machine.plug or is_cleared(machine.layout, readings, part)
    } by {
      if part != machine.plug {
        closed_boundary_clears(machine, readings, Group {}.with_part(machine.plug), part)
      }
    }
  }
}

// Follows the detective's leads. They're chosen from the map and the readings so far, so this
// takes no luck, and the claim is for any plug that the cages don't hide, not just the one that's
// set.
fn investigate(machine: Machine) -> List<Int> {
  proved require has_lone_cages(machine.layout.belts), is_provable(machine)
  claim is_winnable(machine, readings_at_worst(machine.layout), result)
  claim terminates
  claim never panics

  var belts = List<Int>()
  prove machine.meter(belts) == List.filled(machine.layout.belts.size, none)
  while best_lead(machine.layout, machine.meter(belts)) is some(lead) {
    invariant every index in belts { machine.layout.can_reach(index) }
    invariant could_be_read(machine, machine.meter(belts))
    invariant belts.size + readings_needed(machine.layout, machine.meter(belts))
      <= readings_at_worst(machine.layout)
    decreases readings_at_worst(machine.layout) - belts.size

    spec before = machine.meter(belts)
    belts += lead.belts
    proof lead_keeps_its_word(machine, before, lead, machine.meter(belts))
  }

  belts
}
