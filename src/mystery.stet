// Sets a case: a machine, and an allowance of readings that's enough to expose it.
import random { Rng }
import ./blueprint { Level, is_playable }
import ./detective { best_lead }
import ./evidence { convicts }
import ./layout { Layout }
import ./machine { Machine }

// `solution` lists the belts that the detective read, in order.
pub type Mystery {
  level: Level,
  pub readonly machine: Machine,
  pub readonly allowance: Size,
  pub readonly solution: List<Int>,
}
  // The allowance goes by what the player can see, so it says nothing about the plug.
  claim @allowance == allowance_for(@level, @machine.layout)

pub fn Mystery.new(level: Level, number: u32) -> Mystery {
  claim is_winnable(result.machine, result.allowance, result.solution)

  // The map is designed once, before the plug is placed, and isn't touched afterward.
  claim result.level == level and blueprint.design.calls.size == 1
  claim last blueprint.design returned designed and result.machine.layout == designed

  var rng = random.stream(number, Int(level))
  layout = blueprint.design(level, edit rng)
  Mystery.on_layout(level, layout, edit rng)
}

// Hides a plug in a machine that has been designed already.
pub fn Mystery.on_layout(level: Level, layout: Layout, edit rng: Rng) -> Mystery {
  proved require is_playable(layout)
  claim result.level == level and result.machine.layout == layout
  claim is_winnable(result.machine, result.allowance, result.solution)

  allowance = allowance_for(level, layout)
  machine = hide_plug(layout, edit rng)
  solution = investigate(machine)
  if not is_winnable(machine, allowance, solution) { panic("the detective's plan always works") }
  Mystery { level, machine, allowance, solution }
}

fn allowance_for(level: Level, layout: Layout) -> Size {
  opening = best_lead(layout, List.filled(layout.belts.size, none))
    else panic("with no readings, every part is a suspect")
  opening.worst_case + level.spare_readings
}

fn is_winnable(machine: Machine, allowance: Int, solution: [Int]) -> Bool {
  solution.size <= allowance
    and solution.all(index => machine.layout.can_reach(index))
    and convicts(machine.layout, machine.meter(solution), machine.plug)
}

// Tries again if a caged belt would make the case impossible to prove. That can only happen at a
// part that touches a cage, and some parts don't.
fn hide_plug(layout: Layout, edit rng: Rng) -> Machine {
  proved require is_playable(layout)

  reachable = layout.belts_where((_, belt) => not belt.is_caged)
  loop {
    plug = rng.below(layout.losses.size)
    machine = Machine.start(layout, plug, edit rng)
    if convicts(layout, machine.meter(reachable), plug) { return machine }
  }
}

fn investigate(machine: Machine) -> List<Int> {
  var belts = List<Int>()
  while best_lead(machine.layout, machine.meter(belts)) is some(lead) { belts += lead.belts }
  belts
}
