// A running machine, with the two things that the player can't see: the plug and each belt's power.
import random { Rng }
import ./layout { Belt, Layout, Part, Watts, max_watts }
import ./route { distances_to, is_connected }

pub type Machine {
  pub readonly layout: Layout,
  pub readonly power: List<Watts>,
  pub readonly plug: Part,
}
  claim @power.size == @layout.belts.size and @plug < @layout.part_count()
  // Every honest part passes on what it receives, less its posted loss. The plugged one makes up
  // all that the machine loses.
  claim every part in 0..@layout.part_count() {
    net_output(@layout.belts, @power, part) + @layout.losses[part]
      == if part == @plug { @layout.losses.sum() } else { 0 }
  }

// What a part gives to its belts, less what it receives from them.
pub spec fn net_output(belts: [Belt], power: [Watts], part: Int) -> Int {
  range_list(0, belts.size).sum(index => output_on(belts, power, index, part))
}

pub spec fn output_on(belts: [Belt], power: [Watts], index: Int, part: Int) -> Int {
  belt = belts.get(index) else return 0
  watts: Int = power.get(index) else 0
  (if belt.from == part { watts } else { 0 }) - (if belt.to == part { watts } else { 0 })
}

// The plug feeds each part its loss. More power then goes round in loops, which changes no part's
// balance, but keeps every belt turning and makes a large reading only a weak clue to the plug.
pub fn Machine.start(layout: Layout, plug: Part, edit rng: Rng) -> Machine {
  require plug < layout.part_count()
  proved require is_connected(layout.belts, layout.part_count())
  claim result.layout == layout and result.plug == plug
  claim terminates
  claim never panics

  var power: List<Watts> = List.filled(layout.belts.size, 0)
  for fed, loss in layout.losses {
    invariant every part in 0..layout.part_count() {
      net_output(layout.belts, power, part) + (if part < fed { layout.losses[part] } else { 0 })
        == if part == plug { layout.losses[..fed].sum() } else { 0 }
    }

    invariant every watts in power { watts <= 9 * fed }

    send(layout, edit power, plug, fed, loss)
  }

  for index, belt in layout.belts {
    // The books are already right, and a loop leaves them so.
    invariant every part in 0..layout.part_count() {
      net_output(layout.belts, power, part) + layout.losses[part]
        == if part == plug { layout.losses.sum() } else { 0 }
    }

    invariant every watts in power { watts <= 9 * layout.part_count() + 2 * 40 * index }

    if power[index] > 0 { continue }
    watts = rng.between(5, 40)
    load(layout.belts, edit power, index, watts)
    send(layout, edit power, belt.to, belt.from, watts)
  }

  Machine { layout, power, plug }
}

// What the meter would show on these belts.
pub fn Machine.meter(self, belts: [Int]) -> List<Watts?> {
  claim result.size == @power.size
  claim every index, reading in result {
    if belts.has(index) { reading == @power[index] } else { reading is none }
  }

  claim never panics

  List.filled_by(@power.size, index => if belts.has(index) { some(@power[index]) } else { none })
}

// Adds power to each belt on a shortest way from one part to another.
fn send(layout: Layout, edit power: List<Watts>, from: Part, to: Part, watts: Watts) {
  require power.size == layout.belts.size
  proved require is_connected(layout.belts, layout.part_count())
  proved require from < layout.part_count(), to < layout.part_count()
  proved require every carried in power { carried + watts <= max_watts }
  claim power.size == layout.belts.size
  claim every index, carried in power { carried <= (old power)[index] + watts }
  claim terminates
  claim never panics
  claim every part in 0..layout.part_count() {
    net_output(layout.belts, power, part) - net_output(layout.belts, old power, part)
      == (if part == from { watts } else { 0 }) - (if part == to { watts } else { 0 })
  }

  distances = distances_to(to, layout.belts, layout.part_count())
  var at = from
  while at != to {
    invariant every part in 0..layout.part_count() {
      net_output(layout.belts, power, part) - net_output(layout.belts, old power, part)
        == (if part == from { watts } else { 0 }) - (if part == at { watts } else { 0 })
    }

    // The way only gets nearer, so it takes no belt twice.
    invariant at < layout.part_count() and power.size == layout.belts.size
    invariant every index, carried in power {
      carried == (old power)[index]
        or (carried == (old power)[index] + watts
          and (distances[layout.belts[index].from] else 0) > (distances[at] else 0))
    }

    decreases distances[at] else 0

    distance = distances[at] else panic("power can get from every part to every other")
    index = layout.belts.find_where(belt => belt.from == at and distances[belt.to] == distance - 1)
      else panic("some belt leads a step nearer")
    load(layout.belts, edit power, index, watts)
    at = layout.belts[index].to
  }
}

fn load(belts: [Belt], edit power: List<Watts>, index: Int, watts: Watts) {
  require power.size == belts.size, 0 <= index < belts.size
  claim power.size == belts.size
  claim every at, carried in power {
    carried == (old power)[at] + if at == index { watts } else { 0 }
  }

  claim every part: Int {
    net_output(belts, power, part) - net_output(belts, old power, part)
      == (if part == belts[index].from { watts } else { 0 })
        - (if part == belts[index].to { watts } else { 0 })
  }

  power[index] += watts
}
