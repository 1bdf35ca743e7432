// Works out what a set of readings proves, by trying every boundary that could be drawn. Nothing
// here knows where the plug is.
part proofs/evidence

import ./group { Group, group_count }
import ./layout { Layout, Part, Watts, has_lone_cages }
import ./ledger {
  Readings, agrees, closed_group_with_plug_is_overdrawn, crosses, hides_no_more, holds_plug,
  is_closed, is_overdrawn, overdrawn_group_has_plug,
}
import ./machine { Machine }

// Some boundary that leaves the part out is known to hold the plug.
pub spec fn is_cleared(layout: Layout, readings: Readings, part: Int) -> Bool {
  any group: Group {
    group.bits < group_count(layout.part_count())
      and is_overdrawn(layout, readings, group)
      and not group.has(part)
  }
}

// The readings clear every part but the plugged one.
pub spec fn exposes(machine: Machine, readings: Readings) -> Bool {
  every part in 0..machine.layout.part_count() {
    part == machine.plug or is_cleared(machine.layout, readings, part)
  }
}

// A player could have taken these readings, given a large enough allowance.
pub spec fn could_be_read(machine: Machine, readings: Readings) -> Bool {
  agrees(machine, readings) and every index, belt in machine.layout.belts {
    not belt.is_caged or readings.get(index) is some(none)
  }
}

// The cages don't make the case impossible.
pub spec fn is_provable(machine: Machine) -> Bool {
  any readings: List<Watts?> {
    could_be_read(machine, readings) and exposes(machine, readings)
  }
}

fn groups_holding_plug(layout: Layout, readings: Readings) -> List<Group> {
  require readings.size == layout.belts.size
  claim every group: Group {
    result.has(group)
      == (group.bits < group_count(layout.part_count()) and is_overdrawn(layout, readings, group))
  }

  var groups = List<Group>()
  for bits in 0..group_count(layout.part_count()) {
    invariant every group: Group {
      groups.has(group) == (group.bits < bits and is_overdrawn(layout, readings, group))
    }

    candidate = Group { bits: u16(bits) }
    if holds_plug(layout, readings, candidate) { groups.push(candidate) }
  }

  groups
}

// The parts that the readings don't clear.
pub fn suspects(layout: Layout, readings: Readings) -> List<Part> {
  require readings.size == layout.belts.size
  claim every part: Part {
    result.has(part) == (part < layout.part_count() and not is_cleared(layout, readings, part))
  }

  claim never panics

  // No machine that could give these readings has its plug anywhere else.
  claim every machine: Machine {
    if machine.layout == layout and agrees(machine, readings) { result.has(machine.plug) }
  } by {
    plug_is_never_cleared(machine, readings)
  }

  groups = groups_holding_plug(layout, readings)
  layout.parts().filter(part => groups.all(group => group.has(part)))
}

// Whether the readings clear every part but the accused.
pub fn convicts(layout: Layout, readings: Readings, accused: Part) -> Bool {
  require readings.size == layout.belts.size
  claim result == every part in 0..layout.part_count() {
    part == accused or is_cleared(layout, readings, part)
  }

  // An honest part is never convicted.
  claim every machine: Machine {
    if result and machine.layout == layout and agrees(machine, readings) { machine.plug == accused }
  }

  suspects(layout, readings).all(part => part == accused)
}

// A few boundaries that each hold the plug, and between them clear all that the readings can.
pub fn argument(layout: Layout, readings: Readings) -> List<Group> {
  require readings.size == layout.belts.size

  var chosen = List<Group>(), uncleared = layout.whole()
  for group in groups_holding_plug(layout, readings).sorted_by(each_group => each_group.size()) {
    newly_cleared = uncleared.without(group)
    if newly_cleared.size() == 0 { continue }
    chosen.push(group)
    uncleared = uncleared.without(newly_cleared)
  }

  chosen
}

// Belts that have been read, in rising order and once each.
pub spec fn is_selection(readings: Readings, belts: [Int]) -> Bool {
  (every index in belts { readings.get(index) is some(some(_)) })
    and every at in 1..belts.size { belts[at - 1] < belts[at] }
}

// Leaves the other belts unread.
pub fn only(readings: Readings, belts: [Int]) -> List<Watts?> {
  claim result.size == readings.size
  claim every index, reading in result {
    if belts.has(index) { reading == readings[index] } else { reading is none }
  }

  claim never panics
  claim terminates

  List.filled_by(readings.size, index => if belts.has(index) { readings[index] } else { none })
}

// The readings of these belts alone clear every part but the accused.
pub spec fn is_enough(layout: Layout, readings: Readings, belts: [Int], accused: Int) -> Bool {
  every part in 0..layout.part_count() {
    part == accused or is_cleared(layout, only(readings, belts), part)
  }
}

// The fewest of the belts that were read that convict the accused, or none if all of them don't. On
// a tie, the lowest first belt wins, then the lowest second, and so on.
pub fn fewest_to_convict(layout: Layout, readings: Readings, accused: Part) -> List<Int>? {
  require readings.size == layout.belts.size

  claim if result is some(fewest) {
    is_selection(readings, fewest) and is_enough(layout, readings, fewest, accused)
  }

  claim every other: List<Int> {
    if is_selection(readings, other) and is_enough(layout, readings, other, accused) {
      result is some(fewest)
        and (fewest.size < other.size or (fewest.size == other.size and fewest <= other))
    }
  }

  claim never panics
  claim terminates

  // Fewer readings never show more, so no other boundary has to be tried for any selection.
  groups = groups_holding_plug(layout, readings)
  prove every belts: List<Int> {
    convicts_by(groups, layout, only(readings, belts), accused)
      == is_enough(layout, readings, belts, accused)
  } by {
    prove every group: Group {
      if is_overdrawn(layout, only(readings, belts), group) {
        groups.has(group) or group.bits >= group_count(layout.part_count())
      }
    }
  }

  selections(readings)
    .filter(belts => convicts_by(groups, layout, only(readings, belts), accused))
    .min_by(belts => (belts.size, belts[..]))
}

// Whether these boundaries are enough to clear every part but the accused.
fn convicts_by(groups: [Group], layout: Layout, readings: Readings, accused: Part) -> Bool {
  require readings.size == layout.belts.size

  claim result == every part in 0..layout.part_count() {
    part == accused or any group in groups {
      is_overdrawn(layout, readings, group) and not group.has(part)
    }
  }

  claim never panics
  claim terminates

  holding = groups.filter(group => holds_plug(layout, readings, group))
  layout.parts().all(part => part == accused or holding.any(group => not group.has(part)))
}

// Every way to choose among the belts that were read. An allowance of 10 gives 1,024.
fn selections(readings: Readings) -> List<List<Int>> {
  claim every belts: List<Int> { result.has(belts) == is_selection(readings, belts) }

  var chosen: List<List<Int>> = [[]]
  for index, reading in readings {
    invariant every belts: List<Int> { chosen.has(belts) == is_selection(readings[..index], belts) }

    prove every belts: List<Int> {
      if is_selection(readings[..index + 1], belts) and not is_selection(readings[..index], belts) {
        reading is not none and any shorter in chosen { belts == shorter + [index] }
      }
    } by {
      prove chosen.has(belts[..belts.size - 1])
    }

    if reading is not none { chosen += chosen.map(belts => belts + [index]) }
  }

  chosen
}
