// Why a boundary can be trusted. Adding up the balances of a group's parts cancels every belt
// that's inside it, and leaves just the belts that cross its boundary.
part of ledger

pub proof fn overdrawn_group_has_plug(machine: Machine, readings: Readings, group: Group) {
  claim if agrees(machine, readings) and is_overdrawn(machine.layout, readings, group) {
    group.has(machine.plug)
  }

  if agrees(machine, readings)
      and is_overdrawn(machine.layout, readings, group)
      and not group.has(machine.plug) {
    parts_balance(machine, group, machine.layout.part_count())
    readings_understate(machine, readings, group, machine.layout.belts.size)
  }
}

pub proof fn closed_group_with_plug_is_overdrawn(
  machine: Machine,
  readings: Readings,
  group: Group,
) {
  claim if agrees(machine, readings)
      and is_closed(machine.layout, readings, group)
      and group.has(machine.plug) {
    is_overdrawn(machine.layout, readings, group)
  }

  closed_books_are_exact(machine, readings, group)
}

proof fn closed_books_are_exact(machine: Machine, readings: Readings, group: Group) {
  spec layout = machine.layout
  claim if agrees(machine, readings) and is_closed(layout, readings, group) {
    total_of(layout, readings, group)
      == if group.has(machine.plug) { layout.losses.sum() } else { 0 }
  }

  if agrees(machine, readings) and is_closed(layout, readings, group) {
    parts_balance(machine, group, layout.part_count())
    readings_are_complete(machine, readings, group, layout.belts.size)
  }
}

// What the group's share of the first `parts` parts gives to the first `belts` belts, net.
spec fn group_output(machine: Machine, group: Group, parts: Int, belts: Int) -> Int {
  if parts <= 0 { return 0 }
  own = range_list(0, belts)
    .sum(index => output_on(machine.layout.belts, machine.power, index, parts - 1))
  group_output(machine, group, parts - 1, belts) + if group.has(parts - 1) { own } else { 0 }
}

proof fn parts_balance(machine: Machine, group: Group, parts: Int) {
  require 0 <= parts <= machine.layout.part_count()
  claim group_output(machine, group, parts, machine.layout.belts.size)
      + lost_in(machine.layout, group, parts)
    == if machine.plug < parts and group.has(machine.plug) {
      machine.layout.losses.sum()
    } else {
      0
    }

  if parts > 0 { parts_balance(machine, group, parts - 1) }
}

// One more belt adds its power at the end that drives it, and takes it away at the other.
proof fn one_more_belt(machine: Machine, group: Group, parts: Int, index: Int) {
  require 0 <= parts, 0 <= index < machine.layout.belts.size

  spec belt = machine.layout.belts[index]
  claim group_output(machine, group, parts, index + 1) - group_output(machine, group, parts, index)
    == (if belt.from < parts and group.has(belt.from) { machine.power[index] } else { 0 })
      - (if belt.to < parts and group.has(belt.to) { machine.power[index] } else { 0 })

  if parts > 0 { one_more_belt(machine, group, parts - 1, index) }
}

// If all that enters has been read, the unread belts can only add to the group's output.
proof fn readings_understate(machine: Machine, readings: Readings, group: Group, belts: Int) {
  require agrees(machine, readings), is_overdrawn(machine.layout, readings, group)
  require 0 <= belts <= machine.layout.belts.size
  claim read_out_of(machine.layout, readings, group, belts)
    <= group_output(machine, group, machine.layout.part_count(), belts)

  if belts > 0 {
    readings_understate(machine, readings, group, belts - 1)
    one_more_belt(machine, group, machine.layout.part_count(), belts - 1)
  }
}

proof fn readings_are_complete(machine: Machine, readings: Readings, group: Group, belts: Int) {
  require agrees(machine, readings), is_closed(machine.layout, readings, group)
  require 0 <= belts <= machine.layout.belts.size
  claim read_out_of(machine.layout, readings, group, belts)
    == group_output(machine, group, machine.layout.part_count(), belts)

  if belts > 0 {
    readings_are_complete(machine, readings, group, belts - 1)
    one_more_belt(machine, group, machine.layout.part_count(), belts - 1)
  }
}

// A group with the plug is overdrawn unless unread belts hide it. So if one group is, then so is
// another that has the plug, if each unread belt that crosses it was as bad for the first.
pub proof fn hides_no_more(
  machine: Machine,
  first_readings: Readings,
  first: Group,
  readings: Readings,
  group: Group,
) {
  spec layout = machine.layout

  require agrees(machine, first_readings), is_overdrawn(machine.layout, first_readings, first)
  require agrees(machine, readings), group.has(machine.plug)
  require is_no_worse(machine.layout, first_readings, first, readings, group)

  claim is_overdrawn(layout, readings, group)

  parts_balance(machine, first, layout.part_count())
  unread_output_is_no_more(machine, first_readings, first, readings, group, layout.belts.size)
}

pub spec fn is_no_worse(
  layout: Layout,
  first_readings: Readings,
  first: Group,
  readings: Readings,
  group: Group,
) -> Bool {
  every index, belt in layout.belts {
    if readings.get(index) is some(none) and crosses(belt, group) {
      first_readings.get(index) is some(none)
        and first.has(belt.from) == group.has(belt.from)
        and first.has(belt.to) == group.has(belt.to)
    }
  }
}

proof fn unread_output_is_no_more(
  machine: Machine,
  first_readings: Readings,
  first: Group,
  readings: Readings,
  group: Group,
  belts: Int,
) {
  spec layout = machine.layout

  require agrees(machine, first_readings), is_overdrawn(machine.layout, first_readings, first)
  require agrees(machine, readings),
    is_no_worse(machine.layout, first_readings, first, readings, group)
  require 0 <= belts <= machine.layout.belts.size

  claim group_output(machine, group, layout.part_count(), belts)
      - read_out_of(layout, readings, group, belts)
    <= group_output(machine, first, layout.part_count(), belts)
      - read_out_of(layout, first_readings, first, belts)

  if belts > 0 {
    unread_output_is_no_more(machine, first_readings, first, readings, group, belts - 1)
    one_more_belt(machine, first, layout.part_count(), belts - 1)
    one_more_belt(machine, group, layout.part_count(), belts - 1)
  }
}

// No group is overdrawn by more than the plug supplies.
pub proof fn total_is_limited(machine: Machine, readings: Readings, group: Group) {
  spec layout = machine.layout

  require agrees(machine, readings)

  claim if is_overdrawn(layout, readings, group) {
    total_of(layout, readings, group) <= layout.losses.sum()
  }

  if is_overdrawn(layout, readings, group) {
    parts_balance(machine, group, layout.part_count())
    readings_understate(machine, readings, group, layout.belts.size)
  }
}

// Each unread belt that enters the group is an unread one that leaves the source.
pub spec fn is_fed_by(
  layout: Layout,
  source_readings: Readings,
  source: Group,
  readings: Readings,
  group: Group,
) -> Bool {
  every index, belt in layout.belts {
    if readings.get(index) is some(none) and enters(belt, group) {
      source_readings.get(index) is some(none) and leaves(belt, source)
    }
  }
}

// An overdrawn group's unread belts carry away less than the plug supplies. So an honest group
// whose unread power all comes by those belts seems to make less than that.
pub proof fn unread_output_is_limited(
  machine: Machine,
  source_readings: Readings,
  source: Group,
  readings: Readings,
  group: Group,
) {
  spec layout = machine.layout

  require agrees(machine, source_readings), is_overdrawn(machine.layout, source_readings, source)
  require agrees(machine, readings), not group.has(machine.plug)
  require is_fed_by(machine.layout, source_readings, source, readings, group)

  claim total_of(layout, readings, group) < layout.losses.sum()

  parts_balance(machine, source, layout.part_count())
  unread_input_is_covered(machine, source_readings, source, readings, group, layout.belts.size)
}

proof fn unread_input_is_covered(
  machine: Machine,
  source_readings: Readings,
  source: Group,
  readings: Readings,
  group: Group,
  belts: Int,
) {
  spec layout = machine.layout

  require agrees(machine, source_readings), is_overdrawn(machine.layout, source_readings, source)
  require agrees(machine, readings),
    is_fed_by(machine.layout, source_readings, source, readings, group)
  require 0 <= belts <= machine.layout.belts.size

  claim read_out_of(layout, readings, group, belts)
      - group_output(machine, group, layout.part_count(), belts)
    <= group_output(machine, source, layout.part_count(), belts)
      - read_out_of(layout, source_readings, source, belts)

  if belts > 0 {
    unread_input_is_covered(machine, source_readings, source, readings, group, belts - 1)
    one_more_belt(machine, source, layout.part_count(), belts - 1)
    one_more_belt(machine, group, layout.part_count(), belts - 1)
  }
}
