// Totals the power that crosses a boundary, from posted losses and meter readings alone.
part proofs/ledger

import ./group { Group }
import ./layout { Belt, Layout, Watts, max_belts, max_parts, max_watts }
import ./machine { Machine, output_on }

// A reading for each belt, or none if it's unread.
pub type Readings = [Watts?]

// No boundary's total comes near this. It only shows that adding to one can't overflow.
pub const max_total = (max_belts + max_parts) * max_watts

// Where a boundary shows the plug to be.
pub type Finding = inside | outside | undecided

pub fn enters(belt: Belt, group: Group) -> Bool { group.has(belt.to) and not group.has(belt.from) }

pub fn leaves(belt: Belt, group: Group) -> Bool { group.has(belt.from) and not group.has(belt.to) }

pub fn crosses(belt: Belt, group: Group) -> Bool { group.has(belt.from) != group.has(belt.to) }

pub fn can_still_read(layout: Layout, readings: Readings, index: Int) -> Bool {
  layout.can_reach(index) and readings.get(index) is some(none)
}

// Whether every reading is what the machine's belt really carries.
pub spec fn agrees(machine: Machine, readings: Readings) -> Bool {
  readings.size == machine.power.size
    and every index, reading in readings { reading is none or reading == machine.power[index] }
}

// All that goes into the group has been read, and it's less than what's known to come out or be
// lost. An unread belt that leaves could only make that worse.
pub spec fn is_overdrawn(layout: Layout, readings: Readings, group: Group) -> Bool {
  (every index, belt in layout.belts {
    if enters(belt, group) { readings.get(index) is some(some(_)) }
  }) and total_of(layout, readings, group) > 0
}

// Every belt with just one end in the group has been read.
pub spec fn is_closed(layout: Layout, readings: Readings, group: Group) -> Bool {
  every index, belt in layout.belts {
    group.has(belt.from) == group.has(belt.to) or readings.get(index) is some(some(_))
  }
}

// The rest of the machine.
spec fn outside(layout: Layout, group: Group) -> Group {
  claim every part: Int {
    result.has(part) == (0 <= part < layout.part_count() and not group.has(part))
  }

  layout.whole().without(group)
}

// A boundary's total: out + lost - in, by the readings so far.
pub spec fn total_of(layout: Layout, readings: Readings, group: Group) -> Int {
  lost_in(layout, group, layout.part_count())
    + read_out_of(layout, readings, group, layout.belts.size)
}

// The posted losses of those of the first `count` parts that are in the group.
pub spec fn lost_in(layout: Layout, group: Group, count: Int) -> Int {
  if count <= 0 or count > layout.part_count() { return 0 }
  lost_in(layout, group, count - 1)
    + if group.has(count - 1) { layout.losses[count - 1] } else { 0 }
}

// What the first `count` belts were read to carry out of the group, less what they carry in.
pub spec fn read_out_of(layout: Layout, readings: Readings, group: Group, count: Int) -> Int {
  if count <= 0 or count > layout.belts.size { return 0 }
  watts: Int = if readings.get(count - 1) is some(some(read)) { read } else { 0 }
  read_out_of(layout, readings, group, count - 1) + crossing(layout.belts[count - 1], group, watts)
}

pub spec fn crossing(belt: Belt, group: Group, watts: Int) -> Int {
  if leaves(belt, group) { watts } else if enters(belt, group) { -watts } else { 0 }
}

pub fn losses_inside(layout: Layout, group: Group) -> Int {
  claim result == lost_in(layout, group, layout.part_count())

  var total = 0
  for part, loss in layout.losses {
    if group.has(part) { total += loss }
  }

  total
}

// What the group gives out and loses, less what it takes in. Unread belts count for nothing.
pub fn unexplained(layout: Layout, readings: Readings, group: Group) -> Int {
  require readings.size == layout.belts.size
  claim result == total_of(layout, readings, group)
  claim -max_total <= result <= max_total
  claim never panics

  // Closed books balance exactly, or else show all of the plug's power.
  claim every machine: Machine {
    if machine.layout == layout
        and agrees(machine, readings)
        and is_closed(layout, readings, group) {
      result == if group.has(machine.plug) { layout.losses.sum() } else { 0 }
    }
  } by {
    closed_books_are_exact(machine, readings, group)
  }

  var total = 0
  for index, belt in layout.belts {
    watts = readings[index] else continue
    if leaves(belt, group) { total += watts }
    if enters(belt, group) { total -= watts }
  }

  total + losses_inside(layout, group)
}

pub fn holds_plug(layout: Layout, readings: Readings, group: Group) -> Bool {
  require readings.size == layout.belts.size
  claim result == is_overdrawn(layout, readings, group)

  for index, belt in layout.belts {
    if readings[index] is none and enters(belt, group) { return false }
  }

  unexplained(layout, readings, group) > 0
}

// The later readings keep the earlier ones, and add none from a caged belt.
pub spec fn could_follow(layout: Layout, earlier: Readings, later: Readings) -> Bool {
  later.size == earlier.size and every index, reading in earlier {
    later[index] == reading or (reading is none and layout.can_reach(index))
  }
}

// Whether more readings could show that the group holds the plug. It supposes the best of each belt
// that can still be read: that nothing comes in by it, or that as much as possible goes out.
pub fn could_be_caught(layout: Layout, readings: Readings, group: Group) -> Bool {
  require readings.size == layout.belts.size
  claim result == any later: List<Watts?> {
    could_follow(layout, readings, later) and is_overdrawn(layout, later, group)
  }

  var best = List<Watts?>()
  for index, belt in layout.belts {
    hoped_for: Watts = if leaves(belt, group) { max_watts } else { 0 }
    best.push(if belt.is_caged { readings[index] } else { readings[index] else hoped_for })
  }

  holds_plug(layout, best, group)
}

// Whether more readings could show that either side of the boundary holds the plug.
pub fn could_be_decided(layout: Layout, readings: Readings, group: Group) -> Bool {
  require readings.size == layout.belts.size
  claim result == any later: List<Watts?> {
    could_follow(layout, readings, later)
      and (is_overdrawn(layout, later, group)
        or is_overdrawn(layout, later, outside(layout, group)))
  }

  rest = layout.whole().without(group)
  could_be_caught(layout, readings, group) or could_be_caught(layout, readings, rest)
}

// There's just one plug, so a group is clear when the rest of the machine holds it.
pub fn finding(layout: Layout, readings: Readings, group: Group) -> Finding {
  require readings.size == layout.belts.size

  // A boundary never blames a group of honest parts, or clears the cheat.
  claim every machine: Machine {
    if machine.layout == layout and agrees(machine, readings) {
      (result != :inside or group.has(machine.plug))
        and (result != :outside or not group.has(machine.plug))
    }
  } by {
    overdrawn_group_has_plug(machine, readings, group)
  }

  // It decides whenever either side is overdrawn.
  claim (result == :inside) == is_overdrawn(layout, readings, group)
  claim (result == :undecided)
    == not (is_overdrawn(layout, readings, group)
      or is_overdrawn(layout, readings, outside(layout, group)))

  // Reading every belt across a boundary always tells which side has the plug.
  claim every machine: Machine {
    if machine.layout == layout
        and agrees(machine, readings)
        and is_closed(layout, readings, group) {
      result == if group.has(machine.plug) { :inside } else { :outside }
    }
  } by {
    closed_group_with_plug_is_overdrawn(machine, readings, group)
    closed_group_with_plug_is_overdrawn(machine, readings, outside(layout, group))
  }

  rest = layout.whole().without(group)
  if holds_plug(layout, readings, group) { return :inside }
  if holds_plug(layout, readings, rest) { :outside } else { :undecided }
}
