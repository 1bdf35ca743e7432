// Which parts a set of readings is sure to clear, and which it never does.
part of evidence

pub proof fn plug_is_never_cleared(machine: Machine, readings: Readings) {
  claim if agrees(machine, readings) { not is_cleared(machine.layout, readings, machine.plug) }

  prove every group: Group {
    if agrees(machine, readings) and is_overdrawn(machine.layout, readings, group) {
      group.has(machine.plug)
    }
  } by {
    overdrawn_group_has_plug(machine, readings, group)
  }
}

pub proof fn closed_boundary_clears(machine: Machine, readings: Readings, group: Group, part: Int) {
  require agrees(machine, readings), is_closed(machine.layout, readings, group)
  require group.has(part) != group.has(machine.plug)
  claim is_cleared(machine.layout, readings, part)

  spec whole = machine.layout.whole()
  spec side = if group.has(machine.plug) { whole.intersection(group) } else { whole.without(group) }
  prove side.bits <= whole.bits by bits
  closed_group_with_plug_is_overdrawn(machine, readings, side)
}

// Another reading never brings a suspect back.
pub proof fn stays_cleared(machine: Machine, before: Readings, after: Readings, part: Int) {
  require agrees(machine, before), agrees(machine, after)
  require every index, reading in before { reading is none or after.get(index) is some(some(_)) }
  claim if is_cleared(machine.layout, before, part) { is_cleared(machine.layout, after, part) }

  // The group that cleared the part is still overdrawn.
  prove every group: Group {
    if is_overdrawn(machine.layout, before, group) { is_overdrawn(machine.layout, after, group) }
  }
}

// Once the plug is shut in a group whose only unread belts are caged, no other reading could help.
pub proof fn nothing_else_helps(machine: Machine, readings: Readings, scene: Group) {
  spec layout = machine.layout

  require is_provable(machine), agrees(machine, readings), scene.has(machine.plug)
  require every index, belt in machine.layout.belts {
    if readings.get(index) is some(none) and (scene.has(belt.from) or scene.has(belt.to)) {
      (belt.is_caged or belt.from == belt.to) and not crosses(belt, scene)
    }
  }

  claim exposes(machine, readings)

  prove every others: List<Watts?> {
    every part in 0..layout.part_count() {
      every group: Group {
        if could_be_read(machine, others)
            and group.bits < group_count(layout.part_count())
            and is_overdrawn(layout, others, group)
            and not group.has(part) {
          is_cleared(layout, readings, part)
        }
      }
    }
  } by {
    spec inner = group.intersection(scene)
    overdrawn_group_has_plug(machine, others, group)
    hides_no_more(machine, others, group, readings, inner)
  }
}

// If a case can be proved at all, it can be proved from the cheat's own belts.
pub proof fn own_belts_convict(machine: Machine, readings: Readings) {
  spec layout = machine.layout
  spec cheat = Group {}.with_part(machine.plug)

  require has_lone_cages(machine.layout.belts), is_provable(machine), agrees(machine, readings)
  require every index, belt in machine.layout.belts {
    if belt.touches(machine.plug) and not belt.is_caged { readings.get(index) is some(some(_)) }
  }

  claim is_overdrawn(layout, readings, cheat)

  if layout.belts.first_where(belt => belt.is_caged and crosses(belt, cheat)) is some(cage) {
    // Whatever clears the cage's other end has the same belt unread.
    spec other_end = if cage.from == machine.plug { cage.to } else { cage.from }
    prove every others: List<Watts?> {
      every group: Group {
        if could_be_read(machine, others)
            and is_overdrawn(layout, others, group)
            and not group.has(other_end) {
          is_overdrawn(layout, readings, cheat)
        }
      }
    } by {
      overdrawn_group_has_plug(machine, others, group)
      hides_no_more(machine, others, group, readings, cheat)
    }
  } else {
    closed_group_with_plug_is_overdrawn(machine, readings, cheat)
  }
}
