// Why the detective always wins. Each cut leaves the plug in one half, the plan for that half is
// still good once the cut has been read, and the next lead is at least as good as that plan.
part of detective

// Those of the first `count` belts that haven't been read.
spec fn unread_belts(layout: Layout, readings: Readings, count: Int) -> [Belt] {
  require 0 <= count <= layout.belts.size
  claim result.size <= count
  claim every belt: Belt {
    result.has(belt) == any index in 0..count {
      layout.belts[index] == belt and readings.get(index) is some(none)
    }
  }

  if count == 0 { return [] }
  earlier = unread_belts(layout, readings, count - 1)
  if readings.get(count - 1) is some(none) { earlier + [layout.belts[count - 1]] } else { earlier }
}

spec fn describes(search: Search, layout: Layout, readings: Readings) -> Bool {
  search.unread == unread_belts(layout, readings, layout.belts.size)
    and search.cages == layout.belts.filter(belt => belt.is_caged)
    and every part: Part {
      search.suspects.has(part)
        == (part < layout.part_count() and not is_cleared(layout, readings, part))
    }
}

spec fn lists_unread_across(
  belts: [Int],
  layout: Layout,
  readings: Readings,
  boundary: Group,
) -> Bool {
  belts.size
      == unread_belts(layout, readings, layout.belts.size).count(belt => crosses(belt, boundary))
    and every index: Int {
      belts.has(index)
        == (readings.get(index) is some(none)
          and layout.belts.get(index) is some(belt)
          and crosses(belt, boundary))
    }
}

spec fn is_best_lead(layout: Layout, readings: Readings, found: Lead?) -> Bool {
  require readings.size == layout.belts.size, readings.size <= max_belts

  search = survey(layout, readings)
  scene = scene_of(search) else return found is none
  lead = found else return is_settled(search, scene)
  is_sure(search, scene, Cut { half: lead.boundary, worst_case: lead.worst_case })
    and is_unbeaten(search, scene, lead.worst_case)
    and lists_unread_across(lead.belts, layout, readings, lead.boundary)
}

proof fn either_half_will_do(search: Search, scene: Group, cut: Cut, half: Group) {
  require is_sure(search, scene, cut), half == cut.half or half == scene.without(cut.half)
  claim is_sure(search, scene, Cut { ..cut, half })

  prove scene.without(scene.without(cut.half)) == cut.half by bits
}

proof fn cut_has_belts(search: Search, scene: Group, cut: Cut) {
  spec cost = cut_cost(search, scene, cut.half)

  require is_piece(search.unread, scene), is_sure(search, scene, cut)

  claim cost == search.unread.count(belt => crosses(belt, cut.half)) and 1 <= cost <= cut.worst_case
  claim is_sealed(search.cages, cut.half)

  prove every belt in search.unread {
    crosses(belt, cut.half) == crosses(belt, scene.without(cut.half))
  } by {
    prove not crosses(belt, scene)
  }

  region_is_sound(search.unread, search.cages, cut.half)
  prove cut.half.overlaps(scene) and not cut.half.contains(scene)
  prove not is_sealed(search.unread, cut.half)
}

proof fn scene_has_plug(machine: Machine, readings: Readings, search: Search, scene: Group) {
  require could_be_read(machine, readings), describes(search, machine.layout, readings)
  require is_sealed(search.unread, scene),
    any part: Part { scene.has(part) and search.suspects.has(part) }
  claim scene.has(machine.plug) and is_closed(machine.layout, readings, scene)

  prove every part: Part {
    if scene.has(part) and not scene.has(machine.plug) { not search.suspects.has(part) }
  } by {
    closed_boundary_clears(machine, readings, scene, part)
  }
}

proof fn settled_scene_exposes(machine: Machine, readings: Readings) {
  require is_fair(machine, readings), is_best_lead(machine.layout, readings, none)
  claim exposes(machine, readings)

  spec layout = machine.layout
  spec search = survey(layout, readings)
  prove search.suspects.has(machine.plug)
  if scene_of(search) is some(scene) {
    scene_has_plug(machine, readings, search, scene)
    if is_piece(search.cages, scene) {
      prove every index, belt in layout.belts {
        if readings.get(index) is some(none) and (scene.has(belt.from) or scene.has(belt.to)) {
          (belt.is_caged or belt.from == belt.to) and not crosses(belt, scene)
        }
      } by {
        only_cages_inside(layout.belts, search.cages, scene, belt)
      }

      nothing_else_helps(machine, readings, scene)
    } else {
      prove every part in 0..layout.part_count() {
        part == machine.plug or is_cleared(layout, readings, part)
      } by {
        if scene.has(part) {
          two_are_several(scene.intersection(search.suspects), part, machine.plug)
        } else {
          closed_boundary_clears(machine, readings, scene, part)
        }
      }
    }
  }
}

proof fn two_are_several(group: Group, one: Part, other: Part) {
  claim if one != other and group.has(one) and group.has(other) { group.has_several() } by bits
}

proof fn only_cages_inside(belts: [Belt], cages: [Belt], piece: Group, belt: Belt) {
  require has_lone_cages(belts), cages == belts.filter(each_belt => each_belt.is_caged)
  require is_piece(cages, piece), belts.has(belt), piece.has(belt.from), piece.has(belt.to)
  claim belt.is_caged or belt.from == belt.to

  spec cage = cages.first_where(each_cage => each_cage.touches(belt.from))
    else Belt { from: belt.from, to: belt.from }
  spec tied = Group {}.with_part(cage.from).with_part(cage.to)
  prove is_sealed(cages, tied)
  prove tied.has(belt.from)
  prove tied.contains(piece)
  prove tied.has(belt.to) by bits
}

proof fn cut_belts_are_gone(
  layout: Layout,
  before: Readings,
  after: Readings,
  boundary: Group,
  count: Int,
) {
  require 0 <= count <= layout.belts.size,
    before.size == layout.belts.size,
    after.size == layout.belts.size
  require every index, belt in layout.belts {
    (after[index] is none) == (before[index] is none and not crosses(belt, boundary))
  }

  claim unread_belts(layout, after, count)
    == unread_belts(layout, before, count).filter(belt => not crosses(belt, boundary))

  if count > 0 {
    cut_belts_are_gone(layout, before, after, boundary, count - 1)
  }
}

// The new scene is the half that holds the plug, and the plan for that half still works.
proof fn plan_carries_on(
  search: Search,
  scene: Group,
  cut: Cut,
  next: Search,
  next_scene: Group,
  plug: Part,
) {
  require is_piece(search.unread, scene),
    is_sure(search, scene, cut),
    comes_after(search, cut.half, next)
  require every cage in search.cages { search.unread.has(cage) }
  require is_piece(next.unread, next_scene), scene.has(plug), next_scene.has(plug)
  claim has_plan(
    next,
    next_scene,
    cut.worst_case - search.unread.count(belt => crosses(belt, cut.half)),
  )

  spec half = if cut.half.has(plug) { cut.half } else { scene.without(cut.half) }
  cut_has_belts(search, scene, cut)
  plan_survives(search, cut.half, next, half, cut.worst_case - cut_cost(search, scene, cut.half))
  prove every belt in next.unread { not crosses(belt, half) } by {
    prove search.unread.has(belt) and not crosses(belt, cut.half)
    prove not crosses(belt, scene)
  }

  prove half.overlaps(next_scene) and next_scene.overlaps(half) by bits
  region_is_not_split(next.unread, next.cages, half, next_scene)
  prove half.contains(next_scene)
  prove half == next_scene by bits
}
