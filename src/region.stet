// Finds the groups that the detective can cut the floor into. It can't cut through a cage, and
// gains nothing from a group that's in several pieces.
part proofs/region

import ./group { Group }
import ./layout { Belt, Part, max_belts }
import ./ledger { crosses }

pub spec fn is_sealed(belts: [Belt], group: Group) -> Bool {
  every belt in belts { not crosses(belt, group) }
}

// None of these belts crosses the group's boundary, but one crosses any boundary that splits it.
pub spec fn is_piece(belts: [Belt], group: Group) -> Bool {
  not group.is_empty() and is_sealed(belts, group) and hangs_together(belts, group)
}

pub spec fn hangs_together(belts: [Belt], group: Group) -> Bool {
  every other: Group {
    if is_sealed(belts, other) and other.overlaps(group) { other.contains(group) }
  }
}

// A region is a lone part or the parts that cages tie together, or else it grows from a region.
pub spec fn is_region(unread: [Belt], cages: [Belt], group: Group) -> Bool {
  decreases group.bits

  is_piece(cages, group) or any smaller: Group {
    smaller.bits < group.bits
      and grows_into(unread, cages, smaller, group)
      and is_region(unread, cages, smaller)
  }
}

// An unread belt leads from the smaller group to one more part, which brings all that's caged to
// it.
pub spec fn grows_into(unread: [Belt], cages: [Belt], smaller: Group, larger: Group) -> Bool {
  any belt in unread { grows_along(belt, cages, smaller, larger) }
}

spec fn grows_along(belt: Belt, cages: [Belt], smaller: Group, larger: Group) -> Bool {
  added = larger.without(smaller)
  larger.contains(smaller)
    and is_piece(cages, added)
    and crosses(belt, smaller)
    and crosses(belt, added)
}

// The part, and all that these belts tie to it in either direction.
pub fn piece_with(part: Part, belts: [Belt]) -> Group {
  claim result.has(part) and is_piece(belts, result)
  claim terminates
  claim never panics

  var group = Group {}.with_part(part)
  while belts.first_where(belt => crosses(belt, group)) is some(belt) {
    invariant group.has(part) and hangs_together(belts, group)
    decreases u16.max_value() - group.bits

    proof still_hangs_together(belts, group, belt)
    group = group.with_part(far_end(belt, group))
  }

  group
}

fn far_end(belt: Belt, group: Group) -> Part {
  if group.has(belt.from) { belt.to } else { belt.from }
}

// Every region in the scene. Each is listed after all those that it contains.
pub fn regions_in(scene: Group, unread: [Belt], cages: [Belt]) -> List<Group> {
  proved require is_sealed(unread, scene), every cage in cages { unread.has(cage) }
  claim every group: Group {
    result.has(group) == (scene.contains(group) and is_region(unread, cages, group))
  }

  claim every later in 0..result.size {
    every earlier in 0..later { result[earlier].bits < result[later].bits }
  }

  claim terminates
  claim never panics

  // The regions that have been found, by their bits. A region only grows into higher ones.
  var is_found = List.filled(Int(scene.bits) + 1, false)
  mark(edit is_found, smallest_regions(scene, cages))

  var regions = List<Group>()
  for bits in 0..is_found.size {
    // The list has just the regions that come before these bits.
    invariant every group: Group {
      regions.has(group)
        == (group.bits < bits and scene.contains(group) and is_region(unread, cages, group))
    }

    invariant every later in 0..regions.size {
      every earlier in 0..later { regions[earlier].bits < regions[later].bits }
    }

    invariant every group: Group {
      is_marked(is_found, group)
        == (scene.contains(group)
          and (is_piece(cages, group)
            or any smaller in regions { grows_into(unread, cages, smaller, group) }))
    }

    region = Group { bits: u16(bits) }
    proof found_in_time(scene, unread, cages, regions, region)
    if not is_found[bits] { continue }
    proof region_is_sound(unread, cages, region)
    prove every group: Group {
      if grows_into(unread, cages, region, group) {
        scene.contains(group) and group.bits <= scene.bits
      }
    } by {
      growth_stays_inside(scene, unread, cages, region, group)
    }

    regions.push(region)
    mark(edit is_found, grown_from(region, unread, cages))
  }

  regions
}

fn smallest_regions(scene: Group, cages: [Belt]) -> List<Group> {
  proved require is_sealed(cages, scene)
  claim every group: Group {
    result.has(group) == (scene.contains(group) and is_piece(cages, group))
  }

  pieces = scene.parts().map(part => piece_with(part, cages))
  prove every group: Group {
    if scene.contains(group) and is_piece(cages, group) { pieces.has(group) }
  } by {
    prove any part: Part { group.has(part) }
    prove every part: Part {
      if group.has(part) { scene.parts().has(part) and piece_with(part, cages) == group }
    }
  }

  pieces
}

fn grown_from(region: Group, unread: [Belt], cages: [Belt]) -> List<Group> {
  proved require is_sealed(cages, region)
  claim every group: Group {
    result.has(group) == grows_into(unread, cages, region, group)
  }

  var grown = List<Group>()
  for belt in unread {
    if not crosses(belt, region) { continue }
    piece = piece_with(far_end(belt, region), cages)
    prove every group: Group {
      (group == region.union(piece)) == grows_along(belt, cages, region, group)
    } by {
      one_way_to_grow(belt, cages, region, piece, group)
    }

    grown.push(region.union(piece))
  }

  grown
}

spec fn is_marked(marks: [Bool], group: Group) -> Bool {
  group.bits < marks.size and marks[group.bits]
}

fn mark(edit marks: List<Bool>, groups: [Group]) {
  proved require every group: Group {
    if groups.has(group) { group.bits < marks.size }
  }

  claim marks.size == old marks.size
  claim every group: Group {
    is_marked(marks, group) == (is_marked(old marks, group) or groups.has(group))
  }

  for group in groups { marks[group.bits] = true }
}
