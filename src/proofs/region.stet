// Facts about regions, for the search that lists them and the plans that cut them up.
part of region

pub proof fn region_is_sound(unread: [Belt], cages: [Belt], region: Group) {
  require is_region(unread, cages, region)
  claim not region.is_empty() and is_sealed(cages, region)
  decreases region.bits

  prove every smaller: Group {
    if smaller.bits < region.bits
        and grows_into(unread, cages, smaller, region)
        and is_region(unread, cages, smaller) {
      not region.is_empty() and is_sealed(cages, region)
    }
  } by {
    region_is_sound(unread, cages, smaller)
  }
}

proof fn growth_stays_inside(
  scene: Group,
  unread: [Belt],
  cages: [Belt],
  smaller: Group,
  larger: Group,
) {
  require is_sealed(unread, scene), every cage in cages { unread.has(cage) }
  require scene.contains(smaller), grows_into(unread, cages, smaller, larger)
  claim scene.contains(larger)

  prove is_sealed(cages, scene)
}

// By the time that the search comes to a group, it has listed any region that grows into it.
proof fn found_in_time(scene: Group, unread: [Belt], cages: [Belt], regions: [Group], next: Group) {
  require every group: Group {
    regions.has(group)
      == (group.bits < next.bits and scene.contains(group) and is_region(unread, cages, group))
  }

  claim if scene.contains(next) {
    is_region(unread, cages, next)
      == (is_piece(cages, next)
        or any smaller in regions { grows_into(unread, cages, smaller, next) })
  }
}

proof fn still_hangs_together(belts: [Belt], group: Group, belt: Belt) {
  require hangs_together(belts, group), belts.has(belt), crosses(belt, group)

  spec larger = group.with_part(far_end(belt, group))
  claim hangs_together(belts, larger)

  prove every other: Group {
    if is_sealed(belts, other) and other.overlaps(larger) { other.contains(larger) }
  } by {
    prove not crosses(belt, other)
    prove other.overlaps(group) by bits
    prove other.contains(group)
    prove other.contains(larger) by bits
  }
}

proof fn one_way_to_grow(belt: Belt, cages: [Belt], region: Group, piece: Group, group: Group) {
  require is_sealed(cages, region), crosses(belt, region)
  require is_piece(cages, piece), piece.has(far_end(belt, region))
  claim (group == region.union(piece)) == grows_along(belt, cages, region, group)

  prove not region.overlaps(piece)

  if group == region.union(piece) {
    prove group.without(region) == piece by bits
  } else if grows_along(belt, cages, region, group) {
    spec added = group.without(region)
    prove added.overlaps(piece) and piece.overlaps(added) by bits
    prove added.contains(piece) and piece.contains(added)
    prove group == region.union(piece) by bits
  }
}

pub proof fn piece_is_region(unread: [Belt], cages: [Belt], scene: Group) {
  require is_piece(unread, scene), cages.size <= max_belts, every cage in cages { unread.has(cage) }
  claim is_region(unread, cages, scene)

  prove every part: Part {
    if scene.has(part) { is_region(unread, cages, scene) }
  } by {
    prove is_sealed(cages, scene) and scene.overlaps(piece_with(part, cages))
    grows_to_fill(unread, cages, scene, piece_with(part, cages))
  }
}

proof fn grows_to_fill(unread: [Belt], cages: [Belt], scene: Group, region: Group) {
  require is_piece(unread, scene), cages.size <= max_belts, every cage in cages { unread.has(cage) }
  require scene.contains(region), is_region(unread, cages, region)
  claim is_region(unread, cages, scene)
  decreases scene.bits - region.bits

  region_is_sound(unread, cages, region)
  if unread.first_where(belt => crosses(belt, region)) is some(belt) {
    spec piece = piece_with(far_end(belt, region), cages)
    spec larger = region.union(piece)
    one_way_to_grow(belt, cages, region, piece, larger)
    growth_stays_inside(scene, unread, cages, region, larger)
    prove region.bits < larger.bits <= scene.bits by bits
    grows_to_fill(unread, cages, scene, larger)
  } else {
    prove is_sealed(unread, region) and region.overlaps(scene)
    prove region.contains(scene)
  }
}

pub proof fn region_is_not_split(unread: [Belt], cages: [Belt], region: Group, other: Group) {
  require is_region(unread, cages, region), every cage in cages { unread.has(cage) }
  require is_sealed(unread, other)
  claim if other.overlaps(region) { other.contains(region) }
  decreases region.bits

  prove is_sealed(cages, other)
  prove every smaller: Group {
    every belt in unread {
      if smaller.bits < region.bits
          and grows_along(belt, cages, smaller, region)
          and is_region(unread, cages, smaller)
          and other.overlaps(region) {
        other.contains(region)
      }
    }
  } by {
    region_is_not_split(unread, cages, smaller, other)
    spec added = region.without(smaller)
    prove not crosses(belt, other)
    prove if other.overlaps(added) { other.contains(added) }
    prove other.contains(region) by bits
  }
}

// Reading the belts across a boundary does nothing to a region that's on one side of it.
pub proof fn region_survives(unread: [Belt], cages: [Belt], boundary: Group, region: Group) {
  spec still_unread = unread.filter(belt => not crosses(belt, boundary))

  require is_region(unread, cages, region),
    boundary.contains(region) or not boundary.overlaps(region)

  claim is_region(still_unread, cages, region)

  decreases region.bits

  prove every smaller: Group {
    every belt in unread {
      if smaller.bits < region.bits
          and grows_along(belt, cages, smaller, region)
          and is_region(unread, cages, smaller) {
        is_region(still_unread, cages, region)
      }
    }
  } by {
    region_survives(unread, cages, boundary, smaller)
    prove not crosses(belt, boundary) by bits
  }
}
