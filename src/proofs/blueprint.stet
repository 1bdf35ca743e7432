// Why a design can always be finished, with power still able to get everywhere.
part of blueprint

// No belt is listed twice, and power can get from every part to every other.
spec fn is_working(belts: [Belt], part_count: Int) -> Bool {
  belts.size <= max_belts
    and stays_within(belts, part_count)
    and is_connected(belts, part_count)
    and every belt: Belt { belts.count_of(belt) <= 1 }
}

spec fn is_spare(belts: [Belt], belt: Belt, part_count: Int) -> Bool {
  is_connected(belts.filter(other => other != belt), part_count)
}

spec fn is_one_way(belts: [Belt]) -> Bool {
  every belt in belts { not belt.is_caged and not belts.has(reversed(belt)) }
}

spec fn is_in_grid(level: Level, belt: Belt) -> Bool {
  not belt.is_caged
    and belt.to < level.columns * level.rows
    and (belt.to == belt.from + level.columns
      or (belt.to == belt.from + 1 and belt.to % level.columns != 0))
}

spec fn is_grid(level: Level, pairs: [Belt]) -> Bool {
  pairs.size <= 2 * max_parts and every belt: Belt {
    pairs.count_of(belt) == if is_in_grid(level, belt) { 1 } else { 0 }
  }
}

proof fn pairs_differ(level: Level, pairs: [Belt], at: Int) {
  require is_grid(level, pairs), 0 <= at < pairs.size
  claim every index, other in pairs {
    other.from < other.to and (index == at or other != pairs[at])
  }
}

// Each part but the first has a neighbor to its left or above it.
proof fn grid_hangs_together(level: Level, group: Group, count: Int) {
  require every belt: Belt {
    if is_in_grid(level, belt) { not crosses(belt, group) }
  }

  require count <= level.columns * level.rows
  claim is_all_or_none(group, count)

  if count > 1 {
    grid_hangs_together(level, group, count - 1)
    spec to = count - 1
    spec from = if to < level.columns { to - 1 } else { to - level.columns }
    prove is_in_grid(level, Belt { from, to })
  }
}

// Each belt of the grid is one side of a square, and a boundary can't cross a square just once.
proof fn crossed_twice(level: Level, group: Group, pair: Belt) {
  require is_in_grid(level, pair)
  require every belt: Belt {
    if is_in_grid(level, belt) and belt != pair { not crosses(belt, group) }
  }

  claim not crosses(pair, group)

  spec is_sideways = pair.to == pair.from + 1
  spec step = if is_sideways { level.columns } else { 1 }
  spec is_at_edge = if is_sideways {
    pair.from < level.columns
  } else {
    pair.from % level.columns == 0
  }

  spec shift = if is_at_edge { step } else { -step }
  spec beside = Belt { from: pair.from + shift, to: pair.to + shift }
  prove is_in_grid(level, Belt {
    from: min(pair.from, beside.from),
    to: max(pair.from, beside.from),
  })

  prove is_in_grid(level, Belt { from: min(pair.to, beside.to), to: max(pair.to, beside.to) })
}

// If each of the pair's belts were the only way out of some group, those two groups would be the
// two halves of the floor, with nothing else between them.
proof fn one_way_is_spare(level: Level, pairs: [Belt], belts: [Belt], pair: Belt) {
  spec part_count = level.columns * level.rows
  spec forward = belts.filter(other => other != reversed(pair))
  spec backward = belts.filter(other => other != pair)

  require is_grid(level, pairs), pairs.has(pair), is_working(belts, level.columns * level.rows)
  require every each_pair in pairs { belts.has(each_pair) or belts.has(reversed(each_pair)) }

  claim is_spare(belts, pair, part_count) or is_spare(belts, reversed(pair), part_count)

  prove is_in_grid(level, pair)

  prove every one: Group {
    every other: Group {
      if is_trap(backward, one) and is_trap(forward, other) {
        is_all_or_none(one, part_count) or is_all_or_none(other, part_count)
      }
    }
  } by {
    if not is_trap(belts, one) and not is_trap(belts, other) {
      no_lone_link(level, belts, pair, one, other)
    }
  }
}

proof fn no_lone_link(level: Level, belts: [Belt], pair: Belt, one: Group, other: Group) {
  require is_in_grid(level, pair), is_connected(belts, level.columns * level.rows)
  require every belt: Belt {
    if is_in_grid(level, belt) { belts.has(belt) or belts.has(reversed(belt)) }
  }

  require every belt in belts { belt == pair or not leaves(belt, one) }
  require every belt in belts { belt == reversed(pair) or not leaves(belt, other) }

  claim not (leaves(pair, one) and leaves(reversed(pair), other))

  if leaves(pair, one) and leaves(reversed(pair), other) {
    prove is_trap(belts, one.union(other))
    prove is_trap(belts, one.intersection(other))

    // So every part is in one of them, and none is in both.
    prove every part in 0..level.columns * level.rows { one.has(part) != other.has(part) }
    crossed_twice(level, one, pair)
  }
}

proof fn no_two_are_alike(belts: [Belt], part_count: Int) {
  require is_working(belts, part_count), is_one_way(belts)
  claim every first, one in belts {
    every second, other in belts { first == second or not joins_same_parts(one, other) }
  }
}

proof fn order_is_ignored(before: [Belt], after: [Belt], part_count: Int) {
  require is_permutation(after, before)
  require stays_within(before, part_count), is_connected(before, part_count), has_lone_cages(before)
  claim stays_within(after, part_count)
    and is_connected(after, part_count)
    and has_lone_cages(after)
}

// Each cage touches just two parts.
spec fn caged_parts(belts: [Belt]) -> Group {
  claim result.size() <= 2 * belts.count(belt => belt.is_caged)
  claim every part in 0..max_parts { result.has(part) or is_uncaged(belts, part) }

  last = belts.last() else return Group {}
  earlier = caged_parts(belts[..belts.size - 1])
  if last.is_caged { earlier.with_part(last.from).with_part(last.to) } else { earlier }
}

proof fn some_part_is_uncaged(belts: [Belt], part_count: Int) {
  require 2 * belts.count(belt => belt.is_caged) < part_count <= max_parts
  claim any part in 0..part_count { is_uncaged(belts, part) }

  spec caged = caged_parts(belts)
  prove caged.size() < part_count
  prove any part in 0..max_parts { part < part_count and not caged.has(part) } by bits
}
