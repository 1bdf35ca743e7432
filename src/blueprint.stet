// Designs a layout at random. The plug is placed afterward, so the design says nothing about it.
part proofs/blueprint

import random { Rng }
import ./group { Group }
import ./layout {
  Belt, Layout, Loss, Part, has_lone_cages, is_uncaged, joins_same_parts, max_belts, max_parts,
}
import ./ledger { crosses, leaves }
import ./route { connects, is_all_or_none, is_connected, is_trap, stays_within }

// `spare_readings` are allowed on top of those that the best plan may need.
pub table Level | columns: Size | rows: Size | belts: Size | cages: Size | spare_readings: Size {
  easy          | 3             | 3          | 11          | 1           | 1
  normal        | 4             | 3          | 15          | 2           | 1
  hard          | 4             | 4          | 21          | 3           | 0
}

// The machine could run from a plug in any part, its cages are apart, and some part is clear of
// them.
pub spec fn is_playable(layout: Layout) -> Bool {
  is_connected(layout.belts, layout.part_count())
    and has_lone_cages(layout.belts)
    and any part in 0..layout.part_count() { is_uncaged(layout.belts, part) }
}

pub fn design(level: Level, edit rng: Rng) -> Layout {
  claim is_playable(result)
  claim terminates
  claim never panics

  part_count = level.columns * level.rows
  var belts = one_way_grid(level, edit rng)
  thin_out(edit belts, level.belts, part_count, edit rng)
  add_cages(edit belts, level.cages, part_count, edit rng)
  spec unsorted = belts
  belts.sort_by(belt => (min(belt.from, belt.to), max(belt.from, belt.to)))
  proof order_is_ignored(unsorted, belts, part_count)
  proof some_part_is_uncaged(belts, part_count)

  var losses = List<Loss>()
  for _ in 0..part_count { losses.push(rng.between(1, 9)) }
  Layout { columns: level.columns, losses, belts }
}

// Removes the belt if power can still get everywhere without it, and says whether it did.
fn remove_if_spare(edit belts: List<Belt>, belt: Belt, part_count: Size) -> Bool {
  proved require is_working(belts, part_count)
  claim is_working(belts, part_count)
  claim result == is_spare(old belts, belt, part_count)
  claim result or belts == old belts
  claim every other: Belt {
    belts.has(other) == ((old belts).has(other) and not (result and other == belt))
  }

  others = belts.filter(other => other != belt)
  if not connects(others, part_count) { return false }
  belts = others
  true
}

// Joins each part to its neighbors by one belt each. It starts with belts both ways, and takes one
// from each pair. In a grid, one of the two can always go (Boesch and Tindell, 1980).
fn one_way_grid(level: Level, edit rng: Rng) -> List<Belt> {
  claim is_working(result, level.columns * level.rows) and is_one_way(result)
  claim terminates
  claim never panics

  part_count = level.columns * level.rows
  var pairs = neighbors(level)
  rng.shuffle(edit pairs)
  var belts = both_ways(level, pairs)
  for done, pair in pairs {
    invariant is_working(belts, part_count)
    invariant every belt in belts { pairs.has(belt) or pairs.has(reversed(belt)) }
    invariant every index, each_pair in pairs {
      if index < done {
        belts.has(each_pair) != belts.has(reversed(each_pair))
      } else {
        belts.has(each_pair) and belts.has(reversed(each_pair))
      }
    }

    proof pairs_differ(level, pairs, done)
    proof one_way_is_spare(level, pairs, belts, pair)
    remove_either(edit belts, if rng.chance(0.5) { pair } else { reversed(pair) }, part_count)
  }

  belts
}

// Removes the unwanted belt if it can be spared, and otherwise the one that runs the other way.
fn remove_either(edit belts: List<Belt>, unwanted: Belt, part_count: Size) {
  proved require is_working(belts, part_count)
  proved require is_spare(belts, unwanted, part_count)
    or is_spare(belts, reversed(unwanted), part_count)
  claim is_working(belts, part_count)
  spec removed = if is_spare(old belts, unwanted, part_count) {
    unwanted
  } else {
    reversed(unwanted)
  }

  claim every other: Belt {
    belts.has(other) == ((old belts).has(other) and other != removed)
  }

  claim never panics

  if remove_if_spare(edit belts, unwanted, part_count) { return }
  if not remove_if_spare(edit belts, reversed(unwanted), part_count) {
    panic("no pair of belts is the only link between two halves of a grid")
  }
}

// A belt from each part to the one on its right, and to the one below it.
fn neighbors(level: Level) -> List<Belt> {
  claim is_grid(level, result)

  part_count = level.columns * level.rows
  var pairs = List<Belt>()
  for from in 0..part_count {
    invariant every belt: Belt {
      pairs.count_of(belt) == if belt.from < from and is_in_grid(level, belt) { 1 } else { 0 }
    }

    if (from + 1) % level.columns != 0 { pairs.push(Belt { from, to: from + 1 }) }
    if from + level.columns < part_count { pairs.push(Belt { from, to: from + level.columns }) }
  }

  pairs
}

fn both_ways(level: Level, pairs: [Belt]) -> List<Belt> {
  proved require is_grid(level, pairs)
  claim is_working(result, level.columns * level.rows)
  claim every belt: Belt {
    result.has(belt) == (pairs.has(belt) or pairs.has(reversed(belt)))
  }

  belts = pairs + pairs.map(belt => reversed(belt))
  prove every belt: Belt {
    belts.count_of(belt) == pairs.count_of(belt) + pairs.count_of(reversed(belt))
  }

  prove every group: Group {
    if is_trap(belts, group) { is_all_or_none(group, level.columns * level.rows) }
  } by {
    // Neighbors are joined both ways, so a trap that has one of them has the other.
    prove every belt: Belt {
      if is_in_grid(level, belt) { belts.has(belt) and belts.has(reversed(belt)) }
    }

    grid_hangs_together(level, group, level.columns * level.rows)
  }

  belts
}

fn reversed(belt: Belt) -> Belt { Belt { ..belt, from: belt.to, to: belt.from } }

// Stops short of `wanted` if every belt that's left is needed.
fn thin_out(edit belts: List<Belt>, wanted: Size, part_count: Size, edit rng: Rng) {
  proved require is_working(belts, part_count), is_one_way(belts)
  claim is_working(belts, part_count) and is_one_way(belts)

  rng.shuffle(edit belts)
  for belt in copy belts {
    invariant is_working(belts, part_count) and is_one_way(belts)

    if belts.size > wanted { _ = remove_if_spare(edit belts, belt, part_count) }
  }
}

// Cages up to `wanted` belts. A caged belt shares no part with another, and the part that drives it
// also drives a belt that can be read. So that part can still be caught giving out too much.
fn add_cages(edit belts: List<Belt>, wanted: Size, part_count: Size, edit rng: Rng) {
  proved require is_working(belts, part_count), is_one_way(belts)
  claim belts.size <= max_belts
    and stays_within(belts, part_count)
    and is_connected(belts, part_count)
  claim has_lone_cages(belts) and belts.count(belt => belt.is_caged) <= wanted
  claim never panics

  rng.shuffle(edit belts)
  proof no_two_are_alike(belts, part_count)
  for index in 0..belts.size {
    Belt { from, to, .. } = belts[index]
    cages = belts.filter(belt => belt.is_caged)
    is_at_fork = belts.count(belt => belt.from == from) > 1
    is_apart = not cages.any(cage => cage.touches(from) or cage.touches(to))
    prove every belt in belts {
      if is_apart and belt.is_caged { not belt.touches(from) and not belt.touches(to) }
    }

    if cages.size < wanted and is_at_fork and is_apart { belts[index].is_caged = true }
  }
}
