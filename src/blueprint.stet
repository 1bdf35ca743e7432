// Designs a layout at random. The plug is placed afterward, so the design says nothing about it.
import random { Rng }
import ./layout { Belt, Layout, Loss, Part }
import ./route { connects, stays_within }

// `spare_readings` are allowed on top of those that the best plan may need.
pub table Level | columns: Size | rows: Size | belts: Size | cages: Size | spare_readings: Size {
  easy          | 3             | 3          | 11          | 1           | 1
  normal        | 4             | 3          | 15          | 2           | 1
  hard          | 4             | 4          | 21          | 3           | 0
}

// Power can get from every part to every other, so the machine could run from a plug in any of
// them.
pub fn design(level: Level, edit rng: Rng) -> Layout {
  part_count = level.columns * level.rows
  var belts = one_way_grid(level, edit rng)
  thin_out(edit belts, level.belts, part_count, edit rng)
  add_cages(edit belts, level.cages, edit rng)
  belts.sort_by(belt => (min(belt.from, belt.to), max(belt.from, belt.to)))

  var losses = List<Loss>()
  for _ in 0..part_count { losses.push(rng.between(1, 9)) }
  Layout { columns: level.columns, losses, belts }
}

// Removes the belt if power can still get everywhere without it, and says whether it did.
fn remove_if_spare(edit belts: List<Belt>, belt: Belt, part_count: Size) -> Bool {
  others = belts.filter(other => other != belt)
  if not connects(others, part_count) { return false }
  belts = others
  true
}

// Joins each part to its neighbors by one belt each. It starts with belts both ways, and takes one
// from each pair. In a grid, one of the two can always go (Boesch and Tindell, 1980).
fn one_way_grid(level: Level, edit rng: Rng) -> List<Belt> {
  part_count = level.columns * level.rows
  var pairs = List<Belt>()
  for from in 0..part_count {
    if (from + 1) % level.columns != 0 { pairs.push(Belt { from, to: from + 1 }) }
    if from + level.columns < part_count { pairs.push(Belt { from, to: from + level.columns }) }
  }

  rng.shuffle(edit pairs)
  var belts = pairs + pairs.map(belt => reversed(belt))
  for pair in pairs {
    unwanted = if rng.chance(0.5) { pair } else { reversed(pair) }
    if remove_if_spare(edit belts, unwanted, part_count) { continue }
    if not remove_if_spare(edit belts, reversed(unwanted), part_count) {
      panic("no pair of belts is the only link between two halves of a grid")
    }
  }

  belts
}

fn reversed(belt: Belt) -> Belt { Belt { from: belt.to, to: belt.from } }

// Stops short of `wanted` if every belt that's left is needed.
fn thin_out(edit belts: List<Belt>, wanted: Size, part_count: Size, edit rng: Rng) {
  rng.shuffle(edit belts)
  for belt in copy belts {
    if belts.size > wanted { _ = remove_if_spare(edit belts, belt, part_count) }
  }
}

// Cages up to `wanted` belts. A caged belt shares no part with another, and the part that drives it
// also drives a belt that can be read. So that part can still be caught giving out too much.
fn add_cages(edit belts: List<Belt>, wanted: Size, edit rng: Rng) {
  rng.shuffle(edit belts)
  for index in 0..belts.size {
    Belt { from, to, .. } = belts[index]
    cages = belts.filter(belt => belt.is_caged)
    is_at_fork = belts.count(belt => belt.from == from) > 1
    is_apart = not cages.any(cage => cage.touches(from) or cage.touches(to))
    if cages.size < wanted and is_at_fork and is_apart { belts[index].is_caged = true }
  }
}
