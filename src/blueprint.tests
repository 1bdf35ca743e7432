test "belts join neighbors, once each, and power can get everywhere" (level: Level, seed: u32) {
  var rng = random.new(seed)
  layout = design(level, edit rng)
  expect layout.part_count() == level.columns * level.rows
  for belt in layout.belts {
    rows_apart = (belt.from / level.columns - belt.to / level.columns).abs()
    columns_apart = (belt.from % level.columns - belt.to % level.columns).abs()
    expect rows_apart + columns_apart == 1
    expect layout.belts.count(other => other.touches(belt.from) and other.touches(belt.to)) == 1
  }

  for start in 0..layout.part_count() {
    var reached = Set<Part>()
    reached.add(start)
    for _ in layout.losses {
      for belt in layout.belts {
        if reached.has(belt.from) { reached.add(belt.to) }
      }
    }

    expect reached.size == layout.part_count()
  }
}

test "some belts are caged, at forks and apart from each other" (level: Level, seed: u32) {
  var rng = random.new(seed)
  layout = design(level, edit rng)
  cages = layout.belts.filter(belt => belt.is_caged)
  expect 1 <= cages.size <= level.cages
  for cage in cages {
    expect layout.belts.any(belt => belt.from == cage.from and not belt.is_caged)
    expect cages.count(other => other.touches(cage.from) or other.touches(cage.to)) == 1
  }
}

test "a belt that's the only way somewhere is kept" {
  ring = [Belt { from: 0, to: 1 }, Belt { from: 1, to: 2 }, Belt { from: 2, to: 0 }]
  shortcut = Belt { from: 0, to: 2 }
  var belts: List<Belt> = [ring[0], ring[1], ring[2], shortcut]
  expect not remove_if_spare(edit belts, ring[1], 3)
  expect remove_if_spare(edit belts, shortcut, 3)
  expect belts == ring
}
