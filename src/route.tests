import ./samples { sample_layout }

test "distances follow the belts forward, by the shortest way" {
  expect distances_to(0, sample_layout().belts, 6) == [0, 3, 4, 1, 2, 3]
}

test "a part that nothing drives can't be reached" {
  belts = sample_layout().belts
  expect connects(belts, 6) and not connects(belts[1..], 6)
  expect distances_to(1, belts[1..], 6) == [none, 0, none, none, none, none]
}
