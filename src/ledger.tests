import ./layout { Part }
import ./samples { sample_layout, sample_readings }

fn total_and_finding(parts: [Part], numbers: [Int]) -> (Int, Finding) {
  readings = sample_readings(numbers)
  group = Group.of(parts)
  (unexplained(sample_layout(), readings, group), finding(sample_layout(), readings, group))
}

test "with every crossing belt read, a group balances or makes all the plug's power" {
  expect total_and_finding([2, 5], [3, 7]) == (0, :outside)
  expect total_and_finding([0, 1, 3, 4], [3, 7]) == (21, :inside)
  expect total_and_finding([0, 1, 2, 3, 4, 5], []) == (21, :inside)
}

test "belts inside the boundary or away from it don't count" {
  expect total_and_finding([2, 5], [1, 2, 3, 5, 6, 7]) == (0, :outside)
}

test "an unread belt that leaves can't excuse a group" {
  expect total_and_finding([1], [1, 3]) == (9, :inside)
  expect total_and_finding([1], [1]) == (-7, :undecided)
}

test "an unread belt that enters might explain any output" {
  expect total_and_finding([1], [3]) == (18, :undecided)
}

test "a group that makes less than the plug supplies is clear, whatever else enters" {
  expect total_and_finding([4], [6, 7]) == (12, :outside)
  expect total_and_finding([2, 5], [7]) == (16, :outside)
  expect total_and_finding([0, 3, 4], [1]) == (19, :outside)
  expect total_and_finding([3, 4, 5], [2]) == (25, :undecided)
}
