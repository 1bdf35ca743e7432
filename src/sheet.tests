import random
import ./blueprint { Level }
import ./group { group_count }
import ./layout { Part, Watts, max_watts }
import ./machine { Machine }
import ./samples { sample_layout, sample_readings }

fn sample_sheet(parts: [Part], belts: [Int]) -> Text {
  write_up(sample_layout(), sample_readings(belts), Group.of(parts), Group.whole(6))
}

test "a closed boundary lists its belts and balances" {
  expect sample_sheet([2, 5], [3, 5, 7]) == """
    Boundary around C F
      in    belt 3, B to C       16 W
      out   belt 7, F to E        7 W
      lost  as posted             9 W
      out + lost - in             0 W
    The books balance. The plug is outside.
    """
}

test "an open boundary says which belts are missing" {
  expect sample_sheet([1], [1]) == """
    Boundary around B
      in    belt 1, A to B        9 W
      out   belt 3, B to C     unread
      out   belt 4, B to E      caged
      lost  as posted             2 W
      out + lost - in, so far    -7 W
    Undecided. A cage keeps the books open, but you could: read 3
    """
}

test "a boundary that only a cage keeps open says so" {
  // This is the sample with 20 W more going round A, B, E and D.
  sheet =
    write_up(sample_layout(), [29, none, 16, none, none, none, none], Group.of([1]), Group.whole(6))
  expect sheet.ends_with("Undecided, and caged belts will keep it so. Try another boundary.")
}

fn conclusion(parts: [Part], belts: [Int]) -> Text {
  sample_sheet(parts, belts).lines().last() else panic("a sheet has lines")
}

test conclusion {
  [0, 1, 3, 4], [3, 7] => "21 W come from nowhere. The plug is inside."
  [1], [1, 3]          => "At least 9 W come from nowhere, whatever else goes out. The plug is inside."
  [4], [6, 7]          => "At most 12 W come from nowhere, but the plug supplies 21 W. It's outside."
  [2, 5], []           => "Undecided. To close the books: read 3 7"
  [1, 2], [1, 5]       => "At least 9 W come from nowhere, whatever else goes out. The plug is inside."
}

// A total only goes one way with each reading, so it's enough to try the meter's two extremes.
fn could_decide(layout: Layout, take readings: List<Watts?>, group: Group, belts: [Int]) -> Bool {
  [index, ..] = belts else return finding(layout, readings, group) != :undecided
  for watts in [0, max_watts] {
    readings[index] = watts
    if could_decide(layout, readings, group, belts[1..]) { return true }
  }

  false
}

test "an undecided boundary asks for readings exactly when they could decide it" (
  level: Level,
  seed: u32,
) {
  set_time_limit(120s)
  var rng = random.new(seed)
  layout = blueprint.design(level, edit rng)
  machine = Machine.start(layout, rng.below(layout.part_count()), edit rng)
  for _ in 0..50 {
    share_read = rng.float()
    var taken = List<Int>()
    for index in 0..layout.belts.size {
      if layout.can_reach(index) and rng.chance(share_read) { taken.push(index) }
    }

    readings = machine.meter(taken)
    group = Group { bits: u16(rng.below(group_count(layout.part_count()))) }
    if finding(layout, readings, group) != :undecided { continue }

    untried = layout.belts_where((index, belt) => {
      crosses(belt, group) and not belt.is_caged and not taken.has(index)
    })

    sheet = write_up(layout, readings, group, layout.whole())
    (_, asked_for) = sheet.cut_text(": read ")
    if could_decide(layout, readings, group, untried) {
      expect asked_for == numbers(untried)
    } else {
      expect asked_for is none
    }
  }
}
