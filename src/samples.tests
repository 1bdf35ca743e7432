// A small machine for tests, worked out by hand. The plug is in Bellows, and supplies 21 W.
//
//   Axle (1) --1: 9 W--> Bellows (2) --3: 16 W--> Cam (3)
//     ^                     |                       |
//   2: 10 W             4: 12 W, caged            5: 13 W
//     |                     v                       v
//   Drum (4) <-6: 14 W-- Eccentric (5) <-7: 7 W-- Flywheel (6)
import ./layout { Belt, Layout, Watts }

pub fn sample_layout() -> Layout {
  Layout {
    columns: 3,
    losses: [1, 2, 3, 4, 5, 6],
    belts: [
      Belt { from: 0, to: 1 },
      Belt { from: 3, to: 0 },
      Belt { from: 1, to: 2 },
      Belt { from: 1, to: 4, is_caged: true },
      Belt { from: 2, to: 5 },
      Belt { from: 4, to: 3 },
      Belt { from: 5, to: 4 },
    ],
  }
}

const sample_power: List<Watts> = [9, 10, 16, 12, 13, 14, 7]

// The belts are numbered as in the drawing.
pub fn sample_readings(numbers: [Int]) -> List<Watts?> {
  List.filled_by(sample_power.size, index => {
    if numbers.has(index + 1) { some(sample_power[index]) } else { none }
  })
}
