// What anyone can see of a machine: its parts, their posted losses and the belts between them.
import ./group { Group }

// Each name begins with its own letter, which is all that a player has to type.
const part_names: List<Text> = [
  "Axle", "Bellows", "Cam", "Drum", "Eccentric", "Flywheel", "Governor", "Hub",
  "Idler", "Jackshaft", "Kicker", "Lantern", "Mangle", "Noria", "Orrery", "Pulley",
]

pub const max_parts = 16

// A part drives at most one belt to each of its four neighbors.
pub const max_belts = 4 * max_parts

// The map has room for four digits. `Machine.start` is proved to stay below this.
pub const max_watts = 9999

// A part's position on the floor, counted row by row.
pub type Part = Int where 0 <= it < max_parts
pub type Watts = Int where 0 <= it <= max_watts
pub type Loss = Int where 1 <= it <= 9

// These limits only show that a belt's number can't overflow.
pub type BeltIndex = Int where 0 <= it < max_belts
pub type BeltIndexes = List<Int> where every index in it { index < max_belts }

// Power only ever goes from `from` to `to`. A caged belt can't be reached with the meter.
pub data Belt { from: Part, to: Part, is_caged: Bool = false }

// A belt is known by its index here, and to the player by that index plus one.
pub data Layout { columns: Size, losses: List<Loss>, belts: List<Belt> }
  where 1 <= columns <= losses.size <= max_parts,
    belts.size <= max_belts,
    every belt in belts { belt.from < losses.size and belt.to < losses.size }

pub fn Layout.part_count(self) -> Size { @losses.size }

// The group that has every part.
pub fn Layout.whole(self) -> Group {
  claim every part: Part { result.has(part) == (part < @losses.size) }

  Group.whole(@part_count())
}

pub fn Layout.parts(self) -> List<Part> {
  claim every part: Part { result.has(part) == (part < @losses.size) }

  @whole().parts()
}

pub fn name(part: Part) -> Str { part_names[part] }

pub fn letter(part: Part) -> Str { name(part)[..1] }

pub fn Belt.touches(self, part: Part) -> Bool { @from == part or @to == part }

pub spec fn joins_same_parts(one: Belt, other: Belt) -> Bool {
  (one.from == other.from and one.to == other.to) or (one.from == other.to and one.to == other.from)
}

// Of the belts that share a part with a cage, those that share both are caged, and no others.
pub spec fn has_lone_cages(belts: [Belt]) -> Bool {
  every cage in belts {
    every other in belts {
      if cage.is_caged and (other.touches(cage.from) or other.touches(cage.to)) {
        other.is_caged == joins_same_parts(cage, other)
      }
    }
  }
}

pub spec fn is_uncaged(belts: [Belt], part: Int) -> Bool {
  every belt in belts { not belt.is_caged or (belt.from != part and belt.to != part) }
}

// The indexes of the belts that pass the test.
pub fn Layout.belts_where(self, is_wanted: pure fn(Int, Belt) -> Bool) -> List<Int> {
  claim every index: Int {
    result.has(index) == (0 <= index < @belts.size and is_wanted(index, @belts[index]))
  }

  claim every at in 1..result.size { result[at - 1] < result[at] }
  claim result.size == range_list(0, @belts.size).count(index => result.has(index))

  var indexes = List<Int>()
  for index, belt in @belts {
    if is_wanted(index, belt) { indexes.push(index) }
  }

  indexes
}

pub fn Layout.can_reach(self, index: Int) -> Bool {
  @belts.get(index) is some(belt) and not belt.is_caged
}
