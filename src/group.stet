// A set of parts, such as those inside a boundary.
import ./layout { Part, max_parts }

// Bit n stands for part n, so counting up from 0 goes through every group.
pub data Group { bits: u16 = 0 }

pub fn Group.of(parts: [Part]) -> Group {
  claim every part: Part { result.has(part) == parts.has(part) }

  var group = Group {}
  for part in parts { group = group.with_part(part) }
  group
}

// How many groups a machine has, counting the empty one.
pub fn group_count(part_count: Size) -> Int {
  require part_count <= max_parts

  1 << part_count
}

pub fn Group.whole(part_count: Size) -> Group {
  require part_count <= max_parts
  claim never panics
  claim every part in 0..max_parts { result.has(part) == (part < part_count) } by bits

  Group { bits: u16(group_count(part_count) - 1) }
}

pub fn Group.has(self, part: Int) -> Bool { 0 <= part < max_parts and (@bits >> part) & 1 == 1 }

pub fn Group.size(self) -> Int { @bits.count_ones() }

pub fn Group.is_empty(self) -> Bool { @bits == 0 }

pub fn Group.has_several(self) -> Bool { @size() > 1 }

pub fn Group.overlaps(self, other: Group) -> Bool { @bits & other.bits != 0 }

pub fn Group.with_part(self, part: Part) -> Group {
  claim every other in 0..max_parts { result.has(other) == (other == part or @has(other)) } by bits
  claim result.size() <= @size() + 1 by bits

  Group { bits: @bits | (u16(1) << part) }
}

pub fn Group.contains(self, other: Group) -> Bool { other.bits & ~@bits == 0 }

pub fn Group.union(self, other: Group) -> Group {
  claim every part in 0..max_parts { result.has(part) == (@has(part) or other.has(part)) } by bits

  Group { bits: @bits | other.bits }
}

pub fn Group.intersection(self, other: Group) -> Group {
  claim every part in 0..max_parts { result.has(part) == (@has(part) and other.has(part)) } by bits

  Group { bits: @bits & other.bits }
}

pub fn Group.without(self, other: Group) -> Group {
  claim every part in 0..max_parts {
    result.has(part) == (@has(part) and not other.has(part))
  } by bits

  Group { bits: @bits & ~other.bits }
}

pub fn Group.parts(self) -> List<Part> {
  claim every part: Part { result.has(part) == @has(part) }

  var parts = List<Part>()
  for part in 0..max_parts {
    if @has(part) { parts.push(part) }
  }

  parts
}

test "a group has the parts that it was made of, in order" (parts: List<Part>) {
  var expected = parts.sorted()
  expected.dedup()
  expect Group.of(parts).parts() == expected
  expect Group.of(parts).size() == expected.size
}

expect Group.whole(3).parts() == [0, 1, 2]
expect Group.whole(max_parts).size() == max_parts
