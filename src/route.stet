// Where power can get to, following belts the way that they point.
part proofs/route

import ./group { Group }
import ./layout { Belt, Part, max_parts }
import ./ledger { leaves }

pub spec fn stays_within(belts: [Belt], part_count: Int) -> Bool {
  1 <= part_count <= max_parts
    and every belt in belts { belt.from < part_count and belt.to < part_count }
}

// No belt leads out of the group.
pub spec fn is_trap(belts: [Belt], group: Group) -> Bool {
  every belt in belts { not leaves(belt, group) }
}

// Power can get from every part to every other: a group that it can't leave has every part or none.
pub spec fn is_connected(belts: [Belt], part_count: Int) -> Bool {
  every group: Group {
    if is_trap(belts, group) { is_all_or_none(group, part_count) }
  }
}

pub spec fn is_all_or_none(group: Group, part_count: Int) -> Bool {
  every part in 0..part_count { group.has(part) == group.has(0) }
}

// From each part that has a distance, apart from the goal, some belt leads a step nearer.
pub spec fn leads_to(goal: Part, belts: [Belt], distances: [Int?]) -> Bool {
  every part, known in distances {
    if known is some(distance) {
      0 <= distance < distances.size
        and (part == goal or any belt in belts {
          belt.from == part and distances.get(belt.to) is some(some(next)) and next == distance - 1
        })
    }
  }
}

// For each part, the fewest belts that lead from it to the goal, or none if there's no way.
pub fn distances_to(goal: Part, belts: [Belt], part_count: Size) -> List<Int?> {
  proved require stays_within(belts, part_count), goal < part_count
  claim result.size == part_count and leads_to(goal, belts, result)
  claim if is_connected(belts, part_count) { not result.has(none) }
  claim terminates
  claim never panics

  var distances: List<Int?> = List.filled(part_count, none), queue = Deque<Part>()
  distances[goal] = 0
  queue.push_back(goal)
  while queue.pop_front() is some(part) {
    invariant is_partway(goal, belts, part_count, distances, queue.items())
    invariant every belt in belts {
      distances[belt.to] is none or distances[belt.from] is not none or queue.items().has(belt.to)
    }

    decreases distances.count(known => known is none) + queue.size

    spec work_left = distances.count(known => known is none) + queue.size
    distance = distances[part] else panic("a part gets its distance before it's queued")
    for done, belt in belts {
      invariant distances[part] == distance
      invariant distances.count(known => known is none) + queue.size == work_left
      invariant every index, other in belts {
        distances[other.to] is none
          or distances[other.from] is not none
          or queue.items().has(other.to)
          or (other.to == part and index >= done)
      }

      if belt.to == part and distances[belt.from] is none {
        distances[belt.from] = distance + 1
        queue.push_back(belt.from)
      }
    }
  }

  proof all_were_reached(goal, belts, distances)
  distances
}

pub fn connects(belts: [Belt], part_count: Size) -> Bool {
  proved require stays_within(belts, part_count)
  claim result == is_connected(belts, part_count)
  claim terminates
  claim never panics

  for goal in 0..part_count {
    invariant every group: Group {
      if is_trap(belts, group) and (any part in 0..part_count { group.has(part) }) {
        every done in 0..goal { group.has(done) }
      }
    }

    distances = distances_to(goal, belts, part_count)
    if distances.has(none) { return false }
    prove every group: Group {
      every part in 0..part_count {
        if is_trap(belts, group) and group.has(part) { group.has(goal) }
      }
    } by {
      trap_has_goal(goal, belts, distances, group, part)
    }
  }

  true
}
