// Why the search for distances finds a way exactly when there is one.
part of route

spec fn is_partway(
  goal: Part,
  belts: [Belt],
  part_count: Int,
  distances: [Int?],
  queue: [Part],
) -> Bool {
  distances.size == part_count
    and distances.get(goal) is some(some(0))
    and leads_to(goal, belts, distances)
    and distances.count(known => known is none) + queue.size <= part_count
    and (every part in queue { distances.get(part) is some(some(_)) })
    and every found in distances {
      if found is some(distance) {
        distance + distances.count(known => known is none) < part_count
      }
    }
}

// Power can't get out of the parts that the search never reached, so there are none.
proof fn all_were_reached(goal: Part, belts: [Belt], distances: [Int?]) {
  require stays_within(belts, distances.size), distances.get(goal) is some(some(_))
  require every belt in belts {
    distances[belt.to] is none or distances[belt.from] is not none
  }

  claim if is_connected(belts, distances.size) { not distances.has(none) }

  spec missed = unreached(distances, distances.size)
  prove is_trap(belts, missed)
  prove not missed.has(goal)
}

spec fn unreached(distances: [Int?], count: Int) -> Group {
  require count <= max_parts
  claim every part in 0..max_parts {
    result.has(part) == (part < count and distances.get(part) is some(none))
  }

  if count <= 0 { return Group {} }
  earlier = unreached(distances, count - 1)
  if distances.get(count - 1) is some(none) { earlier.with_part(count - 1) } else { earlier }
}

proof fn trap_has_goal(goal: Part, belts: [Belt], distances: [Int?], group: Group, part: Int) {
  require leads_to(goal, belts, distances), distances.get(part) is some(some(_))
  claim if is_trap(belts, group) and group.has(part) { group.has(goal) }
  decreases distances[part] else 0

  if part != goal and distances[part] is some(distance) {
    prove every belt in belts {
      if belt.from == part
          and distances.get(belt.to) is some(some(next))
          and next == distance - 1
          and is_trap(belts, group)
          and group.has(part) {
        group.has(goal)
      }
    } by {
      trap_has_goal(goal, belts, distances, group, belt.to)
    }
  }
}
