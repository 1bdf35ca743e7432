// A player who needs no luck. It cuts the floor in two with readings, totals one half to learn
// which holds the plug, and cuts that half again. It sees only the layout and its own readings.
import ./evidence
import ./group { Group, group_count }
import ./layout { Belt, Layout, Part }
import ./ledger { Readings, crosses, holds_plug }

// Read the belts, and then total the boundary. Whatever they show, the case will be proved within
// `worst_case` readings, counting these.
pub data Lead { boundary: Group, belts: List<Int>, worst_case: Int }

// Returns the lead with the best worst case, or none if the readings already prove the case.
pub fn best_lead(layout: Layout, readings: Readings) -> Lead? {
  suspects = Group.of(evidence.suspects(layout, readings))
  if suspects.size() == 1 { return none }

  var unread = List<Belt>()
  for index, belt in layout.belts {
    if readings[index] is none { unread.push(belt) }
  }

  // No unread belt crosses this boundary, and the plug is inside it.
  scene = joined_to(Group.of([suspects.parts()[0]]), unread)
  regions = regions_in(scene, unread)

  // Smaller regions come first, so both halves of a cut have been planned by the time it's tried.
  var worst_cases: List<Int?> = List.filled(group_count(layout.losses.size), none)
  var best: Cut? = none
  for region in regions {
    best = best_cut(region, regions, unread, suspects, worst_cases)
    worst_cases[region.bits] = best?.worst_case else 0
  }

  cut = best else panic("a caged belt hides the plug, which no case allows")
  other_half = scene.without(cut.half)
  boundary = if other_half.size() < cut.half.size() { other_half } else { cut.half }
  belts = layout.belts_where((index, belt) => readings[index] is none and crosses(belt, boundary))
  Lead { boundary, belts, worst_case: cut.worst_case }
}

data Cut { half: Group, worst_case: Int }

// Returns none if there's no need to cut the region, as it has one suspect at most, or no way to.
// That leaves just the two ends of a caged belt, and there the readings around them are enough,
// since a case is only set if reading every reachable belt would prove it.
fn best_cut(
  region: Group,
  regions: [Group],
  unread: [Belt],
  suspects: Group,
  worst_cases: [Int?],
) -> Cut? {
  if region.size() - region.without(suspects).size() <= 1 { return none }

  var best: Cut? = none
  for half in regions {
    if half.bits >= region.bits { break }
    if not region.contains(half) { continue }
    other_half = region.without(half)
    first = worst_cases[half.bits] else panic("regions are planned in order")
    second = worst_cases[other_half.bits] else continue  // It isn't in one piece.
    cost = unread.count(belt => crosses(belt, half) and crosses(belt, other_half))
    worst_case = cost + max(first, second)
    if best is some(cut) and cut.worst_case <= worst_case { continue }
    best = Cut { half, worst_case }
  }

  best
}

// Every group in the scene that hangs together by unread belts and that no caged belt crosses. A
// region is listed after all those that it contains.
fn regions_in(scene: Group, unread: [Belt]) -> List<Group> {
  cages = unread.filter(belt => belt.is_caged)
  var pending = scene.parts().map(part => joined_to(Group.of([part]), cages))
  var regions = Set<Group>()
  while pending.pop() is some(region) {
    if regions.has(region) { continue }
    regions.add(region)
    for belt in unread {
      if crosses(belt, region) { pending.push(joined_to(with_ends(region, belt), cages)) }
    }
  }

  regions.keys().sorted_by(region => region.bits)
}

// The group, and all that these belts tie to it in either direction.
fn joined_to(start: Group, belts: [Belt]) -> Group {
  var group = start
  while belts.first_where(belt => crosses(belt, group)) is some(belt) {
    group = with_ends(group, belt)
  }

  group
}

fn with_ends(group: Group, belt: Belt) -> Group { group.union(Group.of([belt.from, belt.to])) }
