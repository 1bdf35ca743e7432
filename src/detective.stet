// A player who needs no luck. It cuts the floor in two with readings, totals one half to learn
// which holds the plug, and cuts that half again. It sees only the layout and its own readings.
import ./evidence
import ./group { Group, group_count }
import ./layout { Belt, Layout, Part }
import ./ledger { Readings, crosses, holds_plug }
import ./region { piece_with, regions_in }

// Read the belts, and then total the boundary. Whatever they show, the case will be proved within
// `worst_case` readings, counting these.
pub data Lead { boundary: Group, belts: List<Int>, worst_case: Int }

// Returns the lead with the best worst case, or none if the readings already prove the case.
pub fn best_lead(layout: Layout, readings: Readings) -> Lead? {
  suspects = Group.of(evidence.suspects(layout, readings))
  if suspects.size() == 1 { return none }

  var unread = List<Belt>()
  for index, belt in layout.belts {
    if readings[index] is none { unread.push(belt) }
  }

  // No unread belt crosses this boundary, and the plug is inside it.
  scene = piece_with(suspects.parts()[0], unread)
  regions = regions_in(scene, unread, unread.filter(belt => belt.is_caged))

  // Smaller regions come first, so both halves of a cut have been planned by the time it's tried.
  var worst_cases: List<Int?> = List.filled(group_count(layout.losses.size), none)
  var best: Cut? = none
  for region in regions {
    best = best_cut(region, regions, unread, suspects, worst_cases)
    worst_cases[region.bits] = best?.worst_case else 0
  }

  cut = best else panic("a caged belt hides the plug, which no case allows")
  other_half = scene.without(cut.half)
  boundary = if other_half.size() < cut.half.size() { other_half } else { cut.half }
  belts = layout.belts_where((index, belt) => readings[index] is none and crosses(belt, boundary))
  Lead { boundary, belts, worst_case: cut.worst_case }
}

data Cut { half: Group, worst_case: Int }

// Returns none if there's no need to cut the region, as it has one suspect at most, or no way to.
// That leaves just the two ends of a caged belt, and there the readings around them are enough,
// since a case is only set if reading every reachable belt would prove it.
fn best_cut(
  region: Group,
  regions: [Group],
  unread: [Belt],
  suspects: Group,
  worst_cases: [Int?],
) -> Cut? {
  if region.size() - region.without(suspects).size() <= 1 { return none }

  var best: Cut? = none
  for half in regions {
    if half.bits >= region.bits { break }
    if not region.contains(half) { continue }
    other_half = region.without(half)
    first = worst_cases[half.bits] else panic("regions are planned in order")
    second = worst_cases[other_half.bits] else continue  // It isn't in one piece.
    cost = unread.count(belt => crosses(belt, half) and crosses(belt, other_half))
    worst_case = cost + max(first, second)
    if best is some(cut) and cut.worst_case <= worst_case { continue }
    best = Cut { half, worst_case }
  }

  best
}
