// A player who needs no luck. It cuts the floor in two with readings, totals one half to learn
// which holds the plug, and cuts that half again. It sees only the layout and its own readings.
import ./evidence
import ./group { Group }
import ./layout { Belt, Layout, Part }
import ./ledger { Readings, crosses, holds_plug }
import ./plan { Search, first_cut }
import ./region { piece_with }

// Read the belts, and then total the boundary. Whatever they show, the case will be proved within
// `worst_case` readings, counting these.
pub data Lead { boundary: Group, belts: List<Int>, worst_case: Int }

// Returns the lead with the best worst case, or none if the readings already prove the case.
pub fn best_lead(layout: Layout, readings: Readings) -> Lead? {
  suspects = Group.of(evidence.suspects(layout, readings))
  if suspects.size() == 1 { return none }

  var unread = List<Belt>()
  for index, belt in layout.belts {
    if readings[index] is none { unread.push(belt) }
  }

  // No unread belt crosses this boundary, and the plug is inside it.
  scene = piece_with(suspects.parts()[0], unread)
  cages = unread.filter(belt => belt.is_caged)
  cut = first_cut(Search { suspects, unread, cages }, scene)
    else panic("a caged belt hides the plug, which no case allows")
  other_half = scene.without(cut.half)
  boundary = if other_half.size() < cut.half.size() { other_half } else { cut.half }
  belts = layout.belts_where((index, belt) => readings[index] is none and crosses(belt, boundary))
  Lead { boundary, belts, worst_case: cut.worst_case }
}
