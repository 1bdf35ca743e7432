// A player who needs no luck. It cuts the floor in two with readings, totals one half to learn
// which holds the plug, and cuts that half again. It sees only the layout and its own readings.
part proofs/detective

import ./evidence {
  closed_boundary_clears, could_be_read, exposes, is_cleared, is_provable, nothing_else_helps,
  stays_cleared,
}
import ./group { Group }
import ./layout { Belt, Layout, Part, has_lone_cages, max_belts, max_parts }
import ./ledger { Readings, crosses, is_closed }
import ./machine { Machine }
import ./plan {
  Cut, Search, comes_after, cut_cost, first_cut, has_plan, is_settled, is_sure, is_unbeaten,
  plan_survives,
}
import ./region { is_piece, is_sealed, piece_with, region_is_not_split, region_is_sound }

// Read the belts, and then total the boundary. Whatever they show, the case will be proved within
// `worst_case` readings, counting these.
pub data Lead { boundary: Group, belts: List<Int>, worst_case: Int }

// No worst case comes near this. It only shows that adding to one can't overflow.
pub const loose_limit = max_belts << max_parts

// The readings come from a case that could have been set.
pub spec fn is_fair(machine: Machine, readings: Readings) -> Bool {
  has_lone_cages(machine.layout.belts) and is_provable(machine) and could_be_read(machine, readings)
}

// Returns the lead with the best worst case, or none if no more readings could help.
pub fn best_lead(layout: Layout, readings: Readings) -> Lead? {
  require readings.size == layout.belts.size
  require every index, belt in layout.belts { not belt.is_caged or readings[index] is none }

  // A lead asks for something, and only for belts that can be reached and haven't been read.
  claim if result is some(lead) {
    1 <= lead.belts.size <= lead.worst_case <= loose_limit
      and every index in lead.belts { layout.can_reach(index) and readings[index] is none }
  }

  // It only runs out of leads once the case is proved.
  claim every machine: Machine {
    if result is none and machine.layout == layout and is_fair(machine, readings) {
      exposes(machine, readings)
    }
  } by {
    settled_scene_exposes(machine, readings)
  }

  claim is_best_lead(layout, readings, result)
  claim terminates
  claim never panics

  search = survey(layout, readings)
  scene = try scene_of(search)
  cut = try first_cut(search, scene)
  other_half = scene.without(cut.half)
  boundary = if other_half.size() < cut.half.size() { other_half } else { cut.half }
  proof either_half_will_do(search, scene, cut, boundary)
  proof cut_has_belts(search, scene, Cut { ..cut, half: boundary })
  belts = unread_across(layout, readings, boundary)
  Lead { boundary, belts, worst_case: cut.worst_case }
}

// The most readings that following the leads can take from here.
pub fn readings_needed(layout: Layout, readings: Readings) -> Size {
  require readings.size == layout.belts.size
  require every index, belt in layout.belts { not belt.is_caged or readings[index] is none }
  claim terminates
  claim never panics

  best_lead(layout, readings)?.worst_case else 0
}

fn survey(layout: Layout, readings: Readings) -> Search {
  require readings.size == layout.belts.size
  claim describes(result, layout, readings)
  claim terminates
  claim never panics

  var unread = List<Belt>()
  for index, belt in layout.belts {
    if readings[index] is none { unread.push(belt) }
  }

  suspects = Group.of(evidence.suspects(layout, readings))
  Search { suspects, unread, cages: layout.belts.filter(belt => belt.is_caged) }
}

// No unread belt crosses this boundary, and the plug is inside it. It's none if just one suspect is
// left.
fn scene_of(search: Search) -> Group? {
  claim (result is none) == not search.suspects.has_several()
  claim if result is some(scene) {
    is_piece(search.unread, scene)
      and any part: Part { scene.has(part) and search.suspects.has(part) }
  }

  claim terminates
  claim never panics

  if not search.suspects.has_several() { return none }
  piece_with(search.suspects.parts()[0], search.unread)
}

fn unread_across(layout: Layout, readings: Readings, boundary: Group) -> List<Int> {
  require readings.size == layout.belts.size
  claim lists_unread_across(result, layout, readings, boundary)

  var belts = List<Int>()
  for index, belt in layout.belts {
    invariant belts.size
      == unread_belts(layout, readings, index).count(unread => crosses(unread, boundary))
    invariant every done: Int {
      belts.has(done)
        == (0 <= done < index and readings[done] is none and crosses(layout.belts[done], boundary))
    }

    if readings[index] is none and crosses(belt, boundary) { belts.push(index) }
  }

  belts
}

// Whatever the meter shows, following a lead leaves no more to do than it promised.
pub proof fn lead_keeps_its_word(machine: Machine, before: Readings, lead: Lead, after: Readings) {
  require is_fair(machine, before), could_be_read(machine, after)
  require best_lead(machine.layout, before) == lead
  require every index, reading in after {
    (reading is none) == (before[index] is none and not lead.belts.has(index))
  }

  claim lead.belts.size + readings_needed(machine.layout, after) <= lead.worst_case

  spec layout = machine.layout
  spec search = survey(layout, before)
  spec next = survey(layout, after)
  prove is_best_lead(layout, before, lead)
  prove is_best_lead(layout, after, best_lead(layout, after))
  if scene_of(search) is some(scene) and scene_of(next) is some(next_scene) {
    scene_has_plug(machine, before, search, scene)
    scene_has_plug(machine, after, next, next_scene)
    cut_belts_are_gone(layout, before, after, lead.boundary, layout.belts.size)
    prove every part: Part {
      if next.suspects.has(part) { search.suspects.has(part) }
    } by {
      stays_cleared(machine, before, after, part)
    }

    prove search.suspects.contains(next.suspects) by bits
    plan_carries_on(
      search,
      scene,
      Cut { half: lead.boundary, worst_case: lead.worst_case },
      next,
      next_scene,
      machine.plug,
    )
  }
}
