// Plans how to close in on the plug: cut a region in two with readings, total one half to learn
// which holds the plug, and cut that half again.
part proofs/plan

import ./group { Group }
import ./layout { Belt, max_belts }
import ./ledger { crosses }
import ./region {
  grows_into, is_piece, is_region, piece_is_region, region_is_sound, region_survives, regions_in,
}

// What's left to find out. A plan depends on nothing else.
pub data Search { suspects: Group, unread: List<Belt>, cages: List<Belt> }

// Cutting off `half` leads to the plug within `worst_case` readings, counting the cut's own.
pub data Cut { half: Group, worst_case: Int }

// Wherever the plug is in the region, this many readings will shut it in a settled one.
pub spec fn has_plan(search: Search, region: Group, budget: Int) -> Bool {
  decreases region.bits

  is_region(search.unread, search.cages, region)
    and budget >= 0
    and (is_settled(search, region) or any half: Group {
      is_half(region, half)
        and has_plan(search, half, budget - cut_cost(search, region, half))
        and has_plan(search, region.without(half), budget - cut_cost(search, region, half))
    })
}

// There's no need to cut the region, as it has one suspect at most, or no way to.
pub spec fn is_settled(search: Search, region: Group) -> Bool {
  not region.intersection(search.suspects).has_several() or is_piece(search.cages, region)
}

pub spec fn is_half(region: Group, half: Group) -> Bool {
  region.contains(half) and half.bits < region.bits and region.without(half).bits < region.bits
}

pub spec fn cut_cost(search: Search, region: Group, half: Group) -> Int {
  search.unread.count(belt => crosses(belt, half) and crosses(belt, region.without(half)))
}

// Whichever half holds the plug, it has a plan within what the cut leaves of the worst case.
pub spec fn is_sure(search: Search, region: Group, cut: Cut) -> Bool {
  left = cut.worst_case - cut_cost(search, region, cut.half)
  is_half(region, cut.half)
    and has_plan(search, cut.half, left)
    and has_plan(search, region.without(cut.half), left)
}

// No plan needs fewer readings than this.
pub spec fn is_unbeaten(search: Search, region: Group, worst_case: Int) -> Bool {
  every budget: Int {
    if has_plan(search, region, budget) { worst_case <= budget }
  }
}

// The first cut of the best plan, or none if the scene is settled.
pub fn first_cut(search: Search, scene: Group) -> Cut? {
  proved require is_piece(search.unread, scene), search.unread.size <= max_belts
  proved require search.cages.size <= max_belts,
    every cage in search.cages { search.unread.has(cage) }
  claim (result is none) == is_settled(search, scene)
  claim if result is some(cut) {
    is_sure(search, scene, cut)
      and is_unbeaten(search, scene, cut.worst_case)
      and cut.worst_case <= max_belts * scene.bits
  }

  claim terminates
  claim never panics

  // Smaller regions come first, so both halves of a cut have been planned by the time it's tried.
  regions = regions_in(scene, search.unread, search.cages)
  var worst_cases: List<Int?> = List.filled(Int(scene.bits) + 1, none)
  for done, region in regions {
    invariant every group: Group {
      if scene.contains(group) {
        if regions[..done].has(group) {
          is_planned(search, group, worst_cases)
        } else {
          worst_cases[group.bits] is none
        }
      }
    }

    prove regions.has(region)
    prove every group: Group {
      if is_half(region, group) and regions.has(group) { regions[..done].has(group) }
    }

    prove every group: Group {
      if region.contains(group) { scene.contains(group) }
    }

    worst_case = best_cut(search, region, regions, worst_cases)?.worst_case else 0
    prove has_plan(search, region, worst_case) and is_unbeaten(search, region, worst_case)
    worst_cases[region.bits] = worst_case
  }

  proof piece_is_region(search.unread, search.cages, scene)
  best_cut(search, scene, regions, worst_cases)
}

spec fn is_planned(search: Search, region: Group, worst_cases: [Int?]) -> Bool {
  worst_cases.get(region.bits) is some(some(worst_case)) and is_best(search, region, worst_case)
}

spec fn is_best(search: Search, region: Group, worst_case: Int) -> Bool {
  0 <= worst_case <= max_belts * region.bits
    and has_plan(search, region, worst_case)
    and is_unbeaten(search, region, worst_case)
}

fn best_cut(search: Search, region: Group, regions: [Group], worst_cases: [Int?]) -> Cut? {
  proved require is_region(search.unread, search.cages, region)
  proved require search.unread.size <= max_belts, region.bits < worst_cases.size
  proved require every later in 0..regions.size {
    every earlier in 0..later { regions[earlier].bits < regions[later].bits }
  }

  proved require every half: Group {
    if is_half(region, half) {
      regions.has(half) == is_region(search.unread, search.cages, half)
        and if regions.has(half) {
          is_planned(search, half, worst_cases)
        } else {
          worst_cases[half.bits] is none
        }
    }
  }

  proved require every group in regions { not group.is_empty() }
  claim (result is none) == is_settled(search, region)
  claim if result is some(cut) {
    is_sure(search, region, cut) and is_best(search, region, cut.worst_case)
  }

  if not region.intersection(search.suspects).has_several() { return none }

  var best: Cut? = none
  for done, half in regions {
    invariant if best is some(cut) {
      is_sure(search, region, cut) and 0 <= cut.worst_case <= max_belts * region.bits
    }

    invariant every tried in regions[..done] {
      is_no_better(search, region, tried, best, worst_cases)
    }

    if half.bits >= region.bits { break }
    if not region.contains(half) { continue }
    other_half = region.without(half)
    prove is_half(region, half) and is_half(region, other_half)
    first = worst_cases[half.bits] else panic("regions are planned in order")
    second = worst_cases[other_half.bits] else continue  // It isn't in one piece.
    cost = search.unread.count(belt => crosses(belt, half) and crosses(belt, other_half))
    prove cost == cut_cost(search, region, half)
    worst_case = cost + max(first, second)
    if best is some(cut) and cut.worst_case <= worst_case { continue }
    proof more_is_enough(search, half, first, max(first, second))
    proof more_is_enough(search, other_half, second, max(first, second))
    best = Cut { half, worst_case }
  }

  proof no_cut_was_missed(search, region, best, worst_cases)
  best
}
