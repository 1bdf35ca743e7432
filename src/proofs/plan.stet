// Why the plan that's found works, and why no other is better.
part of plan

pub proof fn more_is_enough(search: Search, region: Group, budget: Int, larger: Int) {
  require has_plan(search, region, budget), budget <= larger
  claim has_plan(search, region, larger)
  decreases region.bits

  prove every half: Group {
    if is_half(region, half)
        and has_plan(search, half, budget - cut_cost(search, region, half))
        and has_plan(search, region.without(half), budget - cut_cost(search, region, half)) {
      has_plan(search, region, larger)
    }
  } by {
    spec cost = cut_cost(search, region, half)
    more_is_enough(search, half, budget - cost, larger - cost)
    more_is_enough(search, region.without(half), budget - cost, larger - cost)
  }
}

// If both sides of this cut have been planned, it's no better than the best so far.
spec fn is_no_better(
  search: Search,
  region: Group,
  half: Group,
  best: Cut?,
  worst_cases: [Int?],
) -> Bool {
  if is_half(region, half)
      and worst_cases.get(half.bits) is some(some(first))
      and worst_cases.get(region.without(half).bits) is some(some(second)) {
    best is some(cut) and cut.worst_case <= cut_cost(search, region, half) + max(first, second)
  } else {
    true
  }
}

proof fn no_cut_was_missed(search: Search, region: Group, best: Cut?, worst_cases: [Int?]) {
  require is_region(search.unread, search.cages, region),
    region.intersection(search.suspects).has_several()
  require every half: Group {
    if is_half(region, half) and is_region(search.unread, search.cages, half) {
      is_planned(search, half, worst_cases)
        and is_no_better(search, region, half, best, worst_cases)
    }
  }

  require if best is some(cut) { is_sure(search, region, cut) }
  claim (best is none) == is_piece(search.cages, region)
  claim if best is some(cut) {
    is_unbeaten(search, region, cut.worst_case) and has_plan(search, region, cut.worst_case)
  }

  // A region that grew from another can be cut back to it.
  prove every smaller: Group {
    if smaller.bits < region.bits
        and grows_into(search.unread, search.cages, smaller, region)
        and is_region(search.unread, search.cages, smaller) {
      best is not none
    }
  } by {
    region_is_sound(search.unread, search.cages, smaller)
    prove is_half(region, smaller) and is_half(region, region.without(smaller))
    prove is_region(search.unread, search.cages, region.without(smaller))
  }

  if best is some(cut) {
    region_is_sound(search.unread, search.cages, cut.half)
    prove cut.half.overlaps(region) and not cut.half.contains(region)
    prove every budget: Int {
      if has_plan(search, region, budget) { cut.worst_case <= budget }
    } by {
      prove every half: Group {
        if is_half(region, half)
            and has_plan(search, half, budget - cut_cost(search, region, half))
            and has_plan(search, region.without(half), budget - cut_cost(search, region, half)) {
          cut.worst_case <= budget
        }
      } by {
        prove is_half(region, region.without(half))
      }
    }
  }
}

// The belts across the boundary have been read, and may have cleared some suspects.
pub spec fn comes_after(search: Search, boundary: Group, next: Search) -> Bool {
  next.unread == search.unread.filter(belt => not crosses(belt, boundary))
    and next.cages == search.cages
    and search.suspects.contains(next.suspects)
}

pub proof fn plan_survives(
  search: Search,
  boundary: Group,
  next: Search,
  region: Group,
  budget: Int,
) {
  require comes_after(search, boundary, next), has_plan(search, region, budget)
  require boundary.contains(region) or not boundary.overlaps(region)
  claim has_plan(next, region, budget)
  decreases region.bits

  region_survives(search.unread, search.cages, boundary, region)

  prove every half: Group {
    if is_half(region, half)
        and has_plan(search, half, budget - cut_cost(search, region, half))
        and has_plan(search, region.without(half), budget - cut_cost(search, region, half)) {
      has_plan(next, region, budget)
    }
  } by {
    spec left = budget - cut_cost(search, region, half)
    spec next_left = budget - cut_cost(next, region, half)
    plan_survives(search, boundary, next, half, left)
    plan_survives(search, boundary, next, region.without(half), left)
    more_is_enough(next, half, left, next_left)
    more_is_enough(next, region.without(half), left, next_left)
  }
}
