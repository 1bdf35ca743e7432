// Why a forecast can be trusted. The figure that the meter really shows is always among the
// possible ones, and it fits just the suspects that it would leave.
part of forecast

// The figure would leave some other part a suspect too.
spec fn has_rival(theories: [Theory], theory: Theory, watts: Int) -> Bool {
  any rival in theories { rival.suspect != theory.suspect and rival.fitting.has(watts) }
}

// The cheat's theory allows for the figure, and has a rival there unless the case is proved.
spec fn foretells(theories: [Theory], machine: Machine, later: Readings, watts: Int) -> Bool {
  any theory in theories {
    theory.suspect == machine.plug
      and theory.possible.has(watts)
      and has_rival(theories, theory, watts) != exposes(machine, later)
  }
}

// Once the belt at `index` is read, every belt that enters the group will be read or caged.
spec fn is_metered(layout: Layout, readings: Readings, index: Int, group: Group) -> Bool {
  every at, belt in layout.belts {
    if enters(belt, group) {
      at == index or belt.is_caged or readings.get(at) is some(some(_))
    }
  }
}

// The books are for a metered group, and have its real total and just the cages that enter it.
spec fn are_true_books(books: Books, layout: Layout, readings: Readings, index: Int) -> Bool {
  books.group.bits < group_count(layout.part_count())
    and is_metered(layout, readings, index, books.group)
    and books.total == total_of(layout, readings, books.group)
    and every belt: Belt {
      books.cages_in.has(belt)
        == (layout.belts.has(belt) and belt.is_caged and enters(belt, books.group))
    }
}

// The list has true books for every metered group, and nothing else.
spec fn covers_metered_groups(
  all_books: [Books],
  layout: Layout,
  readings: Readings,
  index: Int,
) -> Bool {
  (every books in all_books { are_true_books(books, layout, readings, index) })
    and every group: Group {
      if group.bits < group_count(layout.part_count())
          and is_metered(layout, readings, index, group) {
        any books in all_books { books.group == group }
      }
    }
}

// What the total would be if the belt showed this figure.
spec fn Books.total_with(self, belt: Belt, watts: Int) -> Int {
  @total + crossing(belt, @group, watts)
}

// This figure on the belt wouldn't clear `plug`. No group whose input is all known would give more
// than it gets, apart from the plug's power if it has that part.
spec fn leaves_a_suspect(
  layout: Layout,
  all_books: [Books],
  belt: Belt,
  plug: Part,
  watts: Int,
) -> Bool {
  every books in all_books {
    if books.cages_in.is_empty() {
      books.total_with(belt, watts) <= if books.group.has(plug) { layout.losses.sum() } else { 0 }
    }
  }
}

// What has to hold of this figure if `plug` is the cheat in a case that can be proved. It stays a
// suspect, no caged belt drives it, and no caged belt that it drives has to carry as much as the
// plug's power.
spec fn suits_a_provable_case(
  layout: Layout,
  all_books: [Books],
  belt: Belt,
  plug: Part,
  watts: Int,
) -> Bool {
  leaves_a_suspect(layout, all_books, belt, plug, watts)
    and (every cage in layout.belts {
      not (cage.is_caged and cage.to == plug and cage.from != plug)
    })
    and every books in all_books {
      if not books.group.has(plug) and (every cage in books.cages_in { cage.from == plug }) {
        books.total_with(belt, watts) < layout.losses.sum()
      }
    }
}

// The theory judges this figure as the books do. It's a fitting one exactly if it leaves the part a
// suspect, and a possible one at least if it suits a provable case.
spec fn follows_from_books(
  theory: Theory,
  layout: Layout,
  all_books: [Books],
  belt: Belt,
  watts: Int,
) -> Bool {
  theory.suspect < layout.part_count()
    and theory.fitting.has(watts)
      == leaves_a_suspect(layout, all_books, belt, theory.suspect, watts)
    and if suits_a_provable_case(layout, all_books, belt, theory.suspect, watts) {
      theory.possible.has(watts)
    }
}

// The new reading changes a group's total by just its own figure.
proof fn reading_adds_its_figure(
  machine: Machine,
  readings: Readings,
  index: Int,
  later: Readings,
  group: Group,
  count: Int,
) {
  require is_next_reading(machine, readings, index, later), 0 <= count <= machine.layout.belts.size
  claim read_out_of(machine.layout, later, group, count)
    == read_out_of(machine.layout, readings, group, count)
      + if index < count {
        crossing(machine.layout.belts[index], group, machine.power[index])
      } else {
        0
      }

  if count > 0 {
    reading_adds_its_figure(machine, readings, index, later, group, count - 1)
  }
}

// For the real figure, the books tell in advance just which parts the reading will clear.
proof fn fits_unless_cleared(
  machine: Machine,
  readings: Readings,
  index: Int,
  later: Readings,
  all_books: [Books],
  part: Part,
) {
  spec layout = machine.layout

  require is_next_reading(machine, readings, index, later)
  require covers_metered_groups(all_books, machine.layout, readings, index)

  claim leaves_a_suspect(layout, all_books, layout.belts[index], part, machine.power[index])
    == not is_cleared(layout, later, part)

  prove every books in all_books {
    total = books.total_with(layout.belts[index], machine.power[index])
    is_overdrawn(layout, later, books.group) == (books.cages_in.is_empty() and total > 0)
      and if books.cages_in.is_empty() { total <= layout.losses.sum() }
  } by {
    reading_adds_its_figure(machine, readings, index, later, books.group, layout.belts.size)
    total_is_limited(machine, later, books.group)
    prove books.cages_in.is_empty() or books.cages_in.has(books.cages_in[0])
  }
}

proof fn real_figure_is_possible(
  machine: Machine,
  readings: Readings,
  index: Int,
  later: Readings,
  all_books: [Books],
) {
  spec layout = machine.layout

  require is_next_reading(machine, readings, index, later)
  require covers_metered_groups(all_books, machine.layout, readings, index)

  claim suits_a_provable_case(
    layout,
    all_books,
    layout.belts[index],
    machine.plug,
    machine.power[index],
  )

  plug_is_never_cleared(machine, later)
  fits_unless_cleared(machine, readings, index, later, all_books, machine.plug)

  // The cheat's reachable belts would convict it, which limits what a caged one can carry.
  spec reachable =
    machine.meter(range_list(0, layout.belts.size).filter(at => layout.can_reach(at)))
  own_belts_convict(machine, reachable)
  prove every books in all_books {
    if not books.group.has(machine.plug)
        and (every cage in books.cages_in { cage.from == machine.plug }) {
      books.total_with(layout.belts[index], machine.power[index]) < layout.losses.sum()
    }
  } by {
    reading_adds_its_figure(machine, readings, index, later, books.group, layout.belts.size)
    unread_output_is_limited(
      machine,
      reachable,
      Group {}.with_part(machine.plug),
      later,
      books.group,
    )
  }
}

proof fn theories_foretell(
  machine: Machine,
  readings: Readings,
  index: Int,
  later: Readings,
  all_books: [Books],
  theories: [Theory],
) {
  spec layout = machine.layout

  require is_next_reading(machine, readings, index, later)
  require covers_metered_groups(all_books, machine.layout, readings, index)
  require every part in 0..machine.layout.part_count() {
    is_cleared(machine.layout, readings, part) or any theory in theories { theory.suspect == part }
  }

  require every theory in theories {
    follows_from_books(
      theory,
      machine.layout,
      all_books,
      machine.layout.belts[index],
      machine.power[index],
    )
  }

  spec watts = machine.power[index]
  claim foretells(theories, machine, later, watts)

  real_figure_is_possible(machine, readings, index, later, all_books)
  prove every theory in theories {
    theory.fitting.has(watts) == not is_cleared(layout, later, theory.suspect)
  } by {
    fits_unless_cleared(machine, readings, index, later, all_books, theory.suspect)
  }

  prove every part in 0..layout.part_count() {
    is_cleared(layout, later, part) or any theory in theories { theory.suspect == part }
  } by {
    stays_cleared(machine, readings, later, part)
  }
}
