// Works out whether one more reading would prove the case, from the figures that its belt could
// show. Nothing here knows where the plug is.
part proofs/forecast

import ./detective { is_fair }
import ./evidence {
  exposes, is_cleared, own_belts_convict, plug_is_never_cleared, stays_cleared, suspects,
}
import ./group { Group, group_count }
import ./layout { Belt, Layout, Part, Watts, max_watts }
import ./ledger {
  Readings, agrees, can_still_read, crossing, enters, is_overdrawn, leaves, max_total, read_out_of,
  total_is_limited, total_of, unexplained, unread_output_is_limited,
}
import ./machine { Machine }

// A belt is sure if every possible figure on it would prove the case, and lucky if only some would.
pub type Chance = sure(index: Int) | lucky(index: Int) | hopeless

// The figures from `low` to `high`. There are none if `low` is the greater.
data Figures { low: Int = 0, high: Int = max_watts }

const no_figures = Figures { high: -1 }

fn Figures.has(self, watts: Int) -> Bool { @low <= watts <= @high }

// What the belt could show if the suspect is the cheat. The `fitting` figures leave it a suspect.
// The `possible` ones are those that also come from a machine whose case can be proved.
data Theory { suspect: Part, fitting: Figures, possible: Figures }

// A boundary's total so far, and the caged belts that enter it.
data Books { group: Group, total: Int, cages_in: List<Belt> } where -max_total <= total <= max_total

// The later readings add that belt to the earlier ones, in a case that could have been set.
pub spec fn is_next_reading(
  machine: Machine,
  readings: Readings,
  index: Int,
  later: Readings,
) -> Bool {
  is_fair(machine, readings)
    and machine.layout.can_reach(index)
    and readings.get(index) is some(none)
    and agrees(machine, later)
    and every at, reading in later { (reading is none) == (at != index and readings[at] is none) }
}

pub spec fn always_wins(layout: Layout, readings: Readings, index: Int) -> Bool {
  every machine: Machine {
    every later: List<Watts?> {
      if machine.layout == layout and is_next_reading(machine, readings, index, later) {
        exposes(machine, later)
      }
    }
  }
}

pub spec fn never_wins(layout: Layout, readings: Readings, index: Int) -> Bool {
  every machine: Machine {
    every later: List<Watts?> {
      if machine.layout == layout and is_next_reading(machine, readings, index, later) {
        not exposes(machine, later)
      }
    }
  }
}

// The lowest belt that's sure, or else the lowest that's lucky. A figure is possible if some
// machine gives it and the readings, and that machine's reachable belts would prove its case.
pub fn best_chance(layout: Layout, readings: Readings) -> Chance {
  require readings.size == layout.belts.size

  claim if result is :sure(index) | :lucky(index) {
    layout.can_reach(index) and readings[index] is none
  }

  // A belt that's called sure proves the case, whichever machine this is.
  claim if result is :sure(index) { always_wins(layout, readings, index) }

  // It only gives up if no belt would, on any of them.
  claim if result is :hopeless {
    every index in 0..layout.belts.size { never_wins(layout, readings, index) }
  }

  claim terminates
  claim never panics

  var best = Chance.hopeless
  for index in 0..layout.belts.size {
    if not can_still_read(layout, readings, index) { continue }
    chance = weigh(index, theories_for(layout, readings, index))
    if chance is :sure(_) { return chance }
    if best is :hopeless { best = chance }
  }

  best
}

// A figure proves the case if it fits just one theory.
fn weigh(index: Int, theories: [Theory]) -> Chance {
  claim result == :sure(index) or result == :lucky(index) or result == :hopeless
  claim every theory in theories {
    every watts: Int {
      if theory.possible.has(watts) {
        if has_rival(theories, theory, watts) {
          result is not :sure(_)
        } else {
          result != :hopeless
        }
      }
    }
  }

  var could_win = false, could_lose = false
  for done, theory in theories {
    invariant every earlier in theories[..done] {
      every figure: Int {
        if earlier.possible.has(figure) {
          if has_rival(theories, earlier, figure) { could_lose } else { could_win }
        }
      }
    }

    for watts in theory.possible.low..=theory.possible.high {
      if theories.any(rival => rival.suspect != theory.suspect and rival.fitting.has(watts)) {
        could_lose = true
      } else {
        could_win = true
      }
    }
  }

  if not could_win { :hopeless } else if could_lose { :lucky(index) } else { :sure(index) }
}

fn theories_for(layout: Layout, readings: Readings, index: Int) -> List<Theory> {
  require readings.size == layout.belts.size, 0 <= index < layout.belts.size

  claim every machine: Machine {
    every later: List<Watts?> {
      if machine.layout == layout and is_next_reading(machine, readings, index, later) {
        foretells(result, machine, later, machine.power[index])
      }
    }
  } by {
    theories_foretell(machine, readings, index, later, books_after(layout, readings, index), result)
  }

  belt = layout.belts[index]
  all_books = books_after(layout, readings, index)
  suspects(layout, readings).map(suspect => Theory {
    suspect,
    fitting: fitting_figures(layout, all_books, belt, suspect),
    possible: possible_figures(layout, all_books, belt, suspect),
  })
}

// Once the belt is read, only caged belts will bring unknown power into these boundaries.
fn books_after(layout: Layout, readings: Readings, index: Int) -> List<Books> {
  require readings.size == layout.belts.size
  claim covers_metered_groups(result, layout, readings, index)

  cages = layout.belts.filter(belt => belt.is_caged)
  unread = layout.belts_where((at, _) => at != index and can_still_read(layout, readings, at))
  var all_books = List<Books>()
  for bits in 0..group_count(layout.part_count()) {
    invariant every books in all_books { are_true_books(books, layout, readings, index) }
    invariant every done: Group {
      if done.bits < bits and is_metered(layout, readings, index, done) {
        any books in all_books { books.group == done }
      }
    }

    group = Group { bits: u16(bits) }
    if unread.any(at => enters(layout.belts[at], group)) { continue }
    all_books.push(Books {
      group,
      total: unexplained(layout, readings, group),
      cages_in: cages.filter(cage => enters(cage, group)),
    })
  }

  all_books
}

// No group can give more than it gets, apart from the plug's power if the plug is inside.
fn fitting_figures(layout: Layout, all_books: [Books], belt: Belt, plug: Part) -> Figures {
  claim every watts: Watts {
    result.has(watts) == leaves_a_suspect(layout, all_books, belt, plug, watts)
  }

  supply = layout.losses.sum()
  var figures = Figures {}
  for done, books in all_books {
    invariant every watts: Watts {
      figures.has(watts) == leaves_a_suspect(layout, all_books[..done], belt, plug, watts)
    }

    if books.cages_in.is_empty() {
      figures = figures.keeping_total(books, belt, if books.group.has(plug) { supply } else { 0 })
    }
  }

  figures
}

// The two ends of a caged belt can only be told apart if the cheat drives it, with less than the
// plug's power. So in a case that can be proved, that's the most that it brings into a group.
fn possible_figures(layout: Layout, all_books: [Books], belt: Belt, plug: Part) -> Figures {
  claim every watts: Watts {
    if suits_a_provable_case(layout, all_books, belt, plug, watts) { result.has(watts) }
  }

  if layout.belts.any(cage => cage.is_caged and cage.to == plug and cage.from != plug) {
    return no_figures
  }

  supply = layout.losses.sum()
  var figures = fitting_figures(layout, all_books, belt, plug)
  for books in all_books {
    if not books.group.has(plug) and books.cages_in.all(cage => cage.from == plug) {
      figures = figures.keeping_total(books, belt, supply - 1)
    }
  }

  figures
}

// Those of the belt's figures that would bring the boundary's total to no more than `most`.
fn Figures.keeping_total(self, books: Books, belt: Belt, most: Int) -> Figures {
  claim every watts: Int {
    result.has(watts) == (@has(watts) and books.total_with(belt, watts) <= most)
  }

  room = most - books.total
  if leaves(belt, books.group) { return Figures { ..self, high: min(@high, room) } }
  if enters(belt, books.group) { return Figures { ..self, low: max(@low, -room) } }
  if room < 0 { no_figures } else { self }
}
