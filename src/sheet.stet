// Writes out the books for one boundary, and what they show.
import ./group { Group }
import ./layout { Layout, letter, max_belts }
import ./ledger {
  Readings, could_be_decided, crosses, enters, finding, leaves, losses_inside, unexplained,
}

pub fn letters(group: Group) -> Text { group.parts().map(part => letter(part)).join(" ") }

// As the player would type them.
pub fn numbers(belts: [Int]) -> Text {
  require every index in belts { index < max_belts }

  belts.map(index => "{index + 1}").join(" ")
}

pub fn belt_label(layout: Layout, index: Int) -> Text {
  require 0 <= index < layout.belts.size

  belt = layout.belts[index]
  "belt {index + 1}, {letter(belt.from)} to {letter(belt.to)}"
}

// The boundary's figures, and what they show. If it's drawn among other boundaries, `suspects` are
// the parts that those leave, which may show what its own figures can't.
pub fn write_up(layout: Layout, readings: Readings, group: Group, suspects: Group? = none) -> Text {
  require readings.size == layout.belts.size

  var lines: List<Text> = ["Boundary around {letters(group)}"]
  for index in layout.belts_where((_, belt) => enters(belt, group)) {
    lines.push(belt_row("in", layout, readings, index))
  }

  for index in layout.belts_where((_, belt) => leaves(belt, group)) {
    lines.push(belt_row("out", layout, readings, index))
  }

  lines.push(row("lost  as posted", "{losses_inside(layout, group)} W"))
  unread = layout.belts_where((index, belt) => crosses(belt, group) and readings[index] is none)
  total = unexplained(layout, readings, group)
  lines.push(
    row(if unread.is_empty() { "out + lost - in" } else { "out + lost - in, so far" }, "{total} W")
  )
  lines.push(match finding(layout, readings, group) {
    :inside if unread.is_empty() => "{total} W come from nowhere. The plug is inside."
    :inside => "At least {total} W come from nowhere, whatever else goes out. The plug is inside."
    :outside if unread.is_empty() => "The books balance. The plug is outside."
    :outside => "At most {total} W come from nowhere, but the plug supplies {layout.losses.sum()} W. It's outside."
    :undecided if suspects is some(left) and not group.overlaps(left) =>
      "Undecided, but your other boundaries show that the plug is outside."
    :undecided if suspects is some(left) and group.contains(left) =>
      "Undecided, but your other boundaries show that the plug is inside."
    :undecided if could_be_decided(layout, readings, group) => what_is_missing(layout, unread)
    :undecided => "Undecided, and caged belts will keep it so. Try another boundary."
  })

  lines.join("\n")
}

fn what_is_missing(layout: Layout, unread: [Int]) -> Text {
  reachable = unread.filter(index => layout.can_reach(index))
  if reachable.size == unread.size {
    return "Undecided. To close the books: read {numbers(unread)}"
  }

  "Undecided. A cage keeps the books open, but you could: read {numbers(reachable)}"
}

fn belt_row(direction: Str, layout: Layout, readings: Readings, index: Int) -> Text {
  require readings.size == layout.belts.size, 0 <= index < layout.belts.size

  amount = match readings[index] {
    some(watts) => "{watts} W"
    none => if layout.can_reach(index) { "unread" } else { "caged" }
  }

  row("{direction.pad_end(5)} {belt_label(layout, index)}", amount)
}

fn row(label: Str, amount: Str) -> Text { "  {label.pad_end(24)}{amount.pad_start(7)}" }
