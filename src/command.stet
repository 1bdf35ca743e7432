// Turns a line that the player typed into a command.
import ./group { Group }
import ./layout { BeltIndexes, Layout, Part, letter, name }

pub type Command =
  | read(BeltIndexes)
  | boundary(Group)
  | accuse(Part, Citation)
  | rehearse(Part, Citation)
  | map
  | notes
  | score
  | hint
  | help
  | next
  | quit

pub type Citation = every_reading | belts(BeltIndexes)

pub type Mistake = unknown_command | no_such_part(Text) | no_such_belt(Text) | usage(Verb)

// Quitting, accusing and rehearsing can't be taken back, so they have to be spelled out.
pub table Verb | short: Str? | usage: Str {
  read         | "r"         | "read BELT..."
  boundary     | "b"         | "boundary PART..."
  accuse       | none        | "accuse PART BELT..., or accuse PART all"
  rehearse     | none        | "rehearse PART BELT..., or rehearse PART all"
  map          | "m"         | "map"
  notes        | "n"         | "notes"
  score        | none        | "score"
  hint         | none        | "hint"
  help         | "?"         | "help"
  next         | none        | "next"
  quit         | none        | "quit"
}

// Returns none for a blank line.
pub fn parse(line: Str, layout: Layout) -> Command? {
  tidied = line.lower_ascii().replace(",", " ")
  words = tidied.words().list()
  first = try words.first()
  verb = Verb.all.first_where(known => known.name == first or known.short == first)
    else fail Mistake.unknown_command

  // A boundary would take "and" for the letters A, N and D.
  operands = words[1..].filter(word => verb is not :boundary or word != "and")
  match (verb, operands) {
    (:read, [_, ..]) => :read(parse_belts(operands, layout))
    (:boundary, ["all"]) => :boundary(layout.whole())
    (:boundary, [_, ..]) =>
      :boundary(Group.of(operands.flat_map(word => parse_parts(word, layout))))
    (:accuse, [part, _, ..]) =>
      :accuse(parse_part(part, layout), parse_citation(operands[1..], layout))
    (:rehearse, [part, _, ..]) =>
      :rehearse(parse_part(part, layout), parse_citation(operands[1..], layout))
    (:map, []) => :map
    (:notes, []) => :notes
    (:score, []) => :score
    (:hint, []) => :hint
    (:help, _) => :help
    (:next, []) => :next
    // A case on its own has no `next`, so a slip doesn't show how to write one.
    (:next, _) => fail Mistake.unknown_command
    (:quit, []) => :quit
    else => fail Mistake.usage(verb)
  }
}

fn parse_citation(words: [Str], layout: Layout) -> Citation {
  if words is ["all"] { :every_reading } else { :belts(parse_belts(words, layout)) }
}

// The belts come back in order, once each.
fn parse_belts(words: [Str], layout: Layout) -> List<Int> {
  claim if succeeds {
    every index in result { 0 <= index < layout.belts.size }
  }

  var indexes = List<Int>()
  for word in words {
    number = word.to_int() else fail Mistake.no_such_belt(word)
    if not 1 <= number <= layout.belts.size { fail Mistake.no_such_belt(word) }
    indexes.push_unique(number - 1)
  }

  indexes.sorted()
}

fn find_part(word: Str, layout: Layout) -> Part? {
  layout.parts().first_where(part => {
    word.equals_no_case_ascii(letter(part)) or word.equals_no_case_ascii(name(part))
  })
}

fn parse_part(word: Str, layout: Layout) -> Part {
  find_part(word, layout) else fail Mistake.no_such_part(word)
}

// A word is a part's name if it can be, and otherwise a run of letters, as in "abef".
fn parse_parts(word: Str, layout: Layout) -> List<Part> {
  if find_part(word, layout) is some(part) { return [part] }
  word.char_list().map(char => find_part("{char}", layout) else fail Mistake.no_such_part(word))
}
