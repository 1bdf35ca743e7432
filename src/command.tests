import random
import ./blueprint { Level }
import ./samples { sample_layout }

fn parsed(line: Str) -> Command? { parse(line, sample_layout()) }

test parsed {
  ""                   => none
  " \t,"               => none
  "read 3"             => :read([2])
  "R 7, 1 7"           => :read([0, 6])
  "boundary A b"       => :boundary(Group.of([0, 1]))
  "b fab Drum"         => :boundary(Group.of([0, 1, 3, 5]))
  "b cam"              => :boundary(Group.of([2]))
  "b all"              => :boundary(Group.whole(6))
  "b and all"          => :boundary(Group.whole(6))
  "accuse Bellows 3,1" => :accuse(1, :belts([0, 2]))
  "accuse f all"       => :accuse(5, :every_reading)
  "Rehearse Cam 3,1 3" => :rehearse(2, :belts([0, 2]))
  "rehearse f all"     => :rehearse(5, :every_reading)
  "m"                  => :map
  "notes"              => :notes
  "Score"              => :score
  "help read"          => :help
  "n"                  => :notes
  "next"               => :next
  " Next,\t"           => :next
  "QUIT"               => :quit
}

test "a belt has to be one on the map" {
  word = each("0", "8", "-1", "a", "and", "1.5", "99999999999999999999")
  expect parsed("read 1 {word}") fails Mistake.no_such_belt(word)
  expect parsed("accuse a {word}") fails Mistake.no_such_belt(word)
}

test "a part has to be one on the map" {
  word = each("g", "governor", "abg", "1", "é")
  expect parsed("boundary a {word}") fails Mistake.no_such_part(word)
  expect parsed("accuse {word} 1") fails Mistake.no_such_part(word)
}

test "a slip doesn't end the game" {
  expect parsed(each("a b 1", "q", "dance", "next case")) fails :unknown_command
  expect parsed(each("accuse", "accuse b")) fails :usage(:accuse)
  expect parsed(each("rehearse", "rehearse b")) fails :usage(:rehearse)
  expect parsed(each("accuse b all 1", "rehearse b all 1")) fails Mistake.no_such_belt("all")
  expect parsed("accuse ab 1") fails :no_such_part(_)
  expect parsed("quit now") fails :usage(:quit)
}

table Word    | text: Str | is_skipped: Bool {
  lower_and   | "and"     | true
  upper_and   | "AND"     | true
  comma_and   | ",And,"   | true
  one_letter  | "B"       | false
  part_name   | "cam"     | false
  everything  | "all"     | false
  longer_word | "band"    | false
  other_word  | "of"      | false
}

type Words = List<Word> where it.size <= 5

fn boundary_outcome(words: [Word], layout: Layout) -> Text {
  line = "boundary " + words.map(word => word.text).join(" ")
  command = parse(line, layout) catch mistake { return "{mistake}" }
  "{command else panic("the line isn't blank")}"
}

test "a boundary is read as if \"and\" hadn't been typed" (level: Level, words: Words) {
  var rng = random.new(0)
  layout = blueprint.design(level, edit rng)
  expect boundary_outcome(words, layout)
    == boundary_outcome(words.filter(word => not word.is_skipped), layout)
}
