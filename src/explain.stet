// Says why a line wasn't understood, or a command was refused.
import printf
import ./command { Mistake }
import ./game { Refusal }
import ./layout { Layout, letter, max_belts }

pub fn explain_mistake(mistake: Mistake, layout: Layout) -> Text {
  match mistake {
    :unknown_command => "That's not a command. Try: help"
    :no_such_part(word) =>
      "There's no part {quoted(word)}. They go from A to {letter(layout.part_count() - 1)}."
    :no_such_belt(word) => "There's no belt {quoted(word)}. They go from 1 to {layout.belts.size}."
    :usage(verb) => "Write it like this: {verb.usage}"
  }
}

fn quoted(word: Str) -> Text { "\"{printf.replace_control_chars(word)}\"" }

pub fn explain_refusal(refusal: Refusal) -> Text {
  require if refusal is :out_of_reach(index) | :never_read(index) { index < max_belts }

  match refusal {
    :out_of_reach(index) =>
      "Belt {index + 1} is caged, out of your meter's reach. Nothing was read."
    :never_read(index) =>
      "You haven't read belt {index + 1}, so you can't cite it. Nobody was accused."
    :too_few_readings(_, 0) => "Your meter is spent. You can still draw boundaries, and accuse."
    :too_few_readings(needed, left) =>
      "That takes {needed} readings, and you have {left}. Nothing was read."
    :already_rehearsed => "You've had your rehearsal for this case."
  }
}
