// Tells the player the verdict, and shows what was really going on.
import ./drawing { draw_exposed }
import ./evidence { argument, suspects }
import ./game { Ruling, Verdict }
import ./group { Group }
import ./layout { name }
import ./sheet { letters, numbers, write_up }

pub fn announce(ruling: Ruling, readings_taken: Int) -> Text {
  machine = ruling.mystery.machine
  cited = machine.layout.belts_where((index, _) => ruling.evidence[index] is not none)
  citing = match cited {
    [] => "no readings"
    [_] => "belt {numbers(cited)}"
    else => "belts {numbers(cited)}"
  }

  var paragraphs: List<Text> = ["You accuse the {name(ruling.accused)}, citing {citing}."]
  if ruling.verdict is :proved {
    for boundary in argument(machine.layout, ruling.evidence) {
      paragraphs.push(write_up(machine.layout, ruling.evidence, boundary))
    }
  }

  paragraphs.push(draw_exposed(machine))
  paragraphs.push(verdict(ruling) + "\n" + afterword(ruling, readings_taken))
  paragraphs.push(ruling.scorecard.write_up())
  paragraphs.join("\n\n")
}

fn verdict(ruling: Ruling) -> Text {
  machine = ruling.mystery.machine
  accused = name(ruling.accused)
  match ruling.verdict {
    :proved => """
      PROVED. You reach behind the {accused} and pull out a cord that carries {machine.layout.losses.sum()} W.
      The wheels slow, and stop. The inventor asks for a lawyer.
      """
    :not_proved => {
      others =
        Group.of(suspects(machine.layout, ruling.evidence)).without(Group.of([ruling.accused]))
      """
        NOT PROVED. It was the {accused}, but the inventor talks the crowd around.
        Your evidence doesn't clear: {letters(others)}
        """
    }
    :wrong => """
      WRONG. The {accused} is taken to pieces, and found honest. The inventor bows.
      The plug was in the {name(machine.plug)}.
      """
  }
}

fn afterword(ruling: Ruling, readings_taken: Int) -> Text {
  match ruling.verdict {
    :proved => "You used {readings_taken} of your {ruling.mystery.allowance} readings."
    :not_proved | :wrong => "One way to prove it: read {numbers(ruling.mystery.solution)}"
  }
}

pub table label(verdict: Verdict) -> Str {
  :proved     => "PROVED"
  :not_proved => "NOT PROVED"
  :wrong      => "WRONG"
}
