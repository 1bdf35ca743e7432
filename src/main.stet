// hidden-plug [--level LEVEL | --tour] [--case N]
import cli
import io
import ./blueprint { Level }
import ./game { Game }
import ./mystery { Mystery }
import ./report
import ./session { Reply }
import ./tour { Tour }

// Find the part of a perpetual motion machine that's secretly wired to the wall.
data Options {
  level: Level?,  // how large the machine is, normal by default
  case: u32?,     // play case N, in place of a random one
  tour: Bool,     // play case N on easy, N+1 on normal and N+2 on hard, for a total score
} where not tour or level is none, "--tour sets its own levels, so it can't go with --level"

Options is cli.Cli { level as "-l --level", case as "-c --case N" }

// Any u32 is a case, but one that's picked for the player should be easy to pass on.
const highest_random_case = 99_999

// Answers each line, until a reply ends the game or the input runs out.
fn converse(respond: fn(Str) -> Reply?) {
  var input = io.stdin()
  while input.read_line() is some(line) {
    reply = respond(line.utf8_lossy()) else continue
    Console.print("{reply.text}\n")
    if reply.ends_game { break }
  }
}

fn play(level: Level, number: u32) {
  var game = Game.new(Mystery.new(level, number))
  Console.print("{report.heading(level, number)}\n\n{report.opening(game.notebook)}\n")
  converse(line => session.respond(edit game, line))
  Console.print("To play this case again: --level {level.name} --case {number}")
}

fn play_tour(first_number: u32) {
  var tour = Tour.new(first_number)
  Console.print("{tour.opening()}\n")
  converse(line => tour.respond(line))
  Console.print("{tour.closing()}\n\nTo play this tour again: --tour --case {first_number}")
}

fn main() -> u8 {
  options = cli.read<Options>("hidden-plug") catch e { return cli.report(e) }
  number = options.case else u32(1 + Random.below(highest_random_case))
  {
    if options.tour { play_tour(number) } else { play(options.level else :normal, number) }
  } catch e {
    return io.report(1, "hidden-plug: {e}")
  }

  0
}
