// hidden-plug [--level LEVEL] [--case N]
import cli
import ./blueprint { Level }
import ./drawing
import ./game { Game }
import ./mystery { Mystery }

// Find the part of a perpetual motion machine that's secretly wired to the wall.
data Options {
  level: Level = :normal,  // how large the machine is
  case: u32?,              // play case N, in place of a random one
}

Options is cli.Cli { level as "-l --level", case as "-c --case N" }

// Any u32 is a case, but one that's picked for the player should be easy to pass on.
const highest_random_case = 99_999

fn main() -> u8 {
  options = cli.read<Options>("hidden-plug") catch e { return cli.report(e) }
  number = options.case else u32(1 + Random.below(highest_random_case))
  game = Game.new(Mystery.new(options.level, number))
  Console.print(drawing.draw_notebook(game.notebook))

  0
}
