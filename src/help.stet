// Tells the player how to play.
import ./score

pub const commands = """
  read 3 7         meter these belts, for one reading each
  boundary A B E   total the power around these parts, for free
  accuse E 3 7     name the cheat and cite your readings (or: accuse E all)
  rehearse E 3 7   try out an accusation, once a case, and play on
  map, notes       look at the machine, or at your readings and boundaries
  score            see your points: spare readings add, and hints take away
  hint, help, quit
  """

const advice = """
  Belts carry power the way that they point, and never backward. An honest part
  gives out exactly what it takes in, less its posted loss. So does a group of
  honest parts, and only the belts that cross its boundary matter:

    out + lost - in = 0

  If that comes to more than 0, the plug is inside. Look for a boundary that few
  belts cross, read them, and then split whichever side holds the plug. You can
  draw a boundary first, to see which belts it needs.

  You get one accusation. It's proved only if the readings that you cite clear
  every other part. You always start with enough readings to do that.
  """

const shortcuts = "For short, type r, b, m or n, and run letters together: b abe"

pub fn for_a_case() -> Text { "{commands}\n\n{advice}\n\n{score.rules()}\n\n{shortcuts}" }

const about_tour = """
  This tour has three cases, and their scores add up. After an accusation, type
  next to go on. If you accuse an honest part, the tour ends there.
  """

pub fn for_a_tour() -> Text { "{for_a_case()}\n\n{about_tour}" }
