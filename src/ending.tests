import ./game { Game }
import ./mystery { Mystery }

test "each verdict is announced, with the plug shown" (number: u32) {
  mystery = Mystery.new(:easy, number)
  plug = mystery.machine.plug
  var game = Game.new(mystery)
  game.read(mystery.solution)
  taken = mystery.solution.size

  proved = announce(game.accuse(plug, mystery.solution), taken)
  expect proved.contains("\nPROVED. You reach behind the {name(plug)} ")
  expect proved.contains("The plug is inside.")
  expect proved.contains("\nYou used {taken} of your {mystery.allowance} readings.\n\n")
  expect proved.lines().last()?.starts_with("Score: ") == true

  unproved = announce(game.accuse(plug, []), taken)
  others = Group.whole(9).without(Group.of([plug]))
  expect unproved.contains("citing no readings") and unproved.contains("\nNOT PROVED.")
  expect unproved.contains("doesn't clear: {letters(others)}\n")

  wrong = announce(game.accuse((plug + 1) % 9, mystery.solution), taken)
  expect wrong.contains("\nWRONG.") and wrong.contains("The plug was in the {name(plug)}.")
  expect wrong.ends_with("read {numbers(mystery.solution)}\n\nScore: 0")
  expect unproved.ends_with("read {numbers(mystery.solution)}\n\nScore: 0")

  for text in [proved, unproved, wrong] {
    expect text.contains("PLUGGED") and text.lines().all(line => line.size < 80)
  }
}
