// A slow model of what readings show, which knows nothing of boundaries. It puts the plug in a
// part, and tries to find power for the unread belts that makes every part balance.
import ./layout { Layout, Watts }

pub fn could_be_plugged(layout: Layout, readings: [Watts?], plug: Int) -> Bool {
  find_power(layout, readings, plug) is not none
}

// What each belt carries, in some machine that has its plug there and gives these readings.
pub fn find_power(layout: Layout, readings: [Watts?], plug: Int) -> List<Int>? {
  var spare: List<Int> = layout.losses.map(loss => -Int(loss))
  spare[plug] += layout.losses.sum()
  for index, belt in layout.belts {
    watts = readings[index] else continue
    spare[belt.from] -= watts
    spare[belt.to] += watts
  }

  var guesses: List<Int?> = readings.map(reading => if reading is none { some(0) } else { none })
  while spare.find_where(watts => watts > 0) is some(source) {
    var visited = List.filled(spare.size, false)
    offered = spare[source]
    moved = try move_power(layout, source, offered, edit spare, edit guesses, edit visited)
    spare[source] -= moved
  }

  List.filled_by(readings.size, index => {
    guesses[index] else Int(readings[index] else panic("a belt is read or guessed"))
  })
}

// Takes power to a part that's short, along unread belts, or by taking back an earlier guess.
// Returns how much of it got there.
fn move_power(
  layout: Layout,
  at: Int,
  watts: Int,
  edit spare: List<Int>,
  edit guesses: List<Int?>,
  edit visited: List<Bool>,
) -> Int? {
  if spare[at] < 0 {
    taken = min(watts, -spare[at])
    spare[at] += taken
    return taken
  }

  visited[at] = true
  for index, belt in layout.belts {
    guess = guesses[index] else continue
    (next, sign, most) = if belt.from == at {
      (belt.to, 1, watts)
    } else {
      (belt.from, -1, min(watts, guess))
    }

    if not belt.touches(at) or visited[next] or most == 0 { continue }
    if move_power(layout, next, most, edit spare, edit guesses, edit visited) is some(moved) {
      guesses[index] = guess + sign * moved
      return moved
    }
  }

  none
}
