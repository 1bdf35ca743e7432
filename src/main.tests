// These tests run the real main on a simulated machine.
import server/scenarios { CommandResult, becomes_true, run_command, start_command }

fn with_tool(scene: fn()) { scenarios.run(main, autostart: false, scene) }

test "a case number always gives the same machine" with scenarios {
  with_tool(() => {
    first = run_command("--case 7")
    expect first.exit_code == 0
    expect run_command("--case 7") == first
    expect run_command("--case 8").stdout != first.stdout
  })
}

test "a wrong option is refused" with scenarios {
  with_tool(() => {
    result = run_command(each("--level absurd", "--case -1", "--case 4294967296", "extra"))
    expect result.exit_code == 2 and result.stdout == ""
  })
}

test "a game ends at the accusation, whatever the verdict" with scenarios {
  with_tool(() => {
    (accusation, verdict) = each(
      ("accuse D 4 6", "\nPROVED."),
      ("accuse drum all", "\nPROVED."),
      ("accuse D 4", "\nNOT PROVED."),
      ("accuse C all", "\nWRONG."),
    )
    result = run_command("--case 7", input: "read 4 6\r\n\nboundary D\n{accusation}\nread 1\n")
    expect result.exit_code == 0 and result.stderr == ""
    expect result.stdout.contains(verdict) and not result.stdout.contains("Meter on belt 1,")
    expect result.stdout.ends_with("To play this case again: --level normal --case 7\n")
  })
}

test "leaving doesn't spoil the case" with scenarios {
  with_tool(() => {
    result = run_command("--case 7", input: each("", "map", "quit\naccuse d all\n"))
    expect result.exit_code == 0 and not result.stdout.contains("PLUGGED")
  })
}

test "each line is answered before the next is typed" with scenarios {
  with_tool(() => {
    process = start_command("--case 7")
    expect becomes_true(1s, () => process.stdout().contains("Readings left: 8 of 8."))
    process.type_bytes([0xff, '\n'])
    expect becomes_true(1s, () => process.stdout().contains("That's not a command."))
    process.type_text("read 4\n")
    expect becomes_true(1s, () => process.stdout().contains("Meter on belt 4, D to C: 71 W\n"))
    process.type_text("quit\n")
    expect process.wait_for_exit(1s) == 0
  })
}

test "a random case can be played again by its number" with scenarios {
  with_tool(() => {
    first = run_command("--level easy")
    (_, some(options)) =
      first.stdout.cut_text("To play this case again: ") else panic("it's printed")
    expect run_command(options.trim()) == first
  })
}

// What the session says is proved not to give the plug away, so main mustn't add to it.
test "nothing is printed but the case's number, the opening and the replies" (
  level: Level,
  number: u32,
) with scenarios {
  set_time_limit(120s)
  lines = ["help", "read 1", "", "b a", "xyzzy", "accuse a 2", "map", "notes", "quit"]
  var game = Game.new(Mystery.new(level, number))
  var expected = "FIND THE HIDDEN PLUG: case {number}, {level.name}\n\n"
  expected += "{session.opening(game.notebook)}\n\n"
  for line in lines {
    if session.respond(edit game, line) is some(reply) { expected += "{reply.text}\n\n" }
  }

  options = "--level {level.name} --case {number}"
  expected += "To play this case again: {options}\n"
  with_tool(() => {
    expect run_command(options, input: lines.join("\n"))
      == CommandResult { exit_code: 0, stdout: expected }
  })
}

test "a tour can't be given a level" with scenarios {
  with_tool(() => {
    result = run_command(each("--tour --level normal", "-l hard --tour --case 6"))
    expect result.exit_code == 2 and result.stdout == ""
  })
}

test "a random tour can be played again by its number" with scenarios {
  with_tool(() => {
    first = run_command("--tour")
    (_, some(options)) =
      first.stdout.cut_text("To play this tour again: ") else panic("it's printed")
    expect run_command(options.trim()) == first
  })
}

test "leaving a tour scores nothing for the open case, and doesn't spoil it" with scenarios {
  with_tool(() => {
    leaving = each("", "quit\naccuse e all\n")
    result = run_command("--tour --case 6", input: "read 5 7 8\n{leaving}")
    expect result.exit_code == 0 and not result.stdout.contains("PLUGGED")
    expect result.stdout.ends_with(
      "\n\nTour total: 0\nRank: Apprentice\n\nTo play this tour again: --tour --case 6\n"
    )
  })
}
