// These tests run the real main on a simulated machine.
import server/scenarios { CommandResult, becomes_true, run_command, start_command }

fn with_tool(scene: fn()) { scenarios.run(main, autostart: false, scene) }

test "a case number always gives the same machine" with scenarios {
  with_tool(() => {
    first = run_command("--case 7")
    expect first.exit_code == 0
    expect run_command("--case 7") == first
    expect run_command("--case 8").stdout != first.stdout
  })
}

test "a wrong option is refused" with scenarios {
  with_tool(() => {
    result = run_command(each("--level absurd", "--case -1", "--case 4294967296", "extra"))
    expect result.exit_code == 2 and result.stdout == ""
  })
}

test "a game ends at the accusation, whatever the verdict" with scenarios {
  with_tool(() => {
    (accusation, verdict) = each(
      ("accuse D 4 6", "\nPROVED."),
      ("accuse drum all", "\nPROVED."),
      ("accuse D 4", "\nNOT PROVED."),
      ("accuse C all", "\nWRONG."),
    )
    result = run_command("--case 7", input: "read 4 6\r\n\nboundary D\n{accusation}\nread 1\n")
    expect result.exit_code == 0 and result.stderr == ""
    expect result.stdout.contains(verdict) and not result.stdout.contains("Meter on belt 1,")
    expect result.stdout.ends_with("To play this case again: --level normal --case 7\n")
  })
}

test "leaving doesn't spoil the case" with scenarios {
  with_tool(() => {
    result = run_command("--case 7", input: each("", "map", "quit\naccuse d all\n"))
    expect result.exit_code == 0 and not result.stdout.contains("PLUGGED")
  })
}

test "each line is answered before the next is typed" with scenarios {
  with_tool(() => {
    process = start_command("--case 7")
    expect becomes_true(1s, () => process.stdout().contains("Readings left: 8 of 8."))
    process.type_bytes([0xff, '\n'])
    expect becomes_true(1s, () => process.stdout().contains("That's not a command."))
    process.type_text("read 4\n")
    expect becomes_true(1s, () => process.stdout().contains("Meter on belt 4, D to C: 71 W\n"))
    process.type_text("quit\n")
    expect process.wait_for_exit(1s) == 0
  })
}

test "a random case can be played again by its number" with scenarios {
  with_tool(() => {
    first = run_command("--level easy")
    (_, some(options)) =
      first.stdout.cut_text("To play this case again: ") else panic("it's printed")
    expect run_command(options.trim()) == first
  })
}

// What the session says is proved not to give the plug away, so main mustn't add to it.
test "nothing is printed but the case's number, the opening and the replies" (
  level: Level,
  number: u32,
) with scenarios {
  set_time_limit(120s)
  lines = ["help", "read 1", "", "b a", "xyzzy", "accuse a 2", "map", "notes", "quit"]
  var game = Game.new(Mystery.new(level, number))
  var expected = "FIND THE HIDDEN PLUG: case {number}, {level.name}\n\n"
  expected += "{report.opening(game.notebook)}\n\n"
  for line in lines {
    if session.respond(edit game, line) is some(reply) { expected += "{reply.text}\n\n" }
  }

  options = "--level {level.name} --case {number}"
  expected += "To play this case again: {options}\n"
  with_tool(() => {
    expect run_command(options, input: lines.join("\n"))
      == CommandResult { exit_code: 0, stdout: expected }
  })
}

test "a tour can't be given a level" with scenarios {
  with_tool(() => {
    result = run_command(each("--tour --level normal", "-l hard --tour --case 6"))
    expect result.exit_code == 2 and result.stdout == ""
  })
}

test "a random tour can be played again by its number" with scenarios {
  with_tool(() => {
    first = run_command("--tour")
    (_, some(options)) =
      first.stdout.cut_text("To play this tour again: ") else panic("it's printed")
    expect run_command(options.trim()) == first
  })
}

test "leaving a tour scores nothing for the open case, and doesn't spoil it" with scenarios {
  with_tool(() => {
    leaving = each("", "quit\naccuse e all\n")
    result = run_command("--tour --case 6", input: "read 5 7 8\n{leaving}")
    expect result.exit_code == 0 and not result.stdout.contains("PLUGGED")
    expect result.stdout.ends_with(
      "\n\nTour total: 0\nRank: Apprentice\n\nTo play this tour again: --tour --case 6\n"
    )
  })
}

// All that each of these prints is in transcripts/, under its name.
table Sitting        | options: Str               | input: Str {
  lean_proof         | "--level normal --case 7"  | "score\nnext\nread 4 6\naccuse D 4 6\n"
  hinted_proof       | "--level normal --case 7"  | "hint\nread 9\nhint\nread 4 5 6\nhint\nscore\naccuse D all\n"
  least_proof        | "--level normal --case 7"  | "hint\nboundary A B C D E I\nread 5 6 7 13\nhint\nboundary C D\nread 3\nhint\nboundary C\nread 4\nread 1\nhint\nscore\naccuse D all\n"
  tied_proofs        | "--level easy --case 4"    | "read 4 5 6 7 9\naccuse F 4 7 9\n"
  full_tour          | "--tour --case 6"          | "read 4 6 7 8 5\naccuse E 5 7 8\nscore\nread 1\nnext\nnext\nread 4 6\nscore\naccuse D 4 6\nnext\nread 1 7 10 11 3 4 6 9\naccuse G all\n"
  wrong_tour         | "--tour --case 4294967295" | "read 4\naccuse G all\nnext\naccuse C all\nnext\n"
  left_tour          | "--tour --case 6"          | "hint\nread 4 6 7 8 5\naccuse E 5 7 8\naccuse A all\nnext\nscore\nread 4 6\nquit\n"
  proved_rehearsal   | "--level normal --case 7"  | "read 4 6\nscore\nrehearse D all\nscore\nnotes\naccuse D 4 6\n"
  short_rehearsal    | "--level easy --case 6"    | "read 4 5 6 7 8\nrehearse E 5 7\nrehearse E 5 7 8\naccuse E 5 7 8\n"
  refused_rehearsals | "--level normal --case 7"  | "read 4 6\nrehearse\nrehearse D\nrehearse z 4\nrehearse D 99\nrehearse D 4 5\nrehearse d 6 4 4\nrehearse D 5\nrehearse D all\nquit\n"
  wrong_rehearsal    | "--level normal --case 7"  | "read 5 6 7 13\nrehearse F all\nread 4\naccuse D 4 6\n"
  rehearsed_tour     | "--tour --case 6"          | "read 5 7 8\nrehearse A all\nscore\nnext\naccuse E all\nrehearse E all\nnext\nread 4 6\nrehearse D 4 6\nscore\nquit\n"
  sure_hint          | "--case 1496"              | "read 2 4 6 7 9 10 11\nboundary B C D\nhint\nhint\nread 5\naccuse D 5 6\n"
  easy_sure_hint     | "--level easy --case 1354" | "read 1 3 6 7 8 10\nboundary F H I\nhint\nquit\n"
  hard_sure_hint     | "--level hard --case 56"   | "read 5 9 11 12 15 16 21\nboundary E F\nhint\nread 8\naccuse F all\n"
  lucky_hint         | "--level easy --case 31"   | "read 2 3 5 8 9 10\nboundary A B D E G\nhint\nread 7\nboundary G\nboundary A B D E\nhint\nscore\n"
  lost_hint          | "--level hard --case 28"   | "read 3 10 14 15 18 19 20 21\nboundary A B E F\nhint\nquit\n"
  known_sides        | "--case 7"                 | "read 4 6\nboundary H\nboundary D\nboundary H\nboundary D H\nboundary A B C E F G H I J K L\nnotes\nrehearse D 4\naccuse D all\n"
  joined_parts       | "--level hard --case 3"    | "boundary A and B\nb Axle, Bellows, AND Cam\nboundary and\nboundary adn\n"
  closed_quit        | "--tour --case 6"          | "rehearse A all\nboundary A and B\nread 5 7 8\naccuse E all\nquit\n"
  spent_meter        | "--case 7"                 | "read 4 4\nread 4\nread 1 2 3 5 6 7 8 10\nread 1 2 3 5 6 7 8\nread 10\nread 6\nquit now\nquit\n"
  short_commands     | "--case 7"                 | "b c\nb ab\nr 3,4,5\nm\nn\n"
  next_alone         | "--level easy --case 6"    | "help\n ,\nNext\nnext case\n"
  next_in_tour       | "--tour --case 6"          | "?\nnext case\n Next,\nread 5 7 8\naccuse E all\n,\nnext case\nscore now\nquit now\nn\nhelp\n NEXT, \nquit\n"
  caged_boundaries   | "--case 7"                 | "b gkl\nread 7\nb f\nread 15\nb l\nb all\n"
  checking_hint      | "--case 21"                | "read 2 5 7 11 12 14\nboundary A B C G\nhint\nboundary A\nread 1\nhint\n"
  gambling_hint      | "--case 61"                | "read 1 7 9 10 14 15\nboundary B C D G H\nhint\nscore\n"
  unfinished_tour    | "--tour --case 6"          | "read 4 5 6 7 8\naccuse E 5 7 8\nnext\nread 4 5 6\naccuse D 4 6\n"
  readme_example     | "--level easy --case 6"    | "boundary F G H I\nread 4 6 7 8\nread 5\nboundary E\naccuse E 5 7 8\n"
}

const transcripts = embed "transcripts/"

test "a sitting is printed exactly as in its transcript" with scenarios {
  sitting = each(Sitting.all)
  (_, transcript) = transcripts.first_where(file => file.0 == "{sitting.name}.txt")
    else panic("each sitting has a transcript")
  with_tool(() => {
    expect run_command(sitting.options, input: sitting.input)
      == CommandResult { exit_code: 0, stdout: transcript.utf8_lossy() }
  })
}
