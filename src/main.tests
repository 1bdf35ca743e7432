// These tests run the real main on a simulated machine.
import server/scenarios { run_command }

fn with_tool(scene: fn()) { scenarios.run(main, autostart: false, scene) }

test "a case number always gives the same machine" with scenarios {
  with_tool(() => {
    first = run_command("--case 7")
    expect first.exit_code == 0
    expect run_command("--case 7") == first
    expect run_command("--case 8").stdout != first.stdout
  })
}

test "a wrong option is refused" with scenarios {
  with_tool(() => {
    result = run_command(each("--level absurd", "--case -1", "--case 4294967296", "extra"))
    expect result.exit_code == 2 and result.stdout == ""
  })
}
