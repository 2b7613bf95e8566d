// These tests run the real main on a simulated machine.
import server/scenarios { CommandResult, run_command }

with scenarios

fn with_tool(scene: fn()) { scenarios.run(main, autostart: false, scene) }

test "a number is taken once, however it's written" {
  with_tool(() => {
    expect run_command("ab-1234 C7 AB1234") == CommandResult { stdout: "AB1234\nC7\n" }
  })
}

test "a night needs at least one tag, and each has to be a number" {
  with_tool(() => {
    expect run_command("").exit_code == 2
    run = run_command("AB1234 'AB12?4'")
    expect run.exit_code == 2 and run.stdout == "" and run.stderr.contains("isn't a tag number")
  })
}
