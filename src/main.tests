// These tests run the real main on a simulated machine.
import server/scenarios { CommandResult, run_command }

fn with_tool(scene: fn()) { scenarios.run(main, autostart: false, scene) }

fn refusal(message: Str) -> CommandResult {
  CommandResult { exit_code: 2, stderr: "plainrows: {message}\n" }
}

test "an export is read from standard input" with scenarios {
  with_tool(() => {
    expect run_command("", input: `{"sheets":[{"name":"S","cells":[{"at":"A1"}]}]}`)
      == CommandResult { stdout: "S: 1 cell\n" }
  })
}

test "input that can't be used is refused with the reason" with scenarios {
  with_tool(() => {
    expect run_command("x") == refusal(`"x": no such file or folder`)
    expect run_command("", input: `{"sheets":[{"name":"S","cells":[{"at":"3"}]}]}`)
      == refusal(`"sheets[0].cells[0].at": must be a cell such as B3, or a range such as B3:D4`)
    expect run_command(
      "-",
      input: `{"sheets":[{"name":"4月","cells":[{"at":"A1:B2"},{"at":"B2"}]}]}`,
    ) == refusal("4月: cells A1:B2 and B2 overlap")
  })
}
