// These tests run the real main on a simulated machine.
import json
import server/scenarios { CommandResult, run_command }
import ./drawing { draw }
import ./export { Export }

fn with_tool(scene: fn()) { scenarios.run(main, autostart: false, scene) }

fn refusal(message: Str) -> CommandResult {
  CommandResult { exit_code: 2, stderr: "plainrows: {message}\n" }
}

fn export_of(picture: Str) -> Text { json.encode(Export { sheets: [draw(picture)] }) }

test "a clean sheet is printed as JSON" with scenarios {
  with_tool(() => {
    result = run_command("", input: export_of("品名 | 数量\n鋼材 | １０"))
    expect (result.exit_code, result.stderr) == (0, "")
    expect json.parse(result.stdout).at("rows").item(1).at("number").text() == "10"
    expect result.stdout.contains(`"number": null`)
  })
}

test "a cell that can't be placed is reported, and the rest is still printed" with scenarios {
  with_tool(() => {
    result = run_command("", input: export_of("品名 | 数量 | | 7\n鋼材 | 10"))
    expect result.exit_code == 1
    expect result.stderr == "plainrows: S!D1: couldn't place 7: it isn't in any table\n"
    expect json.decode<report.Report>(result.stdout).rows.size == 2
  })
}

test "input that can't be used is refused with the reason" with scenarios {
  with_tool(() => {
    expect run_command("x") == refusal(`"x": no such file or folder`)
    expect run_command("", input: `{"sheets":[{"name":"S","cells":[{"at":"3"}]}]}`)
      == refusal(`"sheets[0].cells[0].at": must be a cell such as B3, or a range such as B3:D4`)
    expect run_command(
      "-",
      input: `{"sheets":[{"name":"4月","cells":[{"at":"A1:B2"},{"at":"B2"}]}]}`,
    ) == refusal("4月: cells A1:B2 and B2 overlap")
  })
}

test "a mismatch is reported whichever list is printed" with scenarios {
  with_tool(() => {
    expect run_command("--csv shipments", input: export_of("品名 | 数量\n鋼材 | 10\n小計 | 12"))
      == CommandResult {
        exit_code: 1,
        stdout: "sheet,table,title,shipment,row_headings,doubt,品名,数量\nS,A1:B3,,A2:B2,,,鋼材,10\n",
        stderr: "plainrows: S!B3: the total is 12, but the sum of B2 is 10, a difference of 2\n",
      }

    expect run_command("--csv everything").exit_code == 2
  })
}
