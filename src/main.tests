// The command line, refusals, exit codes and standard error. A rule's own tests are in the file for
// its subject.
import json
import server/scenarios { CommandResult }
import ./command { export_of, run, run_with_input }
import ./drawing { draw }
import ./export { Sheet }

fn refusal(message: Str) -> CommandResult {
  CommandResult { exit_code: 2, stderr: "plainrows: {message}\n" }
}

test "a clean sheet is printed as JSON" with scenarios {
  result = run("", ["品名 | 数量\n鋼材 | １０"])
  expect (result.exit_code, result.stderr) == (0, "")
  expect json.parse(result.stdout).at("rows").item(1).at("number").text() == "10"
  expect result.stdout.contains(`"number": null`)
}

test "a cell that can't be placed is reported, and the rest is still printed" with scenarios {
  result = run("", ["品名 | 数量 | | 7\n鋼材 | 10"])
  expect result.exit_code == 1
  expect result.stderr == "plainrows: S!D1: couldn't place 7: it isn't in any table\n"
  expect json.decode<report.Report>(result.stdout).rows.size == 2
}

test "input that can't be used is refused with the reason" with scenarios {
  expect run("x", []) == refusal(`"x": no such file or folder`)
  expect run_with_input("", `{"sheets":[{"name":"S","cells":[{"at":"3"}]}]}`)
    == refusal(`"sheets[0].cells[0].at": must be a cell such as B3, or a range such as B3:D4`)
  expect run_with_input("-", `{"sheets":[{"name":"4月","cells":[{"at":"A1:B2"},{"at":"B2"}]}]}`)
    == refusal("4月: cells A1:B2 and B2 overlap")
}

test "nothing is printed if a later sheet is refused" with scenarios {
  input = """
    \{"sheets": [
      \{"name": "S", "cells": [
        \{"at": "A1", "text": "品名"}, \{"at": "B1", "text": "数量"},
        \{"at": "A2", "text": "鋼材"}, \{"at": "B2", "text": "10"}
      ]},
      \{"name": "T", "cells": [\{"at": "A1:B2", "text": "品名"}, \{"at": "B2", "text": "数量"}]}
    ]}
    """
  expect run_with_input(each("--csv rows", "april.json --csv rows"), input)
    == refusal("T: cells A1:B2 and B2 overlap")
}

test "a mismatch is reported whichever list is printed" with scenarios {
  expect run("--csv shipments", ["品名 | 数量\n鋼材 | 10\n小計 | 12"]) == CommandResult {
    exit_code: 1,
    stdout: "sheet,table,title,shipment,row_headings,doubt,品名,数量\nS,A1:B3,,A2:B2,,,鋼材,10\n",
    stderr: "plainrows: S!B3: the total is 12, but the sum of B2 is 10, a difference of 2\n",
  }

  expect run("--csv everything", []).exit_code == 2
}

test "each problem on each sheet has its own line, and a clean sheet doesn't hide them"
    with scenarios {
  sheets: List<Sheet> = [
    Sheet { ..draw("品名 | 陸 | 海\n鋼材 | 10 | 4\n合計 | 12 | 3"), name: "4月" },
    Sheet { ..draw("品名 | 陸 | 海\n鋼材 | 7 | \"\n照度計 | 2\n合計 | 8"), name: "5月" },
    Sheet { ..draw("品名 | 陸 | 海\n銅線 | 5 | 1\n合計 | 5 | 1"), name: "6月" },
  ]

  result = run_with_input(each("", "--csv notes"), export_of(sheets))
  expect result.exit_code == 1
  expect result.stderr.lines() == [
    "plainrows: 4月!B3: the total is 12, but the sum of B2 is 10, a difference of 2",
    "plainrows: 4月!C3: the total is 3, but the sum of C2 is 4, a difference of -1",
    "plainrows: 5月!B4: the total is 8, but the sum of B2:B3 is 9, a difference of -1",
    "plainrows: 5月!A3:C3: kept as a shipment, but it may be a total: its label ends in 計",
    "plainrows: 5月!C2: couldn't place \u{3003}: it's a ditto mark with no value above it",
  ]
}
