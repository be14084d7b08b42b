// These tests run the real main on a simulated machine.
import json
import server/scenarios { CommandResult, run_command }
import ./command { run_with_input }
import ./drawing { draw }
import ./export { Export, Sheet }

fn with_tool(scene: fn()) { scenarios.run(main, autostart: false, scene) }

fn refusal(message: Str) -> CommandResult {
  CommandResult { exit_code: 2, stderr: "plainrows: {message}\n" }
}

fn export_of(picture: Str) -> Text { json.encode(Export { sheets: [draw(picture)] }) }

test "a clean sheet is printed as JSON" with scenarios {
  with_tool(() => {
    result = run_command("", input: export_of("品名 | 数量\n鋼材 | １０"))
    expect (result.exit_code, result.stderr) == (0, "")
    expect json.parse(result.stdout).at("rows").item(1).at("number").text() == "10"
    expect result.stdout.contains(`"number": null`)
  })
}

test "a cell that can't be placed is reported, and the rest is still printed" with scenarios {
  with_tool(() => {
    result = run_command("", input: export_of("品名 | 数量 | | 7\n鋼材 | 10"))
    expect result.exit_code == 1
    expect result.stderr == "plainrows: S!D1: couldn't place 7: it isn't in any table\n"
    expect json.decode<report.Report>(result.stdout).rows.size == 2
  })
}

test "input that can't be used is refused with the reason" with scenarios {
  with_tool(() => {
    expect run_command("x") == refusal(`"x": no such file or folder`)
    expect run_command("", input: `{"sheets":[{"name":"S","cells":[{"at":"3"}]}]}`)
      == refusal(`"sheets[0].cells[0].at": must be a cell such as B3, or a range such as B3:D4`)
    expect run_command(
      "-",
      input: `{"sheets":[{"name":"4月","cells":[{"at":"A1:B2"},{"at":"B2"}]}]}`,
    ) == refusal("4月: cells A1:B2 and B2 overlap")
  })
}

test "nothing is printed if a later sheet is refused" with scenarios {
  input = """
    \{"sheets": [
      \{"name": "S", "cells": [
        \{"at": "A1", "text": "品名"}, \{"at": "B1", "text": "数量"},
        \{"at": "A2", "text": "鋼材"}, \{"at": "B2", "text": "10"}
      ]},
      \{"name": "T", "cells": [\{"at": "A1:B2", "text": "品名"}, \{"at": "B2", "text": "数量"}]}
    ]}
    """
  expect run_with_input(each("--csv rows", "april.json --csv rows"), input)
    == refusal("T: cells A1:B2 and B2 overlap")
}

test "a mismatch is reported whichever list is printed" with scenarios {
  with_tool(() => {
    expect run_command("--csv shipments", input: export_of("品名 | 数量\n鋼材 | 10\n小計 | 12"))
      == CommandResult {
        exit_code: 1,
        stdout: "sheet,table,title,shipment,row_headings,doubt,品名,数量\nS,A1:B3,,A2:B2,,,鋼材,10\n",
        stderr: "plainrows: S!B3: the total is 12, but the sum of B2 is 10, a difference of 2\n",
      }

    expect run_command("--csv everything").exit_code == 2
  })
}

test "each problem on each sheet has its own line, and a clean sheet doesn't hide them"
    with scenarios {
  with_tool(() => {
    sheets: List<Sheet> = [
      Sheet { ..draw("品名 | 陸 | 海\n鋼材 | 10 | 4\n合計 | 12 | 3"), name: "4月" },
      Sheet { ..draw("品名 | 陸 | 海\n鋼材 | 7 | \"\n照度計 | 2\n合計 | 8"), name: "5月" },
      Sheet { ..draw("品名 | 陸 | 海\n銅線 | 5 | 1\n合計 | 5 | 1"), name: "6月" },
    ]

    result = run_command(each("", "--csv notes"), input: json.encode(Export { sheets }))
    expect result.exit_code == 1
    expect result.stderr.lines() == [
      "plainrows: 4月!B3: the total is 12, but the sum of B2 is 10, a difference of 2",
      "plainrows: 4月!C3: the total is 3, but the sum of C2 is 4, a difference of -1",
      "plainrows: 5月!B4: the total is 8, but the sum of B2:B3 is 9, a difference of -1",
      "plainrows: 5月!A3:C3: kept as a shipment, but it may be a total: its label ends in 計",
      "plainrows: 5月!C2: couldn't place \u{3003}: it's a ditto mark with no value above it",
    ]
  })
}

test "a separately ruled table may be headed by a series" with scenarios {
  with_tool(() => {
    picture = """
      品名   | 4月 | 5月 | 6月
      鋼材   | 10  | 20  | 4
      銅線   | 11  | 25  | 7

      横浜港 | 1   | 2   | 3
      釜山   | 5   | 9   | 7
      上海   | 6   | 2   | 8
      """
    input = json.encode(Export { sheets: [draw(picture, ruled: ["A1:D3", "A5:D7"])] })
    result = run_command("--csv shipments", input: input)
    expect result.exit_code == 0
    expect result.stdout.lines() == [
      "sheet,table,title,shipment,row_headings,doubt,品名,4月,5月,6月,横浜港,1,2,3",
      "S,A1:D3,,A2:D2,,,鋼材,10,20,4,,,,",
      "S,A1:D3,,A3:D3,,,銅線,11,25,7,,,,",
      "S,A5:D7,,A6:D6,,,,,,,釜山,5,9,7",
      "S,A5:D7,,A7:D7,,,,,,,上海,6,2,8",
    ]
  })
}

// Gives the records of one list, with its heading line, for sheets that have nothing to look at.
fn clean_list(part: Str, take sheets: List<Sheet>) -> List<Text> {
  result = run_command("--csv {part}", input: json.encode(Export { sheets }))
  expect (result.exit_code, result.stderr) == (0, "")
  result.stdout.lines().map(line => Text(line))
}

// Takes the name and the picture of each sheet.
fn run_on(part: Str, pictures: [(Str, Str)]) -> CommandResult {
  sheets = pictures.map(((name, picture)) => Sheet { ..draw(picture), name })
  run_command("--csv {part}", input: json.encode(Export { sheets }))
}

test "a line of words or a series inside a table isn't taken for headings" with scenarios {
  with_tool(() => {
    result = run_on("shipments", [
      (
        "S",
        """
          品名 | 数量 | 金額 | 備考
          鋼材 | 10   | 800
          運賃 | 一式 | 実費 | 着払運賃
          鉄板 | 5    | 60
          """,
      ),
      (
        "T",
        """
          品名       | 数量 | 備考
          鋼材       | 10
          電源コード | 欠品 | 次回ロット
          鉄板       | 5
          """,
      ),
      (
        "U",
        """
          品名 | 1 | 2 | 3 | 4
          鋼材 | 5 | 7 | 4 | 1
          銅線 | 1 | 2 | 3
          鉄板 | 5 | 6 | 8
          """,
      ),
      (
        "V",
        """
          品名 | <     | 数量
          鋼材 | SS400 | 未着
          銅線 | C1100 | 20
          """,
      ),
    ])
    expect result.exit_code == 0
    expect result.stdout.lines() == [
      "sheet,table,title,shipment,row_headings,doubt,品名,数量,金額,備考,1,2,3,4,品名 (2)",
      "S,A1:D4,,A2:D2,,,鋼材,10,800,,,,,,",
      "S,A1:D4,,A4:D4,,,鉄板,5,60,,,,,,",
      "T,A1:C4,,A2:C2,,,鋼材,10,,,,,,,",
      "T,A1:C4,,A3:C3,,,電源コード,欠品,,次回ロット,,,,,",
      "T,A1:C4,,A4:C4,,,鉄板,5,,,,,,,",
      "U,A1:E4,,A2:E2,,,鋼材,,,,5,7,4,1,",
      "U,A1:E4,,A3:E3,,,銅線,,,,1,2,3,,",
      "U,A1:E4,,A4:E4,,,鉄板,,,,5,6,8,,",
      "V,A1:C3,,A2:C2,,,鋼材,未着,,,,,,,SS400",
      "V,A1:C3,,A3:C3,,,銅線,20,,,,,,,C1100",
    ]
  })
}

test "a charge whose amounts are words is listed, whatever its remark" with scenarios {
  with_tool(() => {
    picture =
      "品名 | 数量 | 金額 | 備考\n鋼材 | 10 | 800\n運賃 | 一式 | 実費 | 着払運賃\n鉄板 | 5 | 60"
    expect clean_list("adjustments", [draw(picture)])[1..] == [
      "S,A1:D4,A3:D3,,charge,運賃,数量,B3,B3,一式,,,,,,",
      "S,A1:D4,A3:D3,,charge,運賃,金額,C3,C3,実費,,,,,,",
      "S,A1:D4,A3:D3,,charge,運賃,備考,D3,D3,着払運賃,,,,,,",
    ]
  })
}

test "each port's table keeps its own row of days" with scenarios {
  with_tool(() => {
    result = run_on("shipments", [
      (
        "S",
        """
          横浜 | 1  | 2   | 3 | 4  | 5
          鋼材 | 10 | 4   | 7 | 30 | 2
          銅線 | 5  | 60  | 9 |    | 8

          神戸 | 1  | 2   | 3 | 4  | 5
          鋼材 | 3  | 300 | 2 | 6  | 19
          銅線 | 4  | 500 | 1 | 8
          """,
      ),
      (
        "T",
        """
          横浜 | 1  | 2   | 3 | 4  | 5 | 6
          鋼材 | 10 | 4   | 7 | 30 | 2 | 9
          神戸 | 1  | 2   | 3 | 4  | 5
          銅線 | 4  | 500 | 1 | 8  | 3
          """,
      ),
      (
        "U",
        """
          品名 | 1 | 2 | 3 | 4 | 5
          鋼材 | 5 | 7 | 4 | 1 | 9
          銅線 | 1 | 2 | 3 | 4
          鉄板 | 5 | 6 | 8 |   | 2
          """,
      ),
    ])
    expect result.exit_code == 0
    expect result.stdout.lines() == [
      "sheet,table,title,shipment,row_headings,doubt,横浜,1,2,3,4,5,神戸,6,品名",
      "S,A1:F3,,A2:F2,,,鋼材,10,4,7,30,2,,,",
      "S,A1:F3,,A3:F3,,,銅線,5,60,9,,8,,,",
      "S,A5:F7,,A6:F6,,,,3,300,2,6,19,鋼材,,",
      "S,A5:F7,,A7:F7,,,,4,500,1,8,,銅線,,",
      "T,A1:G2,,A2:G2,,,鋼材,10,4,7,30,2,,9,",
      "T,A3:F4,,A4:F4,,,,4,500,1,8,3,銅線,,",
      "U,A1:F4,,A2:F2,,,,5,7,4,1,9,,,鋼材",
      "U,A1:F4,,A3:F3,,,,1,2,3,4,,,,銅線",
      "U,A1:F4,,A4:F4,,,,5,6,8,,2,,,鉄板",
    ]
  })
}

test "未着 and 未定 may head a column or a section" with scenarios {
  with_tool(() => {
    result = run_on("shipments", [
      (
        "S",
        """
          4月在庫表
          品名 | 倉庫 | 未着 | 合計
          鋼材 | 10   | 2    | 12
          銅線 | 5    | 1    | 6
          """,
      ),
      (
        "T",
        """
          得意先   | 確定 | 未定
          山田商事 | 10   | 2
          鈴木商会 | 5    | 1
          """,
      ),
      (
        "U",
        """
          品名   | 数量
          未着   | <
          鋼材   | 10
          入荷済 | <
          銅線   | 5
          """,
      ),
      (
        "V",
        """
          品名       | 数量
          鋼材       | 10
          電源コード | 未着
          鉄板       | 5
          """,
      ),
    ])
    expect result.exit_code == 0
    expect result.stdout.lines() == [
      "sheet,table,title,shipment,row_headings,doubt,品名,倉庫,未着,得意先,確定,未定,数量",
      "S,A2:D4,4月在庫表,A3:D3,,,鋼材,10,2,,,,",
      "S,A2:D4,4月在庫表,A4:D4,,,銅線,5,1,,,,",
      "T,A1:C3,,A2:C2,,,,,,山田商事,10,2,",
      "T,A1:C3,,A3:C3,,,,,,鈴木商会,5,1,",
      "U,A1:B5,,A3:B3,未着,,鋼材,,,,,,10",
      "U,A1:B5,,A5:B5,入荷済,,銅線,,,,,,5",
      "V,A1:B4,,A2:B2,,,鋼材,,,,,,10",
      "V,A1:B4,,A3:B3,,,電源コード,,,,,,未着",
      "V,A1:B4,,A4:B4,,,鉄板,,,,,,5",
    ]
  })
}
