// These tests run the real main on a simulated machine.
import json
import server/scenarios { CommandResult, run_command }
import ./command { run_with_input }
import ./drawing { draw }
import ./export { Export, Sheet }

fn with_tool(scene: fn()) { scenarios.run(main, autostart: false, scene) }

fn refusal(message: Str) -> CommandResult {
  CommandResult { exit_code: 2, stderr: "plainrows: {message}\n" }
}

fn export_of(picture: Str) -> Text { json.encode(Export { sheets: [draw(picture)] }) }

test "a clean sheet is printed as JSON" with scenarios {
  with_tool(() => {
    result = run_command("", input: export_of("品名 | 数量\n鋼材 | １０"))
    expect (result.exit_code, result.stderr) == (0, "")
    expect json.parse(result.stdout).at("rows").item(1).at("number").text() == "10"
    expect result.stdout.contains(`"number": null`)
  })
}

test "a cell that can't be placed is reported, and the rest is still printed" with scenarios {
  with_tool(() => {
    result = run_command("", input: export_of("品名 | 数量 | | 7\n鋼材 | 10"))
    expect result.exit_code == 1
    expect result.stderr == "plainrows: S!D1: couldn't place 7: it isn't in any table\n"
    expect json.decode<report.Report>(result.stdout).rows.size == 2
  })
}

test "input that can't be used is refused with the reason" with scenarios {
  with_tool(() => {
    expect run_command("x") == refusal(`"x": no such file or folder`)
    expect run_command("", input: `{"sheets":[{"name":"S","cells":[{"at":"3"}]}]}`)
      == refusal(`"sheets[0].cells[0].at": must be a cell such as B3, or a range such as B3:D4`)
    expect run_command(
      "-",
      input: `{"sheets":[{"name":"4月","cells":[{"at":"A1:B2"},{"at":"B2"}]}]}`,
    ) == refusal("4月: cells A1:B2 and B2 overlap")
  })
}

test "nothing is printed if a later sheet is refused" with scenarios {
  input = """
    \{"sheets": [
      \{"name": "S", "cells": [
        \{"at": "A1", "text": "品名"}, \{"at": "B1", "text": "数量"},
        \{"at": "A2", "text": "鋼材"}, \{"at": "B2", "text": "10"}
      ]},
      \{"name": "T", "cells": [\{"at": "A1:B2", "text": "品名"}, \{"at": "B2", "text": "数量"}]}
    ]}
    """
  expect run_with_input(each("--csv rows", "april.json --csv rows"), input)
    == refusal("T: cells A1:B2 and B2 overlap")
}

test "a mismatch is reported whichever list is printed" with scenarios {
  with_tool(() => {
    expect run_command("--csv shipments", input: export_of("品名 | 数量\n鋼材 | 10\n小計 | 12"))
      == CommandResult {
        exit_code: 1,
        stdout: "sheet,table,title,shipment,row_headings,doubt,品名,数量\nS,A1:B3,,A2:B2,,,鋼材,10\n",
        stderr: "plainrows: S!B3: the total is 12, but the sum of B2 is 10, a difference of 2\n",
      }

    expect run_command("--csv everything").exit_code == 2
  })
}

test "each problem on each sheet has its own line, and a clean sheet doesn't hide them"
    with scenarios {
  with_tool(() => {
    sheets: List<Sheet> = [
      Sheet { ..draw("品名 | 陸 | 海\n鋼材 | 10 | 4\n合計 | 12 | 3"), name: "4月" },
      Sheet { ..draw("品名 | 陸 | 海\n鋼材 | 7 | \"\n照度計 | 2\n合計 | 8"), name: "5月" },
      Sheet { ..draw("品名 | 陸 | 海\n銅線 | 5 | 1\n合計 | 5 | 1"), name: "6月" },
    ]

    result = run_command(each("", "--csv notes"), input: json.encode(Export { sheets }))
    expect result.exit_code == 1
    expect result.stderr.lines() == [
      "plainrows: 4月!B3: the total is 12, but the sum of B2 is 10, a difference of 2",
      "plainrows: 4月!C3: the total is 3, but the sum of C2 is 4, a difference of -1",
      "plainrows: 5月!B4: the total is 8, but the sum of B2:B3 is 9, a difference of -1",
      "plainrows: 5月!A3:C3: kept as a shipment, but it may be a total: its label ends in 計",
      "plainrows: 5月!C2: couldn't place \u{3003}: it's a ditto mark with no value above it",
    ]
  })
}

test "a separately ruled table may be headed by a series" with scenarios {
  with_tool(() => {
    picture = """
      品名   | 4月 | 5月 | 6月
      鋼材   | 10  | 20  | 4
      銅線   | 11  | 25  | 7

      横浜港 | 1   | 2   | 3
      釜山   | 5   | 9   | 7
      上海   | 6   | 2   | 8
      """
    input = json.encode(Export { sheets: [draw(picture, ruled: ["A1:D3", "A5:D7"])] })
    result = run_command("--csv shipments", input: input)
    expect result.exit_code == 0
    expect result.stdout.lines() == [
      "sheet,table,title,shipment,row_headings,doubt,品名,4月,5月,6月,横浜港,1,2,3",
      "S,A1:D3,,A2:D2,,,鋼材,10,20,4,,,,",
      "S,A1:D3,,A3:D3,,,銅線,11,25,7,,,,",
      "S,A5:D7,,A6:D6,,,,,,,釜山,5,9,7",
      "S,A5:D7,,A7:D7,,,,,,,上海,6,2,8",
    ]
  })
}

// Gives the records of one list, with its heading line, for sheets that have nothing to look at.
fn clean_list(part: Str, take sheets: List<Sheet>) -> List<Text> {
  result = run_command("--csv {part}", input: json.encode(Export { sheets }))
  expect (result.exit_code, result.stderr) == (0, "")
  result.stdout.lines().map(line => Text(line))
}

// Takes the name and the picture of each sheet.
fn run_on(part: Str, pictures: [(Str, Str)]) -> CommandResult {
  sheets = pictures.map(((name, picture)) => Sheet { ..draw(picture), name })
  run_command("--csv {part}", input: json.encode(Export { sheets }))
}

test "a grand total, 合計 over 金額, and a 合計 beside percentages are checked across"
    with scenarios {
  with_tool(() => {
    result = run_on("totals", [
      (
        "S",
        """
          品名 | 4月  | <    | <  | 5月  | <    | <  | 合計 | <    | <
          ^    | 国内 | 輸出 | 計 | 国内 | 輸出 | 計 | 国内 | 輸出 | 計
          鋼材 | 10   | 20   | 30 | 5    | 7    | 12 | 15   | 27   | 999
          銅線 | 1    | 4    | 5  | 2    | 6    | 8  | 3    | 10   | 13
          """,
      ),
      (
        "T",
        """
          品名 | 4月 | 5月 | 合計 | <
          ^    | ^   | ^   | 金額 | 前年比
          鋼材 | 10  | 20  | 999  | 60%
          銅線 | 5   | 15  | 20   | 40%
          """,
      ),
      (
        "U",
        """
          品名 | 出荷集計 | <    | <
          ^    | 東京     | 大阪 | 合計
          鋼材 | 10       | 20   | 999
          銅線 | 1        | 4    | 5
          """,
      ),
      (
        "V",
        """
          品名 | 4月 | 達成率 | 5月 | 達成率 | 合計
          鋼材 | 10  | 90%    | 20  | 95%    | 999
          銅線 | 5   | 80%    | 7   | 85%    | 12
          """,
      ),
    ])
    expect result.exit_code == 1
    expect result.stdout.lines()[1..] == [
      "S,A1:J4,計,label,4月 / 計,D3,30,30,,agrees,30,0,B3:C3,",
      "S,A1:J4,計,label,5月 / 計,G3,12,12,,agrees,12,0,E3:F3,",
      "S,A1:J4,合計,label,合計 / 国内,H3,15,15,,agrees,15,0,B3 E3,",
      "S,A1:J4,合計,label,合計 / 輸出,I3,27,27,,agrees,27,0,C3 F3,",
      "S,A1:J4,合計,label,合計 / 計,J3,999,999,,mismatch,42,957,B3:C3 E3:F3,",
      "S,A1:J4,計,label,4月 / 計,D4,5,5,,agrees,5,0,B4:C4,",
      "S,A1:J4,計,label,5月 / 計,G4,8,8,,agrees,8,0,E4:F4,",
      "S,A1:J4,合計,label,合計 / 国内,H4,3,3,,agrees,3,0,B4 E4,",
      "S,A1:J4,合計,label,合計 / 輸出,I4,10,10,,agrees,10,0,C4 F4,",
      "S,A1:J4,合計,label,合計 / 計,J4,13,13,,agrees,13,0,B4:C4 E4:F4,",
      "T,A1:E4,合計,label,合計 / 金額,D3,999,999,,mismatch,30,969,B3:C3,",
      "T,A1:E4,合計,label,合計 / 前年比,E3,60%,60,%,not_a_sum,,,,",
      "T,A1:E4,合計,label,合計 / 金額,D4,20,20,,agrees,20,0,B4:C4,",
      "T,A1:E4,合計,label,合計 / 前年比,E4,40%,40,%,not_a_sum,,,,",
      "U,A1:D4,合計,label,出荷集計 / 合計,D3,999,999,,mismatch,30,969,B3:C3,",
      "U,A1:D4,合計,label,出荷集計 / 合計,D4,5,5,,agrees,5,0,B4:C4,",
      "V,A1:F3,合計,label,合計,F2,999,999,,mismatch,30,969,B2 D2,",
      "V,A1:F3,合計,label,合計,F3,12,12,,agrees,12,0,B3 D3,",
    ]
    expect result.stderr.contains(
      "S!J3: the total is 999, but the sum of B3:C3 E3:F3 is 42, a difference of 957"
    )
  })
}

test "合計 over (A+B) isn't exported, but a quantity times a price is" with scenarios {
  with_tool(() => {
    result = run_on("shipments", [
      (
        "S",
        """
          品名 | 国内 | 輸出 | 合計
          ^    | (A)  | (B)  | (A+B)
          鋼材 | 10   | 20   | 30
          銅線 | 5    | 15   | 20
          """,
      ),
      (
        "T",
        """
          品名 | 数量 | 単価 | 合計
          鋼材 | 10   | 80   | 800
          銅線 | 5    | 12   | 60
          """,
      ),
    ])
    expect result.exit_code == 0
    expect result.stdout.lines() == [
      "sheet,table,title,shipment,row_headings,doubt,品名,国内 / (A),輸出 / (B),数量,単価,合計",
      "S,A1:D4,,A3:D3,,,鋼材,10,20,,,",
      "S,A1:D4,,A4:D4,,,銅線,5,15,,,",
      "T,A1:D3,,A2:D2,,,鋼材,,,10,80,800",
      "T,A1:D3,,A3:D3,,,銅線,,,5,12,60",
    ]
  })
}

test "a line of words or a series inside a table isn't taken for headings" with scenarios {
  with_tool(() => {
    result = run_on("shipments", [
      (
        "S",
        """
          品名 | 数量 | 金額 | 備考
          鋼材 | 10   | 800
          運賃 | 一式 | 実費 | 着払運賃
          鉄板 | 5    | 60
          """,
      ),
      (
        "T",
        """
          品名       | 数量 | 備考
          鋼材       | 10
          電源コード | 欠品 | 次回ロット
          鉄板       | 5
          """,
      ),
      (
        "U",
        """
          品名 | 1 | 2 | 3 | 4
          鋼材 | 5 | 7 | 4 | 1
          銅線 | 1 | 2 | 3
          鉄板 | 5 | 6 | 8
          """,
      ),
      (
        "V",
        """
          品名 | <     | 数量
          鋼材 | SS400 | 未着
          銅線 | C1100 | 20
          """,
      ),
    ])
    expect result.exit_code == 0
    expect result.stdout.lines() == [
      "sheet,table,title,shipment,row_headings,doubt,品名,数量,金額,備考,1,2,3,4,品名 (2)",
      "S,A1:D4,,A2:D2,,,鋼材,10,800,,,,,,",
      "S,A1:D4,,A4:D4,,,鉄板,5,60,,,,,,",
      "T,A1:C4,,A2:C2,,,鋼材,10,,,,,,,",
      "T,A1:C4,,A3:C3,,,電源コード,欠品,,次回ロット,,,,,",
      "T,A1:C4,,A4:C4,,,鉄板,5,,,,,,,",
      "U,A1:E4,,A2:E2,,,鋼材,,,,5,7,4,1,",
      "U,A1:E4,,A3:E3,,,銅線,,,,1,2,3,,",
      "U,A1:E4,,A4:E4,,,鉄板,,,,5,6,8,,",
      "V,A1:C3,,A2:C2,,,鋼材,未着,,,,,,,SS400",
      "V,A1:C3,,A3:C3,,,銅線,20,,,,,,,C1100",
    ]
  })
}

test "a charge whose amounts are words is listed, whatever its remark" with scenarios {
  with_tool(() => {
    picture =
      "品名 | 数量 | 金額 | 備考\n鋼材 | 10 | 800\n運賃 | 一式 | 実費 | 着払運賃\n鉄板 | 5 | 60"
    expect clean_list("adjustments", [draw(picture)])[1..] == [
      "S,A1:D4,A3:D3,,charge,運賃,数量,B3,B3,一式,,,,,,",
      "S,A1:D4,A3:D3,,charge,運賃,金額,C3,C3,実費,,,,,,",
      "S,A1:D4,A3:D3,,charge,運賃,備考,D3,D3,着払運賃,,,,,,",
    ]
  })
}

test "figures under Mサイズ, 商品 and Milano are checked" with scenarios {
  with_tool(() => {
    result = run_on("totals", [
      (
        "S",
        """
          品名   | Sサイズ | Mサイズ | Lサイズ | 合計
          みかん | 1,200   | 70      | 40      | 9,999
          りんご | 10      | 25      | 40      | 75
          合計   | 5       | 95      | 80      | 10,074
          """,
      ),
      (
        "T",
        """
          得意先   | 製品 | 商品 | 合計
          山田商事 | 800  | 70   | 870
          鈴木商会 | 10   | 25   | 35
          合計     | 810  | 999  | 905
          """,
      ),
      (
        "U",
        """
          品名 | Roma | Milano
          鋼材 | 20   | 1,200
          銅線 | 15   | 5
          合計 | 35   | 9,999
          """,
      ),
    ])
    expect result.exit_code == 1
    expect result.stdout.lines()[1..] == [
      `S,A1:E4,合計,label,合計,E2,"9,999",9999,,mismatch,1310,8689,B2:D2,`,
      "S,A1:E4,合計,label,合計,E3,75,75,,agrees,75,0,B3:D3,",
      "S,A1:E4,合計,label,Sサイズ,B4,5,5,,mismatch,1210,-1205,B2:B3,",
      "S,A1:E4,合計,label,Mサイズ,C4,95,95,,agrees,95,0,C2:C3,",
      "S,A1:E4,合計,label,Lサイズ,D4,80,80,,agrees,80,0,D2:D3,",
      `S,A1:E4,合計,label,合計,E4,"10,074",10074,,agrees,10074,0,E2:E3,`,
      "T,A1:D4,合計,label,合計,D2,870,870,,agrees,870,0,B2:C2,",
      "T,A1:D4,合計,label,合計,D3,35,35,,agrees,35,0,B3:C3,",
      "T,A1:D4,合計,label,製品,B4,810,810,,agrees,810,0,B2:B3,",
      "T,A1:D4,合計,label,商品,C4,999,999,,mismatch,95,904,C2:C3,",
      "T,A1:D4,合計,label,合計,D4,905,905,,agrees,905,0,D2:D3,",
      "U,A1:C4,合計,label,Roma,B4,35,35,,agrees,35,0,B2:B3,",
      `U,A1:C4,合計,label,Milano,C4,"9,999",9999,,mismatch,1205,8794,C2:C3,`,
    ]
    expect result.stderr.contains(
      "S!B4: the total is 5, but the sum of B2:B3 is 1210, a difference of -1205"
    )
  })
}

test "figures under the weekdays 月 and 日 have numbers, but a date or a code has none"
    with scenarios {
  with_tool(() => {
    result = run_on("shipments", [
      (
        "S",
        """
          品名 | 日 | 月    | 火 | 水 | 合計
          鋼材 | 3  | 1,200 | 20 | 5  | 1,228
          銅線 | 4  | 8     | 15 | 1  | 28
          """,
      ),
      (
        "T",
        """
          月   | 日 | 品名 | 伝票No | サイズ | 数量
          4    | 1  | 鋼材 | 1001   | 1,000  | 4
          4    | 2  | 銅線 | 1002   | 2,000  | 7
          合計 |    |      | 2      |        | 11
          """,
      ),
    ])
    expect result.exit_code == 0
    expect result.stdout.lines() == [
      "sheet,table,title,shipment,row_headings,doubt,品名,日,月,火,水,伝票No,サイズ,数量",
      "S,A1:F3,,A2:F2,,,鋼材,3,1200,20,5,,,",
      "S,A1:F3,,A3:F3,,,銅線,4,8,15,1,,,",
      `T,A1:F4,,A2:F2,,,鋼材,1,4,,,1001,"1,000",4`,
      `T,A1:F4,,A3:F3,,,銅線,2,4,,,1002,"2,000",7`,
    ]
  })
}

test "each port's table keeps its own row of days" with scenarios {
  with_tool(() => {
    result = run_on("shipments", [
      (
        "S",
        """
          横浜 | 1  | 2   | 3 | 4  | 5
          鋼材 | 10 | 4   | 7 | 30 | 2
          銅線 | 5  | 60  | 9 |    | 8

          神戸 | 1  | 2   | 3 | 4  | 5
          鋼材 | 3  | 300 | 2 | 6  | 19
          銅線 | 4  | 500 | 1 | 8
          """,
      ),
      (
        "T",
        """
          横浜 | 1  | 2   | 3 | 4  | 5 | 6
          鋼材 | 10 | 4   | 7 | 30 | 2 | 9
          神戸 | 1  | 2   | 3 | 4  | 5
          銅線 | 4  | 500 | 1 | 8  | 3
          """,
      ),
      (
        "U",
        """
          品名 | 1 | 2 | 3 | 4 | 5
          鋼材 | 5 | 7 | 4 | 1 | 9
          銅線 | 1 | 2 | 3 | 4
          鉄板 | 5 | 6 | 8 |   | 2
          """,
      ),
    ])
    expect result.exit_code == 0
    expect result.stdout.lines() == [
      "sheet,table,title,shipment,row_headings,doubt,横浜,1,2,3,4,5,神戸,6,品名",
      "S,A1:F3,,A2:F2,,,鋼材,10,4,7,30,2,,,",
      "S,A1:F3,,A3:F3,,,銅線,5,60,9,,8,,,",
      "S,A5:F7,,A6:F6,,,,3,300,2,6,19,鋼材,,",
      "S,A5:F7,,A7:F7,,,,4,500,1,8,,銅線,,",
      "T,A1:G2,,A2:G2,,,鋼材,10,4,7,30,2,,9,",
      "T,A3:F4,,A4:F4,,,,4,500,1,8,3,銅線,,",
      "U,A1:F4,,A2:F2,,,,5,7,4,1,9,,,鋼材",
      "U,A1:F4,,A3:F3,,,,1,2,3,4,,,,銅線",
      "U,A1:F4,,A4:F4,,,,5,6,8,,2,,,鉄板",
    ]
  })
}

test "未着 and 未定 may head a column or a section" with scenarios {
  with_tool(() => {
    result = run_on("shipments", [
      (
        "S",
        """
          4月在庫表
          品名 | 倉庫 | 未着 | 合計
          鋼材 | 10   | 2    | 12
          銅線 | 5    | 1    | 6
          """,
      ),
      (
        "T",
        """
          得意先   | 確定 | 未定
          山田商事 | 10   | 2
          鈴木商会 | 5    | 1
          """,
      ),
      (
        "U",
        """
          品名   | 数量
          未着   | <
          鋼材   | 10
          入荷済 | <
          銅線   | 5
          """,
      ),
      (
        "V",
        """
          品名       | 数量
          鋼材       | 10
          電源コード | 未着
          鉄板       | 5
          """,
      ),
    ])
    expect result.exit_code == 0
    expect result.stdout.lines() == [
      "sheet,table,title,shipment,row_headings,doubt,品名,倉庫,未着,得意先,確定,未定,数量",
      "S,A2:D4,4月在庫表,A3:D3,,,鋼材,10,2,,,,",
      "S,A2:D4,4月在庫表,A4:D4,,,銅線,5,1,,,,",
      "T,A1:C3,,A2:C2,,,,,,山田商事,10,2,",
      "T,A1:C3,,A3:C3,,,,,,鈴木商会,5,1,",
      "U,A1:B5,,A3:B3,未着,,鋼材,,,,,,10",
      "U,A1:B5,,A5:B5,入荷済,,銅線,,,,,,5",
      "V,A1:B4,,A2:B2,,,鋼材,,,,,,10",
      "V,A1:B4,,A3:B3,,,電源コード,,,,,,未着",
      "V,A1:B4,,A4:B4,,,鉄板,,,,,,5",
    ]
  })
}

test "a 合計 adds just the columns that its formula names" with scenarios {
  with_tool(() => {
    result = run_on("totals", [
      (
        "S",
        """
          品名 | 予算 | 国内 | 輸出 | 合計
          ^    | (A)  | (B)  | (C)  | (B+C)
          鋼材 | 100  | 20   | 70   | 90
          銅線 | 50   | 15   | 30   | 46
          """,
      ),
      (
        "T",
        """
          品名 | 国内(A) | 予算(B) | 輸出(C) | 合計(A+C)
          鋼材 | 20      | 100     | 70      | 90
          銅線 | 15      | 50      | 30      | 45
          """,
      ),
      (
        "U",
        """
          品名 | 予算 | 国内 | 輸出 | 合計
          ^    | ①    | ②    | ③    | ②+③
          鋼材 | 100  | 20   | 70   | 90
          銅線 | 50   | 15   | 30   | 45
          """,
      ),
    ])
    expect result.exit_code == 1
    expect result.stdout.lines() == [
      "sheet,table,label,recognized_by,heading,cell,text,number,unit,status,sum,difference,added,left_out",
      "S,A1:E4,合計,label,合計 / (B+C),E3,90,90,,agrees,90,0,C3:D3,",
      "S,A1:E4,合計,label,合計 / (B+C),E4,46,46,,mismatch,45,1,C4:D4,",
      "T,A1:E3,合計(A+C),label,合計(A+C),E2,90,90,,agrees,90,0,B2 D2,",
      "T,A1:E3,合計(A+C),label,合計(A+C),E3,45,45,,agrees,45,0,B3 D3,",
      "U,A1:E4,合計,label,合計 / ②+③,E3,90,90,,agrees,90,0,C3:D3,",
      "U,A1:E4,合計,label,合計 / ②+③,E4,45,45,,agrees,45,0,C4:D4,",
    ]
    expect result.stderr.contains(
      "S!E4: the total is 46, but the sum of C4:D4 is 45, a difference of 1"
    )
  })
}

test "a 合計 whose formula has a minus is data" with scenarios {
  with_tool(() => {
    result = run_on("shipments", [
      (
        "S",
        """
          品名 | 前月 | 入庫 | 出庫 | 合計
          ^    | (A)  | (B)  | (C)  | (A+B-C)
          鋼材 | 10   | 20   | 5    | 25
          銅線 | 5    | 15   | 3    | 17
          合計 | 15   | 35   | 8    | 42
          """,
      ),
      (
        "T",
        """
          品名 | 前月(A) | 入庫(B) | 出庫(C) | 合計(A+B-C)
          鋼材 | 10      | 20      | 5       | 25
          銅線 | 5       | 15      | 3       | 17
          """,
      ),
    ])
    expect result.exit_code == 0
    expect result.stdout.lines() == [
      "sheet,table,title,shipment,row_headings,doubt,品名,前月 / (A),入庫 / (B),出庫 / (C),合計 / (A+B-C),前月(A),入庫(B),出庫(C),合計(A+B-C)",
      "S,A1:E5,,A3:E3,,,鋼材,10,20,5,25,,,,",
      "S,A1:E5,,A4:E4,,,銅線,5,15,3,17,,,,",
      "T,A1:E3,,A2:E2,,,鋼材,,,,,10,20,5,25",
      "T,A1:E3,,A3:E3,,,銅線,,,,,5,15,3,17",
    ]
  })
}
