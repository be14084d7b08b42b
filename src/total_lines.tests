import server/scenarios
import ./command { run }
import ./summary { cells_classed, report_of, shipments, totals }

const goods: Str = "品名 | 数量 | 単位 | 備考\n鋼材 | 10 | トン\n銅線 | 500 | kg\n綿布 | 8 | 箱"

test "further lines may follow each other, a repeated label, or a unit with no figure" {
  rest = each(
    " | 500 | kg\n | 8 | 箱",
    "合計 | 500 | kg\n | 8 | 箱",
    " | 500 | kg\n合計 | 8 | 箱",
    "^ | 500 | kg\n | 8 | 箱",
    " | 500 | kg\n | | 本\n | 8 | 箱",
    "\n | 500 | kg\n\n | 8 | 箱",
  )
  report = report_of("{goods}\n合計 | 10 | トン\n{rest}")
  expect shipments(report).size == 3 and report.messages() == []
  expect report.totals.map(total => total.added) == ["B2", "B3", "B4"]
}

test "any other line under a total is a shipment" {
  rest = each(
    "合計 | 10 | トン\n | 7 | t",
    "合計 | 10 | トン\n | 7 |",
    "合計 | 518 |\n | 7 | kg",
    "合計 | 10 | トン\n | 500 | kg\n | 7 | トン",
    "合計 | 10 | トン\n | 7 | \"",
    "合計 | 10 | トン\n | 7 | kg | 追加",
    "合計 | 10 | トン\n | 7 | kg | -",
    "合計 | 10 | トン\n | 500 | kg\n\" | 7 | 箱",
    "合計 | 10 | トン\n304 | 7 | kg",
    "合計 | 10 | トン\n※別便\n | 7 | kg",
    " | 518t |\n | 7 | kg",
  )
  report = report_of("{goods}\n{rest}")
  expect shipments(report).size == 4 and report.rows.any(row => row.number == "7")
}

test "a further line has its total's level, and was recognized as the first line was" {
  report = report_of("""
    品名   | 数量  | 運賃
    鋼材   | 10t   | 800
    銅線   | 500kg | 60
    関東計 | 10t   | 860
           | 500kg |
    平均   | 10t   |
           | 500kg |
    """)
  expect report.totals.map(total => "{total.label else ""} {total.recognized_by} {total.status}")
    == [
      "関東計 arithmetic agrees",
      "関東計 arithmetic agrees",
      " arithmetic agrees",
      "平均 label not_a_sum",
      " label not_a_sum",
    ]
}

test "a further line belongs to the group just above it, whatever is merged down beside it" {
  report = report_of("""
    港   | 区分 | 品名 | 数量
    横浜 | 輸出 | 鋼材 | 10t
    ^    | 輸出 | 銅線 | 500kg
    ^    | 輸出 | 銅線 | 2t
    ^    | 輸出 | 鉄板 | 8箱
    ^    | 合計 | 鋼材 | 10t
    ^    | "    | 銅線 | 500kg
    ^    |      |      | 2t
    ^    | "    | 鉄板 | 8箱
    """)
  expect totals(report) == ["D6 agrees D2", "D7 agrees D3", "D8 agrees D4", "D9 agrees D5"]
}

test "the lines below are read as if a further line had never been a shipment" {
  report = report_of("""
    品名 | 数量
    鋼材 | 10t
    銅線 | 500kg
    小計 | 10t
         | 500kg
    "    | 3t
    鉄板 | 4t
         | 7t
    """)
  expect shipments(report)[2] == "品名=銅線, 数量=3"
  expect totals(report) == ["B4 agrees B2", "B5 agrees B3", "B8 agrees B6:B7"]
  expect cells_classed(report, "total") == "A4 B4 B5 B8"
}

test "a further line doesn't make totals of the other lines that have no label" {
  report = report_of("品名 | 数量\n鋼材 | 10t\n小計 | 10t\n | 0kg\n鉄板 | 4t\n | 9t")
  expect report.messages()
    == ["S!A6:B6: kept as a shipment, but it may be a total: it has figures and no label"]
}

test "a ditto mark on a further line repeats the total above it" {
  report = report_of("""
    品名 | 数量  | 運賃 | 単位
    鋼材 | 10t   | 60   | 円
    銅線 | 500kg | 60   | 円
    鉄板 | 4t    | 5    | ドル
    合計 | 14t   | 60   | 円
         | 500kg | "    | "
    """)
  expect totals(report) == ["B5 agrees B2 B4", "C5 agrees C2", "B6 agrees B3", "C6 agrees C3"]
}

test "a label that needs arithmetic may be repeated on a further line, or merged down over it" {
  top = "品名 | 数量 | 運賃\n鋼材 | 10t | 800\n銅線 | 500kg | 60\n関東計 | 10t | 860"
  report = report_of("{top}\n{each("関東計", "^")} | 501kg |")
  expect totals(report) == ["B4 agrees B2", "C4 agrees C2:C3", "B5 mismatch B3"]
  expect report.totals[2].label == "関東計"
}

test "a ditto mark repeats a total's label on a line with a new unit" {
  top = "港 | 品名 | 数量\n横浜 | 鋼材 | 10t\n横浜 | 銅線 | 500kg\n横浜 | 合計 | 10t"
  report = report_of("{top}\n{each("", "\"", "横浜")} | \" | 500kg")
  expect totals(report) == ["C4 agrees C2", "C5 agrees C3"] and report.totals[1].label == "合計"
  expect shipments(report_of("{top}\n神戸 | \" | 7kg"))[2] == "港=神戸, 品名=銅線, 数量=7"
}

test "a line that may be the rest of a total isn't exported without a doubt" {
  report = report_of("{goods}\n合計 | 10 | トン\n | 500 | kg | {each("-", "概算")}")
  expect report.messages()
    == ["S!A6:D6: kept as a shipment, but it may be a total: it has figures and no label"]

  by_item = "港 | 品名 | 数量\n横浜 | 鋼材 | 10\n神戸 | 銅線 | 25\n合計 | 鋼材 | 10\n | 銅線 | 25"
  expect report_of(by_item).rows.last()?.doubt is not none
}

test "a 小計 for each of three units covers the same shipments" with scenarios {
  result = run("--csv totals", [
    """
      品名 | 数量 | 単位
      鋼材 | 10   | トン
      銅線 | 500  | kg
      綿布 | 8    | 箱
      小計 | 10   | トン
      小計 | 500  | kg
      小計 | 8    | 箱
      鉄板 | 3    | t
      銅線 | 60   | kg
      銅管 | 7    | "
      綿布 | 21   | 箱
      小計 | 3    | トン
      小計 | 67   | kg
      小計 | 21   | 箱
      """,
  ])
  expect result.stdout.lines()[1..] == [
    "S,A1:C14,小計,label,数量,B5,10,10,トン,agrees,10,0,B2,B3:B4",
    "S,A1:C14,小計,label,数量,B6,500,500,kg,agrees,500,0,B3,B2 B4",
    "S,A1:C14,小計,label,数量,B7,8,8,箱,agrees,8,0,B4,B2:B3",
    "S,A1:C14,小計,label,数量,B12,3,3,トン,agrees,3,0,B8,B9:B11",
    "S,A1:C14,小計,label,数量,B13,67,67,kg,agrees,67,0,B9:B10,B8 B11",
    "S,A1:C14,小計,label,数量,B14,21,21,箱,agrees,21,0,B11,B8:B10",
  ]
  expect (result.exit_code, result.stderr) == (0, "")
}

test "a total's second line isn't a shipment, though its label is written only once"
    with scenarios {
  result = run("--csv shipments", [
    """
      品名 | 数量 | 単位
      鋼材 | 10   | トン
      銅線 | 500  | kg
      亜鉛 | 70   | kg
      合計 | 10   | トン
           | 570  | kg
      """,
  ])
  expect result.exit_code == 0
  expect result.stdout.lines() == [
    "sheet,table,title,shipment,row_headings,doubt,品名,数量,数量 unit,単位",
    "S,A1:C6,,A2:C2,,,鋼材,10,トン,トン",
    "S,A1:C6,,A3:C3,,,銅線,500,kg,kg",
    "S,A1:C6,,A4:C4,,,亜鉛,70,kg,kg",
  ]
}

test "a total's further line is checked, and isn't added into the next total" with scenarios {
  result = run("--csv totals", [
    """
      品名 | 数量 | 単位
      鋼材 | 10   | トン
      銅線 | 500  | kg
      亜鉛 | 70   | kg
      小計 | 10   | トン
           | 570  | kg
      鉄板 | 4    | トン
      銅線 | 30   | kg
      小計 | 4    | トン
           | 31   | kg
      合計 | 14   | トン
           | 600  | kg
      """,
  ])
  expect result.stdout.lines()[1..] == [
    "S,A1:C12,小計,label,数量,B5,10,10,トン,agrees,10,0,B2,B3:B4",
    "S,A1:C12,,label,数量,B6,570,570,kg,agrees,570,0,B3:B4,B2",
    "S,A1:C12,小計,label,数量,B9,4,4,トン,agrees,4,0,B7,B8",
    "S,A1:C12,,label,数量,B10,31,31,kg,mismatch,30,1,B8,B7",
    "S,A1:C12,合計,label,数量,B11,14,14,トン,agrees,14,0,B2 B7,B3:B4 B8",
    "S,A1:C12,,label,数量,B12,600,600,kg,agrees,600,0,B3:B4 B8,B2 B7",
  ]
  expect result.exit_code == 1
  expect result.stderr.lines() == [
    "plainrows: S!B10: the total is 31, but the sum of B8 is 30, a difference of 1 (left out: B7)",
  ]
}
