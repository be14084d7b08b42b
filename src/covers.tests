import ./summary { report_of, totals }

test "a total with a unit covers the group that's named beside it" {
  report = report_of("""
    港   | 品名 | 数量 | 単位
    横浜 | 鋼材 | 10   | トン
    神戸 | 鋼材 | 4    | トン
    神戸 | 銅線 | 500  | kg
    神戸 | 合計 | 4    | トン
    """)
  expect totals(report) == ["C5 agrees C3"] and report.totals[0].left_out == "C4"
}

test "a figure with no unit is added, whatever unit the line above it has" {
  report =
    report_of("品名 | 数量 | 単位\n銅線 | 500 | kg\n鋼材 | 4 |\n鉄板 | 10 | t\n合計 | 14 | t")
  expect totals(report) == ["B5 agrees B3:B4"]
}

test "a label may name a unit as its group, in any spelling" {
  report = report_of("""
    品名   | 数量 | 単位 | 金額
    鋼材   | 10   | t    | 800
    銅線   | 500  | kg   | 60
    鉄板   | 4    | トン | 300
    トン計 | 14   |      | 1100
    kg計   | 500  |      | 60
    """)
  expect totals(report) == ["B5 agrees B2 B4", "D5 agrees D2 D4", "B6 agrees B3", "D6 agrees D3"]
}

test "tons and kilograms that add up by chance don't widen a 計" {
  report = report_of("品名 | 重量(t)\n銅線 | 500kg\n計 | 500kg\n鋼材 | 10\n計 | 510")
  expect totals(report) == ["B3 agrees B2", "B5 mismatch B4"] and report.totals[1].left_out == ""
}

test "a line with no label is recognized by its figures, and then checked in its unit" {
  expect totals(report_of("品名 | 重量(kg)\n鋼材 | 2t\n銅線 | 500\n | 502")) == ["B4 mismatch B3"]
}

test "a 小計 with a line for each unit covers only its own group" {
  report = report_of("""
    品名 | 数量
    銅線 | 500kg
    小計 | 500kg
    鋼材 | 3t
    銅線 | 60kg
    小計 | 3t
    小計 | 60kg
    """)
  expect totals(report) == ["B3 agrees B2", "B6 agrees B4", "B7 agrees B5"]
}
