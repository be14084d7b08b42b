import ./summary { report_of, totals }

test "a total with a unit covers the group that's named beside it" {
  report = report_of("""
    港   | 品名 | 数量 | 単位
    横浜 | 鋼材 | 10   | トン
    神戸 | 鋼材 | 4    | トン
    神戸 | 銅線 | 500  | kg
    神戸 | 合計 | 4    | トン
    """)
  expect totals(report) == ["C5 agrees C3"] and report.totals[0].left_out == "C4"
}

test "a figure with no unit is added, whatever unit the line above it has" {
  report =
    report_of("品名 | 数量 | 単位\n銅線 | 500 | kg\n鋼材 | 4 |\n鉄板 | 10 | t\n合計 | 14 | t")
  expect totals(report) == ["B5 agrees B3:B4"]
}

test "a label may name a unit as its group, in any spelling" {
  report = report_of("""
    品名   | 数量 | 単位 | 金額
    鋼材   | 10   | t    | 800
    銅線   | 500  | kg   | 60
    鉄板   | 4    | トン | 300
    トン計 | 14   |      | 1100
    kg計   | 500  |      | 60
    """)
  expect totals(report) == ["B5 agrees B2 B4", "D5 agrees D2 D4", "B6 agrees B3", "D6 agrees D3"]
}

test "tons and kilograms that add up by chance don't widen a 計" {
  report = report_of("品名 | 重量(t)\n銅線 | 500kg\n計 | 500kg\n鋼材 | 10\n計 | 510")
  expect totals(report) == ["B3 agrees B2", "B5 mismatch B4"] and report.totals[1].left_out == ""
}

test "a line with no label is recognized by its figures, and then checked in its unit" {
  expect totals(report_of("品名 | 重量(kg)\n鋼材 | 2t\n銅線 | 500\n | 502")) == ["B4 mismatch B3"]
}

test "a 小計 with a line for each unit covers only its own group" {
  report = report_of("""
    品名 | 数量
    銅線 | 500kg
    小計 | 500kg
    鋼材 | 3t
    銅線 | 60kg
    小計 | 3t
    小計 | 60kg
    """)
  expect totals(report) == ["B3 agrees B2", "B6 agrees B4", "B7 agrees B5"]
}

test "the lines of a 計 find their level together, and a unit that comes again starts another" {
  report = report_of("""
    品名 | 数量 | 単位
    銅線 | 500  | kg
    計   | 500  | kg
    銅線 | 60   | kg
    鋼材 | 3    | トン
    計   | 60   | kg
    計   | 3    | トン
    計   | 3    | t
    計   | 0    | 箱
    計   | 560  | kg
    """)
  expect report.totals[1..].map(total => "{total.status} {total.added}, not {total.left_out}") == [
    "agrees B4, not B5",
    "agrees B5, not B4",
    "agrees B5, not B2 B4",
    "nothing_to_add , not B2 B4:B5",
    "agrees B2 B4, not B5",
  ]
}

test "a 小計 of 0 in one unit is checked, and a dash doesn't part the lines around it" {
  report = report_of("""
    品名 | 数量 | 単位
    綿布 | 2    | 箱
    小計 | 2    | 箱
    鋼材 | 10   | トン
    銅線 | 500  | kg
    綿布 | 8    | 箱
    小計 | 10   | トン
    小計 | 0    | kg
    小計 | -    | 本
    小計 | 8    | 箱
    """)
  expect totals(report)[1..]
    == ["B7 agrees B4", "B8 mismatch B5", "B9 nothing_to_add", "B10 agrees B6"]
}

test "lines in different units keep to the groups that they name" {
  report = report_of("""
    港   | 品名 | 数量
    横浜 | 鋼材 | 10t
    横浜 | 銅線 | 500kg
    神戸 | 鋼材 | 3t
    神戸 | 綿布 | 8箱
    横浜 | 合計 | 10t
         | 合計 | 500kg
    神戸 | 合計 | 8箱
    """)
  expect report.totals.map(total => (total.added, total.left_out))
    == [("C2", "C3"), ("C3", "C2"), ("C5", "C4")]
}

test "lines have different units if their columns do, but not if one only has more columns" {
  top = "品名 | 陸(t) | 海(kg)\n鋼材 | 1 | 20\n小計 | 1 | 20\n銅線 | 5 | 70"
  expect totals(report_of("{top}\n小計 | 5 |\n小計 | | 70"))[2..]
    == ["B5 agrees B4", "C6 agrees C4"]
  expect totals(report_of("{top}\n計 | 5 |\n計 | 6 | 90"))[2..]
    == ["B5 agrees B4", "B6 agrees B2 B4", "C6 agrees C2 C4"]
}
