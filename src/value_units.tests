import ./summary { report_of, units_in }

test "a unit in the corner applies to the amounts that it suits" {
  expect units_in(" | | （単位：千円）\n品名 | 4月 | 5月\n鋼材 | 1 | 5") == ["千円@C1", "千円@C1"]
  expect units_in("単位:トン | 4月 | 5月\n鋼材 | 1 | 5") == ["トン@A1", "トン@A1"]
  expect units_in("出荷表(単位 千円)\n品名 | 数量 | 単価 | 金額\n鋼材 | 1 | 5 | 9")
    == ["none", "none", "千円@A1"]
}

test "several units are shared out by kind or by name, and never guessed" {
  table = "\n品名 | 重量 | 金額 | 4月\n鋼材 | 1 | 5 | 9"
  expect units_in("単位:トン、千円{table}") == ["トン@A1", "千円@A1", "none"]
  expect units_in("単位:重量=kg 金額は円{table}") == ["kg@A1", "円@A1", "none"]
}

test "a cell's own unit comes first, then its line's, then its heading's" {
  expect units_in("""
    単位:トン
    品名 | 数量 | 単位 | 重量(kg)
    鋼材 | 1箱  | 本   | 5g
    銅線 | 2    | 巻   | 7
    鉄板 | 4    | "    |
    亜鉛 | 8    |      |
    """)
    == ["箱@B3", "g@D3", "巻@C4", "kg@D2", "巻@C4", "none"]
}

test "tables side by side keep their own titles and units" {
  report = report_of("""
    出荷表 | <       | < | <    | <
    横浜   | 単位:kg |   | 神戸 | 単位:箱
    品名   | 数量    |   | 品名 | 数量
    鋼材   | 10      |   | 銅線 | 5
    ※速報
    """)
  expect report.rows.filter_map(row => "{try row.title} {try row.number}{try row.unit}")
    == ["横浜 10kg", "神戸 5箱"]
  expect report.notes.map(note => "{note.cell}>{note.tables}")
    == ["A1:E1>A3:B4 D3:E4", "A2>A3:B4", "B2>A3:B4", "D2>D3:E4", "E2>D3:E4", "A5>A3:B4"]
}

test "a unit between two tables goes with the nearer" {
  expect units_in("品名 | 数量\n鋼材 | 1\n\n | 単位:kg\n品名 | 数量\n銅線 | 5") == ["none", "kg@B4"]
}

test "a total's label in the 単位 column isn't its unit" {
  report = report_of("品名 | 単位 | 数量\n鋼材 | kg | 10\n銅線 | kg | 5\n | 合計 | 15")
  expect report.totals.map(total => (total.unit, total.status)) == [(none, :agrees)]
}

test "a count takes a noted unit of count or an unknown one, and no amount takes a ratio" {
  table = "\n品名 | 個数 | 4月\n鋼材 | 1 | 5"
  unit = each("箱", "束")
  expect units_in("単位:{unit}{table}") == ["{unit}@A1", "{unit}@A1"]
  expect units_in("単位:kg{table}") == ["none", "kg@A1"]
  expect units_in("単位:%{table}") == ["none", "none"]
}

test "a note's other words aren't units" {
  table = "\n品名 | 数量 | 金額\n鋼材 | 3 | 7"
  expect units_in("(単位:円、税込){table}") == ["none", "円@A1"]
  expect units_in("(単位:トン 4月1日現在){table}") == ["トン@A1", "none"]
  expect units_in("※100kg単位 で出荷{table}") == ["none", "none"]
  expect units_in("単位:¥{table}") == ["none", "¥@A1"]
}

test "a unit in the corner needs no 単位 in its own cell" {
  table = "\n品名 | 4月 | 5月\n鋼材 | 3 | 7"
  expect units_in(" | | (千円){table}") == ["千円@C1", "千円@C1"]
  expect units_in(" | 単位 | トン{table}") == ["トン@C1", "トン@C1"]
  expect units_in("(千円) | 4月 | 5月\n鋼材 | 3 | 7") == ["千円@A1", "千円@A1"]
}
