import ./summary { cells_classed, report_of, shipments }

fn row_headings(picture: Str) -> List<Text> {
  report_of(picture).rows.filter(row => row.heading == "数量").map(row => row.row_headings)
}

test "a ditto repeats the value above, and names the cell that has it" {
  report = report_of("""
    港   | 品名 | 数量
    横浜 | 鋼材 | １０
    "    | 銅線 | "
    同上 | "    | 5
    """)
  expect shipments(report)
    == ["港=横浜, 品名=鋼材, 数量=10", "港=横浜, 品名=銅線, 数量=10", "港=横浜, 品名=銅線, 数量=5"]
  expect report.rows.last_items(3).map(row => "{row.cell}<{row.source}")
    == ["A4<A2", "B4<B3", "C4<C4"]
}

test "a blank isn't a ditto, and a ditto doesn't reach over one" {
  report = report_of("""
    港   | 品名 | 数量
    横浜 | "    | 10
         | 銅線 |
    "    | 鋼材 | "
    "    | 鉄板 | 5
    """)
  expect shipments(report) == ["港=横浜, 数量=10", "品名=銅線", "品名=鋼材", "品名=鉄板, 数量=5"]
  expect cells_classed(report, "unplaced") == "B2 A4 C4 A5"
  expect report.messages()[0].ends_with("it's a ditto mark with no value above it")
}

test "a section's heading governs the lines under it" {
  expect row_headings("""
    品名     | 数量
    東日本   | <
    【横浜】 |
    鋼材     | 1
    【川崎】 |
    銅線     | 2
    西日本   | <
    【神戸】 |
    鉄板     | 3
    """)
    == ["東日本 / 【横浜】 / 鋼材", "東日本 / 【川崎】 / 銅線", "西日本 / 【神戸】 / 鉄板"]
}

test "a plain word alone is a section under dates, and a shipment under names" {
  expect row_headings("日付 | 数量\n横浜 |\n4/1 | 1") == ["横浜 / 4/1"]
  expect shipments(report_of("品名 | 数量\n鋼材 |\n銅線 | 1")) == ["品名=鋼材", "品名=銅線, 数量=1"]
}

test "notes among the lines are kept apart, and a ditto looks past them" {
  report = report_of(
    """
      品名       | 数量 | 備考
      鋼材       | 1    |
      ※分納      |      |
                 |      | 来週着
      "          | 2    |
      天候で遅延 | <    | <
      """,
    ruled: ["A1:C6"],
  )
  expect shipments(report) == ["品名=鋼材, 数量=1", "品名=鋼材, 数量=2"]
  expect cells_classed(report, "note") == "A3 C4 A6:C6"
}

test "a form's unused lines, its box for remarks and its fields aren't shipments or a title" {
  report = report_of(
    """
      出荷明細      |          |
      山田商事 御中 |          | No.
      No            | 品名     | 数量
      1             | 鋼材     | 10
      2             |          |
      備考          | 納期厳守 | <
      """,
    ruled: ["A3:C6"],
  )
  expect shipments(report) == ["No=1, 品名=鋼材, 数量=10"]
  expect report.rows[0].title == "出荷明細"
  expect cells_classed(report, "note") == "A1 A2 C2 A5 A6 B6:C6"
}

test "a shipment whose amounts are in words isn't taken for headings" {
  expect shipments(report_of("品名 | 数量 | 金額\n見本 | 少量 | 無償\n銅線 | 20 | 5"))
    == ["品名=見本, 数量=少量, 金額=無償", "品名=銅線, 数量=20, 金額=5"]
  gap = each("", "\n")
  picture = "品名 | 数量 | 金額\n鋼材 | 10 | 800\n{gap}保険料 | 一式 | 実費\n銅線 | 20 | 5"
  expect summary.adjustments(report_of(picture)) == ["charge 保険料: 数量=一式, 金額=実費"]
  expect shipments(report_of(picture.replace("保険料", "検査料")))[1..]
    == ["品名=検査料, 数量=一式, 金額=実費", "品名=銅線, 数量=20, 金額=5"]
}

test "a shipment with no figures after an empty row isn't a note" {
  expect shipments(report_of("品名 | 仕向地 | 数量\n鋼材 | 釜山 | 10\n\n銅線 | 上海 | 未定"))
    == ["品名=鋼材, 仕向地=釜山, 数量=10", "品名=銅線, 仕向地=上海, 数量=未定"]
}

test "the first section's name isn't a heading of the columns" {
  expect row_headings("品名 | 数量\n輸出商品 | <\n鋼材 | 10\n国内商品 | <\n銅線 | 5")
    == ["輸出商品 / 鋼材", "国内商品 / 銅線"]
}

test "a ditto that's spaced out or in brackets is still a ditto" {
  expect shipments(report_of("品名 | 数量\n鋼材 | 10\n同\u{3000}上 | （同上）"))[1]
    == "品名=鋼材, 数量=10"
}

test "a section with a unit beside its name is a section, and doesn't take the unit above" {
  report = report_of("品名 | 重量\n【横浜】 | 単位:t\n鋼材 | 10\n【神戸】 | 単位:kg\n銅線 | 500")
  expect shipments(report) == ["品名=鋼材, 重量=10", "品名=銅線, 重量=500"]
  expect report.rows[3].row_headings == "【神戸】 / 銅線" and report.rows[3].unit == "kg"
}

test "a section's unit may be in brackets, and its name may be plain" {
  top = "日付 | 重量\n【横浜】 | 単位:t\n4/1 | 10"
  report =
    report_of("{top}\n{each("【神戸】 | (kg)", "【神戸】\n | (kg)", "神戸 | 単位:kg")}\n4/2 | 500")
  expect shipments(report) == ["日付=4/1, 重量=10", "日付=4/2, 重量=500"]
  expect report.rows[3].unit == "kg"
}

test "marks don't change how sections with the same mark, or with one of no level, are read" {
  (names, expected): ([Str], Str) = each(
    (["【東】\n【関東】", "【東北】"], "【東】 / 【東北】"),
    (["【東】\n【関東】\n■横浜", "【東北】"], "【東】 / 【東北】"),
    (["【東】", "■横浜"], "■横浜"),
    (["【東】\n■横浜", "◆川崎"], "【東】 / ◆川崎"),
  )
  expect row_headings("品名 | 数量{names.map(name => "\n{name}\n鋼材 | 7").join("")}")[1]
    == "{expected} / 鋼材"
}

test "an empty inner section doesn't take in the next outer one" {
  expect row_headings("品名 | 数量\n【東】\n鋼材 | 7\n■横浜\n【西】\n■神戸\n銅線 | 5")
    == ["【東】 / 鋼材", "【西】 / ■神戸 / 銅線"]
}

// The double strokes that a clerk's keyboard offers.
const ditto_marks: [Str] = ["\u{301e}", "\u{309b}", "\u{201c}", "\u{201d}", "\u{2033}", "\u{ff02}"]

test "every ditto mark repeats the same cells, but only if it's alone" {
  mark = each(ditto_marks)
  picture = "品名 | 数量 | 単位\nX | 10 | kg\n鋼材 | X | X\nX | | X\n銅線 | X | t\n合計 | 20 | kg"
  (own, usual) = (
    report_of(picture.replace("X", each(mark, " {mark}\u{3000}", "({mark})"))),
    report_of(picture.replace("X", "同上")),
  )
  expect own.rows == usual.rows and own.totals == usual.totals
  expect own.unplaced.map(each => each.cell) == usual.unplaced.map(each => each.cell)

  worded = report_of("品名 | 数量\n鋼材 | 10\n{each("{mark}B", "カ{mark}", "{mark}特{mark}")} | 5")
  expect worded.rows.all(row => row.source == row.cell)
}
