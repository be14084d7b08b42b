import ./summary { cells_classed, report_of, shipments }

test "notes among the lines are kept apart, and a ditto looks past them" {
  report = report_of(
    """
      品名       | 数量 | 備考
      鋼材       | 1    |
      ※分納      |      |
                 |      | 来週着
      "          | 2    |
      天候で遅延 | <    | <
      """,
    ruled: ["A1:C6"],
  )
  expect shipments(report) == ["品名=鋼材, 数量=1", "品名=鋼材, 数量=2"]
  expect cells_classed(report, "note") == "A3 C4 A6:C6"
}

test "a form's unused lines, its box for remarks and its fields aren't shipments or a title" {
  report = report_of(
    """
      出荷明細      |          |
      山田商事 御中 |          | No.
      No            | 品名     | 数量
      1             | 鋼材     | 10
      2             |          |
      備考          | 納期厳守 | <
      """,
    ruled: ["A3:C6"],
  )
  expect shipments(report) == ["No=1, 品名=鋼材, 数量=10"]
  expect report.rows[0].title == "出荷明細"
  expect cells_classed(report, "note") == "A1 A2 C2 A5 A6 B6:C6"
}
