import ./drawing { area }
import ./summary { cells_classed, report_of, shipments }

test "a value comes with its headings and its address" {
  report = report_of("""
    港   | 品名 | ４月       | <
    ^    | ^    | 数量       | 金額
    横浜 | 鋼材 | １，２００ | 500
    """)
  expect report.rows[2] == Row {
    sheet: "S",
    table: area("A1:D3"),
    title: none,
    shipment: area("A3:D3"),
    row_headings: "横浜 / 鋼材",
    heading: "4月 / 数量",
    heading_cells: "C1:D1 C2",
    cell: area("C3"),
    source: area("C3"),
    text: "1,200",
    number: "1200",
    unit: none,
    unit_cell: none,
    doubt: none,
  }

  expect report.cells.has(Classified {
    sheet: "S",
    cell: area("C3"),
    class: "data",
    text: "１，２００",
  })
}

test "a blank has no row, and a dash or a code has no number" {
  report = report_of("伝票No | 品名 | 数量\n1001 | 鋼材 | 0\n1002 | | －\n1003 | 銅線 |")
  expect shipments(report)
    == ["伝票No=1001, 品名=鋼材, 数量=0", "伝票No=1002, 数量=-", "伝票No=1003, 品名=銅線"]
  expect report.rows.filter_map(row => row.number) == ["0"]
}

test "labels under an empty corner are row headings" {
  report = report_of(" | 4月 | 5月\n横浜 | 1 | 5")
  expect report.rows.map(row => "{row.row_headings} {row.heading} {row.text}")
    == ["横浜 4月 1", "横浜 5月 5"]
  expect cells_classed(report, "heading") == "B1 C1 A2"
}

test "cells that can't be placed are listed with the reason" {
  report = report_of("""
    品名 | 数量 | 金額 |   | | 77
    鋼材 | 1    | 500  | 9
    銅線 | 8    | <
    鉄板 | 2    | 100


    亜鉛 | 3
    鉛   | 4
    """)
  expect report.messages().first_items(4) == [
    "S!F1: couldn't place 77: it isn't in any table",
    "S!D2: couldn't place 9: its column has no heading",
    "S!B3:C3: couldn't place 8: it's merged across columns that have different headings",
    "S!A7: couldn't place 亜鉛: it's in a block that has no headings, or nothing under them",
  ]
  expect cells_classed(report, "unplaced") == "F1 D2 B3:C3 A7 B7 A8 B8"
}

test "titles, footnotes and approval boxes are notes" {
  report = report_of(
    """
      出荷表 |      | | 承認 | 担当
             |      | | 山田 | 佐藤
      品名   | 数量
      鋼材   | 1
      ※速報値
      """,
    ruled: ["D1:E2", "A3:B4"],
  )
  expect shipments(report) == ["品名=鋼材, 数量=1"]
  expect cells_classed(report, "note") == "A1 D1 E1 D2 E2 A5"
}

test "a month or a day in a column of its own is a code, and isn't added up" {
  report = report_of("月 | 日 | 品名 | 数量\n4 | 9 | 鋼材 | 10\n4 | 20 | 銅線 | 5\n | | 合計 | 15")
  expect report.rows.filter_map(row => row.number) == ["10", "5"] and report.totals.size == 1
}
