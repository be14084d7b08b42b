import server/scenarios
import ./command { run }
import ./summary { cells_classed, report_of, shipments }

test "three more marks that look like a ditto mark are read as one" with scenarios {
  result = run("--csv totals", [
    """
      品名 | 数量
      鋼材 | 10
      銅線 | \u{301e}
      鉄板 | \u{309b}
      綿布 | \u{201c}
      合計 | 40
      """,
  ])
  expect result.exit_code == 0
  expect result.stdout.lines()[1..] == ["S,A1:B6,合計,label,数量,B6,40,40,,agrees,40,0,B2:B5,"]
}

test "a ditto repeats the value above, and names the cell that has it" {
  report = report_of("""
    港   | 品名 | 数量
    横浜 | 鋼材 | １０
    "    | 銅線 | "
    同上 | "    | 5
    """)
  expect shipments(report)
    == ["港=横浜, 品名=鋼材, 数量=10", "港=横浜, 品名=銅線, 数量=10", "港=横浜, 品名=銅線, 数量=5"]
  expect report.rows.last_items(3).map(row => "{row.cell}<{row.source}")
    == ["A4<A2", "B4<B3", "C4<C4"]
}

test "a blank isn't a ditto, and a ditto doesn't reach over one" {
  report = report_of("""
    港   | 品名 | 数量
    横浜 | "    | 10
         | 銅線 |
    "    | 鋼材 | "
    "    | 鉄板 | 5
    """)
  expect shipments(report) == ["港=横浜, 数量=10", "品名=銅線", "品名=鋼材", "品名=鉄板, 数量=5"]
  expect cells_classed(report, "unplaced") == "B2 A4 C4 A5"
  expect report.messages()[0].ends_with("it's a ditto mark with no value above it")
}

test "a ditto that's spaced out or in brackets is still a ditto" {
  expect shipments(report_of("品名 | 数量\n鋼材 | 10\n同\u{3000}上 | （同上）"))[1]
    == "品名=鋼材, 数量=10"
}

// The double strokes that a clerk's keyboard offers.
const ditto_marks: [Str] = ["\u{301e}", "\u{309b}", "\u{201c}", "\u{201d}", "\u{2033}", "\u{ff02}"]

test "every ditto mark repeats the same cells, but only if it's alone" {
  mark = each(ditto_marks)
  picture = "品名 | 数量 | 単位\nX | 10 | kg\n鋼材 | X | X\nX | | X\n銅線 | X | t\n合計 | 20 | kg"
  (own, usual) = (
    report_of(picture.replace("X", each(mark, " {mark}\u{3000}", "({mark})"))),
    report_of(picture.replace("X", "同上")),
  )
  expect own.rows == usual.rows and own.totals == usual.totals
  expect own.unplaced.map(each => each.cell) == usual.unplaced.map(each => each.cell)

  worded = report_of("品名 | 数量\n鋼材 | 10\n{each("{mark}B", "カ{mark}", "{mark}特{mark}")} | 5")
  expect worded.rows.all(row => row.source == row.cell)
}
