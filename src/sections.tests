import server/scenarios
import ./command { run }
import ./summary { report_of, values_in }

test "a section keeps its own name and unit, though only some have inner ones" with scenarios {
  result = run("--csv shipments", [
    """
      単位:トン
      品名 | 数量
      【国内】(単位:kg)
      ■東京
      鋼材 | 800
      【輸出】
      銅線 | 60
      """,
    """
      単位:円
      品名 | 金額
      【国内】
      鋼材 | 800
      【輸出】(単位:千ドル)
      ■米国
      銅線 | 60
      合計 | 860
      """,
  ])
  expect result.exit_code == 1
  expect result.stdout.lines() == [
    "sheet,table,title,shipment,row_headings,doubt,品名,数量,数量 unit,金額,金額 unit",
    "S,A2:B7,,A5:B5,【国内】(単位:kg) / ■東京,,鋼材,800,kg,,",
    "S,A2:B7,,A7:B7,【輸出】,,銅線,60,トン,,",
    "T,A2:B8,,A4:B4,【国内】,,鋼材,,,800,円",
    "T,A2:B8,,A7:B7,【輸出】(単位:千ドル) / ■米国,,銅線,,,60,千ドル",
  ]
  expect result.stderr.contains(
    "T!B8: the total is 860, but the sum of B4 is 800, a difference of 60 (left out: B7)"
  )
}

test "sections govern their own shipments, whatever they're called and however they're spaced" {
  name = each("便", "商品", "運賃", "数量")
  (inner, path) = each(("", ""), ("\n【横浜】", " / 【横浜】"))
  gap = each("", "\n")
  report = report_of("""
    品名 | 数量
    輸出{name} | <{inner}
    鋼材 | 10{gap}
    国内{name} | <{inner}
    銅線 | 5
    """)
  expect values_in(report).filter(value => value.contains(" 数量="))
    == [" [輸出{name}{path} / 鋼材] 数量=10", " [国内{name}{path} / 銅線] 数量=5"]
}
