import server/scenarios
import ./command { run }
import ./summary { report_of, shipments, values_in }

test "a section keeps its own name and unit, though only some have inner ones" with scenarios {
  result = run("--csv shipments", [
    """
      単位:トン
      品名 | 数量
      【国内】(単位:kg)
      ■東京
      鋼材 | 800
      【輸出】
      銅線 | 60
      """,
    """
      単位:円
      品名 | 金額
      【国内】
      鋼材 | 800
      【輸出】(単位:千ドル)
      ■米国
      銅線 | 60
      合計 | 860
      """,
  ])
  expect result.exit_code == 1
  expect result.stdout.lines() == [
    "sheet,table,title,shipment,row_headings,doubt,品名,数量,数量 unit,金額,金額 unit",
    "S,A2:B7,,A5:B5,【国内】(単位:kg) / ■東京,,鋼材,800,kg,,",
    "S,A2:B7,,A7:B7,【輸出】,,銅線,60,トン,,",
    "T,A2:B8,,A4:B4,【国内】,,鋼材,,,800,円",
    "T,A2:B8,,A7:B7,【輸出】(単位:千ドル) / ■米国,,銅線,,,60,千ドル",
  ]
  expect result.stderr.contains(
    "T!B8: the total is 860, but the sum of B4 is 800, a difference of 60 (left out: B7)"
  )
}

test "sections govern their own shipments, whatever they're called and however they're spaced" {
  name = each("便", "商品", "運賃", "数量")
  (inner, path) = each(("", ""), ("\n【横浜】", " / 【横浜】"))
  gap = each("", "\n")
  report = report_of("""
    品名 | 数量
    輸出{name} | <{inner}
    鋼材 | 10{gap}
    国内{name} | <{inner}
    銅線 | 5
    """)
  expect values_in(report).filter(value => value.contains(" 数量="))
    == [" [輸出{name}{path} / 鋼材] 数量=10", " [国内{name}{path} / 銅線] 数量=5"]
}

fn row_headings(picture: Str) -> List<Text> {
  report_of(picture).rows.filter(row => row.heading == "数量").map(row => row.row_headings)
}

test "a section's heading governs the lines under it" {
  expect row_headings("""
    品名     | 数量
    東日本   | <
    【横浜】 |
    鋼材     | 1
    【川崎】 |
    銅線     | 2
    西日本   | <
    【神戸】 |
    鉄板     | 3
    """)
    == ["東日本 / 【横浜】 / 鋼材", "東日本 / 【川崎】 / 銅線", "西日本 / 【神戸】 / 鉄板"]
}

test "a plain word alone is a section under dates, and a shipment under names" {
  expect row_headings("日付 | 数量\n横浜 |\n4/1 | 1") == ["横浜 / 4/1"]
  expect shipments(report_of("品名 | 数量\n鋼材 |\n銅線 | 1")) == ["品名=鋼材", "品名=銅線, 数量=1"]
}

test "the first section's name isn't a heading of the columns" {
  expect row_headings("品名 | 数量\n輸出商品 | <\n鋼材 | 10\n国内商品 | <\n銅線 | 5")
    == ["輸出商品 / 鋼材", "国内商品 / 銅線"]
}

test "marks don't change how sections with the same mark, or with one of no level, are read" {
  (names, expected): ([Str], Str) = each(
    (["【東】\n【関東】", "【東北】"], "【東】 / 【東北】"),
    (["【東】\n【関東】\n■横浜", "【東北】"], "【東】 / 【東北】"),
    (["【東】", "■横浜"], "■横浜"),
    (["【東】\n■横浜", "◆川崎"], "【東】 / ◆川崎"),
  )
  expect row_headings("品名 | 数量{names.map(name => "\n{name}\n鋼材 | 7").join("")}")[1]
    == "{expected} / 鋼材"
}

test "an empty inner section doesn't take in the next outer one" {
  expect row_headings("品名 | 数量\n【東】\n鋼材 | 7\n■横浜\n【西】\n■神戸\n銅線 | 5")
    == ["【東】 / 鋼材", "【西】 / ■神戸 / 銅線"]
}
