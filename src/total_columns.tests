import random
import server/scenarios
import ./command { run }
import ./summary { cells_classed, report_of, shipments, totals }

test "a column of totals is checked across, and isn't exported" {
  report = report_of("""
    品名 | 4月 | 5月 | 計
    鋼材 | 1   | 5   | 6
    銅線 | 20  |     | 21
    合計 | 21  | 5   | 27
    """)
  expect shipments(report) == ["品名=鋼材, 4月=1, 5月=5", "品名=銅線, 4月=20"]
  expect totals(report)
    == ["D2 agrees B2:C2", "D3 mismatch B3", "B4 agrees B2:B3", "C4 agrees C2", "D4 agrees D2:D3"]
  expect cells_classed(report, "total") == "D2 D3 A4 B4 C4 D4"
}

test "each measure under a total adds up its own kind" {
  report = report_of("""
    品名 | 4月  | <    | 5月  | <    | 合計 | <    | <
    ^    | 数量 | 金額 | 数量 | 金額 | 数量 | 金額 | 単価
    鋼材 | 1    | 100  | 3    | 300  | 4    | 400  | 100
    """)
  expect totals(report) == ["F3 agrees B3 D3", "G3 agrees C3 E3", "H3 not_a_sum"]
}

test "totals nest, under a heading or along a row" {
  nested = report_of("""
    品名 | 国内 | <    | <      | 海外 | <  | 合計
    ^    | 東京 | 大阪 | 国内計 | 上海 | 計 | ^
    鋼材 | 1    | 5    | 6      | 20   | 20 | 26
    """)
  expect totals(nested) == ["D3 agrees B3:C3", "F3 agrees E3", "G3 agrees B3:C3 E3"]

  flat = report_of(
    "品名 | 4月 | 5月 | 小計 | 6月 | 7月 | 小計 | 計\n鋼材 | 1 | 5 | 6 | 20 | 30 | 50 | 56"
  )
  expect totals(flat) == ["D2 agrees B2:C2", "G2 agrees E2:F2", "H2 agrees B2:C2 E2:F2"]
}

test "a total may come before its columns" {
  expect totals(report_of("品名 | 合計 | 陸 | 海\n鋼材 | 7 | 1 | 5")) == ["B2 mismatch C2:D2"]
}

test "a 合計 that's a quantity times a price is data, and one with tax adds only money" {
  expect shipments(report_of("品名 | 数量 | 単価 | 合計\n鋼材 | 2 | 50 | 100"))
    == ["品名=鋼材, 数量=2, 単価=50, 合計=100"]
  expect report_of("品名 | 数量 | 単価 | 合計 | 運賃 | 保険料\n鋼材 | 2 | 50 | 100 | 7 | 1").totals
    == []
  expect totals(report_of("品名 | 数量 | 金額 | 消費税 | 合計\n鋼材 | 2 | 100 | 10 | 110"))
    == ["E2 agrees C2:D2"]
}

test "columns under a heading such as 仕向地 still hold amounts" {
  report = report_of("品名 | 仕向地 | < | 計\n^ | 釜山 | 上海 | ^\n鋼材 | 1 | 5 | 6")
  expect totals(report) == ["D3 agrees B3:C3"]
}

test "a column whose figures add up is a total whatever units its headings state" {
  report = report_of("品名 | 国内(トン) | 輸出(kg) | 関東計(トン)\n鋼材 | 10 | 500 | 510")
  expect totals(report) == ["D2 mismatch B2"]
}

test "a 計 covers the columns that add up in its unit" {
  body = "\n鋼材 | 1 | 5 | 6 | 20 | 30"
  headings = "品名 | 4月(t) | 5月(t) | 小計(t) | 6月(トン) | 7月(kg) | 計(t)"
  expect totals(report_of("{headings}{body} | 26"))[1] == "G2 agrees B2:C2 E2"
  expect totals(report_of("{headings}{body} | 56"))[1] == "G2 mismatch E2"
}

test "a measure under a total is the same one whatever unit its heading states" {
  report = report_of("""
    品名 | 4月     | <    | 5月        | <    | 6月        | 7月      | 合計       | <
    ^    | 重量(t) | 金額 | 重量(トン) | 金額 | 重量(トン) | 重量(kg) | 重量(トン) | 金額
    鋼材 | 1       | 100  | 3          | 300  | 8          | 500      | 12         | 400
    """)
  expect totals(report) == ["H3 agrees B3 D3 F3", "I3 agrees C3 E3"]
  expect report.totals[0].left_out == "G3"
}

test "measures that only their units tell apart keep to their own totals" {
  report = report_of("""
    品名 | 4月  | <         | 5月  | <         | 合計 | <
    ^    | 金額 | 金額(USD) | 金額 | 金額(USD) | 金額 | 金額(USD)
    鋼材 | 150  | 1         | 450  | 3         | 600  | 4
    """)
  expect totals(report) == ["F3 agrees B3 D3", "G3 agrees C3 E3"]
}

test "a total that comes first doesn't add a later column that proves to be a total" {
  report = report_of("品名 | 合計 | 東京 | 横浜 | 関東計\n鋼材 | 6 | 1 | 5 | 6")
  expect totals(report) == ["B2 agrees C2:D2", "E2 agrees C2:D2"]
}

test "a column of totals is checked though one of its columns is blank, or mostly words" {
  expect totals(report_of("品名 | 4月 | 5月 | 計\n鋼材 | 5 | | 6\n銅線 | 2 | | 7"))
    == ["D2 mismatch B2", "D3 mismatch B3"]

  report = report_of("""
    品名 | 4月 | 5月  | 6月 | 計
    鋼材 | 5   | 休止 | 1   | 6
    銅線 | 5   | 休止 | 2   | 7
    鉄板 | 5   | 3    | 2   | 7
    """)
  expect totals(report) == ["E2 agrees B2 D2", "E3 agrees B3 D3", "E4 mismatch B4:D4"]
}

test "an average before a column of totals isn't a unit price" {
  expect totals(report_of("品名 | 4月 | 5月 | 平均 | 合計\n鋼材 | 5 | 7 | 6 | 13"))
    == ["E2 mismatch B2:C2"]
}

test "a blank column is only one of a total's if it's like the one before it" {
  expect totals(report_of("品名 | 東京 | 大阪 | 合計\n鋼材 | 10 | | 500")) == ["D2 mismatch B2"]
  expect totals(report_of("品名 | 金額 | 消費税 | 合計\n鋼材 | 10 | | 500")) == ["D2 mismatch B2"]
  expect totals(report_of("品名 | 数量 | 確認 | 合計\n鋼材 | 10 | | 500")) == []
}

// What stands under one month. Each column has an upper and a lower heading, and X is the month.
table Month    | upper: Str    | lower: Str         | cells: Str {
  plain        | "X"           | "^"                | "A"
  lettered     | "X"           | "(A)"              | "A"
  with_rate    | "X | 達成率"  | "^ | ^"            | "A | 90%"
  with_percent | "X | 進捗"    | "^ | ^"            | "A | 90%"
  bare_percent | "X | 進捗(%)" | "^ | ^"            | "A | 90"
  divided      | "X | < | <"   | "国内 | 輸出 | 計" | "A | B | S"
}

table Grand   | upper: Str | lower: Str      | cells: Str {
  plain       | "合計"     | "^"             | "T"
  over_label  | "合計"     | "計"            | "T"
  over_money  | "合計"     | "金額"          | "T"
  over_count  | "総計"     | "数量"          | "T"
  over_sum    | "合計"     | "(A+B)"         | "T"
  with_change | "合計 | <" | "金額 | 前年比" | "T | 60%"
}

test "however a 合計 is headed, each amount comes out once, and an error in it is told exactly" (
  months: [Month; 3],
  grand: Grand,
  errors: [i8; 3],
  seed: u64,
) {
  var rng = random.new(seed)
  upper = List.filled_by(3, at => months[at].upper.replace("X", "{at + 4}月")) + [Text(grand.upper)]
  lower = months.map(month => month.lower) + [grand.lower]
  var lines: List<Text> = ["{upper.join(" | ")}", "{lower.join(" | ")}"]
  caption = each("", "出荷実績", "出荷集計")
  if caption != "" {
    lines.insert(0, "{caption}{" | <".repeat(lines[0].count("|"))}")
  }

  for at, edit line in lines { line = "{if at == 0 { "品名" } else { "^" }} | {line}" }

  var amounts = List<Text?>(), expected = List<(Text?, Text?)>()
  for error in errors {
    var line = "鋼材", sum = 0
    for month in months {
      first = 1000 + rng.below(900)
      second = if month == :divided { 3000 + rng.below(900) } else { 0 }
      cells = month.cells.replace("A", "{first}").replace("B", "{second}")
      line.add(" | {cells.replace("S", "{first + second}")}")
      amounts.push("{first}")
      if month == :divided { amounts.push("{second}") }
      sum += first + second
    }

    lines.push("{line} | {grand.cells.replace("T", "{sum + error}")}")
    expected.push(("{sum}", "{error}"))
  }

  report = report_of(lines.join("\n"))
  expect report.rows.map(row => row.number).filter(number => number is not none and number != "90")
    == amounts
  expect report.totals
      .filter(total => total.label != "計" and total.status != :not_a_sum)
      .map(total => (total.sum, total.difference))
    == expected
}

test "a 合計 that's a quantity times a price is data, however it's headed" {
  lower = each("^", "金額", "計", "(A×B)")
  (headings, first, second) = each(
    ("数量 | 単価", "10 | 80", "5 | 12"),
    ("単価 | 数量", "80 | 10", "12 | 5"),
    ("4月 | 5月 | 単価", "4 | 6 | 80", "2 | 3 | 12"),
    ("数量 | 単価 | 掛率", "10 | 100 | 80%", "5 | 24 | 50%"),
    ("定価 | 数量 | 掛率", "100 | 10 | 80%", "24 | 5 | 50%"),
  )
  (after, merged, charges) = each(("", "", ""), ("| 運賃 | 保険料", "| ^ | ^", "| 7 | 1"))
  report = report_of("""
    品名 | {headings} | 合計 {after}
    ^ | {"^ | ".repeat(headings.count("|") + 1)}{lower} {merged}
    鋼材 | {first} | 800 {charges}
    銅線 | {second} | 60 {charges}
    """)
  expect report.totals == []
}

test "the 計 under a 合計 adds the columns beside it, unless those are totals" {
  expect totals(report_of("品名 | 合計 | < | <\n^ | 国内 | 輸出 | 計\n鋼材 | 1 | 5 | 7"))
    == ["D3 mismatch B3:C3"]
  expect totals(report_of("""
    品名 | 4月  | <    | 5月  | <    | 合計 | <    | <
    ^    | 国内 | 輸出 | 国内 | 輸出 | 計   | 国内 | 輸出
    鋼材 | 1    | 5    | 2    | 8    | 17   | 3    | 13
    """))
    == ["F3 mismatch B3:E3", "G3 agrees B3 D3", "H3 agrees C3 E3"]
}

test "where the headings leave it open, a 合計 is a total if half of its figures add up" {
  (upper, lower, cells) = each(
    ("4月 | 5月 | 合計 | <", "^ | ^ | 数量 | 金額", "1 | 5 | T | 900"),
    ("単価 | 4月 | 5月 | 合計", "^ | ^ | ^ | 金額", "100 | 1 | 5 | T"),
    ("4月(t) | 5月(t) | 合計", "^ | ^ | 金額", "1 | 5 | T"),
    ("4月 | 5月 | 合計", "^ | ^ | 予算", "1 | 5 | T"),
    ("4月 | 5月 | 合計", "^ | ^ | 繰越", "1 | 5 | T"),
    ("合計 | 4月 | 5月", "金額 | ^ | ^", "T | 1 | 5"),
  )
  top = "品名 | {upper}\n^ | {lower}\n鋼材 | {cells.replace("T", "600")}\n銅線 | "
  expect report_of(top + cells.replace("T", "600")).totals == []
  expect report_of(top + cells.replace("T", "6")).totals.map(total => total.difference)
    == ["594", "0"]
}

test "a 合計 may stop at a percentage if it then adds up, and isn't the total of one discounted 金額" {
  expect totals(report_of("品名 | 前年 | 達成率 | 4月 | 5月 | 合計\n鋼材 | 90 | 7% | 1 | 5 | 6"))
    == ["F2 agrees D2:E2"]
  lines = "鋼材 | 100 | | 100\n銅線 | 70 | | 70\n鉄板 | 200 | 10% | 180"
  expect report_of("品名 | 金額 | 値引率 | 合計\n{lines}").totals == []
}

test "a grand total, 合計 over 金額, and a 合計 beside percentages are checked across"
    with scenarios {
  result = run("--csv totals", [
    """
      品名 | 4月  | <    | <  | 5月  | <    | <  | 合計 | <    | <
      ^    | 国内 | 輸出 | 計 | 国内 | 輸出 | 計 | 国内 | 輸出 | 計
      鋼材 | 10   | 20   | 30 | 5    | 7    | 12 | 15   | 27   | 999
      銅線 | 1    | 4    | 5  | 2    | 6    | 8  | 3    | 10   | 13
      """,
    """
      品名 | 4月 | 5月 | 合計 | <
      ^    | ^   | ^   | 金額 | 前年比
      鋼材 | 10  | 20  | 999  | 60%
      銅線 | 5   | 15  | 20   | 40%
      """,
    """
      品名 | 出荷集計 | <    | <
      ^    | 東京     | 大阪 | 合計
      鋼材 | 10       | 20   | 999
      銅線 | 1        | 4    | 5
      """,
    """
      品名 | 4月 | 達成率 | 5月 | 達成率 | 合計
      鋼材 | 10  | 90%    | 20  | 95%    | 999
      銅線 | 5   | 80%    | 7   | 85%    | 12
      """,
  ])
  expect result.exit_code == 1
  expect result.stdout.lines()[1..] == [
    "S,A1:J4,計,label,4月 / 計,D3,30,30,,agrees,30,0,B3:C3,",
    "S,A1:J4,計,label,5月 / 計,G3,12,12,,agrees,12,0,E3:F3,",
    "S,A1:J4,合計,label,合計 / 国内,H3,15,15,,agrees,15,0,B3 E3,",
    "S,A1:J4,合計,label,合計 / 輸出,I3,27,27,,agrees,27,0,C3 F3,",
    "S,A1:J4,合計,label,合計 / 計,J3,999,999,,mismatch,42,957,B3:C3 E3:F3,",
    "S,A1:J4,計,label,4月 / 計,D4,5,5,,agrees,5,0,B4:C4,",
    "S,A1:J4,計,label,5月 / 計,G4,8,8,,agrees,8,0,E4:F4,",
    "S,A1:J4,合計,label,合計 / 国内,H4,3,3,,agrees,3,0,B4 E4,",
    "S,A1:J4,合計,label,合計 / 輸出,I4,10,10,,agrees,10,0,C4 F4,",
    "S,A1:J4,合計,label,合計 / 計,J4,13,13,,agrees,13,0,B4:C4 E4:F4,",
    "T,A1:E4,合計,label,合計 / 金額,D3,999,999,,mismatch,30,969,B3:C3,",
    "T,A1:E4,合計,label,合計 / 前年比,E3,60%,60,%,not_a_sum,,,,",
    "T,A1:E4,合計,label,合計 / 金額,D4,20,20,,agrees,20,0,B4:C4,",
    "T,A1:E4,合計,label,合計 / 前年比,E4,40%,40,%,not_a_sum,,,,",
    "U,A1:D4,合計,label,出荷集計 / 合計,D3,999,999,,mismatch,30,969,B3:C3,",
    "U,A1:D4,合計,label,出荷集計 / 合計,D4,5,5,,agrees,5,0,B4:C4,",
    "V,A1:F3,合計,label,合計,F2,999,999,,mismatch,30,969,B2 D2,",
    "V,A1:F3,合計,label,合計,F3,12,12,,agrees,12,0,B3 D3,",
  ]
  expect result.stderr.contains(
    "S!J3: the total is 999, but the sum of B3:C3 E3:F3 is 42, a difference of 957"
  )
}

test "合計 over (A+B) isn't exported, but a quantity times a price is" with scenarios {
  result = run("--csv shipments", [
    """
      品名 | 国内 | 輸出 | 合計
      ^    | (A)  | (B)  | (A+B)
      鋼材 | 10   | 20   | 30
      銅線 | 5    | 15   | 20
      """,
    """
      品名 | 数量 | 単価 | 合計
      鋼材 | 10   | 80   | 800
      銅線 | 5    | 12   | 60
      """,
  ])
  expect result.exit_code == 0
  expect result.stdout.lines() == [
    "sheet,table,title,shipment,row_headings,doubt,品名,国内 / (A),輸出 / (B),数量,単価,合計",
    "S,A1:D4,,A3:D3,,,鋼材,10,20,,,",
    "S,A1:D4,,A4:D4,,,銅線,5,15,,,",
    "T,A1:D3,,A2:D2,,,鋼材,,,10,80,800",
    "T,A1:D3,,A3:D3,,,銅線,,,5,12,60",
  ]
}

table Shipped | text: Str | number: Int? {
  figure      | "7"       | 7
  blank       | ""        | none
  dash        | "-"       | none
  words       | "欠航"    | none
}

// Each line has a figure in its `steady` column.
test "a column of totals adds or lists every month on its line" (
  lines: [[Shipped; 3]; 4],
  steady: u8,
) {
  months = each("4月 | 5月 | 6月", "上旬 | 中旬 | 下旬", "4/1 | 4/2 | 4/3", "2024 | 2025 | 2026")
  (other, value) = each(("", ""), ("平均 |", "3 |"), ("前年比 |", "95% |"), ("累計 |", "90 |"))
  var picture = "品名 | {months} | {other} 合計", expected = List<(Text?, Bool)>()
  for line in lines {
    var cells = line
    cells[steady % 3] = :figure
    picture.add("\n鋼材 | {cells.map(cell => cell.text).join(" | ")} | {value} 100")
    expected.push(
      ("{cells.sum(cell => cell.number else 0)}", cells.any(cell => cell is :dash | :words))
    )
  }

  expect report_of(picture).totals.map(total => (total.sum, not total.left_out.is_empty()))
    == expected
}
