import ./drawing { filled_in }
import ./report { convert }
import ./summary { cells_classed, report_of, shipments, totals }

test "a subtotal covers its own group, and the total covers every shipment" {
  report = report_of("""
    港     | 品名 | 数量
    横浜   | 鋼材 | 10
    "      | 銅線 | 15
    小　計 | <    | 25
    "      | 鉄板 | 7
           | 小計 | 7

    合計   |      | 32
    """)
  expect shipments(report)
    == ["港=横浜, 品名=鋼材, 数量=10", "港=横浜, 品名=銅線, 数量=15", "港=横浜, 品名=鉄板, 数量=7"]
  expect totals(report) == ["C4 agrees C2:C3", "C6 agrees C5", "C8 agrees C2:C3 C5"]
  expect cells_classed(report, "total") == "A4:B4 C4 B6 C6 A8 C8"
}

test "a wrong total is still a total, and its mismatch is reported exactly" {
  report = report_of("品名 | 重量\n鋼材 | 10.25\n銅線 | 未定\n鉄板 | △0.5\n合計 | 9.7")
  expect shipments(report).size == 3
  expect report.messages() == [
    "S!B5: the total is 9.7, but the sum of B2 B4 is 9.75, a difference of -0.05 (left out: B3)",
  ]
}

test "arithmetic doesn't excuse a total that covers the wrong rows" {
  report = report_of("品名 | 数量\n鋼材 | 1\n小計 | 1\n銅線 | 5\n小計 | 6\n鉄板 | 9\n合計 | 9")
  expect totals(report) == ["B3 agrees B2", "B5 mismatch B4", "B7 mismatch B2 B4 B6"]
}

test "a plain 計 covers whatever adds up to it" {
  report = report_of("品名 | 数量\n鋼材 | 1\n計 | 1\n銅線 | 5\n計 | 5\n計 | 6\n鉄板 | 9\n計 | 15")
  expect totals(report) == ["B3 agrees B2", "B5 agrees B4", "B6 agrees B2 B4", "B8 agrees B2 B4 B7"]
}

test "a total that names a group covers that group" {
  report = report_of("""
    港     | 品名 | 数量
    清水   | 鋼材 | 3
    横浜   | 鋼材 | 10
           | 銅線 | 15
    横浜計 |      | 26
    神戸   | 銅線 | 1
    ^      | 鉄板 | 7
    ^      | 小計 | 8
    合計   | 鋼材 | 13
    "      | 銅線 | 16
    総計   |      | 36
    """)
  expect totals(report) == [
    "C5 mismatch C3:C4",
    "C8 agrees C6:C7",
    "C9 agrees C2:C3",
    "C10 agrees C4 C6",
    "C11 agrees C2:C4 C6:C7",
  ]
}

test "a total may stand above its rows" {
  report = report_of("品名 | 数量\n合計 | 13\n小計 | 6\n鋼材 | 1\n銅線 | 5\n小計 | 7\n鉄板 | 7")
  expect totals(report) == ["B2 agrees B4:B5 B7", "B3 agrees B4:B5", "B6 agrees B7"]
}

test "running totals start at the top, and averages and unit prices aren't sums" {
  report = report_of("""
    品名 | 数量 | 単価
    鋼材 | 1    | 50
    累計 | 1    |
    銅線 | 5    | 70
    累計 | 6    |
    小計 | 6    | 66
    平均 | 3    |
    """)
  expect totals(report)
    == ["B3 agrees B2", "B5 agrees B2 B4", "B6 agrees B2 B4", "C6 not_a_sum", "B7 not_a_sum"]
  expect report.messages() == []
}

test "blanks don't add up to zero, and a blank total isn't checked" {
  report = report_of("品名 | 陸 | 海 | 空\n鋼材 | | 4 | 2\n小計 | 5 | | #REF!")
  expect report.totals.map(total => total.sum) == [none, some("2")]
  expect report.messages() == [
    "S!B3: the total is 5, but there are no figures to add",
    "S!D3: the total is #REF!, but the sum of D2 is 2",
  ]
}

test "a clock, or a remark that mentions a total, is a shipment" {
  report = report_of("品名 | 数量 | 備考\n鋼材 | 1\n銅線 | 5\n鉄板 | 9 | 2便合計\n置時計 | 2")
  expect shipments(report).size == 4 and report.totals.is_empty()
}

test "a label that's merged from a total down over shipments is data" {
  report = report_of("港 | 品名 | 数量\n横浜 | 計 | 6\n^ | 鋼材 | 1\n^ | 銅線 | 5")
  expect cells_classed(report, "total") == "B2 C2"
  expect shipments(report) == ["港=横浜, 品名=鋼材, 数量=1", "港=横浜, 品名=銅線, 数量=5"]
}

test "the subtotal of an empty group covers nothing" {
  report =
    report_of("品名 | 数量\n鋼材 | 4\n小計 | 4\n小計 | 0\n小計 |\n小計 |\n銅線 | 1\n合計 | 5")
  expect totals(report) == ["B3 agrees B2", "B4 nothing_to_add", "B8 agrees B2 B7"]
  expect report.messages() == []
}

test "a line with no label that adds up is a total" {
  report = report_of("""
    品名 | 数量 | 金額
    鋼材 | 1    | 100
    銅線 | 5    | 300
         | 6    | 400
    鉄板 | 2    | 50
    亜鉛 | 7    | 70
         | 9    | 121
         | 15   | 520
    """)
  expect shipments(report).size == 4
  expect report.totals.all(total => total.recognized_by == :arithmetic)
  expect report.messages()
    == ["S!C7: the total is 121, but the sum of C5:C6 is 120, a difference of 1"]
}

test "a line with no label that doesn't add up is a total if its table has others" {
  report = report_of("品名 | 数量\n鋼材 | 1\n銅線 | 5\n | 6\n鉄板 | 2\n亜鉛 | 7\n | 10")
  expect totals(report) == ["B4 agrees B2:B3", "B7 mismatch B5:B6"]
}

test "a line with no label that doesn't add up is a total under a double rule, or else in doubt" {
  var sheet = drawing.draw("品名 | 数量\n鋼材 | 1\n銅線 | 5\n | 7\n鉄板 | 2\n亜鉛 | 8\n | 10")
  doubted = convert([sheet])
  expect totals(doubted) == ["B7 agrees B5:B6"]
  expect doubted.messages()
    == ["S!A4:B4: kept as a shipment, but it may be a total: it has figures and no label"]

  sheet.cells[7].borders.top = :double
  expect totals(convert([sheet])) == ["B4 mismatch B2:B3", "B7 agrees B5:B6"]
}

test "a label that ends in 計 needs arithmetic to make it a total" {
  expect totals(report_of("港 | 数量\n横浜 | 1\n川崎 | 5\n関東計 | 6")) == ["B4 agrees B2:B3"]

  gauge = report_of("品名 | 数量\n鋼材 | 4\n照度計 | 4")
  expect gauge.totals.is_empty() and gauge.rows[3].doubt == "its label ends in 計"
  expect report_of("港 | 品名 | 数量\n横浜 | 鋼材 | 4\n神戸 | 照度計 | 9").messages() == []
}

test "a name that's merged across the labels is a total if it adds up" {
  expect totals(report_of("港 | 品名 | 数量\n横浜 | 鋼材 | 1\n川崎 | 銅線 | 5\n関東 | < | 6"))
    == ["C4 agrees C2:C3"]
}

test "a shipment that adds up by chance is kept, and put in doubt" {
  report = report_of(
    each(
      "港 | 品名 | 数量\n横浜 | 鋼材 | 10\n横浜 | 銅線 | 20\n | 鉄板 | 30",
      "品名 | 数量\n鋼材 | 10\n^ | 20\n^ | 30",
    )
  )
  expect shipments(report).size == 3 and report.totals.is_empty()
  expect report.rows.last()?.doubt == "its figures are the sum of the rows above"
}

test "a shipment's unit price, or a remark, isn't one of a total's figures" {
  report = report_of("品名 | 数量 | 単価 | 金額\n鋼材 | 2 | 50 | 100\n小計 | 2 | ^ | ※別紙")
  expect totals(report) == ["B3 agrees B2"]
}

test "one column that agrees by chance doesn't widen a total" {
  label = each("神戸計", "計")
  report = report_of("港 | 陸 | 海\n横浜 | 1 | 30\n小計 | 1 | 30\n神戸 | 5 |\n{label} | 6 | 40")
  expect totals(report).last_items(2) == ["B5 mismatch B4", "C5 nothing_to_add"]
}

test "a subtotal isn't a shipment for having its group's name after its label" {
  report =
    report_of("品名 | 金額\n鋼材 | 10\n小計 東京 | 10\n銅線 | 25\n小計B | 25\n4月合計額 | 35")
  expect shipments(report) == ["品名=鋼材, 金額=10", "品名=銅線, 金額=25"]
  expect totals(report) == ["B3 agrees B2", "B5 agrees B4", "B6 agrees B2 B4"]
}

test "a balance that's carried over, or an average price, isn't a shipment" {
  report = report_of("品名 | 金額\n前月繰越高 | 70\n鋼材 | 10\n平均単価 | 3")
  expect totals(report) == ["B2 not_a_sum", "B4 not_a_sum"]
}

test "a remark that mentions a total doesn't make one of a shipment that has no figure" {
  report = report_of("品名 | 数量 | 備考\n鋼材 | 10\n銅線 | | 4月合計\n鉄板 | 未定 | 次月繰越")
  expect shipments(report)[1..]
    == ["品名=銅線, 備考=4月合計", "品名=鉄板, 数量=未定, 備考=次月繰越"]
}

test "a ditto mark under a total repeats the shipment above, even with a 単位 column" {
  report = report_of("""
    仕向地 | 品名 | 数量 | 単位
    釜山   | 鋼材 | 10   | トン
    小計   |      | 10   | トン
    "      | 鉄板 | 10   | トン
    """)
  expect shipments(report)[1..] == ["仕向地=釜山, 品名=鉄板, 数量=10, 単位=トン"]
}

test "an empty first group doesn't turn the other subtotals upside down" {
  report = report_of("品名 | 数量\n小計 | 0\n鋼材 | 10\n銅線 | 25\n小計 | 35\n鉄板 | 5\n小計 | 5")
  expect totals(report) == ["B2 nothing_to_add", "B5 agrees B3:B4", "B7 agrees B6"]
}

test "a 合計 of 0 above the rows is checked, though another follows them" {
  expect totals(report_of("品名 | 数量\n合計 | 0\n鋼材 | 10\n合計 | 10"))
    == ["B2 mismatch B3", "B4 agrees B3"]
}

// Where a line states its unit.
table UnitPlace | headings: Str | picture: Str {
  nowhere       | "数量"        | "X"
  in_cell       | "数量"        | "XY"
  after         | "数量 | 単位" | "X | Y"
  before        | "単位 | 数量" | "Y | X"
}

fn UnitPlace.cells(self, quantity: Str, unit: Str) -> Text { filled_in(@picture, (quantity, unit)) }

test "a line with a name of its own is a shipment, whatever its remark and wherever its unit" {
  place = each(UnitPlace.all)
  label = each("小計", "計", "釜山計")
  port = each("釜山", "\"")
  (quantity, unit) = each(("10", "t"), ("4", "t"), ("未定", ""), ("", ""))
  remark = each("", "次月繰越", "4月合計", "平均")
  report = report_of("""
    港 | 品名 | {place.headings} | 備考
    釜山 | 鋼材 | {place.cells("10", "t")} |
    {label} | | {place.cells("10", "t")} |
    {port} | 鉄板 | {place.cells(quantity, unit)} | {remark}
    """)
  expect report.rows.filter(row => row.heading is "港" | "品名").map(row => row.text)
    == ["釜山", "鋼材", "釜山", "鉄板"]
}

test "a total whose label is left blank is never exported without a doubt, even if it's wrong" {
  place = each(UnitPlace.all)
  remark = each("", "-", "概算")
  error = each(0, 1)
  (first, rest): (Text, List<(Str, Int, Str)>) = each(
    ("", [("", 35, "t")]),
    ("合計 | | {place.cells("35", "t")}\n", [("", 500, "kg"), ("", 8, "箱")]),
    ("合計 | 鋼材 | {place.cells("35", "t")}\n", [("銅線", 500, "kg"), ("綿布", 8, "箱")]),
  )
  lines =
    rest.map(((name, sum, unit)) => " | {name} | {place.cells("{sum + error}", unit)} | {remark}")
  report = report_of("""
    港 | 品名 | {place.headings} | 備考
    横浜 | 銅線 | {place.cells("500", "kg")}
    横浜 | 綿布 | {place.cells("8", "箱")}
    神戸 | 鋼材 | {place.cells("10", "t")}
    神戸 | 鋼材 | {place.cells("25", "t")}
    {first}{lines.join("\n")}
    """)
  expect report.rows.all(row => (row.doubt is none) == (row.cell.top <= 5))
}

test "each subtotal has its own group, whichever groups are empty" (
  sizes: [u8; 4],
  is_above: Bool,
) {
  nothing = each("0", "-", "")
  var lines: List<Text> = ["品名 | 数量"], expected = List<Text?>()
  for group, size in sizes {
    quantities = List.filled_by(size % 3, at => 100 * group + at + 1)
    subtotal: Text = if quantities.is_empty() {
      "小計 | {nothing}"
    } else {
      "小計 | {quantities.sum()}"
    }

    shipped = quantities.map(quantity => "鋼材 | {quantity}")
    lines.append(if is_above { [subtotal] + shipped } else { shipped + [subtotal] })
    if not quantities.is_empty() { expected.push("{quantities.sum()}") }
  }

  report = report_of(lines.join("\n"))
  expect report.totals.map(total => total.sum).filter(sum => sum is not none) == expected
  expect report.totals.all(total => total.status is :agrees | :nothing_to_add)
}
