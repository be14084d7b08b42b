import json
import server/scenarios
import ./command { run }
import ./summary { report_of }

// Gives each checked amount's cell, rate, base and status.
fn taxes_in(picture: Str) -> List<Text> {
  report_of(picture.replace(";", "\n")).adjustments.filter_map(row => {
    "{row.cell} {try row.rate}% of {try row.base} in {try row.base_cells} {try row.status}"
  })
}

// Takes lines of a label and its money, with ; between them. The first is on row 2.
fn taxes_of(lines: Str) -> List<Text> { taxes_in("品名 | 金額; {lines}") }

const goods = "品名 | 数量 | 単位 | 単価 | 金額 | 構成比 | 備考; 鋼材 | 4 | t | 200 | 800"

test "the rate may be in the label or in another cell, and only the money is checked" {
  line = each(
    "消費税(10%) | 1 | 式 | 80 | 80",
    "消費税 | | | 10% | 80",
    "消費税 | 10 | % | | 80",
    "消費税 | | | (10%) | 80",
    "消費税 | | | | 80 | | 税率10%",
    "消費税10% | 10.0% | | | 80 | 9.1%",
    " | | | VAT 10% | 80",
  )
  expect taxes_in("{goods}; {line}") == ["E3 10% of 800 in E2 agrees"]
}

test "a tax with no rate or with two isn't checked, nor is any other adjustment" {
  line = each(
    "消費税 | | | | 1",
    "消費税 | | | | 1 | 9.1%",
    "消費税(8%・10%) | | | | 1",
    "消費税(8%) | | | 10% | 1",
    "うち消費税(10%) | | | | 1",
    "値引(10%) | | | | 1",
  )
  expect taxes_in("{goods}; {line}") == []
}

test "each month is checked, but not a serial number, a weight or a column of totals" {
  expect taxes_in("""
    項 | 品名        | 4月 | 5月 | 計   | 船積
    1  | 鋼材        | 800 | 500 | 1300 | 7t
    2  | 消費税(10%) | 80  | 55  | 135  | 5t
    """)
    == ["C3 10% of 800 in C2 agrees", "D3 10% of 500 in D2 mismatch"]
}

test "a base goes back to the last total or tax, and past an included line or an average" {
  lines = "銅線 | 500; うち輸出 | 90; 平均 | 500; 運賃 | 30; 値引 | △10; 消費税10% | 52"
  expect taxes_of("鋼材 | 800; {each("小計 | 800", "消費税 | 80")}; {lines}")
    == ["B9 10% of 520 in B4 B7:B8 agrees"]
}

test "a base with no shipment also has what the total above covers, apart from taxes" {
  top = "鉄板 | 7; 小計 | 7; 鋼材 | 800; 消費税 | 80; 運賃 | 20; 小計 | 900"
  expect taxes_of("{top}; 値引 | -10; 消費税10% | 81") == ["B9 10% of 810 in B4 B6 B8 agrees"]
  expect taxes_of("{top}; 消費税 | 82; 送料 | 50; 消費税10% | 5") == ["B10 10% of 50 in B9 agrees"]
  expect taxes_of("{top}; 消費税計 | 80; 送料 | 50; 消費税10% | 5")
    == ["B10 10% of 50 in B9 agrees"]
}

test "a base follows its total to earlier parts, to the lines below, and over all of its lines" {
  expect taxes_of("鋼材 | 800;; 品名 | 金額; 銅線 | 50; 合計 | 850; 消費税10% | 85")
    == ["B7 10% of 850 in B2 B5 agrees"]
  expect taxes_of("合計(税抜) | 820; 運賃 | 20; 消費税10% | 82; 鋼材 | 800")
    == ["B4 10% of 820 in B3 B5 agrees"]
  expect taxes_in(
    "品名 | 数量 | 単位 | 金額; 鋼材 | 3 | t | 800; 銅線 | 5 | kg | 50; 小計 | 3 | t | 800; 小計 | 5 | kg | 50; 小計 | - | 箱; 消費税10% | | | 85"
  ) == ["D7 10% of 850 in D2:D3 agrees"]
}

test "a base leaves out text and other units, and a mismatch says so" {
  report =
    report_of("品名 | 金額\n鋼材 | 805円\n銅線 | $50\n鉄板 | 未定\n運賃 | 20\n消費税10% | ¥84")
  expect report.messages() == [
    "S!B6: the tax is ¥84, but 10% of 825, the sum of B2 B5, is 82.5, a difference of 1.5 (left out: B3:B4)",
  ]
}

test "a tax with no figures in its base isn't checked, nor one that's next to another tax" {
  expect taxes_of("鋼材 | 未定; 銅線 | $5; 消費税10% | 80円") == []
  expect taxes_of("消費税10% | 80; 鋼材 | 800") == []
  expect taxes_of("鋼材 | 800; 小計 | 800; 小計 | 0; 消費税10% | 0") == []
  expect taxes_of("鋼材 | 800; 消費税10% | 50;{each("", ";", "※軽減;")} 消費税 | 24") == []
  expect taxes_of("鋼材 | 800; 消費税8%; 消費税10% | 80") == ["B4 10% of 800 in B2 agrees"]
}

test "a 消費税合計 that's a tax itself is checked" {
  expect taxes_of("鋼材 | 800; 消費税合計(10%) | 88") == ["B3 10% of 800 in B2 mismatch"]
}

test "a wider base goes back past subtotals, but not past a tax or a final total" {
  lines = "銅線 | 300; 小計 | 300; 鉄板 | 50; 小計 | 50; 消費税10% | 115"
  expect taxes_of("鋼材 | 800; {each("小計", "中計", "計", "税抜合計", "累計")} | 800; {lines}")
    == ["B8 10% of 1150 in B2 B4 B6 agrees"]
  expect taxes_of("鋼材 | 800; {each("合計", "総計", "合計(税抜)", "VAT")} | 800; {lines}")
    == ["B8 10% of 350 in B4 B6 mismatch"]
}

test "a base is only changed for one that's wider and closer, and only if the tax disagrees" {
  expect taxes_of("鋼材 | 800; 小計 | 800; 銅線 | 200; 消費税10% | 60")
    == ["B5 10% of 200 in B4 mismatch"]
  expect taxes_of("鋼材 | 5; 小計 | 5; 銅線 | 205; 消費税10% | 21")
    == ["B5 10% of 205 in B4 agrees"]
  expect taxes_of("鋼材 | 800; 合計 | 800; 運賃 | 20; 消費税10% | 2")
    == ["B5 10% of 820 in B2 B4 mismatch"]
}

test "each amount of a tax has its own base" {
  groups = "鋼材 | 800 | 500; 小計 | 800 | 500; 銅線 | 50 | 70; 小計 | 50 | 70"
  expect taxes_in("品名 | 4月 | 5月; {groups}; 消費税10% | 85 | 7")
    == ["B6 10% of 850 in B2 B4 agrees", "C6 10% of 70 in C4 agrees"]
}

test "a tax that agrees is reported just when a total of its base would be, and in the same words" {
  cells = ["100", "100円", "$100", "100千円", "100※", "(5)", "未定", "-", ""]
  (first, second, unit) = (each(cells), each(cells), each("", "円"))
  lines = "品名 | 金額\n鋼材 | 1000\n銅線 | {first}\n運賃 | {second}\nうち輸出 | 20※"
  sum = report_of("{lines}\n合計 | 0{unit}").totals[0].sum else panic("there's a figure to add")
  total = report_of("{lines}\n合計 | {sum}{unit}")
  tax = report_of("{lines}\n消費税100% | {sum}{unit}")
  expect tax.adjustments.last()?.status == :agrees
  expect tax.messages() == total.messages().map(problem => problem.replace("total", "tax"))
}

test "a tax that's out by a whole yen is reported" with scenarios {
  picture = """
    品名     | 数量 | 単価      | 金額
    【横浜】
    鋼材     | 5    | 1,201     | 6,005
             |      | 消費税10% | 601
    【神戸】
    銅線     | 5    | 1,200     | 6,000
             |      | 消費税10% | 601
    合計     | 10   |           | 13,207
    """
  result = run("--csv adjustments", [picture])
  expect result.stdout.lines()[1..] == [
    `S,A1:D8,A4:D4,【横浜】,tax,消費税10%,金額,D4,D4,601,601,,10,6005,D3,agrees`,
    `S,A1:D8,A7:D7,【神戸】,tax,消費税10%,金額,D7,D7,601,601,,10,6000,D6,mismatch`,
  ]
  expect (result.exit_code, result.stderr)
    == (
      1,
      "plainrows: S!D7: the tax is 601, but 10% of 6000, the sum of D6, is 600, a difference of 1\n",
    )

  record = json.parse(run("", [picture]).stdout).at("adjustments").item(1)
  expect ["kind", "rate", "base", "status"].map(name => Text(record.at(name).text()))
    == ["tax", "10", "6000", "mismatch"]
}

test "VAT is checked to the cent, and taxes at two rates aren't checked" with scenarios {
  invoice = """
    Customer        | Description   | Quantity | Amount
    Nippon Freight  | Steel         | 10       | US$8,000.00
    Pacific Trading | Copper        | 5        | US$62.50
    "               | Ocean Freight |          | US$450.00
                    | VAT 7.5%      |          | US$638.44
                    | Total         |          | US$9,150.94
    """
  slip = """
    品名        | 金額
    鋼材        | 10,000
    緑茶        | 5,000
    消費税(10%) | 1,000
    消費税(8%)  | 400
    合計        | 16,400
    """
  result = run("--csv adjustments", [invoice, slip])
  expect (result.exit_code, result.stderr) == (0, "")
  expect result.stdout.lines()[1..] == [
    `S,A1:D6,A4:D4,,charge,Ocean Freight,Customer,A4,A3,Pacific Trading,,,,,,`,
    `S,A1:D6,A4:D4,,charge,Ocean Freight,Amount,D4,D4,US$450.00,450,US$,,,,`,
    `S,A1:D6,A5:D5,,tax,VAT 7.5%,Amount,D5,D5,US$638.44,638.44,US$,7.5,8512.5,D2:D4,agrees`,
    `T,A1:B6,A4:B4,,tax,消費税(10%),金額,B4,B4,"1,000",1000,,,,,`,
    `T,A1:B6,A5:B5,,tax,消費税(8%),金額,B5,B5,400,400,,,,,`,
  ]
}

test "one tax may be on several subtotals, or on just the last" with scenarios {
  groups = """
    仕向地 | 品名 | 数量 | 金額
    横浜   | 鋼材 | 10   | 800,000
    "      | 銅線 | 5    | 6,000
    小計   |      | 15   | 806,000
    神戸   | 鉄板 | 3    | 90,000
    "      | 亜鉛 | 4    | 12,000
    小計   |      | 7    | 102,000
    """
  on_both = "{groups}\n | 消費税(10%) | | 90,800\n合計 | | 22 | 998,800"
  on_last = "{groups}\n | 消費税(10%) | | 10,200\n合計 | | 22 | 918,200"
  result = run("--csv adjustments", [on_both, on_last])
  expect (result.exit_code, result.stderr) == (0, "")
  expect result.stdout.lines()[1..] == [
    `S,A1:D9,A8:D8,,tax,消費税(10%),金額,D8,D8,"90,800",90800,,10,908000,D2:D3 D5:D6,agrees`,
    `T,A1:D9,A8:D8,,tax,消費税(10%),金額,D8,D8,"10,200",10200,,10,102000,D5:D6,agrees`,
  ]
}

test "a wrong tax on several subtotals is compared with them all" with scenarios {
  slip = """
    品名        | 金額
    綿布        | 5,000
    消費税(10%) | 500
    合計        | 5,500
    鋼材        | 800,000
    うち特注    | 300,000
    小計        | 800,000
    鉄板        | 90,000
    小計        | 90,000
    運賃        | 2,000
    消費税(10%) | 89,300
    合計        | 981,300
    """
  result = run("--csv adjustments", [slip])
  expect result.stdout.lines()[1..] == [
    `S,A1:B12,A3:B3,,tax,消費税(10%),金額,B3,B3,500,500,,10,5000,B2,agrees`,
    `S,A1:B12,A6:B6,,included,うち特注,金額,B6,B6,"300,000",300000,,,,,`,
    `S,A1:B12,A10:B10,,charge,運賃,金額,B10,B10,"2,000",2000,,,,,`,
    `S,A1:B12,A11:B11,,tax,消費税(10%),金額,B11,B11,"89,300",89300,,10,892000,B5 B8 B10,mismatch`,
  ]
  expect result.exit_code == 1
  expect result.stderr
    == "plainrows: S!B11: the tax is 89,300, but 10% of 892000, the sum of B5 B8 B10, is 89200, a difference of 100\n"
}

test "a tax that only agrees by leaving out a figure, or by mixing currencies, is reported"
    with scenarios {
  (lines, record, finding) = each(
    (
      "鋼材 | 1,000\n銅線 | 200※\n消費税(10%) | 100",
      "100,100,,10,1000,B2",
      "100, but it leaves out text that has a digit: B3",
    ),
    (
      "鋼材 | 1,000円\n銅線 | $200\n消費税(10%) | 120",
      "120,120,,10,1200,B2:B3",
      "120, but it adds money in different units: 円, $",
    ),
  )
  result = run("--csv adjustments", ["品名 | 金額\n{lines}"])
  expect result.stdout.lines()[1..] == ["S,A1:B4,A4:B4,,tax,消費税(10%),金額,B4,B4,{record},agrees"]
  expect (result.exit_code, result.stderr) == (1, "plainrows: S!B4: the tax is {finding}\n")
}
