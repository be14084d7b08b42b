import server/scenarios
import ./command { run }
import ./summary { report_of, totals }

// Takes lines of a label and its money, with ; between them. The first is on row 2.
fn totals_of(lines: Str) -> List<Text> {
  totals(report_of("品名 | 金額\n{lines.replace(";", "\n")}"))
}

test "a total with 税抜 in its label covers no tax, however it's recognized" {
  label = each("合計（税抜）", "税抜合計", "小計(税抜き)", "税 抜 計")
  expect totals_of("鋼材 | 800; 消費税 | 80; 運賃 | 20; {label} | 820") == ["B5 agrees B2 B4"]
  expect totals_of("鋼材 | 800; 消費税 | 80; 運賃 | 20; 税抜合計 | 900") == ["B5 mismatch B2 B4"]
}

test "a 税抜 total covers no tax below it, or in an earlier part of its table" {
  lines = "鋼材 | 800; 消費税 | 80"
  expect totals_of("合計(税抜) | 800; {lines}") == ["B2 agrees B3"]
  expect totals_of("{lines};; 品名 | 金額; 銅線 | 5; 合計(税抜) | 805") == ["B7 agrees B2 B6"]
}

test "a total of only adjustments also covers what the total above does, unless it agrees without" {
  (first, last) = each(("小計", "小計"), ("合計", "合計"), ("合計", "計"), ("総計", "小計(税抜)"))
  top = "鉄板 | 7; {first} | 7; 鋼材 | 800; {first} | 800; 運賃 | 20; うち輸出 | 5; 値引 | -1"
  expect totals_of("{top}; {last} | 819")[2] == "B9 agrees B4 B6 B8"
  expect totals_of("{top}; {last} | 19")[2] == "B9 agrees B6 B8"
  expect totals_of("{top}; {last} | 20")[2] == "B9 mismatch B4 B6 B8"
}

test "totals of adjustments follow one another, past an average" {
  expect totals_of(
    "鋼材 | 800; 小計 | 800; 値引 | -50; 小計 | 750; 平均 | 9; 消費税 | 75; 小計 | 825"
  ) == ["B3 agrees B2", "B5 agrees B2 B4", "B6 not_a_sum", "B8 agrees B2 B4 B7"]
}

test "a tax that the total above left out stays out" {
  expect totals_of("鋼材 | 800; 消費税 | 80; 銅線 | 5; 合計(税抜) | 805; 運賃 | 20; 合計 | 825")[1]
    == "B7 agrees B2 B4 B6"
}

test "a total that leaves out the same taxes as the one above is recognized by its figures" {
  top = "鉄板 | 7; 総計 | 7; 鋼材 | 800; 消費税 | 80; 銅線 | 5; 合計(税抜) | 805"
  expect totals_of("{top}; 消費税 | 1; 税込計 | 806; 運賃 | 20; 差引計 | 826")[2..]
    == ["B9 agrees B4 B6 B8", "B11 agrees B4 B6 B8 B10"]
}

test "only the money decides whether a total of adjustments stands alone" {
  top = "品名 | 数量 | 金額\n鋼材 | 10 | 800\n小計 | 10 | 800\n運賃 | 1 | 20"
  expect totals(report_of("{top}\n小計 | 11 | 20"))[2..] == ["B5 mismatch B4", "C5 agrees C4"]
  expect totals(report_of("{top}\n小計 | 1 | 820"))[2..] == ["B5 mismatch B2 B4", "C5 agrees C2 C4"]
  expect totals(report_of("{top}\n小計 | 1"))[2..] == ["B5 agrees B4"]
}

test "a 税込合計 ends its slip, as the 合計 above it would" {
  slip = "鋼材 | 800; 合計 | 800; 消費税 | 80; 税込合計 | 880"
  expect totals_of("{slip}; {slip}")[2..] == ["B7 agrees B6", "B9 agrees B6 B8"]
}

test "a total with a line for each currency covers the taxes and the total above" {
  goods = "鋼材 | 800円; 銅線 | $50; 合計(税抜) | 800円; | $50"
  expect totals_of("{goods}; 消費税 | 80円; VAT | $5; 合計(税込) | 880円; | $55")[2..]
    == ["B8 agrees B2 B6", "B9 agrees B3 B7"]
}

test "a total of only adjustments goes back to the earlier parts that the total above does" {
  expect totals_of("鋼材 | 800;; 品名 | 金額; 銅線 | 5; 合計 | 805; 消費税 | 80; 合計 | 885")
    == ["B6 agrees B2 B5", "B8 agrees B2 B5 B7"]
}

const tax_totals: [Str] = [
  "消費税計", "消費税合計", "消費税 計", "消費税（計）", "消費税等合計額", "消費税額計",
  "【消費税合計】", "消費税合計 10%",
]

test "a total of taxes covers only taxes, even if it's wrong" {
  top = "鋼材 | 800; 消費税 | 80; 銅線 | 50; 運賃 | 20; VAT | 7; うち消費税 | 3; {each(tax_totals)}"
  expect totals_of("{top} | 87; 小計 | 957") == ["B8 agrees B3 B6", "B9 agrees B2:B6"]
  expect totals_of("{top} | 957") == ["B8 mismatch B3 B6"]
}

test "with no tax to cover, it's a tax itself" {
  label = each(tax_totals)
  report = report_of("品名 | 金額\n鋼材 | 800\nうち消費税 | 3\n{label} | 80\n合計 | 880")
  expect report.adjustments.map(row => row.kind) == [:included, :tax]
  expect totals(report) == ["B5 agrees B2 B4"]
}

test "each group may have a 消費税計 for its tax, and the table a 消費税合計 of those" {
  groups = [100, 200, 300].map(tax => "鋼材 | {10 * tax}; 消費税計 | {tax}; 小計 | {11 * tax}")
  expect totals_of("{groups.join(";")}; 消費税合計 | 600; 合計 | 6600")[2..]
    == ["B10 agrees B8:B9", "B11 agrees B3 B6 B9", "B12 agrees B2:B3 B5:B6 B8:B9"]
}

test "a total of taxes doesn't go back to a slip that has ended, but does past untaxed goods" {
  expect totals_of("鋼材 | 800; 消費税 | 80; 合計 | 880; 銅線 | 50; 消費税合計 | 5; 合計 | 55")
    == ["B4 agrees B2:B3", "B7 agrees B5:B6"]
  expect totals_of("鋼材 | 800; 消費税 | 80; 小計 | 880; 銅線 | 50; 消費税合計 | 5")[1]
    == "B6 mismatch B3"
}

test "a later total may cover the lines since a total of taxes, or go back past it" {
  top = "鋼材 | 800; 小計 | 800; 消費税 | 80; 消費税計 | 80"
  expect totals_of("{top}; 運賃 | 20; 小計 | 20")[2] == "B7 agrees B6"
  expect totals_of("{top}; 運賃 | 20; 小計 | 900")[2] == "B7 agrees B2 B4 B6"
  expect totals_of("{top}; 銅線 | 50; 消費税 | 5; 消費税計 | 5; 消費税合計 | 85")[2..]
    == ["B8 agrees B7", "B9 agrees B4 B7"]
}

test "a total of taxes doesn't clear a late shipment of doubt" {
  report = report_of("品名 | 金額\n鋼材 | 800\n合計 | 800\n銅線 | 50\n消費税 | 5\n消費税計 | 5")
  expect report.rows.last()?.doubt == "it's below the final total"
}

test "an amount billed is a 合計 only straight below an adjustment" {
  label = each("ご請求額", "今回 御請求金額（税込）", "【請求額】")
  between = each("", ";", "値引;", "うち消費税 | 80;")
  report = report_of(
    "品名 | 金額\n鋼材 | 800\n消費税 | 80\n{between.replace(";", "\n")}{label} | 881\n銅線 | 5"
  )
  expect report.totals.map(total => (total.status, total.added)) == [(:mismatch, "B2:B3")]
  expect report.rows.last()?.doubt == "it's below the final total"
  expect totals_of("鋼材 | 800; {label} | 800") == []
  expect totals_of("鋼材 | 800; 運賃 | 20; 【神戸】; {label} | 820") == []
}

test "the same headings after an amount billed start another table, as after a 合計" {
  slip = "品名 | 金額\n鋼材 | 800\n消費税 | 80\n{each("合計", "ご請求額")} | 880"
  expect report_of("{slip}\n{slip}").totals.map(total => "{total.table}") == ["A1:B4", "A5:B8"]
}

test "a tax and the adjustments that lead up to it stay with the total above them" {
  label = each("小計", "計", "合計", "総計")
  top = "鋼材 | 800; {label} | 800; 値引 | -100; {each("うち輸出", "平均", "累計")} | 700; VAT | 70"
  expect totals_of("{top}; 鉄板 | 50; {label} | 50").last() == "B8 agrees B7"
  expect totals_of("{top}; 鉄板 | 50; {label} | 20").last() == "B8 mismatch B7"
  expect totals_of("{top}; 消費税 | 3; 運賃 | 5; 鉄板 | 50; {label} | 55").last()
    == "B10 agrees B8:B9"
  expect totals_of("{top}; 鉄板 | 50; 累計 | 820").last() == "B8 agrees B2 B4 B6:B7"
}

test "an adjustment stays with the next group unless it's between a total and a tax" {
  expect totals_of("鋼材 | 800; 小計 | 800; 運賃 | 20; 鉄板 | 50; 消費税 | 7; 小計 | 77")[1]
    == "B7 agrees B4:B6"
}

test "a total that passes over another group's tax is recognized by its figures" {
  expect totals_of("鋼材 | 800; 小計 | 800; 消費税 | 80; 鉄板 | 50; 銅線 | 7; | 57")[1]
    == "B7 agrees B5:B6"
}

test "a tax stays with its group past a 小計 of charges, and a total of taxes still covers it" {
  top = "鋼材 | 800; 小計 | 800; 運賃 | 20; 小計 | 20; 消費税 | 82; 鉄板 | 50"
  expect totals_of("{top}; 小計 | 50; 消費税 | 5; 消費税計 | 87; 合計 | 957")[2..]
    == ["B8 agrees B7", "B10 agrees B6 B9", "B11 agrees B2 B4 B6:B7 B9"]
}

test "a 合計 covers the tax of a group that has no shipments" {
  top = each("綿布 | 7; 合計 | 7", "※;※")
  groups = "運賃 | 20; 小計 | 20; 消費税 | 2; 鉄板 | 50; 小計 | 50"
  expect totals_of("{top}; {groups}; 合計 | 72").last_items(2)
    == ["B8 agrees B7", "B9 agrees B4 B6:B7"]
}

test "only a 小計 of adjustments passes over the tax above it, and only if it then agrees" {
  top = "鋼材 | 800; 合計 | 800; 消費税 | 80; 運賃 | 20"
  expect totals_of("{top}; 小計 | 20")[1] == "B6 agrees B5"
  expect totals_of("{top}; 小計 | 21")[1] == "B6 mismatch B2 B4:B5"
  expect totals_of("{top}; {each("合計", "税込合計")} | 20")[1] == "B6 mismatch B2 B4:B5"
}

test "a 小計 of 0 after a tax still covers its group if that comes to 0" {
  expect totals_of("鋼材 | 800; 小計 | 800; 値引 | -800; 消費税 | 0; 小計 | 0")[1]
    == "B6 agrees B2 B4:B5"
}

test "a group that's named has only the taxes of the totals that it has a part in" {
  top = "得意先 | 品名 | 金額\n山田 | 鋼材 | 800\n鈴木 | 鉄板 | 50\n山田計 | | 800"
  expect totals(report_of("{top}\n | 消費税 | 80\n鈴木計 | | 50"))[1] == "C6 agrees C3"

  taxes = "鈴木計 | | 50\n山田 | 消費税 | 80\n鈴木 | 消費税 | 5"
  expect totals(report_of("{top}\n{taxes}\n山田 計 | | 880\n鈴木 計 | | 55"))[2..]
    == ["C8 agrees C2 C6", "C9 agrees C3 C7"]
}

test "a tax under a total that stands above its lines belongs with those lines" {
  groups = "小計 | 880; 消費税 | 80; 鋼材 | 800; 中計 | 880; 小計 | 55; 消費税 | 5; 鉄板 | 50"
  expect totals_of("{groups}; 中計 | 55")
    == ["B2 agrees B3:B4", "B5 agrees B3:B4", "B6 agrees B7:B8", "B9 agrees B7:B8"]
}

const two_groups = "鋼材 | 800; 小計 | 800; 鉄板 | 100; 小計 | 100"

test "a wrong plain 計 under an adjustment covers the closest level, or on a tie the narrower" {
  top = "{two_groups}; 消費税 | 90; {each("", "※端数切捨", "うち消費税 | 5")}"
  expect totals_of("{top}; 税込合計 | 591")[2] == "B8 mismatch B2 B4 B6"
  expect totals_of("{top}; 税込合計 | 590")[2] == "B8 mismatch B4 B6"
  expect totals_of("{top}; 税抜合計 | 899")[2] == "B8 mismatch B2 B4"
}

test "the narrower level wins a tie even if it's the less likely" {
  expect totals_of("鋼材 | 100; 銅線 | 200; 鉄板 | 300; 亜鉛 | 50; 運賃 | 10; 計 | 360")
    == ["B7 mismatch B5:B6"]
}

test "any other wrong total keeps its likeliest level" {
  expect totals_of("{two_groups}; 消費税 | 90; 小計 | 991")[2] == "B7 mismatch B4 B6"
  expect totals_of("{two_groups}; 消費税 | 90; 銅線 | 5; 計 | 996")[2] == "B8 mismatch B7"
  expect totals_of("{two_groups}; 消費税 | 90; 平均 | 5; 計 | 991")[3] == "B8 mismatch B4 B6"
}

test "only the last amount of money chooses the closest level" {
  groups = "鋼材 | 8 | 800\n小計 | 8 | 800\n鉄板 | 1 | 100\n小計 | 1 | 100\n運賃 | 1 | 90"
  headings = each("数量 | 金額", "運賃 | 金額", "4月 | 5月")
  expect totals(report_of("品名 | {headings}\n{groups}\n計 | 2 | 991"))[4..]
    == ["B7 mismatch B2 B4 B6", "C7 mismatch C2 C4 C6"]
  expect totals(
    report_of("品名 | {each("数量 | 重量", "4月(t) | 5月(t)")}\n{groups}\n計 | | 991")
  )[4] == "C7 mismatch C4 C6"
}

test "合計(税抜), a merged 消費税 and 合計(税込) add up" with scenarios {
  slip = """
    品名          | 数量 | 単価   | 金額
    鋼材          | 10   | 80,000 | 800,000
    銅線          | 5    | 1,200  | 6,000
    合計（税抜）  | 15   |        | 806,000
    消費税（10%） | <    | <      | 80,600
    合計（税込）  | 15   |        | 886,600
    """
  result = run("--csv totals", [slip])
  expect (result.exit_code, result.stderr) == (0, "")
  expect result.stdout.lines()[1..] == [
    `S,A1:D6,合計(税抜),label,数量,B4,15,15,,agrees,15,0,B2:B3,`,
    `S,A1:D6,合計(税抜),label,金額,D4,"806,000",806000,,agrees,806000,0,D2:D3,`,
    `S,A1:D6,合計(税込),label,数量,B6,15,15,,agrees,15,0,B2:B3,`,
    `S,A1:D6,合計(税込),label,金額,D6,"886,600",886600,,agrees,886600,0,D2:D3 D5,`,
  ]
}

test "charges may have their own 小計, and 消費税合計 may be the tax itself" with scenarios {
  slip = """
    品名       | 数量 | 金額
    鋼材       | 100  | 800,000
    うち輸出   | 40   | 320,000
    銅線       | 50   | 6,000
    小計       | 150  | 806,000
    運賃       |      | 20,000
    保険料     |      | 1,500
    小計       |      | 21,500
    消費税合計 |      | 82,750
    合計       | 150  | 910,250
    """
  result = run("--csv totals", [slip])
  expect (result.exit_code, result.stderr) == (0, "")
  expect result.stdout.lines()[1..] == [
    `S,A1:C10,小計,label,数量,B5,150,150,,agrees,150,0,B2 B4,`,
    `S,A1:C10,小計,label,金額,C5,"806,000",806000,,agrees,806000,0,C2 C4,`,
    `S,A1:C10,小計,label,金額,C8,"21,500",21500,,agrees,21500,0,C6:C7,`,
    `S,A1:C10,合計,label,数量,B10,150,150,,agrees,150,0,B2 B4,`,
    `S,A1:C10,合計,label,金額,C10,"910,250",910250,,agrees,910250,0,C2 C4 C6:C7 C9,`,
  ]
}

test "each customer has a tax, and the foot has totals without it, of it and with it"
    with scenarios {
  slip = """
    日付 | 得意先      | 品名        | 数量 | 金額
    4/1  | 山田商事    | 鋼材        | 10   | 800,000
    "    | "           | 運賃        |      | 20,000
         | 山田商事 計 |             |      | 820,000
         |             | 消費税(10%) |      | 82,000
         |             | 税込計      |      | 902,000
    4/2  | 鈴木商会    | 銅線        | 5    | 6,005
         | 鈴木商会 計 |             |      | 6,005
         |             | 消費税(10%) |      | 600
         |             | 税込計      |      | 6,605
         |             | 税抜合計    |      | 826,005
         |             | 消費税合計  |      | 82,600
         |             | 税込合計    |      | 908,605
    """
  result = run("--csv totals", [slip])
  expect (result.exit_code, result.stderr) == (0, "")
  expect result.stdout.lines()[1..] == [
    `S,A1:E13,山田商事 計,label,金額,E4,"820,000",820000,,agrees,820000,0,E2:E3,`,
    `S,A1:E13,税込計,arithmetic,金額,E6,"902,000",902000,,agrees,902000,0,E2:E3 E5,`,
    `S,A1:E13,鈴木商会 計,label,金額,E8,"6,005",6005,,agrees,6005,0,E7,`,
    `S,A1:E13,税込計,arithmetic,金額,E10,"6,605",6605,,agrees,6605,0,E7 E9,`,
    `S,A1:E13,税抜合計,label,金額,E11,"826,005",826005,,agrees,826005,0,E2:E3 E7,`,
    `S,A1:E13,消費税合計,label,金額,E12,"82,600",82600,,agrees,82600,0,E5 E9,`,
    `S,A1:E13,税込合計,label,金額,E13,"908,605",908605,,agrees,908605,0,E2:E3 E5 E7 E9,`,
  ]
}

test "a 小計 doesn't cover the tax of the group before it, but the 合計 does" with scenarios {
  slip = """
    得意先   | 品名        | 金額
    山田商事 | 鋼材        | 800,000
    "        | 銅線        | 6,000
             | 小計        | 806,000
             | 値引        | △6,000
             | 消費税(10%) | 80,000
    鈴木商会 | 鉄板        | 90,000
    "        | 亜鉛        | 12,000
             | 小計        | 102,000
             | 消費税(10%) | 10,200
             | 合計        | 992,200
    """
  result = run("--csv totals", [slip])
  expect (result.exit_code, result.stderr) == (0, "")
  expect result.stdout.lines()[1..] == [
    `S,A1:C11,小計,label,金額,C4,"806,000",806000,,agrees,806000,0,C2:C3,`,
    `S,A1:C11,小計,label,金額,C9,"102,000",102000,,agrees,102000,0,C7:C8,`,
    `S,A1:C11,合計,label,金額,C11,"992,200",992200,,agrees,992200,0,C2:C3 C5:C8 C10,`,
  ]
}

test "a 税込合計 that's 1 too many is said to be 1 off" with scenarios {
  slip = """
    品名     | 金額
    鋼材     | 800,000
    銅線     | 6,000
    小計     | 806,000
    鉄板     | 90,000
    亜鉛     | 12,000
    小計     | 102,000
    消費税   | 90,800
    税込合計 | 998,801
    """
  result = run("--csv totals", [slip])
  expect result.stdout.lines()[1..] == [
    `S,A1:B9,小計,label,金額,B4,"806,000",806000,,agrees,806000,0,B2:B3,`,
    `S,A1:B9,小計,label,金額,B7,"102,000",102000,,agrees,102000,0,B5:B6,`,
    `S,A1:B9,税込合計,label,金額,B9,"998,801",998801,,mismatch,998800,1,B2:B3 B5:B6 B8,`,
  ]
  expect result.exit_code == 1
  expect result.stderr
    == "plainrows: S!B9: the total is 998,801, but the sum of B2:B3 B5:B6 B8 is 998800, a difference of 1\n"
}
