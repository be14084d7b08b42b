import server/scenarios
import ./command { run }
import ./summary { adjustments, cells_classed, report_of, shipments, totals }

test "only the cell under 品名 is the label, unless that's blank" {
  report = report_of("""
    得意先         | {each("品名", "品 目", "商品名(規格)", "DESCRIPTION")} | 金額 | 備考
    Nippon Freight | 鋼材 | 800 | 着払運賃
    山田商事       | 送料 | 20
    保険料         |      | 5   | 値引
    鈴木商会       |      | 7   | 着払運賃
    """)
  expect adjustments(report)
    == ["charge 送料: 得意先=山田商事, 金額=20", "charge 保険料: 金額=5, 備考=値引"]
  expect shipments(report).size == 2 and report.messages() == []
}

test "of several cells that fit, the label is the last of the first kind" {
  report = report_of("""
    区分           | 摘要     | 金額
    鋼材           | 厚板     | 800
    Nippon Freight | 海上運賃 | 20
    値引           | 運賃     | -5
    """)
  expect report.adjustments.map(row => row.label) == ["海上運賃", "海上運賃", "値引", "値引"]
}

test "a label is data wherever it stands, and is no unit and in no total" {
  line = each("運賃(4月) | < | <", " | 運賃(4月) |", " | | 運賃(4月)", " | 運賃(4月) | <")
  report =
    report_of("品名 | 数量 | 単位 | 金額\n鋼材 | 3 | t | 800\n{line} | 20\n合計 | 3 | t | 820")
  expect adjustments(report) == ["charge 運賃(4月): 金額=20"]
  expect report.cells.filter(cell => cell.cell.top == 3).all(cell => cell.class == "data")
  expect totals(report) == ["B4 agrees B2", "D4 agrees D2:D3"]
  expect report.totals.all(total => total.left_out == "") and report.messages() == []
}

test "a label in the 単位 column doesn't start a further line of a total" {
  report =
    report_of("品名 | 数量 | 単位 | 金額\n鋼材 | 3 | t | 800\n小計 | 3 | t | 800\n | 1 | 運賃 | 20")
  expect report.adjustments.map(row => (row.text, row.unit)) == [("1", none), ("20", none)]
}

test "a line has the row headings that it would have as a shipment" {
  report = report_of(" | | 4月 | 5月\n【東】\n横浜 | 鋼材 | 8 | 30\n^ | 運賃 | 1 | 5")
  expect report.adjustments.map(row => row.row_headings) == List.filled(2, "【東】 / 横浜 / 運賃")
  expect cells_classed(report, "data") == "C3 D3 B4 C4 D4"
}

test "a label alone is a note, which a ditto mark under it still repeats" {
  report =
    report_of("港 | 品名 | 金額\n横浜 | 鋼材 | 800\n | 保険料\n\" | \" | 5\n | | 消費税(10%)")
  expect cells_classed(report, "note") == "B3 C5"
  expect adjustments(report) == ["charge 保険料: 港=横浜, 金額=5"]
}

test "a label alone doesn't take a footnote's unit for itself" {
  report = report_of("品名 | 金額\n【横浜】\n鋼材 | 800\n保険料\n※単位:円")
  expect report.rows.filter_map(row => row.unit) == ["円"]
}

test "an adjustment is never in doubt, even below the final total or if it adds up" {
  report = report_of("品名 | 金額\n鋼材 | 100\n銅線 | 200\n運賃 | 300\n合計 | 600\n値引 | △50")
  expect adjustments(report) == ["charge 運賃: 金額=300", "discount 値引: 金額=-50"]
  expect report.messages() == []
}

test "totals cover adjustments with their printed signs, but no included line" {
  report = report_of("""
    品名     | 金額
    鋼材     | 800
    うち輸出 | 300
    値引     | 10
    割引     | △30
             | 780
    うち輸出 | 20※
    合計     | 780
    """)
  expect totals(report) == ["B6 agrees B2 B4:B5", "B8 agrees B2 B4:B5"]
  expect report.totals.all(total => total.left_out == "") and report.messages() == []
}

test "no total covers a rate, but text that may hide an amount is still reported" {
  top = "品名 | 数量 | 単位 | 金額\n鋼材 | 3 | | 800"
  rate = each("5% |", "(5%) |", "料率 5% |", "5 | %")
  report = report_of("{top}\n手数料 | {rate} | 40\n合計 | 3 | | 840")
  expect report.totals.map(total => (total.added, total.left_out)) == [("B2", ""), ("D2:D3", "")]
  expect report_of("{top}\n手数料 | | | 40(5%)\n合計 | 3 | | 800").messages()
    == ["S!D4: the total is 800, but it leaves out text that has a digit: D3"]
}

test "a column of totals is checked across an adjustment, and down past an included line" {
  report = report_of("""
    品名     | 4月 | 5月 | 計
    鋼材     | 100 | 300 | 400
    うち輸出 | 10  | 30  | 41
    手数料   | 5%  | 15  | 15
    合計     | 100 | 315 | 415
    """)
  expect totals(report)[1..3] == ["D3 mismatch B3:C3", "D4 agrees C4"]
  expect totals(report)[3..] == ["B5 agrees B2", "C5 agrees C2 C4", "D5 agrees D2 D4"]
}

test "a total above its lines, or in a later part of its table, covers adjustments too" {
  lines = "鋼材 | 800\nうち輸出 | 300\n運賃 | 20"
  expect totals(report_of("品名 | 金額\n合計 | 820\n{lines}")) == ["B2 agrees B3 B5"]
  expect totals(report_of("品名 | 金額\n{lines}\n\n品名 | 金額\n銅線 | 5\n合計 | 825"))
    == ["B8 agrees B2 B4 B7"]
}

test "a slip's discount, freight and tax are listed apart from its shipments" with scenarios {
  slip = """
    品名           | 数量 | 単位 | 単価   | 金額    | 備考
    鋼材（運賃込） | 10   | トン | 80,000 | 800,000
    うちわ         | 50   | 本   | 120    | 6,000   | 着払運賃
    小計           |      |      |        | 806,000
    出精値引き     |      |      |        | △6,000
    海上運賃       | 1    | 式   | 20,000 | 20,000  | 横浜発
    保険料
    消 費 税       |      |      | 10%    | 82,000
    ご請求額       |      |      |        | 902,000
    （うち消費税） |      |      |        | 82,000
    """
  result = run("--csv shipments", [slip])
  expect (result.exit_code, result.stderr) == (0, "")
  expect result.stdout.lines() == [
    `sheet,table,title,shipment,row_headings,doubt,品名,数量,数量 unit,単位,単価,金額,備考`,
    `S,A1:F10,,A2:F2,,,鋼材(運賃込),10,トン,トン,80000,800000,`,
    `S,A1:F10,,A3:F3,,,うちわ,50,本,本,120,6000,着払運賃`,
  ]
  other = run("--csv adjustments", [slip])
  expect (other.exit_code, other.stderr) == (0, "")
  expect other.stdout.lines() == [
    `sheet,table,line,row_headings,kind,label,heading,cell,source,text,number,unit,rate,base,base_cells,status`,
    `S,A1:F10,A5:F5,,discount,出精値引き,金額,E5,E5,"△6,000",-6000,,,,,`,
    `S,A1:F10,A6:F6,,charge,海上運賃,数量,B6,B6,1,1,式,,,,`,
    `S,A1:F10,A6:F6,,charge,海上運賃,単位,C6,C6,式,,,,,,`,
    `S,A1:F10,A6:F6,,charge,海上運賃,単価,D6,D6,"20,000",20000,,,,,`,
    `S,A1:F10,A6:F6,,charge,海上運賃,金額,E6,E6,"20,000",20000,,,,,`,
    `S,A1:F10,A6:F6,,charge,海上運賃,備考,F6,F6,横浜発,,,,,,`,
    `S,A1:F10,A8:F8,,tax,消 費 税,単価,D8,D8,10%,10,%,,,,`,
    `S,A1:F10,A8:F8,,tax,消 費 税,金額,E8,E8,"82,000",82000,,10,820000,E2:E3 E5:E6,agrees`,
    `S,A1:F10,A10:F10,,included,(うち消費税),金額,E10,E10,"82,000",82000,,,,,`,
  ]
}
