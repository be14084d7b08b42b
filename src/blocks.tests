import ./drawing { cells_of, draw }
import ./export { Sheet }

// Lists the blocks, and then the loose cells.
fn layout_of(sheet: Sheet) -> Text {
  layout = find_blocks(cells_of(sheet))
  blocks = layout.blocks.map(block => "{bounds_of(filled(block.cells))}")
  loose = layout.loose.sorted_by(cell => (cell.at.top, cell.at.left)).map(cell => "{cell.at}")
  "{blocks.join(" ")}; {loose.join(" ")}".trim()
}

test "tables side by side are found under one title, with or without rules" {
  picture = """
    出荷表 | <    | < | <    | <
    横浜   |      |   | 神戸 | 単位:kg
    品名   | 数量 |   | 品名 | 数量
    鋼材   | 10   |   | 銅線 | 5
    ※速報  | <    | < | 鋼材 | 6
    """
  sheet = if each(true, false) { draw(picture, ruled: ["A3:B4", "D3:E5"]) } else { draw(picture) }
  expect layout_of(sheet) == "A3:B4 D3:E5; A1:E1 A2 D2 E2 A5:C5"
}

test "an empty row ends a table only if new headings follow" {
  sheet = draw("""
    品名 | 数量
    鋼材 | 10

    銅線 | 20

    品名 | 2025 | 2026
    鋼材 | 1    | 5
    """)
  expect layout_of(sheet) == "A1:B4 A6:C7;"
}

test "a shipment after an empty row isn't headings for having 1, 2 and 3" {
  top = "港 | 4月 | 5月 | 計\n横浜 | 10 | 5 | 15"
  rest = "\n清水 | 4 | 4 | 8"
  expect layout_of(draw("{top}\n\n{each("神戸", "横浜")} | 1 | 2 | 3{rest}")) == "A1:D5;"
  expect layout_of(draw("{top}\n\n\n小計 | {each("1 | 2 | 3", "2025 | 2026")}{rest}")) == "A1:D6;"

  beside = "港 | 4月 | 5月 | 計 | | 港 | 数量\n横浜 | 10 | 5 | 15 | | 合計 | 0"
  expect layout_of(draw("{beside}\n\n神戸 | 1 | 2 | 3{rest}")) == "A1:D5 F1:G2;"

  headings = each("港 | 1 | 2 | 3", "品名 | 1 | 2 | 3", " | 1 | 2 | 3", "船名 | 2025 | 2026 | 2027")
  expect layout_of(draw("{top}\n\n{headings}{rest}")) == "A1:D2 A4:D5;"
  expect layout_of(draw("{top}\n\n船名 | 1 | 2 | 3 | 4{rest}")) == "A1:D2 A4:E5;"
  expect layout_of(draw("{top}\n合計 | 10 | 5 | 15\n\n船名 | 1 | 2 | 3{rest}")) == "A1:D3 A5:D6;"
}

test "tables side by side may both start a section after an empty row" {
  sections = each("【輸出】 | | | 【輸出】", "輸出 | < | | 輸出 | <")
  sheet =
    draw("品名 | 数量 | | 品名 | 数量\n鋼材 | 1 | | 銅線 | 5\n\n{sections}\n鉛 | 9 | | 錫 | 4")
  expect layout_of(sheet) == "A1:B5 D1:E5;"
}

test "an empty column between labels and their figures is only spacing" {
  expect layout_of(draw("品名 | | 数量\n鋼材 | | 10\n銅線 | | 20")) == "A1:C3;"
}

test "rules hold a table together across empty rows and columns" {
  sheet = draw("品名 | 数量 | | 備考\n | | |\n | | |\n鋼材 | 10 | | 至急", ruled: ["A1:D4"])
  expect layout_of(sheet) == "A1:D4;"
}

test "an outline that's repeated on the cells outside it doesn't join two tables" {
  var sheet = draw("品名 | 数量 | | 品名 | 数量\n鋼材 | 1 | | 銅線 | 2", ruled: ["A1:E2"])
  for edit cell in sheet.cells {
    if cell.at.left == 3 { cell.borders = export.Borders { left: :thin, right: :thin } }
  }

  expect layout_of(sheet) == "A1:B2 D1:E2;"
}

test "a heading over some of the columns isn't taken for a title" {
  sheet = draw("""
    出荷表 |      | 4月1日
           | 出荷 | <
    品名   | 数量 | 金額
    鋼材   | 10   | 500
    担当:山田
    """)
  expect layout_of(sheet) == "A2:C4; A1 C1 A5"
}

test "a sheet with nothing in it has no blocks" {
  expect layout_of(draw(each("", " | \n | "), ruled: ["A1:B2"])) == ";"
}

test "tables that touch side by side are cut where the first heading comes again" {
  sheet = draw(
    """
      横浜 | <    | 神戸 | <
      品名 | 数量 | 品名 | 数量
      鋼材 | 10   | 銅線 | 5
      小計 | 10   | 鉄板 | 6
      """,
    ruled: ["A1:D4"],
  )
  expect layout_of(sheet) == "A2:B4 C2:D4; A1:B1 C1:D1"
  expect layout_of(draw("4月 | < | 5月 | <\n数量 | 金額 | 数量 | 金額\n1 | 50 | 3 | 70"))
    == "A1:D3;"
}

test "a cut between tables may go through their title, but not through a heading" {
  body = "品名 | 数量 | 品名 | 数量 | 品名 | 数量\n鋼材 | 1 | 銅線 | 5 | 鉄板 | 9"
  expect layout_of(draw("東日本 | < | < | < | 西日本 | <\n{body}"))
    == "A2:B3 C2:D3 E2:F3; A1:D1 E1:F1"
  expect layout_of(draw(" | 輸出 | < | < | 国内 | <\n{body}")) == "A1:D3 E2:F3; E1:F1"

  // A ruled title comes off even if a remark that runs on makes its table look wider.
  remarked =
    draw("東日本 | < | < | < | 西日本 | <\n{body}\n※注 | < | < | < | < | <", ruled: ["A1:F4"])
  expect layout_of(remarked).ends_with("; A1:D1 E1:F1")
}

test "tables that touch top to bottom are cut at new headings, but not at a new page" {
  sheet = draw("""
    品名 | 数量
    鋼材 | 10
    品名 | 数量
    銅線 | 5
    合計 | 15
    品名 | 数量
    鉄板 | 1
    品名 | 重量
    亜鉛 | 2
    神戸 | <
    品名 | 重量
    鉛   | 3
    """)
  expect layout_of(sheet) == "A1:B5 A6:B7 A8:B9 A11:B12; A10:B10"
}

test "a total belongs to the table above it, however far down the form it's printed" {
  expect layout_of(draw("品名 | 数量\n鋼材 | 10\n\n\n\n合計 | 10")) == "A1:B6;"
}

test "a last shipment with no figures isn't a footnote when only the headings are ruled" {
  expect layout_of(draw("品名 | 数量\n鋼材 | 10\n銅線 |", ruled: ["A1:B1"])) == "A1:B3;"
}

test "tables that touch are cut if only their lower headings differ" {
  months =
    "品名 | 出荷 | <\n^ | 4月 | 5月\n鋼材 | 10 | 1\n品名 | 出荷 | <\n^ | 6月 | 7月\n銅線 | 5 | 7"
  expect layout_of(draw(months)) == "A1:C3 A4:C6;"
  expect layout_of(draw("品名 | 重量\n | (t)\n鋼材 | 10\n品名 | 重量\n | (kg)\n銅線 | 500"))
    == "A1:B3 A4:B6;"
}

test "tables that touch are cut at new headings beside an empty corner" {
  expect layout_of(draw(" | 4月 | 5月\n鋼材 | 10 | 1\n | 6月 | 7月\n銅線 | 5 | 7"))
    == "A1:C2 A3:C4;"
}

test "tables that touch are cut at a title that has a unit beside it" {
  sheet = draw("横浜 | 単位:t\n品名 | 重量\n鋼材 | 10\n神戸 | 単位:kg\n品名 | 重量\n銅線 | 500")
  expect layout_of(sheet) == "A2:B3 A5:B6; A1 B1 A4 B4"
}

test "shipments with no figures may follow each other, with an empty row before each" {
  expect layout_of(draw("品名 | 数量\n鋼材 | 未定\n\n銅線 | 少量\n\n鉄板 | 未定")) == "A1:B6;"
}

test "headings with a colon in them aren't a form's fields" {
  expect layout_of(draw("品名 | 出荷量(単位:kg) | <\n | 4月 | 5月\n鋼材 | 10 | 20")) == "A1:C3;"
  expect layout_of(draw("品名 | 9:00 | 12:00\n鋼材 | 10 | 20")) == "A1:C2;"
}

test "a plain word and a unit after an empty row don't start a section in a column of names" {
  top = "品名 | 数量\n鋼材 | 10\n\n神戸"
  expect layout_of(draw("{top}\n | 単位:kg\n銅線 | 5")) == "A1:B2 A6:B6; A4 B5"
  expect layout_of(draw("{top} | 単位:kg\n銅線 | 5")) == "A1:B2 A5:B5; A4 B4"
}
