import ./drawing { cells_of, draw }
import ./export { Sheet }

fn parts_of(sheet: Sheet) -> Parts { split_headings(cells_of(sheet)) else panic("it's a table") }

fn headings_of(sheet: Sheet) -> Text {
  parts_of(sheet).headings.map(heading => "{heading.cell.text}@{heading.reach}").join(" ")
}

test "merged headings go several levels deep" {
  sheet = draw("""
    品名 | 上期 | <    | <
    ^    | 東京 | <    | 大阪
    ^    | 陸   | 海   | ^
    鋼材 | 1    | 5    | 3
    """)
  expect headings_of(sheet) == "品名@A1:A3 上期@B1:D1 東京@B2:C2 大阪@D2:D3 陸@B3 海@C3"
}

test "a row that divides a wider heading is a heading, even if it's years" {
  expect headings_of(draw(" | 出荷 | <\n品名 | 陸 | 海\n鋼材 | 1 | 5"))
    == "出荷@B1:C1 品名@A2 陸@B2 海@C2"
  expect headings_of(draw("品名 | 出荷 | <\n | 2025 | 2026\n鋼材 | 1 | 5"))
    == "品名@A1 出荷@B1:C1 2025@B2 2026@C2"
}

test "a row of units is a heading" {
  expect headings_of(draw("品名 | 重量\n | (kg)\n鋼材 | 1")) == "品名@A1 重量@B1 (kg)@B2"
}

test "a first shipment with no figures isn't a heading" {
  first = each("金属 | 鋼材 |", "金属 | 鋼材 | 未定")
  expect headings_of(draw("品名 | < | 数量\n{first}\n金属 | 銅線 | 5")) == "品名@A1:B1 数量@C1"
}

test "a box stands in for a merge, and a blank with no box doesn't" {
  picture = "品名 | 4月 | \n | 陸 | 海\n鋼材 | 1 | 5"
  expect headings_of(draw(picture, ruled: ["A1:C3"], boxed: ["B1:C1"]))
    == "品名@A1 4月@B1:C1 陸@B2 海@C2"
  expect headings_of(draw(picture)) == "品名@A1 4月@B1 陸@B2 海@C2"
}

test "a heading may take two lines of one box" {
  sheet = draw("仕向 | 東京\n地 | 本店\n釜山 | 5", ruled: ["A3:B3"], boxed: ["A1:A2", "B1:B2"])
  expect headings_of(sheet) == "仕向@A1 東京@B1 地@A2 本店@B2"
}

test "a corner's remark and a page's repeated headings are set aside" {
  parts = parts_of(draw("単位:kg | 4月 | 5月\n鋼材 | 1 | 5\n | 4月 | 5月\n銅線 | 2 | 6"))
  expect parts.notes.map(cell => "{cell.at}") == ["A1"]
  expect parts.repeated_headings.map(cell => "{cell.at}") == ["B3", "C3"]
  expect parts.body.size == 6
}

test "figures with no headings, and headings with no body, aren't a table" {
  expect split_headings(cells_of(draw(each("鋼材 | 10\n銅線 | 20", "品名 | 数量")))) is none
}

test "years and months are headings in the orders that reports use" {
  years = each("2025 | 2026 | 2025 | 2026", "2026 | 2025 | 2026 | 2025", "11 | 12 | 1 | 2")
  expect parts_of(draw(" | 陸 | < | 海 | <\n品名 | {years}\n鋼材 | 1 | 5 | 3 | 9")).body.size == 5
}
