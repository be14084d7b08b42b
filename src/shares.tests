import ./summary { report_of }

// Gives what was checked for each total under 運賃.
fn freight_in(picture: Str) -> List<Text> {
  report_of(picture).totals.filter(total => total.heading.starts_with("運賃")).map(total => {
    aside = if total.left_out.is_empty() { "" } else { ", not {total.left_out}" }
    "{total.status} {total.added}{aside}"
  })
}

test "a shipment goes by its own unit, or its 単位 cell's, and with neither is on every line" {
  expect freight_in("""
    品名 | 単位 | 数量 | 運賃
    鋼材 | トン | 10   | 1
    銅線 | "    | 50kg | 2
    亜鉛 | kg   | 未定 | 4
    梱包 |      |      | 8
    綿布 | 箱   | 3    | 16
    合計 | t    | 10   | 9
    合計 | kg   | 50   | 14
    """)
    == ["agrees D2 D5", "agrees D3:D5"]
}

test "a line's share leaves out another currency, and a column in two currencies isn't shared" {
  top = "品名 | 数量 | 運賃\n鋼材 | 10t | 800円\n鉄板 | 4t | $7\n銅線 | 500kg | 60円"
  expect freight_in("{top}\n合計 | 14t | 800円\n合計 | 500kg | ¥60")
    == ["agrees C2, not C3", "agrees C4"]
  expect freight_in("{top}\n合計 | 14t | 860円\n合計 | 500kg | $7")
    == ["agrees C2 C4, not C3", "agrees C3, not C2 C4"]
}

test "a dash isn't a second figure" {
  expect freight_in("""
    品名 | 数量  | 運賃
    鋼材 | 10t   | 800
    銅線 | 500kg | 60
    合計 | 10t   | 860
    合計 | 500kg | -
    """)
    == ["agrees C2:C3", "unreadable C2:C3"]
}

test "the first column that tells all the lines apart decides, or else they all do" {
  top = "品名 | 数量 | 金額 | 運賃\n鋼材 | 1t | 8円 | 1\n鉄板 | 4t | $7 | 2\n銅線 | 50kg | $6 | 4"
  expect freight_in("{top}\n合計 | 5t | 8円 | 3\n合計 | 50kg | $13 | 4")
    == ["agrees D2:D3", "agrees D4"]
  expect freight_in("{top}\n合計 | 1t | 8円 | 1\n合計 | 4t | $7 | 2\n合計 | 50kg | $6 | 4")
    == ["agrees D2", "agrees D3", "agrees D4"]
}

test "each unit may have a column of its own" {
  expect freight_in("""
    品名 | 重量(t) | 重量(kg) | 運賃(円)
    鋼材 | 10      |          | 800
    銅線 |         | 500      | 60
    合計 | 10      |          | 800
    合計 |         | 500      | 60
    """)
    == ["agrees D2", "agrees D3"]
}

test "totals of different groups each have all of their group's money" {
  expect freight_in("""
    港   | 品名 | 数量  | 運賃
    横浜 | 鋼材 | 10t   | 1
    横浜 | 銅線 | 500kg | 2
    神戸 | 鋼材 | 3t    | 4
    神戸 | 綿布 | 8箱   | 8
    横浜 | 合計 | 10t   | 3
    神戸 | 合計 | 8箱   | 12
    """)
    == ["agrees D2:D3", "agrees D4:D5"]
}

test "a line's share goes on into the earlier parts of its table" {
  expect freight_in("""
    品名 | 数量(kg) | 運賃 | | 品名 | 数量(t) | 運賃
    鋼材 | 10t      | 1    | | 鉄板 | 7       | 4
    銅線 | 500      | 2    | | 銅管 | 60kg    | 8
         |          |      | | 合計 | 17      | 5
         |          |      | | 合計 | 560kg   | 10
    """)
    == ["agrees C2 G2", "agrees C3 G3"]
}

test "a group's lines are one total, whichever units the group before it has" {
  label = each("小計", "合計", "計")
  before = each("t", "kg", "箱")
  (first, second) = each(("t", "kg"), ("kg", "t"))
  expect freight_in("""
    港   | 品名    | 数量      | 運賃
    横浜 | 鋼材    | 1{before} | 1
    神戸 | 銅線    | 5{first}  | 2
    神戸 | 綿布    | 8{second} | 4
    横浜 | {label} | 1{before} | 1
    神戸 | {label} | 5{first}  | 2
    神戸 | {label} | 8{second} | 4
    """)
    == ["agrees D2", "agrees D3", "agrees D4"]
}
