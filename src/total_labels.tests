import ./drawing { cells_of, draw }

fn label_of(text: Str) -> TotalLabel? { total_label(cells_of(draw(text))[0]) }

test "a label is recognized however it's spaced or decorated" {
  expect label_of(each("小計", "小\u{3000}　計", "（小計）", "＊小計＊", "小計①", "Sub Total"))
    == TotalLabel { level: :subtotal }
  expect label_of(each("合計", "【合 計】", "合計金額", "合計 5件", "合計:"))
    == TotalLabel { level: :total }
  expect label_of(each("総計", "総合計", "総数", "Grand Total")) == TotalLabel { level: :grand }
  expect label_of(each("計", "TOTAL")) == TotalLabel { level: :plain }
}

test "a label may name its group" {
  expect label_of(each("東京小計", "小計(東京)", "【東京】小計"))
    == TotalLabel { level: :subtotal, name: "東京" }
  expect label_of(each("東京　計", "東京合計")) == TotalLabel { level: :plain, name: "東京" }
  expect label_of("４月計") == TotalLabel { level: :plain, name: "4月" }
}

test "a word that only ends in 計 is uncertain, or no label at all" {
  expect label_of(each("東京計", "照度計", "照 度 計"))?.is_certain == false
  expect label_of(each("腕時計", "温度計", "計量器", "合計機", "鋼材", "100")) is none
}

test "a label is certain with a name on either side, and with what it measures after it" {
  (word, level): (Str, Level) = each(("小計", :subtotal), ("中計", :intermediate), ("総計", :grand))
  measure = each("", "額", "金額", "数量", "重量(kg)")
  (text, name) = each(
    ("{word}{measure}", ""),
    ("東京{word}{measure}", "東京"),
    ("{word} 東京", "東京"),
    ("{word}：東京", "東京"),
    ("{word}・東京", "東京"),
    ("{word}Ａ", "a"),
  )
  label = label_of(text) else panic("{text} is a label")
  expect label.level == level and label.is_certain and (name.is_empty() or label.name == name)
}

test "every kind of summary is a label, whatever it measures" {
  before = each("", "4月", "前月")
  word = each("合計", "累計", "繰越", "平均")
  expect label_of("{before}{word}{each("", "額", "高", "分", "残高", "単価", "数量")}")?.is_certain
    == true
}

test "a label in brackets after a name is read as if a space set it apart" {
  name =
    each("佐藤物産", "鈴木商会", "田中", "林", "山田設計", "(株)丸紅", "丸紅（株）", "【神戸】")
  word = each("計", "小計", "小 計", "中計", "合計", "総計", "累計", "平均", "合計金額", "Total")
  (opening, closing) =
    each(("（", "）"), (" (", ")"), ("[", "]"), ("【", "】"), ("〔", "〕"), ("＜", "＞"))
  expected = label_of("{name} {word}") else panic("{name} {word} is a label")
  expect label_of("{name}{opening}{word}{closing}") == expected and expected.is_certain
}

test "goods in brackets don't make a label, and a label before the brackets outranks one in them" {
  expect label_of(each("部品(時計)", "計器(照度計)", "鋼材(計量済)")) is none
  expect label_of("小計(累計)")?.level == :subtotal
}

test "a label that's spaced out isn't a name with 計 set apart" {
  expect label_of(each("東京 小 計", "【東京】小 計", "東京・小 計", "東京(小 計)"))
    == TotalLabel { level: :subtotal, name: "東京" }
}

test "a label in brackets may be decorated, or have a remark after it" {
  expect label_of(each("【丸紅(計)】", "丸紅(計):", "丸紅(計)(税込)"))
    == TotalLabel { level: :plain, name: "丸紅" }
}
