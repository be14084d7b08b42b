// A table has to read the same whether or not it has rules, and whether or not it touches another.
import ./drawing { filled_in }
import ./summary { report_of, values_in }

// Each has two forms, which differ where the picture has X and Y.
table Top     | picture: Str                             | first: (Str, Str) | second: (Str, Str) {
  one_level   | "品名 | X | Y"                           | ("4月", "5月")    | ("6月", "7月")
  upper       | "品名 | X | Y\n^ | 数量 | 数量"          | ("東京", "大阪")  | ("釜山", "上海")
  lower       | "品名 | 出荷 | <\n^ | X | Y"             | ("4月", "5月")    | ("5月", "4月")
  third_level | "品名 | 出荷 | <\n^ | 陸 | <\n^ | X | Y" | ("上旬", "中旬")  | ("上旬", "下旬")
  units       | "品名 | 重量 | 金額\n | X | Y"           | ("(t)", "(円)")   | ("(kg)", "(円)")
  one_unit    | "品名 | 重量 | 金額\n | X | Y"           | ("(t)", "")       | ("(kg)", "")
  no_corner   | " | X | Y"                               | ("東京", "大阪")  | ("釜山", "上海")
  years       | " | X | Y"                               | ("2023", "2024")  | ("2025", "2026")
}

table Caption | picture: Str {
  nothing     | ""
  title       | "X\n"
  unit        | " | | 単位:Y\n"
  both        | "X | | 単位:Y\n"
  title_first | "X\n | | 単位:Y\n"
  bracketed   | "X | | (Y)\n"
  split       | "X | 単位 | Y\n"
  unit_first  | " | | 単位:Y\nX\n"
}

data Stacked { is_second_form: Bool, has_total: Bool }

test "tables that touch top to bottom are read as each is alone" (
  top: Top,
  caption: Caption,
  first: Stacked,
  second: Stacked,
  third: Stacked,
) {
  var pictures = List<Text>()
  for index, stacked in [first, second, third] {
    above = filled_in(caption.picture, [("横浜", "t"), ("神戸", "kg"), ("清水", "箱")][index])
    headings = filled_in(top.picture, if stacked.is_second_form { top.second } else { top.first })
    total = if stacked.has_total { "\n合計 | {index + 30} | 12" } else { "" }
    pictures.push("{above}{headings}\n鋼材 | {index + 10} | 5\n銅線 | 20 | 7{total}")
  }

  expect values_in(report_of(pictures.join("\n")))
    == pictures.flat_map(picture => values_in(report_of(picture)))
}

test "a table is read the same with rules and without" {
  heading = "{each("重量", "出荷量")}{each("", "(kg)", "(単位:kg)", "【単位:kg】")}"
  top = each(
    "品名 | {heading} | 金額",
    "品名 | 4月(単位:kg) | 5月(単位:kg)",
    "品名 | 9:00 | 12:00",
    "品名 | {heading} | <\n{each("", "^")} | 4月 | 5月",
  )
  caption = each("", "出荷表 | | 担当:山田", "出荷表(単位:t) | | 4月分", "発行 9:00 | | No:15")
  picture = "{caption}\n{top}\n鋼材 | 10 | 5\n銅線 | 25 | 7"
  ruled = values_in(report_of(picture, ruled: ["A2:C9"]))
  expect values_in(report_of(picture)) == ruled and ruled.size == 6
}
