// Generated sheets that say the same thing in different layouts, and have to be read alike.
import ./report { Report }
import ./summary { report_of }

// Gives all that's said of each value, apart from where it is.
fn values_in(report: Report) -> List<Text> {
  report.rows.map(row => {
    "{row.title else ""} [{row.row_headings}] {row.heading}={row.text}{row.unit else ""}"
  })
}

// Each has two forms, which differ where the picture has X and Y.
table Top     | picture: Str                             | first: (Str, Str) | second: (Str, Str) {
  one_level   | "品名 | X | Y"                           | ("4月", "5月")    | ("6月", "7月")
  upper       | "品名 | X | Y\n^ | 数量 | 数量"          | ("東京", "大阪")  | ("釜山", "上海")
  lower       | "品名 | 出荷 | <\n^ | X | Y"             | ("4月", "5月")    | ("5月", "4月")
  third_level | "品名 | 出荷 | <\n^ | 陸 | <\n^ | X | Y" | ("上旬", "中旬")  | ("上旬", "下旬")
  units       | "品名 | 重量 | 金額\n | X | Y"           | ("(t)", "(円)")   | ("(kg)", "(円)")
  one_unit    | "品名 | 重量 | 金額\n | X | Y"           | ("(t)", "")       | ("(kg)", "")
  no_corner   | " | X | Y"                               | ("東京", "大阪")  | ("釜山", "上海")
  years       | " | X | Y"                               | ("2023", "2024")  | ("2025", "2026")
}

table Caption | picture: Str {
  nothing     | ""
  title       | "X\n"
  unit        | " | | 単位:Y\n"
  both        | "X | | 単位:Y\n"
  title_first | "X\n | | 単位:Y\n"
  unit_first  | " | | 単位:Y\nX\n"
}

fn filled_in(picture: Str, words: (Str, Str)) -> Text {
  picture.replace("X", words.0).replace("Y", words.1)
}

data Stacked { is_second_form: Bool, has_total: Bool }

test "tables that touch top to bottom are read as each is alone" (
  top: Top,
  caption: Caption,
  first: Stacked,
  second: Stacked,
  third: Stacked,
) {
  var pictures = List<Text>()
  for index, stacked in [first, second, third] {
    above = filled_in(caption.picture, [("横浜", "t"), ("神戸", "kg"), ("清水", "箱")][index])
    headings = filled_in(top.picture, if stacked.is_second_form { top.second } else { top.first })
    total = if stacked.has_total { "\n合計 | {index + 30} | 12" } else { "" }
    pictures.push("{above}{headings}\n鋼材 | {index + 10} | 5\n銅線 | 20 | 7{total}")
  }

  expect values_in(report_of(pictures.join("\n")))
    == pictures.flat_map(picture => values_in(report_of(picture)))
}
