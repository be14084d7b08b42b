// Lines that resemble headings, put in every place of every kind of table.
import ./report { Report }
import ./summary { report_of }

// Each has a column of names, three of amounts and one of remarks.
table Top    | picture: Str {
  measures   | "品名 | 数量 | 重量 | 金額 | 備考"
  days       | "品名 | 1 | 2 | 3 | 備考"
  years      | "品名 | 2024 | 2025 | 2026 | 備考"
  with_total | "品名 | 4月 | 5月 | 合計 | 備考"
  no_corner  | " | 東京 | 大阪 | 神戸 | 備考"
  two_levels | "品名 | 出荷 | < | < | 備考\n^ | 陸 | 海 | 空 | ^"
}

// Only an amount such as 一式 shows a line to be a table's even after that seems to have ended.
table Amounts | cells: Str           | is_unmistakable: Bool {
  lump        | "一式 | | 実費"      | true
  rough       | "約10 | 少量 | 別途" | true
  uncertain   | "一式 | | 要相談"    | true
  missing     | "欠品 | |"           | false
  late        | "未着 | |"           | false
  series      | "1 | 2 | 3"          | false
}

const goods: [Str] = ["鋼材 | 5 | 7 | 12", "鉄板 | 20 | 6 | 26", "亜鉛 | 8 | 1 | 9"]

// Gives the headings of each value on the lines of `goods`.
fn headings_of_goods(report: Report) -> List<Text> {
  report.rows
    .filter(row => ["鋼材", "鉄板", "亜鉛"].any(name => row.row_headings.contains(name)))
    .map(row => "{row.heading}={row.text}")
}

fn expect_is_only_a_line(top: Top, above: [Str], line: Str, below: [Str], ruled: [Str] = []) {
  before = "{top.picture}{above.map(each => "\n{each}").join("")}"
  report = report_of("{before}\n{line}\n{below.join("\n")}", ruled)
  expect headings_of_goods(report)
    == headings_of_goods(report_of("{top.picture}\n{goods.join("\n")}"))

  row = before.count("\n") + 2
  expect report.rows.any(value => value.cell.top == row)
    or report.adjustments.any(value => value.cell.top == row)
}

const names: [Str] = ["銅線", "運賃", "電源コード", "新商品"]
const remarks: [Str] = ["", "至急", "着払運賃", "次回ロット"]

test "a shipment or a charge never changes the headings below it" {
  (top, amounts) = (each(Top.all), each(Amounts.all))
  for at in 0..goods.size {
    for name in names {
      for remark in remarks {
        line = "{name} | {amounts.cells} | {remark}"
        expect_is_only_a_line(top, goods[..at], line, goods[at..])
        expect_is_only_a_line(top, goods[..at], line, goods[at..], ruled: ["A1:E9"])
        if at > 0 {
          expect_is_only_a_line(top, goods[..at] + [""], line, goods[at..])
        }
      }
    }
  }
}

test "nor does one with an amount such as 一式 that follows the final total, or empty rows" {
  (top, amounts) = (each(Top.all), each(Amounts.all.filter(kind => kind.is_unmistakable)))
  total = "合計 | 5 | 7 | 12"
  between: List<Str> = each([total], [total, ""], ["", ""])
  remark = each(remarks)
  for name in names {
    line = "{name} | {amounts.cells} | {remark}"
    expect_is_only_a_line(top, goods[..1] + between, line, goods[1..])
  }
}

test "nor does a first one, if only the lines under the headings are ruled" {
  line = "{each(names)} | {each("一式 | | 実費", "欠品 | |", "未着 | |")} | {each(remarks)}"
  expect_is_only_a_line(:measures, [], line, goods, ruled: ["A2:E9"])
}

test "headings still start again at the first heading, at years, and after the final total" {
  (above, line) = each(
    ("", "品名 | 非課税 | 免税 | 実費"),
    ("", "品名 | 1 | 2 | 3 | 4"),
    ("", "商品コード | 1 | 2 | 3"),
    ("", "船名 | 2025 | 2026 | | 備考"),
    ("\n合計 | 5 | 7 | 12", "船名 | 1 | 2 | 3"),
    ("\n合計 | 5 | 7 | 12\n", "区分 | 非課税 | 免税 | 無償"),
  )
  report = report_of("{Top.days.picture}\n{goods[0]}{above}\n{line}\n{goods[1]}")
  expect report.rows.filter(row => row.text == "鉄板").map(row => row.heading) == [line.cut(' ').0]
}

test "a table whose only line is a charge in words doesn't take in the next one" {
  report = report_of("品名 | 数量 | 金額\n運賃 | 一式 | 実費\n品名 | 重量 | 金額\n銅線 | 5 | 7")
  expect report.rows.map(row => row.heading) == ["品名", "重量", "金額"]
}

test "words such as 実費 are still lower headings beside no name, and a footnote after the table" {
  expect report_of("品名 | 金額 | <\n | 時価 | 実費\n鋼材 | 10 | 5").rows.last()?.heading
    == "金額 / 実費"
  expect report_of("品名 | 金額\n鋼材 | 10\n合計 | 10\n\n送料 | 別途").notes.size == 2
}

test "a shipment with blank amounts isn't headings for ending as they do" {
  first = each(goods[0], "運賃 | 一式 | | 実費")
  report = report_of("{Top.measures.picture}\n{first}\n電源コード | | | | 次回ロット\n{goods[1]}")
  expect headings_of_goods(report).last_items(3) == ["数量=20", "重量=6", "金額=26"]
}
