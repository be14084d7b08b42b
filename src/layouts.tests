// Generated sheets that say the same thing in different layouts, and have to be read alike.
import ./drawing { draw, filled_in }
import ./report { Report, convert }
import ./summary { report_of, values_in }

// Each has two forms, which differ where the picture has X and Y.
table Top     | picture: Str                             | first: (Str, Str) | second: (Str, Str) {
  one_level   | "品名 | X | Y"                           | ("4月", "5月")    | ("6月", "7月")
  upper       | "品名 | X | Y\n^ | 数量 | 数量"          | ("東京", "大阪")  | ("釜山", "上海")
  lower       | "品名 | 出荷 | <\n^ | X | Y"             | ("4月", "5月")    | ("5月", "4月")
  third_level | "品名 | 出荷 | <\n^ | 陸 | <\n^ | X | Y" | ("上旬", "中旬")  | ("上旬", "下旬")
  units       | "品名 | 重量 | 金額\n | X | Y"           | ("(t)", "(円)")   | ("(kg)", "(円)")
  one_unit    | "品名 | 重量 | 金額\n | X | Y"           | ("(t)", "")       | ("(kg)", "")
  no_corner   | " | X | Y"                               | ("東京", "大阪")  | ("釜山", "上海")
  years       | " | X | Y"                               | ("2023", "2024")  | ("2025", "2026")
}

table Caption | picture: Str {
  nothing     | ""
  title       | "X\n"
  unit        | " | | 単位:Y\n"
  both        | "X | | 単位:Y\n"
  title_first | "X\n | | 単位:Y\n"
  bracketed   | "X | | (Y)\n"
  split       | "X | 単位 | Y\n"
  unit_first  | " | | 単位:Y\nX\n"
}

data Stacked { is_second_form: Bool, has_total: Bool }

test "tables that touch top to bottom are read as each is alone" (
  top: Top,
  caption: Caption,
  first: Stacked,
  second: Stacked,
  third: Stacked,
) {
  var pictures = List<Text>()
  for index, stacked in [first, second, third] {
    above = filled_in(caption.picture, [("横浜", "t"), ("神戸", "kg"), ("清水", "箱")][index])
    headings = filled_in(top.picture, if stacked.is_second_form { top.second } else { top.first })
    total = if stacked.has_total { "\n合計 | {index + 30} | 12" } else { "" }
    pictures.push("{above}{headings}\n鋼材 | {index + 10} | 5\n銅線 | 20 | 7{total}")
  }

  expect values_in(report_of(pictures.join("\n")))
    == pictures.flat_map(picture => values_in(report_of(picture)))
}

table Wordy | line: Str {
  sample    | "見本 | 釜山 | 少量 | 無償"
  insurance | "保険料 | 釜山 | 一式 | 実費"
  packing   | "梱包費 | | 一式 | 別途"
  rough     | "鉄板 | 上海 | 約10 | 約800"
  undecided | "鉄板 | 上海 | 未定 | -"
  unpriced  | "鉄板 | 上海 | 少量 |"
  unshipped | "鉄板 | 上海 | |"
}

const goods_headings: [Str] = ["品名 | 仕向地 | 数量 | 金額", "品名 | < | 数量 | 金額"]

test "a line with no figures comes out under its headings, wherever it stands" {
  var lines: List<Text> = ["鋼材 | 釜山 | 10 | 800", "銅線 | 上海 | 25 | 60", "亜鉛 | 釜山 | 7 | 9"]
  at = each(0..3)
  lines.insert(at, each(Wordy.all).line)
  expected = lines.flat_map(line => line.split('|').filter_map(part => {
    if part.is_blank() { none } else { Text(part.trim()) }
  }))

  if at > 0 and each(true, false) { lines.insert(at, "") }
  report = report_of("{each(goods_headings)}\n{lines.join("\n")}")
  values = report.rows.map(row => (row.cell.top, row.text))
    + report.adjustments
      .chunks_by(row => row.line)
      .flat_map(
        rows => [(rows[0].cell.top, rows[0].label)] + rows.map(row => (row.cell.top, row.text))
      )
  expect values.sorted_by(value => value.0).map(value => value.1) == expected
  expect report.rows.all(row => row.heading_cells is "A1" | "B1" | "A1:B1" | "C1" | "D1")
  expect report.adjustments.all(row => row.heading is "品名 (2)" | "仕向地" | "数量" | "金額")
}

test "sections govern their own shipments, whatever they're called and however they're spaced" {
  name = each("便", "商品", "運賃", "数量")
  (inner, path) = each(("", ""), ("\n【横浜】", " / 【横浜】"))
  gap = each("", "\n")
  report = report_of("""
    品名 | 数量
    輸出{name} | <{inner}
    鋼材 | 10{gap}
    国内{name} | <{inner}
    銅線 | 5
    """)
  expect values_in(report).filter(value => value.contains(" 数量="))
    == [" [輸出{name}{path} / 鋼材] 数量=10", " [国内{name}{path} / 銅線] 数量=5"]
}

test "a table is read the same with rules and without" {
  heading = "{each("重量", "出荷量")}{each("", "(kg)", "(単位:kg)", "【単位:kg】")}"
  top = each(
    "品名 | {heading} | 金額",
    "品名 | 4月(単位:kg) | 5月(単位:kg)",
    "品名 | 9:00 | 12:00",
    "品名 | {heading} | <\n{each("", "^")} | 4月 | 5月",
  )
  caption = each("", "出荷表 | | 担当:山田", "出荷表(単位:t) | | 4月分", "発行 9:00 | | No:15")
  picture = "{caption}\n{top}\n鋼材 | 10 | 5\n銅線 | 25 | 7"
  ruled = values_in(report_of(picture, ruled: ["A2:C9"]))
  expect values_in(report_of(picture)) == ruled and ruled.size == 6
}

// Where a line states its unit.
table UnitPlace | headings: Str | picture: Str {
  nowhere       | "数量"        | "X"
  in_cell       | "数量"        | "XY"
  after         | "数量 | 単位" | "X | Y"
  before        | "単位 | 数量" | "Y | X"
}

fn UnitPlace.cells(self, quantity: Str, unit: Str) -> Text { filled_in(@picture, (quantity, unit)) }

test "a line with a name of its own is a shipment, whatever its remark and wherever its unit" {
  place = each(UnitPlace.all)
  label = each("小計", "計", "釜山計")
  port = each("釜山", "\"")
  (quantity, unit) = each(("10", "t"), ("4", "t"), ("未定", ""), ("", ""))
  remark = each("", "次月繰越", "4月合計", "平均")
  report = report_of("""
    港 | 品名 | {place.headings} | 備考
    釜山 | 鋼材 | {place.cells("10", "t")} |
    {label} | | {place.cells("10", "t")} |
    {port} | 鉄板 | {place.cells(quantity, unit)} | {remark}
    """)
  expect report.rows.filter(row => row.heading is "港" | "品名").map(row => row.text)
    == ["釜山", "鋼材", "釜山", "鉄板"]
}

test "a total whose label is left blank is never exported without a doubt, even if it's wrong" {
  place = each(UnitPlace.all)
  remark = each("", "-", "概算")
  error = each(0, 1)
  (first, rest): (Text, List<(Str, Int, Str)>) = each(
    ("", [("", 35, "t")]),
    ("合計 | | {place.cells("35", "t")}\n", [("", 500, "kg"), ("", 8, "箱")]),
    ("合計 | 鋼材 | {place.cells("35", "t")}\n", [("銅線", 500, "kg"), ("綿布", 8, "箱")]),
  )
  lines =
    rest.map(((name, sum, unit)) => " | {name} | {place.cells("{sum + error}", unit)} | {remark}")
  report = report_of("""
    港 | 品名 | {place.headings} | 備考
    横浜 | 銅線 | {place.cells("500", "kg")}
    横浜 | 綿布 | {place.cells("8", "箱")}
    神戸 | 鋼材 | {place.cells("10", "t")}
    神戸 | 鋼材 | {place.cells("25", "t")}
    {first}{lines.join("\n")}
    """)
  expect report.rows.all(row => (row.doubt is none) == (row.cell.top <= 5))
}

table Shipped | text: Str | number: Int? {
  figure      | "7"       | 7
  blank       | ""        | none
  dash        | "-"       | none
  words       | "欠航"    | none
}

// Each line has a figure in its `steady` column.
test "a column of totals adds or lists every month on its line" (
  lines: [[Shipped; 3]; 4],
  steady: u8,
) {
  months = each("4月 | 5月 | 6月", "上旬 | 中旬 | 下旬", "4/1 | 4/2 | 4/3", "2024 | 2025 | 2026")
  (other, value) = each(("", ""), ("平均 |", "3 |"), ("前年比 |", "95% |"), ("累計 |", "90 |"))
  var picture = "品名 | {months} | {other} 合計", expected = List<(Text?, Bool)>()
  for line in lines {
    var cells = line
    cells[steady % 3] = :figure
    picture.add("\n鋼材 | {cells.map(cell => cell.text).join(" | ")} | {value} 100")
    expected.push(
      ("{cells.sum(cell => cell.number else 0)}", cells.any(cell => cell is :dash | :words))
    )
  }

  expect report_of(picture).totals.map(total => (total.sum, not total.left_out.is_empty()))
    == expected
}

test "a note gives its unit to the amounts that it suits, and no other word as a unit" {
  (unit, expected): (Str, List<Text?>) = each(
    ("トン", ["トン", none]),
    ("束", ["束", none]),
    ("千円", [none, "千円"]),
    ("€", [none, "€"]),
    ("千円、束", ["束", "千円"]),
    ("円・ドラム", ["ドラム", "円"]),
  )
  aside = each("", "、税込", "・税抜", " 4月1日現在", "(四捨五入)", " 速報値")
  note = each("単位:{unit}{aside}", "(単位 {unit}{aside})", "※単位は{unit}{aside}")
  report = report_of("{each("", " | | ")}{note}\n品名 | 数量 | 金額\n鋼材 | 3 | 7")
  expect report.rows[1..].map(row => row.unit) == expected
}

test "a unit that's alone in a corner is read as if 単位 stood before it" {
  unit = each("トン", "kg", "千円", "箱")
  note = each(" | ({unit})", " | 【{unit}】", "単位 | {unit}", "単位: | {unit}")
  table = "\n品名 | 4月 | 5月\n鋼材 | 3 | 7"
  ruled: [Str] = if each(true, false) { ["A3:C4"] } else { [] }
  expect values_in(report_of("横浜\n | {note}{table}", ruled))
    == values_in(report_of("横浜\n | | 単位:{unit}{table}"))
}

test "each subtotal has its own group, whichever groups are empty" (
  sizes: [u8; 4],
  is_above: Bool,
) {
  nothing = each("0", "-", "")
  var lines: List<Text> = ["品名 | 数量"], expected = List<Text?>()
  for group, size in sizes {
    quantities = List.filled_by(size % 3, at => 100 * group + at + 1)
    subtotal: Text = if quantities.is_empty() {
      "小計 | {nothing}"
    } else {
      "小計 | {quantities.sum()}"
    }

    shipped = quantities.map(quantity => "鋼材 | {quantity}")
    lines.append(if is_above { [subtotal] + shipped } else { shipped + [subtotal] })
    if not quantities.is_empty() { expected.push("{quantities.sum()}") }
  }

  report = report_of(lines.join("\n"))
  expect report.totals.map(total => total.sum).filter(sum => sum is not none) == expected
  expect report.totals.all(total => total.status is :agrees | :nothing_to_add)
}

test "headings aren't lost for looking like a corner's unit, or like amounts in words" {
  (top, ruled, expected): (Str, [Str], Str) = each(
    ("品名 | (kg) | <\n | 陸 | 海", [], "(kg) / 海"),
    (" | kg | <\n品名 | 陸 | 海", ["A1:C3"], "kg / 海"),
    ("品名 | 金額 | <\n | 非課税 | 免税", [], "金額 / 免税"),
    (" | 金額 | <\n品名 | 非課税 | 免税", [], "金額 / 免税"),
  )
  expect report_of("{top}\n鋼材 | 10 | 5", ruled).rows.map(row => row.heading).get(2) == expected
}

test "amounts in words beside an empty corner aren't new headings" {
  report = report_of(" | 東京 | 大阪\n鋼材 | 10 | 5\n | 約10 | 約20\n銅線 | 1 | 7")
  expect report.rows.size == 6 and report.rows.all(row => row.heading is "東京" | "大阪")
}

test "a section is read the same whether its unit is beside its name or under it" {
  name = each("【X】 |", "■X |", "X | <")
  (first, second) = (each("", "単位:t"), each("", "単位:t", "(単位:kg)"))
  gap = each("", "\n")
  readings = [" | ", "\n | | "].map(between => values_in(report_of("""
    品名 | 仕向地 | 重量
    {name.replace("X", "横浜")}{if first == "" { "" } else { between }}{first}
    鋼材 | 釜山 | 10{gap}
    {name.replace("X", "神戸")}{if second == "" { "" } else { between }}{second}
    銅線 | 上海 | 500
    """)))
  expect readings[0] == readings[1] and readings[0].size == 6
}

test "a section and its units are read the same, however they're written" {
  name = each("【X】 |", "X | <", "X |")
  note = each("単位:Y | 単位:円", "(Y) | (円)", "[Y] | [円]", "単位 | Y", "(単位 Y) |", "(Y) | <")
  (between, gap) = (each(" | ", "\n | | "), each("", "\n"))
  sections = [("横浜", "t"), ("神戸", "kg")].map(words => filled_in("{name}{between}{note}", words))
  report = report_of("""
    日付 | 品名 | 重量 | 金額
    {sections[0]}
    4/1 | 鋼材 | 10 | 800{gap}
    {sections[1]}
    4/2 | 銅線 | 500 | 60
    """)
  names = ["横浜", "神戸"].map(port => Text(name.replace("X", port).cut(' ').0))
  expect values_in(report).filter(value => value.contains(" 重量="))
    == [" [{names[0]} / 4/1 / 鋼材] 重量=10t", " [{names[1]} / 4/2 / 銅線] 重量=500kg"]
  expect report.rows.size == 8 and report.messages() == []
}

test "tables side by side may each start a section with its own unit" {
  (between, gap) = (each(true, false), each("", "\n"))
  sections = if between {
    "【A】 | 単位:t | | 【B】 | 単位:kg"
  } else {
    "【A】 | | | 【B】\n | (t) | | | (kg)"
  }

  report =
    report_of("品名 | 重量 | | 品名 | 重量\n鉛 | 1 | | 錫 | 5{gap}\n{sections}\n鉛 | 9 | | 錫 | 4")
  expect values_in(report).filter(value => value.contains(" 重量="))
    == [" [鉛] 重量=1", " [【A】 / 鉛] 重量=9t", " [錫] 重量=5", " [【B】 / 錫] 重量=4kg"]
}

test "headings and names aren't lost for looking like a section with its unit" {
  (top, expected): (Str, Str) = each(
    ("品名 | 重量 | 金額\n | [kg] | [円]", "金額 / [円]"),
    ("品名 | 重量 | 金額\n | 【正味】 | (円)", "金額 / (円)"),
    ("区分 | 重量 | 金額\n(連番) | (kg) | (円)", "金額 / (円)"),
    ("品名 | 数量 | 単価\n鉛 | 1 | 9\n\n | [kg] | [円]", "[円]"),
  )
  expect report_of("{top}\n4/1 | 10 | 5").rows.last()?.heading == expected

  merged = report_of("品名 | < | 数量 | 備考\n鋼材 | < | 10\n銅線 | < | | (箱)\n鉄板 | < | 5")
  expect merged.rows.map(row => "{row.text}{row.unit else ""}")
    == ["鋼材", "10", "銅線", "(箱)", "鉄板", "5"]
  expect values_in(report_of("品名 | 数量\n■輸出\n【箱】\n鋼材 | 10"))[1]
    == " [■輸出 / 【箱】 / 鋼材] 数量=10"
}

test "a series after an empty row is headings if its own box starts there, and else a shipment" {
  series = each("1 | 2 | 3", "11 | 12 | 1")
  title = each("", "【神戸】")
  top = "品名 | 4月 | 5月 | 6月\n鋼材 | 10 | 20 | 4"
  lower = "横浜港 | {series}\n釜山 | 5 | 9 | 7"
  between = if title == "" { "銅線 | 8 | 1 | 6\n | | |" } else { " | | |\n{title} | | |" }
  picture = "{top}\n{between}\n{lower}"
  (ranges, is_new): ([Str], Bool) = each(
    (["A1:D2", "A5:D6"], true),
    (["A5:D6"], true),
    (["A5:D5"], true),
    ([], false),
    (["A1:D2"], false),
    (["A6:D6"], false),
    (["A1:D6"], false),
  )
  sheet = if each(true, false) {
    draw(picture, ruled: ranges)
  } else {
    draw(picture, boxed: ranges)
  }

  expect convert([sheet]).rows.filter(row => row.text == "釜山").map(row => row.heading)
    == [if is_new { "横浜港" } else { "品名" }]
}

test "a ruled series after an empty row stays in its table if it's a total, or is in a ruled section" {
  rest = each("小計 | 1 | 2 | 3\n銅線 | 5 | 9 | 7", "【神戸】 | | |\n銅線 | 1 | 2 | 3")
  report =
    report_of("品名 | 4月 | 5月 | 6月\n鋼材 | 1 | 2 | 3\n\n{rest}", ruled: ["A1:D2", "A4:D5"])
  expect report.rows.map(row => "{row.table}") == List.filled(8, Text("A1:D5"))
}
