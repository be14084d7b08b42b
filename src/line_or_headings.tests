// Lines that resemble headings, and headings that resemble lines.
import server/scenarios
import ./command { run }
import ./drawing { draw }
import ./report { Report, convert }
import ./summary { report_of, shipments }

// Each has a column of names, three of amounts and one of remarks.
table Top    | picture: Str {
  measures   | "品名 | 数量 | 重量 | 金額 | 備考"
  days       | "品名 | 1 | 2 | 3 | 備考"
  years      | "品名 | 2024 | 2025 | 2026 | 備考"
  with_total | "品名 | 4月 | 5月 | 合計 | 備考"
  no_corner  | " | 東京 | 大阪 | 神戸 | 備考"
  two_levels | "品名 | 出荷 | < | < | 備考\n^ | 陸 | 海 | 空 | ^"
}

// Only an amount such as 一式 shows a line to be a table's even after that seems to have ended.
table Amounts | cells: Str           | is_unmistakable: Bool {
  lump        | "一式 | | 実費"      | true
  rough       | "約10 | 少量 | 別途" | true
  uncertain   | "一式 | | 要相談"    | true
  missing     | "欠品 | |"           | false
  late        | "未着 | |"           | false
  series      | "1 | 2 | 3"          | false
}

const goods: [Str] = ["鋼材 | 5 | 7 | 12", "鉄板 | 20 | 6 | 26", "亜鉛 | 8 | 1 | 9"]

// Gives the headings of each value on the lines of `goods`.
fn headings_of_goods(report: Report) -> List<Text> {
  report.rows
    .filter(row => ["鋼材", "鉄板", "亜鉛"].any(name => row.row_headings.contains(name)))
    .map(row => "{row.heading}={row.text}")
}

fn expect_is_only_a_line(top: Top, above: [Str], line: Str, below: [Str], ruled: [Str] = []) {
  before = "{top.picture}{above.map(each => "\n{each}").join("")}"
  report = report_of("{before}\n{line}\n{below.join("\n")}", ruled)
  expect headings_of_goods(report)
    == headings_of_goods(report_of("{top.picture}\n{goods.join("\n")}"))

  row = before.count("\n") + 2
  expect report.rows.any(value => value.cell.top == row)
    or report.adjustments.any(value => value.cell.top == row)
}

const names: [Str] = ["銅線", "運賃", "電源コード", "新商品"]
const remarks: [Str] = ["", "至急", "着払運賃", "次回ロット"]

test "a shipment or a charge never changes the headings below it" {
  (top, amounts) = (each(Top.all), each(Amounts.all))
  for at in 0..goods.size {
    for name in names {
      for remark in remarks {
        line = "{name} | {amounts.cells} | {remark}"
        expect_is_only_a_line(top, goods[..at], line, goods[at..])
        expect_is_only_a_line(top, goods[..at], line, goods[at..], ruled: ["A1:E9"])
        if at > 0 {
          expect_is_only_a_line(top, goods[..at] + [""], line, goods[at..])
        }
      }
    }
  }
}

test "nor does one with an amount such as 一式 that follows the final total, or empty rows" {
  (top, amounts) = (each(Top.all), each(Amounts.all.filter(kind => kind.is_unmistakable)))
  total = "合計 | 5 | 7 | 12"
  between: List<Str> = each([total], [total, ""], ["", ""])
  remark = each(remarks)
  for name in names {
    line = "{name} | {amounts.cells} | {remark}"
    expect_is_only_a_line(top, goods[..1] + between, line, goods[1..])
  }
}

test "nor does a first one, if only the lines under the headings are ruled" {
  line = "{each(names)} | {each("一式 | | 実費", "欠品 | |", "未着 | |")} | {each(remarks)}"
  expect_is_only_a_line(:measures, [], line, goods, ruled: ["A2:E9"])
}

test "headings still start again at the first heading, at years, and after the final total" {
  (above, line) = each(
    ("", "品名 | 非課税 | 免税 | 実費"),
    ("", "品名 | 1 | 2 | 3 | 4"),
    ("", "商品コード | 1 | 2 | 3"),
    ("", "船名 | 2025 | 2026 | | 備考"),
    ("\n合計 | 5 | 7 | 12", "船名 | 1 | 2 | 3"),
    ("\n合計 | 5 | 7 | 12\n", "区分 | 非課税 | 免税 | 無償"),
  )
  report = report_of("{Top.days.picture}\n{goods[0]}{above}\n{line}\n{goods[1]}")
  expect report.rows.filter(row => row.text == "鉄板").map(row => row.heading) == [line.cut(' ').0]
}

test "a table whose only line is a charge in words doesn't take in the next one" {
  report = report_of("品名 | 数量 | 金額\n運賃 | 一式 | 実費\n品名 | 重量 | 金額\n銅線 | 5 | 7")
  expect report.rows.map(row => row.heading) == ["品名", "重量", "金額"]
}

test "words such as 実費 are still lower headings beside no name, and a footnote after the table" {
  expect report_of("品名 | 金額 | <\n | 時価 | 実費\n鋼材 | 10 | 5").rows.last()?.heading
    == "金額 / 実費"
  expect report_of("品名 | 金額\n鋼材 | 10\n合計 | 10\n\n送料 | 別途").notes.size == 2
}

test "a shipment with blank amounts isn't headings for ending as they do" {
  first = each(goods[0], "運賃 | 一式 | | 実費")
  report = report_of("{Top.measures.picture}\n{first}\n電源コード | | | | 次回ロット\n{goods[1]}")
  expect headings_of_goods(report).last_items(3) == ["数量=20", "重量=6", "金額=26"]
}

type Day = Int where 1 <= it <= 31
type DayCount = Int where 5 <= it <= 31

// A port's or a month's table, with a row of days for its headings.
data Calendar { first_day: Day, days: DayCount, has_total: Bool, has_sums: Bool, follows_gap: Bool }

fn Calendar.picture(self, name: Str) -> Text {
  days = List.filled_by(@days, at => "{@first_day + at}") + if @has_sums { ["計"] } else { [] }
  var lines: List<Text> = ["{name} | {days.join(" | ")}"]
  for (label, figure) in [("鋼材", 70), ("銅線", 5), ("合計", 75)][..if @has_total {
    3
  } else {
    2
  }] {
    sum = if @has_sums { " | {figure * @days}" } else { "" }
    lines.push("{label}{" | {figure}".repeat(@days)}{sum}")
  }

  lines.join("\n")
}

fn reading_of(report: Report) -> List<Text> {
  report.rows.map(row => "{row.heading}={row.text}")
    + report.totals.map(total => "{total.heading}={total.text} {total.status}")
    + report.messages()
}

test "each table under five or more days reads as it does alone, whatever is above it" (
  calendars: [Calendar; 2],
  first: Top?,
  is_ruled: Bool,
) {
  corners = each(["横浜", "神戸"], ["4月", "5月"], ["品名", "運賃"], ["銅線", "新商品"])
  var alone = List<Text>(), sheet = ""
  if first is some(top) { alone.push("{top.picture}\n{goods.join("\n")}") }
  sheet.add(alone.join(""))
  for at, calendar in calendars {
    alone.push(calendar.picture(corners[at]))
    sheet.add("\n{if calendar.follows_gap { "\n" } else { "" }}{calendar.picture(corners[at])}")
  }

  ruled: List<Str> = if is_ruled { ["A1:AZ30"] } else { [] }
  expect reading_of(report_of(sheet, ruled)).sorted()
    == alone.flat_map(picture => reading_of(report_of(picture))).sorted()
}

const five_days = "横浜 | 1 | 2 | 3 | 4 | 5"
const five_figures = "鋼材 | 9 | 7 | 20 | 6 | 8"

test "a port with no lines is unplaced, and neither a shipment nor the next port's headings" {
  gap = each("", "\n")
  (empty, used) = (five_days.replace("横浜", "神戸"), "{five_days}\n{five_figures}")
  report = report_of(each("{empty}\n{gap}{used}", "{used}\n{gap}{empty}"))
  expect report.rows.map(row => row.heading) == ["横浜", "1", "2", "3", "4", "5"]
  expect report.unplaced.size == 6
}

test "a shorter series is still a line, and so is a long one beside a total's label" {
  line = each(
    "銅線 | 1 | 2 | 3 | 4",
    "銅線 | 1 | 2 | 3 | 1 | 1",
    "小計 | 1 | 2 | 3 | 4 | 5",
    "山田商事計 | 1 | 2 | 3 | 4 | 5",
  )
  report = report_of("{five_days}\n{five_figures}\n{each("", "\n")}{line}\n{five_figures}")
  expect report.rows.all(row => row.table.top == 1) and report.unplaced == []
}

test "a long series doesn't cut through a label that's merged down from a line" {
  lines = "横浜 | {five_figures}\n^ | 銅線 | 1 | 2 | 3 | 4 | 5\n^ | {five_figures}"
  report = report_of("港 | 品名 | 1 | 2 | 3 | 4 | 5\n{lines}")
  expect report.rows.count(row => row.heading == "港") == 3
}

test "short series in tables side by side don't make a long one" {
  (top, line) = ("品名 | 4月 | 5月 | 6月", "鋼材 | 9 | 7 | 20")
  rows = [top, line, "", "銅線 | 1 | 2 | 3", line].map(row => "{row} | | {row}")
  expect report_of(rows.join("\n")).rows.count(row => row.text == "銅線") == 2
}

test "a table's first line may count up, if its headings don't do the same" {
  report = report_of("品名 | 月 | 火 | 水 | 木 | 金\n銅線 | 1 | 2 | 3 | 4 | 5\n{five_figures}")
  expect report.rows.filter(row => row.heading == "金").map(row => row.text) == ["5", "8"]
}

test "a separately ruled table may be headed by a series" with scenarios {
  picture = """
    品名   | 4月 | 5月 | 6月
    鋼材   | 10  | 20  | 4
    銅線   | 11  | 25  | 7

    横浜港 | 1   | 2   | 3
    釜山   | 5   | 9   | 7
    上海   | 6   | 2   | 8
    """
  result = run("--csv shipments", [picture], ruled: ["A1:D3", "A5:D7"])
  expect result.exit_code == 0
  expect result.stdout.lines() == [
    "sheet,table,title,shipment,row_headings,doubt,品名,4月,5月,6月,横浜港,1,2,3",
    "S,A1:D3,,A2:D2,,,鋼材,10,20,4,,,,",
    "S,A1:D3,,A3:D3,,,銅線,11,25,7,,,,",
    "S,A5:D7,,A6:D6,,,,,,,釜山,5,9,7",
    "S,A5:D7,,A7:D7,,,,,,,上海,6,2,8",
  ]
}

test "a line of words or a series inside a table isn't taken for headings" with scenarios {
  result = run("--csv shipments", [
    """
      品名 | 数量 | 金額 | 備考
      鋼材 | 10   | 800
      運賃 | 一式 | 実費 | 着払運賃
      鉄板 | 5    | 60
      """,
    """
      品名       | 数量 | 備考
      鋼材       | 10
      電源コード | 欠品 | 次回ロット
      鉄板       | 5
      """,
    """
      品名 | 1 | 2 | 3 | 4
      鋼材 | 5 | 7 | 4 | 1
      銅線 | 1 | 2 | 3
      鉄板 | 5 | 6 | 8
      """,
    """
      品名 | <     | 数量
      鋼材 | SS400 | 未着
      銅線 | C1100 | 20
      """,
  ])
  expect result.exit_code == 0
  expect result.stdout.lines() == [
    "sheet,table,title,shipment,row_headings,doubt,品名,数量,金額,備考,1,2,3,4,品名 (2)",
    "S,A1:D4,,A2:D2,,,鋼材,10,800,,,,,,",
    "S,A1:D4,,A4:D4,,,鉄板,5,60,,,,,,",
    "T,A1:C4,,A2:C2,,,鋼材,10,,,,,,,",
    "T,A1:C4,,A3:C3,,,電源コード,欠品,,次回ロット,,,,,",
    "T,A1:C4,,A4:C4,,,鉄板,5,,,,,,,",
    "U,A1:E4,,A2:E2,,,鋼材,,,,5,7,4,1,",
    "U,A1:E4,,A3:E3,,,銅線,,,,1,2,3,,",
    "U,A1:E4,,A4:E4,,,鉄板,,,,5,6,8,,",
    "V,A1:C3,,A2:C2,,,鋼材,未着,,,,,,,SS400",
    "V,A1:C3,,A3:C3,,,銅線,20,,,,,,,C1100",
  ]
}

test "a charge whose amounts are words is listed, whatever its remark" with scenarios {
  picture =
    "品名 | 数量 | 金額 | 備考\n鋼材 | 10 | 800\n運賃 | 一式 | 実費 | 着払運賃\n鉄板 | 5 | 60"
  result = run("--csv adjustments", [picture])
  expect (result.exit_code, result.stderr) == (0, "")
  expect result.stdout.lines()[1..] == [
    "S,A1:D4,A3:D3,,charge,運賃,数量,B3,B3,一式,,,,,,",
    "S,A1:D4,A3:D3,,charge,運賃,金額,C3,C3,実費,,,,,,",
    "S,A1:D4,A3:D3,,charge,運賃,備考,D3,D3,着払運賃,,,,,,",
  ]
}

test "each port's table keeps its own row of days" with scenarios {
  result = run("--csv shipments", [
    """
      横浜 | 1  | 2   | 3 | 4  | 5
      鋼材 | 10 | 4   | 7 | 30 | 2
      銅線 | 5  | 60  | 9 |    | 8

      神戸 | 1  | 2   | 3 | 4  | 5
      鋼材 | 3  | 300 | 2 | 6  | 19
      銅線 | 4  | 500 | 1 | 8
      """,
    """
      横浜 | 1  | 2   | 3 | 4  | 5 | 6
      鋼材 | 10 | 4   | 7 | 30 | 2 | 9
      神戸 | 1  | 2   | 3 | 4  | 5
      銅線 | 4  | 500 | 1 | 8  | 3
      """,
    """
      品名 | 1 | 2 | 3 | 4 | 5
      鋼材 | 5 | 7 | 4 | 1 | 9
      銅線 | 1 | 2 | 3 | 4
      鉄板 | 5 | 6 | 8 |   | 2
      """,
  ])
  expect result.exit_code == 0
  expect result.stdout.lines() == [
    "sheet,table,title,shipment,row_headings,doubt,横浜,1,2,3,4,5,神戸,6,品名",
    "S,A1:F3,,A2:F2,,,鋼材,10,4,7,30,2,,,",
    "S,A1:F3,,A3:F3,,,銅線,5,60,9,,8,,,",
    "S,A5:F7,,A6:F6,,,,3,300,2,6,19,鋼材,,",
    "S,A5:F7,,A7:F7,,,,4,500,1,8,,銅線,,",
    "T,A1:G2,,A2:G2,,,鋼材,10,4,7,30,2,,9,",
    "T,A3:F4,,A4:F4,,,,4,500,1,8,3,銅線,,",
    "U,A1:F4,,A2:F2,,,,5,7,4,1,9,,,鋼材",
    "U,A1:F4,,A3:F3,,,,1,2,3,4,,,,銅線",
    "U,A1:F4,,A4:F4,,,,5,6,8,,2,,,鉄板",
  ]
}

table Wordy | line: Str {
  sample    | "見本 | 釜山 | 少量 | 無償"
  insurance | "保険料 | 釜山 | 一式 | 実費"
  packing   | "梱包費 | | 一式 | 別途"
  rough     | "鉄板 | 上海 | 約10 | 約800"
  undecided | "鉄板 | 上海 | 未定 | -"
  unpriced  | "鉄板 | 上海 | 少量 |"
  unshipped | "鉄板 | 上海 | |"
}

const goods_headings: [Str] = ["品名 | 仕向地 | 数量 | 金額", "品名 | < | 数量 | 金額"]

test "a line with no figures comes out under its headings, wherever it stands" {
  var lines: List<Text> = ["鋼材 | 釜山 | 10 | 800", "銅線 | 上海 | 25 | 60", "亜鉛 | 釜山 | 7 | 9"]
  at = each(0..3)
  lines.insert(at, each(Wordy.all).line)
  expected = lines.flat_map(line => line.split('|').filter_map(part => {
    if part.is_blank() { none } else { Text(part.trim()) }
  }))

  if at > 0 and each(true, false) { lines.insert(at, "") }
  report = report_of("{each(goods_headings)}\n{lines.join("\n")}")
  values = report.rows.map(row => (row.cell.top, row.text))
    + report.adjustments
      .chunks_by(row => row.line)
      .flat_map(
        rows => [(rows[0].cell.top, rows[0].label)] + rows.map(row => (row.cell.top, row.text))
      )
  expect values.sorted_by(value => value.0).map(value => value.1) == expected
  expect report.rows.all(row => row.heading_cells is "A1" | "B1" | "A1:B1" | "C1" | "D1")
  expect report.adjustments.all(row => row.heading is "品名 (2)" | "仕向地" | "数量" | "金額")
}

test "headings aren't lost for looking like a corner's unit, or like amounts in words" {
  (top, ruled, expected): (Str, [Str], Str) = each(
    ("品名 | (kg) | <\n | 陸 | 海", [], "(kg) / 海"),
    (" | kg | <\n品名 | 陸 | 海", ["A1:C3"], "kg / 海"),
    ("品名 | 金額 | <\n | 非課税 | 免税", [], "金額 / 免税"),
    (" | 金額 | <\n品名 | 非課税 | 免税", [], "金額 / 免税"),
  )
  expect report_of("{top}\n鋼材 | 10 | 5", ruled).rows.map(row => row.heading).get(2) == expected
}

test "amounts in words beside an empty corner aren't new headings" {
  report = report_of(" | 東京 | 大阪\n鋼材 | 10 | 5\n | 約10 | 約20\n銅線 | 1 | 7")
  expect report.rows.size == 6 and report.rows.all(row => row.heading is "東京" | "大阪")
}

test "a series after an empty row is headings if its own box starts there, and else a shipment" {
  series = each("1 | 2 | 3", "11 | 12 | 1")
  title = each("", "【神戸】")
  top = "品名 | 4月 | 5月 | 6月\n鋼材 | 10 | 20 | 4"
  lower = "横浜港 | {series}\n釜山 | 5 | 9 | 7"
  between = if title == "" { "銅線 | 8 | 1 | 6\n | | |" } else { " | | |\n{title} | | |" }
  picture = "{top}\n{between}\n{lower}"
  (ranges, is_new): ([Str], Bool) = each(
    (["A1:D2", "A5:D6"], true),
    (["A5:D6"], true),
    (["A5:D5"], true),
    ([], false),
    (["A1:D2"], false),
    (["A6:D6"], false),
    (["A1:D6"], false),
  )
  sheet = if each(true, false) {
    draw(picture, ruled: ranges)
  } else {
    draw(picture, boxed: ranges)
  }

  expect convert([sheet]).rows.filter(row => row.text == "釜山").map(row => row.heading)
    == [if is_new { "横浜港" } else { "品名" }]
}

test "a ruled series after an empty row stays in its table if it's a total, or is in a ruled section" {
  rest = each("小計 | 1 | 2 | 3\n銅線 | 5 | 9 | 7", "【神戸】 | | |\n銅線 | 1 | 2 | 3")
  report =
    report_of("品名 | 4月 | 5月 | 6月\n鋼材 | 1 | 2 | 3\n\n{rest}", ruled: ["A1:D2", "A4:D5"])
  expect report.rows.map(row => "{row.table}") == List.filled(8, Text("A1:D5"))
}

test "a shipment whose amounts are in words isn't taken for headings" {
  expect shipments(report_of("品名 | 数量 | 金額\n見本 | 少量 | 無償\n銅線 | 20 | 5"))
    == ["品名=見本, 数量=少量, 金額=無償", "品名=銅線, 数量=20, 金額=5"]
  gap = each("", "\n")
  picture = "品名 | 数量 | 金額\n鋼材 | 10 | 800\n{gap}保険料 | 一式 | 実費\n銅線 | 20 | 5"
  expect summary.adjustments(report_of(picture)) == ["charge 保険料: 数量=一式, 金額=実費"]
  expect shipments(report_of(picture.replace("保険料", "検査料")))[1..]
    == ["品名=検査料, 数量=一式, 金額=実費", "品名=銅線, 数量=20, 金額=5"]
}

test "a shipment with no figures after an empty row isn't a note" {
  expect shipments(report_of("品名 | 仕向地 | 数量\n鋼材 | 釜山 | 10\n\n銅線 | 上海 | 未定"))
    == ["品名=鋼材, 仕向地=釜山, 数量=10", "品名=銅線, 仕向地=上海, 数量=未定"]
}
