// Generated ledgers that are grouped by customer, and have to be read alike whoever that is.
import json
import server/scenarios
import ./command { run }
import ./summary { report_of, shipments, totals }

// With 計 after it, each ends as goods do, or as another label does.
table Customer | called: Str {
  firm         | "鈴木商会"
  builder      | "大林建設"
  clock        | "日本定時"
  statistics   | "丸統"
  thermometer  | "東洋温度"
  union        | "漁業組合"
  intermediate | "田中"
  subtotal     | "第一小"
  grand        | "房総"
  general      | "丸山総合"
  running      | "大累"
}

// How a group is named, where its customer is X. Only `column` gives the table one for it.
table Naming     | top: Str | has_column: Bool {
  column         | "X"      | true
  marked_section | "【X】"  | false
  merged_section | "X | <"  | false
}

// The subtotal's label, where the customer is X.
table Label | text: Str {
  joined    | "X計"
  apart     | "X 計"
  bracketed | "【X計】"
  remarked  | "X計(税込)"
}

type Place = below | spaced_below | far_below | above | before_new_page
type Count = Int where 1 <= it <= 3

// The `stray` line is another customer's, and has no subtotal of its own.
data Plan {
  naming: Naming,
  label: Label,
  place: Place,
  count: Count,
  is_wrong: Bool,
  has_stray: Bool,
  has_total: Bool,
}

fn Plan.group(self, name: Str, figures: [Int]) -> List<Text> {
  top = @naming.top.replace("X", name)
  var lines: List<Text> = if @naming.has_column { [] } else { [top] }
  for index, figure in figures {
    first: Text = if not @naming.has_column { "4/1" } else if index == 0 { top } else { "\"" }
    lines.push("{first} | 鋼材 | {figure}")
  }

  lines
}

fn Plan.picture(self, customer: Str) -> Text {
  headings = "{if @naming.has_column { "得意先" } else { "日付" }} | 品名 | 数量"
  figures = List.filled_by(@count, index => Int(3).pow(index))
  subtotal =
    "{@label.text.replace("X", customer)} | | {figures.sum() + if @is_wrong { 1 } else { 0 }}"
  var lines = [headings] + if @has_stray { @group("佐藤物産", [100]) } else { [] }
  if @place == :above { lines.push(subtotal) }
  lines.append(@group(customer, figures))
  lines.append(match @place {
    :below => [subtotal]
    :spaced_below => ["", subtotal]
    :far_below => ["", "", subtotal]
    :above => []
    :before_new_page => [subtotal, headings]
  })

  lines.append(@group("高橋製作所", [1000]))
  if @has_total {
    lines.push("合計 | | {1000 + figures.sum() + if @has_stray { 100 } else { 0 }}")
  }

  lines.join("\n")
}

// Gives the whole report and its messages, with X for the customer.
fn reading(picture: Str, customer: Str) -> Text {
  report = report_of(picture)
  "{json.encode(report)} {report.messages()}".replace(customer, "X")
}

test "a customer's subtotal is read just as it is for 山田商事, however the name ends" (
  plan: Plan,
) {
  expected = reading(plan.picture("山田商事"), "山田商事")
  for customer in Customer.all {
    expect reading(plan.picture(customer.called), customer.called) == expected
  }
}

test "a subtotal under its group covers just that group" (plan: Plan, customer: Customer) {
  report = report_of(Plan { ..plan, place: :below }.picture(customer.called))
  total = report.totals[0]
  expect total.recognized_by == :label and total.sum == ["1", "4", "13"][plan.count - 1]
  expect report.messages().size == if plan.is_wrong { 1 } else { 0 }
}

test "a name with 計 set apart is a total, even if its group is written another way" {
  name = "{each("", "株式会社 ")}{each(Customer.all).called}"
  label = each("{name} 計", "【{name} 計】", "{name} 計(税込)")
  report = report_of("得意先 | 数量\n本店 | 4\n{label} | 5\n支店 | 9\n合計 | 13")
  expect totals(report) == ["B3 mismatch B2", "B5 agrees B2 B4"]
}

test "a name that's only part of its group's has to add up, as 山田商事 does" {
  group = each("(株)X", "株式会社X", "X 東京支店", "得意先:X", "X様")
  picture = "得意先 | 数量\n{group} | 4\n\" | 7\nX計 | {each(11, 12)}"
  name = each("鈴木商会", "大林建設")
  expect reading(picture.replace("X", name), name)
    == reading(picture.replace("X", "山田商事"), "山田商事")
}

test "goods stay shipments, whatever their group is called" {
  goods = each("時計", "置時計", "基本設計", "温度計", "時 計", "温 度 計", "デジタル 時 計")
  group = each("温度", "時", "置", "基本設備", "雑貨")
  report = report_of(
    each(
      "分類 | 品名 | 数量\n{group} | 部品 | 4\n\" | {goods} | 4",
      "品名 | 数量\n【{group}】\n部品 | 4\n{goods} | 4",
    )
  )
  expect shipments(report).size == 2 and report.messages() == []
}

test "a label keeps its level beside a group whose name it only resembles" {
  (group, label) =
    each(("小", "小計"), ("小", "小 計"), ("東京小", "東京 小計"), ("東京", "東京小計"))
  report = report_of("区分 | 数量\n大 | 1\n{group} | 4\n{label} | 6")
  expect totals(report) == [if group == "東京" { "B4 mismatch B3" } else { "B4 mismatch B2:B3" }]
}

test "a heading or a title isn't a group, so 組合計 under one needs no arithmetic" {
  report = report_of("{each("\n組合", "組合\n得意先")} | 数量\n焼津 | 4\n組合計 | 5")
  expect totals(report) == ["B4 mismatch B3"]
}

test "a group is found under any headings" {
  report = report_of(" | 4月 | 5月\n佐藤 | 1\n田中 | 4\n田中計 | 4\n\n品名 | 数量\n鋼材 | 9")
  expect totals(report) == ["B4 agrees B3"]
}

test "a column of a customer's totals is found as it is for 山田商事" {
  picture = "品名 | X | < | <\n^ | 陸 | 海 | X計\n鋼材 | 1 | 4 | 5"
  report = report_of(picture.replace("X", each("山田商事", "鈴木商会", "漁業組合")))
  expect totals(report) == ["D3 agrees B3:C3"]
}

test "the subtotals of 鈴木商会 and 大林建設 aren't shipments" with scenarios {
  result = run("--csv shipments", [
    """
      得意先       | 品名 | 数量 | 金額
      山田商事     | 鋼材 | 10   | 800
      "            | 銅線 | 5    | 60
      山田商事　計 |      | 15   | 860
      鈴木商会     | 鋼材 | 3    | 240
      "            | 銅線 | 7    | 40
      鈴木商会　計 |      | 10   | 280
      大林建設     | 鉄板 | 4    | 90
      大林建設　計 |      | 4    | 90
      合計         |      | 29   | 1230
      """,
  ])
  expect result.exit_code == 0
  expect result.stdout.lines() == [
    "sheet,table,title,shipment,row_headings,doubt,得意先,品名,数量,金額",
    "S,A1:D10,,A2:D2,,,山田商事,鋼材,10,800",
    "S,A1:D10,,A3:D3,,,山田商事,銅線,5,60",
    "S,A1:D10,,A5:D5,,,鈴木商会,鋼材,3,240",
    "S,A1:D10,,A6:D6,,,鈴木商会,銅線,7,40",
    "S,A1:D10,,A8:D8,,,大林建設,鉄板,4,90",
  ]
}

test "a wrong subtotal of 大林建設 is a mismatch" with scenarios {
  result = run("--csv totals", [
    """
      得意先     | 品名 | 数量
      山田商事   | 鋼材 | 10
      "          | 銅線 | 5
      山田商事計 |      | 15
      大林建設   | 鋼材 | 3
      "          | 銅線 | 7
      大林建設計 |      | 11
      """,
  ])
  expect result.stdout.lines()[1..] == [
    "S,A1:C7,山田商事計,label,数量,C4,15,15,,agrees,15,0,C2:C3,",
    "S,A1:C7,大林建設計,label,数量,C7,11,11,,mismatch,10,1,C5:C6,",
  ]
  expect result.exit_code == 1
  expect result.stderr.lines()
    == ["plainrows: S!C7: the total is 11, but the sum of C5:C6 is 10, a difference of 1"]
}

test "a subtotal may name a section that ends in 会" with scenarios {
  result = run("--csv totals", [
    """
      日付             | 品名   | 数量
      【漁業協会】     | <      | <
      4/1              | 漁網   | 12
      4/2              | ロープ | 5
      漁業協会計       | <      | 18
      【(株)鈴木商会】 | <      | <
      4/1              | 鋼材   | 3
      4/3              | 銅線   | 8
      鈴木商会 計      |        | 12
      """,
  ])
  expect result.stdout.lines()[1..] == [
    "S,A1:C9,漁業協会計,label,数量,C5,18,18,,mismatch,17,1,C3:C4,",
    "S,A1:C9,鈴木商会 計,label,数量,C9,12,12,,mismatch,11,1,C7:C8,",
  ]
  expect result.exit_code == 1
  expect result.stderr.lines() == [
    "plainrows: S!C5: the total is 18, but the sum of C3:C4 is 17, a difference of 1",
    "plainrows: S!C9: the total is 12, but the sum of C7:C8 is 11, a difference of 1",
  ]
}

test "goods that end in 計 are shipments, even in a group that's named like them" with scenarios {
  result = run("--csv shipments", [
    """
      分類 | 品名     | 数量
      温度 | センサー | 12
      "    | 温度計   | 25
      雑貨 | 時 計    | 10
      "    | 置時計   | 4
      図面 | 基本設計 | 2
      合計 |          | 53
      """,
  ])
  expect result.exit_code == 0
  expect result.stdout.lines() == [
    "sheet,table,title,shipment,row_headings,doubt,分類,品名,数量",
    "S,A1:C7,,A2:C2,,,温度,センサー,12",
    "S,A1:C7,,A3:C3,,,温度,温度計,25",
    "S,A1:C7,,A4:C4,,,雑貨,時 計,10",
    "S,A1:C7,,A5:C5,,,雑貨,置時計,4",
    "S,A1:C7,,A6:C6,,,図面,基本設計,2",
  ]
}

test "a total's label may be in brackets after a name" with scenarios {
  result = run("--csv totals", [
    """
      得意先           | 品名 | 数量
      佐藤物産         | 鋼材 | 10
      "                | 銅線 | 5
      佐藤物産（計）   |      | 15
      山田商事         | 鋼材 | 3
      "                | 銅線 | 8
      山田商事（小計） |      | 12
      合計             |      | 26
      """,
  ])
  expect result.stdout.lines()[1..] == [
    "S,A1:C8,佐藤物産(計),label,数量,C4,15,15,,agrees,15,0,C2:C3,",
    "S,A1:C8,山田商事(小計),label,数量,C7,12,12,,mismatch,11,1,C5:C6,",
    "S,A1:C8,合計,label,数量,C8,26,26,,agrees,26,0,C2:C3 C5:C6,",
  ]
  expect result.exit_code == 1
  expect result.stderr.lines()
    == ["plainrows: S!C7: the total is 12, but the sum of C5:C6 is 11, a difference of 1"]
}
