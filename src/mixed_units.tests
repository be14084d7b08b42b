// Totals over figures in different units, wherever those are stated.
import random
import server/scenarios
import ./command { run }
import ./drawing { cells_in, pick, rows_in }
import ./summary { report_of }
import ./text

// Has totals down its columns and across its lines, most of which are wrong.
fn arbitrary_sheet(seed: u64) -> Text {
  var rng = random.new(seed)
  units: [Str] = ["", "", "トン", "kg", "箱"]
  bracketed: [Str] = ["", "", "(トン)", "(kg)", "(箱)"]
  headings = List.filled_by(3, _ => pick(edit rng, bracketed))
  var lines: List<Text> = [
    pick(edit rng, ["出荷表", "単位:トン", "単位:kg"]),
    "品名 | 陸{headings[0]} | 単位 | 海{headings[1]} | 計{headings[2]} | 単位",
    "鋼材 | 1 | kg | 7 | 8 | kg",
  ]

  for _ in 0..8 {
    label = pick(edit rng, ["鋼材", "銅線", "鉄板", "亜鉛", "小計", "合計", "計", "累計"])
    values = List.filled_by(3, _ => match rng.below(6) {
      0 => pick(edit rng, ["", "\"", "未定"])
      else => "{rng.below(9)}{pick(edit rng, units)}"
    })

    stated = List.filled_by(2, _ => pick(edit rng, ["", "\"", "トン", "kg", "箱"]))
    lines.push("{label} | {values[0]} | {stated[0]} | {values[1]} | {values[2]} | {stated[1]}")
  }

  lines.join("\n")
}

data Printed { number: Text?, unit: Text? }

test "a figure is left out just when it's printed with another unit than its total" (seed: u64) {
  report = report_of(arbitrary_sheet(seed))
  var printed =
    Map.of(report.rows, row => (row.cell, Printed { number: row.number, unit: row.unit }))
  for total in report.totals {
    printed[total.cell] = Printed { number: total.number, unit: total.unit }
  }

  for total in report.totals {
    added = cells_in(total.added)
    for cell in added + cells_in(total.left_out) {
      // A ditto mark with nothing above it isn't printed.
      value = printed.get(cell) else Printed { number: none, unit: none }
      suits = total.unit is none or value.unit is none or value.unit == total.unit
      expect added.has(cell) == (value.number is not none and suits)
    }
  }
}

// Each line is one unit.
const spellings: [Str] = [
  "t トン MT M/T ｔ ﾄﾝ mt ｍ\u{ff0f}ｔ",
  "kg キロ KG ㎏ ｷﾛ",
  "円 ¥ JPY ￥ jpy",
  "$ ドル 米ドル USD US$ ＄ ﾄﾞﾙ us$",
  "ユーロ EUR € ﾕｰﾛ eur",
  "L リットル l Ｌ ﾘｯﾄﾙ",
  "m3 CBM M3 ㎥ cbm",
  "ケース C/S ｹｰｽ c/s",
  "千円",
  "千ドル",
  "千トン",
  "g",
  "kl",
  "m",
  "箱",
  "ctn",
  "束",
]

test "two spellings are added together just when they're of one unit" {
  first = each(spellings)
  for second in spellings {
    for unit in first.words() {
      for other in second.words() {
        [total] = report_of("品名 | 数量 | 単位\n鋼材 | 5 | {other}\n合計 | 5 | {unit}").totals
          else panic("the sheet has one total")
        expect (total.added, total.left_out)
          == if first == second { ("B2", "") } else { ("", "B2") }
        expect total.unit == text.tidy(unit)
      }
    }
  }
}

// A ledger mixes either units of goods or currencies. Each list has three spellings of one unit.
table Measure | of_goods: [Str]          | of_money: [Str] {
  usual       | ["トン", "t", "MT"]      | ["円", "JPY", "jpy"]
  second      | ["kg", "キロ", "KG"]     | ["ドル", "USD", "US$"]
  third       | ["ケース", "C/S", "ｹｰｽ"] | ["ユーロ", "EUR", "ﾕｰﾛ"]
  fourth      | ["L", "リットル", "l"]   | ["千円", "千円", "千円"]
  fifth       | ["m3", "CBM", "㎥"]      | ["千ドル", "千ﾄﾞﾙ", "千ドル"]
}

table Kind | heading: Str | usual_unit: Str {
  goods    | "数量"       | "トン"
  money    | "金額"       | "円"
}

// A heading or a note states the usual unit, and any other is then in the figure's own cell. A
// `far_column` is a 単位 column that's next to no figures, and so only gives them a currency.
type Place = cells | column | column_before | far_column | heading | note | sections

// Says where the totals stand, and what they're called.
type Layout = below | plain_total | above

// What a total has for a label after its first line.
type LaterLabels = repeated | dittoed | blank

// If a total's freight `is_divided`, each unit's line has its own. Otherwise the first has it all.
data Style { kind: Kind, layout: Layout, is_divided: Bool, later_labels: LaterLabels }

type Number = Int where 1 <= it <= 999
data Item { measure: Measure, quantity: Number, price: Number }
data Group { first: Item, more: List<Item> }

// A sheet whose totals are all right, with what the output should say of them.
data Ledger { style: Style, place: Place, lines: List<Text>, totals: List<Text> = [] }

fn Ledger.new(style: Style, place: Place) -> Ledger {
  kind = style.kind
  headings = match place {
    :column => "{kind.heading} | 単位 | 運賃"
    :column_before => "単位 | {kind.heading} | 運賃"
    :far_column => "{kind.heading} | 備考 | 単位 | 摘要 | 運賃"
    :heading => "{kind.heading}({kind.usual_unit}) | 備考 | 運賃"
    :cells | :note | :sections => "{kind.heading} | 備考 | 運賃"
  }

  title = if place == :note { "単位:{kind.usual_unit}" } else { "出荷表" }
  Ledger { style, place, lines: [title, "品名 | {headings}"] }
}

// Returns the line's row.
fn Ledger.add_line(edit self, label: Str, quantity: Int, measure: Measure, money: Str) -> Int {
  unit = (if @style.kind == :goods { measure.of_goods } else { measure.of_money })[@lines.size % 3]
  cells = match @place {
    :column => "{quantity} | {unit} | {money}"
    :column_before => "{unit} | {quantity} | {money}"
    :far_column => "{quantity} | | {unit} | | {money}"
    :heading | :note | :sections if measure == :usual => "{quantity} | | {money}"
    :cells | :heading | :note | :sections => "{quantity}{unit} | | {money}"
  }

  @lines.push("{label} | {cells}")
  @lines.size
}

data Shipped { row: Int, item: Item }

// Adds a line for each unit that the shipments have.
fn Ledger.add_total(edit self, label: Str, covered: [Shipped]) {
  for index, measure in measures_of(covered.map(each => each.item)) {
    added = covered.filter(each => each.item.measure == measure)
    has_units = @place != :far_column or @style.kind == :money
    left_out = covered.filter(each => each.item.measure != measure and has_units)
    charged = covered.filter(each => if @style.is_divided {
      each.item.measure == measure
    } else {
      index == 0
    })

    money = if charged.is_empty() { "" } else { "{charged.sum(each => Int(each.item.price))}" }
    written = match @style.later_labels {
      _ if index == 0 => label
      :repeated => label
      :dittoed => "\""
      :blank => ""
    }

    row = @add_line(written, added.sum(each => Int(each.item.quantity)), measure, money)
    column = if @place == :column_before { "C" } else { "B" }
    @totals.push(
      "{column}{row} agrees {added.map(each => each.row)} {left_out.map(each => each.row)}"
    )
    if not charged.is_empty() {
      @totals.push(
        "{if @place == :far_column { "F" } else { "D" }}{row} agrees {charged.map(each => each.row)} []"
      )
    }
  }
}

fn measures_of(items: [Item]) -> List<Measure> { Set.of(items.map(item => item.measure)).keys() }

// With `plain_total` the last group has no subtotal, so only arithmetic shows that the 計 covers
// the whole table.
fn ledger_of(groups: [List<Item>], style: Style, place: Place) -> Ledger {
  layout = style.layout
  var ledger = Ledger(style, place), all = List<Shipped>()
  for index, items in groups {
    if place == :sections { ledger.lines.push("【便】 | 単位:{style.kind.usual_unit}") }
    first_row = ledger.lines.size + 1 + if layout == :above { measures_of(items).size } else { 0 }
    shipped = List.filled_by(items.size, at => Shipped { row: first_row + at, item: items[at] })
    if layout == :above { ledger.add_total("小計", shipped) }
    for item in items {
      _ = ledger.add_line("鋼材", item.quantity, item.measure, "{item.price}")
    }

    if layout == :below or (layout == :plain_total and index < groups.size - 1) {
      ledger.add_total("小計", shipped)
    }

    all.append(shipped)
  }

  ledger.add_total(if layout == :plain_total { "計" } else { "合計" }, all)
  ledger
}

test "a total covers the same shipments wherever the units are stated" (
  first: Group,
  more: List<Group>,
  style: Style,
) {
  groups = ([first] + more.first_items(3)).map(group => [group.first] + group.more.first_items(5))
  for place in Place.all {
    ledger = ledger_of(groups, style, place)
    report = report_of(ledger.lines.join("\n"))
    expect report.totals.map(
      total => "{total.cell} {total.status} {rows_in(total.added)} {rows_in(total.left_out)}"
    ) == ledger.totals

    // No line of a total comes out as a shipment, and no shipment is lost.
    expect summary.shipments(report).size == groups.sum(items => items.size)

    // A shipment that adds up by chance is put in doubt. There's nothing else to look at.
    expect report.messages().all(problem => problem.ends_with("are the sum of the rows above"))
  }
}

// Each is a right total with no unit, over a figure in the unit X and one in Y.
const unitless_totals: [Str] = [
  "品名 | 金額\n鋼材 | 10X\n銅線 | 25Y\n合計 | 35",
  "品名 | 金額 | 単位\n鋼材 | 10 | X\n銅線 | 25 | Y\n合計 | 35",
  "品名 | 金額 | 備考 | 単位\n鋼材 | 10 | | X\n銅線 | 25 | | Y\n合計 | 35",
  "品名 | 金額\n【国内】 | 単位:X\n鋼材 | 10\n【海外】(Y)\n銅線 | 25\n【他】\n鉄板 | 4\n合計 | 39",
  "品名 | 国内(X) | 輸出(Y) | 合計\n鋼材 | 10 | 25 | 35",
  "単位:X\n品名 | 金額\n鋼材 | 10\n\n出荷表\n品名 | 金額\n銅線 | 25Y\n合計 | 35",
  "品名 | 金額\n鋼材 | 10X\n銅線 | 25Y\n | 35",
]

test "a total with no unit is reported just when it adds money in different units" {
  layout = each(unitless_totals)
  (first, second) = (each(Measure.all), each(Measure.all))
  (unit, other) = (first.of_money[0], second.of_money[1])
  report = report_of(layout.replace("X", unit).replace("Y", other))
  [total] = report.totals else panic("the sheet has one total")
  expect total.status == :agrees and total.unit is none
  expect report.messages()
    == if first == second {
      []
    } else {
      [
        "S!{total.cell}: the total is {total.text}, but it adds money in different units: {unit}, {text.tidy(other)}",
      ]
    }
}

test "goods in different units aren't reported, nor is one currency beside them or beside no unit" {
  (unit, other) = each(("t", "kg"), ("円", "kg"), ("円", ""), ("バンドル", "円"), ("束", "箱"))
  report = report_of("品名 | 4月 | 単位\n鋼材 | 10 | {unit}\n銅線 | 25 | {other}\n合計 | 35")
  expect summary.totals(report) == ["B4 agrees B2:B3"] and report.messages() == []
}

test "money that only a note can name is money too" {
  unit = each("元", "百万ドル", "千ユーロ", "GBP")
  sections = "【国内】 | 単位:円\n鋼材 | 10\n【海外】 | 単位:金額={unit}\n銅線 | 25"
  expect report_of("品名 | 金額\n{sections}\n合計 | 35").messages()
    == ["S!B6: the total is 35, but it adds money in different units: 円, {unit}"]
}

test "a total that mixes money is still told what text it left out, or by how much it's wrong" {
  top = "品名 | 金額\n鋼材 | ¥10\n銅線 | $25\n鉄板 | 4※\n亜鉛 | JPY 2"
  expect report_of("{top}\n合計 | 37").messages() == [
    "S!B6: the total is 37, but it leaves out text that has a digit: B4",
    "S!B6: the total is 37, but it adds money in different units: 円, $",
  ]
  expect report_of("{top}\n合計 | 38").messages()
    == ["S!B6: the total is 38, but the sum of B2:B3 B5 is 37, a difference of 1 (left out: B4)"]
}

test "kilograms aren't added to tons that a 単位 column states" with scenarios {
  result = run("--csv totals", [
    "品名 | 数量 | 単位\n鋼材 | 10 | トン\n銅線 | 500 | kg\n合計 | 510 | トン",
  ])
  expect result.stdout.lines()[1..]
    == ["S,A1:C4,合計,label,数量,B4,510,510,トン,mismatch,10,500,B2,B3"]
  expect result.exit_code == 1
  expect result.stderr.lines() == [
    "plainrows: S!B4: the total is 510, but the sum of B2 is 10, a difference of 500 (left out: B3)",
  ]
}

test "tons aren't added to kilograms that a heading states" with scenarios {
  result = run("--csv totals", ["品名 | 重量（kg）\n鋼材 | 2t\n銅線 | 500\n合計 | 502"])
  expect result.stdout.lines()[1..]
    == ["S,A1:B4,合計,label,重量(kg),B4,502,502,kg,mismatch,500,2,B3,B2"]
  expect result.exit_code == 1
  expect result.stderr.lines() == [
    "plainrows: S!B4: the total is 502, but the sum of B3 is 500, a difference of 2 (left out: B2)",
  ]
}

test "dollars aren't added to yen that a note states" with scenarios {
  result = run("--csv totals", [
    """
           | （単位：円）
      品名 | 金額
      鋼材 | 8000
      銅線 | $500
      鉄板 | ￥2000
      合計 | 10500
      """,
  ])
  expect result.stdout.lines()[1..]
    == ["S,A2:B6,合計,label,金額,B6,10500,10500,円,mismatch,10000,500,B3 B5,B4"]
  expect result.exit_code == 1
  expect result.stderr.lines() == [
    "plainrows: S!B6: the total is 10500, but the sum of B3 B5 is 10000, a difference of 500 (left out: B4)",
  ]
}

test "a column in kilograms isn't added into a column of totals in tons" with scenarios {
  result = run("--csv totals", [
    """
      品名 | 国内（トン） | 輸出（kg） | 合計（トン）
      鋼材 | 10           | 500        | 510
      銅線 | 2            | 30         | 2
      """,
  ])
  expect result.stdout.lines()[1..] == [
    "S,A1:D3,合計(トン),label,合計(トン),D2,510,510,トン,mismatch,10,500,B2,C2",
    "S,A1:D3,合計(トン),label,合計(トン),D3,2,2,トン,agrees,2,0,B3,C3",
  ]
  expect result.exit_code == 1
  expect result.stderr.lines() == [
    "plainrows: S!D2: the total is 510, but the sum of B2 is 10, a difference of 500 (left out: C2)",
  ]
}

test "a total with no unit adds every figure" with scenarios {
  result = run("--csv totals", ["品名 | 数量 | 単位\n時計 | 10 | 個\n綿布 | 25 | 箱\n合計 | 35"])
  expect result.stdout.lines()[1..] == ["S,A1:C4,合計,label,数量,B4,35,35,,agrees,35,0,B2:B3,"]
  expect (result.exit_code, result.stderr) == (0, "")
}

test "t and トン are one unit" with scenarios {
  result = run("--csv totals", ["品名 | 数量\n鋼材 | 10t\n銅線 | 5トン\n合計 | 15トン"])
  expect result.stdout.lines()[1..]
    == ["S,A1:B4,合計,label,数量,B4,15トン,15,トン,agrees,15,0,B2:B3,"]
  expect (result.exit_code, result.stderr) == (0, "")
}

test "a total that agrees by adding yen to dollars is reported" with scenarios {
  picture = """
    品名     | 金額
    【国内】 | 単位：円
    鋼材     | 1000
    【海外】 | 単位：ドル
    銅線     | 20
    合計     | 1020
    """
  result = run("--csv totals", [picture])
  expect result.stdout.lines()[1..]
    == ["S,A1:B6,合計,label,金額,B6,1020,1020,,agrees,1020,0,B3 B5,"]
  expect (result.exit_code, result.stderr)
    == (1, "plainrows: S!B6: the total is 1020, but it adds money in different units: 円, ドル\n")
}
