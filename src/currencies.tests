// Currencies before a number, in a note of units and in a 単位 column.
import server/scenarios
import ./command { run }
import ./drawing { ColumnKind }
import ./summary { report_of, units_in }

test "amounts that begin with US$ or USD are added up" with scenarios {
  result = run("--csv totals", [
    """
      品名 | 数量 | 金額
      鋼材 | 10   | US$1,200.50
      銅線 | 5    | USD 300
      合計 | 15   | US$1,600.50
      """,
  ])
  expect result.stdout.lines()[1..] == [
    "S,A1:C4,合計,label,数量,B4,15,15,,agrees,15,0,B2:B3,",
    `S,A1:C4,合計,label,金額,C4,"US$1,600.50",1600.5,US$,mismatch,1500.5,100,C2:C3,`,
  ]
  expect result.exit_code == 1
  expect result.stderr.lines() == [
    "plainrows: S!C4: the total is US$1,600.50, but the sum of C2:C3 is 1500.5, a difference of 100",
  ]
}

test "a currency before a number is its unit, unless it isn't known" with scenarios {
  result = run("--csv shipments", [
    """
      品名 | 金額
      鋼材 | ＵＳ＄１，２００．５０
      銅線 | JPY800,000
      鉄板 | €30
      綿布 | △EUR 5
      亜鉛 | GBP 70
      """,
  ])
  expect result.exit_code == 0
  expect result.stdout.lines() == [
    "sheet,table,title,shipment,row_headings,doubt,品名,金額,金額 unit",
    "S,A1:B6,,A2:B2,,,鋼材,1200.5,US$",
    "S,A1:B6,,A3:B3,,,銅線,800000,JPY",
    "S,A1:B6,,A4:B4,,,鉄板,30,€",
    "S,A1:B6,,A5:B5,,,綿布,-5,EUR",
    "S,A1:B6,,A6:B6,,,亜鉛,GBP 70,",
  ]
}

test "a currency in a 単位 column is the unit of the 金額 beside it" with scenarios {
  top = "品名 | 金額 | 単位\n鋼材 | 800000 | 円\n銅線 | 500 | ドル"
  result = run("--csv totals", ["{top}\n鉄板 | 300000 | 円\n合計 | 1100000 | 円\n合計 | 500 | USD"])
  expect result.stdout.lines()[1..] == [
    "S,A1:C6,合計,label,金額,B5,1100000,1100000,円,agrees,1100000,0,B2 B4,B3",
    "S,A1:C6,合計,label,金額,B6,500,500,USD,agrees,500,0,B3,B2 B4",
  ]
  expect (result.exit_code, result.stderr) == (0, "")
  other = run("--csv totals", ["{top}\n合計 | 800500 | 円"])
  expect other.stdout.lines()[1..]
    == ["S,A1:C4,合計,label,金額,B4,800500,800500,円,mismatch,800000,500,B2,B3"]
  expect other.exit_code == 1
  expect other.stderr.lines() == [
    "plainrows: S!B4: the total is 800500, but the sum of B2 is 800000, a difference of 500 (left out: B3)",
  ]
}

test "a currency reaches a 金額 that its 単位 column isn't next to" with scenarios {
  result = run("--csv totals", [
    """
      品名 | 金額 | 備考 | 単位
      鋼材 | 10   |      | 円
      銅線 | 20   | 至急 | USD
      合計 | 30   |      | 円
      """,
  ])
  expect result.stdout.lines()[1..] == ["S,A1:D4,合計,label,金額,B4,30,30,円,mismatch,10,20,B2,B3"]
  expect result.exit_code == 1
  expect result.stderr.lines() == [
    "plainrows: S!B4: the total is 30, but the sum of B2 is 10, a difference of 20 (left out: B3)",
  ]
}

test "a section's 元 goes to its money, which a total doesn't add to 円 in silence" with scenarios {
  picture = """
    品名     | 数量 | 金額
    【国内】 |      | 単位：円
    鋼材     | 10   | 8,000
    【上海】 |      | 単位：元
    銅線     | 5    | 60
    合計     | 15   | 8,060
    """
  result = run("--csv shipments", [picture])
  expect result.stdout.lines() == [
    "sheet,table,title,shipment,row_headings,doubt,品名,数量,金額,金額 unit",
    "S,A1:C6,,A3:C3,【国内】,,鋼材,10,8000,円",
    "S,A1:C6,,A5:C5,【上海】,,銅線,5,60,元",
  ]
  expect (result.exit_code, result.stderr)
    == (1, "plainrows: S!C6: the total is 8,060, but it adds money in different units: 円, 元\n")
}

test "a 単位 column that's for no quantity gives a currency to the 金額 on its left, or else right" {
  unit = each("円", "千円", "ドル", "usd", "¥", "€")
  expect units_in("品名 | 金額 | 単位 | 運賃\n鋼材 | 8 | {unit} | 5") == ["{unit}@C2", "none"]
  expect units_in("品名 | 単価 | 単位 | 金額\n鋼材 | 8 | {unit} | 5") == ["none", "{unit}@C2"]
  expect units_in("品名 | 金額 | 単位 | 数量 | 単位\n鋼材 | 8 | {unit} | 5 | kg")
    == ["{unit}@C2", "kg@E2"]
}

test "a 金額 takes no other unit from a 単位 column, and none that a quantity takes" {
  unit = each("kg", "箱", "円/kg", "式")
  expect units_in("品名 | 数量 | 金額 | 単位\n鋼材 | 8 | 5 | {unit}") == ["none", "none"]
  expect units_in("品名 | 金額 | 単位 | 数量\n鋼材 | 8 | 円 | 5") == ["none", "円@C2"]
  expect units_in("品名 | 数量 | 単位 | 金額\n鋼材 | 8 | 円 | 5") == ["円@C2", "none"]
}

test "a 金額 keeps its noted unit on the lines that state no currency" {
  expect units_in("""
    単位:千円
    品名 | 金額 | 単位
    鋼材 | $1   | 円
    銅線 | 2    | ドル
    鉄板 | 4    | "
    亜鉛 | 8    | kg
    綿布 | 16   |
    """)
    == ["$@B3", "ドル@C4", "ドル@C4", "千円@A1", "千円@A1"]
}

// The currencies are in a 単位 column between the `left` columns and the `right` ones.
test "a currency that's next to no amount goes to one 金額, and no total adds another currency" (
  left: List<ColumnKind>,
  right: List<ColumnKind>,
  has_price: Bool,
) {
  before = left.first_items(4) + [if has_price { ColumnKind.price } else { ColumnKind.remark }]
  kinds = before + [ColumnKind.units, ColumnKind.remark] + right.first_items(4)
  var picture = "品名 | {kinds.map(kind => kind.heading).join(" | ")}"
  for (name, currency) in [("鋼材", "円"), ("銅線", "USD"), ("合計", "円")] {
    var cells = kinds.map(kind => kind.text)
    cells[before.size] = currency
    picture.add("\n{name} | {cells.join(" | ")}")
  }

  // Another 単位 column is a 金額's own if no quantity has it, and no 金額 on its left.
  free = List.filled_by(kinds.size, at => at).filter(at => {
    has_next = kinds.get(at + 1) == :units
      and (kinds.get(at + 2) != :quantity or kinds.get(at + 3) == :units)
    has_previous = kinds.get(at - 1) == :units and kinds.get(at - 2) is not some(:money | :quantity)
    kinds[at] == :money and not has_next and not has_previous
  })

  nearest = free.last_where(at => at < before.size) else free.first()
  expected = nearest.map(at => (at + 2, "{drawing.square(3, at + 2)}"))
  found = report_of(picture).totals.filter(total => total.unit == "円")
  expect found.map(total => (Int(total.cell.left), total.left_out))
    == [expected].filter_map(each => each)
}

// Each has X where the currency is stated.
const currency_places: [Str] = [
  "単位:X\n品名 | 数量 | 金額\n鋼材 | 3 | 7",
  "単位:トン、X\n品名 | 数量 | 金額\n鋼材 | 3 | 7",
  " | | (X)\n品名 | 個数 | 金額\n鋼材 | 3 | 7",
  " | 単位 | X\n品名 | 数量 | 金額\n鋼材 | 3 | 7",
  "(X) | 数量 | 金額\n鋼材 | 3 | 7",
  "品名 | 数量 | 金額\n【上海】(X)\n鋼材 | 3 | 7",
  "品名 | 数量 | 金額\n【上海】 | | (X)\n鋼材 | 3 | 7",
  "品名 | 数量 | 金額 | 単位\n鋼材 | 3 | 7 | X",
  "品名 | 単位 | 備考 | 金額\n鋼材 | X | 至急 | 7",
]

test "any currency in a note or a 単位 column goes to the money, as 円 does" {
  picture = each(currency_places)
  currency = each("元", "GBP", "人民元", "千元", "ウォン", "百万ドル")
  found = units_in(picture.replace("X", currency))
  expect found == units_in(picture.replace("X", "円")).map(unit => unit.replace("円", currency))
  expect found[found.size - 1].starts_with(currency)
}

test "a heading or a figure's own cell names only a known currency" {
  expect units_in("品名 | 金額(元)\n鋼材 | 7\n銅線 | 60元") == ["none"]
}
