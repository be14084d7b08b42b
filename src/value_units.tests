import ./drawing
import ./summary { report_of, units_in }

test "a unit in the corner applies to the amounts that it suits" {
  expect units_in(" | | （単位：千円）\n品名 | 4月 | 5月\n鋼材 | 1 | 5") == ["千円@C1", "千円@C1"]
  expect units_in("単位:トン | 4月 | 5月\n鋼材 | 1 | 5") == ["トン@A1", "トン@A1"]
  expect units_in("出荷表(単位 千円)\n品名 | 数量 | 単価 | 金額\n鋼材 | 1 | 5 | 9")
    == ["none", "none", "千円@A1"]
}

test "several units are shared out by kind or by name, and never guessed" {
  table = "\n品名 | 重量 | 金額 | 4月\n鋼材 | 1 | 5 | 9"
  expect units_in("単位:トン、千円{table}") == ["トン@A1", "千円@A1", "none"]
  expect units_in("単位:重量=kg 金額は円{table}") == ["kg@A1", "円@A1", "none"]
}

test "a cell's own unit comes first, then its line's, then its heading's" {
  expect units_in("""
    単位:トン
    品名 | 数量 | 単位 | 重量(kg)
    鋼材 | 1箱  | 本   | 5g
    銅線 | 2    | 巻   | 7
    鉄板 | 4    | "    |
    亜鉛 | 8    |      |
    """)
    == ["箱@B3", "g@D3", "巻@C4", "kg@D2", "巻@C4", "none"]
}

test "tables side by side keep their own titles and units" {
  report = report_of("""
    出荷表 | <       | < | <    | <
    横浜   | 単位:kg |   | 神戸 | 単位:箱
    品名   | 数量    |   | 品名 | 数量
    鋼材   | 10      |   | 銅線 | 5
    ※速報
    """)
  expect report.rows.filter_map(row => "{try row.title} {try row.number}{try row.unit}")
    == ["横浜 10kg", "神戸 5箱"]
  expect report.notes.map(note => "{note.cell}>{note.tables}")
    == ["A1:E1>A3:B4 D3:E4", "A2>A3:B4", "B2>A3:B4", "D2>D3:E4", "E2>D3:E4", "A5>A3:B4"]
}

test "a unit between two tables goes with the nearer" {
  expect units_in("品名 | 数量\n鋼材 | 1\n\n | 単位:kg\n品名 | 数量\n銅線 | 5") == ["none", "kg@B4"]
}

test "a total's label in the 単位 column isn't its unit" {
  report = report_of("品名 | 単位 | 数量\n鋼材 | kg | 10\n銅線 | kg | 5\n | 合計 | 15")
  expect report.totals.map(total => (total.unit, total.status)) == [(none, :agrees)]
}

test "a 単位 column that's for no quantity gives a currency to the 金額 on its left, or else right" {
  unit = each("円", "千円", "ドル", "usd", "¥", "€")
  expect units_in("品名 | 金額 | 単位 | 運賃\n鋼材 | 8 | {unit} | 5") == ["{unit}@C2", "none"]
  expect units_in("品名 | 単価 | 単位 | 金額\n鋼材 | 8 | {unit} | 5") == ["none", "{unit}@C2"]
  expect units_in("品名 | 金額 | 単位 | 数量 | 単位\n鋼材 | 8 | {unit} | 5 | kg")
    == ["{unit}@C2", "kg@E2"]
}

test "a 金額 takes no other unit from a 単位 column, and none that a quantity takes" {
  unit = each("kg", "箱", "円/kg", "式")
  expect units_in("品名 | 数量 | 金額 | 単位\n鋼材 | 8 | 5 | {unit}") == ["none", "none"]
  expect units_in("品名 | 金額 | 単位 | 数量\n鋼材 | 8 | 円 | 5") == ["none", "円@C2"]
  expect units_in("品名 | 数量 | 単位 | 金額\n鋼材 | 8 | 円 | 5") == ["円@C2", "none"]
}

test "a 金額 keeps its noted unit on the lines that state no currency" {
  expect units_in("""
    単位:千円
    品名 | 金額 | 単位
    鋼材 | $1   | 円
    銅線 | 2    | ドル
    鉄板 | 4    | "
    亜鉛 | 8    | kg
    綿布 | 16   |
    """)
    == ["$@B3", "ドル@C4", "ドル@C4", "千円@A1", "千円@A1"]
}

test "a count takes a noted unit of count or an unknown one, and no amount takes a ratio" {
  table = "\n品名 | 個数 | 4月\n鋼材 | 1 | 5"
  unit = each("箱", "束")
  expect units_in("単位:{unit}{table}") == ["{unit}@A1", "{unit}@A1"]
  expect units_in("単位:kg{table}") == ["none", "kg@A1"]
  expect units_in("単位:%{table}") == ["none", "none"]
}

test "a note's other words aren't units" {
  table = "\n品名 | 数量 | 金額\n鋼材 | 3 | 7"
  expect units_in("(単位:円、税込){table}") == ["none", "円@A1"]
  expect units_in("(単位:トン 4月1日現在){table}") == ["トン@A1", "none"]
  expect units_in("※100kg単位 で出荷{table}") == ["none", "none"]
  expect units_in("単位:¥{table}") == ["none", "¥@A1"]
}

test "a unit in the corner needs no 単位 in its own cell" {
  table = "\n品名 | 4月 | 5月\n鋼材 | 3 | 7"
  expect units_in(" | | (千円){table}") == ["千円@C1", "千円@C1"]
  expect units_in(" | 単位 | トン{table}") == ["トン@C1", "トン@C1"]
  expect units_in("(千円) | 4月 | 5月\n鋼材 | 3 | 7") == ["千円@A1", "千円@A1"]
}

table Kind | heading: Str | text: Str {
  money    | "金額"       | "7"
  quantity | "数量"       | "5"
  price    | "単価"       | "3"
  remark   | "備考"       | "至急"
  units    | "単位"       | "箱"
}

// The currencies are in a 単位 column between the `left` columns and the `right` ones.
test "a currency that's next to no amount goes to one 金額, and no total adds another currency" (
  left: List<Kind>,
  right: List<Kind>,
  has_price: Bool,
) {
  before = left.first_items(4) + [if has_price { Kind.price } else { Kind.remark }]
  kinds = before + [Kind.units, Kind.remark] + right.first_items(4)
  var picture = "品名 | {kinds.map(kind => kind.heading).join(" | ")}"
  for (name, currency) in [("鋼材", "円"), ("銅線", "USD"), ("合計", "円")] {
    var cells = kinds.map(kind => kind.text)
    cells[before.size] = currency
    picture.add("\n{name} | {cells.join(" | ")}")
  }

  // Another 単位 column is a 金額's own if no quantity has it, and no 金額 on its left.
  free = List.filled_by(kinds.size, at => at).filter(at => {
    has_next = kinds.get(at + 1) == :units
      and (kinds.get(at + 2) != :quantity or kinds.get(at + 3) == :units)
    has_previous = kinds.get(at - 1) == :units and kinds.get(at - 2) is not some(:money | :quantity)
    kinds[at] == :money and not has_next and not has_previous
  })

  nearest = free.last_where(at => at < before.size) else free.first()
  expected = nearest.map(at => (at + 2, "{drawing.square(3, at + 2)}"))
  found = report_of(picture).totals.filter(total => total.unit == "円")
  expect found.map(total => (Int(total.cell.left), total.left_out))
    == [expected].filter_map(each => each)
}

// Each has X where the currency is stated.
const currency_places: [Str] = [
  "単位:X\n品名 | 数量 | 金額\n鋼材 | 3 | 7",
  "単位:トン、X\n品名 | 数量 | 金額\n鋼材 | 3 | 7",
  " | | (X)\n品名 | 個数 | 金額\n鋼材 | 3 | 7",
  " | 単位 | X\n品名 | 数量 | 金額\n鋼材 | 3 | 7",
  "(X) | 数量 | 金額\n鋼材 | 3 | 7",
  "品名 | 数量 | 金額\n【上海】(X)\n鋼材 | 3 | 7",
  "品名 | 数量 | 金額\n【上海】 | | (X)\n鋼材 | 3 | 7",
  "品名 | 数量 | 金額 | 単位\n鋼材 | 3 | 7 | X",
  "品名 | 単位 | 備考 | 金額\n鋼材 | X | 至急 | 7",
]

test "any currency in a note or a 単位 column goes to the money, as 円 does" {
  picture = each(currency_places)
  currency = each("元", "GBP", "人民元", "千元", "ウォン", "百万ドル")
  found = units_in(picture.replace("X", currency))
  expect found == units_in(picture.replace("X", "円")).map(unit => unit.replace("円", currency))
  expect found[found.size - 1].starts_with(currency)
}

test "a heading or a figure's own cell names only a known currency" {
  expect units_in("品名 | 金額(元)\n鋼材 | 7\n銅線 | 60元") == ["none"]
}

test "a 通貨 column is for just the nearest 金額, and no total adds its other currencies" (
  left: List<Kind>,
  right: List<Kind>,
) {
  (before, after) = (left.first_items(4), right.first_items(4))
  var picture = "品名 | {(before.map(kind => kind.heading) + [each("通貨", "Currency")] + after.map(kind => kind.heading)).join(" | ")} | 重量"
  for (name, currency) in [("鋼材", "JPY"), ("銅線", "USD"), ("合計", "JPY")] {
    cells = before.map(kind => kind.text) + [currency] + after.map(kind => kind.text)
    picture.add("\n{name} | {cells.join(" | ")} | 9")
  }

  var nearest: Int? = none
  for distance in reverse 1..=4 {
    if after.get(distance - 1) == :money { nearest = before.size + 2 + distance }
    if before.get(before.size - distance) == :money { nearest = before.size + 2 - distance }
  }

  report = report_of(picture)
  expected = [nearest].filter_map(column => column)
  expect report.rows.filter(row => row.unit == "USD").map(row => Int(row.cell.left)) == expected
  expect report.totals.filter(total => total.unit == "JPY").map(total => total.left_out)
    == expected.map(column => "{drawing.square(3, column)}")
}

test "a total may have a line for each currency of a 通貨 column" {
  lines = "鋼材 | 10 | JPY | 800\n銅線 | 5 | USD | 7\n鉄板 | 2 | \" | 9"
  report = report_of("品名 | 数量 | 通貨 | 金額\n{lines}\n合計 | 10 | JPY | 800\n | 7 | USD | 17")
  expect report.totals.map(total => "{total.status} {total.added}")
    == ["agrees B2", "agrees D2", "agrees B3:B4", "mismatch D3:D4"]
}

test "each 通貨 column has its own 金額, which first takes a currency from its 単位 column" {
  expect units_in("品名 | 通貨 | 金額 | 通貨 | 運賃\n鋼材 | JPY | 8 | USD | 5")
    == ["JPY@B2", "USD@D2"]
  expect units_in("品名 | 通貨 | 金額 | 単位\n鋼材 | JPY | 8 | 千円\n銅線 | USD | 5 | kg")
    == ["千円@D2", "USD@B3"]
}

// An upper and a lower heading that say what currency a column of money is in.
const own_currencies: [(Str, Str)] = [
  ("金額(円)", "^"),
  ("金額(千円)", "^"),
  ("金額(EUR)", "^"),
  ("円貨額", "^"),
  ("邦貨金額", "^"),
  ("円換算額", "^"),
  ("金額", "邦貨"),
  ("金額", "(円)"),
  ("円換算", "金額"),
  ("4月(万円)", "金額"),
  ("金額(¥)", "^"),
  ("金額(円、税抜)", "^"),
  ("金額(円)(税込)", "^"),
  ("円建金額", "^"),
  ("円金額", "^"),
  ("金額(1,000円)", "^"),
  ("Amount (JPY million)", "^"),
  ("Yen amount", "^"),
]

// A column that has no kind is one of money, under the headings that are being tried.
test "a 通貨 column gives nothing to a 金額 that states its currency, and takes nothing from it" (
  left: List<Kind?>,
  right: List<Kind?>,
) {
  (before, after) = (left.first_items(3), right.first_items(3) + [none])
  (upper, lower) = each(own_currencies)
  (note, unit) = each(("", "箱"), ("単位:千円", "箱"), ("", "千ドル"))
  kinds = before + [some(Kind.remark)] + after
  var cells = kinds.map(kind => if kind == :units { unit } else { kind?.text else "9" })
  cells[before.size] = "USD"
  below = kinds.map(kind => if kind is none { lower } else { "^" })
  units = ["備考", "通貨"].map(heading => {
    var top = kinds.map(kind => Text(kind?.heading else upper))
    top[before.size] = heading
    rows = ["品名 | {top.join(" | ")}", "^ | {below.join(" | ")}", "鋼材 | {cells.join(" | ")}"]
    report_of("{note}\n{rows.join("\n")}").rows[1..].map(row => row.unit)
  })

  for at, kind in kinds {
    if kind is none { expect units[1][at] == units[0][at] }
  }

  var nearest = List<Int>()
  for distance in reverse 1..=3 {
    for at in [before.size + distance, before.size - distance] {
      if kinds.get(at) is some(some(:money)) { nearest = [at] }
    }
  }

  if unit == "箱" {
    expect List.filled_by(kinds.size, at => at).filter(at => units[1][at] == "USD") == nearest
  }
}

test "a heading that only mentions yen, or names two currencies, leaves it to the 通貨 column" {
  heading =
    each("円盤売上", "金額(円/ドル)", "金額(円以外)", "外貨額(1ドル=150円)", "外貨額(@150円)")
  expect units_in("品名 | 通貨 | {heading}\n鋼材 | USD | 8") == ["USD@B2"]
}
