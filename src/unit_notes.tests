// What a note of units says, with or without a multiplier.
import server/scenarios
import ./command { run }
import ./summary { report_of, values_in }

// Gives the units of a 重量 and a 金額.
fn units_under(note: Str) -> List<Text?> {
  report_of("{note}\n品名 | 重量 | 金額\n鋼材 | 3 | 7").rows[1..].map(row => row.unit)
}

// X is a unit of weight or of money.
const multiplied: [Str] = [
  "千X", "千 X", "万X", "百万 X", "百 万 X", "10億X", "1,000X", "1,000 X", "100 X", "1,000,000 X",
  "thousand X", "Million X", "100 million X", "millions of X", "X million", "X billions",
  "X in thousands", "X (million)", "X, million", "X 1,000", "X(千)", "X '000", "X bn", "X x 1,000",
  "X ×1,000",
]

fn without_spaces_in_kanji(unit: Str) -> Text {
  unit
    .replace("百 万", "百万")
    .replace("千 円", "千円")
    .replace("万 円", "万円")
    .replace("千 元", "千元")
    .replace("万 元", "万元")
}

test "a figure takes a note's whole unit, with its multiplier, and only if it's of that kind" {
  (base, column) = each(("円", 1), ("JPY", 1), ("US$", 1), ("元", 1), ("トン", 0), ("kg", 0))
  other = ["ドル", "t"][column]
  for form in multiplied {
    unit = form.replace("X", base)
    var expected: List<Text?> = [none, none]
    expected[column] = without_spaces_in_kanji(unit)
    for note in [
      "単位:Y",
      "(単位:Y)",
      "(Unit: Y)",
      "※単位はY。",
      "出荷表 単位:Y、税込",
      "単 位:Y",
    ] {
      expect units_under(note.replace("Y", unit)) == expected
    }

    expected[1 - column] = other
    for note in [
      "単位:{other}、Y",
      "単位:Y、{other}",
      "単位:{["重量", "金額"][column]}=Y・{other}",
    ] {
      expect units_under(note.replace("Y", unit)) == expected
    }
  }
}

test "wherever a multiplier stands in a note, no figure takes the bare unit" {
  (multiplier, base) =
    (each("千", "百万", "million", "Thousands", "1,000"), each("円", "USD", "kg"))
  for gap in ["", " ", ", ", "、", "・", " (", ")(", " in "] {
    for unit in ["{multiplier}{gap}{base}", "{base}{gap}{multiplier}"] {
      expect not units_under("単位:{unit}").has(base)
    }
  }
}

test "a section's note keeps its multiplier too" {
  note = each("(単位:Y)", " Unit: Y", " | 単位:Y", "\n単位:Y", "(Y)")
  unit = each("JPY million", "千 円", "1,000円", "百 万 円")
  report = report_of("単位:円\n品名 | 金額\n【輸出】{note.replace("Y", unit)}\n鋼材 | 7")
  expect report.rows[1].unit == without_spaces_in_kanji(unit)
}

test "a unit with a multiplier is another unit than the one without" {
  sections = "【国内】(単位:JPY)\n鋼材 | 800\n【輸出】(単位:JPY million)\n銅線 | 60"
  expect report_of("品名 | 金額\n{sections}\n合計 | 860").messages()
    == ["S!B6: the total is 860, but it adds money in different units: JPY, JPY million"]
}

test "a note on unit prices gives no units, unless it names one for the price" {
  table = "Item | Qty | Price | Amount\nSteel | 10 | 80 | 800"
  (note, unit): (Str, Text?) = each(
    ("Unit price in USD per kg", none),
    ("Unit prices are in USD per kg", none),
    ("Unit cost in thousand JPY", none),
    ("Unit price: USD", "USD"),
  )
  expect report_of("{table}\nNote: {note}").rows[1..].map(row => row.unit) == [none, unit, none]
}

test "a note's other numbers aren't multipliers" {
  aside =
    each("(1ドル=100円)", " 為替 150円", "(20kg)", " 2026", " 10月", "(千ドル未満切捨)", "、4月1日")
  expect units_under("単位:ドル{aside}") == [none, "ドル"]
}

test "a unit that isn't known keeps its multiplier too, and a list may part units by spaces" {
  (note, units): (Str, Str) = each(
    ("単位:円、1,000束", "1,000束 | 円"),
    ("単位:トン 千 円", "トン | 千円"),
    ("単位:千束 千円 2026 4", "千束 | 千円"),
    ("単位:千 米 ドル", "- | 千米 ドル"),
    ("Unit: USD, thousand tons", "thousand tons | USD"),
    ("Unit: million INR.", "million INR | -"),
    ("Unit: kg thousand USD", "kg | thousand USD"),
    ("Unit: JPY million kg", "kg | JPY million"),
    ("Unit: USD (figures in thousands)", "- | -"),
    ("Unit: USD M", "- | -"),
    ("Unit: K JPY", "- | -"),
    ("Unit: USD, M", "M | USD"),
    ("単位 | 千 | 円", "- | -"),
  )
  report = report_of("{note}\n品名 | 数量 | 金額\n鋼材 | 3 | 7")
  expect report.rows[1..].map(row => row.unit else "-").join(" | ") == units
}

test "a note's unit keeps its multiplier, and a note on prices gives none" with scenarios {
  result = run("--csv totals", [
    """
      (Unit: JPY million)
      Item  | Qty | Amount
      Steel | 10  | 800
      Wire  | 5   | 60
      Total | 15  | 860
      """,
    """
      単位：千　円
      品名 | 数量 | 金額
      鋼材 | 10   | 800
      銅線 | 5    | 61
      合計 | 15   | 862
      """,
    """
      単位：1,000トン
      品名 | 数量 | 金額
      鋼材 | 10   | 800
      銅線 | 5    | 60
      合計 | 15   | 860
      """,
    """
      Item  | Qty | Price | Amount
      Steel | 10  | 80    | 800
      Wire  | 5   | 12    | 60
      Total | 15  |       | 860
      Note: Unit price in USD per kg
      """,
  ])
  expect result.exit_code == 0
  expect result.stdout.lines()[1..] == [
    "S,A2:C5,Total,label,Qty,B5,15,15,,agrees,15,0,B3:B4,",
    "S,A2:C5,Total,label,Amount,C5,860,860,JPY million,agrees,860,0,C3:C4,",
    "T,A2:C5,合計,label,数量,B5,15,15,,agrees,15,0,B3:B4,",
    "T,A2:C5,合計,label,金額,C5,862,862,千円,rounded,861,1,C3:C4,",
    `U,A2:C5,合計,label,数量,B5,15,15,"1,000トン",agrees,15,0,B3:B4,`,
    "U,A2:C5,合計,label,金額,C5,860,860,,agrees,860,0,C3:C4,",
    "V,A1:D4,Total,label,Qty,B4,15,15,,agrees,15,0,B2:B3,",
    "V,A1:D4,Total,label,Amount,D4,860,860,,agrees,860,0,D2:D3,",
  ]
  expect result.stderr.contains(
    "T!C5: the total is 862, but the sum of C3:C4 is 861, a difference of 1, within rounding"
  )
}

test "a note gives its unit to the amounts that it suits, and no other word as a unit" {
  (unit, expected): (Str, List<Text?>) = each(
    ("トン", ["トン", none]),
    ("束", ["束", none]),
    ("千円", [none, "千円"]),
    ("€", [none, "€"]),
    ("千円、束", ["束", "千円"]),
    ("円・ドラム", ["ドラム", "円"]),
  )
  aside = each("", "、税込", "・税抜", " 4月1日現在", "(四捨五入)", " 速報値")
  note = each("単位:{unit}{aside}", "(単位 {unit}{aside})", "※単位は{unit}{aside}")
  report = report_of("{each("", " | | ")}{note}\n品名 | 数量 | 金額\n鋼材 | 3 | 7")
  expect report.rows[1..].map(row => row.unit) == expected
}

test "a unit that's alone in a corner is read as if 単位 stood before it" {
  unit = each("トン", "kg", "千円", "箱")
  note = each(" | ({unit})", " | 【{unit}】", "単位 | {unit}", "単位: | {unit}")
  table = "\n品名 | 4月 | 5月\n鋼材 | 3 | 7"
  ruled: [Str] = if each(true, false) { ["A3:C4"] } else { [] }
  expect values_in(report_of("横浜\n | {note}{table}", ruled))
    == values_in(report_of("横浜\n | | 単位:{unit}{table}"))
}
