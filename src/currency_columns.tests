// What a 通貨 column gives to the money beside it, with and without notes of units.
import random
import server/scenarios
import ./command { run }
import ./drawing { ColumnKind, pick }
import ./summary { figures_in, report_of, totals, units_in }

table Currency | spellings: [Str]        | multiplied: [Str] {
  yen          | ["JPY", "円", "¥"]      | ["千円", "百万円", "JPY million"]
  dollar       | ["USD", "US$", "ドル"]  | ["千ドル", "thousand USD", "千米ドル"]
  yuan         | ["CNY", "元", "人民元"] | ["千元", "RMB million"]
}

// Each note is a list of currencies with multipliers.
type Note = List<(Currency, Str)>

fn draw_note(edit rng: random.Rng) -> Note {
  var note = Note()
  for currency in Currency.all {
    if rng.below(3) == 0 { note.push((currency, pick(edit rng, currency.multiplied))) }
  }

  note
}

fn printed(note: Note) -> Text {
  if note.is_empty() { "" } else { "(単位:{note.map(((_, unit)) => unit).join("、")})" }
}

fn unit_under(note: Note, currency: Currency) -> Str? {
  note.first_where(((its, _)) => its == currency)?.1
}

// The same ledger twice: with currencies and notes, and with each line's whole unit beside it.
data Ledgers { noted: Text, explicit: Text }

fn Ledgers.add(edit self, cells: Str, currency: Str, unit: Str?) {
  @noted.add("\n{cells} | {currency}")
  @explicit.add("\n{cells} | {unit else currency}")
}

data Shipment { currency: Currency, unit: Str?, count: Int, money: Int }

// Gives a total a line for each currency. It's in the unit that those shipments share, or else the
// table's. If they share none, nothing says which of them its quantity is for, so it has none.
fn Ledgers.add_total(edit self, label: Str, shipments: [Shipment], note: Note, spelling: Int) {
  for currency in Currency.all {
    own = shipments.filter(each => each.currency == currency)
    first = own.first() else continue
    is_shared = own.all(each => each.unit == first.unit)
    count = if is_shared { "{own.sum(each => each.count)}" } else { "" }
    @add(
      "{label} | {count} | {own.sum(each => each.money)}",
      currency.spellings[spelling],
      if is_shared { first.unit } else { unit_under(note, currency) },
    )
  }
}

test "a currency with a note's multiplier reads as that whole unit would in a 単位 column" (
  seed: u64,
) {
  var rng = random.new(seed)
  note = draw_note(edit rng)
  spelling = rng.below(3)
  has_subtotals = rng.below(2) == 0
  var ledgers = Ledgers {
    noted: "{printed(note)}\n品名 | 数量 | 金額 | 通貨",
    explicit: "\n品名 | 数量 | 金額 | 単位",
  }

  var all = List<Shipment>()
  for port in 0..1 + rng.below(3) {
    own = draw_note(edit rng)
    ledgers.noted.add("\n【港{port}】{printed(own)}")
    ledgers.explicit.add("\n【港{port}】")
    start = all.size
    for _ in 0..1 + rng.below(3) {
      currency = Currency.all[rng.below(3)]
      unit = unit_under(if own.is_empty() { note } else { own }, currency)
      (count, money) = (1 + rng.below(900), if rng.below(6) == 0 { 0 } else { 1 + rng.below(9000) })
      cells = "鋼材 | {count} | {if money == 0 { "" } else { "{money}" }}"
      ledgers.add(cells, currency.spellings[spelling], unit)
      all.push(Shipment { currency, unit, count, money })
    }

    if has_subtotals { ledgers.add_total("小計", all[start..], note, spelling) }
  }

  // A plain 計 only covers them all if it then adds up.
  adds_up =
    all.all(one => all.all(other => one.currency != other.currency or one.unit == other.unit))
  label = if adds_up { pick(edit rng, ["合計", "計"]) } else { "合計" }
  ledgers.add_total(label, all, note, spelling)
  expect figures_in(report_of(ledgers.noted)) == figures_in(report_of(ledgers.explicit))
}

// A 単位 column can't hold this one, since there it's a figure.
test "a note's multiplier may be a number" {
  expect report_of("単位:1,000円\n品名 | 通貨 | 金額\n鋼材 | JPY | 8").rows[2].unit == "1,000円"
}

test "a currency outranks a note with no multiplier or no currency, and keeps one of its own" {
  (note, currency) = each(
    ("円", "JPY"),
    ("ドル", "US$"),
    ("千", "USD"),
    ("千円", "USD"),
    ("千ドル", "HKD"),
    ("百万円", "千円"),
    ("円、千円", "JPY"),
  )
  expect report_of("単位:{note}\n品名 | 通貨 | 金額\n鋼材 | {currency} | 8").rows[2].unit
    == currency
}

test "a tax, a ditto mark and a total in an earlier part all go by the note's multiplier" {
  report = report_of("""
    単位:千円
    品名       | 通貨 | 金額
    鋼材       | JPY  | 800
    単位:千円
    品名       | 通貨 | 金額
    銅線       | ¥    | 60
    鉄板       | "    | 40
    合計       | JPY  | 900
    消費税 10% |      | 90
    """)
  expect totals(report) == ["C8 agrees C3 C6:C7"]
  expect report.totals[0].unit == "千円" and report.adjustments[0].status == :agrees
}

test "a total's line for each currency has its own unit, and the allowance that goes with it"
    with scenarios {
  result = run("--csv totals", [
    """
      単位:千円
      品名 | 通貨 | 金額
      鋼材 | JPY  | 800
      銅線 | USD  | 60
      鉄板 | JPY  | 41
      綿布 | USD  | 7
      合計 | JPY  | 842
           | USD  | 67
      """,
  ])
  expect result.stdout.lines()[1..] == [
    "S,A2:C8,合計,label,金額,C7,842,842,千円,rounded,841,1,C3 C5,C4 C6",
    "S,A2:C8,,label,金額,C8,67,67,USD,agrees,67,0,C4 C6,C3 C5",
  ]
  expect result.exit_code == 0
  expect result.stderr.lines() == [
    "plainrows: S!C7: the total is 842, but the sum of C3 C5 is 841, a difference of 1, within rounding (left out: C4 C6)",
  ]
}

test "a 合計 that adds the currencies of a 通貨 column is reported" with scenarios {
  result = run("--csv totals", [
    """
      品名 | 数量 | 通貨 | 金額
      鋼材 | 10   | JPY  | 800000
      銅線 | 500  | USD  | 1000
      合計 | 510  |      | 801000
      """,
  ])
  expect result.exit_code == 1
  expect result.stdout.lines()[1..] == [
    "S,A1:D4,合計,label,数量,B4,510,510,,agrees,510,0,B2:B3,",
    "S,A1:D4,合計,label,金額,D4,801000,801000,,agrees,801000,0,D2:D3,",
  ]
  expect result.stderr.contains(
    "S!D4: the total is 801000, but it adds money in different units: JPY, USD"
  )
}

test "a 金額 that's headed 円 stays in yen beside a 通貨 column" with scenarios {
  result = run("--csv shipments", [
    """
      品名 | 通貨 | 単価 | 数量 | レート | 金額(円)
      鋼材 | USD  | 8    | 100  | 150    | 120000
      銅線 | EUR  | 6    | 10   | 160    | 9600
      合計 |      |      | 110  |        | 129600
      """,
  ])
  expect result.exit_code == 0
  expect result.stdout.lines() == [
    "sheet,table,title,shipment,row_headings,doubt,品名,通貨,単価,数量,レート,金額(円),金額(円) unit",
    "S,A1:F4,,A2:F2,,,鋼材,USD,8,100,150,120000,円",
    "S,A1:F4,,A3:F3,,,銅線,EUR,6,10,160,9600,円",
  ]
}

test "a 通貨 column passes over 円貨額, 邦貨 and 円換算額" with scenarios {
  result = run("--csv shipments", [
    """
      品名 | 円貨額 | 通貨 | 外貨額
      鋼材 | 120000 | USD  | 800
      銅線 | 9600   | EUR  | 60
      合計 | 129600
      """,
    """
      品名 | 通貨 | 金額   | <
      ^    | ^    | 邦貨   | 外貨
      鋼材 | USD  | 120000 | 800
      銅線 | EUR  | 9600   | 60
      """,
    """
      単位:円
      品名 | 通貨 | レート | 円換算額
      鋼材 | USD  | 150    | 120000
      銅線 | EUR  | 160    | 9600
      """,
  ])
  expect result.exit_code == 0
  expect result.stdout.lines() == [
    "sheet,table,title,shipment,row_headings,doubt,品名,円貨額,通貨,外貨額,外貨額 unit,金額 / 邦貨,金額 / 外貨,金額 / 外貨 unit,レート,円換算額,円換算額 unit",
    "S,A1:D4,,A2:D2,,,鋼材,120000,USD,800,USD,,,,,,",
    "S,A1:D4,,A3:D3,,,銅線,9600,EUR,60,EUR,,,,,,",
    "T,A1:D4,,A3:D3,,,鋼材,,USD,,,120000,800,USD,,,",
    "T,A1:D4,,A4:D4,,,銅線,,EUR,,,9600,60,EUR,,,",
    "U,A2:D4,,A3:D3,,,鋼材,,USD,,,,,,150,120000,円",
    "U,A2:D4,,A4:D4,,,銅線,,EUR,,,,,,160,9600,円",
  ]
}

test "a note's multiplier goes to the lines in its currency" with scenarios {
  result = run("--csv shipments", [
    """
      単位:千円
      品名 | 通貨 | 金額
      鋼材 | JPY  | 800
      銅線 | 円   | 61
      合計 |      | 862
      """,
    """
      Unit: thousand USD
      品名 | Currency | 金額
      鋼材 | USD      | 800
      銅線 | US$      | 60
      合計 |          | 860
      """,
  ])
  expect result.exit_code == 0
  expect result.stdout.lines() == [
    "sheet,table,title,shipment,row_headings,doubt,品名,通貨,金額,金額 unit,Currency",
    "S,A2:C5,,A3:C3,,,鋼材,JPY,800,千円,",
    "S,A2:C5,,A4:C4,,,銅線,円,61,千円,",
    "T,A2:C5,,A3:C3,,,鋼材,,800,thousand USD,USD",
    "T,A2:C5,,A4:C4,,,銅線,,60,thousand USD,US$",
  ]
  expect result.stderr.contains(
    "S!C5: the total is 862, but the sum of C3:C4 is 861, a difference of 1, within rounding"
  )
}

test "a 通貨 column outranks any other note, and a 単位 column outranks all" with scenarios {
  result = run("--csv shipments", [
    """
      品名 | 通貨 | 金額
      【国内】(単位:千円)
      鋼材 | JPY  | 800
      銅線 | USD  | 60
      【その他】
      鉄板 | JPY  | 500
      """,
    """
      単位:円
      品名 | 通貨 | 金額
      鋼材 | JPY  | 800
      銅線 | USD  | 60
      """,
    """
      単位:千円
      品名 | 金額 | 単位
      鋼材 | 800
      銅線 | 600  | 円
      """,
  ])
  expect result.exit_code == 0
  expect result.stdout.lines() == [
    "sheet,table,title,shipment,row_headings,doubt,品名,通貨,金額,金額 unit,単位",
    "S,A1:C6,,A3:C3,【国内】(単位:千円),,鋼材,JPY,800,千円,",
    "S,A1:C6,,A4:C4,【国内】(単位:千円),,銅線,USD,60,USD,",
    "S,A1:C6,,A6:C6,【その他】,,鉄板,JPY,500,JPY,",
    "T,A2:C4,,A3:C3,,,鋼材,JPY,800,JPY,",
    "T,A2:C4,,A4:C4,,,銅線,USD,60,USD,",
    "U,A2:C4,,A3:C3,,,鋼材,,800,千円,",
    "U,A2:C4,,A4:C4,,,銅線,,600,円,円",
  ]
}

test "a 通貨 column is for just the nearest 金額, and no total adds its other currencies" (
  left: List<ColumnKind>,
  right: List<ColumnKind>,
) {
  (before, after) = (left.first_items(4), right.first_items(4))
  var picture = "品名 | {(before.map(kind => kind.heading) + [each("通貨", "Currency")] + after.map(kind => kind.heading)).join(" | ")} | 重量"
  for (name, currency) in [("鋼材", "JPY"), ("銅線", "USD"), ("合計", "JPY")] {
    cells = before.map(kind => kind.text) + [currency] + after.map(kind => kind.text)
    picture.add("\n{name} | {cells.join(" | ")} | 9")
  }

  var nearest: Int? = none
  for distance in reverse 1..=4 {
    if after.get(distance - 1) == :money { nearest = before.size + 2 + distance }
    if before.get(before.size - distance) == :money { nearest = before.size + 2 - distance }
  }

  report = report_of(picture)
  expected = [nearest].filter_map(column => column)
  expect report.rows.filter(row => row.unit == "USD").map(row => Int(row.cell.left)) == expected
  expect report.totals.filter(total => total.unit == "JPY").map(total => total.left_out)
    == expected.map(column => "{drawing.square(3, column)}")
}

test "a total may have a line for each currency of a 通貨 column" {
  lines = "鋼材 | 10 | JPY | 800\n銅線 | 5 | USD | 7\n鉄板 | 2 | \" | 9"
  report = report_of("品名 | 数量 | 通貨 | 金額\n{lines}\n合計 | 10 | JPY | 800\n | 7 | USD | 17")
  expect report.totals.map(total => "{total.status} {total.added}")
    == ["agrees B2", "agrees D2", "agrees B3:B4", "mismatch D3:D4"]
}

test "each 通貨 column has its own 金額, which first takes a currency from its 単位 column" {
  expect units_in("品名 | 通貨 | 金額 | 通貨 | 運賃\n鋼材 | JPY | 8 | USD | 5")
    == ["JPY@B2", "USD@D2"]
  expect units_in("品名 | 通貨 | 金額 | 単位\n鋼材 | JPY | 8 | 千円\n銅線 | USD | 5 | kg")
    == ["千円@D2", "USD@B3"]
}

// An upper and a lower heading that say what currency a column of money is in.
const own_currencies: [(Str, Str)] = [
  ("金額(円)", "^"),
  ("金額(千円)", "^"),
  ("金額(EUR)", "^"),
  ("円貨額", "^"),
  ("邦貨金額", "^"),
  ("円換算額", "^"),
  ("金額", "邦貨"),
  ("金額", "(円)"),
  ("円換算", "金額"),
  ("4月(万円)", "金額"),
  ("金額(¥)", "^"),
  ("金額(円、税抜)", "^"),
  ("金額(円)(税込)", "^"),
  ("円建金額", "^"),
  ("円金額", "^"),
  ("金額(1,000円)", "^"),
  ("Amount (JPY million)", "^"),
  ("Yen amount", "^"),
]

// A column that has no kind is one of money, under the headings that are being tried.
test "a 通貨 column gives nothing to a 金額 that states its currency, and takes nothing from it" (
  left: List<ColumnKind?>,
  right: List<ColumnKind?>,
) {
  (before, after) = (left.first_items(3), right.first_items(3) + [none])
  (upper, lower) = each(own_currencies)
  (note, unit) = each(("", "箱"), ("単位:千円", "箱"), ("", "千ドル"))
  kinds = before + [some(ColumnKind.remark)] + after
  var cells = kinds.map(kind => if kind == :units { unit } else { kind?.text else "9" })
  cells[before.size] = "USD"
  below = kinds.map(kind => if kind is none { lower } else { "^" })
  units = ["備考", "通貨"].map(heading => {
    var top = kinds.map(kind => Text(kind?.heading else upper))
    top[before.size] = heading
    rows = ["品名 | {top.join(" | ")}", "^ | {below.join(" | ")}", "鋼材 | {cells.join(" | ")}"]
    report_of("{note}\n{rows.join("\n")}").rows[1..].map(row => row.unit)
  })

  for at, kind in kinds {
    if kind is none { expect units[1][at] == units[0][at] }
  }

  var nearest = List<Int>()
  for distance in reverse 1..=3 {
    for at in [before.size + distance, before.size - distance] {
      if kinds.get(at) is some(some(:money)) { nearest = [at] }
    }
  }

  if unit == "箱" {
    expect List.filled_by(kinds.size, at => at).filter(at => units[1][at] == "USD") == nearest
  }
}

test "a heading that only mentions yen, or names two currencies, leaves it to the 通貨 column" {
  heading =
    each("円盤売上", "金額(円/ドル)", "金額(円以外)", "外貨額(1ドル=150円)", "外貨額(@150円)")
  expect units_in("品名 | 通貨 | {heading}\n鋼材 | USD | 8") == ["USD@B2"]
}
