// Ledgers that have both a 通貨 column and notes of units.
import random
import server/scenarios
import ./command { run }
import ./report { Report }
import ./summary { report_of, totals }

table Currency | spellings: [Str]        | multiplied: [Str] {
  yen          | ["JPY", "円", "¥"]      | ["千円", "百万円", "JPY million"]
  dollar       | ["USD", "US$", "ドル"]  | ["千ドル", "thousand USD", "千米ドル"]
  yuan         | ["CNY", "元", "人民元"] | ["千元", "RMB million"]
}

// Each note is a list of currencies with multipliers.
type Note = List<(Currency, Str)>

fn pick(edit rng: random.Rng, texts: [Str]) -> Str { texts[rng.below(texts.size)] }

fn draw_note(edit rng: random.Rng) -> Note {
  var note = Note()
  for currency in Currency.all {
    if rng.below(3) == 0 { note.push((currency, pick(edit rng, currency.multiplied))) }
  }

  note
}

fn printed(note: Note) -> Text {
  if note.is_empty() { "" } else { "(単位:{note.map(((_, unit)) => unit).join("、")})" }
}

fn unit_under(note: Note, currency: Currency) -> Str? {
  note.first_where(((its, _)) => its == currency)?.1
}

// The same ledger twice: with currencies and notes, and with each line's whole unit beside it.
data Ledgers { noted: Text, explicit: Text }

fn Ledgers.add(edit self, cells: Str, currency: Str, unit: Str?) {
  @noted.add("\n{cells} | {currency}")
  @explicit.add("\n{cells} | {unit else currency}")
}

fn figures_in(report: Report) -> List<Text> {
  report.rows.filter_map(row => "{row.cell} {try row.number} {row.unit else "-"}")
    + report.totals.map(total => "{total.cell} {total.status} {total.added} {total.unit else "-"}")
}

data Shipment { currency: Currency, unit: Str?, count: Int, money: Int }

// Gives a total a line for each currency. It's in the unit that those shipments share, or else the
// table's. If they share none, nothing says which of them its quantity is for, so it has none.
fn Ledgers.add_total(edit self, label: Str, shipments: [Shipment], note: Note, spelling: Int) {
  for currency in Currency.all {
    own = shipments.filter(each => each.currency == currency)
    first = own.first() else continue
    is_shared = own.all(each => each.unit == first.unit)
    count = if is_shared { "{own.sum(each => each.count)}" } else { "" }
    @add(
      "{label} | {count} | {own.sum(each => each.money)}",
      currency.spellings[spelling],
      if is_shared { first.unit } else { unit_under(note, currency) },
    )
  }
}

test "a currency with a note's multiplier reads as that whole unit would in a 単位 column" (
  seed: u64,
) {
  var rng = random.new(seed)
  note = draw_note(edit rng)
  spelling = rng.below(3)
  has_subtotals = rng.below(2) == 0
  var ledgers = Ledgers {
    noted: "{printed(note)}\n品名 | 数量 | 金額 | 通貨",
    explicit: "\n品名 | 数量 | 金額 | 単位",
  }

  var all = List<Shipment>()
  for port in 0..1 + rng.below(3) {
    own = draw_note(edit rng)
    ledgers.noted.add("\n【港{port}】{printed(own)}")
    ledgers.explicit.add("\n【港{port}】")
    start = all.size
    for _ in 0..1 + rng.below(3) {
      currency = Currency.all[rng.below(3)]
      unit = unit_under(if own.is_empty() { note } else { own }, currency)
      (count, money) = (1 + rng.below(900), if rng.below(6) == 0 { 0 } else { 1 + rng.below(9000) })
      cells = "鋼材 | {count} | {if money == 0 { "" } else { "{money}" }}"
      ledgers.add(cells, currency.spellings[spelling], unit)
      all.push(Shipment { currency, unit, count, money })
    }

    if has_subtotals { ledgers.add_total("小計", all[start..], note, spelling) }
  }

  // A plain 計 only covers them all if it then adds up.
  adds_up =
    all.all(one => all.all(other => one.currency != other.currency or one.unit == other.unit))
  label = if adds_up { pick(edit rng, ["合計", "計"]) } else { "合計" }
  ledgers.add_total(label, all, note, spelling)
  expect figures_in(report_of(ledgers.noted)) == figures_in(report_of(ledgers.explicit))
}

// A 単位 column can't hold this one, since there it's a figure.
test "a note's multiplier may be a number" {
  expect report_of("単位:1,000円\n品名 | 通貨 | 金額\n鋼材 | JPY | 8").rows[2].unit == "1,000円"
}

test "a currency outranks a note with no multiplier or no currency, and keeps one of its own" {
  (note, currency) = each(
    ("円", "JPY"),
    ("ドル", "US$"),
    ("千", "USD"),
    ("千円", "USD"),
    ("千ドル", "HKD"),
    ("百万円", "千円"),
    ("円、千円", "JPY"),
  )
  expect report_of("単位:{note}\n品名 | 通貨 | 金額\n鋼材 | {currency} | 8").rows[2].unit
    == currency
}

test "a tax, a ditto mark and a total in an earlier part all go by the note's multiplier" {
  report = report_of("""
    単位:千円
    品名       | 通貨 | 金額
    鋼材       | JPY  | 800
    単位:千円
    品名       | 通貨 | 金額
    銅線       | ¥    | 60
    鉄板       | "    | 40
    合計       | JPY  | 900
    消費税 10% |      | 90
    """)
  expect totals(report) == ["C8 agrees C3 C6:C7"]
  expect report.totals[0].unit == "千円" and report.adjustments[0].status == :agrees
}

test "a total's line for each currency has its own unit, and the allowance that goes with it"
    with scenarios {
  result = run("--csv totals", [
    """
      単位:千円
      品名 | 通貨 | 金額
      鋼材 | JPY  | 800
      銅線 | USD  | 60
      鉄板 | JPY  | 41
      綿布 | USD  | 7
      合計 | JPY  | 842
           | USD  | 67
      """,
  ])
  expect result.stdout.lines()[1..] == [
    "S,A2:C8,合計,label,金額,C7,842,842,千円,rounded,841,1,C3 C5,C4 C6",
    "S,A2:C8,,label,金額,C8,67,67,USD,agrees,67,0,C4 C6,C3 C5",
  ]
  expect result.exit_code == 0
  expect result.stderr.lines() == [
    "plainrows: S!C7: the total is 842, but the sum of C3 C5 is 841, a difference of 1, within rounding (left out: C4 C6)",
  ]
}
