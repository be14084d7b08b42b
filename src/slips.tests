// Generated slips: orderly ones whose totals and taxes are all right, and arbitrary ones.
import random
import ./drawing { rows_in }
import ./report { Report, TotalRow }
import ./summary { report_of }
import ./text { tidy }

type Class = goods | included | tax | other_adjustment | total | untaxed_total | tax_total | billed

table Step      | label: Str      | class: Class {
  steel         | "鋼材"          | :goods
  fans          | "うちわ"        | :goods
  exported      | "うち輸出"      | :included
  inner_tax     | "(内消費税10%)" | :included
  tax           | "消費税(10%)"   | :tax
  unrated_tax   | "VAT"           | :tax
  freight       | "運賃"          | :other_adjustment
  discount      | "値引き"        | :other_adjustment
  subtotal      | "小計"          | :total
  plain         | "計"            | :total
  final         | "合計"          | :total
  running       | "累計"          | :total
  of_steel      | "鋼材計"        | :total
  untaxed       | "合計(税抜)"    | :untaxed_total
  untaxed_plain | "税抜合計"      | :untaxed_total
  of_taxes      | "消費税計"      | :tax_total
  billed        | "ご請求額"      | :billed
}

// The base as NOTES.md words it.
fn base_rows(row: Int, report: Report, steps: [Step], figures: [Int]) -> List<Int> {
  usual = usual_base_rows(row, report)
  if usual.is_empty() or tenths_off(row, usual, figures) < 10 { return usual }

  var wide = List<Int>()
  for above in 2..row {
    kind = report.adjustments.first_where(each => each.cell.top == above)?.kind
    is_final = steps[above - 2] is :final | :untaxed | :billed
      and report.totals.any(each => each.cell.top == above)
    if kind == :tax or is_final { wide.clear() }
    if kind is some(:charge | :discount) or report.rows.any(each => each.cell.top == above) {
      wide.push(above)
    }
  }

  is_closer = tenths_off(row, wide, figures) < tenths_off(row, usual, figures)
  if is_closer and usual.all(each => wide.has(each)) { wide } else { usual }
}

fn tenths_off(tax_row: Int, base: [Int], figures: [Int]) -> Int {
  (10 * figures[tax_row - 2] - base.sum(row => figures[row - 2])).abs()
}

// Every total has a figure, so its record lists what it covers.
fn usual_base_rows(row: Int, report: Report) -> List<Int> {
  taxes = report.adjustments.filter(each => each.kind == :tax).map(each => Int(each.cell.top))
  if taxes.has(row - 1) or taxes.has(row + 1) { return [] }

  shipped = report.rows.map(each => Int(each.cell.top))
  others = report.adjustments
    .filter(each => each.kind is :charge | :discount)
    .map(each => Int(each.cell.top))
  var base = List<Int>()
  for above in reverse 2..row {
    if taxes.has(above) { break }
    if report.totals.first_where(each => each.cell.top == above) is some(total) {
      if not base.any(each => shipped.has(each)) { base.extend(rows_in(total.added)) }
      break
    }

    base.push(above)
  }

  Set.of(base).keys().filter(each => shipped.has(each) or others.has(each)).sorted()
}

test "the rules hold on any slip" (seed: u64) {
  var rng = random.new(seed)
  steps = List.filled_by(2 + rng.below(14), _ => Step.all[rng.below(Step.all.size)])
  figures = steps.map(_ => [0, 1, 10, 11, 20, 100, 105, -10][rng.below(8)])
  lines = List.filled_by(steps.size, at => "{steps[at].label} | {figures[at]}円")
  report = report_of("品名 | 金額\n{lines.join("\n")}")

  // Each figure comes out once, in the list that its label says.
  for at, step in steps {
    counts = (
      report.rows.count(row => row.cell == drawing.square(at + 2, 2)),
      report.adjustments.count(row => row.cell.top == at + 2),
      report.totals.count(row => row.cell.top == at + 2),
    )
    expect counts.0 + counts.1 + counts.2 == 1
    match step.class {
      :goods => expect counts.0 == 1
      :included | :tax | :other_adjustment => expect counts.1 == 1
      :tax_total => expect counts.0 == 0
      :billed => expect (counts.2 == 1) == report.adjustments.any(row => row.cell.top == at + 1)
      :total | :untaxed_total => expect counts.1 == 0
    }
  }

  for total in report.totals {
    expect total.left_out == ""
    for row in rows_in(total.added) {
      is_tax = report.adjustments.any(each => each.cell.top == row and each.kind == :tax)
      class = steps[total.cell.top - 2].class
      expect steps[row - 2].class != :included
      expect class != (if is_tax { Class.untaxed_total } else { Class.tax_total })
    }
  }

  for tax in report.adjustments {
    base = if tax.label == Step.tax.label {
      base_rows(tax.cell.top, report, steps, figures)
    } else {
      []
    }

    expect rows_in(tax.base_cells else "") == base
    is_reported = report.messages().any(problem => problem.starts_with("S!{tax.cell}:"))
    if base.is_empty() {
      expect tax.status is none and not is_reported
    } else {
      sum = base.sum(row => figures[row - 2])
      agrees = tenths_off(tax.cell.top, base, figures) < 10
      expect tax.base == "{sum}" and (tax.status == :agrees) == agrees and is_reported != agrees
    }
  }
}

type Yen = Int where 1000 <= it <= 999_999
type Place = under_goods | merged | under_price

data Order { goods: [Yen; 2], freight: Yen?, discount: u8?, has_subtotal: Bool, rounds_up: Bool }

fn Place.line(self, label: Str, money: Int) -> Text {
  match self {
    :under_goods => "{label} | | | {money}"
    :merged => "{label} | < | < | {money}"
    :under_price => " | | {label} | {money}"
  }
}

test "a slip that's right has nothing to look at, and one wrong tax is all that's reported" (
  first: Order,
  more: List<Order>,
  place: Place,
  error: i8,
) {
  (before, after) = each(("合計(税抜)", "合計(税込)"), ("小計", "ご請求額"), ("小計", "税込合計"))
  orders = [first] + more.first_items(2)
  var lines: List<Text> = ["品名 | 数量 | 単価 | 金額"]
  var wrong = List<Text>()
  var all_taxes = 0
  var all = 0
  for at, order in orders {
    var base = 0
    for money in order.goods {
      lines.push("鋼材 | 1 | {money} | {money}.5")
      base += money
    }

    base += 1
    lines.push(place.line("うち輸出", 77))
    if order.has_subtotal { lines.push(place.line("小計", base)) }
    if order.freight is some(money) { lines.push(place.line("運賃", money)) }
    if order.discount is some(money) { lines.push(place.line("値引", -1 - Int(money))) }
    base += (order.freight else 0) - (order.discount.map(money => 1 + Int(money)) else 0)
    is_repeat = order.has_subtotal and order.freight is none and order.discount is none
    if not is_repeat { lines.push(place.line(before, base)) }

    var tax = if order.rounds_up { base.ceil_div(10) } else { base.floor_div(10) }
    if at == 0 and error != 0 {
      tax += 2 * Int(error)
      wrong.push("S!D{lines.size + 1}")
    }

    lines.push(place.line("消費税(10%)", tax))
    lines.push(place.line(after, base + tax))
    all_taxes += tax
    all += base + tax
  }

  lines.extend([place.line("消費税合計", all_taxes), place.line("総計", all)])
  report = report_of(lines.join("\n"))
  expect report.messages().map(problem => Text(problem.cut(':').0)) == wrong
  expect report.rows.count(row => row.heading == "金額") == 2 * orders.size
  expect report.adjustments.count(row => row.status is not none) == orders.size
}

// Gives the words for a total without tax, and for one with it.
fn english_totals(edit rng: random.Rng) -> (Text, Text) {
  pick = [
    ["Total", "Subtotal", "Amount", "SUB-TOTAL", "ａｍｏｕｎｔ", "Grand Total", "Net amount"],
    ["before", "excl", "Excl.", "EXCLUDING", "before."],
    ["after", "incl", "INCL.", "including", "Including."],
    ["tax", "VAT", "Tax:", "VAT (10%)", "10% VAT"],
  ].map(words => words[rng.below(words.size)])
  ("{pick[0]} {pick[1]} {pick[3]}", "{pick[0]} {pick[2]} {pick[3]}")
}

test "a slip reads the same with its 税抜合計 and 税込合計 in English" (seed: u64) {
  var rng = random.new(seed)
  (untaxed, taxed) = english_totals(edit rng)
  labels = ["鋼材", "銅線", "小計", "運賃", "VAT 10%", "税抜合計", "税込合計"]
  lines = List.filled_by(2 + rng.below(10), _ => {
    gap = ["", "", "", "\n", "\n\n"][rng.below(5)]
    merged = ["", "<"][rng.below(2)]
    "{gap}{labels[rng.below(labels.size)]} | {merged} | {[10, 11, 20, 100, 110][rng.below(5)]}"
  })

  picture = "Description | Qty | Amount\nSteel | 3 | 100\n{lines.join("\n")}"
  japanese = report_of(picture)
  english = report_of(picture.replace("税抜合計", untaxed).replace("税込合計", taxed))
  expect english.rows == japanese.rows and english.adjustments == japanese.adjustments
  expect english.totals == japanese.totals.map(total => TotalRow {
    ..total,
    label: total.label.map(
      label => tidy(label.replace("税抜合計", untaxed).replace("税込合計", taxed))
    ),
  })
}

test "a column that's headed Amount before tax or Total incl. VAT holds the shipments' own values" {
  heading =
    each("Amount before tax", "Total incl. VAT", "Net amount before tax", "Grand Total incl. VAT")
  report = report_of("Item | Steel | Copper | {heading}\nA | 5 | 7 | 12")
  expect report.totals == [] and report.rows.size == 4
  again = "{heading} | Item\n5 | Steel"
  expect report_of("{again}\n{again}").rows.size == 4
}
