// Generated ledgers whose sections have their own notes of units.
import ./summary { report_of }

// A note suits 重量, 金額, both or neither.
table Note  | text: Str     | weight: Str? | money: Str? {
  nothing   | ""            | none         | none
  tons      | "単位:t"      | "t"          | none
  kilograms | "(単位:kg)"   | "kg"         | none
  dollars   | "※単位はドル" | none         | "ドル"
  both      | "単位:kg、円" | "kg"         | "円"
  boxes     | "単位:箱"     | none         | none
}

// Where a note stands. The tables have three columns.
table Place | before: Str {
  beside    | " | "
  far_end   | " | | "
  outside   | " | | | "
  next_line | "\n"
  next_end  | "\n | | "
}

data Heading { note: Note, place: Place, is_spaced: Bool }
data Port { heading: Heading, has_two_lines: Bool }
data Region { heading: Heading, first: Port, second: Port? }
type Subtotals = left_out | below | above | plain

// An `empty` section comes last, and has no shipments.
data Plan { note: Note, first: Region, second: Region?, subtotals: Subtotals, empty: Heading? }

// A shipment has the same figure in both columns.
data Shipped { figure: Int, units: [Text?; 2] }

// `units` has the unit that each figure should have, in reading order.
data Ledger { note: Note, lines: List<Text>, units: List<Text?> = [] }

fn units_under(notes: [Note]) -> [Text?; 2] {
  [
    notes.filter_map(note => Text(try note.weight)).last(),
    notes.filter_map(note => Text(try note.money)).last(),
  ]
}

fn Ledger.add_heading(edit self, name: Str, heading: Heading) {
  if heading.is_spaced and @lines.size > 2 { @lines.push("") }
  @lines.push(
    "{name}{if heading.note == :nothing { "" } else { heading.place.before }}{heading.note.text}"
  )
}

fn Ledger.add_total(edit self, label: Str, covered: [Shipped]) {
  var line = Text(label)
  for column in 0..2 {
    first = covered[0].units[column]
    is_shared = covered.all(each => each.units[column] == first)
    unit = if is_shared { first } else { units_under([@note])[column] }
    added = covered.filter(each => unit is none or each.units[column] == unit)
    line.add(" | {added.sum(each => each.figure)}")
    @units.push(unit)
  }

  @lines.push(line)
}

fn ledger_of(plan: Plan) -> Ledger {
  var ledger = Ledger { note: plan.note, lines: [" | | {plan.note.text}", "品名 | 重量 | 金額"] }
  var all = List<Shipped>()
  for region in [some(plan.first), plan.second].filter_map(each => each) {
    ledger.add_heading("■地方", region.heading)
    for port in [some(region.first), region.second].filter_map(each => each) {
      ledger.add_heading("【港】", port.heading)
      units = units_under([plan.note, region.heading.note, port.heading.note])
      shipped = List.filled_by(if port.has_two_lines { 2 } else { 1 }, at => Shipped {
        figure: Int(3).pow(all.size + at),
        units,
      })

      if plan.subtotals == :above { ledger.add_total("小計", shipped) }
      for each in shipped {
        ledger.lines.push("鋼材 | {each.figure} | {each.figure}")
        ledger.units.extend(units)
      }

      if plan.subtotals == :below { ledger.add_total("小計", shipped) }
      if plan.subtotals == :plain { ledger.add_total("計", shipped) }
      all.append(shipped)
    }
  }

  if plan.empty is some(heading) { ledger.add_heading("【港】", heading) }
  if plan.subtotals != :left_out {
    ledger.add_total(if plan.subtotals == :plain { "計" } else { "合計" }, all)
  }

  ledger
}

test "each figure has the unit of the closest section that it's in, and each total its shipments'" (
  plan: Plan,
) {
  ledger = ledger_of(plan)
  report = report_of(ledger.lines.join("\n"))
  figures = report.rows.filter(row => row.number is not none).map(row => (row.cell, row.unit))
    + report.totals.map(total => (total.cell, total.unit))
  expect figures.sorted_by(((cell, _)) => (cell.top, cell.left)).map(((_, unit)) => unit)
    == ledger.units
  expect report.problems() == []
}
