// Whole sheets that are generated: orderly ones whose meaning is known, and arbitrary ones.
import csv
import json
import random
import ./area { Area }
import ./drawing { draw, square }
import ./export { Borders, ExportedCell, Sheet }
import ./output
import ./report { Report, Row, Status, TotalRow, convert }

type Weight = Int where -99 <= it <= 9999
type Written = plain(Weight) | full_width(Weight) | ditto | blank | undecided

// `error` is how far the line's own total is out. If it `is_spaced`, an empty row comes before it,
// or for a group's first item, before the group's subtotal.
data Item { is_steel: Bool, first: Weight, second: Written, error: i8, is_spaced: Bool }
type PortStyle = repeated | dittoed | merged | first_only
type SectionStyle = marked | merged

// If it `is_spaced`, an empty row comes before it, or for the first group, before the final total.
data Group {
  first: Item,
  more: List<Item>,
  style: PortStyle,
  error: i8,
  heading: SectionStyle?,
  is_spaced: Bool,
}

data Plan { first: Group, more: List<Group>, has_line_totals: Bool }

fn full_width(number: Int) -> Text {
  digits = ["０", "１", "２", "３", "４", "５", "６", "７", "８", "９"]
  var text = number.with_commas().replace(",", "，").replace("-", "△")
  for value, digit in digits { text = text.replace("{value}", digit) }
  text
}

// A cell that a total may cover, with the number that it stands for.
data Covered { at: Area, number: Int? }

// A table as a clerk would draw it, with the values and the totals that it's meant to have. It has
// columns for the port, the item, 4月 and 5月, and may have one more for their total.
data Ledger {
  place: Text,
  left: Int,
  has_line_totals: Bool,
  lines: List<Text> = [],
  values: List<Text> = [],
  totals: List<Text> = [],
  section: Text? = none,
  // The row and the value that a ditto mark under 5月 would stand for.
  above: (Int, Text)? = none,
}

fn Ledger.add_line(edit self, cells: Str, last: Str = "") {
  @lines.push(if @has_line_totals { "{cells} | {last}" } else { cells })
}

// Gives a cell of the latest line.
fn Ledger.cell(self, offset: Int) -> Area { square(@lines.size, @left + offset) }

fn Ledger.add_value(edit self, labels: [Text], heading: Str, value: Str, source: Int) {
  path = labels.join(" / ")
  @values.push("{@place} {@lines.size} [{path}] {heading} {value} from {source}")
}

fn Ledger.add_total(edit self, offset: Int, covered: [Covered], error: Int) {
  added = covered.filter(cell => cell.number is not none).map(cell => cell.at)
  left_out = covered.filter(cell => cell.number is none).map(cell => cell.at)
  result = if added.is_empty() { "none none" } else { "{sum_of(covered)} {error}" }
  @totals.push("{@cell(offset)} {result} {added} {left_out}")
}

fn sum_of(covered: [Covered]) -> Int { covered.sum(cell => cell.number else 0) }

// `port` is its name, and the row that has that. Returns the cells that totals may cover.
fn Ledger.add_shipment(edit self, item: Item, port_text: Str, port: (Text, Int)?) -> List<Covered> {
  row = @lines.size + 1
  (second_text, second): (Text, (Int, Text)?) = match item.second {
    :plain(weight) => ("{weight}", (row, "{weight}"))
    :full_width(weight) => (full_width(weight), (row, "{weight}"))
    :ditto => ("\"", @above)
    :blank => ("", none)
    :undecided => ("未定", (row, "未定"))
  }

  name: Text = if item.is_steel { "鋼材" } else { "温度計" }
  second_number = second?.1.to_int()
  line_total = item.first + (second_number else 0) + item.error
  @add_line("{port_text} | {name} | {full_width(item.first)} | {second_text}", "{line_total}")
  @above = second

  var labels = List<Text>()
  if @section is some(section) { labels.push(section) }
  if port is some((port_name, source)) {
    @add_value(labels, "港", port_name, source)
    labels.push(port_name)
  }

  @add_value(labels, "品名", name, row)
  labels.push(name)
  @add_value(labels, "重量 / 4月", "{item.first}kg", row)
  if second is some((source, value)) {
    @add_value(labels, "重量 / 5月", if value == "未定" { value } else { "{value}kg" }, source)
  }

  var covered: List<Covered> = [Covered { at: @cell(2), number: item.first }]
  if item.second != :blank {
    covered.push(Covered { at: @cell(3), number: second_number })
  }

  if @has_line_totals {
    @add_total(4, covered, item.error)
    covered.push(Covered { at: @cell(4), number: line_total })
  }

  covered
}

// After an empty row, a name with 2025 and 2026 beside it is the headings of another table.
fn Item.may_be_years(self) -> Bool { 1950 <= @first <= 2100 }

fn Ledger.add_group(edit self, number: Int, group: Group) -> List<Covered> {
  if group.is_spaced and number > 1 and not group.first.may_be_years() { @add_line("|||") }
  if group.heading is some(style) {
    name = if style == :marked { "【第{number}便】" } else { "第{number}便" }
    filler = if style == :marked { "" } else { "<" }
    @add_line("{name} | {filler} | {filler} | {filler}", filler)
    @section = name
  }

  port = "第{number}港"
  top = @lines.size + 1
  var covered = List<Covered>()
  for index, item in [group.first] + group.more.first_items(3) {
    if index > 0 and item.is_spaced and not item.may_be_years() {
      @add_line(if group.style == :merged { "^ |||" } else { "|||" })
    }

    (port_text, source): (Text, (Text, Int)?) = match group.style {
      _ if index == 0 => (port, (port, top))
      :repeated => (port, (port, @lines.size + 1))
      :dittoed => ("\"", (port, top))
      :merged => ("^", (port, top))
      :first_only => ("", none)
    }

    covered.append(@add_shipment(item, port_text, source))
  }

  if group.first.is_spaced { @add_line("|||") }
  (first, second, last) = (@column_of(covered, 2), @column_of(covered, 3), @column_of(covered, 4))
  @add_line(
    "小 計 | < | {full_width(sum_of(first) + group.error)} | {sum_of(second)}",
    "{sum_of(last)}",
  )
  @add_total(2, first, group.error)
  @add_total(3, second, 0)
  if @has_line_totals { @add_total(4, last, 0) }
  covered
}

fn Ledger.column_of(self, covered: [Covered], offset: Int) -> List<Covered> {
  covered.filter(cell => cell.at.left == @left + offset)
}

fn ledger_of(plan: Plan, left: Int, place: Str) -> Ledger {
  var ledger = Ledger { place, left, has_line_totals: plan.has_line_totals }
  ledger.add_line("{place} | | | 単位:kg")
  ledger.add_line("港 | 品名 | 重量 | <", "<")
  ledger.add_line("^ | ^ | 4月 | 5月", "計")

  var covered = List<Covered>()
  for index, group in [plan.first] + plan.more.first_items(2) {
    covered.append(ledger.add_group(index + 1, group))
  }

  if plan.first.is_spaced { ledger.add_line("|||") }
  first = ledger.column_of(covered, 2)
  ledger.add_line("合計 | | {sum_of(first)} |")
  ledger.add_total(2, first, 0)
  ledger
}

fn Ledger.width(self) -> Int {
  if @has_line_totals { 5 } else { 4 }
}

fn Ledger.range(self) -> Text { "{square(2, @left).joined(@cell(@width() - 1))}" }

// Draws the ledgers side by side, with an empty column after each.
fn expect_read_as_meant(ledgers: [Ledger], is_ruled: Bool) {
  picture = List.filled_by(ledgers.map(ledger => ledger.lines.size).max() else 0, index => {
    ledgers.map(ledger => ledger.lines.get(index) else "|".repeat(ledger.width() - 1)).join(" | | ")
  })

  ranges = if is_ruled { ledgers.map(ledger => ledger.range()) } else { [] }
  report = convert([draw(picture.join("\n"), ranges.map(range => range[..]))])

  values = report.rows.map(row => {
    value = "{row.heading} {row.number else row.text}{row.unit else ""}"
    "{row.title else ""} {row.shipment.top} [{row.row_headings}] {value} from {row.source.top}"
  })

  totals = report.totals.map(total => {
    listed = "{cells_listed(total.added, report)} {cells_listed(total.left_out, report)}"
    "{total.cell} {total.sum else "none"} {total.difference else "none"} {listed}"
  })

  expect values == ledgers.flat_map(ledger => ledger.values)
  expect totals == ledgers.flat_map(ledger => ledger.totals)
}

test "a ledger comes out as it was meant" (plan: Plan, is_ruled: Bool) {
  expect_read_as_meant([ledger_of(plan, 1, "横浜")], is_ruled)
}

test "ledgers side by side come out as they were meant" (
  first: Plan,
  second: Plan,
  is_ruled: Bool,
) {
  left = ledger_of(first, 1, "横浜")
  expect_read_as_meant([left, ledger_of(second, left.width() + 2, "神戸")], is_ruled)
}

table Word    | text: Str {
  blank       | ""
  space       | "\u{3000}"
  item        | "品名"
  quantity    | "数量"
  price       | "単価"
  unit        | "単位"
  steel       | "鋼材"
  steel_total | "鋼材計"
  one         | "1"
  two         | "２"
  three       | "3"
  ditto       | "同上"
  dash        | "-"
  date        | "4/1"
  subtotal    | "小計"
  total       | "合計"
  plain_total | "計"
  running     | "累計"
  section     | "【横浜】"
  remark      | "※注"
  corner      | "単位:kg"
}

// The headings that an arbitrary sheet starts with.
table Top       | picture: Str {
  nothing       | ""
  one_level     | "品名 | 数量 | 4月 | 5月 | 計"
  two_levels    | "品名 | 4月 | < | 5月 | <\n^ | 数量 | 計 | 数量 | 重量"
  wider_below   | "品名 | 4月 | 5月 | 6月 | 計\n^ | 数量 | < | < | ^"
  total_first   | "品名 | 合計 | 4月 | 5月 | 関東計"
  two_parts     | "品名 | 4月 | | 品名 | 4月"
  touching      | "品名 | 4月 | 品名 | 4月 | 5月\n【横浜】 | < | < | < | <"
  bridged       | "品名 | 4月 | | 得意先 | 数量\n【横浜】 | < | < | < | <"
  wide_headings | "品名 | < | 数量 | < | 4月"
}

type Extra = Int where 0 <= it <= 7
data Scribble { word: Word, wider: Extra, taller: Extra, borders: Borders }

// Fills rows of five from the left. Three cells in four aren't merged in each direction.
fn scribbled_sheet(top: Top, scribbles: [Scribble]) -> Sheet {
  var sheet = draw(top.picture), position = 0
  for scribble in scribbles {
    while sheet.cells.any(cell => covers(cell.at, position / 5 + 1, position % 5 + 1)) {
      position += 1
    }

    corner = square(position / 5 + 1, position % 5 + 1)
    merged = Area {
      ..corner,
      right: corner.left + max(scribble.wider - 5, 0),
      bottom: corner.top + max(scribble.taller - 5, 0),
    }

    is_free = not sheet.cells.any(
      cell => cell.at.shares_column_with(merged) and cell.at.bottom >= merged.top
    )
    sheet.cells.push(ExportedCell {
      at: if is_free { merged } else { corner },
      text: scribble.word.text,
      borders: scribble.borders,
    })
  }

  sheet
}

fn covers(area: Area, row: Int, column: Int) -> Bool {
  area.top <= row <= area.bottom and area.left <= column <= area.right
}

fn headings_of(row: Row) -> List<Area> {
  row.heading_cells.words().map(address => drawing.area(address))
}

fn is_under(value: Area, heading: Area, sheet: Sheet) -> Bool {
  every column in value.left..=value.right { governs(heading, column, sheet) }
}

// A heading reaches past its own cell only over blanks that are ruled above and below.
fn governs(heading: Area, column: Int, sheet: Sheet) -> Bool {
  every step in min(column, heading.left)..=max(column, heading.right) {
    covers(heading, heading.top, step) or sheet.cells.any(cell => {
      covers(cell.at, heading.top, step)
        and cell.text is "" | "\u{3000}"
        and cell.borders.top is not none
        and cell.borders.bottom is not none
    })
  }
}

fn expect_headings_govern(row: Row, report: Report, sheet: Sheet, verdicts: [Verdict]) {
  // Its headings are over the whole of its cell, and are named from the top down.
  listed = headings_of(row)
  expect not listed.is_empty() and listed.all(heading => is_under(row.cell, heading, sheet))
  printed = report.cells.filter(cell => listed.has(cell.cell))
  expect printed.map(cell => cell.cell) == listed
  expect row.heading.cut_text(" (").0
    == printed.map(cell => cell.text).join(" / ").replace("２", "2")

  // None of its table's headings over it is left out. A section's heading is lower than these.
  for verdict in verdicts {
    at = verdict.cell.at
    if verdict.class == :heading and verdict.tables == [row.table] {
      expect listed.has(at)
        or not at.shares_column_with(row.cell)
        or listed.all(each => each.top < at.top)
    }
  }

  // The same sheet, shipment and heading never have two values.
  expect report.rows.count(other => other.shipment == row.shipment and other.heading == row.heading)
    == 1
}

// Takes a list of ranges, such as C2:C4 C6, each of which has to be made of whole nonempty cells.
fn cells_listed(list: Str, report: Report) -> List<Area> {
  list.words().list().flat_map(address => {
    range = drawing.area(address)
    inside = report.cells.map(cell => cell.cell).filter(cell => range.joined(cell) == range)
    expect inside.sum(cell => size_of(cell)) == size_of(range)
    inside
  })
}

fn size_of(area: Area) -> Int { (area.bottom - area.top + 1) * (area.right - area.left + 1) }

// Whether it's in a column of totals, and adds up no line but its own.
fn is_across(total: TotalRow, report: Report) -> Bool {
  total.label is some(label)
    and total.heading.contains(label)
    and cells_listed("{total.added} {total.left_out}", report)
      .all(cell => cell.top == total.cell.top)
}

// Works the total out again from the numbers that are printed, which are all whole.
fn expect_total_is_exact(total: TotalRow, report: Report) {
  added = cells_listed(total.added, report)
  listed = [total.cell] + added + cells_listed(total.left_out, report)
  expect Set.of(listed).size == listed.size

  // It adds shipments' values. A total of lines may also add each line's own total.
  var numbers = Map.of(report.rows, row => (row.cell, row.number))
  for other in report.totals {
    if is_across(other, report) and other.cell.top != total.cell.top {
      numbers[other.cell] = other.number
    }
  }

  terms = added.filter_map(cell => (try try numbers.get(cell)).to_int())
  expect terms.size == added.size
  expect total.sum == if added.is_empty() { none } else { some("{terms.sum()}") }

  stated = total.number?.to_int() else return
  if added.is_empty() { return }
  difference = stated - terms.sum()
  expect total.difference == "{difference}"
  expect total.status == if difference == 0 { Status.agrees } else { Status.mismatch }

  finding = "S!{total.cell}: the total is {total.text}, but the sum of {total.added} is {terms.sum()}, a difference of {difference}"
  expect report.messages().count(problem => problem.starts_with(finding))
    == if difference == 0 { 0 } else { 1 }
}

// Gives each record's fields that aren't empty, by their names.
fn records_in(report: Report, part: output.Part) -> List<Map<Text, Text>> {
  lines = csv.rows(output.render(report, part), ',')
  lines[1..].map(line => {
    expect line.size == lines[0].size
    Map.of_pairs(
      List.filled_by(line.size, at => (lines[0][at], line[at])).filter(((_, field)) => field != "")
    )
  })
}

fn expect_output_reads_back(report: Report) {
  totals = report.totals.map(total => TotalRow { ..total, hidden_figures: [] })
  expect json.decode<Report>(output.render(report, none)) == Report { ..report, totals }
  expect records_in(report, :rows).map(record => (record.get("cell"), record.get("number")))
    == report.rows.map(row => (some("{row.cell}"), row.number))
  expect records_in(report, :totals).map(record => (record.get("cell"), record.get("difference")))
    == report.totals.map(total => (some("{total.cell}"), total.difference))

  // A shipment's line has its values and their units, and is empty under every other heading.
  var shipments = Map<(Area, Area), Map<Text, Text>>()
  for row in report.rows {
    edit values = shipments.get_or_insert((row.table, row.shipment), Map())
    values[row.heading] = row.number else row.text
    if row.unit is some(unit) { values["{row.heading} unit"] = unit }
  }

  var printed = records_in(report, :shipments)
  for edit record in printed {
    record.retain(
      (name, _) => name is not "sheet" | "table" | "title" | "shipment" | "row_headings" | "doubt"
    )
  }

  expect printed == shipments.values()
}

fn expect_rules_hold(sheet: Sheet) {
  report = convert([sheet])
  verdicts = read_cells(drawing.cells_of(sheet)).verdicts
  texts = Map.of(sheet.cells, cell => (cell.at, cell.text))
  class_at = Map.of(report.cells, cell => (cell.cell, cell.class))
  classed = List.filled_by(5, index => {
    class = ["data", "heading", "total", "note", "unplaced"][index]
    Set.of(report.cells.filter(cell => cell.class == class).map(cell => cell.cell))
  })

  // Each cell is classed once, and is in the list that its class says.
  expect report.cells.map(cell => cell.cell)
    == sheet.cells.filter(cell => cell.text is not "" | "\u{3000}").map(cell => cell.at)
  expect Set.of(report.rows.map(row => row.cell)) == classed[0]
  expect report.totals.all(total => class_at.get(total.cell) == "total")
  expect Set.of(report.notes.map(note => note.cell)) == classed[3]
  expect Set.of(report.unplaced.map(each => each.cell)) == classed[4]

  for row in report.rows {
    // A value is its own cell's, unless that's a ditto mark, and then it's from further up.
    if texts.get(row.cell) == "同上" {
      expect row.source.top < row.cell.top
    } else {
      expect row.source == row.cell
    }

    expect texts.get(row.source)?.replace("２", "2") == row.text and row.text is not "" | "同上"
    expect row.number is none or row.number == row.text
    for heading in headings_of(row) {
      expect class_at.get(heading) == "heading" and heading.top < row.cell.top
    }

    expect_headings_govern(row, report, sheet, verdicts)
  }

  for total in report.totals { expect_total_is_exact(total, report) }

  // No shipment begins with a total's label.
  expect not report.rows.any(
    row => row.cell.left == row.table.left and row.text is "小計" | "合計" | "計"
  )
  for part in output.Part.all { expect not output.to_csv(report, part).is_empty() }
  expect_output_reads_back(report)
}

test "the rules hold on any sheet" (top: Top, scribbles: List<Scribble>) {
  expect_rules_hold(scribbled_sheet(top, scribbles.first_items(60)))
}

// Generated lists are mostly short, and mostly too broken up to have a table.
test "the rules hold on full sheets" (seed: u64, top: Top, is_ruled: Bool) {
  var rng = random.new(seed)
  borders = if is_ruled {
    Borders { top: :thin, bottom: :thin, left: :thin, right: :thin }
  } else {
    Borders {}
  }

  words =
    Word.all + List.filled(6, Word.one) + List.filled(3, Word.two) + List.filled(4, Word.blank)
  scribbles = List.filled_by(40, _ => Scribble {
    word: words[rng.below(words.size)],
    wider: if rng.below(3) == 0 { rng.below(8) } else { 0 },
    taller: if rng.below(3) == 0 { rng.below(8) } else { 0 },
    borders,
  })

  expect_rules_hold(scribbled_sheet(top, scribbles))
}
