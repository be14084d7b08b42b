// The output: flat lists of records, each of which suits one database table.
part report_rules

import csv
import json { Json }
import ./adjustment_labels { AdjustmentKind }
import ./amount { Amount, prints }
import ./area { Area, list_areas }
import ./captions
import ./cell { Cell, bounds_of, read_cell }
import ./checks { Check, Term, has_different_money, is_check_of }
import ./classes { Verdict, is_adjustment_value, is_value }
import ./content { is_written, places_in, printed_places }
import ./export { Sheet }
import ./grid { Adjustment, Column, Entry, Evidence, Line }
import ./group_totals
import ./readings { Reading }
import ./rounding { is_within_allowance }
import ./tables { Table }
import ./tax_checks { Comparison }
import ./taxes { TaxCheck, is_tax_check_of }
import ./totals { CheckedTotal, covered_cells, is_stated_sum, terms_of }
import ./units { unit_key }

// One value of a shipment. A blank has no row. `number` is text so that no reader rounds it.
pub data Row {
  sheet: Text,
  table: Area,
  title: Text?,
  shipment: Area,
  row_headings: Text,
  heading: Text,
  heading_cells: Text,
  cell: Area,
  source: Area,
  text: Text,
  number: Text?,
  unit: Text?,
  unit_cell: Area?,
  doubt: Text?,
}

pub type Status = agrees | rounded | mismatch | unreadable | nothing_to_add | not_a_sum

// One value of an adjustment, other than its label. The last four are only for a checked tax.
pub data AdjustmentRow {
  sheet: Text,
  table: Area,
  line: Area,
  row_headings: Text,
  kind: AdjustmentKind,
  label: Text,
  heading: Text,
  cell: Area,
  source: Area,
  text: Text,
  number: Text?,
  unit: Text?,
  rate: Text? = none,
  base: Text? = none,
  base_cells: Text? = none,
  status: Status? = none,
  // The messages for a tax that doesn't agree, or whose base is in doubt.
  problems: List<Text> = [],
}

// One figure of a total. `difference` is `number` less `sum`, and `added` lists the cells in the
// sum.
pub data TotalRow {
  sheet: Text,
  table: Area,
  label: Text?,
  recognized_by: Evidence,
  heading: Text,
  cell: Area,
  text: Text,
  number: Text?,
  unit: Text?,
  status: Status,
  sum: Text?,
  difference: Text?,
  added: Text,
  left_out: Text,
  // The cells among those whose text has a digit. They're only for the message.
  hidden_figures: List<Area> = [],
  // The units of the money that was added, if they differ. They're only for a message too.
  different_money: Text? = none,
}

pub data Note { sheet: Text, tables: Text, cell: Area, text: Text }
pub data Unplaced { sheet: Text, table: Area?, cell: Area, text: Text, reason: Text }

// `text` is exactly as it was in the export.
pub data Classified { sheet: Text, cell: Area, class: Text, text: Text }

pub data Report {
  rows: List<Row> = [],
  adjustments: List<AdjustmentRow> = [],
  totals: List<TotalRow> = [],
  notes: List<Note> = [],
  unplaced: List<Unplaced> = [],
  cells: List<Classified> = [],
}

pub Report is Json

// Every record of a list has the same fields, as a database expects.
pub Row is Json { writes_null = true }

pub AdjustmentRow is Json {
  writes_null = true
  skip problems
}

pub TotalRow is Json {
  writes_null = true
  skip hidden_figures, different_money
}

pub Unplaced is Json { writes_null = true }

pub Row is csv.Csv
pub AdjustmentRow is csv.Csv { skip problems }
pub TotalRow is csv.Csv { skip hidden_figures, different_money }
pub Note is csv.Csv
pub Unplaced is csv.Csv
pub Classified is csv.Csv

pub fn by_shipment(rows: [Row]) -> List<[Row]> {
  rows.chunks_by(row => (row.sheet[..], row.shipment))
}

pub fn convert(sheets: [Sheet]) -> Report {
  // There's one row for each value of each shipment, in order, and for nothing else.
  claim are_rows_for(result.rows, places_in_sheets(sheets))

  // There's one record for each value of each adjustment, with its exact check if it's a tax.
  claim are_adjustments_for(result.adjustments, places_in_sheets(sheets))

  // Each figure of a total is listed once, with its exact check against the cells that it covers.
  claim are_totals_for(result.totals, places_in_sheets(sheets))

  var report = Report {}
  for at, sheet in sheets {
    // All three lists are complete for the sheets so far.
    invariant are_rows_for(report.rows, places_in_sheets(sheets[..at]))
    invariant are_adjustments_for(report.adjustments, places_in_sheets(sheets[..at]))
    invariant are_totals_for(report.totals, places_in_sheets(sheets[..at]))

    report.add_sheet(sheet.name, read_sheet(sheet))
  }

  report
}

fn read_sheet(sheet: Sheet) -> Reading {
  readings.read_cells(group_totals.mark(sheet.cells.map(cell => read_cell(cell))))
}

// Whether the rows can be trusted without a person looking at anything first.
pub fn Report.is_in_order(self) -> Bool {
  claim result == not @needs_a_look()

  @totals.all(total => total.is_in_order())
    and @adjustments.all(row => row.problems.is_empty())
    and by_shipment(@rows).all(rows => rows[0].doubt is none)
    and @unplaced.is_empty()
}

// Gives the lines for standard error.
pub fn Report.messages(self) -> List<Text> {
  // Every difference is told, with the cells that were added, even if it's within rounding.
  claim every total in @totals {
    if total.status is :mismatch | :rounded and total.sum is not none {
      result.any(message => tells_difference(message, total))
    }
  }

  // So is every problem with a tax.
  claim every row in @adjustments {
    every problem in row.problems { result.has(problem) }
  }

  // Something is said whenever a look is needed, and otherwise only if a total is rounded.
  claim if @needs_a_look() { not result.is_empty() }
  claim if not @needs_a_look() and @totals.all(total => total.status != :rounded) {
    result.is_empty()
  }

  doubts = by_shipment(@rows).filter_map(rows => {
    "{rows[0].sheet}!{rows[0].shipment}: kept as a shipment, but it may be a total: {try rows[0].doubt}"
  })

  @totals.flat_map(total => total.messages_on_sum())
    + @totals.filter_map(total => total.problem_with_money())
    + @adjustments.flat_map(row => row.problems)
    + doubts
    + @unplaced.map(each => "{each.sheet}!{each.cell}: couldn't place {each.text}: {each.reason}")
}

fn TotalRow.is_in_order(self) -> Bool {
  claim result == not @needs_a_look()

  (@status == :rounded or @disagreement() is none)
    and @problem_with_text() is none
    and @problem_with_money() is none
}

fn TotalRow.messages_on_sum(self) -> List<Text> {
  claim if @status != :rounded { result.is_empty() == not @has_doubtful_sum() }
  claim if @has_doubtful_sum() { not result.is_empty() }
  claim if @status is :mismatch | :rounded and @sum is not none {
    result.any(message => tells_difference(message, self))
  }

  var messages = List<Text>()
  if @disagreement() is some(message) { messages.push(message) }
  if @problem_with_text() is some(message) { messages.push(message) }
  messages
}

// A spreadsheet prints 0 as the total of nothing.
fn TotalRow.is_empty_total(self) -> Bool {
  @status != :not_a_sum and @sum is none and @number == "0"
}

fn TotalRow.disagreement(self) -> Text? {
  if @status is :agrees | :not_a_sum or @is_empty_total() { return none }

  finding = match (@sum, @difference) {
    (some(sum), some(difference)) => "the sum of {@added} is {sum}, a difference of {difference}"
    (some(sum), none) => "the sum of {@added} is {sum}"
    (none, _) if @number is none => return none
    (none, _) => "there are no figures to add"
  }

  excuse = if @status == :rounded { ", within rounding" } else { "" }
  aside = if @left_out.is_empty() { "" } else { " (left out: {@left_out})" }
  "{@sheet}!{@cell}: the total is {@text}, but {finding}{excuse}{aside}"
}

fn TotalRow.problem_with_text(self) -> Text? {
  passes = @status is :agrees | :rounded or @is_empty_total()
  if not passes or @hidden_figures.is_empty() { return none }
  "{@sheet}!{@cell}: the total is {@text}, but {leaves_out(@hidden_figures)}"
}

fn TotalRow.problem_with_money(self) -> Text? {
  if @status is not :agrees | :rounded { return none }
  "{@sheet}!{@cell}: the total is {@text}, but {mixes(try @different_money)}"
}

fn leaves_out(hidden_figures: [Area]) -> Text {
  "it leaves out text that has a digit: {list_areas(hidden_figures)}"
}

fn mixes(units: Str) -> Text { "it adds money in different units: {units}" }

// A table, with what's been worked out once for all of its rows.
type Source { sheet: Str, earlier: [Table], table: read Table, title: Text?, headings: List<Text> }
  claim are_names_for(@headings, @table.columns)

fn Report.add_sheet(edit self, sheet: Str, reading: Reading) {
  claim (old @rows).is_prefix_of(@rows) and (old @totals).is_prefix_of(@totals)
  claim (old @adjustments).is_prefix_of(@adjustments)
  claim are_rows_for(@rows[old @rows.size..], places_in_tables(sheet, reading.tables))
  claim are_adjustments_for(
    @adjustments[old @adjustments.size..],
    places_in_tables(sheet, reading.tables),
  )
  claim are_totals_for(@totals[old @totals.size..], places_in_tables(sheet, reading.tables))

  for index, table in reading.tables {
    invariant are_rows_for(
      @rows[old @rows.size..],
      places_in_tables(sheet, reading.tables[..index]),
    )
    invariant are_adjustments_for(
      @adjustments[old @adjustments.size..],
      places_in_tables(sheet, reading.tables[..index]),
    )
    invariant are_totals_for(
      @totals[old @totals.size..],
      places_in_tables(sheet, reading.tables[..index]),
    )

    @add_table(sheet, table, reading.tables[..index])
  }

  for verdict in reading.verdicts { @add_verdict(sheet, verdict) }
}

fn Report.add_table(edit self, sheet: Str, table: Table, earlier: [Table]) {
  claim (old @rows).is_prefix_of(@rows) and (old @totals).is_prefix_of(@totals)
  claim (old @adjustments).is_prefix_of(@adjustments)
  claim are_rows_for(@rows[old @rows.size..], places_in_lines(sheet, earlier, table, table.lines))
  claim are_adjustments_for(
    @adjustments[old @adjustments.size..],
    places_in_lines(sheet, earlier, table, table.lines),
  )
  claim are_totals_for(
    @totals[old @totals.size..],
    places_in_lines(sheet, earlier, table, table.lines),
  )

  source = Source {
    sheet,
    earlier,
    table,
    title: captions.title_of(table.at, table.captions)?.text,
    headings: heading_names(table.columns),
  }

  for at, line in table.lines {
    invariant (old @rows).is_prefix_of(@rows) and (old @totals).is_prefix_of(@totals)
    invariant (old @adjustments).is_prefix_of(@adjustments)
    invariant are_rows_for(
      @rows[old @rows.size..],
      places_in_lines(sheet, earlier, table, table.lines[..at]),
    )
    invariant are_adjustments_for(
      @adjustments[old @adjustments.size..],
      places_in_lines(sheet, earlier, table, table.lines[..at]),
    )
    invariant are_totals_for(
      @totals[old @totals.size..],
      places_in_lines(sheet, earlier, table, table.lines[..at]),
    )

    @rows.append(source.rows_in(line))
    @adjustments.append(source.adjustments_in(line))
    @totals.append(source.totals_in(line))
  }
}

fn Report.add_verdict(edit self, sheet: Str, verdict: Verdict) {
  Verdict { cell, class, tables: areas } = verdict
  name = match class {
    :data => "data"
    :heading => "heading"
    :total => "total"
    :note => {
      @notes.push(Note {
        sheet,
        tables: areas.map(area => "{area}").join(" "),
        cell: cell.at,
        text: cell.text,
      })

      "note"
    }
    :unplaced(reason) => {
      @unplaced.push(Unplaced {
        sheet,
        table: areas.first(),
        cell: cell.at,
        text: cell.text,
        reason: reason.message,
      })

      "unplaced"
    }
  }

  @cells.push(Classified { sheet, cell: cell.at, class: name, text: cell.raw })
}

fn Source.rows_in(self, line: Line) -> List<Row> {
  // Nothing is exported from a line of totals, or from a column of them.
  claim if line.kind is not :shipment { result.is_empty() }
  claim every row in result {
    line.entries.any(
      entry => entry.cell.at == row.cell and @table.columns[entry.column].total is none
    )
  }

  claim are_rows_for(result, line.entries.map(each => @place(line, each)))

  if line.kind is not :shipment { return [] }
  var rows = List<Row>(), labels = line.sections
  for entry in line.entries {
    column = @table.columns[entry.column]
    class = classes.class_of(line.kind, column, entry)
    if class == :data { rows.push(@row(line, entry, path_of(labels))) }
    if class is :data | :heading and column.holds_labels() { labels.push(entry.source) }
  }

  rows
}

fn Source.row(self, line: Line, entry: Entry, take row_headings: Text) -> Row {
  // A row has its source's text. It has a number just when that's a figure and isn't a code.
  claim result.cell == entry.cell.at and result.source == entry.source.at
  claim result.text == entry.source.text
  claim if @table.columns[entry.column].role == :code {
    result.number is none
  } else {
    is_number_of(result.number, entry.source)
  }

  claim is_row_for(result, @place(line, entry))

  column = @table.columns[entry.column]
  is_code = column.role == :code
  unit = if is_code { none } else { entry.unit }
  Row {
    sheet: @sheet,
    table: @table.at,
    title: @title,
    shipment: Area { ..@table.at, top: line.row, bottom: line.row },
    row_headings,
    heading: @headings[entry.column],
    heading_cells: addresses_of_cells(column.headings),
    cell: entry.cell.at,
    source: entry.source.at,
    text: entry.source.text,
    number: if is_code { none } else { number_in(entry.source) },
    unit: unit?.text,
    unit_cell: unit?.at,
    doubt: line.doubt.map(doubt => Text(doubt.message)),
  }
}

fn Source.adjustments_in(self, line: Line) -> List<AdjustmentRow> {
  claim are_adjustments_for(result, line.entries.map(each => @place(line, each)))

  adjustment = line.adjustment() else return []
  var rows = List<AdjustmentRow>()
  row_headings = @row_headings(line)
  for at, entry in line.entries {
    invariant are_adjustments_for(rows, line.entries[..at].map(each => @place(line, each)))

    class = classes.class_of(line.kind, @table.columns[entry.column], entry)
    if class == :data and entry.column != adjustment.column {
      rows.push(@adjustment_row(line, adjustment, entry, row_headings))
    }
  }

  rows
}

// Gives what a shipment's first value would have on this line.
fn Source.row_headings(self, line: Line) -> Text {
  labels = line.entries.filter(
    entry => classes.class_of(:shipment, @table.columns[entry.column], entry) == :heading
  )
  path_of(line.sections + labels.map(entry => entry.source))
}

fn Source.adjustment_row(
  self,
  line: Line,
  adjustment: Adjustment,
  entry: Entry,
  row_headings: Str,
) -> AdjustmentRow {
  claim if line.kind == :adjustment(adjustment) { is_adjustment_for(result, @place(line, entry)) }

  row = @row(line, entry, row_headings)
  check = taxes.check_entry(@table, @earlier, line, entry)
  proof if check is some(each) {
    finds_text_with_digit(
      each.terms,
      entry.term(),
      totals.base_cells(@table, @earlier, each.base, entry.column),
    )
  }

  AdjustmentRow {
    sheet: row.sheet,
    table: row.table,
    line: row.shipment,
    row_headings: row.row_headings,
    kind: adjustment.kind,
    label: adjustment.label.text,
    heading: row.heading,
    cell: row.cell,
    source: row.source,
    text: row.text,
    number: row.number,
    unit: row.unit,
    rate: check.map(each => "{each.rate}"),
    base: check.map(each => "{each.sum}"),
    base_cells: check.map(each => addresses_of(each.terms.added)),
    status: check.map(each => if each.comparison.agrees { Status.agrees } else { Status.mismatch }),
    problems: if check is some(each) { tax_problems(row, each) } else { [] },
  }
}

fn tax_problems(row: Row, check: TaxCheck) -> List<Text> {
  claim result.is_empty()
    == (check.comparison.agrees
      and hidden_figures_in(check.terms.left_out).is_empty()
      and not has_different_money(check.terms.added))

  var findings = List<Text>()
  if check.comparison.agrees {
    hidden_figures = hidden_figures_in(check.terms.left_out)
    if not hidden_figures.is_empty() { findings.push(leaves_out(hidden_figures)) }
    if checks.different_money(check.terms.added) is some(units) { findings.push(mixes(units)) }
  } else {
    findings.push(tax_mismatch(check))
  }

  findings.map(finding => "{row.sheet}!{row.cell}: the tax is {row.text}, but {finding}")
}

fn tax_mismatch(check: TaxCheck) -> Text {
  Comparison { exact, difference, .. } = check.comparison
  base = "{check.sum}, the sum of {addresses_of(check.terms.added)},"
  left_out = addresses_of(check.terms.left_out)
  aside = if left_out.is_empty() { "" } else { " (left out: {left_out})" }
  "{check.rate}% of {base} is {exact}, a difference of {difference}{aside}"
}

fn Source.totals_in(self, line: Line) -> List<TotalRow> {
  claim are_totals_for(result, line.entries.map(each => @place(line, each)))

  var rows = List<TotalRow>()
  for at, entry in line.entries {
    invariant are_totals_for(rows, line.entries[..at].map(each => @place(line, each)))

    if totals.check_entry(@table, @earlier, line, entry) is some(total) {
      row = @total_row(entry, total)
      proof if total.check is some(check) {
        finds_text_with_digit(check, entry.term(), covered_cells(@table, @earlier, line, entry))
      }

      prove is_total_for(row, @place(line, entry))
      rows.push(row)
    }
  }

  rows
}

fn Source.total_row(self, entry: Entry, total: CheckedTotal) -> TotalRow {
  claim (result.sheet, result.cell, result.text) == (@sheet, entry.cell.at, entry.source.text)
  claim is_number_of(result.number, entry.source) and is_unit_of(result.unit, entry)
  claim if total.check is some(check) {
    tells_of(result, check)
  } else {
    result.status == :not_a_sum
  }

  added = total.check?.added else []
  (status, sum, difference): (Status, Text?, Text?) = match total.check?.outcome {
    some(:agrees(sum)) => (:agrees, "{sum}", "0")
    some(:mismatch(sum, difference)) => {
      is_rounded = rounding.explains(difference, places_in(entry.source.text), added)
      (if is_rounded { :rounded } else { :mismatch }, "{sum}", "{difference}")
    }
    some(:unreadable(sum)) => (:unreadable, "{sum}", none)
    some(:nothing_to_add) => (:nothing_to_add, none, none)
    none => (:not_a_sum, none, none)
  }

  TotalRow {
    sheet: @sheet,
    table: @table.at,
    label: total.label?.text,
    recognized_by: total.evidence,
    heading: @headings[entry.column],
    cell: entry.cell.at,
    text: entry.source.text,
    number: number_in(entry.source),
    unit: entry.unit?.text,
    status,
    sum,
    difference,
    added: addresses_of(added),
    left_out: addresses_of(total.check?.left_out else []),
    hidden_figures: hidden_figures_in(total.check?.left_out else []),
    different_money: different_money_in(added, status),
  }
}

fn different_money_in(added: [Term], status: Status) -> Text? {
  claim (result is not none) == mixes_money(added, status)

  if checks.different_money(added) is some(units) { return units }
  if status != :rounded { return none }
  checks.different_money(added.map(term => term.in_added_unit()))
}

fn hidden_figures_in(left_out: [Term]) -> List<Area> {
  left_out.filter(term => term.may_hide_figure()).map(term => term.at)
}

fn addresses_of_cells(cells: [Cell]) -> Text { cells.map(cell => "{cell.at}").join(" ") }

fn addresses_of(terms: [Term]) -> Text { list_areas(terms.map(term => term.at)) }

// Columns with the same headings are numbered, so that a shipment has one value for each name.
fn heading_names(columns: [Column]) -> List<Text> {
  claim are_names_for(result, columns)

  var names = List<Text>(), used = Set<Text>()
  for column in columns {
    path = path_of(column.headings)
    var name = copy path, number = 1
    while not path.is_empty() and used.has(name) {
      number += 1
      name = "{path} ({number})"
    }

    used.add(name)
    names.push(name)
  }

  names
}

fn number_in(cell: Cell) -> Text? {
  claim is_number_of(result, cell)

  cell.figure().map(figure => "{figure.amount}")
}

fn path_of(cells: [Cell]) -> Text { cells.map(cell => cell.text).join(" / ") }
