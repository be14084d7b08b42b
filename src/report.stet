// The output: flat lists of records, each of which suits one database table.
import json { Json }
import ./area { Area, list_areas }
import ./cell { Cell, bounds_of, read_cell }
import ./classes { Verdict }
import ./export { Sheet }
import ./grid { Evidence, Line }
import ./tables { Table }
import ./totals { CheckedTotal }

// One value of a shipment. A blank has no row. `number` is text so that no reader rounds it.
pub data Row {
  sheet: Text,
  table: Area,
  shipment: Area,
  row_headings: Text,
  heading: Text,
  heading_cells: Text,
  cell: Area,
  source: Area,
  text: Text,
  number: Text?,
  doubt: Text?,
}

pub type Status = agrees | mismatch | unreadable | nothing_to_add | not_a_sum

// One figure of a total. `difference` is `number` less `sum`, and `added` lists the cells in the
// sum.
pub data TotalRow {
  sheet: Text,
  table: Area,
  label: Text?,
  recognized_by: Evidence,
  heading: Text,
  cell: Area,
  text: Text,
  number: Text?,
  status: Status,
  sum: Text?,
  difference: Text?,
  added: Text,
  left_out: Text,
}

pub data Note { sheet: Text, table: Area?, cell: Area, text: Text }
pub data Unplaced { sheet: Text, table: Area?, cell: Area, text: Text, reason: Text }

// `text` is exactly as it was in the export.
pub data Classified { sheet: Text, cell: Area, class: Text, text: Text }

pub data Report {
  rows: List<Row> = [],
  totals: List<TotalRow> = [],
  notes: List<Note> = [],
  unplaced: List<Unplaced> = [],
  cells: List<Classified> = [],
}

pub Report is Json { writes_null = true }

pub fn convert(sheets: [Sheet]) -> Report {
  var report = Report {}
  for sheet in sheets {
    reading = classes.classify(sheet.cells.map(cell => read_cell(cell)))
    for table in reading.tables {
      for line in table.lines { report.rows.append(rows_in(sheet.name, table, line)) }
      for total in totals.check_totals(table) {
        report.totals.push(total_row(sheet.name, table, total))
      }
    }

    for verdict in reading.verdicts { report.add_verdict(sheet.name, verdict) }
  }

  report
}

// Says what a person should look at before the rows are trusted.
pub fn Report.problems(self) -> List<Text> {
  doubts = @rows.chunks_by(row => (row.sheet[..], row.shipment)).filter_map(rows => {
    "{rows[0].sheet}!{rows[0].shipment}: kept as a shipment, but it may be a total: {try rows[0].doubt}"
  })

  @totals.filter_map(total => total.problem())
    + doubts
    + @unplaced.map(each => "{each.sheet}!{each.cell}: couldn't place {each.text}: {each.reason}")
}

fn TotalRow.problem(self) -> Text? {
  finding = match (@sum, @difference) {
    _ if @status is :agrees | :not_a_sum => return none
    (some(sum), some(difference)) => "the sum of {@added} is {sum}, a difference of {difference}"
    (some(sum), none) => "the sum of {@added} is {sum}"
    // A spreadsheet prints 0 as the total of nothing.
    (none, _) if @number is none or @number == "0" => return none
    (none, _) => "there are no figures to add"
  }

  aside = if @left_out.is_empty() { "" } else { " (left out: {@left_out})" }
  "{@sheet}!{@cell}: the total is {@text}, but {finding}{aside}"
}

fn Report.add_verdict(edit self, sheet: Str, verdict: Verdict) {
  Verdict { cell, class, table } = verdict
  name = match class {
    :data => "data"
    :heading => "heading"
    :total => "total"
    :note => {
      @notes.push(Note { sheet, table, cell: cell.at, text: cell.text })
      "note"
    }
    :unplaced(reason) => {
      @unplaced.push(Unplaced {
        sheet,
        table,
        cell: cell.at,
        text: cell.text,
        reason: reason.message,
      })

      "unplaced"
    }
  }

  @cells.push(Classified { sheet, cell: cell.at, class: name, text: cell.raw })
}

fn rows_in(sheet: Str, table: Table, line: Line) -> List<Row> {
  shipment = Area { ..table.at, top: line.row, bottom: line.row }
  var rows = List<Row>(), labels = line.sections
  for entry in line.entries {
    column = table.columns[entry.column]
    class = classes.class_of(line.kind, column, entry)
    if class == :data {
      rows.push(Row {
        sheet,
        table: table.at,
        shipment,
        row_headings: path_of(labels),
        heading: path_of(column.headings),
        heading_cells: column.headings.map(cell => "{cell.at}").join(" "),
        cell: entry.cell.at,
        source: entry.source.at,
        text: entry.source.text,
        number: if column.role == :code { none } else { number_in(entry.source) },
        doubt: line.doubt.map(doubt => Text(doubt.message)),
      })
    }

    if class is :data | :heading and column.holds_labels() { labels.push(entry.source) }
  }

  rows
}

fn total_row(sheet: Str, table: Table, total: CheckedTotal) -> TotalRow {
  (status, sum, difference): (Status, Text?, Text?) = match total.check?.outcome {
    some(:agrees(sum)) => (:agrees, "{sum}", "0")
    some(:mismatch(sum, difference)) => (:mismatch, "{sum}", "{difference}")
    some(:unreadable(sum)) => (:unreadable, "{sum}", none)
    some(:nothing_to_add) => (:nothing_to_add, none, none)
    none => (:not_a_sum, none, none)
  }

  TotalRow {
    sheet,
    table: table.at,
    label: total.label?.text,
    recognized_by: total.evidence,
    heading: path_of(table.columns[total.entry.column].headings),
    cell: total.entry.cell.at,
    text: total.entry.source.text,
    number: number_in(total.entry.source),
    status,
    sum,
    difference,
    added: list_areas((total.check?.added else []).map(term => term.at)),
    left_out: list_areas((total.check?.left_out else []).map(term => term.at)),
  }
}

fn number_in(cell: Cell) -> Text? { cell.figure().map(figure => "{figure.amount}") }

fn path_of(cells: [Cell]) -> Text { cells.map(cell => cell.text).join(" / ") }
