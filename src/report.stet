// The output: flat lists of records, each of which suits one database table.
import json { Json }
import ./area { Area }
import ./cell { Cell, bounds_of, read_cell }
import ./classes { Verdict }
import ./export { Sheet }
import ./grid { Entry, Line }
import ./tables { Table }

// One value of a shipment. A blank has no row. `number` is text so that no reader rounds it.
pub data Row {
  sheet: Text,
  table: Area,
  shipment: Area,
  row_headings: Text,
  heading: Text,
  heading_cells: Text,
  cell: Area,
  source: Area,
  text: Text,
  number: Text?,
}

pub data Note { sheet: Text, table: Area?, cell: Area, text: Text }
pub data Unplaced { sheet: Text, table: Area?, cell: Area, text: Text, reason: Text }

// `text` is exactly as it was in the export.
pub data Classified { sheet: Text, cell: Area, class: Text, text: Text }

pub data Report {
  rows: List<Row> = [],
  notes: List<Note> = [],
  unplaced: List<Unplaced> = [],
  cells: List<Classified> = [],
}

pub Report is Json { writes_null = true }

pub fn convert(sheets: [Sheet]) -> Report {
  var report = Report {}
  for sheet in sheets {
    reading = classes.classify(sheet.cells.map(cell => read_cell(cell)))
    for table in reading.tables {
      for line in table.lines { report.rows.append(rows_in(sheet.name, table, line)) }
    }

    for verdict in reading.verdicts { report.add_verdict(sheet.name, verdict) }
  }

  report
}

// Says what a person should look at before the rows are trusted.
pub fn Report.problems(self) -> List<Text> {
  @unplaced.map(each => "{each.sheet}!{each.cell}: couldn't place {each.text}: {each.reason}")
}

fn Report.add_verdict(edit self, sheet: Str, verdict: Verdict) {
  Verdict { cell, class, table } = verdict
  name = match class {
    :data => "data"
    :heading => "heading"
    :total => "total"
    :note => {
      @notes.push(Note { sheet, table, cell: cell.at, text: cell.text })
      "note"
    }
    :unplaced(reason) => {
      @unplaced.push(Unplaced {
        sheet,
        table,
        cell: cell.at,
        text: cell.text,
        reason: reason.message,
      })

      "unplaced"
    }
  }

  @cells.push(Classified { sheet, cell: cell.at, class: name, text: cell.raw })
}

fn rows_in(sheet: Str, table: Table, line: Line) -> List<Row> {
  shipment = Area { ..table.at, top: line.row, bottom: line.row }
  var rows = List<Row>(), labels = line.sections
  for entry in line.entries {
    column = table.columns[entry.column]
    class = classes.class_of(line.kind, column, entry)
    if class == :data {
      rows.push(Row {
        sheet,
        table: table.at,
        shipment,
        row_headings: path_of(labels),
        heading: path_of(column.headings),
        heading_cells: column.headings.map(cell => "{cell.at}").join(" "),
        cell: entry.cell.at,
        source: entry.source.at,
        text: entry.source.text,
        number: if column.role == :code {
          none
        } else {
          entry.source.figure().map(each => "{each.amount}")
        },
      })
    }

    if class is :data | :heading and column.role is :row_heading | :code | :label {
      labels.push(entry.source)
    }
  }

  rows
}

fn path_of(cells: [Cell]) -> Text { cells.map(cell => cell.text).join(" / ") }
