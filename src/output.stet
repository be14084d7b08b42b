// Writes a report as JSON, or one of its lists as CSV.
import csv
import json
import ./report { Report, Row, by_shipment }

// `shipments` has the same values as `rows`, with a column for each heading.
pub type Part = rows | shipments | adjustments | totals | notes | unplaced | cells

// Gives one list as CSV, or with none, everything as JSON.
pub fn render(report: Report, part: Part?) -> Text {
  if part is some(list) { to_csv(report, list) } else { to_json(report) }
}

fn to_json(report: Report) -> Text { json.pretty(json.encode(report)) + "\n" }

pub fn to_csv(report: Report, part: Part) -> Text {
  match part {
    :rows => records_csv(report.rows)
    :shipments => shipments_csv(report.rows)
    :adjustments => records_csv(report.adjustments)
    :totals => records_csv(report.totals)
    :notes => records_csv(report.notes)
    :unplaced => records_csv(report.unplaced)
    :cells => records_csv(report.cells)
  }
}

// The file is for a database, so no text is altered to suit a spreadsheet.
fn new_writer() -> csv.Writer { csv.Writer.for_programs(',', line_ending: :lf) }

fn records_csv<T: csv.Csv>(records: [T]) -> Text {
  var writer = new_writer()
  writer.write_header<T>()
  for record in records {
    writer.write_record(record) catch _ { panic("every field of a record fits in one cell") }
  }

  writer.take_text()
}

fn shipments_csv(rows: [Row]) -> Text {
  var has_unit_by_heading = Map<Text, Bool>()
  for row in rows {
    edit has_unit = has_unit_by_heading.get_or_insert(row.heading, false)
    has_unit = has_unit or row.unit is not none
  }

  var names: List<Text> = ["sheet", "table", "title", "shipment", "row_headings", "doubt"]
  var positions = Map<Text, Int>(), used = Set.of(names)
  for heading, has_unit in has_unit_by_heading {
    positions[heading] = names.size
    name = unused_name(heading, edit used)
    names.push(name)
    if has_unit { names.push(unused_name("{name} unit", edit used)) }
  }

  var writer = new_writer()
  writer.write_row(names)
  for values in by_shipment(rows) {
    first = values[0]
    var cells: List<Text> = [
      first.sheet,
      "{first.table}",
      first.title else "",
      "{first.shipment}",
      first.row_headings,
      first.doubt else "",
    ]
    cells.grow_to(names.size, "")
    for value in values {
      position = positions.get(value.heading) else panic("every heading has a column")
      cells[position] = value.number else value.text
      if value.unit is some(unit) { cells[position + 1] = unit }
    }

    writer.write_row(cells)
  }

  writer.take_text()
}

// `used` is in lower case, since a database ignores the case of a column's name.
fn unused_name(wanted: Str, edit used: Set<Text>) -> Text {
  var name = Text(wanted), number = 1
  while used.has(name.lower_ascii()) {
    number += 1
    name = "{wanted} ({number})"
  }

  used.add(name.lower_ascii())
  name
}
