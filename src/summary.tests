// Short forms of a report, for tests to compare.
import ./drawing { draw }
import ./report { Report, convert }

pub fn report_of(picture: Str, ruled: [Str] = []) -> Report { convert([draw(picture, ruled)]) }

// Gives a line for each shipment, with its values' headings and text.
pub fn shipments(report: Report) -> List<Text> {
  report.rows.chunks_by(row => row.shipment).map(rows => {
    rows.map(row => "{row.heading}={row.number else row.text}").join(", ")
  })
}

// Gives a line for each adjustment, with its kind, its label and its other values.
pub fn adjustments(report: Report) -> List<Text> {
  report.adjustments.chunks_by(row => row.line).map(rows => {
    values = rows.map(row => "{row.heading}={row.number else row.text}")
    "{rows[0].kind} {rows[0].label}: {values.join(", ")}"
  })
}

pub fn cells_classed(report: Report, class: Str) -> Text {
  report.cells.filter(cell => cell.class == class).map(cell => "{cell.cell}").join(" ")
}

// Gives each total's cell, its status and the cells that were added.
pub fn totals(report: Report) -> List<Text> {
  report.totals.map(total => "{total.cell} {total.status} {total.added}".trim())
}

// Gives all that's said of each figure, apart from its headings.
pub fn figures_in(report: Report) -> List<Text> {
  report.rows.map(row => "{row.cell} {row.number else "-"} {row.unit else "-"}")
    + report.totals.map(total => "{total.cell} {total.status} {total.added} {total.unit else "-"}")
    + report.messages()
}

// Gives all that's said of each value, apart from where it is.
pub fn values_in(report: Report) -> List<Text> {
  report.rows.map(row => {
    "{row.title else ""} [{row.row_headings}] {row.heading}={row.text}{row.unit else ""}"
  })
}

// Gives each number's unit, and the cell that states it.
pub fn units_in(picture: Str) -> List<Text> {
  report_of(picture).rows.filter(row => row.number is not none).map(row => {
    (some(unit), some(at)) = (row.unit, row.unit_cell) else return "none"
    "{unit}@{at}"
  })
}
