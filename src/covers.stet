// Decides what each total covers. This comes after the totals have been recognized, since it needs
// the units, and a note beside the table may state those.
import ./grid { Line, Run }
import ./scopes { History }
import ./tables { Table }

pub fn find_covers(edit table: Table) {
  if table.lines.all(line => line.kind is not :total(_)) { return }

  var history = History(table.unit_columns())
  for index, edit line in table.lines {
    if line.kind is :shipment { history.add_shipment(index, line, table.columns) }
    level = line.total()?.level else continue
    scope = history.scope_of(line, table.columns)
    history.add_total(index, level, scope)
    if edit line.kind is :total(total) { total.covers = scope?.runs else [] }
  }

  point_leading_totals_down(edit table.lines)
}

// Some tables print a total above its rows. A level of total that comes before the first shipment
// is read that way throughout.
fn point_leading_totals_down(edit lines: List<Line>) {
  first_shipment = lines.find_where(line => line.kind is :shipment) else return
  leading = lines[..first_shipment].filter_map(line => line.total()?.level)
  for index in 0..lines.size {
    level = lines[index].total()?.level else continue
    if not leading.has(level) or level is :running | :figure { continue }

    below = lines[index + 1..]
    size = below.find_where(line => {
      line.total()?.level is some(other)
        and other is not :running | :figure
        and (other == level or other.rank > level.rank)
    }) else below.size

    has_rows = below[..size].any(line => line.kind is :shipment)
    if has_rows and edit lines[index].kind is :total(total) {
      total.covers = [Run { start: index + 1, end: index + 1 + size }]
    }
  }
}
