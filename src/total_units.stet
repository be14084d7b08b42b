// Finds the unit that notes give to a total, which is the one that its shipments share. That's done
// in two ways, which both end in `noted_unit_of_total`, so a change to the rule may need both.
//
// `settled_unit` is the one that's printed. It goes through each line that the total covers, in
// earlier parts of its table too. That's too slow while it's still open what a total covers, so
// then `NotedUnits` gives a likely unit from where the notes change. It knows nothing of earlier
// parts, of a line's share, or of the taxes that a total passes over.
import ./grid { Column, Entry, Line, Run, Selection }
import ./shares { Share }
import ./tables { Table }
import ./totals { earlier_parts, same_column, same_share }
import ./units { Unit }
import ./value_units { currency_of, currency_of_shipment, noted_unit, noted_unit_of_total, unit_of }

// Returns the unit that notes give to a total in one column, if it also covers the earlier parts of
// its table that are among `earlier`.
pub fn settled_unit(table: Table, earlier: [Table], line: Line, column: Int) -> Unit? {
  sources = table.columns[column].units
  if sources.by_section.is_empty() { return noted_unit(line, sources) }

  total = line.total() else panic("the line is a total")
  share = line.share_in(column)
  currency = currency_of(line, sources)
  in_parts = earlier_parts(table, earlier, total.level).flat_map(part => {
    noted_units_on(
      part.lines,
      part,
      same_column(table, part, column),
      same_share(table, part, share),
      total.selection,
      currency,
    )
  })

  own = total.covers.flat_map(
    run => noted_units_on(
      table.lines[run.start..run.end],
      table,
      column,
      share,
      total.selection,
      currency,
    )
  )
  noted_unit_of_total(in_parts + own, line, sources)
}

fn noted_units_on(
  lines: [Line],
  table: Table,
  column: Int,
  share: Share?,
  selection: Selection,
  currency: Text?,
) -> List<Unit?> {
  sources = table.columns[column].units
  var noted = List<Unit?>()
  for line in lines {
    if not line.is_addable(selection) or share?.has_line(line, table.columns) == false { continue }
    unit = noted_unit(line, sources)
    if currency is none or currency_of_shipment(line, sources, unit) == currency {
      noted.push(unit)
    }
  }

  noted
}

// What notes gave to a table's lines so far, in each column that a section's note suits.
pub type NotedUnits {
  // Where the lines' noted unit changes.
  changes: Map<Int, List<NotedChange>> = Map(),
  // The noted unit of the latest line in each currency of the column's 通貨 column.
  latest_in_currency: Map<(Int, Text), Unit?> = Map(),
  // The sheet's row of the latest line.
  last_row: Int = 0,
}

// `start` is the index of the line after the last shipment that had another unit.
data NotedChange { start: Size, unit: Unit? }

pub fn NotedUnits.new() -> NotedUnits { NotedUnits {} }

// `previous_end` is the index after that of the last line that was added.
pub fn NotedUnits.add_line(edit self, line: Line, columns: [Column], previous_end: Size) {
  @last_row = line.row
  for index, column in columns {
    if column.units.by_section.is_empty() { continue }
    unit = noted_unit(line, column.units)
    if currency_of_shipment(line, column.units, unit) is some(currency) {
      @latest_in_currency[(index, currency)] = unit
    }

    edit changes = @changes.get_or_insert(index, [])
    if changes.is_empty() or changes.last()?.unit?.key != unit?.key {
      changes.push(NotedChange { start: previous_end, unit })
    }
  }
}

// Returns the noted unit of a total that covers these runs, each of which ends with a shipment. One
// that states a currency can only agree in the unit that all of its shipments in that have, so the
// latest of them will do.
fn NotedUnits.likely_unit(self, runs: [Run], total: Line, columns: [Column], column: Int) -> Unit? {
  sources = columns[column].units
  changes = @changes.get(column) else return noted_unit_of_total([], total, sources)
  if currency_of(total, sources) is some(currency) {
    return @latest_in_currency.get((column, currency)) else noted_unit_of_total([], total, sources)
  }

  noted = runs.map(run => {
    latest = changes[changes.partition_point(change => change.start < run.end) - 1]
    if latest.start <= run.start { latest.unit } else { none }
  })

  noted_unit_of_total(noted, total, sources)
}

// A total's lines are told apart by their units before it's settled what they cover. Until then,
// each `line` goes by what the `first` was found to cover, unless that stands above its section's
// shipments.
pub fn NotedUnits.likely_units(self, line: Line, first: Line, columns: [Column]) -> List<Unit?> {
  heads_section = first.sections.last() is some(name) and name.at.top > @last_row
  List.filled_by(columns.size, index => if heads_section {
    noted_unit(line, columns[index].units)
  } else {
    @likely_unit(first.total()?.covers else [], line, columns, index)
  })
}

// Gives a total's figure the unit that it would have if it covered these runs.
pub fn NotedUnits.covering(
  self,
  runs: [Run],
  entry: Entry,
  total: Line,
  columns: [Column],
) -> Entry {
  if not @changes.has(entry.column) { return entry }
  noted = @likely_unit(runs, total, columns, entry.column)
  Entry { ..entry, unit: unit_of(entry, total, columns[entry.column].units, noted) }
}
