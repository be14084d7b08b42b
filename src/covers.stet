// Decides what each total covers, and each tax. This comes after the totals have been recognized,
// since it needs the units, and a note beside the table may state those.
import ./checks
import ./column_fits { best_fit }
import ./grid { Column, ColumnSet, Line, Run }
import ./rounding { is_rounded_unit }
import ./scopes { History }
import ./shares
import ./tables { Table }
import ./taxes
import ./total_labels { Level }
import ./total_lines { TotalLines }
import ./total_units
import ./totals
import ./units { Unit }
import ./value_units { assign_units, units_on }

// `earlier` has the sheet's tables before this one.
pub fn find_covers(edit table: Table, earlier: [Table]) {
  claim if (old table).is_under_headings() { table.is_under_headings() }
  claim table.covers_no_total_column()

  // A total that comes before its columns was read before it was known which are totals too.
  is_total = table.columns.map(column => column.total is not none)
  for index, edit column in table.columns {
    if edit column.total is some(total) {
      choices = total.choices.map(covers => without_totals(covers, is_total))
      total.covers = best_fit(
        choices,
        index,
        table.lines,
        (line, stated, covers) => checks.check(stated.term(), line.terms_in(covers)),
      )
    }
  }

  // If units can make no difference, the shipments that were found with each total are right.
  has_section_units = table.columns.any(column => not column.units.by_section.is_empty())
  sets = if table.unit_columns().is_empty()
      and not has_section_units
      and not mixes_units(table.lines)
      and not table.lines.any(line => was_taken_for_money(line, table.columns)) {
    single_totals(table.lines)
  } else {
    cover_in_units(edit table)
  }

  point_leading_totals_down(edit table.lines, sets)
  for set in sets { continue_into_earlier_parts(edit table, earlier, set) }
  if has_section_units { settle_total_units(edit table, earlier) }
  find_added_units(edit table.lines, table.columns)
  table.levies = taxes.find_levies(table, sets)
}

fn settle_total_units(edit table: Table, earlier: [Table]) {
  claim grid.all_same_places(table.lines, old table.lines)

  for index in 0..table.lines.size {
    total = table.lines[index].total() else continue
    noted = List.filled_by(table.columns.size, column => {
      parts = if total.continued_columns.has(column) { earlier } else { [] }
      total_units.settled_unit(table, parts, table.lines[index], column)
    })

    assign_units(edit table.lines[index], table.columns, noted)
  }
}

// The foot of a column of totals has an allowance for rounding if those add only 千円 or the like.
fn find_added_units(edit lines: List<Line>, columns: [Column]) {
  claim grid.all_same_places(lines, old lines)

  if columns.all(column => column.total is none) { return }
  for edit line in lines {
    if not line.has_values() { continue }
    for index in 0..line.entries.size {
      entry = line.entries[index]
      total = columns[entry.column].total else continue
      if entry.unit is not none { continue }
      unit = rounded_unit_in(line, total.covers, columns)
      line.entries[index].added_unit = unit
    }
  }
}

// With no figures to add, it goes by the columns' headings.
fn rounded_unit_in(line: Line, covers: ColumnSet, columns: [Column]) -> Unit? {
  var units = List<Unit?>()
  for column in covers {
    entry = line.entry_in(column) else continue
    if not entry.source.is_figure() or entry.straddles() or line.is_label_or_rate(entry) {
      continue
    }

    if not is_rounded_unit(entry.unit?.key) { return none }
    units.push(entry.unit)
  }

  if units.is_empty() {
    units = covers.map(column => columns[column].units.in_heading)
  }

  if units.all(unit => is_rounded_unit(unit?.key)) { try units.first() } else { none }
}

fn without_totals(columns: ColumnSet, is_total: [Bool]) -> ColumnSet {
  columns.filter(index => not is_total[index])
}

fn mixes_units(lines: [Line]) -> Bool {
  var keys = Set<Str>()
  for line in lines {
    for entry in line.entries {
      if entry.unit is some(unit) { keys.add(unit.key) }
    }
  }

  keys.size > 1
}

// Under an adjustment, a total goes by its money. Only a unit shows that a figure under 4月 isn't
// that.
fn was_taken_for_money(line: Line, columns: [Column]) -> Bool {
  line.total()?.is_under_adjustment == true
    and line.entries.any(
      entry => not entry.may_be_in_money() and columns[entry.column].meaning() is none
    )
}

fn single_totals(lines: [Line]) -> List<Run> {
  var sets = List<Run>()
  for index, line in lines {
    if line.kind is :total(_) { sets.push(Run { start: index, end: index + 1 }) }
  }

  sets
}

// Returns the set of lines that each total takes.
fn cover_in_units(edit table: Table) -> List<Run> {
  claim grid.all_same_places(table.lines, old table.lines)

  var history = History(table.unit_columns()), sets = List<Run>()
  for index in 0..table.lines.size {
    line = table.lines[index]
    if line.is_addable() {
      history.add_line(index, line, table.columns, units_on(line, table.columns))
    }

    if line.kind is not :total(_) or index < (sets.last()?.end else 0) { continue }

    total = total_at(index, table, history)
    noted = table.lines[index..total.run().end].map(
      each => history.noted.likely_units(each, line, table.columns)
    )
    for offset, edit each in table.lines[index..total.run().end] {
      assign_units(edit each, table.columns, noted[offset])
    }

    for group in total.groups {
      shares.assign_shares(edit table.lines[group.start..group.end], table.columns)
    }

    groups = total.groups.map(group => table.lines[group.start..group.end])
    covers = history.add_totals(total.run().end, groups, table.columns)
    for offset, runs in covers { table.lines[index + offset].set_covers(runs) }
    sets.push(total.run())
  }

  sets
}

fn total_at(start: Size, table: Table, history: History) -> TotalLines {
  first = table.lines[start]
  noted = history.noted.likely_units(first, first, table.columns)
  var total =
    TotalLines(start, first, history.names.named_by(first, table.columns), table.columns, noted)
  for line in table.lines[start + 1..] {
    if not total.add(line, history.names.named_by(line, table.columns), table.columns) { break }
  }

  total
}

fn continue_into_earlier_parts(edit table: Table, earlier: [Table], set: Run) {
  claim grid.all_same_places(table.lines, old table.lines)

  by_line = table.lines[set.start..set.end]
    .chunks_by(line => line.total()?.covers else [])
    .flat_map(lines => List.filled(lines.size, totals.continued_columns(table, earlier, lines)))
  for offset, columns in by_line {
    if edit table.lines[set.start + offset].kind is :total(total) {
      total.continued_columns = columns
    }
  }
}

// Some tables print a total above its rows. A level of total that comes before the first shipment
// is read that way throughout, unless that's only because the first group is empty.
fn point_leading_totals_down(edit lines: List<Line>, sets: [Run]) {
  claim grid.all_same_places(lines, old lines)

  first_shipment = lines.find_where(line => line.is_addable()) else return
  last_shipment = lines.find_last_where(line => line.is_addable()) else first_shipment
  stated_first = levels_with_amounts(lines[..first_shipment])
  stated_last = levels_with_amounts(lines[last_shipment..])
  leading = lines[..first_shipment]
    .filter_map(line => line.total()?.level)
    .filter(
      level => level is :total | :grand or stated_first.has(level) or not stated_last.has(level)
    )
  for set in sets {
    level = lines[set.start].total()?.level else panic("a set has only totals")
    if not leading.has(level) or level is :running | :figure { continue }

    below = lines[set.end..]
    size = below.find_where(line => {
      line.total()?.level is some(other)
        and other is not :running | :figure
        and (other == level or other.rank > level.rank)
    }) else below.size

    // A total with no shipments below repeats one at the foot, unless it's an empty group's 小計.
    is_unused = level == :subtotal and levels_with_amounts(lines[set.start..set.end]).is_empty()
    if not is_unused and not below[..size].any(line => line.is_addable()) { continue }
    for index in set.start..set.end {
      lines[index].set_covers([Run { start: set.end, end: set.end + size }])
    }
  }
}

fn levels_with_amounts(lines: [Line]) -> List<Level> {
  lines.filter(line => line.has_nonzero_figure()).filter_map(line => line.total()?.level)
}
