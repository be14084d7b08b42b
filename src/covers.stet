// Decides what each total covers. This comes after the totals have been recognized, since it needs
// the units, and a note beside the table may state those.
import ./checks
import ./grid { Line, Run }
import ./scopes { History }
import ./tables { Table }
import ./totals
import ./value_units { unit_in_line }

// `earlier` has the sheet's tables before this one.
pub fn find_covers(edit table: Table, earlier: [Table]) {
  for index, edit column in table.columns {
    if edit column.total is some(total) {
      total.covers = best_choice(total.choices, index, table.lines)
    }
  }

  unit_columns = table.unit_columns()
  sets = sets_of_totals(table.lines, unit_columns)

  // If units can make no difference, the shipments that were found with each total are right.
  if not unit_columns.is_empty() or mixes_units(table.lines) { cover_in_units(edit table, sets) }
  point_leading_totals_down(edit table.lines, sets)
  for set in sets { continue_into_earlier_parts(edit table, earlier, set) }
}

// Returns the columns that a column of totals agrees with on the most lines.
fn best_choice(choices: [List<Int>], column: Int, lines: [Line]) -> List<Int> {
  if choices is [only] { return only }
  choices.min_by(covers => -lines.count(line => agrees_across(line, column, covers))) else []
}

fn agrees_across(line: Line, column: Int, covers: [Int]) -> Bool {
  stated = line.entry_in(column) else return false
  line.kind is :shipment
    and checks.check(stated.term(), line.terms_in(covers)).outcome is :agrees(_)
}

fn mixes_units(lines: [Line]) -> Bool {
  var keys = Set<Str>()
  for line in lines {
    for entry in line.entries {
      if entry.unit is some(unit) { keys.add(unit.key) }
    }
  }

  keys.size > 1
}

fn cover_in_units(edit table: Table, sets: [Run]) {
  var history = History(table.unit_columns()), next = 0
  for set in sets {
    for index in next..set.start {
      line = table.lines[index]
      if line.kind is :shipment { history.add_shipment(index, line, table.columns) }
    }

    covers = history.add_totals(set.end, table.lines[set.start..set.end], table.columns)
    for offset, runs in covers { table.lines[set.start + offset].set_covers(runs) }
    next = set.end
  }
}

fn continue_into_earlier_parts(edit table: Table, earlier: [Table], set: Run) {
  by_line = table.lines[set.start..set.end]
    .chunks_by(line => line.total()?.covers else [])
    .flat_map(lines => List.filled(lines.size, totals.continued_columns(table, earlier, lines)))
  for offset, columns in by_line {
    if edit table.lines[set.start + offset].kind is :total(total) {
      total.continued_columns = columns
    }
  }
}

// A total may take several consecutive lines, with the same label and a different unit on each.
// Every line of totals is in one such set, though most are alone in it.
fn sets_of_totals(lines: [Line], unit_columns: [Int]) -> List<Run> {
  var sets = List<Run>(), units_in_set = List<LineUnits>()
  for index, line in lines {
    total = line.total() else continue
    units = units_on(line, unit_columns)
    if edit sets.last() is some(set)
        and set.end == index
        and lines[set.start].total()?.label?.key == total.label?.key
        and units_in_set.all(other => differ(units, other)) {
      set.end = index + 1
    } else {
      sets.push(Run { start: index, end: index + 1 })
      units_in_set.clear()
    }

    units_in_set.push(units)
  }

  sets
}

// The key of the unit in each column that has one.
type LineUnits = Map<Int, Text>

// A form may name a unit in the 単位 column and have no figure for it.
fn units_on(line: Line, unit_columns: [Int]) -> LineUnits {
  Map.of_pairs(
    line.entries.filter_map(entry => (Int(entry.column), try entry.unit?.key))
      + unit_columns.filter_map(column => (column, try unit_in_line(line, column)?.key))
  )
}

// A line that only fills in more columns than another doesn't have a different unit.
fn differ(first: LineUnits, second: LineUnits) -> Bool {
  first.any((column, unit) => second.get(column) is some(other) and other != unit)
    or (has_unit_missing_from(first, second) and has_unit_missing_from(second, first))
}

fn has_unit_missing_from(units: LineUnits, others: LineUnits) -> Bool {
  units.any((_, unit) => others.all((_, other) => other != unit))
}

// Some tables print a total above its rows. A level of total that comes before the first shipment
// is read that way throughout.
fn point_leading_totals_down(edit lines: List<Line>, sets: [Run]) {
  first_shipment = lines.find_where(line => line.kind is :shipment) else return
  leading = lines[..first_shipment].filter_map(line => line.total()?.level)
  for set in sets {
    level = lines[set.start].total()?.level else panic("a set has only totals")
    if not leading.has(level) or level is :running | :figure { continue }

    below = lines[set.end..]
    size = below.find_where(line => {
      line.total()?.level is some(other)
        and other is not :running | :figure
        and (other == level or other.rank > level.rank)
    }) else below.size

    if not below[..size].any(line => line.kind is :shipment) { continue }
    for index in set.start..set.end {
      lines[index].set_covers([Run { start: set.end, end: set.end + size }])
    }
  }
}
