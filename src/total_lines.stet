// A total may take several consecutive lines, with a different unit on each. Its label is either
// repeated or left blank.
import ./adjustment_labels
import ./dittos
import ./grid { Column, Entry, Line, LineKind, Run, Total }
import ./units { LineUnits, Unit, differ }
import ./value_units { assign_units, units_on }

// The lines of one total, so far. Most totals have just one.
pub type TotalLines {
  // The lines cover the same shipments, until one of them names another group.
  pub readonly groups: List<Run>,
  group_name: Text?,
  // The key of the first line's label.
  pub readonly label: Text?,
  // The unit that notes give to each column on the first line. That's enough to tell the lines
  // apart.
  noted: List<Unit?>,
  units: List<LineUnits>,
}

pub fn TotalLines.new(
  index: Size,
  line: Line,
  take group_name: Text?,
  columns: [Column],
  take noted: List<Unit?>,
) -> TotalLines {
  units = units_with(noted, line, columns)
  TotalLines {
    groups: [Run { start: index, end: index + 1 }],
    group_name,
    label: line.total()?.label?.key,
    noted,
    units: [units],
  }
}

fn units_with(noted: [Unit?], take line: Line, columns: [Column]) -> LineUnits {
  assign_units(edit line, columns, noted)
  units_on(line, columns)
}

pub fn TotalLines.run(self) -> Run {
  Run { start: @groups[0].start, end: @groups[0].start + @units.size }
}

// Takes the next line of the table, and returns false if it isn't one of this total's.
pub fn TotalLines.add(edit self, line: Line, take group_name: Text?, columns: [Column]) -> Bool {
  total = line.total() else return false
  units = units_with(@noted, line, columns)

  // A line that's plainly of the latest group may have a unit of the groups before.
  is_in_group = total.is_further_line or (group_name is not none and group_name == @group_name)
  others = if is_in_group { @units_in_group() } else { @units }
  if not total.is_further_line and total.label?.key != @label { return false }
  if not others.all(other => differ(units, other)) { return false }

  index = @run().end
  if is_in_group or group_name is none {
    @groups[@groups.size - 1].end = index + 1
  } else {
    @groups.push(Run { start: index, end: index + 1 })
    @group_name = group_name
  }

  @units.push(units)
  true
}

fn TotalLines.units_in_group(self) -> [LineUnits] {
  @units[@groups[@groups.size - 1].start - @groups[0].start..]
}

// Reads a line as a further line of the total `above`, whose label has this `key`. It has to have
// only figures and units, unless it repeats that label. Whether its unit is new is left to
// `TotalLines.add`.
pub fn as_further_line(line: Line, above: Line, key: Str, columns: [Column]) -> Line? {
  claim if result is some(further) { grid.same_places(further, line) }

  total = try above.total()
  entries = dittos.resolve(line.entries, above.entries)
  label = entries.first_where(entry => entry.source.key == key)?.source
  for entry in entries {
    if entry.cell.at.top < line.row or is_figure_or_unit(entry, columns[entry.column]) { continue }
    is_repeated =
      entry.source.key == key or entry.source.key == above.entry_in(entry.column)?.source.key
    if label is none or not is_repeated { return none }
  }

  kind = LineKind.total(Total {
    label,
    name: none,
    level: total.level,
    evidence: total.evidence,
    selection: total.selection,
    is_further_line: true,
  })

  Line { row: line.row, entries, kind, sections: line.sections }
}

fn is_figure_or_unit(entry: Entry, column: Column) -> Bool {
  if entry.source.is_figure() { return not column.holds_labels() }
  column.units.is_unit_column
    and entry.source.is_words()
    and not entry.source.is_remark()
    and adjustment_labels.kind_of(entry.source) is none
    and not entry.straddles()
}
