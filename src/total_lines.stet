// A total may take several consecutive lines, with the same label and a different unit on each.
import ./grid { Column, Line, Run }
import ./units { LineUnits, differ }
import ./value_units { units_on }

// The lines of one total, so far. Most totals have just one.
pub type TotalLines {
  // The lines cover the same shipments, until one of them names another group.
  pub readonly groups: List<Run>,
  group_name: Text?,
  label: Text?,
  units: List<LineUnits>,
}

pub fn TotalLines.new(
  index: Size,
  line: Line,
  take group_name: Text?,
  columns: [Column],
) -> TotalLines {
  TotalLines {
    groups: [Run { start: index, end: index + 1 }],
    group_name,
    label: line.total()?.label?.key,
    units: [units_on(line, columns)],
  }
}

pub fn TotalLines.run(self) -> Run {
  Run { start: @groups[0].start, end: @groups[0].start + @units.size }
}

// Takes the next line of the table, and returns false if it isn't one of this total's.
pub fn TotalLines.add(edit self, line: Line, take group_name: Text?, columns: [Column]) -> Bool {
  total = line.total() else return false
  units = units_on(line, columns)

  // A line that names its group again may have a unit of the groups before.
  others = if group_name is not none and group_name == @group_name {
    @units_in_group()
  } else {
    @units
  }

  if total.label?.key != @label or not others.all(other => differ(units, other)) { return false }

  index = @run().end
  if group_name is none or group_name == @group_name {
    @groups[@groups.size - 1].end = index + 1
  } else {
    @groups.push(Run { start: index, end: index + 1 })
    @group_name = group_name
  }

  @units.push(units)
  true
}

fn TotalLines.units_in_group(self) -> [LineUnits] {
  @units[@groups[@groups.size - 1].start - @groups[0].start..]
}
