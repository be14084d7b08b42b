// Finds the sections' headings and the notes that are merged across tables that are side by side.
import ./area { Area }
import ./cell { Cell, are_notes_of_units, bounds_of, filled, rows_of }
import ./total_labels { is_certain_total }

pub data Bridge {
  cell: Cell,
  // The notes of units beside it.
  notes: List<Cell>,
  // The last column that a note of its units could start in.
  last_column: Int,
  // If it follows figures in any of the tables, it isn't an inner section of the one just above,
  // even in a table that has nothing between the two.
  follows_figures: Bool,
}

pub fn Bridge.crosses(self, start: Int) -> Bool { crosses(@cell, start) }

fn crosses(cell: Cell, start: Int) -> Bool { cell.at.left < start <= cell.at.right }

fn may_be_bridge(cell: Cell) -> Bool {
  cell.at.is_wide() and cell.is_words() and not is_certain_total(cell)
}

// `starts` are the columns at which another table starts, in order. A bridge crosses one, and has
// its row to itself in each table that it reaches.
pub fn find(group: [Cell], starts: [Int]) -> List<Bridge> {
  var found = List<Bridge>(), follows_figures = false
  past_margin = bounds_of(group).right + 2
  for row in rows_of(group) {
    crossing = row.filter(cell => may_be_bridge(cell) and starts.any(start => crosses(cell, start)))
    for cell in crossing {
      left = starts.last_where(start => start <= cell.at.left) else 1
      end = starts.first_where(start => start > cell.at.right) else past_margin
      others = filled(row).filter(other => left <= other.at.left < end and not crossing.has(other))
      if others.is_empty() or (are_notes_of_units(others) and others[0].at.left > cell.at.right) {
        found.push(Bridge { cell, notes: others, last_column: end - 1, follows_figures })
      }
    }

    if row.any(cell => not cell.is_blank() and not cell.is_remark()) {
      follows_figures = row.any(cell => cell.is_figure() or cell.stands_for_figure())
    }
  }

  found
}

// Gives one piece a stand-in for each bridge that reaches its `columns`. Rows that are only empty
// because another table is longer mustn't end this one. So a stand-in reaches down to what's next,
// and up to what's before. After figures it leaves one empty row, in case another table starts.
pub fn stand_ins(bridges: [Bridge], piece: [Cell], columns: Area) -> List<(Cell, Bridge)> {
  reaching = bridges.filter(bridge => bridge.cell.at.shares_column_with(columns))
  var found = List<(Cell, Bridge)>(), previous = 0
  for index, bridge in reaching {
    var at = copy bridge.cell.at
    next = piece.partition_point(cell => cell.at.top < at.top)
    above = piece[previous..next]
    if above.last() is some(last) {
      at.top = min(at.top, last.at.bottom + if above.any(cell => cell.is_figure()) { 2 } else { 1 })
    }

    below = [piece.get(next)?.at.top, reaching.get(index + 1)?.cell.at.top].filter_map(top => top)
    if below.min() is some(top) { at.bottom = max(at.bottom, top - 1) }

    // It stays merged across columns, even if it only reaches into one of this table's.
    at.left = max(min(at.left, columns.right - 1), columns.left)
    at.right = min(max(at.right, columns.left + 1), columns.right)
    found.push((bridge.cell.moved_to(at), bridge))
    previous = next
  }

  found
}

// Returns where a bridge could be, before it's known where the tables start. It's below a row of
// several cells, and touches nothing on its own row but a note of units.
pub fn lone_merged_words(group: [Cell]) -> Set<Area> {
  var lone = Set<Area>()
  rows = rows_of(group)
  top = rows.find_where(row => filled(row).size > 1) else return lone

  // This only saves time: under headings that fill every column, there's no gap to bridge.
  width = filled(rows[top]).filter(cell => not cell.is_remark()).sum(cell => width_of(cell.at))
  if width == width_of(bounds_of(group)) { return lone }

  for row in rows[top + 1..] {
    for cell in row {
      if cell.at.is_wide() and not row.any(other => crowds(other, cell)) and may_be_bridge(cell) {
        lone.add(cell.at)
      }
    }
  }

  lone
}

fn width_of(area: Area) -> Int { area.right - area.left + 1 }

fn crowds(other: Cell, cell: Cell) -> Bool {
  (other.at.right + 1 == cell.at.left or other.at.left == cell.at.right + 1)
    and not other.is_blank()
    and not (other.is_words() and other.is_note_of_units())
}
