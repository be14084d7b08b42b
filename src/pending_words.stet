// 未着 and 未定 usually stand for a figure that isn't in yet, but may also head a column or a
// section. Only the sheet's layout tells which.
import ./area { Area }
import ./blocks { Layout }
import ./cell { Cell, are_notes_of_units, filled, positions, rows_of }
import ./line_or_headings { is_heading_row }
import ./vocabulary { may_name_goods, meaning_of, names_serial_number }

// Returns where a layout has them as headings, if they haven't been read as words yet.
pub fn find_headings(layout: Layout) -> Set<Area> {
  var found = List<Cell>(), first_rows = Set<List<(Int, Text)>>()
  for block in layout.blocks {
    cells = filled(block.cells)
    rows = rows_of(cells)

    // A box with no figures is a note, such as one that begins 納期 | 未定.
    if could_be_headings(rows[0]) and cells.any(cell => cell.is_figure()) {
      first_rows.add(positions(rows[0]))
    }

    for row in rows {
      if not row.any(cell => cell.is_pending_word()) { continue }
      is_section = row[0].at.is_wide() and (row.size == 1 or are_notes_of_units(row[1..]))
      if is_section or first_rows.has(positions(row)) { found.extend(row) }
    }
  }

  // A section's name that seemed to end its table has come off the lines below, as a title would.
  for row in rows_of(layout.loose.sorted_by(cell => (cell.at.top, cell.at.left))) {
    found.extend(row[..row.find_where(cell => not cell.at.is_wide()) else row.size])
  }

  Set.of(found.filter(cell => cell.is_pending_word()).map(cell => cell.at))
}

// Whether a row begins with a heading such as 品名, and has nothing else that headings can't.
fn could_be_headings(row: [Cell]) -> Bool {
  [first, ..] = row else return false
  meaning_of(first.key) is some(:name | :code)
    and not may_name_goods(first.key)
    and (not first.key.ends_with("no") or names_serial_number(first.text))
    and is_heading_row(row.filter(cell => not cell.is_pending_word()))
}

// Whether such a row has 未着 or 未定, still read as a figure that is missing.
pub fn could_be_pending_headings(row: [Cell]) -> Bool {
  row.any(cell => cell.is_pending_word()) and could_be_headings(row)
}
