// Relates notes to the tables that they stand by.
import ./area { Area }
import ./cell { Cell }
import ./vocabulary { meaning_of }

// How many rows may lie between a table and a note that's about it.
const max_gap = 3

// Returns the indexes of the nearest tables that a note is over, under or touching. There are
// several if it spans tables that are side by side. `note_rows` has the rows that have notes.
pub fn tables_near(note: Cell, tables: [Area], note_rows: Set<Int>) -> List<Int> {
  var nearest = List<Int>(), least = Int.max_value()
  for index, table in tables {
    distance = distance_between(note, table, note_rows) else continue
    if distance < least { nearest.clear() }
    if distance <= least {
      nearest.push(index)
      least = distance
    }
  }

  nearest
}

// Of two tables that are equally far, a note goes with the one below it, and with the one in its
// own columns.
fn distance_between(cell: Cell, table: Area, note_rows: Set<Int>) -> Int? {
  note = cell.at
  if note.left > table.right + 1 or note.right < table.left - 1 { return none }
  var gap = max(max(table.top - note.bottom, note.top - table.bottom) - 1, 0)
  if gap > max_gap { return none }

  // The lines of a caption stay together, but a footnote over them isn't one of them.
  if cell.is_note_of_units() or not cell.is_remark() {
    for row in Int(note.bottom) + 1..table.top {
      if note_rows.has(row) { gap -= 1 }
    }
  }

  4 * gap
    + (if note.top > table.bottom { 2 } else { 0 })
    + (if note.shares_column_with(table) { 0 } else { 1 })
}

// The title is the lowest of the plain notes above a table, and the first in its row. A
// form's fields, such as its number and its addressee, aren't titles.
pub fn title_of(table: Area, notes: [Cell]) -> Cell? {
  notes
    .filter(note => note.at.bottom < table.top and note.at.shares_column_with(table))
    .filter(note => note.is_words() and not note.is_remark() and not note.key.contains(":"))
    .filter(note => not note.is_note_of_units())
    .filter(note => meaning_of(note.key) != :code and not note.key.ends_with("御中"))
    .min_by(note => (-Int(note.at.top), note.at.left))
}
