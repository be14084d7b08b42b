// Picks out the notes that are for one section of a table, and not for all of it.
import ./area { Area }
import ./cell { Cell, rows_of }
import ./tables { Table }
import ./total_labels { bare_name }

// The notes of each section, by the address of its name.
pub type SectionNotes = Map<Area, List<Cell>>

// Gives each section the notes that are beside its name, or alone on the next line. No table keeps
// those as captions of its own.
pub fn hand_out(edit found: List<Table>) {
  claim if every table in old found { table.is_under_headings() } {
    every table in found { table.is_under_headings() }
  }

  var taken = Set<Area>()
  for edit table in found {
    table.section_notes = notes_by_section(table)
    for _, notes in table.section_notes { taken.extend(notes.map(note => note.at)) }
  }

  for edit table in found { table.captions.retain(note => not taken.has(note.at)) }
}

fn notes_by_section(table: Table) -> SectionNotes {
  captions = table.captions.sorted_by(note => (note.at.top, note.at.left))
  note_rows = rows_of(captions)
  other_rows = table.lines.filter_map(line => if line.kind is :note { none } else { line.row })

  var by_section = SectionNotes()
  for name in section_names(table) {
    first = note_rows.partition_point(row => row[0].at.top < name.at.top)
    next = note_rows.partition_point(row => row[0].at.top <= name.at.bottom)
    var notes =
      note_rows[first..next].flat_map(row => row.filter(note => note.at.left > name.at.right))

    next_line = other_rows.get(other_rows.partition_point(row => row <= name.at.bottom))
    if note_rows.get(next) is some(row)
        and (next_line is none or row[0].at.top < (next_line else 0)) {
      notes.extend(row)
    }

    if not notes.is_empty() { by_section[name.at] = notes }
  }

  by_section
}

// A last section that has no shipments was classed as a note, but its unit still isn't the table's.
fn section_names(table: Table) -> List<Cell> {
  names =
    table.lines.filter_map(line => if line.kind is :section { line.entries[0].cell } else { none })
  last_row = table.lines.last_where(line => line.kind is :shipment)?.row else return names
  names + table.captions.filter(note => {
    note.at.top > last_row and names_empty_section(note, table.at, not names.is_empty())
  })
}

fn names_empty_section(note: Cell, table: Area, has_sections: Bool) -> Bool {
  if not note.is_words() or note.is_remark() or bare_name(note.key) is "備考" | "注" {
    return false
  }

  is_inside = note.at.top <= table.bottom
  if note.has_section_mark() { return has_sections or is_inside }
  has_sections and (note.at.is_wide() or (is_inside and note.at.left == table.left))
}
