// Picks out the notes that are for one section of a table, and not for all of it.
import ./area { Area }
import ./bridges { Bridge }
import ./cell { Cell, are_notes_of_units, filled, rows_of }
import ./noted_names { NotedName, name_in }
import ./tables { Table }
import ./total_labels { bare_name }
import ./vocabulary { names_an_amount }

// The notes of each section, by the address of its name.
pub type SectionNotes = Map<Area, List<Cell>>

// Gives each section the notes that are in its name's cell, beside that, or alone on the next
// line. No table keeps those as captions of its own. `cells` are the whole sheet's.
pub fn hand_out(edit found: List<Table>, bridges: [Bridge], cells: [Cell]) {
  claim if every table in old found { table.is_under_headings() } {
    every table in found { table.is_under_headings() }
  }

  shared = notes_by_bridge(bridges, found, cells)
  var taken = Set.of(shared.values().flat_map(notes => notes.map(note => note.at)))
  for edit table in found {
    table.section_notes = notes_by_section(table, shared)
    for _, notes in table.section_notes { taken.extend(notes.map(note => note.at)) }
  }

  for edit table in found { table.captions.retain(note => not taken.has(note.at)) }
}

// The notes of a section that tables share may stand in any of them, even one that has ended. A
// bridge isn't a section if it's a remark, or a caption over a table.
fn notes_by_bridge(bridges: [Bridge], found: [Table], cells: [Cell]) -> SectionNotes {
  var by_bridge = SectionNotes()
  if bridges.is_empty() { return by_bridge }

  titles = Set.of(
    found.flat_map(table => table.captions.map(note => note.at).filter(at => at.top < table.at.top))
  )
  rows = rows_of(cells).filter(row => row.any(cell => not cell.is_blank()))
  for Bridge { cell: name, last_column, .. } in bridges {
    if name_in(name).is_remark() or titles.has(name.at) { continue }
    own_row = rows.partition_point(row => row[0].at.top < name.at.top)
    by_bridge[name.at] = rows[own_row..].first_items(2).flat_map(row => {
      notes = filled(row)
        .filter(cell => name.at.left <= cell.at.left <= last_column and cell.at != name.at)
      is_inner = notes.any(cell => cell.has_section_mark() and not cell.is_remark())
      if are_notes_of_units(notes) and not is_inner { notes } else { [] }
    })
  }

  by_bridge
}

fn notes_by_section(table: Table, shared: SectionNotes) -> SectionNotes {
  captions = table.captions.sorted_by(note => (note.at.top, note.at.left))
  note_rows = rows_of(captions)
  other_rows = table.lines.filter_map(line => if line.kind is :note { none } else { line.row })

  var by_section = SectionNotes()
  for name in section_names(table, captions) {
    first = note_rows.partition_point(row => row[0].at.top < name.at.top)
    next = note_rows.partition_point(row => row[0].at.top <= name.at.bottom)
    var notes = noted_names.split(name).notes
      + note_rows[first..next].flat_map(row => row.filter(note => note.at.left > name.at.right))

    next_line = other_rows.get(other_rows.partition_point(row => row <= name.at.bottom))
    if note_rows.get(next) is some(row)
        and (next_line is none or row[0].at.top < (next_line else 0)) {
      notes.extend(row)
    }

    // A table with a note of its own on the next line doesn't take the others' there.
    has_own_line = notes.any(note => note.at.top > name.at.bottom)
    for note in shared.get(name.at) else [] {
      if note.at.top == name.at.top or not has_own_line { notes.push_unique(note) }
    }

    if not notes.is_empty() { by_section[name.at] = notes }
  }

  by_section
}

// A last section that has no shipments was classed as a note, but its unit still isn't the table's.
fn section_names(table: Table, captions: [Cell]) -> List<Cell> {
  names = table.lines.filter_map(line => line.section_name())
  last_row =
    table.lines.last_where(line => line.has_values() or line.is_bare_label)?.row else return names
  var empty = List<Cell>(), bottom = table.at.bottom
  is_ruled = table.headings.any(cell => cell.has_side_rule())
  for note in captions {
    if note.at.top <= last_row { continue }

    // A name at the foot was cut off from its table if its note has a colon, as footnotes do.
    if note.at.top == bottom + 1 and not is_ruled and has_colon_in_note(note) {
      bottom = note.at.bottom
    }

    if names_empty_section(note, table, note.at.top <= bottom, not names.is_empty()) {
      empty.push(note)
    }
  }

  names + empty
}

fn has_colon_in_note(cell: Cell) -> Bool {
  noted_names.split(cell).notes.any(note => note.key.contains(":"))
}

fn names_empty_section(note: Cell, table: Table, is_inside: Bool, has_sections: Bool) -> Bool {
  NotedName { name, notes } = noted_names.split(note)
  if not name.is_words() or name.is_remark() or bare_name(name.key) is "備考" | "注" {
    return false
  }

  if name.has_section_mark() { return has_sections or is_inside }

  // These are the table's footnotes: 金額(単位:円), 上記の単位:kg, and words where a name would be
  // a shipment's.
  is_footnote = not notes.is_empty()
    and (names_an_amount(name.key)
      or name.key.ends_with("の")
      or (not name.at.is_wide() and has_names_at_left(table)))
  has_sections
    and not is_footnote
    and (name.at.is_wide() or (is_inside and name.at.left == table.at.left))
}

fn has_names_at_left(table: Table) -> Bool {
  table.lines.any(line => {
    first = line.entries.first()?.cell else return false
    (line.has_values() or line.is_bare_label)
      and first.is_words()
      and first.at.left == table.at.left
  })
}
