// Parts a section's name from the notes of units that follow it in the same cell, as in
// 【神戸】(単位:kg). Whether the cell heads a section is up to its name alone.
import ./cell { Cell, are_notes_of_units }
import ./total_labels { bare_name }
import ./vocabulary { brackets }

// The parts all have the whole cell's address. With no notes, the `name` is the cell itself.
pub data NotedName { name: Cell, notes: List<Cell> }

pub fn name_in(cell: Cell) -> Cell { split(cell).name }

pub fn split(cell: Cell) -> NotedName {
  if not cell.is_words() { return NotedName { name: cell, notes: [] } }

  closing = closing_around(cell.text)
  var name = cell.text.trim_suffix(closing), notes = List<Cell>()
  while last_note_start(name, cell) is some(start) {
    notes.insert(0, cell.with_text(name[start..]))
    name = name[..start].trim()
  }

  if notes.is_empty() { return NotedName { name: cell, notes } }
  bare = cell.with_text("{name}{closing}")
  NotedName { name: if cell.at.is_wide() { bare.as_heading() } else { bare }, notes }
}

// The brackets around a name may take in its note too, as in 【神戸(kg)】.
fn closing_around(text: Str) -> Str {
  for (opening, closing) in brackets + [("《", "》"), ("〈", "〉")] {
    if text.starts_with(opening) and text.cut_text(closing).1 == "" { return closing }
  }

  ""
}

fn last_note_start(text: Str, cell: Cell) -> Int? {
  worded = ["単位", "Unit"].filter_map(word => with_opening(text, try find_last(text, word)))
  bracketed = brackets.filter_map(((opening, closing)) => {
    if text.ends_with(closing) { find_last(text, opening) } else { none }
  })

  (worded + bracketed).first_where(start => {
    not bare_name(text[..start]).is_empty() and are_notes_of_units([cell.with_text(text[start..])])
  })
}

fn find_last(text: Str, part: Str) -> Int? {
  if not text.contains(part) { return none }
  text.size - (try text.split_text(part).last()).size - part.size
}

// Moves the start of a note back over the brackets and marks that open it.
fn with_opening(text: Str, start: Int) -> Int {
  var before = text[..start]
  while openings.first_where(mark => before.ends_with(mark)) is some(mark) {
    before = before.trim_suffix(mark)
  }

  before.size
}

const openings: [Str] = [" ", "(", "[", "【", "〔", "<", "※", "*"]
