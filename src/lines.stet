// Decides what each line of a table is.
import ./cell { are_notes_of_units }
import ./grid { Column, Grid, Line, all_same_places }
import ./noted_names { name_in }
import ./sections
import ./subtotals
import ./total_labels { is_certain_total }

pub fn read_lines(grid: Grid) -> List<Line> {
  claim all_same_places(result, grid.lines)

  var lines = copy grid.lines
  for edit line in lines {
    if is_form_furniture(line, grid.columns) { line.kind = :note }
  }

  mark_lone_cells(edit lines, grid)
  sections.assign(edit lines)
  subtotals.find_totals(edit lines, grid.columns)
  lines
}

// A form has lines that were numbered in advance and never used, and a box for remarks at its foot.
fn is_form_furniture(line: Line, columns: [Column]) -> Bool {
  match line.entries {
    [only] if only.cell.is_figure() => columns[only.column].role is :code | :row_heading
    [first, ..] =>
      first.cell.key is "備考" | "注記" and line.entries.all(entry => entry.cell.is_words())
    [] => false
  }
}

// Words on a line of their own may be a note, the heading of a section, or a shipment whose other
// cells were left blank.
fn mark_lone_cells(edit lines: List<Line>, grid: Grid) {
  claim all_same_places(lines, old lines)

  first_column = grid.lines.filter_map(line => line.entries.first()?.column).min()
  has_names = grid.lines.any(line => {
    [first, _, ..] = line.entries else return false
    first.column == first_column
      and first.cell.is_words()
      and total_labels.total_label(first.cell) is none
  })

  for index, edit line in lines {
    [entry] = grid.lines[index].entries else continue
    runs_on = grid.lines.get(index + 1) is some(next) and next.row <= entry.cell.at.bottom
    name = name_in(entry.cell)
    if not name.is_words() or entry.cell.at.top != line.row or runs_on { continue }
    if line.kind is :note or is_certain_total(name) { continue }

    if name.is_remark()
        or name.key == "備考"
        or grid.columns[entry.column].headings.last()?.key == "備考" {
      line.kind = :note
    } else if entry.straddles()
        or entry.cell.has_section_mark()
        or (entry.column == first_column and not has_names) {
      line.kind = :section(entry.cell, false)
    }
  }

  // Under a section's name, 【箱】 in the first column is an inner section and not a unit.
  for index in 1..lines.size {
    if lines[index - 1].kind is not :section(_, _) { continue }
    entries = lines[index].entries
    is_inner = entries is [only] and only.column == first_column and only.cell.has_section_mark()
    if not is_inner and are_notes_of_units(entries.map(entry => entry.cell)) {
      lines[index].kind = :note
    }
  }

  // A section with nothing under it is only a note.
  for index in reverse 0..lines.size {
    if lines[index].kind == :shipment { break }
    if lines[index].kind is :section(_, _) { lines[index].kind = :note }
  }
}
