// Separates a block's rows of column headings from its body.
import ./area { Area }
import ./cell { Cell, bounds_of, every_column, filled, is_name_with_units, rows_of }
import ./formulas { are_marks_and_formulas }
import ./line_or_headings { amounts_in, is_heading_row, is_line_under_headings, is_only_a_heading }
import ./noted_names { name_in }
import ./total_labels { total_label }
import ./vocabulary { meaning_of, names_an_amount, unit_in_heading }

// `reach` is wider than the cell if its box takes in blank cells beside it.
pub type Heading { pub readonly cell: Cell, pub readonly reach: Area }
  claim @reach.left <= @cell.at.left and @cell.at.right <= @reach.right

// Each of the block's nonempty cells is in one of these lists, in reading order.
pub data Parts {
  headings: List<Heading> = [],
  repeated_headings: List<Cell> = [],
  notes: List<Cell> = [],
  body: List<Cell> = [],
}

// Returns none if the block has no headings, or nothing under them. No row of headings starts below
// `section_row`, which has a section's heading that isn't among the block's own cells.
pub fn split_headings(block: [Cell], section_row: Int = Int.max_value()) -> Parts? {
  rows = rows_of(block).filter(row => row.any(cell => not cell.is_blank()))
  if not is_heading_row(filled(try rows.first())) { return none }

  bounds = bounds_of(filled(block))
  figure_columns = Set.of(block.filter(cell => cell.is_figure()).map(cell => Int(cell.at.left)))
  plain_names = plain_section_names(rows[1..], bounds.left)
  var parts = Parts {}, depth = 0, last_row = 0
  for row in rows {
    is_heading = depth == 0
      or row[0].at.top <= last_row
      or (not parts.is_first_section(filled(row), plain_names, bounds.left)
        and is_subheading_row(row, parts.headings, figure_columns, bounds.left))
    if not is_heading or row[0].at.top > section_row { break }

    depth += 1
    for heading in headings_in(row) {
      // A cell that runs down the whole side of a table isn't over anything.
      if heading.reach.bottom == bounds.bottom {
        parts.notes.push(heading.cell)
      } else {
        last_row = max(last_row, heading.reach.bottom)
        parts.headings.push(heading)
      }
    }
  }

  parts.add_body(rows[depth..], plain_names)
  parts.set_remarks_aside(bounds.left)
  if parts.headings.is_empty() or parts.body.is_empty() { none } else { parts }
}

// Returns where there are words in the first column, unless any of them names a line of figures.
pub fn plain_section_names(rows: [[Cell]], left: Int) -> Set<Area> {
  var names = Set<Area>()
  for row in rows {
    first = row.first_where(cell => not cell.is_blank()) else continue
    if first.at.left != left or not first.is_words() or total_label(first) is not none { continue }
    if row.any(cell => cell.is_figure()) { return Set() }
    names.add(first.at)
  }

  names
}

// A form may merge every name. So beside just (kg), one that's merged has to leave its heading.
fn Parts.is_section_with_units(self, row: [Cell], plain_names: Set<Area>) -> Bool {
  if not is_name_with_units(row) { return false }
  name = row[0].at
  row[0].has_section_mark()
    or plain_names.has(name)
    or (name.is_wide() and row[1].is_remark())
    or @headings.any(heading => name.left <= heading.reach.right < name.right)
}

// Words beside just (kg) may be lower headings. They are if they aren't at the table's `left`, or
// are plain and no other section is named like them.
fn Parts.is_first_section(self, row: [Cell], plain_names: Set<Area>, left: Int) -> Bool {
  if not @is_section_with_units(row, plain_names) { return false }
  row[1].is_remark()
    or (row[0].at.left == left and (plain_names.size > 1 or @is_section_with_units(row, Set())))
}

// Headings are printed again at the top of each page.
fn Parts.add_body(edit self, rows: [[Cell]], plain_names: Set<Area>) {
  printed = Set.of(@headings.map(heading => (heading.cell.at.left, heading.cell.key)))
  var is_repeat = false
  for row in rows {
    // One cell alone could be a shipment's, unless it's a lower level of the row just repeated.
    cells = filled(row)
    is_repeat = (cells.size > 1 or cells[0].at.is_wide() or is_repeat)
      and cells.all(cell => printed.has((cell.at.left, cell.key)))
    if is_repeat {
      @repeated_headings.extend(cells)
    } else if @is_section_with_units(cells, plain_names) {
      @body.push(cells[0])
      @notes.extend(cells[1..])
    } else {
      @body.extend(cells)
    }
  }
}

// A remark in the table's corner, or with nothing under it, isn't a heading. Nor is a unit in the
// corner that has no figures under it.
fn Parts.set_remarks_aside(edit self, left: Int) {
  var kept = List<Heading>()
  for heading in @headings {
    is_aside = heading.cell.is_remark()
      and (heading.reach.left == left
        or not @body.any(cell => cell.at.shares_column_with(heading.reach)))
    is_corner_unit = heading.reach.left == left
      and heading.cell.is_bracketed_unit()
      and not @body.any(cell => cell.is_figure() and cell.at.shares_column_with(heading.reach))
    if is_aside or is_corner_unit { @notes.push(heading.cell) } else { kept.push(heading) }
  }

  @headings = kept
}

fn headings_in(row: [Cell]) -> List<Heading> {
  var headings = List<Heading>()
  for index, cell in row {
    if not cell.is_blank() {
      headings.push(Heading { cell, reach: box_around(row, index) else cell.at })
    }
  }

  headings
}

// Clerks often imitate a merged cell by leaving out the rules between several.
fn box_around(row: [Cell], index: Int) -> Area? {
  require 0 <= index < row.size

  // The box has the cell in it, and apart from that only blanks that are ruled above and below.
  claim if result is some(box) {
    box.left <= row[index].at.left
      and row[index].at.right <= box.right
      and every x in box.left..=box.right { is_boxed_with(x, row, index) }
  }

  var first = index, last = index
  while not has_rule_before(row, first) {
    invariant first <= index
      and if row.get(first) is some(start) {
        start.at.left <= row[index].at.left
          and every x in start.at.left..=row[index].at.right { is_boxed_with(x, row, index) }
      }

    first -= 1
    if not is_boxed_blank(try row.get(first)) or not touch(row[first], row[first + 1]) {
      return none
    }
  }

  while not has_rule_before(row, last + 1) {
    invariant index <= last
      and if row.get(last) is some(end) {
        row[index].at.right <= end.at.right
          and every x in row[index].at.left..=end.at.right { is_boxed_with(x, row, index) }
      }

    last += 1
    if not is_boxed_blank(try row.get(last)) or not touch(row[last - 1], row[last]) { return none }
  }

  Area { ..row[index].at, left: row[first].at.left, right: row[last].at.right }
}

spec fn is_boxed_with(sheet_column: Int, row: [Cell], index: Int) -> Bool {
  any i, cell in row {
    cell.at.left <= sheet_column <= cell.at.right
      and (i == index
        or (cell.content is :blank
          and cell.borders.top is not none
          and cell.borders.bottom is not none))
  }
}

// Either of the two cells may have the rule that's between them.
fn has_rule_before(row: [Cell], index: Int) -> Bool {
  row.get(index)?.borders.left is not none or row.get(index - 1)?.borders.right is not none
}

fn is_boxed_blank(cell: Cell) -> Bool {
  cell.is_blank() and cell.borders.top is not none and cell.borders.bottom is not none
}

fn touch(left: Cell, right: Cell) -> Bool { left.at.right + 1 == right.at.left }

// Tells a further level of headings from a first section, or a shipment that has no figures.
fn is_subheading_row(
  row: [Cell],
  headings: [Heading],
  figure_columns: Set<Int>,
  left: Int,
) -> Bool {
  cells = without_sections_notes(filled(row), headings, left)
  if not is_heading_row(cells) { return false }

  over_figures = cells.filter(cell => every_column(cell).any(column => figure_columns.has(column)))
  is_all_words = cells.all(cell => cell.is_words())
  if is_all_words {
    if are_marks_and_formulas(cells) and not over_figures.is_empty() { return true }
    amounts =
      amounts_in(cells, headings.map(heading => heading.cell), cell => over_figures.has(cell))
    is_in_box = row.any(cell => closes_box(cell, lowest_over(cell, headings)))

    // Under an empty corner, a name may be the heading that's missing there.
    has_name = cells.any(cell => {
      not amounts.has(cell)
        and (lowest_over(cell, headings) is not none
          or (not is_only_a_heading(cell) and not amounts.any(each => divides(each, headings))))
    })

    if is_line_under_headings(amounts, has_name, closes_box: is_in_box) { return false }
    if is_in_box { return true }

    is_section = cells is [only]
      and only.at.left == left
      and lowest_over(only, headings) is not none
      and unit_in_heading(only.text) is none
    if is_section { return false }
    if over_figures.any(cell => names_a_measure(cell)) { return true }
  }

  // Otherwise it has to divide a wider heading, or supply one that's missing.
  refining = cells.count(cell => lowest_over(cell, headings) is none or divides(cell, headings))
  if is_all_words { refining > 0 and not over_figures.is_empty() } else { refining == cells.size }
}

fn divides(cell: Cell, headings: [Heading]) -> Bool {
  lowest_over(cell, headings) is some(above)
    and (above.reach.left < cell.at.left or above.reach.right > cell.at.right)
}

// A unit is a sign of a lower heading, but not if it follows what may be a section's name. Tables
// that touch may each have one on the row.
fn without_sections_notes(cells: [Cell], headings: [Heading], left: Int) -> List<Cell> {
  names = cells.map(cell => name_in(cell))
  is_lone = names.size == 1
  may_be_sections = (is_lone or names[0].at.left == left) and names.all(name => {
    is_in_first_column = if is_lone {
      name.at.left == left
    } else {
      meaning_of(lowest_over(name, headings)?.cell.key else "") is some(:name | :code)
    }

    name.has_section_mark()
      or headings.any(heading => is_partly_under(name.at, heading))
      or (is_in_first_column and not names_an_amount(name.key))
  })

  if may_be_sections { names } else { copy cells }
}

fn is_partly_under(at: Area, heading: Heading) -> Bool {
  at.shares_column_with(heading.reach)
    and (at.left < heading.reach.left or heading.reach.right < at.right)
}

fn names_a_measure(cell: Cell) -> Bool {
  cell.is_heading_word() or unit_in_heading(cell.text) is not none
}

fn lowest_over(cell: Cell, headings: [Heading]) -> Heading? {
  headings.last_where(heading => heading.reach.shares_column_with(cell.at))
}

// Whether the cell is the lower half of a box that has a heading in its upper half.
fn closes_box(cell: Cell, above: Heading?) -> Bool {
  upper = above?.cell else return false
  upper.has_side_rule()
    and upper.borders.top is not none
    and upper.borders.bottom is none
    and cell.borders.top is none
    and cell.borders.bottom is not none
}
