// Finds where two tables touch, with no empty row or column between them.
import ./cell { Cell, bounds_of, filled, is_heading_row, rows_of }
import ./headings { Heading }
import ./total_labels { total_label }
import ./vocabulary { meaning_of }

// `starts` are the sheet's columns at which another table starts, and `titles` are the headings
// that are merged across those.
pub data SideSeams { starts: List<Int>, titles: List<Cell> }

// A table's first heading is the sign that it starts.
pub fn side_seams(group: [Cell]) -> SideSeams? {
  parts = try headings.split_headings(group)
  left = bounds_of(filled(group)).left
  first = try parts.headings.last_where(heading => heading.reach.left == left)

  // Amounts repeat within one table, as 数量 does under each month.
  below = parts.body.filter(cell => cell.at.left == left)
  holds_labels = meaning_of(first.cell.key) is some(:name | :code)
    or 2 * below.count(cell => cell.is_figure()) < below.size
  if not holds_labels { return none }

  repeats = parts.headings
    .filter(heading => heading.cell.key == first.cell.key and heading.reach.top == first.reach.top)
    .map(heading => Int(heading.reach.left))
    .filter(column => column > first.reach.right + 1)

  // A cut through any other heading than a title would take values from under it.
  edges = [Int(left)] + repeats
  starts = repeats.filter(seam => {
    parts.headings.all(
      each => not crosses(each, seam) or is_shared_title(each, parts.headings, edges)
    )
  })

  titles = parts.headings.filter(heading => starts.any(seam => crosses(heading, seam)))
  SideSeams { starts, titles: titles.map(heading => heading.cell) }
}

fn crosses(heading: Heading, seam: Int) -> Bool { heading.reach.left < seam <= heading.reach.right }

// Whether it starts at one of the tables' left `edges`, as all those above it do.
fn is_shared_title(heading: Heading, headings: [Heading], edges: [Int]) -> Bool {
  headings.all(other => {
    other.reach.top > heading.reach.top
      or not other.reach.shares_column_with(heading.reach)
      or edges.has(other.reach.left)
  })
}

// Returns the sheet's rows at which another table starts. The same headings again are only a new
// page, unless they have a title or follow the final total.
pub fn level_seams(group: [Cell]) -> List<Int> {
  cells = filled(group)
  rows = rows_of(cells)
  var seams = List<Int>(), first = 0, has_figures = false
  for index, row in rows {
    if not is_heading_row(row) {
      has_figures = true
    } else if has_figures and index + 1 < rows.size and starts_headings(row, rows[first]) {
      above = rows[index - 1]
      if is_title(above) {
        seams.push(above[0].at.top)
      } else if positions(row) != positions(rows[first]) or is_final_total(above) {
        seams.push(row[0].at.top)
      }

      first = index
      has_figures = false
    }
  }

  seams
}

fn positions(row: [Cell]) -> List<(Int, Text)> { row.map(cell => (Int(cell.at.left), cell.key)) }

fn starts_headings(row: [Cell], earlier: [Cell]) -> Bool {
  if row.size < 2 or total_label(row[0]) is not none { return false }
  known = Set.of(positions(earlier))
  positions(row).any(position => known.has(position))
    or row.count(cell => meaning_of(cell.key) is not none) >= 2
}

fn is_title(row: [Cell]) -> Bool {
  row is [only]
    and only.is_words()
    and total_label(only) is none
    and (only.at.is_wide() or not only.has_side_rule())
}

pub fn is_final_total(row: [Cell]) -> Bool {
  row.any(cell => total_label(cell)?.level is some(:total | :grand))
}
