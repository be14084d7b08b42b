// Finds where two tables touch, with no empty row or column between them.
import ./cell { Cell, bounds_of, filled, positions, rows_of }
import ./headings { Heading }
import ./line_or_headings {
  TableAbove, are_amounts_in_words, ends_in_final_total, is_long_series, look_of,
}
import ./noted_names { name_in }
import ./total_labels { total_heading, total_label }
import ./vocabulary { heads_nothing, meaning_of }

// `starts` are the sheet's columns at which another table starts, and `titles` are the headings
// that are merged across those.
pub data SideSeams { starts: List<Int>, titles: List<Cell> }

// A table's first heading is the sign that it starts.
pub fn side_seams(group: [Cell]) -> SideSeams? {
  parts = try headings.split_headings(group)
  left = bounds_of(filled(group)).left
  first = try parts.headings.last_where(heading => heading.reach.left == left)

  // Amounts repeat within one table, as 数量 does under each month.
  below = parts.body.filter(cell => cell.at.left == left)
  holds_labels = meaning_of(name_in(first.cell).key) is some(:name | :code)
    or 2 * below.count(cell => cell.is_figure()) < below.size
  if not holds_labels { return none }

  repeats = parts.headings
    .filter(heading => heading.cell.key == first.cell.key and heading.reach.top == first.reach.top)
    .map(heading => Int(heading.reach.left))
    .filter(column => column > first.reach.right + 1)

  // A cut through any other heading than a title would take values from under it.
  edges = [Int(left)] + repeats
  starts = repeats.filter(seam => {
    parts.headings.all(
      each => not crosses(each, seam) or is_shared_title(each, parts.headings, edges)
    )
  })

  titles = parts.headings.filter(heading => starts.any(seam => crosses(heading, seam)))
  SideSeams { starts, titles: titles.map(heading => heading.cell) }
}

fn crosses(heading: Heading, seam: Int) -> Bool { heading.reach.left < seam <= heading.reach.right }

// Whether it starts at one of the tables' left `edges`, as all those above it do.
fn is_shared_title(heading: Heading, headings: [Heading], edges: [Int]) -> Bool {
  headings.all(other => {
    other.reach.top > heading.reach.top
      or not other.reach.shares_column_with(heading.reach)
      or edges.has(other.reach.left)
  })
}

// Returns the sheet's rows at which another table starts. The same headings again are only a new
// page, unless they have a caption or follow the final total.
pub fn level_seams(group: [Cell]) -> List<Int> {
  cells = filled(group)
  rows = rows_of(cells)
  starts = heading_starts(rows, bounds_of(cells).left)
  if starts.is_empty() { return [] }

  var seams = List<Int>(), first = 0, printed = headings_between(group, rows, 0, starts[0])
  for at, index in starts {
    own = headings_between(group, rows, index, starts.get(at + 1) else rows.size)
    top = index - caption_depth(rows[..index])
    is_new_page = top == index
      and positions(rows[index]) == positions(rows[first])
      and printed.has_all(own)
      and not ends_in_final_total(rows[..index])
    if not is_new_page {
      seams.push(rows[top][0].at.top)
      first = index
      printed = own
    }
  }

  seams
}

// Returns the indexes of the rows at which headings start again.
fn heading_starts(rows: [[Cell]], left: Int) -> List<Int> {
  var starts = List<Int>(), open = OpenTable { rows, left, above: TableAbove(0) }
  for index in 0..rows.size {
    if open.add_row(index) { starts.push(index) }
  }

  starts
}

// The table that the latest of a group's `rows` is in. `left` is the group's first column.
type OpenTable {
  rows: [[Cell]],
  left: Int,
  above: TableAbove,
  has_body: Bool = false,
  has_long_series: Bool = false,
  // The last of the sheet's rows that a line reaches, even one of an earlier table.
  lines_bottom: Int = 0,
}

// Takes each row in turn. Returns whether it starts another table, which is then the open one.
fn OpenTable.add_row(edit self, index: Size) -> Bool {
  row = @rows[index]
  if look_of(row) == :line {
    @has_body = true
    @lines_bottom = max(@lines_bottom, bounds_of(row).bottom)
    return false
  }

  if is_long_series(row) { return @add_long_series(index) }
  if @has_body and index + 1 < @rows.size and starts_headings(row, @rows[@above.start], @left) {
    if @above.has_line(index, @rows) { return false }
    @start_at(index)
    return true
  }

  // A table's only lines may be like 運賃 | 一式 or 商品 | 未着.
  if index > 0 and row.any(cell => heads_nothing(cell.key) or cell.is_pending_word()) {
    @has_body = true
  }

  false
}

fn OpenTable.add_long_series(edit self, index: Size) -> Bool {
  // A label that's merged down from a line above keeps this one in its table.
  if @rows[index][0].at.top <= @lines_bottom { return false }

  // A table under days may have no lines, and still end at the next row of them.
  is_new = @has_body or @has_long_series
  if is_new { @start_at(index) }
  @has_long_series = true
  is_new
}

fn OpenTable.start_at(edit self, index: Size) {
  @above = TableAbove(index)
  @has_body = false
  @has_long_series = false
}

// Returns every level of the headings that the rows from `start` up to `end` have as a table.
fn headings_between(group: [Cell], rows: [[Cell]], start: Int, end: Int) -> Set<(Int, Text)> {
  from = group.partition_point(cell => cell.at.top < rows[start][0].at.top)
  to = group.partition_point(cell => cell.at.top <= rows[end - 1][0].at.top)
  found = headings.split_headings(group[from..to])?.headings else []
  Set.of(positions(found.map(heading => heading.cell)))
}

fn starts_headings(row: [Cell], earlier: [Cell], left: Int) -> Bool {
  if row.size < 2 or total_heading(row[0]) is not none { return false }
  known = Set.of(positions(earlier))
  positions(row).any(position => known.has(position))
    or row.count(cell => cell.is_heading_word()) >= 2
    or (row[0].at.left > left and is_shaped_like(row, earlier))
}

// Beside an empty corner, new headings may have no word in common with the earlier ones.
fn is_shaped_like(row: [Cell], earlier: [Cell]) -> Bool {
  row.map(cell => (cell.at.left, cell.is_figure()))
      == earlier.map(cell => (cell.at.left, cell.is_figure()))
    and row.any(cell => cell.key != row[0].key)
    and not are_amounts_in_words(row)
}

// Counts the last rows that are a caption: a title, a note of units, or one of each.
fn caption_depth(rows: [[Cell]]) -> Int {
  var depth = 0, has_title = false
  for row in reverse rows.last_items(2) {
    words = row.filter(cell => not cell.is_note_of_units())
    if not words.is_empty() {
      if has_title or not is_title(words) { break }
      has_title = true
    }

    depth += 1
  }

  depth
}

fn is_title(row: [Cell]) -> Bool {
  row is [only]
    and only.is_words()
    and total_label(only) is none
    and (only.at.is_wide() or not only.has_side_rule())
}
