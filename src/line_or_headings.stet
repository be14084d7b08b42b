// Decides whether a row is headings or one of a table's lines. Some lines look like headings, such
// as 運賃 | 一式 and 銅線 | 1 | 2 | 3. The signs of a line are the same everywhere, but the
// likelier headings are in a place, the fewer signs count there. Each place has a function:
//
// - `TableAbove.has_line`, inside a table: any amounts in words, blank amounts or a short series.
// - `Gap.is_before_line`, after one empty row in a table that hasn't had its final total: amounts
//   that are mostly in words, blank amounts, a ditto mark or a short series. After any other gap,
//   only unmistakable amounts, and only if the row would otherwise head lines of figures.
// - `is_over_first_line`, under what may be a title: unmistakable amounts, or ones that are mostly
//   in words if the row above names an amount.
// - `is_line_under_headings`, where lower headings may be: 一式 or the like, or amounts that are
//   mostly in words beside a name.
import ./adjustment_labels { is_amount_billed, kind_of }
import ./amount { Amount }
import ./cell { Cell, bounds_of, every_column, filled, positions, rows_of }
import ./pending_words { could_be_pending_headings }
import ./total_labels { is_certain_total, total_label }
import ./vocabulary {
  heads_nothing, may_name_goods, meaning_of, names_an_amount, often_heads_amounts,
}

// What's known of a table from its rows `start` up to `end`. Most tables never have to be read.
pub type TableAbove {
  pub readonly start: Size,
  end: Size,
  headings: List<Cell> = [],
  figure_columns: Set<Int> = Set(),
  has_lines: Bool = false,
  has_final_total: Bool = false,
}

pub fn TableAbove.new(start: Size) -> TableAbove { TableAbove { start, end: start } }

// Whether the row at `index`, which touches the table and looks like headings, is one of its lines.
// It can't be the last of the `rows`.
pub fn TableAbove.has_line(edit self, index: Size, rows: [[Cell]]) -> Bool {
  @read_up_to(index, rows)
  (row, next) = (rows[index], rows[index + 1])
  if positions(@headings).has(positions(row)[0]) { return false }
  if is_series_by_chance(row, @headings) { return not @has_final_total }

  figures = next.filter(cell => cell.is_figure())
  amounts = amounts_in(row, @headings, cell => {
    every_column(cell).any(column => @figure_columns.has(column)) or is_under(cell, figures)
  })

  // A row only comes here if it's like headings, so its words may well be those of headings. They
  // just can't be over the next line's figures.
  are_amounts_in_words(amounts)
    or are_unmistakable(amounts)
    or (has_blank_amounts(amounts, next) and not row.any(cell => is_under(cell, figures)))
}

fn TableAbove.read_up_to(edit self, end: Size, rows: [[Cell]]) {
  if @end == @start {
    @headings = headings_of(rows[@start..end].flat_map(row => copy row))
  }

  for index in @end..end {
    row = rows[index]
    for cell in row {
      if cell.is_figure() { @figure_columns.extend(every_column(cell)) }
    }

    // A total that stands above its lines doesn't end them.
    if ends_in_final_total(rows[@start..=index]) {
      @has_final_total = @has_lines
    } else if not @headings.has(row[0]) {
      @has_lines = true
    }
  }

  @end = end
}

// So many empty rows below a `block`, whose latest piece is `before`. A box that starts after them
// is a sign of a new table.
pub data Gap { block: [Cell], before: [Cell], height: Int, is_before_box: Bool }

// Takes the first `row` after the gap, apart from sections' names, and the rows `below` that.
pub fn Gap.is_before_line(self, row: [Cell], below: [[Cell]]) -> Bool {
  if @would_head_lines(row, below) { return true }
  if not row.any(cell => cell.is_figure()) {
    return @height == 1 and @is_line_in_words(row, below.first() else [])
  }

  // A total may be printed any distance down a form.
  if @height > 1 and not row.any(cell => is_certain_total(cell)) { return false }
  not is_heading_row(row)
    or is_certain_total(row[0])
    or (not @is_before_box
      and is_series_by_chance(row, headings_of(@block))
      and @is_in_open_table(row))
}

// Takes a row with no figures. After an empty row, a single word such as 品名 is enough to show
// that it's headings, and not a line with blank amounts.
fn Gap.is_line_in_words(self, row: [Cell], next: [Cell]) -> Bool {
  amounts = @amounts_of(row, next)
  has_sign = (has_blank_amounts(amounts, next) and not row.any(cell => cell.is_heading_word()))
    or are_amounts_in_words(amounts)
    or row.any(cell => cell.content is :ditto)
  has_sign and @is_in_open_table(row)
}

// A line such as 運賃 | 一式 stays with the table above, even if that seems to have ended, where it
// would otherwise be taken for the headings of the lines `below`.
fn Gap.would_head_lines(self, row: [Cell], below: [[Cell]]) -> Bool {
  next = below.first() else return false
  row.any(cell => cell.stands_for_figure())
    and is_heading_row(row)
    and are_unmistakable(@amounts_of(row, next))
    and (not is_heading_row(next) or next.any(cell => cell.stands_for_figure()))
    and below.any(cells => cells.any(cell => cell.is_figure()))
    and @block.any(cell => cell.is_figure())
}

fn Gap.amounts_of(self, row: [Cell], next: [Cell]) -> List<Cell> {
  figures = @before.filter(is_amount) + next.filter(cell => cell.is_figure())
  amounts_in(row, headings_of(@block), cell => is_under(cell, figures))
}

// Whether a row is under the headings of a table that hasn't had its final total.
fn Gap.is_in_open_table(self, row: [Cell]) -> Bool {
  headings = headings_of(@block)
  bounds = bounds_of(row)
  is_under_corner =
    row[0].at.right < bounds_of(headings + row.last_items(1)).left and is_under(row[0], @before)
  if not row[if is_under_corner { 1 } else { 0 }..].all(cell => is_under(cell, headings)) {
    return false
  }

  above = @before.filter(
    cell => not cell.is_blank() and cell.at.shares_column_with(bounds) and not headings.has(cell)
  )
  rows = rows_of(above)
  not any end in 1..=rows.size { ends_in_final_total(rows[..end]) }
}

// Takes the `top` row of a block, which is its headings if a line comes next, and may otherwise be
// a title. So a weak sign only counts if that row names an amount.
pub fn is_over_first_line(top: [Cell], below: [[Cell]]) -> Bool {
  row = filled(below.first() else return false)
  match look_of(row) {
    :line => true
    :pending_headings => has_amount_name(top)
    :headings => {
      if not row.any(cell => cell.stands_for_figure()) or is_only_a_heading(row[0]) { return false }
      with_figures = below.first_where(cells => cells.any(cell => cell.is_figure())) else []
      figures = with_figures.filter(cell => cell.is_figure())
      amounts = amounts_in(row, top, cell => is_under(cell, figures))
      are_unmistakable(amounts) or (are_amounts_in_words(amounts) and has_amount_name(top))
    }
  }
}

fn has_amount_name(row: [Cell]) -> Bool { row.any(cell => names_an_amount(cell.key)) }

// Takes the `amounts` of a row of words that's straight under a table's headings. Words such as
// 実費 are lower headings there, unless the row `has_name` as a line does, and doesn't close a
// heading's box.
pub fn is_line_under_headings(amounts: [Cell], has_name: Bool, closes_box: Bool) -> Bool {
  amounts.any(cell => heads_nothing(cell.key))
    or (has_name and not closes_box and are_amounts_in_words(amounts))
}

// What a row looks like by itself. `pending_headings` would be headings but for a 未着 or 未定
// that's still read as a missing figure. They're kept at the top of a block, so that
// pending_words.stet can find them there.
pub type Look = headings | pending_headings | line

pub fn look_of(row: [Cell]) -> Look {
  if is_heading_row(row) { return :headings }
  if could_be_pending_headings(row) { :pending_headings } else { :line }
}

// Whether a row could hold column headings. They're words, or else a series such as years or days.
pub fn is_heading_row(row: [Cell]) -> Bool {
  if row.any(cell => cell.content is :ditto | :placeholder) { return false }
  if row.count(cell => cell.content is :date and not cell.at.is_wide()) == 1 { return false }
  amounts = row.filter_map(cell => cell.figure()?.amount)
  amounts.is_empty() or is_series(amounts)
}

// Years may count down, months go on from 12 to 1, and a series may start again under each group.
fn is_series(amounts: [Amount]) -> Bool {
  one = Amount.whole(1).units
  numbers = amounts.map(amount => amount.units)
  is_year = could_be_year(amounts[0])
  if numbers.size < (if is_year { 2 } else { 3 }) { return false }

  step = if is_year and numbers[1] < numbers[0] { -one } else { one }
  every i in 1..numbers.size {
    numbers[i] == numbers[i - 1] + step
      or (numbers[i - 1] == 12 * one and numbers[i] == one)
      or (numbers[i] == numbers[0] and i >= (if is_year { 2 } else { 3 }))
  }
}

fn could_be_year(amount: Amount) -> Bool {
  Amount.whole(1950).units <= amount.units <= Amount.whole(2100).units
}

// Returns all that's above a block's first amount. The row that has that counts too if it's one of
// headings, such as days.
fn headings_of(block: [Cell]) -> List<Cell> {
  first = block.first_where(is_amount) else return filled(block)
  start = block.partition_point(cell => cell.at.top < first.at.top)
  end = block.partition_point(cell => cell.at.top <= first.at.top)
  (above, row) = (filled(block[..start]), filled(block[start..end]))
  has_headings_above = rows_of(above).any(cells => cells.size > 1)
  is_line = match look_of(row) {
    :headings => has_headings_above and is_named_line_under(row, above)
    :pending_headings => has_headings_above
    :line => true
  }

  if is_line { above } else { above + row }
}

fn is_amount(cell: Cell) -> Bool { cell.is_figure() or cell.stands_for_figure() }

fn is_under(cell: Cell, headings: [Cell]) -> Bool {
  headings.any(heading => heading.at.shares_column_with(cell.at))
}

// Whether a row has amounts that are under the headings, and words that aren't headings themselves.
fn is_named_line_under(row: [Cell], headings: [Cell]) -> Bool {
  names = row.filter(cell => not is_amount(cell))
  not names.is_empty()
    and not names.any(name => is_only_a_heading(name) or headings.any(each => each.key == name.key))
    and row.all(cell => not is_amount(cell) or is_under(cell, headings))
}

pub fn is_only_a_heading(cell: Cell) -> Bool {
  meaning_of(cell.key) is not none and not may_name_goods(cell.key) and kind_of(cell) is none
}

// Takes a row that could be headings. A shipment's figures may happen to be 1, 2 and 3.
fn is_series_by_chance(row: [Cell], headings: [Cell]) -> Bool {
  first = row.filter_map(cell => cell.figure()).first() else return false
  not could_be_year(first.amount) and not is_long_series(row) and is_named_line_under(row, headings)
}

// Whether a row has a name that isn't a total's label, and a series that's too long to come by
// chance. Another name on the row may start a table beside it, so the figures are counted anew.
pub fn is_long_series(row: [Cell]) -> Bool {
  start = row.find_where(cell => cell.is_figure()) else return false
  start > 0
    and is_heading_row(row)
    and row[..start].all(cell => total_label(cell) is none)
    and row.split_where(cell => cell.is_words() and total_label(cell) is none).any(cells => {
      amounts = cells.filter_map(cell => cell.figure()?.amount)
      amounts.size >= 5 and every i in 1..amounts.size { amounts[i] != amounts[i - 1] }
    })
}

// Returns the cells of a row that stand where amounts do. A column of codes may have figures too,
// and one of amounts may have none.
pub fn amounts_in(row: [Cell], headings: [Cell], is_over_figures: fn(Cell) -> Bool) -> List<Cell> {
  row.filter(cell => {
    heading = headings.last_where(each => each.at.shares_column_with(cell.at))?.key else ""
    if cell.stands_for_figure() { return is_over_figures(cell) or names_an_amount(heading) }
    is_over_figures(cell) and meaning_of(heading) is not some(:name | :code)
  })
}

// Takes the cells that a row has in columns of figures. One alone may be a heading, as 無償 is
// beside 有償.
pub fn are_amounts_in_words(cells: [Cell]) -> Bool {
  2 * cells.count(cell => cell.stands_for_figure()) > cells.size
}

// Whether they show a line not to be headings, even where a new table may start.
fn are_unmistakable(amounts: [Cell]) -> Bool {
  amounts.any(cell => heads_nothing(cell.key))
    or (are_amounts_in_words(amounts)
      and amounts.any(cell => cell.stands_for_figure() and not often_heads_amounts(cell.key)))
}

// Whether a row has nothing where its amounts would be, and stands over a line of figures.
fn has_blank_amounts(amounts: [Cell], next: [Cell]) -> Bool {
  amounts.is_empty() and next.any(cell => cell.is_figure()) and not is_heading_row(next)
}

// Whether the last of these rows is a 合計 or a 総計. A 請求額 is one if it's straight below an
// adjustment.
pub fn ends_in_final_total(rows: [[Cell]]) -> Bool {
  last = rows.last() else return false
  last.any(cell => total_label(cell)?.level is some(:total | :grand))
    or (last.any(cell => is_amount_billed(cell))
      and (rows.get(rows.size - 2) else []).any(cell => kind_of(cell) is not none))
}
