// Tells a table's own lines from new headings, when their amounts are words such as 一式, or happen
// to be a series such as 1, 2, 3.
import ./adjustment_labels { is_amount_billed, kind_of }
import ./amount { Amount }
import ./cell { Cell, filled, rows_of }
import ./pending_words { could_be_pending_headings }
import ./total_labels { total_label }
import ./vocabulary {
  heads_nothing, may_name_goods, meaning_of, names_an_amount, often_heads_amounts,
}

// What a row looks like by itself. `pending_headings` would be headings but for a 未着 or 未定
// that's still read as a missing figure. They're kept at the top of a block, so that
// pending_words.stet can find them there.
pub type Look = headings | pending_headings | line

pub fn look_of(row: [Cell]) -> Look {
  if is_heading_row(row) { return :headings }
  if could_be_pending_headings(row) { :pending_headings } else { :line }
}

// Whether a row could hold column headings. They're words, or else a series such as years or days.
pub fn is_heading_row(row: [Cell]) -> Bool {
  if row.any(cell => cell.content is :ditto | :placeholder) { return false }
  if row.count(cell => cell.content is :date and not cell.at.is_wide()) == 1 { return false }
  amounts = row.filter_map(cell => cell.figure()?.amount)
  amounts.is_empty() or is_series(amounts)
}

// Years may count down, months go on from 12 to 1, and a series may start again under each group.
fn is_series(amounts: [Amount]) -> Bool {
  one = Amount.whole(1).units
  numbers = amounts.map(amount => amount.units)
  is_year = could_be_year(amounts[0])
  if numbers.size < (if is_year { 2 } else { 3 }) { return false }

  step = if is_year and numbers[1] < numbers[0] { -one } else { one }
  every i in 1..numbers.size {
    numbers[i] == numbers[i - 1] + step
      or (numbers[i - 1] == 12 * one and numbers[i] == one)
      or (numbers[i] == numbers[0] and i >= (if is_year { 2 } else { 3 }))
  }
}

fn could_be_year(amount: Amount) -> Bool {
  Amount.whole(1950).units <= amount.units <= Amount.whole(2100).units
}

// Returns all that's above a block's first amount. The row that has that counts too if it's one of
// headings, such as days.
pub fn headings_of(block: [Cell]) -> List<Cell> {
  first = block.first_where(is_amount) else return filled(block)
  start = block.partition_point(cell => cell.at.top < first.at.top)
  end = block.partition_point(cell => cell.at.top <= first.at.top)
  (above, row) = (filled(block[..start]), filled(block[start..end]))
  has_headings_above = rows_of(above).any(cells => cells.size > 1)
  is_line = match look_of(row) {
    :headings => has_headings_above and is_named_line_under(row, above)
    :pending_headings => has_headings_above
    :line => true
  }

  if is_line { above } else { above + row }
}

fn is_amount(cell: Cell) -> Bool { cell.is_figure() or cell.stands_for_figure() }

pub fn is_under(cell: Cell, headings: [Cell]) -> Bool {
  headings.any(heading => heading.at.shares_column_with(cell.at))
}

// Whether a row has amounts that are under the headings, and words that aren't headings themselves.
fn is_named_line_under(row: [Cell], headings: [Cell]) -> Bool {
  names = row.filter(cell => not is_amount(cell))
  not names.is_empty()
    and not names.any(name => is_only_a_heading(name) or headings.any(each => each.key == name.key))
    and row.all(cell => not is_amount(cell) or is_under(cell, headings))
}

pub fn is_only_a_heading(cell: Cell) -> Bool {
  meaning_of(cell.key) is not none and not may_name_goods(cell.key) and kind_of(cell) is none
}

// Takes a row that could be headings. A shipment's figures may happen to be 1, 2 and 3.
pub fn is_series_by_chance(row: [Cell], headings: [Cell]) -> Bool {
  first = row.filter_map(cell => cell.figure()).first() else return false
  not could_be_year(first.amount) and not is_long_series(row) and is_named_line_under(row, headings)
}

// Whether a row has a name that isn't a total's label, and a series that's too long to come by
// chance. Another name on the row may start a table beside it, so the figures are counted anew.
pub fn is_long_series(row: [Cell]) -> Bool {
  start = row.find_where(cell => cell.is_figure()) else return false
  start > 0
    and is_heading_row(row)
    and row[..start].all(cell => total_label(cell) is none)
    and row.split_where(cell => cell.is_words() and total_label(cell) is none).any(cells => {
      amounts = cells.filter_map(cell => cell.figure()?.amount)
      amounts.size >= 5 and every i in 1..amounts.size { amounts[i] != amounts[i - 1] }
    })
}

// Returns the cells of a row that stand where amounts do. A column of codes may have figures too,
// and one of amounts may have none.
pub fn amounts_in(row: [Cell], headings: [Cell], is_over_figures: fn(Cell) -> Bool) -> List<Cell> {
  row.filter(cell => {
    heading = headings.last_where(each => each.at.shares_column_with(cell.at))?.key else ""
    if cell.stands_for_figure() { return is_over_figures(cell) or names_an_amount(heading) }
    is_over_figures(cell) and meaning_of(heading) is not some(:name | :code)
  })
}

// Takes the cells that a row has in columns of figures. One alone may be a heading, as 無償 is
// beside 有償.
pub fn are_amounts_in_words(cells: [Cell]) -> Bool {
  2 * cells.count(cell => cell.stands_for_figure()) > cells.size
}

// Whether they show a line not to be headings, even where a new table may start.
pub fn are_unmistakable(amounts: [Cell]) -> Bool {
  amounts.any(cell => heads_nothing(cell.key))
    or (are_amounts_in_words(amounts)
      and amounts.any(cell => cell.stands_for_figure() and not often_heads_amounts(cell.key)))
}

// Whether the last of these rows is a 合計 or a 総計. A 請求額 is one if it's straight below an
// adjustment.
pub fn ends_in_final_total(rows: [[Cell]]) -> Bool {
  last = rows.last() else return false
  last.any(cell => total_label(cell)?.level is some(:total | :grand))
    or (last.any(cell => is_amount_billed(cell))
      and (rows.get(rows.size - 2) else []).any(cell => kind_of(cell) is not none))
}

// Takes the `top` row of a block, which is its headings if a line comes next, and may otherwise be
// a title. So a weak sign only counts if that row names an amount.
pub fn is_over_first_line(top: [Cell], below: [[Cell]]) -> Bool {
  row = filled(below.first() else return false)
  match look_of(row) {
    :line => true
    :pending_headings => has_amount_name(top)
    :headings => {
      if not row.any(cell => cell.stands_for_figure()) or is_only_a_heading(row[0]) { return false }
      with_figures = below.first_where(cells => cells.any(cell => cell.is_figure())) else []
      figures = with_figures.filter(cell => cell.is_figure())
      amounts = amounts_in(row, top, cell => is_under(cell, figures))
      are_unmistakable(amounts) or (are_amounts_in_words(amounts) and has_amount_name(top))
    }
  }
}

fn has_amount_name(row: [Cell]) -> Bool { row.any(cell => names_an_amount(cell.key)) }
