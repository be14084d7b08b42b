// Tells a table's own lines from new headings, when their amounts are words such as 一式, or happen
// to be a series such as 1, 2, 3.
import ./adjustment_labels { is_amount_billed, kind_of }
import ./cell { Cell, are_amounts_in_words, could_be_year, filled, is_heading_row, rows_of }
import ./pending_words { could_be_pending_headings }
import ./total_labels { total_label }
import ./vocabulary {
  heads_nothing, may_name_goods, meaning_of, names_an_amount, often_heads_amounts,
}

// Returns all that's above a block's first amount. The row that has that counts too if it's one of
// headings, such as days.
pub fn headings_of(block: [Cell]) -> List<Cell> {
  first = block.first_where(is_amount) else return filled(block)
  start = block.partition_point(cell => cell.at.top < first.at.top)
  end = block.partition_point(cell => cell.at.top <= first.at.top)
  (above, row) = (filled(block[..start]), filled(block[start..end]))
  has_headings_above = rows_of(above).any(cells => cells.size > 1)
  is_line = if is_heading_row(row) {
    has_headings_above and is_named_line_under(row, above)
  } else {
    has_headings_above or not could_be_pending_headings(row)
  }

  if is_line { above } else { above + row }
}

fn is_amount(cell: Cell) -> Bool { cell.is_figure() or cell.stands_for_figure() }

pub fn is_under(cell: Cell, headings: [Cell]) -> Bool {
  headings.any(heading => heading.at.shares_column_with(cell.at))
}

// Whether a row has amounts that are under the headings, and words that aren't headings themselves.
fn is_named_line_under(row: [Cell], headings: [Cell]) -> Bool {
  names = row.filter(cell => not is_amount(cell))
  not names.is_empty()
    and not names.any(name => is_only_a_heading(name) or headings.any(each => each.key == name.key))
    and row.all(cell => not is_amount(cell) or is_under(cell, headings))
}

pub fn is_only_a_heading(cell: Cell) -> Bool {
  meaning_of(cell.key) is not none and not may_name_goods(cell.key) and kind_of(cell) is none
}

// Takes a row that could be headings. A shipment's figures may happen to be 1, 2 and 3.
pub fn is_series_by_chance(row: [Cell], headings: [Cell]) -> Bool {
  first = row.filter_map(cell => cell.figure()).first() else return false
  not could_be_year(first.amount) and not is_long_series(row) and is_named_line_under(row, headings)
}

// Whether a row has a name that isn't a total's label, and a series that's too long to come by
// chance. Another name on the row may start a table beside it, so the figures are counted anew.
pub fn is_long_series(row: [Cell]) -> Bool {
  start = row.find_where(cell => cell.is_figure()) else return false
  start > 0
    and is_heading_row(row)
    and row[..start].all(cell => total_label(cell) is none)
    and row.split_where(cell => cell.is_words() and total_label(cell) is none).any(cells => {
      amounts = cells.filter_map(cell => cell.figure()?.amount)
      amounts.size >= 5 and every i in 1..amounts.size { amounts[i] != amounts[i - 1] }
    })
}

// Returns the cells of a row that stand where amounts do. A column of codes may have figures too,
// and one of amounts may have none.
pub fn amounts_in(row: [Cell], headings: [Cell], is_over_figures: fn(Cell) -> Bool) -> List<Cell> {
  row.filter(cell => {
    heading = headings.last_where(each => each.at.shares_column_with(cell.at))?.key else ""
    if cell.stands_for_figure() { return is_over_figures(cell) or names_an_amount(heading) }
    is_over_figures(cell) and meaning_of(heading) is not some(:name | :code)
  })
}

// Whether they show a line not to be headings, even where a new table may start.
pub fn are_unmistakable(amounts: [Cell]) -> Bool {
  amounts.any(cell => heads_nothing(cell.key))
    or (are_amounts_in_words(amounts)
      and amounts.any(cell => cell.stands_for_figure() and not often_heads_amounts(cell.key)))
}

// Whether the last of these rows is a 合計 or a 総計. A 請求額 is one if it's straight below an
// adjustment.
pub fn ends_in_final_total(rows: [[Cell]]) -> Bool {
  last = rows.last() else return false
  last.any(cell => total_label(cell)?.level is some(:total | :grand))
    or (last.any(cell => is_amount_billed(cell))
      and (rows.get(rows.size - 2) else []).any(cell => kind_of(cell) is not none))
}
