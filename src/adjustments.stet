// Finds the label that makes a line an adjustment.
import ./adjustment_labels { AdjustmentKind, RatedText, kind_of, split_rates }
import ./grid { Adjustment, Column, Entry, Line }
import ./vocabulary { split_brackets }

// Returns the indexes of the columns that say what was shipped.
pub fn goods_columns(columns: [Column]) -> List<Int> {
  grid.headed_columns(columns).filter(index => {
    columns[index].holds_labels()
      and columns[index].headings.any(
        heading => split_brackets(heading.key).0 is "品名" | "品目" | "商品名" | "description"
      )
  })
}

// Returns the entries that may be a line's label. `goods` are its table's `goods_columns`.
pub fn possible_labels(line: Line, goods: [Int]) -> List<Entry> {
  named =
    line.entries.filter(entry => goods.any(index => entry.column <= index <= entry.last_column))
  if not named.is_empty() { return named }
  if line.entries.size == 1 { return line.entries }
  copy line.entries[..line.entries.find_last_where(entry => entry.source.is_figure()) else 0]
}

// Takes the possible labels of a line that isn't a total.
pub fn read_adjustment(labels: [Entry]) -> Adjustment? {
  found = labels.filter_map(entry => Adjustment {
    kind: try kind_of(entry.source),
    label: entry.source,
    column: entry.column,
  })

  first_kind = try AdjustmentKind.all.first_where(kind => found.any(each => each.kind == kind))
  found.last_where(each => each.kind == first_kind)
}

// Returns the columns of a line's words that have a rate and no other digit, since 80(10%) may be
// hiding an amount.
pub fn worded_rates(line: Line) -> List<Size> {
  line.entries.filter_map(entry => {
    if not entry.source.is_words() { return none }
    RatedText { rates, rest } = split_rates(entry.source.text)
    if rates.is_empty() or rest.bytes.any(byte => byte.is_digit()) { none } else { entry.column }
  })
}
