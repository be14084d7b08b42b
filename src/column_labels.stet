// Finds the labels of totals, such as 合計, among a column's headings.
import ./grid { Column }
import ./total_labels { Level, TotalLabel, total_heading }
import ./vocabulary { is_only_a_unit }

// Where a total's label is among a column's headings. `measure` has the keys of those below it, as
// 数量 is below 合計.
pub data ColumnLabel { depth: Size, level: Level, is_certain: Bool, measure: List<Text> }

pub fn labels_over(column: Column) -> List<ColumnLabel> {
  var labels = List<ColumnLabel>()
  for depth, heading in column.headings {
    TotalLabel { level, is_certain, .. } = total_heading(heading) else continue
    if level is :running | :figure { continue }
    labels.push(ColumnLabel { depth, level, is_certain, measure: keys_of(column, depth + 1) })
  }

  labels
}

// An upper label may only be a caption, as 出荷集計 is over 東京 | 大阪 | 合計.
pub fn likeliest_first(labels: [ColumnLabel]) -> List<ColumnLabel> {
  labels.filter(label => label.is_certain).reversed() + labels.filter(label => not label.is_certain)
}

// Whether the column's headings end just as the total's do.
pub fn ColumnLabel.heads(self, column: Column) -> Bool {
  keys_of(column, 0).last_items(@measure.size) == @measure
}

pub fn keys_of(column: Column, depth: Size) -> List<Text> {
  column.headings[depth..].filter(cell => not is_only_a_unit(cell.text)).map(cell => cell.key)
}
