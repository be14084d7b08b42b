// Picks out the columns that total other columns.
import ./checks { Check, Term }
import ./content { Figure }
import ./grid { Column, ColumnSet, ColumnTotal, Entry, Evidence, Line }
import ./text { key_of }
import ./total_labels { Level, total_heading }
import ./vocabulary { is_derived_rate, is_only_a_unit }

pub fn find_total_columns(edit columns: List<Column>, lines: [Line]) {
  claim grid.same_headings(columns, old columns)

  shipments = lines.filter(line => line.has_values())
  marks = columns.map(column => mark_of(column))
  for index, mark in marks {
    if mark is some(found) and columns[index].role == :amount {
      columns[index].total = read_total(index, found, columns, marks, shipments)
    }
  }

  // A unit price under 合計 belongs to the total too, though it isn't a sum.
  labels = columns.filter_map(column => column.total?.label)
  for edit column in columns {
    if column.role == :rate
        and labels.first_where(label => column.headings.has(label)) is some(label) {
      column.total = ColumnTotal { label, evidence: :label }
    }
  }
}

// Where a total's label is among a column's headings. `measure` has the keys of those below it, as
// 数量 is below 合計.
data Mark { depth: Size, level: Level, is_certain: Bool, measure: List<Text> }

fn mark_of(column: Column) -> Mark? {
  for depth, heading in column.headings {
    label = total_heading(heading) else continue
    if label.level is :running | :figure { continue }
    measure = keys_of(column, depth + 1)
    return Mark { depth, level: label.level, is_certain: label.is_certain, measure }
  }

  none
}

fn keys_of(column: Column, depth: Size) -> List<Text> {
  column.headings[depth..].filter(cell => not is_only_a_unit(cell.text)).map(cell => cell.key)
}

// A label isn't enough, since 合計 also heads a quantity times a price, which is the shipment's
// own.
fn read_total(
  index: Size,
  mark: Mark,
  columns: [Column],
  marks: [Mark?],
  shipments: [Line],
) -> ColumnTotal? {
  leftward = List.filled_by(index, step => index - 1 - step)
  rightward = List.filled_by(columns.size - index - 1, step => index + 1 + step)
  var others = leftward
  var candidates = candidates_among(others, index, mark, columns, marks, each => mark.heads(each))
  follows_price = mark.depth == 0 and columns.get(index - 1) is some(before) and is_price(before)
  if candidates.is_empty() and not follows_price {
    others = rightward
    candidates = candidates_among(others, index, mark, columns, marks, each => mark.heads(each))
  }

  if candidates.is_empty() { return none }
  covers = best_fit(candidates, index, shipments, check_as_written)
  stated = shipments.count(line => line.entry_in(index)?.source.is_figure() == true)
  evidence: Evidence = if mark.is_certain and covers.size >= 2 {
    :label
  } else if 2 * count_adding_up(index, covers, shipments) > stated
      and (mark.is_certain or covers.size >= 2) {
    :arithmetic
  } else {
    return none
  }

  choices = choices_among(others, index, mark, columns, marks)
  ColumnTotal { label: columns[index].headings[mark.depth], evidence, choices }
}

fn is_price(column: Column) -> Bool {
  column.role == :rate and not column.headings.any(heading => is_derived_rate(heading.key))
}

// Whether the column's headings end just as the total's do.
fn Mark.heads(self, column: Column) -> Bool {
  keys_of(column, 0).last_items(@measure.size) == @measure
}

// A total may also cover its measure with another unit in the heading, unless its label has a
// column of its own for that one.
fn choices_among(
  others: [Int],
  index: Size,
  mark: Mark,
  columns: [Column],
  marks: [Mark?],
) -> List<ColumnSet> {
  label = columns[index].headings[mark.depth]
  under_label =
    columns.filter(column => column.headings.has(label)).filter_map(column => mark_of(column))
  measure = columns[index].keys_without_units(mark.depth + 1)
  candidates_among(others, index, mark, columns, marks, column => {
    mark.heads(column)
      or (column.keys_without_units().last_items(measure.size) == measure
        and not under_label.any(other => other.heads(column)))
  })
}

// Returns the sets of columns that a total could cover, with the likeliest first. They're under the
// same headings as its label, and measure the same thing. `others` start from the nearest.
// allow(slow-guard): it has just sorted the same columns
fn candidates_among(
  others: [Int],
  index: Size,
  mark: Mark,
  columns: [Column],
  marks: [Mark?],
  has_measure: fn(Column) -> Bool,
) -> List<ColumnSet> {
  parent = columns[index].headings[..mark.depth]
  var candidates = List<ColumnSet>(), covers = List<Int>(), meaning = columns[index].meaning()
  for other in others {
    column = columns[other]
    if column.headings.first_items(mark.depth) != parent { break }
    if is_price(column) and mark.measure.is_empty() and meaning is none { break }
    if column.role != :amount or not has_measure(column) { continue }

    if marks[other] is some(inner) and (inner.is_certain or column.total is not none) {
      ends_group = inner.depth == mark.depth and inner.level.rank >= mark.level.rank
      if ends_group and covers.size > (candidates.last()?.size else 0) {
        candidates.push(covers.sorted())
        if mark.level != :plain { return candidates }
      }
    } else if meaning is none or column.meaning() is none or column.meaning() == meaning {
      covers.push(other)
      meaning = meaning else column.meaning()
    }
  }

  if covers.size > (candidates.last()?.size else 0) { candidates.push(covers.sorted()) }
  candidates
}

// Returns the first of the choices that the totals in a column contradict on the fewest shipments.
pub fn best_fit(
  choices: [ColumnSet],
  column: Int,
  lines: [Line],
  check: fn(Line, Entry, ColumnSet) -> Check,
) -> ColumnSet {
  claim result.is_empty() or choices.has(result)

  if choices is [only] { return only }
  var best: ColumnSet = [], fewest = Int.max_value()
  for choice in choices {
    // A wide table has many choices, so each is given up as soon as it can't be the best.
    var misses = 0
    for line in lines {
      if misses >= fewest { break }
      total = line.entry_in(column) else continue
      figure = total.source.figure() else continue
      if line.has_values() and contradicts(check(line, total, choice), figure) { misses += 1 }
    }

    if misses < fewest {
      best = choice
      fewest = misses
    }
  }

  best
}

// A spreadsheet prints 0 as the total of nothing.
fn contradicts(check: Check, total: Figure) -> Bool {
  if check.outcome is :nothing_to_add {
    total.amount.units != 0
  } else {
    check.outcome is not :agrees(_)
  }
}

fn count_adding_up(index: Size, covers: ColumnSet, shipments: [Line]) -> Int {
  shipments.count(line => {
    line.entry_in(index) is some(stated)
      and check_as_written(line, stated, covers).outcome is :agrees(_)
  })
}

fn check_as_written(line: Line, stated: Entry, covers: ColumnSet) -> Check {
  total = Term { ..as_written(stated), content: stated.source.content }
  checks.check(total, covers.filter_map(column => {
    entry = try line.entry_in(column)
    if line.is_label_or_rate(entry) { none } else { as_written(entry) }
  }))
}

// Recognizing a total goes by the text of the cells alone.
fn as_written(entry: Entry) -> Term {
  Term { ..entry.term(), unit: entry.source.figure()?.unit.map(unit => key_of(unit)) }
}
