// Compares the figures in a column of totals with the sums of the columns that it might cover.
import ./checks { Check, Term }
import ./content { Figure }
import ./grid { ColumnSet, Entry, Line }
import ./text { key_of }

// Returns the first of the choices that the totals in a column contradict on the fewest shipments.
pub fn best_fit(
  choices: [ColumnSet],
  column: Int,
  lines: [Line],
  check: fn(Line, Entry, ColumnSet) -> Check,
) -> ColumnSet {
  claim result.is_empty() or choices.has(result)

  if choices is [only] { return only }
  var best: ColumnSet = [], fewest = Int.max_value()
  for choice in choices {
    // A wide table has many choices, so each is given up as soon as it can't be the best.
    var misses = 0
    for line in lines {
      if misses >= fewest { break }
      total = line.entry_in(column) else continue
      figure = total.source.figure() else continue
      if line.has_values() and contradicts(check(line, total, choice), figure) { misses += 1 }
    }

    if misses < fewest {
      best = choice
      fewest = misses
    }
  }

  best
}

// A spreadsheet prints 0 as the total of nothing.
fn contradicts(check: Check, total: Figure) -> Bool {
  if check.outcome is :nothing_to_add {
    total.amount.units != 0
  } else {
    check.outcome is not :agrees(_)
  }
}

pub fn count_adding_up(index: Size, covers: ColumnSet, shipments: [Line]) -> Int {
  shipments.count(line => {
    line.entry_in(index) is some(stated)
      and check_as_written(line, stated, covers).outcome is :agrees(_)
  })
}

pub fn check_as_written(line: Line, stated: Entry, covers: ColumnSet) -> Check {
  total = Term { ..as_written(stated), content: stated.source.content }
  checks.check(total, covers.filter_map(column => {
    entry = try line.entry_in(column)
    if line.is_label_or_rate(entry) { none } else { as_written(entry) }
  }))
}

// Recognizing a total goes by the text of the cells alone.
fn as_written(entry: Entry) -> Term {
  Term { ..entry.term(), unit: entry.source.figure()?.unit.map(unit => key_of(unit)) }
}
