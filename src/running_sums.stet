// Keeps a sum so far for each of a table's columns, so that a line can be tried as a total of any
// lines above it without adding those up again.
import ./amount { Amount }
import ./grid { Column, Entry, Line, Run }
import ./scopes { Scope }
import ./shares { Share }
import ./units { LineUnits }

pub type RunningSums {
  // Lines are of one kind if they have the same unit in each column. The kinds are numbered.
  kinds: Map<LineUnits, Int> = Map(),
  // The sum so far, at each line that has one of the figures.
  sums: Map<Figures, List<PartialSum>> = Map(),
  // The same for the taxes alone.
  tax_sums: Map<Figures, List<PartialSum>> = Map(),
}

type Figures =
  | all_in(column: Int)
  | in_unit(column: Int, unit: Text?)
  | of_kind(column: Int, kind: Int)

pub data PartialSum { line: Int = -1, units: i128 = 0, figures: Int = 0, nonzero: Int = 0 }

pub fn RunningSums.new() -> RunningSums { RunningSums {} }

pub fn RunningSums.add_line(
  edit self,
  index: Size,
  line: Line,
  columns: [Column],
  take units: LineUnits?,
) {
  kind = units.map(each => @kinds.get_or_insert(each, @kinds.size))
  for entry in line.entries {
    if columns[entry.column].role != :amount or entry.straddles() or line.is_label_or_rate(entry) {
      continue
    }

    figure = entry.source.figure() else continue
    @add_figure(:all_in(entry.column), index, line, figure.amount)
    @add_figure(:in_unit(entry.column, entry.unit?.key), index, line, figure.amount)
    if kind is some(number) {
      @add_figure(:of_kind(entry.column, number), index, line, figure.amount)
    }
  }
}

fn RunningSums.add_figure(
  edit self,
  take figures: Figures,
  index: Size,
  line: Line,
  amount: Amount,
) {
  if line.is_tax() {
    add_to(edit @tax_sums.get_or_insert(figures, []), index, amount)
  }

  add_to(edit @sums.get_or_insert(figures, []), index, amount)
}

fn add_to(edit sums: List<PartialSum>, index: Size, amount: Amount) {
  before = sums.last() else PartialSum {}
  sums.push(PartialSum {
    line: index,
    units: before.units + amount.units,
    figures: before.figures + 1,
    nonzero: before.nonzero + if amount.units == 0 { 0 } else { 1 },
  })
}

// Adds up what one of a total's figures would, if it covered the scope.
pub fn RunningSums.sum_for(self, total: Entry, share: Share?, scope: Scope) -> PartialSum {
  var sum = PartialSum {}
  if share is some(own) {
    for units, kind in @kinds {
      unit = units[total.column]
      can_add = total.unit is none or unit is none or unit == total.unit?.key
      if can_add and own.has(own.key_columns.map(key => units[key])) {
        @add_up(edit sum, :of_kind(total.column, kind), scope)
      }
    }
  } else if total.unit is some(unit) {
    @add_up(edit sum, :in_unit(total.column, unit.key), scope)
    @add_up(edit sum, :in_unit(total.column, none), scope)
  } else {
    @add_up(edit sum, :all_in(total.column), scope)
  }

  sum
}

fn RunningSums.add_up(self, edit sum: PartialSum, added: Figures, scope: Scope) {
  if scope.selection == :only_tax {
    sum.add_runs(@tax_sums.get(added) else [], scope.runs, 1)
    return
  }

  sum.add_runs(@sums.get(added) else [], scope.runs, 1)
  if scope.selection == :no_tax {
    sum.add_runs(@tax_sums.get(added) else [], scope.runs, -1)
  } else if scope.untaxed_end > 0 {
    sum.add_runs(@tax_sums.get(added) else [], scope.runs.map(run => scope.untaxed_part(run)), -1)
  }
}

fn PartialSum.add_runs(edit self, sums: [PartialSum], runs: [Run], sign: Int) {
  if sums.is_empty() { return }
  for run in runs {
    before = sum_before(sums, run.start)
    after = sum_before(sums, run.end)
    @units += sign * (after.units - before.units)
    @figures += sign * (after.figures - before.figures)
    @nonzero += sign * (after.nonzero - before.nonzero)
  }
}

fn sum_before(sums: [PartialSum], line: Int) -> PartialSum {
  sums.get(sums.partition_point(sum => sum.line < line) - 1) else PartialSum {}
}
