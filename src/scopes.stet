// Works out which shipments a total covers, from what has come before it in the table.
import ./grid { Column, Line, Run }
import ./total_labels { Level, Rank, bare_name }

// `rank` is what the total counts as for the totals that follow it.
pub data Scope { runs: List<Run>, rank: Rank }

// One above the highest rank, so that no total ends it.
const whole_table = 5

pub type History {
  // The index of the line after the latest shipment.
  end: Size = 0,
  // For each rank, the index of the line after the latest total of that rank or a higher one.
  starts: List<Size> = List.filled(whole_table + 1, 0),
  // The index of the line after the latest shipment that may have been a total.
  after_doubt: Size = 0,
  // The name that each column last had. It's only used to group lines, and is never exported.
  names: Map<Int, Text> = Map(),
  runs_by_name: Map<Text, List<Run>> = Map(),
  // For each column, its sum so far at each line that has a figure there.
  sums: Map<Int, List<PartialSum>> = Map(),
}

data PartialSum { line: Int = -1, units: i128 = 0, figures: Int = 0, nonzero: Int = 0 }

pub fn History.new() -> History { History {} }

pub fn History.add_shipment(edit self, index: Size, line: Line, columns: [Column]) {
  for entry in line.entries {
    column = columns[entry.column]
    if column.holds_labels() {
      @names[entry.column] = bare_name(entry.source.key)
    } else if column.role == :amount
        and not entry.straddles
        and entry.source.figure() is some(figure) {
      edit sums = @sums.get_or_insert(entry.column, [])
      before = sums.last() else PartialSum {}
      sums.push(PartialSum {
        line: index,
        units: before.units + figure.amount.units,
        figures: before.figures + 1,
        nonzero: before.nonzero + if figure.amount.units == 0 { 0 } else { 1 },
      })
    }
  }

  for name in Set.of(@names.values() + line.sections.map(cell => Text(bare_name(cell.key)))) {
    if name.is_empty() { continue }
    edit runs = @runs_by_name.get_or_insert(name, [])
    if edit runs.last() is some(run) and run.end == @end {
      run.end = index + 1
    } else {
      runs.push(Run { start: index, end: index + 1 })
    }
  }

  @end = index + 1
  if line.doubt is not none { @after_doubt = @end }
}

pub fn History.add_total(edit self, index: Size, rank: Rank) {
  for lower in 1..=rank { @starts[lower] = index + 1 }
}

pub fn History.has_name(self, name: Str) -> Bool { @runs_by_name.has(name) }

// Returns what a total here could cover, with the likeliest first. Only a label that leaves the
// question open has more than one, so that arithmetic can't explain away a wrong total.
pub fn History.candidates(self, level: Level, name: Str?) -> List<Scope> {
  lowest = if level == :running { whole_table } else { level.rank }
  var plain = List<Scope>(), named = List<Scope>()
  runs = name.map(each => @runs_by_name.get(each) else []) else []
  for rank in lowest..=whole_table {
    // A total that comes straight after another is a total of those above.
    start = @starts[rank]
    if start >= @end or (rank > lowest and start == @starts[rank - 1]) { continue }

    if plain.is_empty() or (level == :plain and name is none) {
      plain.push(Scope { runs: [Run { start, end: @end }], rank: min(rank, 4) })
    }

    since = runs[runs.partition_point(run => run.end <= start)..]
    if not since.is_empty() and (named.is_empty() or level == :plain) {
      clipped = since.map(run => Run { start: max(run.start, start), end: run.end })
      named.push(Scope { runs: clipped, rank: max(level.rank, min(rank, 2)) })
    }
  }

  // One total that was missed mustn't hide all those after it.
  if level == :plain and @starts[1] < @after_doubt < @end {
    plain.insert(1, Scope { runs: [Run { start: @after_doubt, end: @end }], rank: 1 })
  }

  named + plain
}

// How a line's amounts compare with a scope's sums. A sum of fewer than two nonzero figures may
// agree, but it isn't `convincing`.
pub data Fit { stated: Int = 0, agreeing: Int = 0, convincing: Int = 0 }

pub fn History.fit(self, line: Line, columns: [Column], scope: Scope) -> Fit {
  var fit = Fit {}
  for entry in line.entries {
    figure = entry.source.figure() else continue
    if columns[entry.column].role != :amount { continue }

    var units: i128 = 0, figures = 0, nonzero = 0
    for run in scope.runs {
      before = @sum_before(entry.column, run.start)
      after = @sum_before(entry.column, run.end)
      units += after.units - before.units
      figures += after.figures - before.figures
      nonzero += after.nonzero - before.nonzero
    }

    fit.stated += 1
    if figures > 0 and units == figure.amount.units {
      fit.agreeing += 1
      if nonzero >= 2 { fit.convincing += 1 }
    }
  }

  fit
}

fn History.sum_before(self, column: Int, line: Int) -> PartialSum {
  sums = @sums.get(column) else return PartialSum {}
  sums.get(sums.partition_point(sum => sum.line < line) - 1) else PartialSum {}
}

// Returns the likeliest scope, unless another fits better and agrees in most of the columns.
pub fn History.best(self, line: Line, columns: [Column], scopes: [Scope]) -> Scope? {
  // The wider scopes of a name that's totaled often are slow to add up, and are seldom needed.
  likeliest = try scopes.first()
  usual = @fit(line, columns, likeliest)
  if usual.agreeing == usual.stated { return likeliest }

  scopes.min_by(scope => {
    fit = @fit(line, columns, scope)
    if 2 * fit.agreeing > fit.stated { -fit.agreeing } else { 0 }
  })
}
