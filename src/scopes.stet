// Works out which shipments a total covers, from what has come before it in the table. Here an
// adjustment counts as a shipment, unless it's `included`.
import ./amount { Amount }
import ./earlier_lines { EarlierLines, among }
import ./fits { Comparer, Fit }
import ./grid { Column, Line, Run, Selection, Total }
import ./group_names { GroupNames }
import ./running_sums { RunningSums }
import ./tax_tails { Tails }
import ./total_labels { Level, Rank }
import ./total_units { NotedUnits }
import ./units { LineUnits }

// `rank` is what the total counts as for the totals that follow it. The lines before `untaxed_end`
// come from a 税抜 total above, so their taxes aren't covered.
pub data Scope { runs: List<Run>, rank: Rank, selection: Selection, untaxed_end: Size = 0 }

// One above the highest rank, so that no total ends it.
const whole_table = 5

// Totals are recognized before any unit is known, by a history in which figures have none and a
// 単位 column is like any other. If units matter, a second history then decides what they cover.
pub type History {
  pub readonly names: GroupNames,
  pub readonly noted: NotedUnits = NotedUnits(),
  sums: RunningSums = RunningSums(),
  lines: EarlierLines = EarlierLines(),
  tails: Tails = Tails(),
  // For each rank, the index of the line after the latest total of that rank or a higher one.
  starts: List<Size> = List.filled(whole_table + 1, 0),
  // The index of the line after the latest shipment that may have been a total.
  after_doubt: Size = 0,
  is_after_total: Bool = false,
  // Apart from averages and totals of taxes.
  totals: List<EarlierTotal> = [],
  // The levels that had an amount before the first shipment, and so stand above their lines.
  leading_levels: Set<Level> = Set(),
  // The index of the line after the latest total of taxes.
  after_tax_total: Size = 0,
}

// `start` is the index of the line after the last shipment above it, and `end` of the line after
// it.
pub data EarlierTotal { start: Size, end: Size, level: Level, scope: Scope }

pub fn History.new(take unit_columns: List<Int> = []) -> History {
  History { names: GroupNames(unit_columns) }
}

// Takes a line that a total may add: a shipment, or an adjustment that isn't `included`. Its
// `units` are only needed if a total may divide its figures among its lines.
pub fn History.add_line(
  edit self,
  index: Size,
  line: Line,
  columns: [Column],
  take units: LineUnits? = none,
) {
  @sums.add_line(index, line, columns, units)
  @names.add_line(index, line, columns, @lines.end)
  @noted.add_line(line, columns, @lines.end)
  if line.is_tax() { @tails.add_tax(index, @lines, @totals, @leading_levels) }
  @lines.add(index, line)
  @is_after_total = false
  if line.doubt is not none { @after_doubt = @lines.end }
}

// Takes the lines of one total, which come just before `end`, and returns what each covers. The
// lines in each of the `groups` cover the same shipments.
pub fn History.add_totals(
  edit self,
  end: Size,
  groups: [[Line]],
  columns: [Column],
) -> List<List<Run>> {
  Total { level, selection, .. } = groups[0][0].total() else panic("the lines are totals")
  var covers = List<List<Run>>(), rank: Rank = level.rank
  for lines in groups {
    scope = @scope_of(lines, columns, level, selection)
      else Scope { runs: [], rank: level.rank, selection }
    rank = max(rank, scope.rank)
    for line in lines {
      // A form keeps a line of its 小計 for a unit that had no shipments, and puts a dash there.
      is_unused = level == :subtotal and not covers.is_empty() and amounts_on(line).is_empty()
      covers.push(if is_unused { [] } else { @covered_runs(scope) })
    }

    if level != :figure and selection != :only_tax {
      @totals.push(EarlierTotal {
        start: @lines.end,
        end,
        level,
        scope: Scope { ..scope, rank: if level == :running { 1 } else { rank } },
      })
    }

    if @lines.end == 0 and level != :running and lines.any(line => line.has_nonzero_figure()) {
      @leading_levels.add(level)
    }
  }

  @is_after_total = true
  if selection == :only_tax {
    @after_tax_total = end
  } else if level is not :running | :figure {
    for lower in 1..=rank { @starts[lower] = end }
  }

  covers
}

// Whether a 消費税計 here has taxes to cover. One after further shipments may be their own tax. It
// is if the last tax had the same `label`, or belonged to a slip that a 合計 has ended.
pub fn History.has_taxes_for(self, label: Str) -> Bool {
  last = @lines.taxes.last() else return false
  if (@lines.goods.last() else 0) <= last { return true }
  @lines.tax_label != label and not (last < @starts[Level.total.rank] < @lines.end)
}

fn History.scope_of(
  self,
  lines: [Line],
  columns: [Column],
  level: Level,
  selection: Selection,
) -> Scope? {
  nonzero = lines.filter(line => line.has_nonzero_figure())

  // A form keeps its 小計 for a group with no shipments, which isn't a total of the groups above.
  if nonzero.is_empty() and level == :subtotal and @is_after_total { return none }

  // A 0 for a unit that had no shipments says nothing about how much the other lines cover.
  telling: [Line] = if nonzero.is_empty() { lines } else { nonzero }
  name = @names.named_by(lines[0], columns)
  var candidates = @candidates(level, name, selection)
  if selection == :only_tax {
    candidates.retain(scope => scope.runs.any(run => not among(@lines.taxes, run).is_empty()))
  }

  // The wider scopes of a name that's totaled often are slow to work out, and are seldom needed.
  likeliest = @settle(try candidates.first(), telling, columns, level, name is not none)
  if candidates.size == 1 { return likeliest }

  comparer = @comparer(columns)
  if telling.map(line => comparer.fit(line, likeliest)).all(fit => fit.agreeing == fit.stated) {
    return likeliest
  }

  others = candidates[1..].map(scope => @settle(scope, telling, columns, level, name is not none))
  scopes = [likeliest] + others
  if level == :plain
      and lines[0].total()?.is_under_adjustment == true
      and comparer.closest(telling, scopes, @lines) is some(scope) {
    return scope
  }

  comparer.best(telling, scopes)
}

// Turns a candidate into what the total on these lines would then cover.
fn History.settle(
  self,
  take scope: Scope,
  lines: [Line],
  columns: [Column],
  level: Level,
  names_group: Bool,
) -> Scope {
  if scope.selection == :only_tax { return scope }
  if not @lines.are_only_adjustments(scope.runs) {
    return @tails.cut_from(scope, names_group, @lines, @totals)
  }

  comparer = @comparer(columns)
  if comparer.money_agrees(lines, scope) { return scope }

  widened = @with_total_above(scope, level)
  if level != :subtotal or comparer.money_agrees(lines, widened) { return widened }

  // A group of just charges, or an empty one, may follow another group's tax.
  own = @tails.cut_from(scope, names_group, @lines, @totals)
  if comparer.money_agrees(lines, own) { own } else { widened }
}

// Tries a line as a plain 計, at each level.
pub fn History.plain_fits(self, line: Line, columns: [Column], selection: Selection) -> List<Fit> {
  var found = List<Fit>()
  for scope in take @candidates(:plain, none, selection) {
    // This runs for every line, and only a total of adjustments needs the line in a list.
    settled = if @lines.are_only_adjustments(scope.runs) {
      @settle(scope, [copy line], columns, :plain, names_group: false)
    } else {
      @tails.cut_from(scope, names_group: false, lines: @lines, totals: @totals)
    }

    found.push(@comparer(columns).fit(line, settled))
  }

  found
}

// Widens a scope of only adjustments by what the total above the first of them covers. A plain 計
// then counts as that total's level.
fn History.with_total_above(self, scope: Scope, level: Level) -> Scope {
  own = scope.runs[0]
  first = among(@lines.adjustments, own)[0]
  above =
    @totals.get(@totals.partition_point(total => total.end <= first) - 1)?.scope else return scope
  var runs = copy above.runs
  if edit runs.last() is some(last)
      and @lines.count_in(Run { start: last.end, end: own.start }) == 0 {
    last.end = own.end
  } else {
    runs.push(own)
  }

  runs.extend(scope.runs[1..])
  Scope {
    ..scope,
    runs,
    untaxed_end: if above.selection == :no_tax { own.start } else { above.untaxed_end },
    rank: if level == :plain { max(scope.rank, above.rank) } else { scope.rank },
  }
}

// Returns a scope's runs, cut at the taxes that its selection doesn't already leave out.
fn History.covered_runs(self, scope: Scope) -> List<Run> {
  if scope.untaxed_end == 0 or scope.selection == :no_tax { return scope.runs }

  var parts = List<Run>()
  for run in scope.runs {
    var start = run.start
    for tax in among(@lines.taxes, scope.untaxed_part(run)) {
      parts.push(Run { start, end: tax })
      start = tax + 1
    }

    parts.push(Run { start, end: run.end })
  }

  parts.filter(part => @lines.count_in(part) > 0)
}

pub fn Scope.untaxed_part(self, run: Run) -> Run {
  Run { start: min(run.start, @untaxed_end), end: min(run.end, @untaxed_end) }
}

fn amounts_on(line: Line) -> List<Amount> {
  line.entries.filter_map(entry => entry.source.figure()?.amount)
}

// Returns what a total here could cover, with the likeliest first. Only a label that leaves the
// question open has more than one, so that arithmetic can't explain away a wrong total.
fn History.candidates(self, level: Level, name: Str?, selection: Selection) -> List<Scope> {
  lowest = if level == :running { whole_table } else { level.rank }
  var plain = List<Scope>(), named = List<Scope>()
  runs = name.map(each => @names.runs_of(each)) else []
  for rank in lowest..=whole_table {
    // A total that comes straight after another is a total of those above.
    start = @starts[rank]
    if start >= @lines.end or (rank > lowest and start == @starts[rank - 1]) { continue }

    if plain.is_empty() or (level == :plain and name is none) {
      plain.push(Scope { runs: [Run { start, end: @lines.end }], rank: min(rank, 4), selection })
    }

    since = runs[runs.partition_point(run => run.end <= start)..]
    if not since.is_empty() and (named.is_empty() or level == :plain) {
      clipped = since.map(run => Run { start: max(run.start, start), end: run.end })
      named.push(Scope { runs: clipped, rank: max(level.rank, min(rank, 2)), selection })
    }
  }

  // One total that was missed mustn't hide all those after it.
  if level == :plain and @starts[1] < @after_doubt < @lines.end {
    plain.insert(1, Scope {
      runs: [Run { start: @after_doubt, end: @lines.end }],
      rank: 1,
      selection,
    })
  }

  // A total of taxes may end a group, or be only one of the lines that lead up to a group's total.
  if lowest == 1 and @starts[1] < @after_tax_total < @lines.end {
    plain.insert(0, Scope {
      runs: [Run { start: @after_tax_total, end: @lines.end }],
      rank: 1,
      selection,
    })
  }

  named + plain
}

fn History.comparer(self, columns: [Column]) -> Comparer {
  Comparer { columns, sums: @sums, noted: @noted }
}
