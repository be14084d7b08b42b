// A tax that follows a total belongs to that total's group, and not to the lines below it. So a
// later total only covers it along with some of that group.
import ./earlier_lines { EarlierLines, among }
import ./grid { Run }
import ./scopes { EarlierTotal, Scope }
import ./total_labels { Level }

// The `lines` from some totals down to a tax, with no goods among them. They belong to the groups
// of those totals, which are given by their indexes in the history.
data Tail { lines: Run, first_total: Size, last_total: Size }

pub type Tails {
  all: List<Tail> = [],
  // The indexes of the tails whose totals don't cover the goods just above them.
  strays: List<Size> = [],
}

pub fn Tails.new() -> Tails { Tails {} }

// A tax belongs with the totals since the last goods or tax. If there are none, it belongs where
// that tax does. The `lines` and `totals` are those above it.
pub fn Tails.add_tax(
  edit self,
  tax: Size,
  lines: EarlierLines,
  totals: [EarlierTotal],
  leading_levels: Set<Level>,
) {
  last_goods = lines.goods.last() else -1
  tail_above = @all.last_items(1).first_where(tail => last_goods < tail.lines.end)
  since = max(last_goods, lines.taxes.last() else -1)
  first_total = totals.partition_point(total => total.end <= since)
  if first_total == totals.size {
    if tail_above is not none { @all[@all.size - 1].lines.end = tax + 1 }
    return
  }

  last_total = totals.size - 1
  if leading_levels.has(totals[last_total].level) { return }
  covered = totals[first_total..].flat_map(total => total.scope.runs)
  if not covered.any(run => run.start <= last_goods < run.end) { @strays.push(@all.size) }

  start = tail_above?.lines.end else totals[first_total].start
  @all.push(Tail { lines: Run { start, end: tax + 1 }, first_total, last_total })
}

// Cuts out the tails of the groups that a scope has no part of.
pub fn Tails.cut_from(
  self,
  take scope: Scope,
  names_group: Bool,
  lines: EarlierLines,
  totals: [EarlierTotal],
) -> Scope {
  if @all.is_empty() { return scope }

  var parts = List<Run>()
  for run in scope.runs {
    // Below its first goods, a run has the goods just above each tail, and so has part of its
    // group. That's only in doubt for a stray, in a scope that picks its goods by name.
    first_goods = among(lines.goods, run).first() else run.end
    var tails = copy overlapping(@all, Run { ..run, end: first_goods }, tail => tail.lines)
    if names_group {
      strays = overlapping(@strays, Run { ..run, start: first_goods }, index => @all[index].lines)
      tails.extend(strays.map(index => @all[index]))
    }

    var start = run.start
    for tail in tails {
      if totals[tail.first_total..=tail.last_total].any(total => has_part_of(scope, total, lines)) {
        continue
      }

      if start < tail.lines.start { parts.push(Run { start, end: tail.lines.start }) }
      start = tail.lines.end
    }

    if start < run.end { parts.push(Run { start, end: run.end }) }
  }

  Scope { ..scope, runs: parts }
}

// Whether a scope has any of the goods in a total's group. If the group has none, it only has to go
// back past the total.
fn has_part_of(scope: Scope, total: EarlierTotal, lines: EarlierLines) -> Bool {
  if lines.are_only_adjustments(total.scope.runs) { return scope.runs[0].start < total.end }

  group = total.scope.runs
  overlapping(scope.runs, Run { start: group[0].start, end: total.end }, run => run).any(own => {
    overlapping(group, own, run => run)
      .any(run => not among(among(lines.goods, own), run).is_empty())
  })
}

// Returns the items that have a line in a run. Their lines are in order, and don't overlap.
fn overlapping<T>(items: [T], run: Run, lines_of: fn(T) -> Run) -> [T] {
  rest = items[items.partition_point(item => lines_of(item).end <= run.start)..]
  rest[..rest.partition_point(item => lines_of(item).start < run.end)]
}
