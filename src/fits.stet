// Compares the figures on a total's lines with the sums of what it might cover.
import ./amount { Amount }
import ./earlier_lines { EarlierLines }
import ./grid { Column, Entry, Line }
import ./running_sums { PartialSum, RunningSums }
import ./scopes { Scope }
import ./total_units { NotedUnits }

pub data Comparer { columns: [Column], sums: read RunningSums, noted: read NotedUnits }

// A figure that a total's `line` has in a column of amounts.
data Stated { line: read Line, entry: read Entry, amount: Amount }

fn Comparer.stated(self, line: Line, entry: Entry) -> Stated? {
  if @columns[entry.column].role != :amount { return none }
  Stated { line, entry, amount: (try entry.source.figure()).amount }
}

// How far a stated amount is from a scope's `sum`, in either direction.
data Gap { units: i128, sum: PartialSum }

fn Comparer.gap(self, stated: Stated, scope: Scope) -> Gap {
  total = @noted.covering(scope.runs, stated.entry, stated.line, @columns)
  sum = @sums.sum_for(total, stated.line.share_in(total.column), scope)
  Gap { units: (stated.amount.units - sum.units).abs(), sum }
}

// How a total's amounts compare with a scope's sums. A sum of fewer than two nonzero figures may
// agree, but it isn't `convincing`.
pub data Fit { stated: Int = 0, agreeing: Int = 0, convincing: Int = 0 }

pub fn Comparer.fit(self, line: Line, scope: Scope) -> Fit {
  var fit = Fit {}
  for entry in line.entries {
    gap = @gap(@stated(line, entry) else continue, scope)
    fit.stated += 1
    if gap.units == 0 and gap.sum.figures > 0 {
      fit.agreeing += 1
      if gap.sum.nonzero >= 2 { fit.convincing += 1 }
    }
  }

  fit
}

// Returns the first of the scopes, unless another fits better and agrees in most of the columns.
pub fn Comparer.best(self, lines: [Line], scopes: [Scope]) -> Scope? {
  scopes.min_by(scope => {
    fits = lines.map(line => @fit(line, scope))
    agreeing = fits.sum(fit => fit.agreeing)
    if 2 * agreeing > fits.sum(fit => fit.stated) { -agreeing } else { 0 }
  })
}

// Around adjustments, a total goes by its money alone. With no 金額, it goes by its columns such as
// 4月, or else by its quantities.
fn Comparer.deciding_amounts(self, lines: [Line]) -> List<Stated> {
  var money = List<Stated>(), unknown = List<Stated>(), quantities = List<Stated>()
  for line in lines {
    for entry in line.entries {
      stated = @stated(line, entry) else continue
      match @columns[entry.column].meaning() {
        some(:money) => money.push(stated)
        none => unknown.push(stated)
        else => quantities.push(stated)
      }
    }
  }

  if not money.is_empty() { money } else if not unknown.is_empty() { unknown } else { quantities }
}

// Unlike in a `Fit`, a 0 agrees with a scope that has no figures.
pub fn Comparer.money_agrees(self, lines: [Line], scope: Scope) -> Bool {
  amounts = @deciding_amounts(lines)
  not amounts.is_empty() and amounts.all(stated => @gap(stated, scope).units == 0)
}

// Returns the scope that's closest to a total's last amount of money, or on a tie the one with the
// fewest of the `earlier` lines. It's none if the total has no money, or if that agrees with one of
// the scopes.
pub fn Comparer.closest(self, lines: [Line], scopes: [Scope], earlier: EarlierLines) -> Scope? {
  money = @deciding_amounts(lines).filter(stated => @may_be_money(stated.entry))
  last = try money.last()
  if scopes.any(scope => money.all(stated => @gap(stated, scope).units == 0)) { return none }

  scopes.min_by(scope => {
    gap = @gap(last, scope)
    (gap.sum.figures <= 0, gap.units, scope.runs.sum(run => earlier.count_in(run)))
  })
}

fn Comparer.may_be_money(self, entry: Entry) -> Bool {
  meaning = @columns[entry.column].meaning() else return entry.may_be_in_money()
  meaning == :money
}
