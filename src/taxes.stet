// Finds the rate and the base of each tax, and checks its amounts.
import ./adjustment_labels { split_rates }
import ./amount { Amount }
import ./checks { Check, exact_units, is_check_of }
import ./content { places_in, printed_places }
import ./grid { Column, Entry, Line, Run, Total }
import ./tables { Base, Levies, Levy, Table }
import ./tax_checks { Comparison, is_within_last_place }
import ./totals
import ./vocabulary { is_derived_rate }

// `sets` has the lines that each of the table's totals takes.
pub fn find_levies(table: Table, sets: [Run]) -> Levies {
  lines = table.lines
  var levies = Levies(), start: Size = 0, wide_start: Size = 0, above: Total? = none, next_set = 0
  for index, line in lines {
    if sets.get(next_set) is some(set) and set.start == index {
      next_set += 1
      if line.total()?.level == :figure { continue }

      // A line for a unit that had no shipments covers nothing.
      own = lines[set.start..set.end].filter_map(each => each.total())
      above = own.last_where(total => not total.covers.is_empty())
      start = set.end
      if line.total()?.level is some(:total | :grand) { wide_start = start }
    } else if line.is_tax() {
      if only_rate(line, table.columns) is some(rate) and not is_next_to_tax(lines, index) {
        levies[line.row] = Levy {
          rate,
          base: base_of(lines, Run { start, end: index }, above),
          wide: Base { covers: [Run { start: wide_start, end: index }] },
        }
      }

      above = none
      start = index + 1
      wide_start = start
    }
  }

  levies
}

fn only_rate(line: Line, columns: [Column]) -> Amount? {
  rates = line.entries.flat_map(entry => {
    if entry.source.is_words() { return split_rates(entry.source.text).rates }
    is_share = columns[entry.column].headings.any(heading => is_derived_rate(heading.key))
    figure = entry.source.figure() else return []
    if entry.is_percentage() and not is_share { [figure.amount] } else { [] }
  })

  first = try rates.first()
  if rates.all(rate => rate == first) { first } else { none }
}

fn is_next_to_tax(lines: [Line], index: Size) -> Bool {
  lines[..index].last_where(line => line.kind is not :note)?.is_tax() == true
    or lines[index + 1..].first_where(line => line.kind is not :note)?.is_tax() == true
}

// `own` has the lines back to the last total or tax. `above` is that total, if it's one.
fn base_of(lines: [Line], own: Run, above: Total?) -> Base {
  total = above else return Base { covers: [own] }
  if total.selection == :only_tax or lines[own.start..own.end].any(line => line.kind is :shipment) {
    return Base { covers: [own] }
  }

  // A total that stands above its lines already covers those between it and the tax.
  is_leading = total.covers.any(run => run.end > own.start)
  Base {
    covers: if is_leading { total.covers } else { total.covers + [own] },
    level: total.level,
    continued_columns: total.continued_columns,
  }
}

// `terms` says which cells of the `base` were added up to its `sum`.
pub data TaxCheck { rate: Amount, base: Base, terms: Check, sum: Amount, comparison: Comparison }

// Returns none if the entry isn't an amount of a tax that's checked. `earlier` has the sheet's
// tables before this one.
pub fn check_entry(table: Table, earlier: [Table], line: Line, entry: Entry) -> TaxCheck? {
  claim if result is some(check) { is_tax_check_of(check, table, earlier, line, entry) }

  // A tax's money is checked whenever it has a rate, and its base has a figure to add.
  claim if line.is_tax()
      and table.levies.get(line.row) is some(levy)
      and table.columns.get(entry.column) is some(column)
      and column.role == :amount
      and column.meaning() == :money
      and entry.source.content is :figure(_)
      and not line.is_label_or_rate(entry) {
    (result is none) == totals.add_up_base(table, earlier, levy.base, entry).added.is_empty()
  }

  if not line.is_tax() { return none }
  levy = try table.levies.get(line.row)
  if not is_tax_amount(line, table.columns[entry.column], entry) { return none }

  // A tax that agrees keeps its base, since the groups before that may be tax-free.
  usual = try check_on(table, earlier, levy.base, levy.rate, entry)
  if usual.comparison.agrees { return usual }

  wide = check_on(table, earlier, levy.wide, levy.rate, entry) else return usual
  is_better =
    wide.comparison.is_closer_than(usual.comparison) and adds_all_of(wide.terms, usual.terms)
  if is_better { wide } else { usual }
}

fn check_on(table: Table, earlier: [Table], base: Base, rate: Amount, entry: Entry) -> TaxCheck? {
  figure = try entry.source.figure()
  terms = totals.add_up_base(table, earlier, base, entry)
  sum = try terms.sum()
  comparison = tax_checks.compare(figure.amount, places_in(entry.source.text), sum, rate)
  TaxCheck { rate, base, terms, sum, comparison }
}

fn adds_all_of(check: Check, other: Check) -> Bool {
  cells = Set.of(check.added.map(term => term.at))
  other.added.all(term => cells.has(term.at))
}

// The base is the exact sum that a total of its cells would have, and the tax agrees just when it's
// less than 1 in its last printed place from the rate times that.
pub spec fn is_tax_check_of(
  check: TaxCheck,
  table: Table,
  earlier: [Table],
  line: Line,
  entry: Entry,
) -> Bool {
  levy = table.levies.get(line.row) else return false
  :figure(tax) = entry.source.content else return false
  cells = totals.base_cells(table, earlier, check.base, entry.column)
  check.rate == levy.rate
    and (check.base == levy.base or check.base == levy.wide)
    and is_check_of(check.terms, entry.term(), totals.terms_of(cells))
    and check.sum.units == check.terms.added.sum(term => exact_units(term.content))
    and check.comparison.agrees
      == is_within_last_place(tax.amount, printed_places(entry.source.text), check.sum, levy.rate)
}

// A heading such as 4月 doesn't say what it's over. On the left, that may be a serial number.
fn is_tax_amount(line: Line, column: Column, entry: Entry) -> Bool {
  if column.role != :amount or line.is_label_or_rate(entry) { return false }
  if column.meaning() is some(meaning) { return meaning == :money }
  (line.adjustment()?.column else 0) < entry.column and entry.may_be_in_money()
}
