// Checks each figure of each total against the cells that it covers.
import ./cell { Cell }
import ./checks { Check, Term, is_check_of }
import ./classes
import ./grid { Column, Entry, Evidence, Line, Run, Runs, Selection, Total, headed_columns }
import ./shares { Share }
import ./tables { Base, Table }
import ./total_labels { Level }
import ./total_units
import ./value_units

// `check` is none for a figure that isn't a sum, such as an average or a unit price.
pub data CheckedTotal { label: Cell?, evidence: Evidence, check: Check? = none }

// Returns none if the entry isn't one of a total's figures. Where a line of totals crosses a column
// of them, the figure is checked down its column. `earlier` has the sheet's tables before this one.
pub fn check_entry(table: Table, earlier: [Table], line: Line, entry: Entry) -> CheckedTotal? {
  // Each of a total's amounts is checked, and against just the cells that it covers.
  claim if is_stated_sum(table, line, entry) { result?.check is not none }
  claim if result?.check is some(check) {
    is_check_of(check, entry.term(), terms_of(covered_cells(table, earlier, line, entry)))
  }

  // A total never adds a line of totals or an included line, and one across a line never adds a
  // column of totals.
  claim if result?.check is some(check) and line.kind is :total(total) {
    every term in check.added {
      is_shipped(term, table, total.selection)
        or earlier.any(part => is_shipped(term, part, total.selection))
    }
  }

  claim if result?.check is some(check) and line.has_values() and table.covers_no_total_column() {
    every term in check.added {
      line.entries.any(
        cell => cell.term() == term and table.columns.get(cell.column)?.total is none
      )
    }
  }

  column = table.columns[entry.column]
  if entry.straddles() or classes.class_of(line.kind, column, entry) != :total { return none }

  // A unit price that's merged over several lines belongs to the shipments among them.
  if column.role == :rate and entry.cell.at.is_tall() { return none }

  match line.kind {
    :total(total) => {
      if column.role == :unheaded or entry.source.at == total.label?.at { return none }
      if column.is_tally(entry) { return none }
      if column.holds_labels() and not may_be_sum(column, total, entry) { return none }

      var checked = CheckedTotal { label: total.label, evidence: total.evidence }
      if column.role != :rate and total.level != :figure {
        goes_back = total.continued_columns.has(entry.column)
        checked.check = check_down(table, if goes_back { earlier } else { [] }, line, entry)
      }

      if column.holds_labels() and not is_sum_of_labels(entry, try checked.check) { return none }
      checked
    }
    :shipment | :adjustment(_) => {
      total = try column.total
      var checked = CheckedTotal { label: total.label, evidence: total.evidence }
      if column.role == :amount {
        // Each term is of a cell in a covered column, or else it straddles and isn't added.
        terms = line.terms_in(total.covers)
        prove every term in terms {
          term.content is not :figure(_)
            or line.entries.any(cell => cell.term() == term and total.covers.has(cell.column))
        }

        checked.check = checks.check(entry.term(), terms)
      }

      checked
    }
    :section(_, _) | :note => none
  }
}

// Whether it's a figure in a column of amounts, and is on a line of sums or in a column of totals.
pub spec fn is_stated_sum(table: Table, line: Line, entry: Entry) -> Bool {
  column = table.columns.get(entry.column) else return false
  is_amount = column.role == :amount
    and entry.source.content is :figure(_)
    and entry.column == entry.last_column
  is_amount and match line.kind {
    :total(total) => total.level != :figure
      and total.label?.at != entry.source.at
      and not (column.has_tallies and entry.unit?.key == "件")
    :shipment => column.total is not none
    :adjustment(adjustment) => column.total is not none and entry.column != adjustment.column
    :section(_, _) | :note => false
  }
}

// A figure on a line of totals covers its column, and any other covers part of its own line.
pub spec fn covered_cells(table: Table, earlier: [Table], line: Line, entry: Entry) -> [Entry] {
  :total(total) =
    line.kind else return line.cells_in(table.columns.get(entry.column)?.total?.covers else [])

  share = line.share_in(entry.column)
  own = cells_down(table, total.covers, entry.column, share, total.selection, table.lines.size)
  if not total.continued_columns.has(entry.column) { return own }
  cells_of_parts(
    table,
    earlier_parts(table, earlier, total.level),
    entry.column,
    share,
    total.selection,
  ) + own
}

spec fn is_shipped(term: Term, table: Table, selection: Selection) -> Bool {
  table.lines.any(
    line => is_selected(line, selection) and line.entries.any(cell => cell.term() == term)
  )
}

spec fn is_selected(line: Line, selection: Selection) -> Bool {
  match line.kind {
    :shipment => selection != :only_tax
    :adjustment(adjustment) => match adjustment.kind {
      :included => false
      :tax => selection != :no_tax
      :discount | :charge => selection != :only_tax
    }
    :total(_) | :section(_, _) | :note => false
  }
}

// A column such as 東京 is taken for labels if it's mostly words, but its figures may have a total.
fn may_be_sum(column: Column, total: Total, entry: Entry) -> Bool {
  column.may_hold_amounts()
    and entry.source.is_figure()
    and not entry.cell.at.is_tall()
    and (total.label?.at.left else 0) < entry.cell.at.left
}

// A figure that only repeats a shipment's is the name of a group, such as a grade of steel.
fn is_sum_of_labels(entry: Entry, check: Check) -> Bool {
  match check.outcome {
    :agrees(_) => true
    :mismatch(_, _) => not check.added.any(term => term.content == entry.source.content)
    :unreadable(_) | :nothing_to_add => false
  }
}

fn check_down(table: Table, earlier: [Table], line: Line, entry: Entry) -> Check {
  total = line.total() else panic("the line is a total")
  share = line.share_in(entry.column)
  var terms = terms_of_parts(
    table,
    earlier_parts(table, earlier, total.level),
    entry.column,
    share,
    total.selection,
  )
  terms.append(terms_down(table, total.covers, entry.column, share, total.selection))
  checks.check(entry.term(), terms)
}

// Adds up a tax's base in one entry's column, as a total in that entry's unit would.
pub fn add_up_base(table: Table, earlier: [Table], base: Base, entry: Entry) -> Check {
  claim is_check_of(result, entry.term(), terms_of(base_cells(table, earlier, base, entry.column)))

  // A base never adds an included line, a tax or a total.
  claim every term in result.added {
    is_shipped(term, table, :no_tax) or earlier.any(part => is_shipped(term, part, :no_tax))
  }

  goes_back = base.continued_columns.has(entry.column)
  parts = if goes_back { earlier_parts(table, earlier, base.level) } else { [] }
  var terms = terms_of_parts(table, parts, entry.column, none, :no_tax)
  terms.append(terms_down(table, base.covers, entry.column, none, :no_tax))
  checks.check(entry.term(), terms)
}

pub spec fn base_cells(table: Table, earlier: [Table], base: Base, column: Int) -> [Entry] {
  own = cells_down(table, base.covers, column, none, :no_tax, table.lines.size)
  if not base.continued_columns.has(column) { return own }
  cells_of_parts(table, earlier_parts(table, earlier, base.level), column, none, :no_tax) + own
}

// A long table may be printed in parts, side by side or on several pages, with one total at its
// end. Takes that total's lines, which cover the same shipments, and returns the columns in which
// the earlier parts count. They count only if more of the column's figures then agree.
pub fn continued_columns(table: Table, earlier: [Table], lines: [Line]) -> List<Int> {
  total = lines[0].total() else panic("the lines are totals")
  if earlier.is_empty() or not may_go_back(total) { return [] }

  headed_columns(table.columns).filter(column => {
    stated = lines.count(line => line.entry_in(column) is not none)
    if not table.columns[column].may_hold_amounts() { return false }

    agreeing = count_agreeing(table, [], lines, column)
    agreeing < stated and count_agreeing(table, earlier, lines, column) > agreeing
  })
}

fn may_go_back(total: Total) -> Bool {
  total.level is not :subtotal | :intermediate | :figure and total.covers is [Run { start: 0, .. }]
}

fn count_agreeing(table: Table, earlier: [Table], lines: [Line], column: Int) -> Int {
  lines.count(line => {
    entry = line.entry_in(column) else return false
    noted = total_units.settled_unit(table, earlier, line, column)
    unit = value_units.unit_of(entry, line, table.columns[column].units, noted)
    check_down(table, earlier, line, Entry { ..entry, unit }).outcome is :agrees(_)
  })
}

// A total covers every shipment in the earlier parts of its table.
spec fn cells_of_parts(
  table: Table,
  parts: [Table],
  column: Int,
  share: Share?,
  selection: Selection,
) -> [Entry] {
  claim every cell in result { parts.any(part => is_shipped(cell.term(), part, selection)) }

  part = parts.last() else return []
  all = [Run { start: 0, end: part.lines.size }]
  cells_of_parts(table, parts[..parts.size - 1], column, share, selection) + cells_down(
    part,
    all,
    same_column(table, part, column),
    same_share(table, part, share),
    selection,
    part.lines.size,
  )
}

fn terms_of_parts(
  table: Table,
  parts: [Table],
  column: Int,
  share: Share?,
  selection: Selection,
) -> List<Term> {
  claim result == terms_of(cells_of_parts(table, parts, column, share, selection))

  var terms = List<Term>()
  for at, part in parts {
    invariant terms == terms_of(cells_of_parts(table, parts[..at], column, share, selection))

    all: Runs = [Run { start: 0, end: part.lines.size }]
    terms.append(
      terms_down(
        part,
        all,
        same_column(table, part, column),
        same_share(table, part, share),
        selection,
      )
    )
  }

  terms
}

pub fn same_share(table: Table, part: Table, share: Share?) -> Share? {
  own = try share
  Share { ..own, key_columns: own.key_columns.map(key => same_column(table, part, key)) }
}

// Returns the index that one of a table's columns has in another part of it.
pub fn same_column(table: Table, part: Table, column: Int) -> Int {
  position = headed_columns(table.columns).find(column) else panic("the column has a heading")
  headed_columns(part.columns)[position]
}

// Returns the tables just before this one that have its headings, and no such total of their own.
pub fn earlier_parts(table: Table, earlier: [Table], level: Level) -> [Table] {
  claim result.size <= earlier.size and identical(result, earlier[earlier.size - result.size..])

  rank = max(level.rank, Level.total.rank)
  last_other = earlier.find_last_where(part => {
    heading_keys(part) != heading_keys(table)
      or part.lines.any(
        line => line.total()?.level is some(other) and other != :running and other.rank >= rank
      )
  })

  earlier[(last_other else -1) + 1..]
}

fn heading_keys(table: Table) -> List<List<Text>> {
  headed_columns(table.columns).map(index => table.columns[index].keys_without_units())
}

// The cells in a column, on the shipments before line `end` that are in any of the runs and in the
// share. It goes through the lines once, so it has no cell twice.
spec fn cells_down(
  table: Table,
  runs: [Run],
  column: Int,
  share: Share?,
  selection: Selection,
  end: Int,
) -> [Entry] {
  claim every cell in result { is_shipped(cell.term(), table, selection) }

  if end <= 0 or end > table.lines.size { return [] }
  cells_down(table, runs, column, share, selection, end - 1)
    + if is_in_runs(end - 1, runs) {
      shipped_cells(table, table.lines[end - 1], column, share, selection)
    } else {
      []
    }
}

spec fn is_in_runs(index: Int, runs: [Run]) -> Bool {
  runs.any(run => run.start <= index < run.end)
}

spec fn shipped_cells(
  table: Table,
  line: Line,
  column: Int,
  share: Share?,
  selection: Selection,
) -> [Entry] {
  if not is_selected(line, selection) { return [] }
  if share is some(own) and not own.has_line(line, table.columns) { return [] }
  line.cells_in([column])
}

pub spec fn terms_of(cells: [Entry]) -> [Term] { cells.map(entry => entry.term()) }

fn terms_down(
  table: Table,
  runs: Runs,
  column: Int,
  share: Share?,
  selection: Selection,
) -> List<Term> {
  claim result == terms_of(cells_down(table, runs, column, share, selection, table.lines.size))

  prove every j in 0..runs.size {
    every i in 0..j { runs[i].end <= runs[j].start }
  }

  var terms = List<Term>()
  spec var done = 0
  for at, run in runs {
    invariant done == if at == 0 { 0 } else { runs[at - 1].end }
    invariant done <= table.lines.size
      and terms == terms_of(cells_down(table, runs, column, share, selection, done))

    lines = table.lines[run.start..run.end]
    prove every end in done..=run.start {
      terms == terms_of(cells_down(table, runs, column, share, selection, end))
    }

    for offset, line in lines {
      invariant terms
        == terms_of(cells_down(table, runs, column, share, selection, run.start + offset))

      add_terms(edit terms, table, line, column, share, selection)
    }

    spec done = run.end
  }

  prove every end in done..=table.lines.size {
    terms == terms_of(cells_down(table, runs, column, share, selection, end))
  }

  terms
}

fn add_terms(
  edit terms: List<Term>,
  table: Table,
  line: Line,
  column: Int,
  share: Share?,
  selection: Selection,
) {
  claim terms == old terms + terms_of(shipped_cells(table, line, column, share, selection))

  if not line.is_addable(selection) or share?.has_line(line, table.columns) == false { return }
  line.add_terms_in(column, edit terms)
}
