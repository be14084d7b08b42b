// Checks each figure of each total against the cells that it covers.
import ./cell { Cell }
import ./checks { Check, Term }
import ./classes
import ./grid { Column, Entry, Evidence, Line, Run, Total, headed_columns }
import ./shares { Share }
import ./tables { Table }
import ./total_labels { Level }

// `check` is none for a figure that isn't a sum, such as an average or a unit price.
pub data CheckedTotal { label: Cell?, evidence: Evidence, check: Check? = none }

// Returns none if the entry isn't one of a total's figures. Where a line of totals crosses a column
// of them, the figure is checked down its column. `earlier` has the sheet's tables before this one.
pub fn check_entry(table: Table, earlier: [Table], line: Line, entry: Entry) -> CheckedTotal? {
  column = table.columns[entry.column]
  if entry.straddles() or classes.class_of(line.kind, column, entry) != :total { return none }

  // A unit price that's merged over several lines belongs to the shipments among them.
  if column.role == :rate and entry.cell.at.is_tall() { return none }

  match line.kind {
    :total(total) => {
      if column.role == :unheaded or entry.source.at == total.label?.at { return none }
      if column.holds_labels() and not may_be_sum(column, total, entry) { return none }

      var checked = CheckedTotal { label: total.label, evidence: total.evidence }
      if column.role != :rate and total.level != :figure {
        goes_back = total.continued_columns.has(entry.column)
        checked.check = check_down(table, if goes_back { earlier } else { [] }, line, entry)
      }

      if column.holds_labels() and not is_sum_of_labels(entry, try checked.check) { return none }
      checked
    }
    :shipment => {
      total = try column.total
      var checked = CheckedTotal { label: total.label, evidence: total.evidence }
      if column.role == :amount {
        checked.check = checks.check(entry.term(), line.terms_in(total.covers))
      }

      checked
    }
    :section | :note => none
  }
}

// A column such as 4月 is taken for labels if it's mostly words, but its figures may have a total.
fn may_be_sum(column: Column, total: Total, entry: Entry) -> Bool {
  column.may_hold_amounts()
    and entry.source.is_figure()
    and not entry.cell.at.is_tall()
    and (total.label?.at.left else 0) < entry.cell.at.left
}

// A figure that only repeats a shipment's is the name of a group, such as a grade of steel.
fn is_sum_of_labels(entry: Entry, check: Check) -> Bool {
  match check.outcome {
    :agrees(_) => true
    :mismatch(_, _) => not check.added.any(term => term.content == entry.source.content)
    :unreadable(_) | :nothing_to_add => false
  }
}

fn check_down(table: Table, earlier: [Table], line: Line, entry: Entry) -> Check {
  total = line.total() else panic("the line is a total")
  share = line.share_in(entry.column)
  var terms = earlier_terms(table, earlier, total.level, entry.column, share)
  terms.append(terms_down(table, total.covers, entry.column, share))
  checks.check(entry.term(), terms)
}

// A long table may be printed in parts, side by side or on several pages, with one total at its
// end. Takes that total's lines, which cover the same shipments, and returns the columns in which
// the earlier parts count. They count only if more of the column's figures then agree.
pub fn continued_columns(table: Table, earlier: [Table], lines: [Line]) -> List<Int> {
  total = lines[0].total() else panic("the lines are totals")
  if earlier.is_empty() or not may_go_back(total) { return [] }

  headed_columns(table.columns).filter(column => {
    stated = lines.count(line => line.entry_in(column) is not none)
    if not table.columns[column].may_hold_amounts() { return false }

    agreeing = count_agreeing(table, [], lines, column)
    agreeing < stated and count_agreeing(table, earlier, lines, column) > agreeing
  })
}

fn may_go_back(total: Total) -> Bool {
  total.level is not :subtotal | :intermediate | :figure and total.covers is [Run { start: 0, .. }]
}

fn count_agreeing(table: Table, earlier: [Table], lines: [Line], column: Int) -> Int {
  lines.count(line => {
    entry = line.entry_in(column) else return false
    check_down(table, earlier, line, entry).outcome is :agrees(_)
  })
}

fn earlier_terms(
  table: Table,
  earlier: [Table],
  level: Level,
  column: Int,
  share: Share?,
) -> List<Term> {
  earlier_parts(table, earlier, level).flat_map(part => {
    in_part = share.map(own => Share {
      ..own,
      key_columns: own.key_columns.map(key => same_column(table, part, key)),
    })

    terms_down(
      part,
      [Run { start: 0, end: part.lines.size }],
      same_column(table, part, column),
      in_part,
    )
  })
}

// Returns the index that one of a table's columns has in another part of it.
fn same_column(table: Table, part: Table, column: Int) -> Int {
  position = headed_columns(table.columns).find(column) else panic("the column has a heading")
  headed_columns(part.columns)[position]
}

// Returns the tables just before this one that have its headings, and no such total of their own.
fn earlier_parts(table: Table, earlier: [Table], level: Level) -> [Table] {
  rank = max(level.rank, Level.total.rank)
  last_other = earlier.find_last_where(part => {
    heading_keys(part) != heading_keys(table)
      or part.lines.any(
        line => line.total()?.level is some(other) and other != :running and other.rank >= rank
      )
  })

  earlier[(last_other else -1) + 1..]
}

fn heading_keys(table: Table) -> List<List<Text>> {
  headed_columns(table.columns).map(index => table.columns[index].keys_without_units())
}

fn terms_down(table: Table, runs: [Run], column: Int, share: Share?) -> List<Term> {
  var terms = List<Term>()
  for run in runs {
    for line in table.lines[run.start..run.end] {
      if line.kind is not :shipment or share?.has_line(line, table.columns) == false { continue }
      for entry in line.entries_in(column, column) {
        if line.counts(entry) { terms.push(entry.term()) }
      }
    }
  }

  terms
}
