// Checks each figure of each total against the cells that it covers.
import ./cell { Cell }
import ./checks { Check, Term }
import ./classes
import ./grid { Entry, Evidence, Line, Run }
import ./tables { Table }

// `check` is none for a figure that isn't a sum, such as an average or a unit price.
pub data CheckedTotal { label: Cell?, evidence: Evidence, check: Check? = none }

// Returns none if the entry isn't one of a total's figures. Where a line of totals crosses a column
// of them, the figure is checked down its column.
pub fn check_entry(table: Table, line: Line, entry: Entry) -> CheckedTotal? {
  column = table.columns[entry.column]
  if entry.straddles or classes.class_of(line.kind, column, entry) != :total { return none }

  // A unit price that's merged over several lines belongs to the shipments among them.
  if column.role == :rate and entry.cell.at.is_tall() { return none }

  stated = entry.source.content
  match line.kind {
    :total(total) => {
      if column.holds_labels() or column.role == :unheaded or entry.source.at == total.label?.at {
        return none
      }

      var checked = CheckedTotal { label: total.label, evidence: total.evidence }
      if column.role == :amount and total.level != :figure {
        checked.check = checks.check(stated, terms_down(table, total.covers, entry.column))
      }

      checked
    }
    :shipment => {
      total = try column.total
      var checked = CheckedTotal { label: total.label, evidence: total.evidence }
      if column.role == :amount {
        checked.check = checks.check(stated, line.terms_in(total.covers))
      }

      checked
    }
    :section | :note => none
  }
}

fn terms_down(table: Table, runs: [Run], column: Int) -> List<Term> {
  var terms = List<Term>()
  for run in runs {
    for line in table.lines[run.start..run.end] {
      if line.kind is :shipment and line.entry_in(column) is some(entry) {
        terms.push(entry.term())
      }
    }
  }

  terms
}
