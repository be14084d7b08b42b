// Checks each figure of each total against the cells that it covers.
import ./cell { Cell }
import ./checks { Check, Term }
import ./grid { Entry, Evidence, Run }
import ./tables { Table }

// `check` is none for a figure that isn't a sum, such as an average or a unit price.
pub data CheckedTotal { entry: Entry, label: Cell?, evidence: Evidence, check: Check? }

pub fn check_totals(table: Table) -> List<CheckedTotal> {
  var checked = List<CheckedTotal>()
  for line in table.lines {
    total = line.total() else continue
    for entry in line.entries {
      role = table.columns[entry.column].role
      is_label = entry.source.at == total.label?.at
      if role is not :amount | :rate or entry.straddles or is_label { continue }

      check = if role == :amount and total.level != :figure {
        some(checks.check(entry.source.content, terms_down(table, total.covers, entry.column)))
      } else {
        none
      }

      checked.push(CheckedTotal { entry, label: total.label, evidence: total.evidence, check })
    }
  }

  checked
}

fn terms_down(table: Table, runs: [Run], column: Int) -> List<Term> {
  var terms = List<Term>()
  for run in runs {
    for line in table.lines[run.start..run.end] {
      if line.kind is :shipment and line.entry_in(column) is some(entry) {
        terms.push(term_of(entry))
      }
    }
  }

  terms
}

// A figure that's merged across columns can't be added to any one of them.
fn term_of(entry: Entry) -> Term {
  Term { at: entry.cell.at, content: if entry.straddles { :words } else { entry.source.content } }
}
