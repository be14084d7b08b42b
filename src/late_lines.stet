// Puts a shipment in doubt if it's below a final total, and no total covers it. It may be a late
// shipment, or only a figure to compare with, such as 前年同月.
import ./grid { Line }
import ./tables { Table }
import ./totals

pub fn put_in_doubt(edit found: List<Table>) {
  claim if every table in old found {
    table.is_under_headings() and table.covers_no_total_column()
  } {
    every table in found { table.is_under_headings() and table.covers_no_total_column() }
  }

  parts = covered_parts(found)
  for index, edit table in found {
    if parts.has(index) { continue }
    for late in late_shipments(table.lines) {
      table.lines[late].doubt = table.lines[late].doubt else :below_final_total
    }
  }
}

// Returns the indexes of the tables that a later table's total covers whole.
fn covered_parts(found: [Table]) -> Set<Int> {
  var parts = Set<Int>()
  for index, table in found {
    for line in table.lines {
      total = line.total() else continue
      if total.continued_columns.is_empty() or total.selection == :only_tax { continue }
      count = totals.earlier_parts(table, found[..index], total.level).size
      for part in index - count..index { parts.add(part) }
    }
  }

  parts
}

fn late_shipments(lines: [Line]) -> List<Int> {
  final = lines.find_where(line => line.total()?.level is some(:total | :grand)) else return []

  // For each line, the furthest end of a covered run that starts there. An average or a total of
  // taxes covers no shipment.
  var ends = List.filled(lines.size + 1, 0)
  for line in lines {
    total = line.total() else continue
    if total.level == :figure or total.selection == :only_tax { continue }
    for run in total.covers { ends[run.start] = max(ends[run.start], run.end) }
  }

  var late = List<Int>(), covered_end = 0
  for index, line in lines {
    covered_end = max(covered_end, ends[index])
    if index > final and index >= covered_end and line.kind is :shipment { late.push(index) }
  }

  late
}
