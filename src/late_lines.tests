import server/scenarios
import ./command { run }
import ./drawing
import ./summary { report_of }

test "a shipment below the final total is in doubt" with scenarios {
  picture = "品名 | 数量\n鋼材 | 100\n銅線 | 50\n合計 | 150\n前年同月 | 120\n鉄板 | 40"
  result = run("--csv shipments", [picture])
  expect result.exit_code == 1
  expect result.stdout.lines() == [
    "sheet,table,title,shipment,row_headings,doubt,品名,数量",
    "S,A1:B6,,A2:B2,,,鋼材,100",
    "S,A1:B6,,A3:B3,,,銅線,50",
    "S,A1:B6,,A5:B5,,it's below the final total,前年同月,120",
    "S,A1:B6,,A6:B6,,it's below the final total,鉄板,40",
  ]
  expect run("", [picture]).stderr.count("the final total\n") == 2
}

table Step | label: Str {
  shipment | "鋼材"
  another  | "銅線"
  gauge    | "照度計"
  subtotal | "小計"
  plain    | "計"
  of_steel | "鋼材計"
  total    | "合計"
  grand    | "総計"
  running  | "累計"
  average  | "平均"
}

// Every total has a figure, so its record lists each shipment that it covers.
test "a shipment is below the final total just when it follows a 合計 and no total lists it" (
  steps: List<Step>,
) {
  lines = steps.first_items(12)
  rows = List.filled_by(lines.size, at => "{lines[at].label} | {Int(3).pow(at)}")
  report = report_of("品名 | 数量\n{rows.join("\n")}")
  listed = report.totals.flat_map(total => total.added.words().map(range => drawing.area(range)))
  for row in report.rows {
    at = row.cell.top - 2
    is_late = lines[..at].any(step => step is :total | :grand)
      and not listed.any(range => range.top <= row.cell.top <= range.bottom)
    expect row.doubt
      == if lines[at].label.ends_with("計") {
        some("its label ends in 計")
      } else if is_late {
        some("it's below the final total")
      } else {
        none
      }
  }
}

test "a late shipment isn't in doubt if a 総計 in a later part of its table covers it" {
  (grand, doubts) = each((22, 0), (7, 2))
  report = report_of(
    "品名 | 数量\n鋼材 | 10\n合計 | 10\n銅線 | 5\n\n品名 | 数量\n鉄板 | 7\n総計 | {grand}"
  )
  expect report.rows.count(row => row.doubt is not none) == doubts
}
