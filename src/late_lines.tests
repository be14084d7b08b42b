import server/scenarios
import ./command { run }

test "a shipment below the final total is in doubt" with scenarios {
  picture = "品名 | 数量\n鋼材 | 100\n銅線 | 50\n合計 | 150\n前年同月 | 120\n鉄板 | 40"
  result = run("--csv shipments", [picture])
  expect result.exit_code == 1
  expect result.stdout.lines() == [
    "sheet,table,title,shipment,row_headings,doubt,品名,数量",
    "S,A1:B6,,A2:B2,,,鋼材,100",
    "S,A1:B6,,A3:B3,,,銅線,50",
    "S,A1:B6,,A5:B5,,it's below the final total,前年同月,120",
    "S,A1:B6,,A6:B6,,it's below the final total,鉄板,40",
  ]
  expect run("", [picture]).stderr.count("the final total\n") == 2
}
