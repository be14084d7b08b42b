import ./summary { report_of, totals }

fn two_parts(last_on_left: Str, total: Int) -> List<Text> {
  totals(report_of("""
    品名           | 数量 | | 品名 | 数量
    鋼材           | 10   | | 鉄板 | 7
    {last_on_left} | 10   | | 合計 | {total}
    """))
}

test "one total may close a table that's printed in two parts" {
  expect two_parts("銅線", 27) == ["E3 agrees B2:B3 E2"]
  expect two_parts("銅線", 7) == ["E3 agrees E2"]
  expect two_parts("銅線", 28) == ["E3 mismatch E2"]
}

test "a table with a total of its own isn't part of the next" {
  expect two_parts("合計", 17) == ["B3 agrees B2", "E3 mismatch E2"]
}

test "an amount that's carried to the next page isn't a shipment" {
  report = report_of(
    "品名 | 数量\n鋼材 | 10\n次頁へ繰越 | 10\n\n品名 | 数量\n前頁繰越 | 10\n銅線 | 5\n合計 | 15"
  )
  expect totals(report) == ["B3 not_a_sum", "B6 not_a_sum", "B8 agrees B2 B7"]
}
