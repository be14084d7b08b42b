import ./summary { report_of, totals }

// Takes lines of a label and its money, with ; between them. The first is on row 2.
fn totals_of(lines: Str) -> List<Text> {
  totals(report_of("品名 | 金額\n{lines.replace(";", "\n")}"))
}

test "a total with 税抜 in its label covers no tax, however it's recognized" {
  label = each("合計（税抜）", "税抜合計", "小計(税抜き)", "税 抜 計")
  expect totals_of("鋼材 | 800; 消費税 | 80; 運賃 | 20; {label} | 820") == ["B5 agrees B2 B4"]
  expect totals_of("鋼材 | 800; 消費税 | 80; 運賃 | 20; 税抜合計 | 900") == ["B5 mismatch B2 B4"]
}

test "a 税抜 total covers no tax below it, or in an earlier part of its table" {
  lines = "鋼材 | 800; 消費税 | 80"
  expect totals_of("合計(税抜) | 800; {lines}") == ["B2 agrees B3"]
  expect totals_of("{lines};; 品名 | 金額; 銅線 | 5; 合計(税抜) | 805") == ["B7 agrees B2 B6"]
}

test "a total of only adjustments also covers what the total above does, unless it agrees without" {
  (first, last) = each(("小計", "小計"), ("合計", "合計"), ("合計", "計"), ("総計", "小計(税抜)"))
  top = "鉄板 | 7; {first} | 7; 鋼材 | 800; {first} | 800; 運賃 | 20; うち輸出 | 5; 値引 | -1"
  expect totals_of("{top}; {last} | 819")[2] == "B9 agrees B4 B6 B8"
  expect totals_of("{top}; {last} | 19")[2] == "B9 agrees B6 B8"
  expect totals_of("{top}; {last} | 20")[2] == "B9 mismatch B4 B6 B8"
}

test "totals of adjustments follow one another, past an average" {
  expect totals_of(
    "鋼材 | 800; 小計 | 800; 値引 | -50; 小計 | 750; 平均 | 9; 消費税 | 75; 小計 | 825"
  ) == ["B3 agrees B2", "B5 agrees B2 B4", "B6 not_a_sum", "B8 agrees B2 B4 B7"]
}

test "a tax that the total above left out stays out" {
  expect totals_of("鋼材 | 800; 消費税 | 80; 銅線 | 5; 合計(税抜) | 805; 運賃 | 20; 合計 | 825")[1]
    == "B7 agrees B2 B4 B6"
}

test "only the money decides whether a total of adjustments stands alone" {
  top = "品名 | 数量 | 金額\n鋼材 | 10 | 800\n小計 | 10 | 800\n運賃 | 1 | 20"
  expect totals(report_of("{top}\n小計 | 11 | 20"))[2..] == ["B5 mismatch B4", "C5 agrees C4"]
  expect totals(report_of("{top}\n小計 | 1 | 820"))[2..] == ["B5 mismatch B2 B4", "C5 agrees C2 C4"]
  expect totals(report_of("{top}\n小計 | 1"))[2..] == ["B5 agrees B4"]
}

test "a 税込合計 ends its slip, as the 合計 above it would" {
  slip = "鋼材 | 800; 合計 | 800; 消費税 | 80; 税込合計 | 880"
  expect totals_of("{slip}; {slip}")[2..] == ["B7 agrees B6", "B9 agrees B6 B8"]
}

test "a total with a line for each currency covers the taxes and the total above" {
  goods = "鋼材 | 800円; 銅線 | $50; 合計(税抜) | 800円; | $50"
  expect totals_of("{goods}; 消費税 | 80円; VAT | $5; 合計(税込) | 880円; | $55")[2..]
    == ["B8 agrees B2 B6", "B9 agrees B3 B7"]
}

test "a total of only adjustments goes back to the earlier parts that the total above does" {
  expect totals_of("鋼材 | 800;; 品名 | 金額; 銅線 | 5; 合計 | 805; 消費税 | 80; 合計 | 885")
    == ["B6 agrees B2 B5", "B8 agrees B2 B5 B7"]
}
