import server/scenarios
import ./command { run }
import ./summary { report_of, totals }

fn two_parts(last_on_left: Str, total: Int) -> List<Text> {
  totals(report_of("""
    品名           | 数量 | | 品名 | 数量
    鋼材           | 10   | | 鉄板 | 7
    {last_on_left} | 10   | | 合計 | {total}
    """))
}

test "one total may close a table that's printed in two parts" {
  expect two_parts("銅線", 27) == ["E3 agrees B2:B3 E2"]
  expect two_parts("銅線", 7) == ["E3 agrees E2"]
  expect two_parts("銅線", 28) == ["E3 mismatch E2"]
}

test "a table with a total of its own isn't part of the next" {
  expect two_parts("合計", 17) == ["B3 agrees B2", "E3 mismatch E2"]
}

test "an amount that's carried to the next page isn't a shipment" {
  report = report_of(
    "品名 | 数量\n鋼材 | 10\n次頁へ繰越 | 10\n\n品名 | 数量\n前頁繰越 | 10\n銅線 | 5\n合計 | 15"
  )
  expect totals(report) == ["B3 not_a_sum", "B6 not_a_sum", "B8 agrees B2 B7"]
}

fn two_parts_in_units(tons: Int, kilograms: Int) -> List<Text> {
  report = report_of("""
    品名 | 数量  | | 品名 | 数量
    鋼材 | 10t   | | 鉄板 | 7t
    銅線 | 500kg | | 銅管 | 60kg
         |       | | 合計 | {tons}t
         |       | | 合計 | {kilograms}kg
    """)
  report.totals.map(total => "{total.status} {total.added}, not {total.left_out}")
}

test "a total's lines for each unit all cover the earlier parts of a table, or none does" {
  expect two_parts_in_units(17, 560) == ["agrees B2 E2, not B3 E3", "agrees B3 E3, not B2 E2"]
  expect two_parts_in_units(7, 60) == ["agrees E2, not E3", "agrees E3, not E2"]
  expect two_parts_in_units(17, 60) == ["mismatch E2, not E3", "agrees E3, not E2"]
  expect two_parts_in_units(17, 561) == ["agrees B2 E2, not B3 E3", "mismatch B3 E3, not B2 E2"]
}

test "each part of a table has its own units, in a note or in its headings" {
  body = "鋼材 | 10 | | 鉄板 | 7\n銅線 | 2t | | 合計"
  for (unit, total, expected) in [("トン", 19, "B3:B4 E3"), ("kg", 9, "B4 E3")] {
    noted = report_of("単位:{unit} | | | 単位:t\n品名 | 重量 | | 品名 | 重量\n{body} | {total}")
    headed = report_of("\n品名 | 重量({unit}) | | 品名 | 重量(t)\n{body} | {total}")
    expect totals(noted) == ["E4 agrees {expected}"]
    expect totals(headed) == ["E4 agrees {expected}"]
  }
}

test "a merged figure is added once, even from an earlier part where it's among words" {
  (heading, word) = each(wordy_columns)
  for (total, expected) in [(17, "E3 agrees B2:B3 E2"), (27, "E3 mismatch E2")] {
    expect totals(report_of("""
      品名 | {heading} | | 品名 | {heading}
      鋼材 | 10   | | 鉄板 | 7
      銅線 | ^    | | 合計 | {total}
      亜鉛 | {word}
      綿布 | {word}
      時計 | {word}
      """))
      == [expected]
  }
}

test "a cell that's merged across headings is left out of each total that it reaches, once" {
  report = report_of("""
    品名 | 4月 | 5月 | 計
    鋼材 | 1   | 5   | 6
    銅線 | 7   | <   | 0
    鉄板 | <   | 9   | 9
    合計 | 1   | 14  | 15
    """)
  expect report.totals.map(total => "{total.cell} {total.added}, not {total.left_out}") == [
    "D2 B2:C2, not ",
    "D3 , not B3:C3",
    "D4 C4, not A4:B4",
    "B5 B2, not B3:C3 A4:B4",
    "C5 C2 C4, not B3:C3",
    "D5 D2:D4, not ",
  ]
}

// The first pair makes a column of amounts, and the second a column of labels.
const wordy_columns: [(Str, Str)] = [("4月", "欠航"), ("東京", "直送")]

test "a total is checked even if its column is mostly words" {
  (heading, word) = each(wordy_columns)
  mostly_words = "品名 | {heading}\n鋼材 | 10\n銅線 | 5\n亜鉛 | {word}\n綿布 | {word}\n時計 | {word}\n鉄板 | {word}"
  expect totals(report_of("{mostly_words}\n合計 | 15")) == ["B8 agrees B2:B3"]
  expect report_of("{mostly_words}\n合計 | 99").messages()
    == ["S!B8: the total is 99, but the sum of B2:B3 is 15, a difference of 84 (left out: B4:B7)"]
  expect totals(report_of("品名 | {heading}\n鉛 | 7\n\n{mostly_words}\n合計 | 22"))
    == ["B11 agrees B2 B5:B6"]
}

test "a figure among a total's labels isn't a sum if it names a group, or has nothing to add" {
  top = "材質 | 形 | 数量\n304 | 板 | 1\n304 | 棒 | 5\nSS400 | 板 | 2\nSS400 | 棒 | 20\nS45C | 板 | 7\nS45C | 棒 | 3"
  last = each("304 | 合計 | 6", "合計 | 6件 | 38")
  expect report_of("{top}\n{last}").totals.map(total => (total.heading, total.status))
    == [("数量", :agrees)]

  grades = "品名 | 材質\n板 | 304\n棒 | 304\n板 | SS400\n棒 | SS400\n板 | S45C\n棒 | S45C"
  expect report_of("{grades}\n合計 | 304").totals == []
}

test "a month's total is reported if there are only words to add" {
  expect report_of("品名 | 4月\n鋼材 | 約100\n銅線 | 約200\n合計 | 350").messages()
    == ["S!B4: the total is 350, but there are no figures to add (left out: B2:B3)"]
}

test "a total that agrees names just the text with a digit that it left out, down or across" {
  text = each("20※", "（５）", "1万2千", "約10", "007", "4/1", "GBP 70")
  report = report_of("""
    品名 | 4月    | 5月 | 計
    鋼材 | 10t    | 1   | 11
    銅線 | {text} | 5   | 5
    亜鉛 | "      | 未定
    鉄板 | 7kg    | 欠航
    合計 | 10t    | 6
    """)
  expect report.messages() == [
    "S!D3: the total is 5, but it leaves out text that has a digit: B3",
    "S!B6: the total is 10t, but it leaves out text that has a digit: B3:B4",
  ]
}

test "a total of 0 with nothing to add names just the text with a digit, down or across" {
  text = each("20※", "（５）", "1万2千", "約10", "007", "4/1", "GBP 70")
  zero = each("0", "0.00", "0t")
  report = report_of("""
    品名 | 4月    | 5月  | 計
    銅線 | {text} | 未定 | {zero}
    亜鉛 | 欠航   | -    | {zero}
    合計 | {zero} | {zero}
    """)
  expect report.messages() == [
    "S!D2: the total is {zero}, but it leaves out text that has a digit: B2",
    "S!B4: the total is {zero}, but it leaves out text that has a digit: B2",
  ]
}

test "a total with nothing to add isn't reported for a figure in another unit, or if it's a dash" {
  (figure, total) = each(("7kg", "0t"), ("20※", "-"))
  report = report_of("品名 | 4月\n鋼材 | {figure}\n合計 | {total}")
  expect report.totals.map(each => each.status) == [:nothing_to_add] and report.messages() == []
}

type Grade = words | figure | blank

test "a total in 件 is checked unless its column is mostly words and has no figures in 件" (
  groups: [[Grade; 3]; 2],
  has_subtotals: Bool,
) {
  (heading, unit, is_counted) = each(
    ("材質", "", false),
    ("4月", "", false),
    ("材質", "kg", false),
    ("東京", "件", true),
    ("東京(件)", "", true),
    ("件数", "", true),
  )
  var picture = "品名 | {heading} | 数量", words = 0, figures = 0
  for group in groups {
    for grade in group {
      if grade == :words { words += 1 }
      if grade == :figure { figures += 1 }
      text = match grade {
        :words => "SPCC"
        :figure => "304{unit}"
        :blank => ""
      }

      picture.add("\n鋼材 | {text} | 0")
    }

    if has_subtotals { picture.add("\n小計 | 3件 | 0") }
  }

  report = report_of("{picture}\n合計 | 6件 | 0")
  checked = report.totals.filter(total => total.heading == heading)
  if words > figures and not is_counted {
    expect checked == [] and report.messages() == []
  } else if figures > 0 {
    expect checked.any(total => total.text == "6件") and report.messages() != []
  }
}

test "a total that agrees only without some text that has a digit is reported" with scenarios {
  picture = "品名 | 数量\n鋼材 | 10\n銅線 | 20※\n亜鉛 | 未定\n鉄板 | 25\n合計 | 35"
  result = run("--csv totals", [picture])
  expect result.stdout.lines() == [
    "sheet,table,label,recognized_by,heading,cell,text,number,unit,status,sum,difference,added,left_out",
    "S,A1:B6,合計,label,数量,B6,35,35,,agrees,35,0,B2 B5,B3:B4",
  ]
  expect (result.exit_code, result.stderr)
    == (1, "plainrows: S!B6: the total is 35, but it leaves out text that has a digit: B3\n")
}

test "a total of 0 over nothing but text with digits is reported" with scenarios {
  picture = "品名 | 数量 | 重量\n鋼材 | 3 | 20※\n銅線 | 4 | 35※\n合計 | 7 | 0"
  result = run("--csv totals", [picture])
  expect result.stdout.lines()[1..] == [
    "S,A1:C4,合計,label,数量,B4,7,7,,agrees,7,0,B2:B3,",
    "S,A1:C4,合計,label,重量,C4,0,0,,nothing_to_add,,,,C2:C3",
  ]
  expect (result.exit_code, result.stderr)
    == (1, "plainrows: S!C4: the total is 0, but it leaves out text that has a digit: C2:C3\n")
}

test "a count of lines under a column of grades isn't a sum" with scenarios {
  result = run("--csv shipments", [
    """
      品名 | 材質  | 数量
      鋼材 | SS400 | 10
      銅線 | 304   | 22
      鉄板 | SPCC  | 35
      鋼管 | STK   | 5
      合計 | 4件   | 72
      """,
  ])
  expect result.exit_code == 0
  expect result.stdout.lines() == [
    "sheet,table,title,shipment,row_headings,doubt,品名,材質,数量",
    "S,A1:C6,,A2:C2,,,鋼材,SS400,10",
    "S,A1:C6,,A3:C3,,,銅線,304,22",
    "S,A1:C6,,A4:C4,,,鉄板,SPCC,35",
    "S,A1:C6,,A5:C5,,,鋼管,STK,5",
  ]
}
