// Currencies before a number, in a note of units and in a 単位 column.
import server/scenarios
import ./command { run }

test "amounts that begin with US$ or USD are added up" with scenarios {
  result = run("--csv totals", [
    """
      品名 | 数量 | 金額
      鋼材 | 10   | US$1,200.50
      銅線 | 5    | USD 300
      合計 | 15   | US$1,600.50
      """,
  ])
  expect result.stdout.lines()[1..] == [
    "S,A1:C4,合計,label,数量,B4,15,15,,agrees,15,0,B2:B3,",
    `S,A1:C4,合計,label,金額,C4,"US$1,600.50",1600.5,US$,mismatch,1500.5,100,C2:C3,`,
  ]
  expect result.exit_code == 1
  expect result.stderr.lines() == [
    "plainrows: S!C4: the total is US$1,600.50, but the sum of C2:C3 is 1500.5, a difference of 100",
  ]
}

test "a currency before a number is its unit, unless it isn't known" with scenarios {
  result = run("--csv shipments", [
    """
      品名 | 金額
      鋼材 | ＵＳ＄１，２００．５０
      銅線 | JPY800,000
      鉄板 | €30
      綿布 | △EUR 5
      亜鉛 | GBP 70
      """,
  ])
  expect result.exit_code == 0
  expect result.stdout.lines() == [
    "sheet,table,title,shipment,row_headings,doubt,品名,金額,金額 unit",
    "S,A1:B6,,A2:B2,,,鋼材,1200.5,US$",
    "S,A1:B6,,A3:B3,,,銅線,800000,JPY",
    "S,A1:B6,,A4:B4,,,鉄板,30,€",
    "S,A1:B6,,A5:B5,,,綿布,-5,EUR",
    "S,A1:B6,,A6:B6,,,亜鉛,GBP 70,",
  ]
}

test "a currency in a 単位 column is the unit of the 金額 beside it" with scenarios {
  top = "品名 | 金額 | 単位\n鋼材 | 800000 | 円\n銅線 | 500 | ドル"
  result = run("--csv totals", ["{top}\n鉄板 | 300000 | 円\n合計 | 1100000 | 円\n合計 | 500 | USD"])
  expect result.stdout.lines()[1..] == [
    "S,A1:C6,合計,label,金額,B5,1100000,1100000,円,agrees,1100000,0,B2 B4,B3",
    "S,A1:C6,合計,label,金額,B6,500,500,USD,agrees,500,0,B3,B2 B4",
  ]
  expect (result.exit_code, result.stderr) == (0, "")
  other = run("--csv totals", ["{top}\n合計 | 800500 | 円"])
  expect other.stdout.lines()[1..]
    == ["S,A1:C4,合計,label,金額,B4,800500,800500,円,mismatch,800000,500,B2,B3"]
  expect other.exit_code == 1
  expect other.stderr.lines() == [
    "plainrows: S!B4: the total is 800500, but the sum of B2 is 800000, a difference of 500 (left out: B3)",
  ]
}

test "a currency reaches a 金額 that its 単位 column isn't next to" with scenarios {
  result = run("--csv totals", [
    """
      品名 | 金額 | 備考 | 単位
      鋼材 | 10   |      | 円
      銅線 | 20   | 至急 | USD
      合計 | 30   |      | 円
      """,
  ])
  expect result.stdout.lines()[1..] == ["S,A1:D4,合計,label,金額,B4,30,30,円,mismatch,10,20,B2,B3"]
  expect result.exit_code == 1
  expect result.stderr.lines() == [
    "plainrows: S!B4: the total is 30, but the sum of B2 is 10, a difference of 20 (left out: B3)",
  ]
}

test "a section's 元 goes to its money, which a total doesn't add to 円 in silence" with scenarios {
  picture = """
    品名     | 数量 | 金額
    【国内】 |      | 単位：円
    鋼材     | 10   | 8,000
    【上海】 |      | 単位：元
    銅線     | 5    | 60
    合計     | 15   | 8,060
    """
  result = run("--csv shipments", [picture])
  expect result.stdout.lines() == [
    "sheet,table,title,shipment,row_headings,doubt,品名,数量,金額,金額 unit",
    "S,A1:C6,,A3:C3,【国内】,,鋼材,10,8000,円",
    "S,A1:C6,,A5:C5,【上海】,,銅線,5,60,元",
  ]
  expect (result.exit_code, result.stderr)
    == (1, "plainrows: S!C6: the total is 8,060, but it adds money in different units: 円, 元\n")
}
