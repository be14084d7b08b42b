import random
import server/scenarios
import ./command { run }
import ./report { Status, TotalRow }
import ./summary { report_of, totals }

type Stated = in_note | in_section | in_heading | in_unit_column | in_cells

// Draws one column of money, with a 合計 of its last figure.
fn summary(figures: [Text], unit: Str, stated: Stated) -> Text {
  top = match stated {
    :in_note => "| 単位：{unit}\n品名 | 金額"
    :in_section => "品名 | 金額\n【横浜】（単位：{unit}）"
    :in_heading => "品名 | 金額（{unit}）"
    :in_unit_column => "品名 | 金額 | 単位"
    :in_cells => "品名 | 金額"
  }

  after = match stated {
    :in_unit_column => " | {unit}"
    :in_cells => "{unit}"
    else => ""
  }

  lines = List.filled_by(figures.size, at => {
    "{if at == figures.size - 1 { "合計" } else { "鋼材" }} | {figures[at]}{after}"
  })

  "{top}\n{lines.join("\n")}"
}

fn statuses(picture: Str) -> List<Status> { report_of(picture).totals.map(total => total.status) }

test "a total is rounded up to its allowance and no further, wherever the unit is stated" {
  unit = each("千円", "万円", "百万円", "億円")
  stated = each(Stated.all)
  for count in 1..=4 {
    for error in -count - 1..=count + 1 {
      figures = List.filled_by(count, at => "{100 + 7 * at}")
      total = 100 * count + 7 * count * (count - 1) / 2 + error
      report = report_of(summary(figures + ["{total}"], unit, stated))
      status: Status = if error == 0 {
        :agrees
      } else if error.abs() < count {
        :rounded
      } else {
        :mismatch
      }

      expect report.totals.map(row => (row.status, row.difference)) == [(status, "{error}")]
      expect report.is_in_order() == (status != :mismatch)
      expect report.messages().map(message => message.ends_with(", within rounding"))
        == if error == 0 { [] } else { [status == :rounded] }
    }
  }
}

test "no other unit has an allowance" {
  unit = each("円", "トン", "千トン", "千個", "千ドル", "十万円", "千円/t")
  expect statuses(summary(["800", "61", "33", "895"], unit, each(Stated.all)))
    .all(status => status != :rounded)
}

test "every figure has to be in one of the units, but the total needn't be" {
  (first, second, total, status) = each(
    ("千円", "千円", "", Status.rounded),
    ("千円", "", "千円", Status.mismatch),
    ("", "", "千円", Status.mismatch),
    ("", "", "", Status.mismatch),
    ("千円", "円", "", Status.mismatch),
  )
  expect statuses("品名 | 金額\n鋼材 | 800{first}\n銅線 | 61{second}\n合計 | 862{total}")
    == [status]
}

test "only the figures that are added count, and only the total's own places" {
  (third, total, status) = each(
    ("0", "863", Status.rounded),
    ("\"", "924", Status.rounded),
    ("△1", "858", Status.rounded),
    ("", "863", Status.mismatch),
    ("^", "863", Status.mismatch),
    ("未定", "863", Status.mismatch),
    ("5円", "863", Status.mismatch),
    ("0.1", "864", Status.rounded),
    ("0", "864", Status.mismatch),
    ("0", "862.0", Status.mismatch),
    ("0", "861.20", Status.mismatch),
    ("0", "861.000000000000002", Status.rounded),
    ("0", "861.000000000000003", Status.mismatch),
  )
  expect statuses(summary(["800", "61", third, total], "千円", :in_heading)) == [status]
}

// Rounding to even and cutting downward aren't asked for, but some accounts use them.
type Printing = half_up | half_even | toward_zero | downward

fn printed(yen: Int, way: Printing) -> Text {
  thousands = match way {
    :half_up => yen.sign() * ((yen.abs() + 500) / 1000)
    :half_even => yen.mul_div(1, 1000, :half_even) else panic("it's smaller")
    :toward_zero => yen / 1000
    :downward => yen.floor_div(1000)
  }

  thousands.with_commas().replace("-", "△")
}

fn line_of(label: Str, yen: [Int], way: Printing) -> Text {
  "{label} | {yen.map(each => printed(each, way)).join(" | ")} | {printed(yen.sum(), way)}"
}

fn sums_down(lines: [List<Int>]) -> List<Int> {
  List.filled_by(lines[0].size, month => lines.sum(line => line[month]))
}

test "a summary that's right in yen has no mismatch in 千円, down or across" (
  seed: u64,
  way: Printing,
) {
  var rng = random.new(seed)
  months = 2 + rng.below(3)
  (note, unit) = each(("単位：千円", ""), ("", "（千円）"))
  headings = List.filled_by(months, month => "{month + 4}月{unit}").join(" | ")
  var lines: List<Text> = [note, "品名 | {headings} | 合計"], all = List<List<Int>>()
  for _ in 0..1 + rng.below(3) {
    // Most of these are as far as they can be from what's printed.
    group = List.filled_by(1 + rng.below(4), _ => List.filled_by(months, _ => {
      size = 1000 * rng.below(900) + [499, 500, 999, 999, rng.below(1000)][rng.below(5)]
      if rng.below(4) == 0 { -size } else { size }
    }))

    lines.extend(group.map(yen => line_of("鋼材", yen, way)))
    lines.push(line_of("小計", sums_down(group), way))
    all.extend(group)
  }

  lines.push(line_of("合計", sums_down(all), way))
  report = report_of(lines.join("\n"))
  expect report.totals.size == all.size + (lines.size - 2 - all.size) * (months + 1)
  expect report.totals.all(total => total.status is :agrees | :rounded)
}

test "a slip in 千円 has the same totals, covers and taxes as in 円" (seed: u64) {
  var rng = random.new(seed)
  labels = ["鋼材", "銅線", "", "山田計", "小計", "計", "運賃", "消費税10%", "税込合計", "合計"]
  lines = List.filled_by(2 + rng.below(10), _ => {
    figures = List.filled_by(3, _ => "{[1, 2, 10, 11, 20, 21, 22][rng.below(7)]}")
    "{labels[rng.below(labels.size)]} | {figures.join(" | ")}"
  })

  picture = "品名 | 4月 | 5月 | 計\n鋼材 | 10 | 10 | 21\n{lines.join("\n")}"
  exact = report_of("単位:円\n{picture}")
  short = report_of("単位:千円\n{picture}")
  expect short.rows.map(row => (row.cell, row.doubt))
    == exact.rows.map(row => (row.cell, row.doubt))
  expect short.adjustments.map(row => (row.cell, row.status, row.base_cells))
    == exact.adjustments.map(row => (row.cell, row.status, row.base_cells))
  expect exact.totals == short.totals.map(total => TotalRow {
    ..total,
    unit: "円",
    status: if total.status == :rounded { :mismatch } else { total.status },
  })

  expect short.messages().map(message => message.replace(", within rounding", ""))
    == exact.messages()
}

test "a tax has no allowance, but a total of taxes does" {
  report = report_of("""
    品名        | 金額(千円)
    鋼材        | 800
    銅線        | 60
    鉄板        | 40
    消費税(10%) | 91
    綿布        | 100
    消費税(10%) | 10
    消費税合計  | 102
    """)
  expect report.adjustments.map(tax => tax.status) == [:mismatch, :agrees]
  expect totals(report) == ["B8 rounded B5 B7"] and not report.is_in_order()
}

// What a line has under 千円, 万円 and 円, and in its 合計.
table Across | cells: Str | total: Int | unit: Str? {
  thousands  | "800 | |"  | 800        | "千円"
  myriads    | "| 61 |"   | 61         | "万円"
  yen        | "| | 33"   | 33         | none
  with_yen   | "7 | | 5"  | 12         | none
  own_yen    | "9円 | |"  | 9          | none
}

test "the foot of a 合計 column is rounded just when each line adds only 千円 or the like" (
  lines: [Across; 3],
) {
  error = each(-3, -2, 1, 2, 3)
  body = lines.map(line => "鋼材 | {line.cells} | {line.total}").join("\n")
  foot = "合計 | | | | {lines.sum(line => line.total) + error}"
  report = report_of("品名 | 4月(千円) | 5月(万円) | 6月(円) | 合計\n{body}\n{foot}")

  is_rounded = error.abs() < 3 and lines.all(line => line.unit is not none)
  last = report.totals[report.totals.size - 1]
  expect last.status == (if is_rounded { Status.rounded } else { Status.mismatch })
  expect report.totals.all(total => total.unit is none)

  // It doesn't pass by adding 千円 to 万円.
  expect report.is_in_order() == (is_rounded and lines.all(line => line == lines[0]))
}

test "a 合計 of 0 with nothing to add counts as 千円 if its months are headed so" {
  (unit, status) = each(("(千円)", Status.rounded), ("", Status.mismatch))
  lines = "鋼材 | 8千円 | 7千円 | 15\n銅線 | | - | 0\n合計 | | | 16"
  expect statuses("品名 | 4月{unit} | 5月{unit} | 合計\n{lines}").last() == status
}

test "a total in 千円 that's within rounding is told, with exit code 0" with scenarios {
  summary = """
    出荷表 |      | 単位：千円
    品名   | 数量 | 金額
    鋼材   | 10   | 800
    銅線   | 5    | 61
    鉄板   | 6    | 33
    合計   | 21   | 895
    """
  message =
    "S!C6: the total is 895, but the sum of C3:C5 is 894, a difference of 1, within rounding"
  result = run("--csv totals", [summary])
  expect result.exit_code == 0
  expect result.stdout.lines()[1..] == [
    "S,A2:C6,合計,label,数量,B6,21,21,,agrees,21,0,B3:B5,",
    "S,A2:C6,合計,label,金額,C6,895,895,千円,rounded,894,1,C3:C5,",
  ]
  expect result.stderr.lines() == ["plainrows: {message}"]

  shipped = run("--csv shipments", [summary])
  expect (shipped.exit_code, shipped.stderr) == (0, "plainrows: {message}\n")
  expect shipped.stdout.lines()[1..] == [
    "S,A2:C6,出荷表,A3:C3,,,鋼材,10,800,千円",
    "S,A2:C6,出荷表,A4:C4,,,銅線,5,61,千円",
    "S,A2:C6,出荷表,A5:C5,,,鉄板,6,33,千円",
  ]

  expect run("", [summary]).stdout.contains(`"status": "rounded"`)
}

test "the allowance goes either way, and a 合計 has one for all of its shipments" with scenarios {
  result = run("--csv totals", [
    """
      品名 | 金額（万円）
      鋼材 | 800
      銅線 | 61
      鉄板 | 33
      小計 | 896
      綿布 | 47
      鋼管 | 120
      小計 | 166
      合計 | 1,065
      """,
  ])
  expect result.exit_code == 0
  expect result.stdout.lines()[1..] == [
    "S,A1:B9,小計,label,金額(万円),B5,896,896,万円,rounded,894,2,B2:B4,",
    "S,A1:B9,小計,label,金額(万円),B8,166,166,万円,rounded,167,-1,B6:B7,",
    `S,A1:B9,合計,label,金額(万円),B9,"1,065",1065,万円,rounded,1061,4,B2:B4 B6:B7,`,
  ]
  expect result.stderr.lines() == [
    "plainrows: S!B5: the total is 896, but the sum of B2:B4 is 894, a difference of 2, within rounding",
    "plainrows: S!B8: the total is 166, but the sum of B6:B7 is 167, a difference of -1, within rounding",
    "plainrows: S!B9: the total is 1,065, but the sum of B2:B4 B6:B7 is 1061, a difference of 4, within rounding",
  ]
}

test "a dash adds nothing to the allowance" with scenarios {
  result = run("--csv totals", [
    """
      品名 | 金額（千円）
      鋼材 | 800
      銅線 | －
      鉄板 | 33
      小計 | 835
      綿布 | 47
      鋼管 | 120
      小計 | 168
      合計 | 1,000
      """,
  ])
  expect result.exit_code == 1
  expect result.stdout.lines()[1..] == [
    "S,A1:B9,小計,label,金額(千円),B5,835,835,千円,mismatch,833,2,B2 B4,B3",
    "S,A1:B9,小計,label,金額(千円),B8,168,168,千円,rounded,167,1,B6:B7,",
    `S,A1:B9,合計,label,金額(千円),B9,"1,000",1000,千円,agrees,1000,0,B2 B4 B6:B7,B3`,
  ]
  expect result.stderr.lines() == [
    "plainrows: S!B5: the total is 835, but the sum of B2 B4 is 833, a difference of 2 (left out: B3)",
    "plainrows: S!B8: the total is 168, but the sum of B6:B7 is 167, a difference of 1, within rounding",
  ]
}

test "the allowance is counted in the total's last printed place" with scenarios {
  result = run("--csv totals", [
    """
      品名 | 金額
      鋼材 | 12.3百万円
      銅線 | 4.5百万円
      鉄板 | 0.7百万円
      小計 | 17.7百万円
      綿布 | 8.1百万円
      鋼管 | 2.6百万円
      小計 | 10.9百万円
      """,
  ])
  expect result.exit_code == 1
  expect result.stdout.lines()[1..] == [
    "S,A1:B8,小計,label,金額,B5,17.7百万円,17.7,百万円,rounded,17.5,0.2,B2:B4,",
    "S,A1:B8,小計,label,金額,B8,10.9百万円,10.9,百万円,mismatch,10.7,0.2,B6:B7,",
  ]
  expect result.stderr.lines() == [
    "plainrows: S!B5: the total is 17.7百万円, but the sum of B2:B4 is 17.5, a difference of 0.2, within rounding",
    "plainrows: S!B8: the total is 10.9百万円, but the sum of B6:B7 is 10.7, a difference of 0.2",
  ]
}

test "トン and 円 get no allowance" with scenarios {
  result = run("--csv totals", [
    """
      品名 | 重量（トン） | 運賃（円） | 金額（億円）
      鋼材 | 10           | 5,200      | 80
      銅線 | 5            | 3,100      | 6
      鉄板 | 6            | 900        | 3
      合計 | 22           | 9,201      | 90
      """,
  ])
  expect result.exit_code == 1
    and result.stderr.lines().map(message => message.trim_prefix("plainrows: ").cut(':').0)
      == ["S!B5", "S!C5", "S!D5"]
  expect result.stdout.lines()[1..] == [
    "S,A1:D5,合計,label,重量(トン),B5,22,22,トン,mismatch,21,1,B2:B4,",
    `S,A1:D5,合計,label,運賃(円),C5,"9,201",9201,円,mismatch,9200,1,C2:C4,`,
    "S,A1:D5,合計,label,金額(億円),D5,90,90,億円,rounded,89,1,D2:D4,",
  ]
}

test "a total across a line has the allowance too" with scenarios {
  result = run("--csv totals", [
    """
      売上表 |     |     | 単位：千円
      品名   | 4月 | 5月 | 合計
      鋼材   | 800 | 410 | 1,211
      銅線   | 61  | 27  | 88
      合計   | 862 | 437 | 1,300
      """,
  ])
  expect result.exit_code == 0
    and result.stderr.lines().map(message => message.ends_with("within rounding"))
      == [true, true, true]
  expect result.stdout.lines()[1..] == [
    `S,A2:D5,合計,label,合計,D3,"1,211",1211,千円,rounded,1210,1,B3:C3,`,
    "S,A2:D5,合計,label,合計,D4,88,88,千円,agrees,88,0,B4:C4,",
    "S,A2:D5,合計,label,4月,B5,862,862,千円,rounded,861,1,B3:B4,",
    "S,A2:D5,合計,label,5月,C5,437,437,千円,agrees,437,0,C3:C4,",
    `S,A2:D5,合計,label,合計,D5,"1,300",1300,千円,rounded,1299,1,D3:D4,`,
  ]
}

test "a rounded total that leaves out a figure, or mixes money, still has exit code 1"
    with scenarios {
  (lines, cells, aside, finding) = each(
    (
      "銅線 | 61千円\n鉄板 | 20※",
      "B4",
      " (left out: B4)",
      "it leaves out text that has a digit: B4",
    ),
    ("銅線 | 61万円\n鉄板 |", "", "", "it adds money in different units: 千円, 万円"),
  )
  result = run("--csv totals", ["品名 | 金額\n鋼材 | 800千円\n{lines}\n合計 | 862"])
  expect result.exit_code == 1
  expect result.stdout.lines()[1..]
    == ["S,A1:B5,合計,label,金額,B5,862,862,,rounded,861,1,B2:B3,{cells}"]
  expect result.stderr.lines() == [
    "plainrows: S!B5: the total is 862, but the sum of B2:B3 is 861, a difference of 1, within rounding{aside}",
    "plainrows: S!B5: the total is 862, but {finding}",
  ]
}

test "the foot of a 合計 column has the allowance of the 千円 that its lines add" with scenarios {
  result = run("--csv totals", [
    """
      品名 | 4月(千円) | 5月(千円) | 合計
      鋼材 | 800       | 700       | 1,501
      銅線 | 61        | 52        | 113
      鉄板 | 33        | 41        | 75
      合計 | 895       | 794       | 1,690
      """,
  ])
  expect result.exit_code == 0
  expect result.stdout.lines()[1..] == [
    `S,A1:D5,合計,label,合計,D2,"1,501",1501,,rounded,1500,1,B2:C2,`,
    "S,A1:D5,合計,label,合計,D3,113,113,,agrees,113,0,B3:C3,",
    "S,A1:D5,合計,label,合計,D4,75,75,,rounded,74,1,B4:C4,",
    "S,A1:D5,合計,label,4月(千円),B5,895,895,千円,rounded,894,1,B2:B4,",
    "S,A1:D5,合計,label,5月(千円),C5,794,794,千円,rounded,793,1,C2:C4,",
    `S,A1:D5,合計,label,合計,D5,"1,690",1690,,rounded,1689,1,D2:D4,`,
  ]
}
