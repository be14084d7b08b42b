import random
import ./report { Status, TotalRow }
import ./summary { report_of, totals }

type Stated = in_note | in_section | in_heading | in_unit_column | in_cells

// Draws one column of money, with a 合計 of its last figure.
fn summary(figures: [Text], unit: Str, stated: Stated) -> Text {
  top = match stated {
    :in_note => "| 単位：{unit}\n品名 | 金額"
    :in_section => "品名 | 金額\n【横浜】（単位：{unit}）"
    :in_heading => "品名 | 金額（{unit}）"
    :in_unit_column => "品名 | 金額 | 単位"
    :in_cells => "品名 | 金額"
  }

  after = match stated {
    :in_unit_column => " | {unit}"
    :in_cells => "{unit}"
    else => ""
  }

  lines = List.filled_by(figures.size, at => {
    "{if at == figures.size - 1 { "合計" } else { "鋼材" }} | {figures[at]}{after}"
  })

  "{top}\n{lines.join("\n")}"
}

fn statuses(picture: Str) -> List<Status> { report_of(picture).totals.map(total => total.status) }

test "a total is rounded up to its allowance and no further, wherever the unit is stated" {
  unit = each("千円", "万円", "百万円", "億円")
  stated = each(Stated.all)
  for count in 1..=4 {
    for error in -count - 1..=count + 1 {
      figures = List.filled_by(count, at => "{100 + 7 * at}")
      total = 100 * count + 7 * count * (count - 1) / 2 + error
      report = report_of(summary(figures + ["{total}"], unit, stated))
      status: Status = if error == 0 {
        :agrees
      } else if error.abs() < count {
        :rounded
      } else {
        :mismatch
      }

      expect report.totals.map(row => (row.status, row.difference)) == [(status, "{error}")]
      expect report.is_in_order() == (status != :mismatch)
      expect report.messages().map(message => message.ends_with(", within rounding"))
        == if error == 0 { [] } else { [status == :rounded] }
    }
  }
}

test "no other unit has an allowance" {
  unit = each("円", "トン", "千トン", "千個", "千ドル", "十万円", "千円/t")
  expect statuses(summary(["800", "61", "33", "895"], unit, each(Stated.all)))
    .all(status => status != :rounded)
}

test "every figure has to be in one of the units, but the total needn't be" {
  (first, second, total, status) = each(
    ("千円", "千円", "", Status.rounded),
    ("千円", "", "千円", Status.mismatch),
    ("", "", "千円", Status.mismatch),
    ("", "", "", Status.mismatch),
    ("千円", "円", "", Status.mismatch),
  )
  expect statuses("品名 | 金額\n鋼材 | 800{first}\n銅線 | 61{second}\n合計 | 862{total}")
    == [status]
}

test "only the figures that are added count, and only the total's own places" {
  (third, total, status) = each(
    ("0", "863", Status.rounded),
    ("\"", "924", Status.rounded),
    ("△1", "858", Status.rounded),
    ("", "863", Status.mismatch),
    ("^", "863", Status.mismatch),
    ("未定", "863", Status.mismatch),
    ("5円", "863", Status.mismatch),
    ("0.1", "864", Status.rounded),
    ("0", "864", Status.mismatch),
    ("0", "862.0", Status.mismatch),
    ("0", "861.20", Status.mismatch),
    ("0", "861.000000000000002", Status.rounded),
    ("0", "861.000000000000003", Status.mismatch),
  )
  expect statuses(summary(["800", "61", third, total], "千円", :in_heading)) == [status]
}

// Rounding to even and cutting downward aren't asked for, but some accounts use them.
type Printing = half_up | half_even | toward_zero | downward

fn printed(yen: Int, way: Printing) -> Text {
  thousands = match way {
    :half_up => yen.sign() * ((yen.abs() + 500) / 1000)
    :half_even => yen.mul_div(1, 1000, :half_even) else panic("it's smaller")
    :toward_zero => yen / 1000
    :downward => yen.floor_div(1000)
  }

  thousands.with_commas().replace("-", "△")
}

fn line_of(label: Str, yen: [Int], way: Printing) -> Text {
  "{label} | {yen.map(each => printed(each, way)).join(" | ")} | {printed(yen.sum(), way)}"
}

fn sums_down(lines: [List<Int>]) -> List<Int> {
  List.filled_by(lines[0].size, month => lines.sum(line => line[month]))
}

test "a summary that's right in yen has no mismatch in 千円, down or across" (
  seed: u64,
  way: Printing,
) {
  var rng = random.new(seed)
  months = 2 + rng.below(3)
  (note, unit) = each(("単位：千円", ""), ("", "（千円）"))
  headings = List.filled_by(months, month => "{month + 4}月{unit}").join(" | ")
  var lines: List<Text> = [note, "品名 | {headings} | 合計"], all = List<List<Int>>()
  for _ in 0..1 + rng.below(3) {
    // Most of these are as far as they can be from what's printed.
    group = List.filled_by(1 + rng.below(4), _ => List.filled_by(months, _ => {
      size = 1000 * rng.below(900) + [499, 500, 999, 999, rng.below(1000)][rng.below(5)]
      if rng.below(4) == 0 { -size } else { size }
    }))

    lines.extend(group.map(yen => line_of("鋼材", yen, way)))
    lines.push(line_of("小計", sums_down(group), way))
    all.extend(group)
  }

  lines.push(line_of("合計", sums_down(all), way))
  report = report_of(lines.join("\n"))
  expect report.totals.size == all.size + (lines.size - 2 - all.size) * (months + 1)
  expect report.totals.all(total => total.status is :agrees | :rounded)
}

test "a slip in 千円 has the same totals, covers and taxes as in 円" (seed: u64) {
  var rng = random.new(seed)
  labels = ["鋼材", "銅線", "", "山田計", "小計", "計", "運賃", "消費税10%", "税込合計", "合計"]
  lines = List.filled_by(2 + rng.below(10), _ => {
    figures = List.filled_by(3, _ => "{[1, 2, 10, 11, 20, 21, 22][rng.below(7)]}")
    "{labels[rng.below(labels.size)]} | {figures.join(" | ")}"
  })

  picture = "品名 | 4月 | 5月 | 計\n鋼材 | 10 | 10 | 21\n{lines.join("\n")}"
  exact = report_of("単位:円\n{picture}")
  short = report_of("単位:千円\n{picture}")
  expect short.rows.map(row => (row.cell, row.doubt))
    == exact.rows.map(row => (row.cell, row.doubt))
  expect short.adjustments.map(row => (row.cell, row.status, row.base_cells))
    == exact.adjustments.map(row => (row.cell, row.status, row.base_cells))
  expect exact.totals == short.totals.map(total => TotalRow {
    ..total,
    unit: "円",
    status: if total.status == :rounded { :mismatch } else { total.status },
  })

  expect short.messages().map(message => message.replace(", within rounding", ""))
    == exact.messages()
}

test "a tax has no allowance, but a total of taxes does" {
  report = report_of("""
    品名        | 金額(千円)
    鋼材        | 800
    銅線        | 60
    鉄板        | 40
    消費税(10%) | 91
    綿布        | 100
    消費税(10%) | 10
    消費税合計  | 102
    """)
  expect report.adjustments.map(tax => tax.status) == [:mismatch, :agrees]
  expect totals(report) == ["B8 rounded B5 B7"] and not report.is_in_order()
}

// What a line has under 千円, 万円 and 円, and in its 合計.
table Across | cells: Str | total: Int | unit: Str? {
  thousands  | "800 | |"  | 800        | "千円"
  myriads    | "| 61 |"   | 61         | "万円"
  yen        | "| | 33"   | 33         | none
  with_yen   | "7 | | 5"  | 12         | none
  own_yen    | "9円 | |"  | 9          | none
}

test "the foot of a 合計 column is rounded just when each line adds only 千円 or the like" (
  lines: [Across; 3],
) {
  error = each(-3, -2, 1, 2, 3)
  body = lines.map(line => "鋼材 | {line.cells} | {line.total}").join("\n")
  foot = "合計 | | | | {lines.sum(line => line.total) + error}"
  report = report_of("品名 | 4月(千円) | 5月(万円) | 6月(円) | 合計\n{body}\n{foot}")

  is_rounded = error.abs() < 3 and lines.all(line => line.unit is not none)
  last = report.totals[report.totals.size - 1]
  expect last.status == (if is_rounded { Status.rounded } else { Status.mismatch })
  expect report.totals.all(total => total.unit is none)

  // It doesn't pass by adding 千円 to 万円.
  expect report.is_in_order() == (is_rounded and lines.all(line => line == lines[0]))
}

test "a 合計 of 0 with nothing to add counts as 千円 if its months are headed so" {
  (unit, status) = each(("(千円)", Status.rounded), ("", Status.mismatch))
  lines = "鋼材 | 8千円 | 7千円 | 15\n銅線 | | - | 0\n合計 | | | 16"
  expect statuses("品名 | 4月{unit} | 5月{unit} | 合計\n{lines}").last() == status
}
