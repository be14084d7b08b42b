// Amounts under headings that end as those of codes or names do.
import random
import ./report { Report }
import ./summary { report_of, totals }

const misleading: [Str] = [
  "Mサイズ", "商品", "新商品", "Milano", "MILANO", "月", "日", "電源コード", "大ロット", "東京",
]

// Gives all that's said of each figure, apart from its headings.
fn figures_in(report: Report) -> List<Text> {
  report.rows.map(row => "{row.cell} {row.number else "-"} {row.unit else "-"}")
    + report.totals.map(total => "{total.cell} {total.status} {total.added} {total.unit else "-"}")
    + report.messages()
}

type Totals = foot | across | both

test "a table with totals reads the same under any headings as under 東京" (
  seed: u64,
  shape: Totals,
  error: i8,
  has_dates: Bool,
) {
  var rng = random.new(seed)
  width = 2 + rng.below(3)
  headings = List.filled_by(width, _ => misleading[rng.below(misleading.size)])
  figures = List.filled_by(3, _ => List.filled_by(width, _ => 1000 + 7 * rng.below(100)))

  var body = ""
  for at, line in figures {
    across = if shape == :foot { "" } else { " | {line.sum() + if at == 0 { error } else { 0 }}" }
    date = if has_dates { "4 | {at + 7} | " } else { "" }
    body.add("\n{date}鋼材 | {line.map(figure => figure.with_commas()).join(" | ")}{across}")
  }

  if shape != :across {
    sums = List.filled_by(width, at => "{figures.sum(line => line[at]) + error}")
    body.add("\n合計 | {if has_dates { "| | " } else { "" }}{sums.join(" | ")}")
  }

  note = each("", "単位:箱\n", "単位:千円\n")
  top = "{note}{if has_dates { "年 | 月 | " } else { "" }}品名 | X{if shape == :foot { "" } else { " | 合計" }}"
  plain = List.filled(width, "東京")
  expect figures_in(report_of(top.replace("X", headings.join(" | ")) + body))
    == figures_in(report_of(top.replace("X", plain.join(" | ")) + body))
}

fn numbers_under(heading: Str, last: Str) -> List<Text?> {
  report_of("品名 | {heading} | 数量\n鋼材 | 20 | 1\n銅線 | 35 | 5\n{last}").rows
    .filter(row => row.cell.left == 2)
    .map(row => row.number)
}

test "a heading that ends in 番号 or the word No holds codes, whatever is on a total's line" {
  heading =
    each("伝票番号", "伝票No", "No.", "Invoice No", "InvoiceNo", "ＬＯＴ ＮＯ．", "№", "No(社内)")
  expect numbers_under(heading, "合計 | {each("55", "2")} | 6") == [none, none]
}

test "a total's line doesn't show amounts by repeating a code, counting lines or giving a date" {
  last = each("合計 | | 6", "小計 | 35 | 6", "合計 | 2件 | 6", "次月繰越 | 30 | 6", " | 99 | 合計")
  expect numbers_under(each("サイズ", "日"), last) == [none, none]
}
