import ./text { tidy }

fn describe(raw: Str) -> Text {
  match read_content(tidy(raw)) {
    :figure(figure) => "{figure.amount}{figure.unit else ""}"
    other => "{other}"
  }
}

test "figures are read as clerks write them" {
  (raw, expected) = each(
    ("１，２００", "1200"),
    ("０", "0"),
    ("１２．５０", "12.5"),
    ("△３００", "-300"),
    ("▲ 1,000", "-1000"),
    ("−5", "-5"),
    ("+5", "5"),
    ("￥1,500-", "1500円"),
    ("¥-20", "-20円"),
    ("-$3.25", "-3.25$"),
    ("１２ ｋｇ", "12kg"),
    ("8%", "8%"),
  )
  expect describe(raw) == expected
}

test "text that only resembles a figure stays as words" {
  raw = each(
    "約100",
    "(100)",
    "1万2千",
    "10²",
    "①",
    "007",
    "4月",
    "3号",
    "--5",
    "¥5kg",
    "10-20",
    "△",
  )
  expect read_content(tidy(raw)) == :words
}

test "blanks, dittos, placeholders and dates are told apart" {
  expect read_content(tidy(each("", " ", "　\n"))) == :blank
  expect read_content(tidy(each("\u{3003}", "\u{3000}\u{3003}", "同上", "\u{ff02}"))) == :ditto
  expect read_content(tidy(each("－", "―", "未定"))) == :placeholder
  expect read_content(tidy(each("４\u{ff0f}１", "2026-04-01", "R8.4.1", "令和8年4月1日（水）")))
    == :date
}

test "a figure always has a digit" (raw: Text) {
  if read_content(tidy(raw)) is :figure(_) { expect tidy(raw).bytes.any(byte => byte.is_digit()) }
}
