import ./text { tidy }

fn describe(raw: Str) -> Text {
  match read_content(tidy(raw)) {
    :figure(figure) => "{figure.amount}{figure.unit else ""}"
    other => "{other}"
  }
}

test "figures are read as clerks write them" {
  (raw, expected) = each(
    ("１，２００", "1200"),
    ("０", "0"),
    ("１２．５０", "12.5"),
    ("△３００", "-300"),
    ("▲ 1,000", "-1000"),
    ("−5", "-5"),
    ("+5", "5"),
    ("￥1,500-", "1500円"),
    ("¥-20", "-20円"),
    ("-$3.25", "-3.25$"),
    ("１２ ｋｇ", "12kg"),
    ("8%", "8%"),
  )
  expect describe(raw) == expected
}

test "text that only resembles a figure stays as words" {
  raw = each(
    "約100",
    "(100)",
    "1万2千",
    "10²",
    "①",
    "007",
    "4月",
    "3号",
    "--5",
    "¥5kg",
    "10-20",
    "△",
  )
  expect read_content(tidy(raw)) == :words
}

test "blanks, dittos, placeholders and dates are told apart" {
  expect read_content(tidy(each("", " ", "　\n"))) == :blank
  expect read_content(tidy(each("\u{3003}", "\u{3000}\u{3003}", "同上", "\u{ff02}"))) == :ditto
  expect read_content(tidy(each("－", "―", "未定"))) == :placeholder
  expect read_content(tidy(each("４\u{ff0f}１", "2026-04-01", "R8.4.1", "令和8年4月1日（水）")))
    == :date
}

test "a figure always has a digit" (raw: Text) {
  if read_content(tidy(raw)) is :figure(_) { expect tidy(raw).bytes.any(byte => byte.is_digit()) }
}

fn widened(text: Str) -> Text {
  var wide = ""
  for c in text.chars {
    wide.push_char(if c is '!'..='~' { Char.of(u32(Int(c) + 0xfee0)) else c } else { c })
  }

  wide
}

test "every currency that may stand before a number is read just as $ is" {
  currency = each("US$", "us$", "Us$", "USD", "usd", "JPY", "jPy", "EUR", "Eur", "€")
  for before in ["", "-", "△ ", "▲", "+", "約", "¥"] {
    for between in ["", " ", "-", " △", "$"] {
      for number in ["5", "1,200.50", "500.-", "007", "1,5", "5kg", "5円", "O", ""] {
        expected: Content = match read_content(tidy("{before}${between}{number}")) {
          :figure(figure) => :figure(Figure { amount: figure.amount, unit: currency })
          else => :words
        }

        written = "{before}{currency}{between}{number}"
        expect read_content(tidy(written)) == expected
        expect read_content(tidy(widened(written))) == expected
      }
    }
  }
}

test "no other currency or unit is read before a number" {
  prefix = each("GBP", "£", "HK$", "A$", "CNY", "US", "US $", "USDT", "EURO", "ドル", "円", "kg")
  expect read_content(tidy("{prefix}{each("", " ")}70")) == :words
}

test "a ditto or a placeholder is the same however it's spaced or bracketed" {
  word = each("同上", "\u{3003}", "未定", "不明", "なし", "確認中")
  spaced = word.char_list().map(c => "{c}").join(each("", " ", "\u{3000}", "\n"))
  expect read_content(tidy(each(spaced, "({spaced})", "（ {spaced} ）"))) == read_content(word)
}
