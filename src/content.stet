// What kind of thing a cell holds, judged by its text alone.
import ./amount { Amount }
import ./units

// A number, with the unit that's written in its own cell.
pub data Figure { amount: Amount, unit: Text? = none }

// A placeholder, such as a dash, stands where a value would. It isn't zero.
pub type Content = blank | ditto | placeholder | figure(Figure) | date | words

// Takes text that has been tidied.
pub fn read_content(text: Str) -> Content {
  // An empty cell is blank, and so is neither a number nor a ditto mark.
  claim (result is :blank) == text.is_empty()

  if text.is_empty() { return :blank }
  if text is "\u{3003}" | "同上" | "同" | "仝" | "々" | "\u{2033}" | "”" | "\"" | "''" {
    return :ditto
  }

  if text is "-" | "--" | "ー" | "―" | "—" | "‐" | "…" | "×" | "/" | "?" { return :placeholder }
  if text is "未定" | "不明" | "なし" | "無し" | "確認中" | "N/A" { return :placeholder }
  if read_figure(text) is some(figure) { return :figure(figure) }
  if is_date(text) { :date } else { :words }
}

const number_bytes = ascii_set("0123456789,.")
const digits = ascii_set("0123456789")

// Japanese accounts write a minus as △ or ▲. Brackets aren't read as one, since here they more
// often mean "of which".
const minus_signs: [Str] = ["-", "△", "▲"]

// What may stand before a number, with its unit if that isn't printed as it's written. The yen sign
// has the backslash's code in Japanese fonts.
const currency_signs: [(Str, Str?)] = [
  ("¥", "円"),
  ("\\", "円"),
  ("$", none),
  ("US$", none),
  ("USD", none),
  ("JPY", none),
  ("EUR", none),
  ("€", none),
]

fn read_figure(text: Str) -> Figure? {
  var rest = text, unit: Text? = none
  var is_negative = skip_minus(edit rest)
  if not is_negative { rest = rest.trim_prefix("+") }
  for (sign, currency) in currency_signs {
    written = rest.first_bytes(sign.size)
    if unit is none and written.bytes.equals_no_case_ascii(sign) {
      unit = currency else written

      // A price may end as in ¥500.-
      rest = rest[written.size..].trim_start().trim_suffix("-").trim_suffix(".")
      is_negative = is_negative or skip_minus(edit rest)
    }
  }

  end = rest.bytes.skip(0, number_bytes)
  size = try amount.read_unsigned(rest[..end])
  suffix = rest[end..].trim_start()
  if not suffix.is_empty() {
    if unit is not none or units.dimension_of(suffix) is none { return none }
    unit = suffix
  }

  Figure { amount: if is_negative { Amount { units: -size.units } } else { size }, unit }
}

fn skip_minus(edit text: Str) -> Bool {
  for sign in minus_signs {
    if text.strip_prefix(sign) is some(rest) {
      text = rest.trim_start()
      return true
    }
  }

  false
}

// Recognizes a day, such as 4/1, 2026-04-01, R8.4.1 or 令和8年4月1日(水). A month is just words.
fn is_date(text: Str) -> Bool {
  if not text.bytes.any(byte => byte.is_digit()) { return false }
  day = text.cut('(').0.trim()
  if day.strip_suffix("日") is some(rest) { return rest.bytes.last() is some('0'..='9') }

  numbers = day.trim_prefix("R").trim_prefix("H").split_in(ascii_set("/.-")).list()
  (numbers.size == 3 or (numbers.size == 2 and day.contains("/")))
    and numbers.all(number => 1 <= number.size <= 4 and number.bytes.skip(0, digits) == number.size)
}
