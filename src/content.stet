// What kind of thing a cell holds, judged by its text alone.
import ./amount { Amount, spells }
import ./currencies { signs_before_numbers }
import ./units

// A number, with the unit that's written in its own cell.
pub data Figure { amount: Amount, unit: Text? = none }

// A placeholder, such as a dash, stands where a value would. It isn't zero.
pub type Content = blank | ditto | placeholder | figure(Figure) | date | words

// Takes text that has been tidied.
pub fn read_content(text: Str) -> Content {
  // An empty cell is blank, and so is neither a number nor a ditto mark.
  claim (result is :blank) == text.is_empty()

  // A figure is exactly the number that's written.
  claim if result is :figure(figure) { is_written(text, figure.amount.units) }

  if text.is_empty() { return :blank }
  if read_figure(text) is some(figure) { return :figure(figure) }
  if is_date(text) { return :date }

  // Clerks space words out to fill a cell, and put them in brackets.
  unspaced = text.replace(" ", "")
  word = unspaced.strip_prefix("(")?.strip_suffix(")") else unspaced[..]
  if word is "\u{3003}" | "同上" | "同" | "仝" | "々" | "\u{2033}" | "”" | "“" | "\u{301e}"
      | "\u{309b}" | "\"" | "''" {
    return :ditto
  }

  // A dash in brackets may be a heading's, as the unit of a column that has none.
  if text is "-" | "--" | "ー" | "―" | "—" | "‐" | "…" | "×" | "/" | "?" { return :placeholder }
  if word is "未定" | "未着" | "不明" | "なし" | "無し" | "確認中" | "N/A" {
    :placeholder
  } else {
    :words
  }
}

const number_bytes = ascii_set("0123456789,.")
const digits = ascii_set("0123456789")

// Japanese accounts write a minus as △ or ▲. Brackets aren't read as one, since here they more
// often mean "of which".
const minus_signs: [Str] = ["-", "△", "▲"]

// The number in a text is its whole first run of digits, commas and points, apart from a point that
// closes a price. It's negative just when a minus sign comes before it.
pub spec fn is_written(text: [u8], units: Int) -> Bool {
  start = text.find_where(c => c is '0'..='9' | ',' | '.') else return false
  run = text[start..text.skip(start, number_bytes)]
  size = if has_minus(text[..start]) { -units } else { units }
  spells(run, size) or (run.last() == '.' and spells(run[..run.size - 1], size))
}

spec fn has_minus(text: [u8]) -> Bool { text.has('-') or text.contains("△") or text.contains("▲") }

fn read_figure(text: Str) -> Figure? {
  claim if result is some(figure) { is_written(text, figure.amount.units) }

  start = try text.bytes.find_in(number_bytes)
  prefix = try read_prefix(text[..start])
  var rest = text[start..], unit = prefix.currency

  // A price may end as in ¥500.-
  if unit is not none { rest = rest.trim_suffix("-").trim_suffix(".") }

  end = rest.bytes.skip(0, number_bytes)
  size = try amount.read_unsigned(rest[..end])
  suffix = rest[end..].trim_start()
  if not suffix.is_empty() {
    if unit is not none or units.dimension_of(suffix) is none { return none }
    unit = suffix
  }

  Figure { amount: if prefix.is_negative { Amount { units: -size.units } } else { size }, unit }
}

// Takes a figure's text, and returns how many digits are printed after its point.
pub fn places_in(text: Str) -> Int {
  claim result == printed_places(text)

  fraction = text.cut('.').1 else return 0
  fraction.bytes.skip(0, digits)
}

pub spec fn printed_places(text: [u8]) -> Int {
  fraction = text.cut('.').1 else return 0
  fraction.find_where(c => c is not '0'..='9') else fraction.size
}

data Prefix { is_negative: Bool, currency: Text? }

// Takes all that stands before a number.
fn read_prefix(text: Str) -> Prefix? {
  claim if result is some(prefix) { prefix.is_negative == has_minus(text) }

  var rest = text
  var is_negative = skip_minus(edit rest)
  if not is_negative { rest = rest.trim_prefix("+") }
  currency = skip_currency(edit rest)
  if currency is not none and not is_negative { is_negative = skip_minus(edit rest) }
  if rest.is_empty() { Prefix { is_negative, currency } } else { none }
}

fn skip_minus(edit text: Str) -> Bool {
  claim if result { has_minus(old text) } else { text == old text }

  for sign in minus_signs {
    if text.strip_prefix(sign) is some(rest) {
      text = rest.trim_start()
      return true
    }
  }

  false
}

fn skip_currency(edit text: Str) -> Text? {
  claim (old text).ends_with(text)

  // It never skips a minus sign. In UTF-8, both △ and ▲ have 0x96 for their middle byte.
  claim every c in (old text).bytes[..(old text).size - text.size] { c != '-' and c != 0x96 }

  for (sign, currency) in signs_before_numbers {
    written = text.first_bytes(sign.size)
    if written.bytes.equals_no_case_ascii(sign) {
      text = text[written.size..].trim_start()
      return currency else written
    }
  }

  none
}

// Recognizes a day, such as 4/1, 2026-04-01, R8.4.1 or 令和8年4月1日(水). A month is just words.
fn is_date(text: Str) -> Bool {
  if not text.bytes.any(byte => byte.is_digit()) { return false }
  day = text.cut('(').0.trim()
  if day.strip_suffix("日") is some(rest) { return rest.bytes.last() is some('0'..='9') }

  numbers = day.trim_prefix("R").trim_prefix("H").split_in(ascii_set("/.-")).list()
  (numbers.size == 3 or (numbers.size == 2 and day.contains("/")))
    and numbers.all(number => 1 <= number.size <= 4 and number.bytes.skip(0, digits) == number.size)
}
