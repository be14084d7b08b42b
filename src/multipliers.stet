// The part of a unit that says how many of it are meant, as in 千ドル, JPY million and 1,000トン.
// Each function takes a key.
import ./currencies { other_currency }
import ./text { contains_any }

const in_full: [Str] = ["thousand", "million", "billion", "trillion"]
const in_english: [Str] = ["thousand", "million", "billion", "trillion", "mil", "mln", "mn", "bn"]
const in_kanji: [Str] = ["十", "百", "千", "万", "億", "兆"]
const numerals = ascii_set("0123456789,.'")

pub fn without_multiplier(key: Str) -> Str { without_last(without_first(key)) }

fn without_first(key: Str) -> Str {
  var rest = if key.starts_with("x1") { key[1..] } else { key.trim_prefix("×") }
  rest = rest[rest.bytes.skip(0, numerals)..]
  while in_kanji.first_where(word => rest.starts_with(word)) is some(word) {
    rest = rest[word.size..]
  }

  if in_english.first_where(word => rest.starts_with(word)) is some(word) {
    rest = rest[word.size..]

    // A key has no spaces, so the s that's next may end "millions" or begin "sgd".
    if other_currency(rest) is none { rest = rest.trim_prefix("s") }
  }

  if rest == key { return key }
  rest.trim_chars(ascii_set("(),.;")).trim_prefix("of").trim_prefix("in")
}

// A number after a unit has to end in 00, so m3 keeps its digit.
fn without_last(key: Str) -> Str {
  closed = key.trim_suffix(".").trim_suffix(";").trim_suffix(")").trim_suffix("s")
  var rest = closed
  while (in_english + in_kanji).first_where(word => rest.ends_with(word)) is some(word) {
    rest = rest.trim_suffix(word)
  }

  if rest.ends_with("00") or (rest != closed and rest.ends_with("10")) {
    rest =
      rest[..(rest.bytes.find_last_where(c => c is not '0' | ',') else -1) + 1].trim_suffix("1")
  }

  if rest == closed { return key }
  for mark in ["in", "'", "×", "x", "(", ","] { rest = rest.trim_suffix(mark) }
  rest
}

pub fn has_multiplier(key: Str) -> Bool { without_multiplier(key) != key }

pub fn is_multiplier(key: Str) -> Bool { not key.is_empty() and without_multiplier(key).is_empty() }

// Returns the digits in its multiplier.
fn digits_in(key: Str) -> List<u8> {
  base = without_multiplier(key)
  multiplier = if base.is_empty() { Text(key) } else { key.replace(base, "") }
  multiplier.bytes.filter(byte => byte.is_digit())
}

pub fn has_number(key: Str) -> Bool { not digits_in(key).is_empty() }

// Whether its number is a power of ten. That needs so many `zeros`, unless it's as in 10億円.
pub fn is_round(key: Str, zeros: Int) -> Bool {
  digits = digits_in(key)
  rest = digits.strip_prefix("1") else digits[..]
  is_scaled = contains_any(key, in_kanji) or contains_any(key, in_english)
  rest.all(digit => digit == '0') and rest.size >= if is_scaled { 1 } else { zeros }
}

// Whether it shows that some unit near it has a multiplier.
pub fn hints_at_multiplier(key: Str) -> Bool {
  contains_any(key, in_full)
    or (is_multiplier(key) and (not has_number(key) or is_round(key, zeros: 3)))
}
