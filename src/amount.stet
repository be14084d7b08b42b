// Exact decimal numbers.

// A spreadsheet shows at most 15 digits, which may be on either side of the point. That's more than
// a Decimal holds. With this limit, the sum of a whole column still fits in an i128.
const max_digits = 15
const one: i128 = 1_000_000_000_000_000

// `units` counts in steps of 10^-15.
pub data Amount { units: i128 }

pub fn Amount.whole(number: Int) -> Amount { Amount { units: i128(number) * one } }

// Whether the text is a decimal number with no sign, whose exact value is so many `units`.
pub spec fn spells(text: [u8], units: Int) -> Bool {
  (before, after) = text.cut('.')
  whole = before.filter(c => c != ',')
  fraction = after else []
  not whole.is_empty()
    and are_digits(whole)
    and are_digits(fraction)
    and fraction.size <= 15
    and units == value_of_digits(whole, 10) * 1_000_000_000_000_000 + fraction_units(fraction)
}

spec fn fraction_units(digits: [u8]) -> Int {
  value_of_digits(digits, 10) * Int(10).power(max(15 - digits.size, 0))
}

spec fn are_digits(text: [u8]) -> Bool {
  every c in text { '0' <= c <= '9' }
}

// The same, for a number as the output has it: with a minus sign if it's negative, and no commas.
pub spec fn prints(text: [u8], units: Int) -> Bool {
  not text.has(',')
    and if units < 0 {
      text.first() == '-' and spells(text[1..], -units)
    } else {
      spells(text, units)
    }
}

pub Amount is Shown {
  fn text(self) -> Text {
    // What's printed is the exact number.
    claim prints(result, @units)

    if @units < 0 { "-{unsigned_text(-@units)}" } else { unsigned_text(@units) }
  }
}

fn unsigned_text(units: i128) -> Text {
  require units >= 0
  claim spells(result, units) and not result.has(',')

  whole = "{units / one}"
  fraction = fraction_text(Int(units % one))
  proof filter_all(whole.bytes, c => c != ',')
  if fraction.is_empty() { whole } else { "{whole}.{fraction}" }
}

fn fraction_text(units: Int) -> Text {
  require 0 <= units < one
  claim are_digits(result) and result.size <= 15 and fraction_units(result) == units

  var digits = units.zero_pad(max_digits)
  while digits.ends_with("0") {
    invariant are_digits(digits) and digits.size <= 15 and fraction_units(digits) == units

    _ = digits.pop()
  }

  digits
}

// Reads a number with no sign, such as 1,200.5. A leading zero, as in 007, makes it a code instead.
pub fn read_unsigned(text: Str) -> Amount? {
  // What's read is the exact number.
  claim if result is some(amount) { spells(text, amount.units) }

  // Up to 15 digits on either side of the point are always a number, unless a zero leads them.
  claim if is_plain(text) { result is not none }

  (whole, fraction) = text.cut('.')
  if whole.size > 1 and whole.starts_with("0") { return none }

  var units = (try read_digits(try without_commas(whole))) * one
  if fraction is some(digits) {
    units += (try read_digits(digits)) * Int(10).pow(max_digits - digits.size)
  }

  Amount { units }
}

spec fn is_plain(text: [u8]) -> Bool {
  (whole, fraction) = text.cut('.')
  fits(whole)
    and (whole.size == 1 or whole[0] != '0')
    and if fraction is some(digits) { fits(digits) }
}

spec fn fits(digits: [u8]) -> Bool { 1 <= digits.size <= 15 and are_digits(digits) }

fn read_digits(digits: [u8]) -> i128? {
  claim (result is not none) == fits(digits)
  claim if result is some(number) { number == value_of_digits(digits, 10) }

  if digits.size > max_digits { return none }
  i128(try digits.parse_digits(10))
}

// Commas have to mark thousands, since 1,5 could be a list or a decimal.
fn without_commas(digits: Str) -> List<u8>? {
  claim if result is some(bare) { bare == digits.bytes.filter(c => c != ',') }
  claim if not digits.has(',') { result is some(bare) and bare == digits }

  groups = digits.split(',').list()
  if groups.size > 1 {
    if not (1 <= groups[0].size <= 3) or groups[1..].any(group => group.size != 3) { return none }
  }

  digits.bytes.filter(c => c != ',')
}
