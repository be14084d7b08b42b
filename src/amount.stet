// Exact decimal numbers.

// A spreadsheet shows at most 15 digits, which may be on either side of the point. That's more than
// a Decimal holds. With this limit, the sum of a whole column still fits in an i128.
const max_digits = 15
const one: i128 = 1_000_000_000_000_000

// `units` counts in steps of 10^-15.
pub data Amount { units: i128 }

pub fn Amount.whole(number: Int) -> Amount { Amount { units: i128(number) * one } }

pub Amount is Shown {
  fn text(self) -> Text {
    sign = if @units < 0 { "-" } else { "" }
    size = @units.abs()
    var fraction = Int(size % one).zero_pad(max_digits)
    while fraction.ends_with("0") { _ = fraction.pop() }
    if fraction.is_empty() { "{sign}{size / one}" } else { "{sign}{size / one}.{fraction}" }
  }
}

// Reads a number with no sign, such as 1,200.5. A leading zero, as in 007, makes it a code instead.
pub fn read_unsigned(text: Str) -> Amount? {
  (whole, fraction) = text.cut('.')
  if whole.size > 1 and whole.starts_with("0") { return none }

  var units = (try read_digits(try without_commas(whole))) * one
  if fraction is some(digits) {
    units += (try read_digits(digits)) * Int(10).pow(max_digits - digits.size)
  }

  Amount { units }
}

fn read_digits(digits: Str) -> i128? {
  if digits.size > max_digits { return none }
  i128(try digits.parse_digits(10))
}

// Commas have to mark thousands, since 1,5 could be a list or a decimal.
fn without_commas(digits: Str) -> Text? {
  groups = digits.split(',').list()
  if groups.size > 1 {
    if not (1 <= groups[0].size <= 3) or groups[1..].any(group => group.size != 3) { return none }
  }

  groups.join("")
}
