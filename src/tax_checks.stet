// Compares a printed tax with its rate times its base, exactly.
import big { Integer }
import ./amount { Amount }

// An Amount counts in steps of 10^-15, so a percentage of one counts in steps of 10^-32. That
// doesn't fit in an i128.
pub data FineAmount { steps: Integer }

const fine_places = 32
const steps_per_unit = 100_000_000_000_000_000

pub FineAmount is Shown {
  fn text(self) -> Text {
    digits = @steps.magnitude.decimal().pad_start(fine_places + 1, '0')
    point = digits.size - fine_places
    end = (digits.bytes.find_last_where(digit => digit != '0') else 0) + 1
    fraction = if end > point { ".{digits[point..end]}" } else { "" }
    "{if @steps.negative { "-" } else { "" }}{digits[..point]}{fraction}"
  }
}

// `difference` is the printed tax less the `exact` one.
pub data Comparison { agrees: Bool, exact: FineAmount, difference: FineAmount }

pub fn Comparison.is_closer_than(self, other: Comparison) -> Bool {
  claim result == (@difference.steps.value().abs() < other.difference.steps.value().abs())

  @difference.steps.abs().compare(other.difference.steps.abs()) < 0
}

// Both sides are multiplied by 100 for the percentage, and by 10^15 for the rate's own steps.
pub spec fn is_within_last_place(tax: Amount, places: Int, base: Amount, rate: Amount) -> Bool {
  last_place = Int(10).power(max(15 - places, 0))
  scale = 100 * 1_000_000_000_000_000
  scale * (tax.units - last_place) < base.units * rate.units < scale * (tax.units + last_place)
}

// The tax is printed with so many `places` after its point, and the rate is a percentage.
pub fn compare(tax: Amount, places: Int, base: Amount, rate: Amount) -> Comparison {
  require 0 <= places <= 15

  claim result.agrees == is_within_last_place(tax, places, base, rate)
  claim result.exact.steps.value() == base.units * rate.units
  claim result.difference.steps.value()
    == 100 * 1_000_000_000_000_000 * tax.units - base.units * rate.units

  exact = Integer.from_i128(base.units).mul(Integer.from_i128(rate.units))
  difference = Integer.from_i128(tax.units).mul_int(steps_per_unit).sub(exact)
  last_place = Integer.from_int(Int(10).pow(15 - places)).mul_int(steps_per_unit)
  Comparison {
    agrees: difference.abs().compare(last_place) < 0,
    exact: FineAmount { steps: exact },
    difference: FineAmount { steps: difference },
  }
}
