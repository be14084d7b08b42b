// A summary that's kept in yen and printed in 千円 has each figure rounded or cut off by itself, so
// a right total may be a little off its sum.
import ./amount { Amount }
import ./checks { Term }

// Takes how far a total is from the sum of the figures that it `added`, and how many `places` it's
// printed with after its point.
pub fn explains(difference: Amount, places: Int, added: [Term]) -> Bool {
  require 0 <= places <= 15

  claim result == is_within_allowance(difference, places, added)

  last_place = i128(Int(10).pow(15 - places))
  difference.units.abs() < last_place * added.size and added.all(term => is_rounded_unit(term.unit))
}

fn is_rounded_unit(key: Text?) -> Bool { key is some("千円" | "万円" | "百万円" | "億円") }

// Every figure is in one of four units, and the difference either way is less than the number of
// figures, counted in the total's last printed place.
pub spec fn is_within_allowance(difference: Amount, places: Int, added: [Term]) -> Bool {
  allowance = added.size * Int(10).power(max(15 - places, 0))
  -allowance < difference.units < allowance and every term in added {
    term.unit == "千円" or term.unit == "万円" or term.unit == "百万円" or term.unit == "億円"
  }
}
