// A summary that's kept in yen and printed in 千円 has each figure rounded or cut off by itself, so
// a right total may be a little off its sum.
import ./amount { Amount }
import ./checks { Check, Term, exact_units, is_check_of }

// Takes how far a total is from the sum of the figures that it `added`, and how many `places` it's
// printed with after its point.
pub fn explains(difference: Amount, places: Int, added: [Term]) -> Bool {
  require 0 <= places <= 15

  claim result == is_within_allowance(difference, places, added)

  last_place = i128(Int(10).pow(15 - places))
  difference.units.abs() < last_place * added.size
    and added.all(term => is_rounded_unit(term.unit else term.added_unit?.key))
}

pub fn is_rounded_unit(key: Text?) -> Bool { key is some("千円" | "万円" | "百万円" | "億円") }

// Every figure is in one of four units, or has none and adds such figures across its line. The
// difference either way is less than the number of figures, counted in the total's last printed
// place.
pub spec fn is_within_allowance(difference: Amount, places: Int, added: [Term]) -> Bool {
  allowance = added.size * Int(10).power(max(15 - places, 0))
  -allowance < difference.units < allowance and every term in added {
    unit = term.in_added_unit().unit
    unit == "千円" or unit == "万円" or unit == "百万円" or unit == "億円"
  }
}

// How a sum in yen is printed in whole 千円. Both ways treat a minus as they do a plus.
pub type Shortening = round_off | cut_off

pub spec fn in_thousands(yen: Int, way: Shortening) -> Int {
  size = (yen.abs() + if way == :round_off { 500 } else { 0 }) / 1000
  if yen < 0 { -size } else { size }
}

pub spec fn is_shortened(term: Term, yen: Int, way: Shortening) -> Bool {
  term.content is :figure(figure)
    and figure.amount.units == in_thousands(yen, way) * 1_000_000_000_000_000
}

// If a total is the right sum in yen of the figures that it adds, rounding them all, or cutting
// them all off, to whole 千円 never takes it outside the allowance.
pub proof fn right_total_is_allowed(
  check: Check,
  stated: Term,
  terms: [Term],
  yen: [Int],
  way: Shortening,
) {
  require is_check_of(check, stated, terms) and is_shortened(stated, yen.sum(), way)
  require check.added.size == yen.size and every i in 0..yen.size {
    check.added[i].unit == "千円" and is_shortened(check.added[i], yen[i], way)
  }

  claim if check.outcome is :mismatch(_, difference) {
    is_within_allowance(difference, 0, check.added)
  }

  sum_is_near(check.added, yen, way)
}

// Each figure loses at most 500 yen by rounding. By cutting off it loses up to 999, but only toward
// zero, so the figures and their total can't all err the same way.
proof fn sum_is_near(added: [Term], yen: [Int], way: Shortening) {
  require added.size == yen.size and every i in 0..yen.size { is_shortened(added[i], yen[i], way) }

  spec thousands = yen.sum(each => in_thousands(each, way))
  claim added.sum(term => exact_units(term.content)) == thousands * 1_000_000_000_000_000
  claim if yen.size == 1 { thousands == in_thousands(yen.sum(), way) }
  claim if way == :round_off { (yen.sum() - 1000 * thousands).abs() <= 500 * yen.size }
  claim if way == :cut_off {
    lost = yen.sum() - 1000 * thousands
    -999 * (yen.size - if yen.sum() > 0 { 1 } else { 0 })
      <= lost
      <= 999 * (yen.size - if yen.sum() < 0 { 1 } else { 0 })
  }

  if not yen.is_empty() {
    sum_is_near(added[..added.size - 1], yen[..yen.size - 1], way)
  }
}
