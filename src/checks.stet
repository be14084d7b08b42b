// Compares a printed total with the values that it covers.
import ./amount { Amount }
import ./area { Area }
import ./content { Content }
import ./text { key_of }

// A nonempty cell that a total covers. For a ditto mark, `content` is what it stands for.
pub data Term { at: Area, content: Content }

// `difference` is the printed total less the sum.
pub type Outcome =
  | agrees(sum: Amount)
  | mismatch(sum: Amount, difference: Amount)
  | unreadable(sum: Amount)  // The total isn't a number.
  | nothing_to_add           // No term is a number, so there's no sum, not even zero.

// `left_out` has the terms that aren't numbers, or are in another unit than the total.
pub data Check { outcome: Outcome, added: List<Term>, left_out: List<Term> }

pub fn check(stated: Content, terms: [Term]) -> Check {
  // Every term is either added or listed as left out, and only numbers are added.
  claim result.added == terms.filter(term => can_add(term.content, stated))
  claim result.left_out == terms.filter(term => not can_add(term.content, stated))
  claim every term in result.added { term.content is :figure(_) }
  claim is_exact(result.outcome, stated, result.added)

  added = terms.filter(term => can_add(term.content, stated))
  left_out = terms.filter(term => not can_add(term.content, stated))
  Check { outcome: compare(stated, added), added, left_out }
}

// A total agrees just when it's the sum, and otherwise the difference makes up the whole gap.
spec fn is_exact(outcome: Outcome, stated: Content, added: [Term]) -> Bool {
  total = added.sum(term => exact_units(term.content))
  match outcome {
    :nothing_to_add => added.is_empty()
    :unreadable(sum) => not added.is_empty() and sum.units == total and stated is not :figure(_)
    :agrees(sum) => not added.is_empty()
      and sum.units == total
      and stated is :figure(figure)
      and figure.amount.units == total
    :mismatch(sum, difference) => not added.is_empty()
      and sum.units == total
      and difference.units != 0
      and stated is :figure(figure)
      and figure.amount.units == total + difference.units
  }
}

spec fn exact_units(content: Content) -> Int {
  if content is :figure(figure) { figure.amount.units } else { 0 }
}

fn can_add(term: Content, stated: Content) -> Bool {
  // A number is left out only if it and the total have different units written beside them.
  claim if term is :figure(figure) and not result {
    figure.unit is some(unit)
      and stated is :figure(total)
      and total.unit is some(other)
      and key_of(unit) != key_of(other)
  }

  :figure(figure) = term else return false
  :figure(total) = stated else return true
  (some(unit), some(total_unit)) = (figure.unit, total.unit) else return true
  key_of(unit) == key_of(total_unit)
}

fn compare(stated: Content, added: [Term]) -> Outcome {
  claim is_exact(result, stated, added)

  if added.is_empty() { return :nothing_to_add }
  var units: i128 = 0
  for term in added {
    :figure(figure) = term.content else panic("only numbers are added")
    units += figure.amount.units
  }

  sum = Amount { units }
  :figure(total) = stated else return :unreadable(sum)
  difference = Amount { units: total.amount.units - units }
  if difference.units == 0 { :agrees(sum) } else { :mismatch(sum, difference) }
}
