// Compares a printed total with the values that it covers.
import ./amount { Amount }
import ./area { Area }
import ./content { Content }
import ./units { Unit, is_unit_of_money }

// A total, or a nonempty cell that it covers. For a ditto mark, `content` is what it stands for.
// `unit` is the key of its unit, wherever the sheet states that, and `spelling` is only for
// messages. A total across a line may have an `added_unit` in place of one.
pub data Term {
  at: Area,
  content: Content,
  unit: Text?,
  has_digit: Bool,
  spelling: Text? = none,
  added_unit: Unit? = none,
}

pub fn Term.in_added_unit(self) -> Term {
  (none, some(added)) = (@unit, @added_unit) else return self
  Term { ..self, unit: added.key, spelling: added.text }
}

// Whether it's text that a person might have added, such as 20※ or 1万2千.
pub fn Term.may_hide_figure(self) -> Bool { @has_digit and @content is not :figure(_) }

fn Term.is_money(self) -> Bool { @unit is some(key) and is_unit_of_money(key) }

// Lists the units of money that the terms have, if there's more than one.
pub fn different_money(terms: [Term]) -> Text? {
  claim (result is not none) == has_different_money(terms)

  first = try terms.first_where(term => term.is_money())
  if not terms.any(term => term.unit != first.unit and term.is_money()) { return none }

  var spellings = Map<Text?, Text?>()
  for term in terms {
    if term.is_money() and not spellings.has(term.unit) { spellings[term.unit] = term.spelling }
  }

  spellings.filter_map((_, spelling) => spelling).join(", ")
}

pub spec fn has_different_money(terms: [Term]) -> Bool {
  any one in terms {
    any other in terms {
      one.unit is some(first)
        and other.unit is some(second)
        and is_unit_of_money(first)
        and is_unit_of_money(second)
        and first != second
    }
  }
}

// `difference` is the printed total less the sum.
pub type Outcome =
  | agrees(sum: Amount)
  | mismatch(sum: Amount, difference: Amount)
  | unreadable(sum: Amount)  // The total isn't a number.
  | nothing_to_add           // No term is a number, so there's no sum, not even zero.

// `left_out` has the terms that aren't numbers, or are in another unit than the total.
pub data Check { outcome: Outcome, added: List<Term>, left_out: List<Term> }

pub fn Check.sum(self) -> Amount? {
  match @outcome {
    :agrees(sum) | :mismatch(sum, _) | :unreadable(sum) => sum
    :nothing_to_add => none
  }
}

pub fn check(stated: Term, terms: [Term]) -> Check {
  // Every term is either added or listed as left out, and only numbers are added.
  claim result.added == terms.filter(term => can_add(term, stated))
  claim result.left_out == terms.filter(term => not can_add(term, stated))
  claim every term in result.added { term.content is :figure(_) }
  claim is_exact(result.outcome, stated.content, result.added)

  claim is_check_of(result, stated, terms)

  // A total that has a unit never has a figure of another unit in its sum.
  claim every term in result.added {
    if stated.unit is some(unit) and term.unit is some(other) { other == unit }
  }

  added = terms.filter(term => can_add(term, stated))
  left_out = terms.filter(term => not can_add(term, stated))
  Check { outcome: compare(stated.content, added), added, left_out }
}

// The check adds each of the terms that's a figure and isn't in another unit than the total, lists
// all the others, and has the exact outcome.
pub spec fn is_check_of(check: Check, stated: Term, terms: [Term]) -> Bool {
  check.added == terms.filter(term => belongs_in_sum(term, stated))
    and check.left_out == terms.filter(term => not belongs_in_sum(term, stated))
    and is_exact(check.outcome, stated.content, check.added)
}

spec fn belongs_in_sum(term: Term, stated: Term) -> Bool {
  units_differ = term.unit is some(unit) and stated.unit is some(other) and unit != other
  term.content is :figure(_) and not units_differ
}

// A total agrees just when it's the sum, and otherwise the difference makes up the whole gap.
spec fn is_exact(outcome: Outcome, stated: Content, added: [Term]) -> Bool {
  total = added.sum(term => exact_units(term.content))
  match outcome {
    :nothing_to_add => added.is_empty()
    :unreadable(sum) => not added.is_empty() and sum.units == total and stated is not :figure(_)
    :agrees(sum) => not added.is_empty()
      and sum.units == total
      and stated is :figure(figure)
      and figure.amount.units == total
    :mismatch(sum, difference) => not added.is_empty()
      and sum.units == total
      and difference.units != 0
      and stated is :figure(figure)
      and figure.amount.units == total + difference.units
  }
}

pub spec fn exact_units(content: Content) -> Int {
  if content is :figure(figure) { figure.amount.units } else { 0 }
}

fn can_add(term: Term, stated: Term) -> Bool {
  // A number is left out only if it and the total both have units, and these differ.
  claim if term.content is :figure(_) and not result {
    term.unit is some(unit) and stated.unit is some(other) and unit != other
  }

  term.content is :figure(_)
    and (term.unit is none or stated.unit is none or term.unit == stated.unit)
}

fn compare(stated: Content, added: [Term]) -> Outcome {
  claim is_exact(result, stated, added)

  if added.is_empty() { return :nothing_to_add }
  var units: i128 = 0
  for term in added {
    :figure(figure) = term.content else panic("only numbers are added")
    units += figure.amount.units
  }

  sum = Amount { units }
  :figure(total) = stated else return :unreadable(sum)
  difference = Amount { units: total.amount.units - units }
  if difference.units == 0 { :agrees(sum) } else { :mismatch(sum, difference) }
}
