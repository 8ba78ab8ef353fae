// Makes formulas from drawn numbers, for the methods to find again.
import big { Integer }
import ./formula { Formula, Rule }
import ./helpers { Index, closed_form, integers, plain, terms_of }
import ./method { Method }
import ./polynomial

pub type Small = Int where -9 <= it <= 9
pub type Smalls = List<Small> where 1 <= it.size <= 5
pub type FewSmalls = List<Small> where 1 <= it.size <= 3
pub type TermCount = Int where 1 <= it <= 14

// A rational function whose first `count` terms are integers. No divisor here has a root above 10,
// so it starts later if that's the way to avoid one.
pub fn hidden_rational(
  numerator: Smalls,
  divisor: Smalls,
  first_index: Index,
  count: Int,
) -> Formula {
  var rule = closed_form(numerator, if divisor.all(each => each == 0) { [1] } else { divisor })
  has_pole = List
    .filled_by(count, at => polynomial.evaluate(rule.divisor, first_index + at))
    .any(value => value.is_zero())
  start = if has_pole { 11 } else { first_index }
  for n in start..start + count {
    value = polynomial.evaluate(rule.divisor, n)
    for edit coefficient in rule.constant { coefficient = coefficient.mul(value) }
  }

  plain(rule, start)
}

// A term ratio whose first 20 terms are integers.
pub fn hidden_term_ratio(weight: Smalls, divisor: Smalls, first_index: Index) -> Rule {
  // This divisor is positive, and the seed is a multiple of all that it will divide by.
  positive = divisor.map(coefficient => coefficient.abs() + 1)
  var rule = helpers.term_ratio([1], weight, positive)
  for n in first_index + 1..first_index + 20 {
    rule.seeds[0] = rule.seeds[0].mul(polynomial.evaluate(rule.divisor, n))
  }

  rule
}

// A holonomic rule whose first `count` terms are integers, in the same way as `hidden_term_ratio`.
pub fn hidden_holonomic(
  weights: [FewSmalls],
  divisor: FewSmalls,
  first_index: Size,
  count: Int,
) -> Rule {
  positive = integers(divisor.map(coefficient => coefficient.abs() + 1))
  var scale = Integer.from_int(1)
  for n in first_index..first_index + count { scale = scale.mul(polynomial.evaluate(positive, n)) }

  Rule {
    seeds: List.filled_by(weights.size, at => scale.mul_int(at + 1)),
    divisor: positive,
    weights: weights.map(weight => integers(weight)),
  }
}

pub data Hidden { method: Method, first: FewSmalls, second: FewSmalls }

pub fn Hidden.terms(self, first_index: Index, count: TermCount) -> List<Integer> {
  formula = match @method {
    :polynomial | :interleaving => plain(closed_form(@first, [1]), first_index)
    :recurrence => plain(helpers.recurrence(@first, @second.first_items(@first.size)), first_index)
    :term_ratio => plain(hidden_term_ratio(@first, @second, first_index), first_index)
    :rational_function => hidden_rational(@first, @second, first_index, count)
    :holonomic => plain(hidden_holonomic([@first, @second], [1], first_index, count), first_index)
  }

  terms_of(formula, count)
}
