// Fits ratios of polynomials in n, either to the terms or to the steps between them.
import big { Integer }
import ./formula { Rule }
import ./polynomial { Polynomial, Sides }
import ./relation { Column, Table, TooLarge }

// Returns the smallest a(n) = P(n) / Q(n) that leaves a term to spare, unless that's a polynomial.
pub fn fit_rational_function(terms: [Integer], first_index: Size) -> Rule? {
  best = try smallest_ratio(terms, first_index, 0, none, ratio => {
    if_fitting(Rule { constant: ratio.numerator, divisor: ratio.denominator }, terms, first_index)
  })

  if best.divisor.size > 1 { best } else { none }
}

// Returns the smallest a(n) = a(n-1) * P(n) / Q(n) that leaves a term to spare, unless P / Q is a
// constant, which makes it a recurrence.
pub fn fit_term_ratio(terms: [Integer], first_index: Size) -> Rule? {
  // No ratio leads away from 0. So zeros at the start have to be seeds, and any after the first
  // zero at the end would fit every ratio, and mustn't count as terms to spare.
  start = try terms.find_where(term => not term.is_zero())
  end = if terms[start..].find_where(term => term.is_zero()) is some(at) {
    start + at + 1
  } else {
    terms.size
  }

  // The search doesn't see the terms after `end`, and would rebuild every ratio that fits the rest.
  if terms[end..].any(term => not term.is_zero()) { return none }

  seeds = terms[..start + 1]
  best = try smallest_ratio(terms[..end], first_index, seeds.size, 1, ratio => {
    rule = Rule { seeds, weights: [ratio.numerator], divisor: ratio.denominator }
    if_fitting(rule, terms, first_index)
  })

  if best.divisor.size > 1 or best.weights[0].size > 1 { best } else { none }
}

data Ratio { numerator: Polynomial, denominator: Polynomial }

// Solves Q(n) * a(n) = P(n) * a(n - back) for each way of sharing the coefficients between P and Q,
// and returns the smallest solution that has a rule. If `back` is none, the right side is just
// P(n). A solution that's too large to find only matters if there's no smaller one.
fn smallest_ratio(
  terms: [Integer],
  first_index: Size,
  first_row: Size,
  back: Size?,
  rule_for: fn(Ratio) -> Rule?,
) -> Rule? {
  row_count = terms.size - first_row
  var best: Rule? = none, too_large: TooLarge? = none

  // With no more columns than rows, a relation isn't a matter of course.
  var max_columns = row_count, max_numerator_size = row_count
  for denominator_size in 1..row_count {
    numerator_size = min(max_numerator_size, max_columns - denominator_size)
    if numerator_size < 1 { break }

    columns = List.filled_by(denominator_size, power => Column { power, back: 0 })
      + List.filled_by(numerator_size, power => Column { power, back })
    solution = Table { terms, first_index, first_row, columns }.first_relation() catch failure {
      too_large = failure
      max_columns = failure.column_count - 1
      continue
    }

    coefficients = solution else continue

    // P is 0 here, which only fits where Q is 0 too, or a term is.
    if coefficients.size <= denominator_size { break }

    Sides { left, right } = polynomial.move_across(coefficients, denominator_size)
    ratio = Ratio { numerator: right, denominator: left }

    // With a larger Q, only a smaller P can give more than a multiple of this ratio.
    max_numerator_size = ratio.numerator.size - 1
    best = rule_for(ratio) else continue
    too_large = none
    max_columns = coefficients.size - 1
  }

  if too_large is some(failure) { fail failure }
  best
}

// A ratio can solve its equations and still not fit, by being 0 / 0 at some term.
fn if_fitting(take rule: Rule, terms: [Integer], first_index: Size) -> Rule? {
  if rule.fits(terms, first_index) { rule } else { none }
}
