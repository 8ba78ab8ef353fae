// Fits ratios of polynomials in n, either to the terms or to the steps between them.
import big { Integer }
import ./formula { Rule }
import ./polynomial { Sides }
import ./relation { Column, Table, TooLarge }

// Returns the smallest a(n) = P(n) / Q(n) that leaves a term to spare, unless that's a polynomial.
pub fn fit_rational_function(terms: [Integer], first_index: Size) -> Rule? {
  equations = Equations { terms, first_index, seed_count: 0, factor: :one }
  best = try equations.smallest_ratio(sides => {
    if_fitting(Rule { divisor: sides.left, constant: sides.right }, terms, first_index)
  })

  if best.divisor.size > 1 { best } else { none }
}

// Returns the smallest a(n) = a(n-1) * P(n) / Q(n) that leaves a term to spare, unless P / Q is a
// constant, which makes it a recurrence.
pub fn fit_term_ratio(terms: [Integer], first_index: Size) -> Rule? {
  // No ratio leads away from 0, so zeros can only come before all the other terms, or after them.
  // Those before are seeds. Of those after, only the first counts, as the rest would fit any ratio.
  first = try terms.find_where(term => not term.is_zero())
  last = try terms.find_last_where(term => not term.is_zero())
  if terms[first..last].any(term => term.is_zero()) { return none }
  seeds = terms[..first + 1]
  counted = terms.first_items(last + 2)

  equations = Equations {
    terms: counted,
    first_index,
    seed_count: seeds.size,
    factor: :previous_term,
  }

  best = try equations.smallest_ratio(sides => {
    if_fitting(Rule { seeds, divisor: sides.left, weights: [sides.right] }, terms, first_index)
  })

  if best.divisor.size > 1 or best.weights[0].size > 1 { best } else { none }
}

// Q(n) * a(n) = P(n) * factor, at each term after the seeds.
data Equations { terms: [Integer], first_index: Size, seed_count: Size, factor: Factor }

table Factor    | back: Size? {
  one           | none
  previous_term | 1
}

// A ratio with this many coefficients. It has no rule if they're too large to find.
data Candidate { size: Size, rule: Rule? }

// Solves the equations for each way of sharing the coefficients between P and Q, and returns the
// smallest solution that has a rule. One that's too large to find only matters if there's no
// smaller one.
fn Equations.smallest_ratio(self, rule_for: fn(Sides) -> Rule?) -> Rule? {
  row_count = @terms.size - @seed_count
  var best: Candidate? = none, max_numerator_size = row_count
  for denominator_size in 1..row_count {
    // With no more coefficients than rows, a solution isn't a matter of course.
    max_size = if best is some(rival) { rival.size - 1 } else { row_count }
    numerator_size = min(max_numerator_size, max_size - denominator_size)
    if numerator_size < 1 { break }

    solution = @table(denominator_size, numerator_size).first_relation() catch too_large {
      best = Candidate { size: too_large.column_count, rule: none }
      continue
    }

    coefficients = solution else continue

    // P is 0 here, which only fits where Q is 0 too, or a term is.
    if coefficients.size <= denominator_size { break }

    // With a larger Q, only a smaller P can give more than a multiple of this ratio.
    sides = polynomial.move_across(coefficients, denominator_size)
    max_numerator_size = sides.right.size - 1
    if rule_for(sides) is some(rule) { best = Candidate { size: coefficients.size, rule } }
  }

  smallest = try best
  smallest.rule else fail TooLarge { column_count: smallest.size }
}

// A column for each of Q's coefficients, and then for each of P's.
fn Equations.table(self, denominator_size: Size, numerator_size: Size) -> Table {
  columns = List.filled_by(denominator_size, power => Column { power, back: 0 })
    + List.filled_by(numerator_size, power => Column { power, back: @factor.back })
  Table { terms: @terms, first_index: @first_index, first_row: @seed_count, columns }
}

// A ratio can solve its equations and still not fit, by being 0 / 0 at some term.
fn if_fitting(take rule: Rule, terms: [Integer], first_index: Size) -> Rule? {
  if rule.fits(terms, first_index) { rule } else { none }
}
