// Fits a linear recurrence with constant coefficients.
import big { Integer }
import ./formula { Rule }
import ./relation { Column, Table }

// Returns the recurrence of lowest order, if that leaves a term to spare.
pub fn fit(terms: [Integer], first_index: Size) -> Rule? {
  if terms.size < 3 { return none }

  // A relation of lower order stops short of the last terms, so it still has to be checked. One
  // that's too large to check is looked for again at its own order, where it has to reach them.
  coefficients = try (lowest_relation(terms, first_index, (terms.size - 1) / 2) catch failure {
    lowest_relation(terms, first_index, failure.column_count - 1)
  })

  // Order 0 says that every term is 0, which is a polynomial.
  order = coefficients.size - 1
  if order == 0 { return none }

  rule = Rule {
    seeds: terms[..order],
    divisor: [coefficients[order]],
    weights: List.filled_by(order, back => [coefficients[order - 1 - back].neg()]),
  }

  if rule.fits(terms, first_index) { rule } else { none }
}

// With the oldest term in the first column, a recurrence of order k shows as a relation among the
// first k + 1 columns.
fn lowest_relation(terms: [Integer], first_index: Size, max_order: Size) -> List<Integer>? {
  columns = List.filled_by(max_order + 1, at => Column { power: 0, back: max_order - at })
  Table { terms, first_index, first_row: max_order, columns }.first_relation()
}
