// Fits a polynomial by Newton's forward differences.
import big { Integer }
import ./formula { Rule }
import ./polynomial { Polynomial }

// Returns the polynomial of lowest degree through the terms, if that leaves a term to spare.
pub fn fit_polynomial(terms: [Integer], first_index: Size) -> Rule? {
  differences = try leading_differences(terms)

  // a(n) is the sum of differences[j] * binomial(n - first_index, j). This expands that sum by
  // Horner's rule, scaled by the factorial of the degree so that it stays in integers.
  var numerator: Polynomial = [differences[differences.size - 1]], scale = Integer.from_int(1)
  for j in reverse 0..differences.size - 1 {
    scale = scale.mul_int(j + 1)
    numerator = times_linear(numerator, first_index + j)
    numerator[0] = numerator[0].add(differences[j].mul(scale))
  }

  var common = scale.magnitude
  for coefficient in numerator { common = common.gcd(coefficient.magnitude) }
  factor = common.to_integer()
  Rule {
    divisor: [cancel(scale, factor)],
    constant: numerator.map(coefficient => cancel(coefficient, factor)),
  }
}

// Returns the start of each row in the table of differences, down to the last before a row of
// zeros.
fn leading_differences(terms: [Integer]) -> List<Integer>? {
  var leading = List<Integer>(), row = copy terms
  while row.size >= 2 {
    leading.push(row[0])
    row = List.filled_by(row.size - 1, at => row[at + 1].sub(row[at]))
    if row.all(difference => difference.is_zero()) { return leading }
  }

  none
}

// Multiplies a polynomial in n by (n - root).
fn times_linear(coefficients: [Integer], root: Int) -> Polynomial {
  var product: Polynomial = [Integer.from_int(0)]
  product.extend(coefficients)
  for power, coefficient in coefficients {
    product[power] = product[power].sub(coefficient.mul_int(root))
  }

  product
}

fn cancel(multiple: Integer, factor: Integer) -> Integer {
  (multiple.div_rem_truncated(factor) else panic("a factor of a factorial isn't 0")).quotient
}
