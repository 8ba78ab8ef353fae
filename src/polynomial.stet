// Polynomials with integer coefficients.
import big { Integer }

// The coefficients, starting with the constant one. With none, the polynomial is 0.
pub type Polynomial = List<Integer>

pub spec fn value_at(coefficients: [Integer], x: Int) -> Int {
  if coefficients.size == 0 {
    0
  } else {
    coefficients[0].value() + x * value_at(coefficients[1..], x)
  }
}

pub fn evaluate(coefficients: [Integer], x: Int) -> Integer {
  claim result.value() == value_at(coefficients, x)

  var total = Integer.from_int(0)
  for coefficient in reverse coefficients { total = total.mul_int(x).add(coefficient) }

  total
}
