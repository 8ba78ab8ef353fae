// Polynomials with integer coefficients.
import big { Integer }

// The coefficients, starting with the constant one. With none, the polynomial is 0.
pub type Polynomial = List<Integer>

pub spec fn value_at(coefficients: [Integer], x: Int) -> Int {
  if coefficients.size == 0 {
    0
  } else {
    coefficients[0].value() + x * value_at(coefficients[1..], x)
  }
}

pub fn evaluate(coefficients: [Integer], x: Int) -> Integer {
  claim result.value() == value_at(coefficients, x)

  var total = Integer.from_int(0)
  for coefficient in reverse coefficients { total = total.mul_int(x).add(coefficient) }

  total
}

pub data Sides { left: Polynomial, right: List<Integer> }

// Turns Q + R = 0 into Q = -R, scaled so that Q's leading coefficient is positive. Q has the first
// `left_size` coefficients, and R the rest. Both keep their leading zeros.
pub fn move_across(coefficients: [Integer], left_size: Size) -> Sides {
  left = coefficients[..left_size]
  sign = (left.last_where(each => not each.is_zero()) else panic("Q isn't 0")).sign()
  Sides {
    left: left.map(each => each.mul_int(sign)),
    right: coefficients[left_size..].map(each => each.mul_int(-sign)),
  }
}
