// Terms and formulas that the tests share.
import big { Integer }
import ./formula { Formula, Rule }
import ./method { Method }
import ./notation

pub type Index = Int where 0 <= it <= 1_000_000

// With so few values, zeros, repeats and coincidences are common.
pub type Tiny = Int where -2 <= it <= 2

pub const catalan: List<Int> = [1, 1, 2, 5, 14, 42, 132, 429, 1430, 4862, 16_796, 58_786]

pub fn integers(values: [Int]) -> List<Integer> { values.map(value => Integer.from_int(value)) }

// Six unrelated numbers, of up to 1,000 digits.
pub fn large_numbers() -> List<Integer> {
  [2, 3, 5, 7, 11, 13].map(base => Integer.from_int(base).pow(890))
}

pub fn power_of_ten(exponent: Size) -> Integer { Integer.from_int(10).pow(exponent) }

pub fn factorial(n: Int) -> Integer {
  var product = Integer.from_int(1)
  for factor in 2..=n { product = product.mul_int(factor) }
  product
}

pub fn quotient(multiple: Integer, divisor: Integer) -> Integer {
  (multiple.div_rem_truncated(divisor) else panic("the divisor is 0")).quotient
}

// A rule for a(n) = constant(n) / divisor(n).
pub fn closed_form(constant: [Int], divisor: [Int]) -> Rule {
  Rule { constant: integers(constant), divisor: integers(divisor) }
}

// A rule for a(n) = weights[0] * a(n-1) + weights[1] * a(n-2) + ...
pub fn recurrence(seeds: [Int], weights: [Int]) -> Rule {
  Rule {
    seeds: integers(seeds),
    divisor: integers([1]),
    weights: weights.map(weight => integers([weight])),
  }
}

// A rule for a(n) = weight(n) * a(n-1) / divisor(n).
pub fn term_ratio(seeds: [Int], weight: [Int], divisor: [Int]) -> Rule {
  Rule { seeds: integers(seeds), divisor: integers(divisor), weights: [integers(weight)] }
}

pub fn plain(rule: Rule, first_index: Size = 0) -> Formula {
  Formula { first_index, strands: [rule] }
}

// The formula that a method finds, as the notebook would read it.
pub fn found(method: Method, values: [Int], first_index: Size = 0) -> Text {
  notation.write(method.fit(integers(values), first_index) else return "nothing")
}

// The first `count` terms of a formula that always gives integers.
pub fn terms_of(formula: Formula, count: Int) -> List<Integer> {
  var terms = List<Integer>()
  for _ in 0..count {
    terms.push(formula.next(terms) else panic("the formula gives integers"))
  }

  terms
}
