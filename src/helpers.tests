import big { Integer }
import ./formula { Formula, Rule }

pub fn integers(values: [Int]) -> List<Integer> { values.map(value => Integer.from_int(value)) }

// A rule for a(n) = constant(n) / divisor(n).
pub fn closed_form(constant: [Int], divisor: [Int]) -> Rule {
  Rule { constant: integers(constant), divisor: integers(divisor) }
}

// A rule for a(n) = weights[0] * a(n-1) + weights[1] * a(n-2) + ...
pub fn recurrence(seeds: [Int], weights: [Int]) -> Rule {
  Rule {
    seeds: integers(seeds),
    divisor: integers([1]),
    weights: weights.map(weight => integers([weight])),
  }
}

// A rule for a(n) = weight(n) * a(n-1) / divisor(n).
pub fn term_ratio(seeds: [Int], weight: [Int], divisor: [Int]) -> Rule {
  Rule { seeds: integers(seeds), divisor: integers(divisor), weights: [integers(weight)] }
}

pub fn plain(rule: Rule, first_index: Size = 0) -> Formula {
  Formula { first_index, strands: [rule] }
}
