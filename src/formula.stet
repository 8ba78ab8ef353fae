// What a formula means. Every method proposes formulas in this one form, so that one exact check
// decides whether any of them is right.
import big { Integer }
import ./polynomial { Polynomial, evaluate, value_at }

// A sequence b that starts with `seeds`, and from there on obeys
//
//     divisor(m) * b(m) = constant(m) + weights[0](m) * b(m-1) + weights[1](m) * b(m-2) + ...
pub data Rule {
  seeds: List<Integer> = [],
  divisor: Polynomial,
  constant: Polynomial = [],
  weights: List<Polynomial> = [],
} where weights.size <= seeds.size

// A sequence a that starts at a(first_index). With k strands, a(k*m + r) is b(m) in strand r, so a
// formula that isn't an interleaving has one strand.
pub data Formula { first_index: Size, strands: List<Rule> } where strands.size >= 1

// How many terms come before a strand's first, where `stride` strands take turns.
pub fn strand_start(first_index: Int, stride: Int, strand: Int) -> Int {
  (strand - first_index).floor_mod(stride)
}

// What the terms in `earlier` contribute to the next one, where a strand has every `stride`th term.
spec fn weighted_sum(weights: [Polynomial], m: Int, earlier: [Integer], stride: Int) -> Int {
  if weights.size == 0 { return 0 }
  at = earlier.size - weights.size * stride
  term = if 0 <= at < earlier.size { earlier[at].value() } else { 0 }
  weighted_sum(weights[..weights.size - 1], m, earlier, stride)
    + value_at(weights[weights.size - 1], m) * term
}

// Whether the formula says that `term` follows the terms in `earlier`. Where its divisor is 0, it
// says nothing, even if the equation holds.
pub spec fn Formula.gives(self, earlier: [Integer], term: Int) -> Bool {
  stride = @strands.size
  n = @first_index + earlier.size
  rule = @strands[n % stride]
  step = earlier.size / stride
  if step < rule.seeds.size { return term == rule.seeds[step].value() }

  m = n / stride
  divisor = value_at(rule.divisor, m)
  divisor != 0
    and divisor * term
      == value_at(rule.constant, m) + weighted_sum(rule.weights, m, earlier, stride)
}

pub spec fn Formula.reproduces(self, terms: [Integer]) -> Bool {
  every at in 0..terms.size { @gives(terms[..at], terms[at].value()) }
}

// Returns the term that follows `earlier`, or none if the formula gives no integer there.
pub fn Formula.next(self, earlier: [Integer]) -> Integer? {
  claim if result is some(term) { @gives(earlier, term.value()) }

  // This ranges over Integers, since `every term: Int` would only cover terms of 64 bits.
  claim every term: Integer {
    if @gives(earlier, term.value()) { result is some(found) and found.value() == term.value() }
  }

  stride = @strands.size
  n = @first_index + earlier.size
  rule = @strands[n % stride]
  step = earlier.size / stride
  if step < rule.seeds.size { return rule.seeds[step] }

  m = n / stride
  total = evaluate(rule.constant, m).add(add_weighted(rule.weights, m, earlier, stride))
  divide_exactly(total, evaluate(rule.divisor, m))
}

fn add_weighted(weights: [Polynomial], m: Int, earlier: [Integer], stride: Size) -> Integer {
  require stride >= 1, weights.size * stride <= earlier.size
  claim result.value() == weighted_sum(weights, m, earlier, stride)

  var total = Integer.from_int(0)
  for back, weight in weights {
    total = total.add(evaluate(weight, m).mul(earlier[earlier.size - (back + 1) * stride]))
  }

  total
}

fn divide_exactly(total: Integer, divisor: Integer) -> Integer? {
  claim if result is some(quotient) {
    divisor.value() != 0 and divisor.value() * quotient.value() == total.value()
  }

  claim every quotient: Integer {
    if divisor.value() != 0 and divisor.value() * quotient.value() == total.value() {
      result is some(found) and found.value() == quotient.value()
    }
  }

  division = try total.div_rem_truncated(divisor)
  if division.remainder.is_zero() { division.quotient } else { none }
}

pub fn Formula.predicts(self, earlier: [Integer], term: Integer) -> Bool {
  claim result == @gives(earlier, term.value())

  predicted = @next(earlier)
  predicted is some(found) and found.sub(term).is_zero()
}

pub fn Formula.fits(self, terms: [Integer]) -> Bool {
  claim result == @reproduces(terms)

  for at, term in terms {
    if not @predicts(terms[..at], term) { return false }
  }

  true
}

// Whether the rule fits the terms as a formula's only strand.
pub fn Rule.fits(self, terms: [Integer], first_index: Size) -> Bool {
  Formula { first_index, strands: [self] }.fits(terms)
}

// How many numbers were fitted. The divisor's first coefficient doesn't count, as scaling the whole
// equation changes nothing.
pub fn Rule.size(self) -> Int {
  @seeds.size + @divisor.size - 1 + @constant.size + @weights.sum(weight => weight.size)
}

pub fn Formula.size(self) -> Int { @strands.sum(rule => rule.size()) }
