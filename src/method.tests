// Compares the methods with a plain search. Each method's examples are beside its own file.
import ./formula { Rule }
import ./helpers {
  Index, Tiny, closed_form, found, integers, large_numbers, plain, power_of_ten, quotient, terms_of,
}
import ./hidden_formulas { FewSmalls, Hidden, TermCount, hidden_holonomic }
import ./plain_search { Shape }
import ./polynomial
import ./relation { TooLarge }

test "a ratio that's too large doesn't hide a simpler one" {
  // These terms read the same backwards, so they also fit ratios of size 29, with huge
  // coefficients.
  zero = Integer.from_int(0)
  quartic = [
    Integer.from_int(2).pow(225),
    zero,
    Integer.from_int(3).pow(142),
    zero,
    Integer.from_int(5).pow(97),
  ]
  divisors = List.filled_by(30, at => polynomial.evaluate(quartic, 2 * at - 29))
  var multiple = Integer.from_int(1)
  for divisor in divisors {
    multiple =
      multiple.mul(quotient(divisor, divisor.magnitude.gcd(multiple.magnitude).to_integer()))
  }

  var terms = divisors.map(divisor => quotient(multiple, divisor))
  expect terms.all(term => "{term}".size <= 1000)
  expect Method.rational_function.fit(terms, 1_000_000)?.size() == 5
}

test "a ratio is found after one that's too large" {
  // The steps are 1 / Q(n), and symmetric, so they also fit a polynomial with huge denominators.
  quadratic = [Integer.from_int(2).pow(3000), Integer.from_int(0), Integer.from_int(3).pow(1900)]
  var terms = integers([1])
  for n in reverse 1..7 {
    terms.insert(0, terms[0].mul(polynomial.evaluate(quadratic, 2 * n - 7)))
  }

  expect Method.term_ratio.fit(terms, 0)?.size() == 4
}

test "a ratio gives up if its simplest formula is too large" {
  terms = List.filled_by(4, n => power_of_ten(2500 * n))
  expect Method.term_ratio.fit(terms, 0) fails TooLarge { .. }
}

test "a term ratio doesn't give up on terms that go on after reaching 0" {
  terms = List.filled_by(6, n => power_of_ten(2500 * n).mul_int([1, 4, 6, 4, 1, 0][n]))
  expect Method.term_ratio.fit(terms, 0) fails TooLarge { .. }
  expect Method.term_ratio.fit(terms + integers([1]), 0) is none
}

type Tinies = List<Tiny> where 1 <= it.size <= 14

test "whatever a method returns fits the terms, with one to spare" (
  values: Tinies,
  first_index: Index,
) {
  terms = integers(values)
  for method in Method.all {
    guess = method.fit(terms, first_index) else continue
    expect guess.first_index == first_index and guess.fits(terms) and guess.size() < terms.size
  }
}

test "a split whose formula is too large doesn't hide one that works" {
  // With three strands, each has zeros between its terms, and so fits a huge recurrence.
  var rule = helpers.recurrence([2, 3, 5, 7, 11], [1, 0, 0, 0, 1])
  for edit seed in rule.seeds { seed = seed.pow(900) }
  terms = terms_of(Formula { first_index: 0, strands: [closed_form([0], [1]), rule] }, 39)
  expect Method.recurrence.fit(List.filled_by(13, m => terms[3 * m]), 0) fails TooLarge { .. }
  expect Method.interleaving.fit(terms, 0)?.strands.size == 2
}

fn shape_of(rule: Rule) -> Shape {
  Shape {
    seeds: rule.seeds.size,
    divisor: rule.divisor.size,
    constant: rule.constant.size,
    weights: rule.weights.map(weight => weight.size),
  }
}

// Returns the methods whose formula, or lack of one, isn't what a plain search finds.
fn disagreements(terms: [Integer], first_index: Size) -> List<Method> {
  Method.all.filter(method => {
    expected = plain_search.smallest(method, terms, first_index)
    guess = method.fit(terms, first_index) else return expected is not none
    shapes = guess.strands.map(rule => shape_of(rule))
    expected != shapes or guess.size() != plain_search.size_of(shapes) or not guess.fits(terms)
  })
}

test "the methods agree with a plain search on up to seven terms of -1, 0 and 1" {
  set_time_limit(120s)
  for size in 1..=7 {
    for code in 0..3.pow(size) {
      values = List.filled_by(size, at => code / 3.pow(at) % 3 - 1)
      expect (values, disagreements(integers(values), code % 2)) == (values, [])
    }
  }
}

test "the methods agree with a plain search on any sequence of small terms" (
  values: Tinies,
  first_index: Index,
) {
  expect disagreements(integers(values), first_index) == []
}

type HiddenStrands = List<Hidden> where 1 <= it.size <= 3

test "the methods agree with a plain search on hidden formulas, even with a term mistyped" (
  hidden: HiddenStrands,
  count: TermCount,
  mistyped: TermCount?,
  first_index: Index,
) {
  strands = hidden.map(each => each.terms(first_index, count))
  var terms = List.filled_by(count, at => strands[at % strands.size][at / strands.size])
  if mistyped is some(nth) and nth <= count { terms[nth - 1] = terms[nth - 1].add_int(1) }
  expect disagreements(terms, first_index) == []
}

type Weights = List<FewSmalls> where 1 <= it.size <= 3
type Irregular = List<Tiny> where it.size <= 4
type LongerCount = Int where 6 <= it <= 24

// Whether the coefficients have no common factor, and the divisor's leading one is positive.
fn is_in_lowest_terms(rule: Rule) -> Bool {
  var common = big.Nat.zero()
  for coefficient in rule.divisor + rule.weights.join([]) {
    common = common.gcd(coefficient.magnitude)
  }

  common.to_u64() == 1 and rule.divisor.last_where(each => not each.is_zero())?.sign() == 1
}

test "the holonomic method agrees with a plain search on longer terms that start irregularly" (
  weights: Weights,
  divisor: FewSmalls,
  irregular: Irregular,
  count: LongerCount,
  mistyped: LongerCount?,
  first_index: Index,
) {
  start = first_index + irregular.size
  var terms = integers(irregular)
    + terms_of(plain(hidden_holonomic(weights, divisor, start, count), start), count)
  if mistyped is some(nth) and nth <= count { terms[nth - 1] = terms[nth - 1].add_int(1) }

  guess = Method.holonomic.fit(terms, first_index)
  expect guess.map(each => each.strands.map(rule => shape_of(rule)))
    == plain_search.smallest(:holonomic, terms, first_index)
  if guess is some(formula) {
    expect formula.fits(terms) and is_in_lowest_terms(formula.strands[0])
  }
}

// Returns the methods that give up although a plain search finds no formula for them.
fn false_alarms(terms: [Integer], first_index: Size) -> List<Method> {
  Method.all.filter(method => {
    _ = method.fit(terms, first_index) catch TooLarge { .. } {
      return plain_search.smallest(method, terms, first_index) is none
    }

    false
  })
}

// Zeros make some equations trivial, which is how a formula gets to be far larger than its terms.
test "a method only gives up if it has a formula, for any short pattern of zeros and large terms" {
  set_time_limit(120s)
  period = each(2..=4)
  pattern = each(1..1 << period)
  terms = List.filled_by(27, at => {
    Integer.from_int(at + 60).pow(500).add_int(1).mul_int((pattern >> (at % period)) & 1)
  })

  expect false_alarms(terms[..each(1..=terms.size)], 0) == []
}

type ZeroCount = Int where 0 <= it <= 2
type LastStep = Int where 3 <= it <= 5
type Ending = List<Tiny> where it.size <= 3

// Giving up shows that a ratio was rebuilt in full, which is the slow part of a search.
test "a ratio that's too large is only given up on if it fits, however the terms start and end" (
  zero_count: ZeroCount,
  last_step: LastStep,
  ending: Ending,
) {
  set_time_limit(120s)
  var terms = integers(List.filled(zero_count, 0) + [1])
  for step in 1..=last_step {
    factor = power_of_ten(2500).mul_int(last_step - step)
    terms.push(terms[terms.size - 1].mul(factor))
  }

  terms.extend(integers(ending))
  if plain_search.smallest(:term_ratio, terms, 0) is none {
    expect Method.term_ratio.fit(terms, 0) is none
  } else {
    expect Method.term_ratio.fit(terms, 0) fails TooLarge { .. }
  }
}

// A polynomial obeys many equations with large coefficients, and the terms determine few of them.
test "the holonomic method gives up on a large polynomial just when it has a formula" {
  set_time_limit(120s)
  var terms = List.filled_by(each(11..=13), n => polynomial.evaluate(large_numbers(), n))
  if each(false, true) { terms[terms.size - 1] = terms[terms.size - 1].add_int(1) }

  if plain_search.smallest(:holonomic, terms, 0) is none {
    expect Method.holonomic.fit(terms, 0) is none
  } else {
    expect Method.holonomic.fit(terms, 0) fails TooLarge { .. }
  }
}
