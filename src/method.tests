import ./formula { Rule }
import ./helpers {
  Index, Tiny, closed_form, found, integers, large_numbers, plain, power_of_ten, quotient, terms_of,
}
import ./plain_search { Shape }
import ./polynomial
import ./relation { TooLarge }

type Small = Int where -9 <= it <= 9
type Smalls = List<Small> where 1 <= it.size <= 5

test "polynomials are found in lowest terms" {
  expect found(:polynomial, [0, 0]) == "a(n) = 0"
  expect found(:polynomial, [1, 4, 9, 16]) == "a(n) = n^2 + 2*n + 1"
  expect found(:polynomial, [1, 4, 9, 16], 1) == "a(n) = n^2"
  expect found(:polynomial, [1, 2, 4, 8, 16, 31], 1)
    == "a(n) = (n^4 - 6*n^3 + 23*n^2 - 18*n + 24)/24"
}

test "a polynomial needs a term to spare" {
  expect found(:polynomial, [7]) == "nothing"
  expect found(:polynomial, [1, 4, 9]) == "nothing"
}

test "any polynomial is recovered from one term more than its size" (
  coefficients: Smalls,
  first_index: Index,
) {
  hidden = plain(closed_form(coefficients, [1]), first_index)
  terms = terms_of(hidden, coefficients.size + 1)
  guess = Method.polynomial.fit(terms, first_index) else panic("nothing was found")
  expect terms_of(guess, 20) == terms_of(hidden, 20)
  expect guess.size() <= hidden.size()
}

test "recurrences are found at their lowest order" {
  expect found(:recurrence, [0, 1, 1, 2, 3]) == "a(0) = 0, a(1) = 1, a(n) = a(n-1) + a(n-2)"
  expect found(:recurrence, [16, -24, 36, -54, 81], 1) == "a(1) = 16, a(n) = -3*a(n-1)/2"
  expect found(:recurrence, [3, 0, 2, 3, 2, 5, 5, 7, 10, 12, 17, 22])
    == "a(0) = 3, a(1) = 0, a(2) = 2, a(n) = a(n-2) + a(n-3)"
}

test "a recurrence can start late" {
  expect found(:recurrence, [1, 1, 2, 4, 8]) == "a(0) = 1, a(1) = 1, a(n) = 2*a(n-1)"
  expect found(:recurrence, [0, 0, 7, 0, 0, 0, 0]) == "a(0) = 0, a(1) = 0, a(2) = 7, a(n) = 0"
}

test "a recurrence needs a term to spare, and has to fit the last one" {
  expect found(:recurrence, [1, 1, 2, 3]) == "nothing"
  expect found(:recurrence, [1, 2, 4, 8, 16, 32, 65]) == "nothing"
}

test "any recurrence is recovered from one term more than its size" (
  seeds: Smalls,
  weights: Smalls,
) {
  order = min(seeds.size, weights.size)
  hidden = plain(helpers.recurrence(seeds, weights[..order]))
  terms = terms_of(hidden, 2 * seeds.size + 1)
  guess = Method.recurrence.fit(terms, 0) else {
    expect terms.all(term => term.is_zero())
    return
  }

  expect terms_of(guess, 30) == terms_of(hidden, 30)
  expect guess.size() <= 2 * seeds.size
}

test "term ratios are found, however the degrees are shared" {
  expect found(:term_ratio, [1, 1, 2, 5, 14]) == "a(0) = 1, a(n) = (4*n - 2)*a(n-1)/(n + 1)"
  expect found(:term_ratio, [1, -1, 8, -216, 13_824, -1_728_000]) == "a(0) = 1, a(n) = -n^3*a(n-1)"
  expect found(:term_ratio, [14_400, 3600, 400, 25, 1], 1) == "a(1) = 14400, a(n) = a(n-1)/n^2"
  expect found(:term_ratio, [1, 1, 2, 5]) == "nothing"
}

test "a term ratio can start or end with zeros" {
  expect found(:term_ratio, [0, 1, 4, 18, 96, 600, 4320])
    == "a(0) = 0, a(1) = 1, a(n) = n^2*a(n-1)/(n - 1)"
  expect found(:term_ratio, [1, 4, 6, 4, 1, 0, 0, 0]) == "a(0) = 1, a(n) = (-n + 5)*a(n-1)/n"
  expect found(:term_ratio, [1, 4, 6, 4, 1, 0, 0, 1]) == "nothing"
  expect found(:term_ratio, [3, 7, 1, 9, 0, 0, 0, 0, 0, 0, 0, 0]) == "nothing"
}

test "a constant ratio after zeros is holonomic one term before it's a recurrence" {
  expect Method.all.filter(method => found(method, [0, 0, 1, 2, 4, 8]) != "nothing") == [:holonomic]
  expect found(:recurrence, [0, 0, 1, 2, 4, 8, 16])
    == "a(0) = 0, a(1) = 0, a(2) = 1, a(n) = 2*a(n-1)"
}

test "rational functions are found" {
  expect found(:rational_function, [60, 30, 20, 15], 1) == "a(n) = 60/n"
  expect found(:rational_function, [0, 30, 40, 45, 48]) == "a(n) = 60*n/(n + 1)"
}

// A rational function whose first `count` terms are integers. No divisor here has a root above 10,
// so it starts later if that's the way to avoid one.
fn hidden_rational(numerator: Smalls, divisor: Smalls, first_index: Index, count: Int) -> Formula {
  var rule = closed_form(numerator, if divisor.all(each => each == 0) { [1] } else { divisor })
  has_pole = List
    .filled_by(count, at => polynomial.evaluate(rule.divisor, first_index + at))
    .any(value => value.is_zero())
  start = if has_pole { 11 } else { first_index }
  for n in start..start + count {
    value = polynomial.evaluate(rule.divisor, n)
    for edit coefficient in rule.constant { coefficient = coefficient.mul(value) }
  }

  plain(rule, start)
}

test "any rational function is recovered from enough terms" (
  numerator: Smalls,
  divisor: Smalls,
  first_index: Index,
) {
  hidden = hidden_rational(numerator, divisor, first_index, 24)
  terms = terms_of(hidden, 24)
  given = terms[..2 * hidden.size()]
  guess = Method.rational_function.fit(given, hidden.first_index)
    else Method.polynomial.fit(given, hidden.first_index)
    else panic("nothing was found")
  expect guess.fits(terms) and guess.size() <= hidden.size()
}

test "a ratio that's too large doesn't hide a simpler one" {
  // These terms read the same backwards, so they also fit ratios of size 29, with huge
  // coefficients.
  zero = Integer.from_int(0)
  quartic = [
    Integer.from_int(2).pow(225),
    zero,
    Integer.from_int(3).pow(142),
    zero,
    Integer.from_int(5).pow(97),
  ]
  divisors = List.filled_by(30, at => polynomial.evaluate(quartic, 2 * at - 29))
  var multiple = Integer.from_int(1)
  for divisor in divisors {
    multiple =
      multiple.mul(quotient(divisor, divisor.magnitude.gcd(multiple.magnitude).to_integer()))
  }

  var terms = divisors.map(divisor => quotient(multiple, divisor))
  expect terms.all(term => "{term}".size <= 1000)
  expect Method.rational_function.fit(terms, 1_000_000)?.size() == 5
}

test "a ratio is found after a larger one that fits" {
  expect found(:polynomial, [20, 20, 18, 15, 12]) == "a(n) = (n^3 - 9*n^2 + 8*n + 120)/6"
  expect found(:rational_function, [20, 20, 18, 15, 12]) == "a(n) = 360/(n^2 - n + 18)"
}

test "a ratio is found after one that's too large" {
  // The steps are 1 / Q(n), and symmetric, so they also fit a polynomial with huge denominators.
  quadratic = [Integer.from_int(2).pow(3000), Integer.from_int(0), Integer.from_int(3).pow(1900)]
  var terms = integers([1])
  for n in reverse 1..7 {
    terms.insert(0, terms[0].mul(polynomial.evaluate(quadratic, 2 * n - 7)))
  }

  expect Method.term_ratio.fit(terms, 0)?.size() == 4
}

test "a ratio gives up if its simplest formula is too large" {
  terms = List.filled_by(4, n => power_of_ten(2500 * n))
  expect Method.term_ratio.fit(terms, 0) fails TooLarge { .. }
}

test "a term ratio doesn't give up on terms that go on after reaching 0" {
  terms = List.filled_by(6, n => power_of_ten(2500 * n).mul_int([1, 4, 6, 4, 1, 0][n]))
  expect Method.term_ratio.fit(terms, 0) fails TooLarge { .. }
  expect Method.term_ratio.fit(terms + integers([1]), 0) is none
}

test "a ratio doesn't repeat another method's formula" {
  expect found(:term_ratio, [1, 2, 4, 8, 16, 32]) == "nothing"
  expect found(:rational_function, [1, 4, 9, 16, 25, 36]) == "nothing"
  expect found(each(Method.term_ratio, :rational_function), [0, 0, 0, 0]) == "nothing"
}

test "a ratio can't excuse a mistyped term by being 0 / 0 there" {
  mistyped = [1, 2, 3, 4, 50, 6, 7, 8, 9, 10, 11, 12]
  expect found(each(Method.term_ratio, :rational_function), mistyped) == "nothing"
}

// A term ratio whose first 20 terms are integers.
fn hidden_term_ratio(weight: Smalls, divisor: Smalls, first_index: Index) -> Rule {
  // This divisor is positive, and the seed is a multiple of all that it will divide by.
  positive = divisor.map(coefficient => coefficient.abs() + 1)
  var rule = helpers.term_ratio([1], weight, positive)
  for n in first_index + 1..first_index + 20 {
    rule.seeds[0] = rule.seeds[0].mul(polynomial.evaluate(rule.divisor, n))
  }

  rule
}

test "any term ratio is recovered from enough terms" (weight: Smalls, divisor: Smalls) {
  rule = hidden_term_ratio(weight, divisor, 0)
  terms = terms_of(plain(rule), 20)
  given = terms[..2 * rule.size()]
  if given.any(term => term.is_zero()) { return }

  guess = Method.term_ratio.fit(given, 0)
    else Method.recurrence.fit(given, 0)
    else panic("nothing was found")
  expect guess.fits(terms) and guess.size() <= rule.size()
}

test "an interleaving has the smallest rule for each strand" {
  expect found(:interleaving, [1, 1, 4, 2, 9, 4, 16, 8])
    == "a(2*n) = n^2 + 2*n + 1; a(1) = 1, a(2*n+1) = 2*a(2*n-1)"
  expect found(:interleaving, [1, 0, 2, 0, 6, 0, 24, 0], 1)
    == "a(2*n) = 0; a(1) = 1, a(2*n+1) = (n + 1)*a(2*n-1)"
  expect found(:interleaving, [4, 2, 1, 4, 2, 1], 5) == "a(3*n) = 2; a(3*n+1) = 1; a(3*n+2) = 4"
}

test "of two interleavings with the same size, the one with fewer strands is found" {
  expect found(:interleaving, [-1, 0, -1, 0, 0, 0, 0, 0, 0])
    == "a(0) = -1, a(2) = -1, a(2*n) = 0; a(2*n+1) = 0"
}

test "a tie in a strand goes to the method that's higher in the table" {
  expect found(:recurrence, [4, 1, 0, 0, 0]) == "a(0) = 4, a(1) = 1, a(n) = 0"
  expect found(:interleaving, [4, 7, 1, 7, 0, 7, 0, 7, 0, 7])
    == "a(2*n) = (-n^3 + 9*n^2 - 26*n + 24)/6; a(2*n+1) = 7"
}

test "every strand needs a term to spare" {
  expect found(:interleaving, [0, 5, 0, 7, 0]) == "nothing"
}

test "any interleaving of polynomials is recovered" (
  first: Smalls,
  second: Smalls,
  third: Smalls?,
  first_index: Index,
) {
  var strands: List<Rule> = [closed_form(first, [1]), closed_form(second, [1])]
  if third is some(coefficients) { strands.push(closed_form(coefficients, [1])) }
  hidden = Formula { first_index, strands }
  terms = terms_of(hidden, 60)
  guess =
    Method.interleaving.fit(terms[..10 * strands.size], first_index) else panic("nothing was found")
  expect guess.fits(terms) and guess.size() <= hidden.size()
}

type Tinies = List<Tiny> where 1 <= it.size <= 14

test "whatever a method returns fits the terms, with one to spare" (
  values: Tinies,
  first_index: Index,
) {
  terms = integers(values)
  for method in Method.all {
    guess = method.fit(terms, first_index) else continue
    expect guess.first_index == first_index and guess.fits(terms) and guess.size() < terms.size
  }
}

test "a split whose formula is too large doesn't hide one that works" {
  // With three strands, each has zeros between its terms, and so fits a huge recurrence.
  var rule = helpers.recurrence([2, 3, 5, 7, 11], [1, 0, 0, 0, 1])
  for edit seed in rule.seeds { seed = seed.pow(900) }
  terms = terms_of(Formula { first_index: 0, strands: [closed_form([0], [1]), rule] }, 39)
  expect Method.recurrence.fit(List.filled_by(13, m => terms[3 * m]), 0) fails TooLarge { .. }
  expect Method.interleaving.fit(terms, 0)?.strands.size == 2
}

fn shape_of(rule: Rule) -> Shape {
  Shape {
    seeds: rule.seeds.size,
    divisor: rule.divisor.size,
    constant: rule.constant.size,
    weights: rule.weights.map(weight => weight.size),
  }
}

// Returns the methods whose formula, or lack of one, isn't what a plain search finds.
fn disagreements(terms: [Integer], first_index: Size) -> List<Method> {
  Method.all.filter(method => {
    expected = plain_search.smallest(method, terms, first_index)
    guess = method.fit(terms, first_index) else return expected is not none
    shapes = guess.strands.map(rule => shape_of(rule))
    expected != shapes or guess.size() != plain_search.size_of(shapes) or not guess.fits(terms)
  })
}

test "the methods agree with a plain search on up to seven terms of -1, 0 and 1" {
  set_time_limit(120s)
  for size in 1..=7 {
    for code in 0..3.pow(size) {
      values = List.filled_by(size, at => code / 3.pow(at) % 3 - 1)
      expect (values, disagreements(integers(values), code % 2)) == (values, [])
    }
  }
}

test "the methods agree with a plain search on any sequence of small terms" (
  values: Tinies,
  first_index: Index,
) {
  expect disagreements(integers(values), first_index) == []
}

// A holonomic rule whose first `count` terms are integers, in the same way as `hidden_term_ratio`.
fn hidden_holonomic(weights: [Few], divisor: Few, first_index: Size, count: Int) -> Rule {
  positive = integers(divisor.map(coefficient => coefficient.abs() + 1))
  var scale = Integer.from_int(1)
  for n in first_index..first_index + count { scale = scale.mul(polynomial.evaluate(positive, n)) }

  Rule {
    seeds: List.filled_by(weights.size, at => scale.mul_int(at + 1)),
    divisor: positive,
    weights: weights.map(weight => integers(weight)),
  }
}

type Few = List<Small> where 1 <= it.size <= 3
data Hidden { method: Method, first: Few, second: Few }
type HiddenStrands = List<Hidden> where 1 <= it.size <= 3
type TermCount = Int where 1 <= it <= 14

fn Hidden.terms(self, first_index: Index, count: TermCount) -> List<Integer> {
  formula = match @method {
    :polynomial | :interleaving => plain(closed_form(@first, [1]), first_index)
    :recurrence => plain(helpers.recurrence(@first, @second.first_items(@first.size)), first_index)
    :term_ratio => plain(hidden_term_ratio(@first, @second, first_index), first_index)
    :rational_function => hidden_rational(@first, @second, first_index, count)
    :holonomic => plain(hidden_holonomic([@first, @second], [1], first_index, count), first_index)
  }

  terms_of(formula, count)
}

test "the methods agree with a plain search on hidden formulas, even with a term mistyped" (
  hidden: HiddenStrands,
  count: TermCount,
  mistyped: TermCount?,
  first_index: Index,
) {
  strands = hidden.map(each => each.terms(first_index, count))
  var terms = List.filled_by(count, at => strands[at % strands.size][at / strands.size])
  if mistyped is some(nth) and nth <= count { terms[nth - 1] = terms[nth - 1].add_int(1) }
  expect disagreements(terms, first_index) == []
}

type Weights = List<Few> where 1 <= it.size <= 3
type Irregular = List<Tiny> where it.size <= 4
type LongerCount = Int where 6 <= it <= 24

// Whether the coefficients have no common factor, and the divisor's leading one is positive.
fn is_in_lowest_terms(rule: Rule) -> Bool {
  var common = big.Nat.zero()
  for coefficient in rule.divisor + rule.weights.join([]) {
    common = common.gcd(coefficient.magnitude)
  }

  common.to_u64() == 1 and rule.divisor.last_where(each => not each.is_zero())?.sign() == 1
}

test "the holonomic method agrees with a plain search on longer terms that start irregularly" (
  weights: Weights,
  divisor: Few,
  irregular: Irregular,
  count: LongerCount,
  mistyped: LongerCount?,
  first_index: Index,
) {
  start = first_index + irregular.size
  var terms = integers(irregular)
    + terms_of(plain(hidden_holonomic(weights, divisor, start, count), start), count)
  if mistyped is some(nth) and nth <= count { terms[nth - 1] = terms[nth - 1].add_int(1) }

  guess = Method.holonomic.fit(terms, first_index)
  expect guess.map(each => each.strands.map(rule => shape_of(rule)))
    == plain_search.smallest(:holonomic, terms, first_index)
  if guess is some(formula) {
    expect formula.fits(terms) and is_in_lowest_terms(formula.strands[0])
  }
}

// Returns the methods that give up although a plain search finds no formula for them.
fn false_alarms(terms: [Integer], first_index: Size) -> List<Method> {
  Method.all.filter(method => {
    _ = method.fit(terms, first_index) catch TooLarge { .. } {
      return plain_search.smallest(method, terms, first_index) is none
    }

    false
  })
}

// Zeros make some equations trivial, which is how a formula gets to be far larger than its terms.
test "a method only gives up if it has a formula, for any short pattern of zeros and large terms" {
  set_time_limit(120s)
  period = each(2..=4)
  pattern = each(1..1 << period)
  terms = List.filled_by(27, at => {
    Integer.from_int(at + 60).pow(500).add_int(1).mul_int((pattern >> (at % period)) & 1)
  })

  expect false_alarms(terms[..each(1..=terms.size)], 0) == []
}

type ZeroCount = Int where 0 <= it <= 2
type LastStep = Int where 3 <= it <= 5
type Ending = List<Tiny> where it.size <= 3

// Giving up shows that a ratio was rebuilt in full, which is the slow part of a search.
test "a ratio that's too large is only given up on if it fits, however the terms start and end" (
  zero_count: ZeroCount,
  last_step: LastStep,
  ending: Ending,
) {
  set_time_limit(120s)
  var terms = integers(List.filled(zero_count, 0) + [1])
  for step in 1..=last_step {
    factor = power_of_ten(2500).mul_int(last_step - step)
    terms.push(terms[terms.size - 1].mul(factor))
  }

  terms.extend(integers(ending))
  if plain_search.smallest(:term_ratio, terms, 0) is none {
    expect Method.term_ratio.fit(terms, 0) is none
  } else {
    expect Method.term_ratio.fit(terms, 0) fails TooLarge { .. }
  }
}

// A polynomial obeys many equations with large coefficients, and the terms determine few of them.
test "the holonomic method gives up on a large polynomial just when it has a formula" {
  set_time_limit(120s)
  var terms = List.filled_by(each(11..=13), n => polynomial.evaluate(large_numbers(), n))
  if each(false, true) { terms[terms.size - 1] = terms[terms.size - 1].add_int(1) }

  if plain_search.smallest(:holonomic, terms, 0) is none {
    expect Method.holonomic.fit(terms, 0) is none
  } else {
    expect Method.holonomic.fit(terms, 0) fails TooLarge { .. }
  }
}
