// A method gives up if its formula is too large to find, and only then.
import big { Integer }
import server/scenarios
import ../formula { Formula }
import ../helpers { Tiny, closed_form, integers, large_numbers, power_of_ten, quotient, terms_of }
import ../main { send, with_server }
import ../method { Method }
import ../plain_search
import ../polynomial
import ../relation { TooLarge }

test "a method says so when its formula is too large to find" with scenarios {
  with_server(() => {
    // The zeros make half of the equations trivial, so a recurrence fits any numbers between them.
    expect send("a", "sequence 0 {large_numbers().map(number => "{number} 0").join(" ")}\n")
      == ["gave_up recurrence", "done"]
  })
}

test "a method that gives up doesn't stop the exploring" with scenarios {
  with_server(() => {
    terms = large_numbers().map(number => "{number} 0").join(" ")
    expect send("a", "sequence explore=1 0 {terms}\n") == ["gave_up recurrence", "need 13"]
  })
}

test "a recurrence that misses the last term isn't reported as too large" with scenarios {
  with_server(() => {
    terms = large_numbers().map(number => "0 0 {number}").join(" ")
    expect send("a", "sequence {terms} 0 0\n") == ["gave_up recurrence", "done"]
    expect send("b", "sequence {terms} 0 0 1\n") == ["done"]
  })
}

test "an interleaving with an unexplained strand isn't reported as too large" with scenarios {
  with_server(() => {
    // One strand has a huge recurrence, and the other has no formula. Either may be tried first.
    terms = large_numbers().map(number => "0 1 {number} {number}").join(" ")
    expect send("a", "sequence from={each(0, 1)} {terms} 0 2\n") == ["done"]
  })
}

test "a split whose formula is too large doesn't hide one that works" {
  // With three strands, each has zeros between its terms, and so fits a huge recurrence.
  var rule = helpers.recurrence([2, 3, 5, 7, 11], [1, 0, 0, 0, 1])
  for edit seed in rule.seeds { seed = seed.pow(900) }
  terms = terms_of(Formula { first_index: 0, strands: [closed_form([0], [1]), rule] }, 39)
  expect Method.recurrence.fit(List.filled_by(13, m => terms[3 * m]), 0) fails TooLarge { .. }
  expect Method.interleaving.fit(terms, 0)?.strands.size == 2
}

test "a ratio gives up if its simplest formula is too large" {
  terms = List.filled_by(4, n => power_of_ten(2500 * n))
  expect Method.term_ratio.fit(terms, 0) fails TooLarge { .. }
}

test "a ratio that's too large doesn't hide a simpler one" {
  // These terms read the same backwards, so they also fit ratios of size 29, with huge
  // coefficients.
  zero = Integer.from_int(0)
  quartic = [
    Integer.from_int(2).pow(225),
    zero,
    Integer.from_int(3).pow(142),
    zero,
    Integer.from_int(5).pow(97),
  ]
  divisors = List.filled_by(30, at => polynomial.evaluate(quartic, 2 * at - 29))
  var multiple = Integer.from_int(1)
  for divisor in divisors {
    multiple =
      multiple.mul(quotient(divisor, divisor.magnitude.gcd(multiple.magnitude).to_integer()))
  }

  var terms = divisors.map(divisor => quotient(multiple, divisor))
  expect terms.all(term => "{term}".size <= 1000)
  expect Method.rational_function.fit(terms, 1_000_000)?.size() == 5
}

test "a ratio is found after one that's too large" {
  // The steps are 1 / Q(n), and symmetric, so they also fit a polynomial with huge denominators.
  quadratic = [Integer.from_int(2).pow(3000), Integer.from_int(0), Integer.from_int(3).pow(1900)]
  var terms = integers([1])
  for n in reverse 1..7 {
    terms.insert(0, terms[0].mul(polynomial.evaluate(quadratic, 2 * n - 7)))
  }

  expect Method.term_ratio.fit(terms, 0)?.size() == 4
}

test "a term ratio doesn't give up on terms that go on after reaching 0" {
  terms = List.filled_by(6, n => power_of_ten(2500 * n).mul_int([1, 4, 6, 4, 1, 0][n]))
  expect Method.term_ratio.fit(terms, 0) fails TooLarge { .. }
  expect Method.term_ratio.fit(terms + integers([1]), 0) is none
}

type ZeroCount = Int where 0 <= it <= 2
type LastStep = Int where 3 <= it <= 5
type Ending = List<Tiny> where it.size <= 3

// Giving up shows that a ratio was rebuilt in full, which is the slow part of a search.
test "a ratio that's too large is only given up on if it fits, however the terms start and end" (
  zero_count: ZeroCount,
  last_step: LastStep,
  ending: Ending,
) {
  set_time_limit(120s)
  var terms = integers(List.filled(zero_count, 0) + [1])
  for step in 1..=last_step {
    factor = power_of_ten(2500).mul_int(last_step - step)
    terms.push(terms[terms.size - 1].mul(factor))
  }

  terms.extend(integers(ending))
  if plain_search.smallest(:term_ratio, terms, 0) is none {
    expect Method.term_ratio.fit(terms, 0) is none
  } else {
    expect Method.term_ratio.fit(terms, 0) fails TooLarge { .. }
  }
}

test "the holonomic method says so when its formula is too large to find" with scenarios {
  with_server(() => {
    // A polynomial of degree 5 obeys one equation of order 2 and degree 2.
    terms = List.filled_by(13, n => "{polynomial.evaluate(large_numbers(), n)}").join(" ")
    expect send("a", "sequence {terms}\n").has("gave_up holonomic")
  })
}

test "the holonomic method only gives up if the rule that it would guess is too large" {
  powers = List.filled_by(8, n => power_of_ten(2500 * n))
  expect Method.holonomic.fit(integers([7]) + powers, 0) fails TooLarge { .. }
  expect Method.holonomic.fit(powers, 0) is none
  expect Method.holonomic.fit(integers([7]) + powers + integers([7]), 0) is none
}

// A polynomial obeys many equations with large coefficients, and the terms determine few of them.
test "the holonomic method gives up on a large polynomial just when it has a formula" {
  set_time_limit(120s)
  var terms = List.filled_by(each(11..=13), n => polynomial.evaluate(large_numbers(), n))
  if each(false, true) { terms[terms.size - 1] = terms[terms.size - 1].add_int(1) }

  if plain_search.smallest(:holonomic, terms, 0) is none {
    expect Method.holonomic.fit(terms, 0) is none
  } else {
    expect Method.holonomic.fit(terms, 0) fails TooLarge { .. }
  }
}

// Returns the methods that give up although a plain search finds no formula for them.
fn false_alarms(terms: [Integer], first_index: Size) -> List<Method> {
  Method.all.filter(method => {
    _ = method.fit(terms, first_index) catch TooLarge { .. } {
      return plain_search.smallest(method, terms, first_index) is none
    }

    false
  })
}

// Zeros make some equations trivial, which is how a formula gets to be far larger than its terms.
test "a method only gives up if it has a formula, for any short pattern of zeros and large terms" {
  set_time_limit(120s)
  period = each(2..=4)
  pattern = each(1..1 << period)
  terms = List.filled_by(27, at => {
    Integer.from_int(at + 60).pow(500).add_int(1).mul_int((pattern >> (at % period)) & 1)
  })

  expect false_alarms(terms[..each(1..=terms.size)], 0) == []
}
