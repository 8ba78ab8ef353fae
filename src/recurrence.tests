import ./helpers { found, plain, terms_of }
import ./hidden_formulas { Smalls }
import ./method { Method }

test "recurrences are found at their lowest order" {
  expect found(:recurrence, [0, 1, 1, 2, 3]) == "a(0) = 0, a(1) = 1, a(n) = a(n-1) + a(n-2)"
  expect found(:recurrence, [16, -24, 36, -54, 81], 1) == "a(1) = 16, a(n) = -3*a(n-1)/2"
  expect found(:recurrence, [3, 0, 2, 3, 2, 5, 5, 7, 10, 12, 17, 22])
    == "a(0) = 3, a(1) = 0, a(2) = 2, a(n) = a(n-2) + a(n-3)"
}

test "a recurrence can start late" {
  expect found(:recurrence, [1, 1, 2, 4, 8]) == "a(0) = 1, a(1) = 1, a(n) = 2*a(n-1)"
  expect found(:recurrence, [0, 0, 7, 0, 0, 0, 0]) == "a(0) = 0, a(1) = 0, a(2) = 7, a(n) = 0"
}

test "a constant ratio after zeros is holonomic one term before it's a recurrence" {
  expect Method.all.filter(method => found(method, [0, 0, 1, 2, 4, 8]) != "nothing") == [:holonomic]
  expect found(:recurrence, [0, 0, 1, 2, 4, 8, 16])
    == "a(0) = 0, a(1) = 0, a(2) = 1, a(n) = 2*a(n-1)"
}

test "a recurrence needs a term to spare, and has to fit the last one" {
  expect found(:recurrence, [1, 1, 2, 3]) == "nothing"
  expect found(:recurrence, [1, 2, 4, 8, 16, 32, 65]) == "nothing"
}

test "any recurrence is recovered from one term more than its size" (
  seeds: Smalls,
  weights: Smalls,
) {
  order = min(seeds.size, weights.size)
  hidden = plain(helpers.recurrence(seeds, weights[..order]))
  terms = terms_of(hidden, 2 * seeds.size + 1)
  guess = Method.recurrence.fit(terms, 0) else {
    expect terms.all(term => term.is_zero())
    return
  }

  expect terms_of(guess, 30) == terms_of(hidden, 30)
  expect guess.size() <= 2 * seeds.size
}
