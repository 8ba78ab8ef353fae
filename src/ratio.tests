import ./helpers { Index, found, plain, terms_of }
import ./hidden_formulas { Smalls, hidden_rational, hidden_term_ratio }
import ./method { Method }

test "rational functions are found" {
  expect found(:rational_function, [60, 30, 20, 15], 1) == "a(n) = 60/n"
  expect found(:rational_function, [0, 30, 40, 45, 48]) == "a(n) = 60*n/(n + 1)"
}

test "a ratio is found after a larger one that fits" {
  expect found(:polynomial, [20, 20, 18, 15, 12]) == "a(n) = (n^3 - 9*n^2 + 8*n + 120)/6"
  expect found(:rational_function, [20, 20, 18, 15, 12]) == "a(n) = 360/(n^2 - n + 18)"
}

test "any rational function is recovered from enough terms" (
  numerator: Smalls,
  divisor: Smalls,
  first_index: Index,
) {
  hidden = hidden_rational(numerator, divisor, first_index, 24)
  terms = terms_of(hidden, 24)
  given = terms[..2 * hidden.size()]
  guess = Method.rational_function.fit(given, hidden.first_index)
    else Method.polynomial.fit(given, hidden.first_index)
    else panic("nothing was found")
  expect guess.fits(terms) and guess.size() <= hidden.size()
}

test "term ratios are found, however the degrees are shared" {
  expect found(:term_ratio, [1, 1, 2, 5, 14]) == "a(0) = 1, a(n) = (4*n - 2)*a(n-1)/(n + 1)"
  expect found(:term_ratio, [1, -1, 8, -216, 13_824, -1_728_000]) == "a(0) = 1, a(n) = -n^3*a(n-1)"
  expect found(:term_ratio, [14_400, 3600, 400, 25, 1], 1) == "a(1) = 14400, a(n) = a(n-1)/n^2"
  expect found(:term_ratio, [1, 1, 2, 5]) == "nothing"
}

test "a term ratio can start or end with zeros" {
  expect found(:term_ratio, [0, 1, 4, 18, 96, 600, 4320])
    == "a(0) = 0, a(1) = 1, a(n) = n^2*a(n-1)/(n - 1)"
  expect found(:term_ratio, [1, 4, 6, 4, 1, 0, 0, 0]) == "a(0) = 1, a(n) = (-n + 5)*a(n-1)/n"
  expect found(:term_ratio, [1, 4, 6, 4, 1, 0, 0, 1]) == "nothing"
  expect found(:term_ratio, [3, 7, 1, 9, 0, 0, 0, 0, 0, 0, 0, 0]) == "nothing"
}

test "any term ratio is recovered from enough terms" (weight: Smalls, divisor: Smalls) {
  rule = hidden_term_ratio(weight, divisor, 0)
  terms = terms_of(plain(rule), 20)
  given = terms[..2 * rule.size()]
  if given.any(term => term.is_zero()) { return }

  guess = Method.term_ratio.fit(given, 0)
    else Method.recurrence.fit(given, 0)
    else panic("nothing was found")
  expect guess.fits(terms) and guess.size() <= rule.size()
}

test "a ratio doesn't repeat another method's formula" {
  expect found(:term_ratio, [1, 2, 4, 8, 16, 32]) == "nothing"
  expect found(:rational_function, [1, 4, 9, 16, 25, 36]) == "nothing"
  expect found(each(Method.term_ratio, :rational_function), [0, 0, 0, 0]) == "nothing"
}

test "a ratio can't excuse a mistyped term by being 0 / 0 there" {
  mistyped = [1, 2, 3, 4, 50, 6, 7, 8, 9, 10, 11, 12]
  expect found(each(Method.term_ratio, :rational_function), mistyped) == "nothing"
}
