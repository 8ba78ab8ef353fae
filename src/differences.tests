import ./helpers { Index, closed_form, found, plain, terms_of }
import ./hidden_formulas { Smalls }
import ./method { Method }

test "polynomials are found in lowest terms" {
  expect found(:polynomial, [0, 0]) == "a(n) = 0"
  expect found(:polynomial, [1, 4, 9, 16]) == "a(n) = n^2 + 2*n + 1"
  expect found(:polynomial, [1, 4, 9, 16], 1) == "a(n) = n^2"
  expect found(:polynomial, [1, 2, 4, 8, 16, 31], 1)
    == "a(n) = (n^4 - 6*n^3 + 23*n^2 - 18*n + 24)/24"
}

test "a polynomial needs a term to spare" {
  expect found(:polynomial, [7]) == "nothing"
  expect found(:polynomial, [1, 4, 9]) == "nothing"
}

test "any polynomial is recovered from one term more than its size" (
  coefficients: Smalls,
  first_index: Index,
) {
  hidden = plain(closed_form(coefficients, [1]), first_index)
  terms = terms_of(hidden, coefficients.size + 1)
  guess = Method.polynomial.fit(terms, first_index) else panic("nothing was found")
  expect terms_of(guess, 20) == terms_of(hidden, 20)
  expect guess.size() <= hidden.size()
}
