import ./helpers { Index, closed_form, found, terms_of }
import ./hidden_formulas { Smalls }

test "an interleaving has the smallest rule for each strand" {
  expect found(:interleaving, [1, 1, 4, 2, 9, 4, 16, 8])
    == "a(2*n) = n^2 + 2*n + 1; a(1) = 1, a(2*n+1) = 2*a(2*n-1)"
  expect found(:interleaving, [1, 0, 2, 0, 6, 0, 24, 0], 1)
    == "a(2*n) = 0; a(1) = 1, a(2*n+1) = (n + 1)*a(2*n-1)"
  expect found(:interleaving, [4, 2, 1, 4, 2, 1], 5) == "a(3*n) = 2; a(3*n+1) = 1; a(3*n+2) = 4"
}

test "of two interleavings with the same size, the one with fewer strands is found" {
  expect found(:interleaving, [-1, 0, -1, 0, 0, 0, 0, 0, 0])
    == "a(0) = -1, a(2) = -1, a(2*n) = 0; a(2*n+1) = 0"
}

test "a tie in a strand goes to the method that's higher in the table" {
  expect found(:recurrence, [4, 1, 0, 0, 0]) == "a(0) = 4, a(1) = 1, a(n) = 0"
  expect found(:interleaving, [4, 7, 1, 7, 0, 7, 0, 7, 0, 7])
    == "a(2*n) = (-n^3 + 9*n^2 - 26*n + 24)/6; a(2*n+1) = 7"
}

test "every strand needs a term to spare" {
  expect found(:interleaving, [0, 5, 0, 7, 0]) == "nothing"
}

test "any interleaving of polynomials is recovered" (
  first: Smalls,
  second: Smalls,
  third: Smalls?,
  first_index: Index,
) {
  var strands: List<Rule> = [closed_form(first, [1]), closed_form(second, [1])]
  if third is some(coefficients) { strands.push(closed_form(coefficients, [1])) }
  hidden = Formula { first_index, strands }
  terms = terms_of(hidden, 60)
  guess =
    Method.interleaving.fit(terms[..10 * strands.size], first_index) else panic("nothing was found")
  expect guess.fits(terms) and guess.size() <= hidden.size()
}
