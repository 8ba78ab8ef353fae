import ./helpers { closed_form, integers, plain, recurrence, term_ratio }

test "a formula fits its own terms, and no others" {
  (formula, values) = each(
    (plain(closed_form([0, 1, 1], [2])), [0, 1, 3, 6, 10, 15]),
    (plain(closed_form([60], [0, 1]), 1), [60, 30, 20, 15, 12, 10]),
    (plain(recurrence([1, 1], [1, 2])), [1, 1, 3, 5, 11, 21]),
    (plain(term_ratio([1], [-2, 4], [1, 1])), [1, 1, 2, 5, 14, 42]),
    (
      Formula { first_index: 1, strands: [closed_form([0, -1], [1]), recurrence([3], [2])] },
      [3, -1, 6, -2, 12, -3],
    ),
  )
  var terms = integers(values)
  expect formula.fits(terms)

  at = each(0..6)
  terms[at] = terms[at].add_int(1)
  expect not formula.fits(terms)
}

test "a fraction is never rounded to a term" {
  halving = plain(term_ratio([6], [1], [2]))
  expect halving.next(integers([6])) == Integer.from_int(3)
  expect halving.next(integers([6, 3])) is none
  expect not halving.fits(integers([6, 3, each(1, 2)]))
}

test "zero divided by zero gives no term" {
  formula = plain(closed_form([-1, 1], [-1, 1]))
  expect formula.fits(integers([1]))
  expect not formula.fits(integers([1, each(0, 1)]))
}

test "a huge term that is off by one doesn't fit" {
  formula = plain(recurrence([1], [1_000_000_007]))
  var terms = List.filled_by(40, n => Integer.from_int(1_000_000_007).pow(n))
  expect formula.fits(terms)
  terms[39] = terms[39].add_int(1)
  expect not formula.fits(terms)
}

test "a formula's size is how many numbers were fitted" {
  expect plain(closed_form([0, 1, 1], [2])).size() == 3
  expect plain(recurrence([1, 1], [1, 1])).size() == 4
  expect plain(term_ratio([1], [-2, 4], [1, 1])).size() == 4
  expect Formula { first_index: 0, strands: [closed_form([5], [1]), recurrence([3], [2])] }.size()
    == 3
}
