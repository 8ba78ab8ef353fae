import ./helpers { closed_form, integers, plain, recurrence, term_ratio }

// Both of these start 1, 2, 4. Doubling goes on with 8, and the quadratic with 7.
fn doubling() -> Formula { plain(recurrence([1], [2])) }
fn quadratic() -> Formula { plain(closed_form([2, 1, 1], [2])) }

fn Inquiry.admit(edit self, formula: Formula) -> Guess {
  @propose(:polynomial, formula) else panic("the formula doesn't fit")
}

fn Inquiry.supply(edit self, term: Int) -> List<Guess> { @add_term(Integer.from_int(term)) }

test "a formula that misses a term, or starts elsewhere, never stands" {
  var inquiry = Inquiry(0, 1, integers([1, 2, 4, 8]))
  expect inquiry.propose(:polynomial, quadratic()) is none
  expect inquiry.propose(:polynomial, plain(recurrence([1], [2]), 1)) is none
  expect inquiry.simplest() is none and not inquiry.needs_term()
}

test "a fresh term refutes one guess and tests another" {
  var inquiry = Inquiry(0, 1, integers([1, 2, 4]))
  larger = inquiry.admit(quadratic())
  smaller = inquiry.admit(doubling())
  expect inquiry.simplest() == smaller and inquiry.needs_term()

  expect inquiry.supply(7) == [smaller]
  expect inquiry.simplest() == larger and inquiry.is_tested(larger) and not inquiry.needs_term()
  expect inquiry.predictions(larger, 3) == integers([11, 16, 22])
}

test "a tie goes to the method that's higher in the table, whichever guessed first" {
  ranking: List<Method> = [
    :polynomial,
    :recurrence,
    :term_ratio,
    :rational_function,
    :interleaving,
    :holonomic,
  ]
  higher = each(0..5)
  lower = each(higher + 1..6)
  var inquiry = Inquiry(0, 1, integers([1, 2, 4]))
  for rank in each([higher, lower], [lower, higher]) {
    expect inquiry.propose(ranking[rank], doubling()) is not none
  }

  expect inquiry.simplest()?.method == ranking[higher]
}

test "a term that came before a guess doesn't test it" {
  var inquiry = Inquiry(0, 1, integers([1, 2, 4]))
  _ = inquiry.supply(8)
  guess = inquiry.admit(doubling())
  expect not inquiry.is_tested(guess)
  _ = inquiry.supply(16)
  expect inquiry.is_tested(guess)
}

test "each strand has to pass the required number of tests" {
  var inquiry = Inquiry(0, 2, integers([5, 8]))
  strands = [closed_form([5], [1]), closed_form([8], [1])]
  guess = inquiry.admit(Formula { first_index: 0, strands })
  for term in [5, 8, 5, 8] {
    expect not inquiry.is_tested(guess)
    expect inquiry.supply(term) == []
  }

  expect inquiry.is_tested(guess)
}

test "predictions stop before a fraction" {
  var inquiry = Inquiry(0, 1, integers([24, 12]))
  guess = inquiry.admit(plain(term_ratio([24], [1], [2])))
  expect inquiry.predictions(guess, 10) == integers([6, 3])
}
