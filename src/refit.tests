import tasks
import ./helpers { Tiny, catalan, integers, large_numbers }

// How many of the last terms the method's guess can do without.
fn reusable(method: Method, values: [Int], limit: Size = 50, first_index: Size = 0) -> Int {
  terms = integers(values)
  formula = method.fit(terms, first_index) else panic("the method has no guess")
  terms.size - (fewest_terms(method, formula, terms, limit) else terms.size)
}

test "a guess does without as many terms as it can, up to the limit" {
  limit = each(0, 1, 6, 7, 8, 12, 50)
  expect reusable(:term_ratio, catalan, limit) == min(limit, 7)
}

test "a guess needs its terms to spare" {
  expect reusable(:polynomial, [7, 7]) == 0
  expect reusable(:polynomial, [1, 2, 4, 8, 16, 31]) == 0
  expect reusable(:polynomial, [1, 2, 4, 8, 16, 31, 57]) == 1
  expect reusable(:holonomic, [1, 0, 1, 2, 9, 44, 265, 1854, 14_833]) == 0
  expect reusable(:holonomic, [1, 0, 1, 2, 9, 44, 265, 1854, 14_833, 133_496]) == 1
}

test "an interleaving needs the terms that any of its strands does" {
  first_index = each(0, 1)
  expect reusable(:interleaving, [9, 0, 9, 1, 9, 4, 9, 9], 50, first_index) == 0
  expect reusable(:interleaving, [9, 0, 9, 1, 9, 4, 9, 9, 9], 50, first_index) == 1
}

test "a term that ruled out a simpler formula was needed" {
  // Two strands explain the first ten terms, and only the last one makes it three.
  expect reusable(:interleaving, [0, 1, 1, 1, 0, 0, 1, 0, 0, 0, 1]) == 0
}

test "a rival that came and went doesn't hide an earlier fit" {
  // Nine terms give this formula, ten give one with three strands, and eleven give this one again.
  values = [0, 2, 1, 0, 2, 0, 2, 2, 0, 6, -5, 12]
  expect [1, 2, 3, 4].map(limit => reusable(:interleaving, values, limit)) == [1, 1, 3, 3]
}

test "a strand that turns holonomic is still the same guess" {
  // The first strand starts as a recurrence, and is written the same once it's holonomic.
  strand = [5, 1, 0, 2, 0, 4, 0, 8, 0, 16, 0, 32]
  values = List.filled_by(24, at => [strand[at / 2], (at / 2).pow(3) + 7][at % 2])
  expect Method.interleaving.fit(integers(values[..13]), 0)?.size() == 10
  expect Method.interleaving.fit(integers(values), 0)?.size() == 9
  expect reusable(:interleaving, values) == 11
}

test "a method that gives up hasn't made the guess" {
  terms = large_numbers().flat_map(number => integers([0]) + [number]) + integers([0])
  expect Method.recurrence.fit(terms, 0) fails TooLarge { .. }
  expect not guesses(:recurrence, helpers.plain(helpers.recurrence([0], [1])), terms)
}

test "a search that's interrupted says so, and doesn't pass for one that found nothing" {
  expect tasks.within(1s, () => {
    _ = tasks.sleep(2s)
    reusable(:polynomial, [7, 7, 7])
  }) fails Interrupted {}
}

type FirstTerms = List<Tiny> where 2 <= it.size <= 10
type UpToEight = Int where 0 <= it <= 8

test "no count that's skipped would have given the guess" (
  values: FirstTerms,
  extra: UpToEight,
  first_index: UpToEight,
) {
  for method in Method.all {
    var terms = integers(values)
    start = method.fit(terms, first_index) else continue
    for _ in 0..extra { terms.push(start.next(terms) else break) }

    formula = method.fit(terms, first_index) else continue
    counts = List.filled_by(terms.size, count => count)
    expect fewest_terms(method, formula, terms, 50)
      == counts.first_where(count => guesses(method, formula, terms[..count]))
  }
}
