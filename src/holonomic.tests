import server/scenarios
import ./helpers { catalan, found, integers, plain, quotient }
import ./main { answer_in, answer_without_id, guesses_in, send, spaced, with_server }
import ./notation

const motzkin: List<Int> = [1, 1, 2, 4, 9, 21, 51, 127, 323, 835, 2188, 5798]
const motzkin_rule = "a(n) = ((2*n + 1)*a(n-1) + (3*n - 3)*a(n-2))/(n + 2)"
const derangements: List<Int> = [1, 0, 1, 2, 9, 44, 265, 1854, 14_833]

test "a rule is in lowest terms, and each polynomial counts at the highest degree" {
  expect found(:holonomic, motzkin) == "a(0) = 1, a(1) = 1, {motzkin_rule}"
  expect found(:holonomic, derangements)
    == "a(0) = 1, a(1) = 0, a(n) = (n - 1)*a(n-1) + (n - 1)*a(n-2)"
  expect fit(integers(each(motzkin, derangements)), 0)?.size() == 7
}

test "a rule needs two terms to spare, and later zeros don't count" {
  expect found(:holonomic, derangements[..8]) == "nothing"
  expect found(:holonomic, [
    1, 0, 1, 0, 5, 0, 61, 0, 1385, 0, 50_521, 0, 2_702_765, 0, 199_360_981, 0,
  ]) == "nothing"

  pairings = [1, 0, 1, 0, 3, 0, 15, 0, 105, 0, 945, 0, 10_395, 0, 135_135]
  expect found(:holonomic, pairings) == "a(0) = 1, a(1) = 0, a(n) = (n - 1)*a(n-2)"
  expect found(:holonomic, pairings[..14]) == "nothing"
}

test "up to three starting terms can be irregular" {
  expect found(:holonomic, [0, 0, 1, 2, 4, 8]) == "a(0) = 0, a(1) = 0, a(2) = 1, a(n) = 2*a(n-1)"
  expect found(:holonomic, [1, 1, 1, 3, 12, 60, 360, 2520], 1)
    == "a(1) = 1, a(2) = 1, a(3) = 1, a(n) = (n - 1)*a(n-1)"
  expect found(:holonomic, [7, 5, 3, 1, 2, 4, 8])
    == "a(0) = 7, a(1) = 5, a(2) = 3, a(3) = 1, a(n) = 2*a(n-1)"

  // An equation of order 2 with a zero for P2 would have room for the fourth.
  expect found(:holonomic, [9, 7, 5, 3, 1, 2, 4, 8, 16]) == "nothing"
}

test "a recurrence or a term ratio is left to its own method, and no larger rule is guessed" {
  expect found(:holonomic, catalan) == "nothing"
  expect found(:holonomic, [0, 1, 1, 2, 3, 5, 8, 13, 21, 34, 55, 89]) == "nothing"
}

test "a mistyped term isn't excused by Q being 0 there" {
  var values = List.filled_by(16, n => 1 << n)
  values[each(8, 15)] += 1
  expect found(:holonomic, values) == "nothing"
}

// The terms of n^degree * a(n) = a(n-1) + a(n-order), scaled so that they're integers.
fn terms_with(order: Size, degree: Size, count: Size) -> List<Integer> {
  var scale = Integer.from_int(1)
  for n in 1..count { scale = scale.mul(Integer.from_int(n).pow(degree)) }

  var terms = List.filled_by(order, at => scale.mul_int(at * at + 1))
  for n in order..count {
    total = terms[n - 1].add(terms[n - order])
    terms.push(quotient(total, Integer.from_int(n).pow(degree)))
  }

  terms
}

test "the order and the degree go up to 10" {
  expect fit(terms_with(10, 1, 40), 0)?.size() == 31
  expect fit(terms_with(11, 1, 40), 0) is none
  expect fit(terms_with(2, 10, 40), 0)?.size() == 34
  expect fit(terms_with(2, 11, 40), 0) is none
}

test "terms that are multiples of the primes don't hide a rule" {
  var terms = integers(motzkin)
  for prime in relation.trial_primes(terms) + [134_217_689, 134_217_649, 134_217_617] {
    terms = terms.map(term => term.mul_int(prime))
  }

  rule = fit(terms, 0) else panic("nothing was found")
  expect notation.write(plain(rule)).ends_with(motzkin_rule)
}

test "the Motzkin numbers have a holonomic formula, which outlasts their polynomial"
    with scenarios {
  with_server(() => {
    formula = "holonomic a(0) = 1, a(1) = 1, {motzkin_rule}"
    opened = send("a", "sequence {spaced(motzkin)}\n")
    guesses = guesses_in(opened)
    expect opened.size == 3 and opened.last() == "need 12"
    expect guesses[0] == formula and guesses[1].starts_with("polynomial")

    lines = send("a", "term 12 15511\n")
    expect lines[0].starts_with("retract") and answer_without_id(lines) == "tested {formula}"
    expect lines[3..5] == ["predict 13 41835", "predict 14 113634"]
  })
}

test "the derangements are only guessed with two terms to spare" with scenarios {
  with_server(() => {
    formula = "holonomic a(0) = 1, a(1) = 0, a(n) = (n - 1)*a(n-1) + (n - 1)*a(n-2)"
    expect send("a", "sequence {spaced(derangements)}\n") == ["guess 1 {formula}", "need 9"]
    expect answer_in(send("a", "term 9 133496\n")) == "answer 1 tested {formula}"
    expect send("b", "sequence {spaced(derangements[..8])}\n") == ["done"]
  })
}

test "a holonomic formula can start irregularly" with scenarios {
  with_server(() => {
    expect send("a", "sequence 0 0 1 2 4 8\n")
      == ["guess 1 holonomic a(0) = 0, a(1) = 0, a(2) = 1, a(n) = 2*a(n-1)", "need 6"]
    expect send("b", "sequence from=1 1 1 1 3 12 60 360 2520\n")
      == ["guess 1 holonomic a(1) = 1, a(2) = 1, a(3) = 1, a(n) = (n - 1)*a(n-1)", "need 9"]
  })
}

test "there's no holonomic guess for a term ratio, the partitions or a fit to zeros"
    with scenarios {
  with_server(() => {
    expect send("a", "sequence {spaced(catalan)}\n")
      == ["guess 1 term_ratio a(0) = 1, a(n) = (4*n - 2)*a(n-1)/(n + 1)", "need 12"]
    expect send("b", "sequence 1 1 2 3 5 7 11 15 22 30 42 56\n") == ["done"]
    expect send("c", "sequence 1 0 1 0 5 0 61 0 1385 0 50521 0 2702765 0 199360981 0\n") == ["done"]
  })
}

test "a strand can be holonomic" with scenarios {
  with_server(() => {
    formula =
      "interleaving a(0) = 1, a(2) = 0, a(2*n) = (n - 1)*a(2*n-2) + (n - 1)*a(2*n-4); a(2*n+1) = n"
    expect send("a", "sequence 1 0 0 1 1 2 2 3 9 4 44 5 265 6 1854 7 14833 8\n")
      == ["guess 1 {formula}", "need 18"]
    expect send("a", "term 18 133496\n") == ["need 19"]
    expect answer_in(send("a", "term 19 9\n")) == "answer 1 tested {formula}"
  })
}

test "a holonomic formula gives no term where Q is 0" with scenarios {
  with_server(() => {
    // After its first term, this is 1 / (10 - n), scaled.
    opening = "sequence 7 280 315 360 420 504 630 840\n"
    formula = "holonomic a(0) = 7, a(1) = 280, a(n) = (n - 11)*a(n-1)/(n - 10)"
    expect send("a", opening + "stop\n") == [
      "guess 1 {formula}",
      "need 8",
      "answer 1 untested {formula}",
      "predict 8 1260",
      "predict 9 2520",
      "predict 10 none",
      "done",
    ]
    expect send("b", "sequence 7 280 315 360 420 504 630 840 1260 2520\nterm 10 0\n").last_items(2)
      == ["retract 1 10 none", "done"]
  })
}
