import ./helpers { closed_form, plain, recurrence, term_ratio }

test "a closed form has only the signs and parentheses that it needs" {
  expect write(plain(closed_form([0], [1]))) == "a(n) = 0"
  expect write(plain(closed_form([-1], [1]))) == "a(n) = -1"
  expect write(plain(closed_form([1, -3, 0, -1], [1]))) == "a(n) = -n^3 - 3*n + 1"
  expect write(plain(closed_form([0, 1, 1], [2]))) == "a(n) = (n^2 + n)/2"
  expect write(plain(closed_form([3600], [0, 0, 1]))) == "a(n) = 3600/n^2"
  expect write(plain(closed_form([60, 1], [0, 2]))) == "a(n) = (n + 60)/(2*n)"
}

test "a rule that looks back starts with its seeds" {
  expect write(plain(recurrence([0, 1, -4], [1, 0, -2]), 5))
    == "a(5) = 0, a(6) = 1, a(7) = -4, a(n) = a(n-1) - 2*a(n-3)"
  expect write(plain(recurrence([7], [0]))) == "a(0) = 7, a(n) = 0"
  expect write(plain(term_ratio([1], [0, -1], [1]))) == "a(0) = 1, a(n) = -n*a(n-1)"
  expect write(plain(term_ratio([1], [-2, 4], [1, 1])))
    == "a(0) = 1, a(n) = (4*n - 2)*a(n-1)/(n + 1)"
}

test "each strand of an interleaving names its own terms" {
  strands = [recurrence([5, 6], [1, 1]), closed_form([0, 1], [1]), recurrence([3], [2])]
  expect write(Formula { first_index: 1, strands }).split_text("; ").list() == [
    "a(3) = 5, a(6) = 6, a(3*n) = a(3*n-3) + a(3*n-6)",
    "a(3*n+1) = n",
    "a(2) = 3, a(3*n+2) = 2*a(3*n-1)",
  ]
}
