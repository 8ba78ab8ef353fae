import ./helpers { integers, power_of_ten }

// Looks for x and y with x * a(n-1) + y * a(n) = 0.
fn ratio_of(terms: [Integer]) -> List<Integer>? {
  columns = [Column { power: 0, back: 1 }, Column { power: 0, back: 0 }]
  Table { terms, first_index: 0, first_row: 1, columns }.first_relation()
}

expect previous_prime((1 << 27) + 1) == largest_prime

test "a relation uses the fewest columns, in lowest terms" {
  powers = List.filled_by(4, power => Column { power, back: none })
  columns = [Column { power: 0, back: 0 }] + powers
  triangles = integers([6, 10, 15, 21, 28])
  expect Table { terms: triangles, first_index: 3, first_row: 0, columns }.first_relation()
    == integers([-2, 0, 1, 1])
}

test "independent columns have no relation" { expect ratio_of(integers([4, 6, 10])) is none }

test "unlucky primes neither fake a relation nor hide one" {
  prime = each(largest_prime, previous_prime(largest_prime))
  expect ratio_of(integers([1, 2, 4 + prime])) is none
  expect ratio_of(integers([prime, 0, prime])) is none
  expect ratio_of(integers([prime, 1_000_000 * prime])) == integers([-1_000_000, 1])
  expect ratio_of(integers([prime, 1])) == integers([-1, prime])
}

test "any fraction is rebuilt from its residues" (top: i32, bottom: u32) {
  (first, second) = (Int(bottom) + 1, Int(top))
  common = first.gcd(second)
  expect ratio_of(integers([first, second])) == integers([-second / common, first / common])
}

test "coefficients may have 2,000 digits, and far larger ones are reported" {
  first = power_of_ten(2000).sub_int(1)
  second = Integer.from_int(2).pow(6643)
  expect ratio_of([first, second]) == [second.neg(), first]
  expect ratio_of([first, second.shl(400)]) fails TooLarge { column_count: 2 }
}

test "unlucky primes don't use up the room for large coefficients" {
  var first = power_of_ten(1900)
  for prime in leading_primes[..8] { first = first.mul_int(prime) }
  second = first.add_int(1)
  expect ratio_of([first, second]) == [second.neg(), first]
}

// Whether there's just one x * a(n) + y * a(n-1) + z * a(n-2) = 0, and its x isn't 0.
fn has_sole_recurrence(values: [Int], primes: [Int]) -> Bool {
  columns = List.filled_by(3, back => Column { power: 0, back })
  terms = integers(values)
  Table { terms, first_index: 0, first_row: 2, columns }.has_sole_relation(
    primes,
    (residues, _) => residues[0] != 0,
  )
}

test "a relation is sole only if there's no other, and it's usable" {
  primes = [largest_prime]
  expect has_sole_recurrence([1, 1, 2, 3, 5, 8], primes)
  expect has_sole_recurrence([7, 1, 2, 4, 8, 16], primes)
  expect not has_sole_recurrence([1, 1, 2, 3, 5, 9], primes)
  expect not has_sole_recurrence([1, 2, 4, 8, 16, 32], primes)
  expect not has_sole_recurrence([1, 2, 4, 8, 16, 31], primes)
}

test "one lucky prime is enough to tell whether a relation is sole" {
  primes = each([101, largest_prime], [largest_prime, 101])
  expect has_sole_recurrence([101, 101, 202, 303, 505, 808], primes)
  expect not has_sole_recurrence([1, 1, 2, 3, 5, 8 + 101], primes)
}

test "trial primes are in range, and change with the terms" (values: [Int]) {
  primes = trial_primes(integers(values))
  expect primes.all(
    prime => 1 << 25 < prime <= largest_prime and prime % 2 == 1 and is_odd_prime(prime)
  )
  expect trial_primes(integers(values + primes)) != primes
}
