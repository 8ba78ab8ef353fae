import ./helpers { integers }

// Looks for x and y with x * a(n-1) + y * a(n) = 0.
fn ratio_of(terms: [Integer]) -> List<Integer>? {
  columns = [Column { power: 0, back: 1 }, Column { power: 0, back: 0 }]
  Table { terms, first_index: 0, first_row: 1, columns }.first_relation()
}

expect previous_prime((1 << 27) + 1) == largest_prime

test "a relation uses the fewest columns, in lowest terms" {
  powers = List.filled_by(4, power => Column { power, back: none })
  columns = [Column { power: 0, back: 0 }] + powers
  triangles = integers([6, 10, 15, 21, 28])
  expect Table { terms: triangles, first_index: 3, first_row: 0, columns }.first_relation()
    == integers([-2, 0, 1, 1])
}

test "independent columns have no relation" { expect ratio_of(integers([4, 6, 10])) is none }

test "unlucky primes neither fake a relation nor hide one" {
  prime = each(largest_prime, previous_prime(largest_prime))
  expect ratio_of(integers([1, 2, 4 + prime])) is none
  expect ratio_of(integers([prime, 0, prime])) is none
  expect ratio_of(integers([prime, 1_000_000 * prime])) == integers([-1_000_000, 1])
  expect ratio_of(integers([prime, 1])) == integers([-1, prime])
}

test "any fraction is rebuilt from its residues" (top: i32, bottom: u32) {
  (first, second) = (Int(bottom) + 1, Int(top))
  common = first.gcd(second)
  expect ratio_of(integers([first, second])) == integers([-second / common, first / common])
}

test "coefficients may have 2,000 digits, and far larger ones are reported" {
  first = Integer.from_int(10).pow(2000).sub_int(1)
  second = Integer.from_int(2).pow(6643)
  expect ratio_of([first, second]) == [second.neg(), first]
  expect ratio_of([first, second.shl(400)]) fails TooLarge { column_count: 2 }
}
