// Finds exact linear relations among a sequence's terms, which is how recurrences and ratios are
// fitted.
//
// Eliminating over the integers makes huge numbers even when there's nothing to find. So this
// eliminates modulo small primes, where one prime is usually enough to rule a relation out. If
// there is one, it's rebuilt from its residues and then checked in exact arithmetic.
import big { Integer }
import random
import xxh

// Primes stay below 2^27, so that an Int can add up 500 products before they're reduced.
const largest_prime = 134_217_689

// These are enough for coefficients of 2,000 digits. It's a power of 2, as rebuilding is only tried
// at those counts.
const max_primes = 512

// Finding these at run time would take longer than the eliminations of a short strand do.
const leading_primes: List<Int> = largest_primes(max_primes)

// A drawn prime is unlucky for about one table in a million.
const trial_prime_count = 3

// The relation among this many leading columns would have coefficients of more than 2,000 digits.
pub data TooLarge { column_count: Size }

// The values of n^power * a(n - back), or of n^power if `back` is none.
pub data Column { power: Size, back: Size? }

// Each of `terms[first_row..]` gives one row. `terms[0]` is a(first_index).
pub data Table { terms: [Integer], first_index: Size, first_row: Size, columns: List<Column> }

// Returns coefficients for the fewest leading columns that can be made to cancel in every row, or
// none if the columns are independent. They have no common factor, and the last is positive.
pub fn Table.first_relation(self) -> List<Integer>? {
  var prime = largest_prime, tried_count = 0, lift = Lift.new(0)
  while lift.prime_count < max_primes {
    residues = try @first_relation_modulo(prime)

    // An unlucky prime shows a relation too early, and never too late. So the longest one counts.
    if residues.size > lift.residues.size { lift = Lift.new(residues.size) }
    if residues.size == lift.residues.size {
      lift.add(residues, prime)
      is_power_of_two = (lift.prime_count & (lift.prime_count - 1)) == 0
      if is_power_of_two and lift.rebuild() is some(relation) and @cancels(relation) {
        return relation
      }
    }

    tried_count += 1
    prime = leading_primes.get(tried_count) else previous_prime(prime)
  }

  fail TooLarge { column_count: lift.residues.size }
}

// Returns primes for `has_sole_relation`. They're drawn by a hash of the terms, since terms that
// were multiples of any fixed primes would always be unlucky.
pub fn trial_primes(terms: [Integer]) -> List<Int> {
  var hash = xxh.Xxh64.new()
  for term in terms { hash.add(term.signed_bytes()) }

  var rng = random.new(hash.digest())
  List.filled_by(
    trial_prime_count,
    _ => previous_prime(rng.between(largest_prime / 2, largest_prime) | 1),
  )
}

// Whether the columns have just one relation, apart from its multiples, and `is_usable` accepts it.
// That's given the relation modulo a prime, and the prime, and may only ask that values aren't 0.
//
// This rebuilds nothing, so it's quick however large the coefficients are. It never accepts one of
// several relations, or an unusable one, since what's independent or not 0 modulo any prime is so
// in the integers too. It's only wrong about anything else if all the primes are unlucky.
pub fn Table.has_sole_relation(self, primes: [Int], is_usable: fn([Int], Int) -> Bool) -> Bool {
  var is_sole = false
  for prime in primes {
    residues = @first_relation_modulo(prime) else return false
    if is_sole or not is_usable(residues, prime) { continue }

    // With a second relation, some combination of the two could do without this one's last column.
    var others = copy self
    others.columns.remove(residues.size - 1)
    is_sole = others.first_relation_modulo(prime) is none
  }

  is_sole
}

fn Table.cancels(self, relation: [Integer]) -> Bool {
  for row in @first_row..@terms.size {
    n = Integer.from_int(@first_index + row)
    var total = Integer.from_int(0)
    for at, coefficient in relation {
      column = @columns[at]
      product = coefficient.mul(n.pow(column.power))
      total =
        total.add(if column.back is some(back) { product.mul(@terms[row - back]) } else { product })
    }

    if not total.is_zero() { return false }
  }

  true
}

// A column after elimination, followed by the multiples of the original columns that it's made of.
// Its entry at `row` is 1.
data Pivot { row: Int, entries: List<Int> }

// Like `first_relation`, but modulo a prime. The last coefficient is 1.
fn Table.first_relation_modulo(self, prime: Int) -> List<Int>? {
  residues = @terms.map(term => residue(term, prime))
  row_count = @terms.size - @first_row
  var pivots = List<Pivot>()
  for column in @columns {
    var entries = List.filled_by(row_count, at => {
      row = @first_row + at
      factor = if column.back is some(back) { residues[row - back] } else { 1 }
      power_modulo(@first_index + row, column.power, prime) * factor % prime
    })

    entries.grow_by(pivots.size, 0)
    entries.push(1)

    for pivot in pivots {
      multiple = prime - entries[pivot.row] % prime
      for at, entry in pivot.entries { entries[at] += multiple * entry }
    }

    for edit entry in entries { entry %= prime }
    row = entries[..row_count].find_where(entry => entry != 0) else return entries[row_count..]
    inverse = inverse_modulo(entries[row], prime)
    pivots.push(Pivot { row, entries: entries.map(entry => entry * inverse % prime) })
  }

  none
}

// A relation's residues modulo a growing product of primes.
type Lift { residues: List<Integer>, modulus: Integer, prime_count: Int = 0 }

fn Lift.new(size: Size) -> Lift {
  Lift { residues: List.filled(size, Integer.from_int(0)), modulus: Integer.from_int(1) }
}

// Takes in one more prime, by the Chinese remainder theorem.
fn Lift.add(edit self, residues: [Int], prime: Int) {
  inverse = inverse_modulo(residue(@modulus, prime), prime)
  for at, wanted in residues {
    steps = ((wanted - residue(@residues[at], prime)) * inverse).floor_mod(prime)
    @residues[at] = @residues[at].add(@modulus.mul_int(steps))
  }

  @modulus = @modulus.mul_int(prime)
  @prime_count += 1
}

// Reads the residues as small fractions, and clears their denominators. Until there are enough
// primes, the result is none or wrong.
fn Lift.rebuild(self) -> List<Integer>? {
  max_bits = (@modulus.magnitude.bit_length() - 2) / 2
  var numerators = List<Integer>(), denominator = Integer.from_int(1)
  for each in @residues {
    (top, bottom) =
      small_fraction(divide(each.mul(denominator), @modulus).remainder, @modulus, max_bits)
    denominator = denominator.mul(bottom)
    if denominator.magnitude.bit_length() > max_bits { return none }
    for edit numerator in numerators { numerator = numerator.mul(bottom) }
    numerators.push(top)
  }

  numerators
}

// Returns a numerator of at most `max_bits` bits and a positive denominator, whose quotient is
// `value` modulo `modulus`. This is Euclid's algorithm, stopped halfway.
fn small_fraction(value: Integer, modulus: Integer, max_bits: Int) -> (Integer, Integer) {
  var previous = (modulus, Integer.from_int(0)), current = (value, Integer.from_int(1))
  while current.0.magnitude.bit_length() > max_bits {
    step = divide(previous.0, current.0)
    next = (step.remainder, previous.1.sub(step.quotient.mul(current.1)))
    previous = replace(edit current, next)
  }

  if current.1.negative { (current.0.neg(), current.1.neg()) } else { current }
}

fn divide(value: Integer, divisor: Integer) -> big.Division {
  value.div_rem_floor(divisor) else panic("divisors here are positive")
}

fn residue(value: Integer, prime: Int) -> Int {
  divide(value, Integer.from_int(prime)).remainder.to_int() else panic("it's less than the prime")
}

fn power_modulo(base: Int, exponent: Int, prime: Int) -> Int {
  var power = 1, square = base % prime, left = exponent
  while left > 0 {
    if left % 2 == 1 { power = power * square % prime }
    square = square * square % prime
    left /= 2
  }

  power
}

fn inverse_modulo(value: Int, prime: Int) -> Int { power_modulo(value, prime - 2, prime) }

fn largest_primes(count: Size) -> List<Int> {
  var primes: List<Int> = [largest_prime]
  while primes.size < count { primes.push(previous_prime(primes[primes.size - 1])) }
  primes
}

fn previous_prime(odd: Int) -> Int {
  var candidate = odd - 2
  while not is_odd_prime(candidate) { candidate -= 2 }
  candidate
}

fn is_odd_prime(odd: Int) -> Bool {
  for divisor in 3..=odd.isqrt() by 2 {
    if odd % divisor == 0 { return false }
  }

  true
}
