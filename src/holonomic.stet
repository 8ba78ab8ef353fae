// Fits a linear recurrence whose coefficients are polynomials in n:
//
//     Q(n) * a(n) = P1(n) * a(n-1) + ... + Pk(n) * a(n-k)
import big { Integer }
import ./formula { Rule }
import ./polynomial { Sides }
import ./relation { Column, Table }

const max_order = 10
const max_degree = 10
const max_irregular_seeds = 3
const spare_terms = 2

data Shape { order: Size, degree: Size, seed_count: Size } where order <= seed_count

// Simplest first.
const shapes: List<Shape> =
  all_shapes().sorted_by(shape => (shape.size(), shape.order, shape.degree))

fn all_shapes() -> List<Shape> {
  var all = List<Shape>()
  for order in 1..=max_order {
    for degree in 0..=max_degree {
      for seed_count in order..=order + max_irregular_seeds {
        all.push(Shape { order, degree, seed_count })
      }
    }
  }

  all
}

// Returns the simplest rule that the terms determine with two to spare, unless that's a recurrence
// or a term ratio.
pub fn fit(terms: [Integer], first_index: Size) -> Rule? {
  claim if succeeds and result is some(rule) {
    rule.seeds.size <= terms.size
      and rule.size() + 2
        <= rule.seeds.size + terms[rule.seeds.size..].count(term => term.value() != 0)
  }

  candidates = shapes.filter(shape => shape.has_terms_to_spare(terms))
  if candidates.is_empty() { return none }

  primes = relation.trial_primes(terms)
  for shape in candidates {
    table = Table { terms, first_index, first_row: shape.seed_count, columns: shape.columns() }
    is_determined = table.has_sole_relation(primes, (residues, prime) => {
      shape.is_usable(residues, prime, first_index, terms.size)
    })

    if not is_determined { continue }
    if shape.is_another_methods() { return none }
    return shape.rule(terms, table.first_relation() else continue)
  }

  none
}

fn Shape.coefficient_count(self) -> Int { (@order + 1) * (@degree + 1) }

fn Shape.size(self) -> Int { @seed_count + @coefficient_count() - 1 }

// Zeros fit too easily, so those after the seeds don't count.
fn Shape.has_terms_to_spare(self, terms: [Integer]) -> Bool {
  @seed_count <= terms.size
    and @size() + spare_terms
      <= @seed_count + terms[@seed_count..].count(term => not term.is_zero())
}

fn Shape.is_another_methods(self) -> Bool {
  @seed_count == @order and (@order == 1 or @degree == 0)
}

// A column for each of Q's coefficients, then for each of P1's, and so on.
fn Shape.columns(self) -> List<Column> {
  width = @degree + 1
  List.filled_by(@coefficient_count(), at => Column { power: at % width, back: at / width })
}

// Whether Pk isn't the zero polynomial, and Q isn't 0 at any term after the seeds. The degree needs
// no check: if it were lower, multiplying by n would give a second relation.
fn Shape.is_usable(self, residues: [Int], prime: Int, first_index: Size, term_count: Size) -> Bool {
  width = @degree + 1
  if residues.size <= @order * width { return false }

  for n in first_index + @seed_count..first_index + term_count {
    var divisor = 0
    for residue in reverse residues[..width] { divisor = (divisor * n + residue) % prime }
    if divisor == 0 { return false }
  }

  true
}

// Every polynomial keeps its leading zeros, since they count towards the rule's size.
fn Shape.rule(self, terms: [Integer], take coefficients: List<Integer>) -> Rule {
  width = @degree + 1
  var padded = coefficients
  padded.grow_to(@coefficient_count(), Integer.from_int(0))

  Sides { left, right } = polynomial.move_across(padded, width)
  Rule {
    seeds: terms[..@seed_count],
    divisor: left,
    weights: List.filled_by(@order, back => copy right[back * width..][..width]),
  }
}
