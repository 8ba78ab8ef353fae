// A slow, plain version of the methods, written from README.md. It tries every shape of formula,
// smallest first. It has to share no code with the methods, nor with `Formula.size`.
import big { Integer }
import ./method { Method }

// How many numbers each part of a strand's rule has.
pub data Shape { seeds: Int = 0, divisor: Int = 1, constant: Int = 0, weights: List<Int> = [] }

fn Shape.unknowns(self) -> Int { @divisor + @constant + @weights.sum() }

pub fn size_of(strands: [Shape]) -> Int { strands.sum(shape => shape.seeds + shape.unknowns() - 1) }

// The strands of the method's smallest formula.
pub fn smallest(method: Method, terms: [Integer], first_index: Int) -> List<Shape>? {
  if method == :interleaving { return smallest_interleaving(terms, first_index) }
  if method == :holonomic { return smallest_holonomic(terms, first_index) }

  // Zeros after a term ratio has reached 0 aren't terms to spare.
  leading_zeros = terms.find_where(term => not term.is_zero()) else terms.size
  var term_count = terms.size
  if method == :term_ratio
      and terms[leading_zeros..].find_where(term => term.is_zero()) is some(at) {
    term_count = leading_zeros + at + 1
  }

  for size in 1..term_count {
    for shape in shapes(method, size, leading_zeros) {
      if not shape.can_fit(terms, first_index) { continue }
      is_another_methods = match method {
        :recurrence => leading_zeros == terms.size
        :term_ratio => shape.unknowns() == 2
        :rational_function => shape.divisor == 1
        else => false
      }

      return if is_another_methods { none } else { [shape] }
    }
  }

  none
}

// All the shapes of one size, with the smallest divisor first.
fn shapes(method: Method, size: Int, leading_zeros: Int) -> List<Shape> {
  seeds = leading_zeros + 1
  match method {
    :polynomial => [Shape { constant: size }]
    :recurrence if size % 2 == 0 => [Shape { seeds: size / 2, weights: List.filled(size / 2, 1) }]
    :term_ratio if size > seeds => List.filled_by(size - seeds, at => Shape {
      seeds,
      divisor: at + 1,
      weights: [size - seeds - at],
    })
    :rational_function => List.filled_by(size, at => Shape { divisor: at + 1, constant: size - at })
    else => []
  }
}

fn smallest_holonomic(terms: [Integer], first_index: Int) -> List<Shape>? {
  for size in 1..terms.size {
    for order in 1..=10 {
      for degree in 0..=10 {
        seeds = size + 1 - (order + 1) * (degree + 1)
        if not (order <= seeds <= order + 3) { continue }
        if size + 2 > seeds + terms[seeds..].count(term => not term.is_zero()) { continue }

        shape = Shape { seeds, divisor: degree + 1, weights: List.filled(order, degree + 1) }
        if shape.can_fit(terms, first_index) and shape.is_determined(terms, first_index) {
          return if seeds == order and (order == 1 or degree == 0) { none } else { [shape] }
        }
      }
    }
  }

  none
}

fn smallest_interleaving(terms: [Integer], first_index: Int) -> List<Shape>? {
  var best: List<Shape>? = none
  for stride in 2..=terms.size {
    strands = smallest_strands(terms, first_index, stride) else continue
    if best is some(earlier) and size_of(earlier) <= size_of(strands) { continue }
    best = strands
  }

  best
}

fn smallest_strands(terms: [Integer], first_index: Int, stride: Int) -> List<Shape>? {
  methods: List<Method> = [:polynomial, :recurrence, :term_ratio, :rational_function, :holonomic]
  indexes = List.filled_by(terms.size, at => first_index + at)
  var strands = List<Shape>()
  for strand in 0..stride {
    own_indexes = indexes.filter(n => n % stride == strand)
    own_terms = own_indexes.map(n => terms[n - first_index])
    found = methods.filter_map(method => smallest(method, own_terms, own_indexes[0] / stride))
    strands.extend(try found.min_by(each => size_of(each)))
  }

  strands
}

// Each term after the seeds gives a linear equation in the coefficients. Returns none if every
// coefficient has to be 0.
fn Shape.equations(self, terms: [Integer], first_index: Int) -> Equations? {
  var equations = Equations {}
  for at in @seeds..terms.size {
    n = first_index + at
    var row = multiples(terms[at], n, @divisor) + multiples(Integer.from_int(-1), n, @constant)
    for back, size in @weights { row.append(multiples(terms[at - back - 1].neg(), n, size)) }
    equations.add(row)
    if equations.rows.size == @unknowns() { return none }
  }

  equations
}

// Some solution has a divisor that's never 0, unless the equations force it to be 0 at one of the
// terms.
fn Shape.can_fit(self, terms: [Integer], first_index: Int) -> Bool {
  equations = @equations(terms, first_index) else return false
  for at in @seeds..terms.size {
    var divisor = multiples(Integer.from_int(1), first_index + at, @divisor)
    divisor.grow_to(@unknowns(), Integer.from_int(0))
    if equations.reduce(divisor).all(entry => entry.is_zero()) { return false }
  }

  true
}

// Whether there's one solution and its multiples, and it has the shape's whole order and degree.
fn Shape.is_determined(self, terms: [Integer], first_index: Int) -> Bool {
  equations = @equations(terms, first_index) else return false
  used = List.filled_by(@unknowns(), at => at).filter(at => {
    alone = List.filled_by(@unknowns(), other => Integer.from_int(if other == at { 1 } else { 0 }))
    equations.reduce(alone).any(entry => not entry.is_zero())
  })

  equations.rows.size == @unknowns() - 1
    and used.any(at => at / @divisor == @weights.size)
    and used.any(at => at % @divisor == @divisor - 1)
}

// factor, factor * n, factor * n^2 and so on.
fn multiples(factor: Integer, n: Int, count: Int) -> List<Integer> {
  List.filled_by(count, power => factor.mul(Integer.from_int(n).pow(power)))
}

// Independent rows, by Bareiss's elimination in exact integers.
type Equations { rows: List<List<Integer>> = [] }

fn Equations.add(edit self, row: [Integer]) {
  reduced = @reduce(row)
  if reduced.any(entry => not entry.is_zero()) { @rows.push(reduced) }
}

// Returns zeros just if the row follows from the equations.
fn Equations.reduce(self, row: [Integer]) -> List<Integer> {
  var reduced = copy row, previous = Integer.from_int(1)
  for pivot in @rows {
    column = pivot.find_where(entry => not entry.is_zero()) else panic("no row is all zeros")
    factor = reduced[column]
    reduced = List.filled_by(row.size, at => {
      crossed = reduced[at].mul(pivot[column]).sub(pivot[at].mul(factor))
      (crossed.div_rem_truncated(previous) else panic("a pivot isn't 0")).quotient
    })

    previous = pivot[column]
  }

  reduced
}
