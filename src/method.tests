// Compares the methods with a plain search. Each method's examples are beside its own file.
import ./formula { Rule }
import ./helpers { Index, Tiny, integers, plain, terms_of }
import ./hidden_formulas { FewSmalls, Hidden, TermCount, hidden_holonomic }
import ./plain_search { Shape }

type Tinies = List<Tiny> where 1 <= it.size <= 14

test "whatever a method returns fits the terms, with one to spare" (
  values: Tinies,
  first_index: Index,
) {
  terms = integers(values)
  for method in Method.all {
    guess = method.fit(terms, first_index) else continue
    expect guess.first_index == first_index and guess.fits(terms) and guess.size() < terms.size
  }
}

fn shape_of(rule: Rule) -> Shape {
  Shape {
    seeds: rule.seeds.size,
    divisor: rule.divisor.size,
    constant: rule.constant.size,
    weights: rule.weights.map(weight => weight.size),
  }
}

// Returns the methods whose formula, or lack of one, isn't what a plain search finds.
fn disagreements(terms: [Integer], first_index: Size) -> List<Method> {
  Method.all.filter(method => {
    expected = plain_search.smallest(method, terms, first_index)
    guess = method.fit(terms, first_index) else return expected is not none
    shapes = guess.strands.map(rule => shape_of(rule))
    expected != shapes or guess.size() != plain_search.size_of(shapes) or not guess.fits(terms)
  })
}

test "the methods agree with a plain search on up to seven terms of -1, 0 and 1" {
  set_time_limit(120s)
  for size in 1..=7 {
    for code in 0..3.pow(size) {
      values = List.filled_by(size, at => code / 3.pow(at) % 3 - 1)
      expect (values, disagreements(integers(values), code % 2)) == (values, [])
    }
  }
}

test "the methods agree with a plain search on any sequence of small terms" (
  values: Tinies,
  first_index: Index,
) {
  expect disagreements(integers(values), first_index) == []
}

type HiddenStrands = List<Hidden> where 1 <= it.size <= 3

test "the methods agree with a plain search on hidden formulas, even with a term mistyped" (
  hidden: HiddenStrands,
  count: TermCount,
  mistyped: TermCount?,
  first_index: Index,
) {
  strands = hidden.map(each => each.terms(first_index, count))
  var terms = List.filled_by(count, at => strands[at % strands.size][at / strands.size])
  if mistyped is some(nth) and nth <= count { terms[nth - 1] = terms[nth - 1].add_int(1) }
  expect disagreements(terms, first_index) == []
}

type Weights = List<FewSmalls> where 1 <= it.size <= 3
type Irregular = List<Tiny> where it.size <= 4
type LongerCount = Int where 6 <= it <= 24

// Whether the coefficients have no common factor, and the divisor's leading one is positive.
fn is_in_lowest_terms(rule: Rule) -> Bool {
  var common = big.Nat.zero()
  for coefficient in rule.divisor + rule.weights.join([]) {
    common = common.gcd(coefficient.magnitude)
  }

  common.to_u64() == 1 and rule.divisor.last_where(each => not each.is_zero())?.sign() == 1
}

test "the holonomic method agrees with a plain search on longer terms that start irregularly" (
  weights: Weights,
  divisor: FewSmalls,
  irregular: Irregular,
  count: LongerCount,
  mistyped: LongerCount?,
  first_index: Index,
) {
  start = first_index + irregular.size
  var terms = integers(irregular)
    + terms_of(plain(hidden_holonomic(weights, divisor, start, count), start), count)
  if mistyped is some(nth) and nth <= count { terms[nth - 1] = terms[nth - 1].add_int(1) }

  guess = Method.holonomic.fit(terms, first_index)
  expect guess.map(each => each.strands.map(rule => shape_of(rule)))
    == plain_search.smallest(:holonomic, terms, first_index)
  if guess is some(formula) {
    expect formula.fits(terms) and is_in_lowest_terms(formula.strands[0])
  }
}
