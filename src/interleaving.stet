// Explains a sequence as several simpler ones that take turns.
import big { Integer }
import ./formula { Formula, Rule, strand_start }
import ./method { Method }
import ./relation { TooLarge }

// Returns the smallest interleaving in which every strand has a term to spare. Of two with the same
// size, it returns the one with fewer strands.
pub fn fit(terms: [Integer], first_index: Size) -> Formula? {
  strides = List.filled_by(terms.size / 2, at => at + 1).filter(stride => stride >= 2)

  // allow(may-not-terminate): `smallest_rule` only tries the other methods, which don't recurse.
  smallest(strides, stride => fit_strands(terms, first_index, stride))
}

// A strand whose rule is too large only matters if every other strand has a rule too.
fn fit_strands(terms: [Integer], first_index: Size, stride: Size) -> Formula? {
  var strands = List<Rule>(), too_large: TooLarge? = none
  for strand in 0..stride {
    start = strand_start(first_index, stride, strand)
    own_terms =
      List.filled_by((terms.size - start).ceil_div(stride), step => terms[start + step * stride])
    rule = smallest_rule(own_terms, (first_index + start) / stride) catch failure {
      too_large = failure
      continue
    }

    strands.push(try rule)
  }

  if too_large is some(failure) { fail failure }
  Formula { first_index, strands }
}

// A strand needn't be an interleaving itself, since that's the same as having more strands.
fn smallest_rule(terms: [Integer], first_index: Size) -> Rule? {
  methods = Method.all.filter(method => method != :interleaving)
  (try smallest(methods, method => method.fit(terms, first_index))).strands[0]
}

// Tries each choice. One whose formula is too large only matters if no other choice has a formula.
fn smallest<T>(choices: [T], attempt: fn(T) -> Formula? fails TooLarge) -> Formula? {
  var formulas = List<Formula>(), too_large: TooLarge? = none
  for choice in choices {
    fitted = attempt(choice) catch failure {
      too_large = failure
      continue
    }

    formulas.push(fitted else continue)
  }

  if formulas.is_empty() and too_large is some(failure) { fail failure }
  formulas.min_by(formula => formula.size())
}
