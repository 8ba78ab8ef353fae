// Explains a sequence as several simpler ones that take turns.
import big { Integer }
import ./formula { Formula, Rule }
import ./method { Method }

// Returns the smallest interleaving in which every strand has a term to spare. Of two with the same
// size, it returns the one with fewer strands.
pub fn fit(terms: [Integer], first_index: Size) -> Formula? {
  var formulas = List<Formula>()
  for stride in 2..=terms.size / 2 {
    formulas.push(fit_strands(terms, first_index, stride) else continue)
  }

  formulas.min_by(formula => formula.size())
}

fn fit_strands(terms: [Integer], first_index: Size, stride: Size) -> Formula? {
  var strands = List<Rule>()
  for strand in 0..stride {
    start = (strand - first_index).floor_mod(stride)
    own_terms =
      List.filled_by((terms.size - start).ceil_div(stride), step => terms[start + step * stride])
    strands.push(try smallest_rule(own_terms, (first_index + start) / stride))
  }

  Formula { first_index, strands }
}

// A strand needn't be an interleaving itself, since that's the same as having more strands.
fn smallest_rule(terms: [Integer], first_index: Size) -> Rule? {
  Method.all
    .filter(method => method != :interleaving)
    .filter_map(method => method.fit(terms, first_index))
    .map(formula => formula.strands[0])
    .min_by(rule => rule.size())
}
