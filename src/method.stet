// The methods that race to explain a sequence.
import big { Integer }
import ./differences
import ./formula { Formula }
import ./holonomic
import ./interleaving
import ./ratio
import ./recurrence

// Of two formulas with the same size, the one whose method comes first here is the simpler.
pub type Method =
  | polynomial
  | recurrence
  | term_ratio
  | rational_function
  | interleaving
  | holonomic

// Returns the method's smallest formula for the terms. A formula has to be smaller than the number
// of terms, since any terms at all can be fitted by one that isn't.
pub fn Method.fit(self, terms: [Integer], first_index: Size) -> Formula? {
  rule = try match self {
    :polynomial => differences.fit_polynomial(terms, first_index)
    :recurrence => recurrence.fit(terms, first_index)
    :term_ratio => ratio.fit_term_ratio(terms, first_index)
    :rational_function => ratio.fit_rational_function(terms, first_index)
    :interleaving => return interleaving.fit(terms, first_index)
    :holonomic => holonomic.fit(terms, first_index)
  }

  Formula { first_index, strands: [rule] }
}
