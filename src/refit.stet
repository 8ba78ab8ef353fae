// Works out which of an opening's last terms a guess didn't need, by fitting again without them.
import big { Integer }
import cores
import ./formula { Formula, strand_start }
import ./method { Method }
import ./notation
import ./race { Interrupted }
import ./relation { TooLarge }

part proofs/refit

// Returns the fewest leading terms from which the method guesses this same formula, leaving out at
// most `max_left_out`. Returns none if it can't do without any.
pub fn fewest_terms(
  method: Method,
  formula: Formula,
  terms: [Integer],
  max_left_out: Size,
) -> Size? {
  claim if succeeds and result is some(count) {
    terms.size - max_left_out <= count < terms.size and guesses(method, formula, terms[..count])
  }

  // Whatever the method does, each strand keeps more terms than it has numbers to fit.
  claim if succeeds and result is some(count) {
    every strand in 0..formula.strands.size { outnumbers(formula, strand, count) }
  }

  // A rival formula can come and go as terms are added, so the counts can't be bisected.
  for count in max(terms.size - max_left_out, 0)..terms.size {
    if not has_terms_to_spare(formula, count) { continue }
    is_same = cores.compute(() => guesses(method, formula, terms[..count])) else fail Interrupted {}
    if is_same { return count }
  }

  none
}

// Whether the strand has more of the first `count` terms than it has numbers.
spec fn outnumbers(formula: Formula, strand: Int, count: Int) -> Bool {
  0 <= strand < formula.strands.size
    and range_list(0, count)
        .count(at => (formula.first_index + at) % formula.strands.size == strand)
      > formula.strands[strand].size()
}

// No method guesses without a term to spare in each strand, so that's not worth a search.
fn has_terms_to_spare(formula: Formula, count: Size) -> Bool {
  claim if result {
    every strand in 0..formula.strands.size { outnumbers(formula, strand, count) }
  }

  stride = formula.strands.size
  for strand, rule in formula.strands {
    start = strand_start(formula.first_index, stride, strand)
    if start + stride * rule.size() >= count { return false }
    proof counts_rounds(formula.first_index, count, stride, strand, rule.size())
  }

  true
}

// Formulas are compared as they're written, since a strand that's a recurrence can turn holonomic
// with more terms, and still say the same.
pub fn guesses(method: Method, formula: Formula, terms: [Integer]) -> Bool {
  fitted = method.fit(terms, formula.first_index) catch TooLarge { .. } { return false }
  fitted is some(found) and notation.write(found) == notation.write(formula)
}
