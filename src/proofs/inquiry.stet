// Why counting a guess's fresh terms is enough to know that each of its strands was tested.
part of inquiry

// Strands take turns, so each has had its tests just when that many whole rounds have gone by.
proof fn strands_share_terms(inquiry: Inquiry, guess: Guess) {
  require inquiry.standing.has(guess)
  claim inquiry.has_passed(guess)
    == (inquiry.terms.size - guess.fitted_count
      >= inquiry.required_tests * guess.formula.strands.size)

  stride = guess.formula.strands.size
  from = inquiry.first_index + guess.fitted_count
  to = inquiry.first_index + inquiry.terms.size
  prove every strand in 0..stride {
    inquiry.passed_tests(guess, strand) == turns(to, stride, strand) - turns(from, stride, strand)
  } by {
    counts_turns(inquiry.first_index, guess.fitted_count, inquiry.terms.size, stride, strand)
  }

  // Short of that, the strand of the last fitted term lacks a test, as it waits longest for its
  // turn.
  if to - from < inquiry.required_tests * stride {
    last_in_line(from, to, stride, inquiry.required_tests)
  }
}

// How many indexes below `end` belong to the strand.
spec fn turns(end: Int, stride: Int, strand: Int) -> Int {
  if stride < 1 { return 0 }
  end / stride + if end % stride > strand { 1 } else { 0 }
}

proof fn counts_turns(first_index: Int, from: Int, to: Int, stride: Int, strand: Int) {
  require 0 <= first_index, 0 <= from <= to, 0 <= strand < stride
  claim range_list(from, to).count(at => (first_index + at) % stride == strand)
    == turns(first_index + to, stride, strand) - turns(first_index + from, stride, strand)
  decreases to - from

  if from < to { counts_turns(first_index, from, to - 1, stride, strand) }
}

proof fn last_in_line(from: Int, to: Int, stride: Int, rounds: Int) {
  require 0 <= from <= to, 1 <= stride, to - from < rounds * stride
  claim turns(to, stride, (from + stride - 1) % stride)
      - turns(from, stride, (from + stride - 1) % stride)
    < rounds
}
