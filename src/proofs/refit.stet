// Why the place of a strand's term to spare tells how many terms the strand has.
part of refit

// A strand has one term at its start, and one more for each whole round after that.
proof fn counts_rounds(first_index: Int, count: Int, stride: Int, strand: Int, rounds: Int) {
  require 0 <= first_index, 0 <= count, 0 <= strand < stride
  require strand_start(first_index, stride, strand) + stride * rounds < count
  claim range_list(0, count).count(at => (first_index + at) % stride == strand) > rounds
  decreases count

  last = count - 1
  if rounds >= 0 {
    start = strand_start(first_index, stride, strand)
    spare = start + stride * rounds

    // The term at `spare` is the strand's, so leaving it off takes away a round.
    prove (first_index + spare) % stride == strand
    if spare < last {
      counts_rounds(first_index, last, stride, strand, rounds)
    } else {
      counts_rounds(first_index, last, stride, strand, rounds - 1)
    }
  }
}
