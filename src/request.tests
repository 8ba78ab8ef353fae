import ./helpers { integers }

test "terms are separated by spaces or commas" {
  expect parse_opening("sequence 1, -2,+3\t4 ").terms == integers([1, -2, 3, 4])
}

test "the first index is 0 unless the notebook gives one" {
  expect parse_opening("sequence 7").first_index == 0
  expect parse_opening("sequence from=1000000 7").first_index == 1_000_000
}

test "a malformed opening is refused" {
  line = each(
    "",
    "term 0 1",
    "sequence",
    "sequence from=1",
    "sequence 1.5",
    "sequence 1 - 2",
    "sequence from=-1 1",
    "sequence from=1000001 1",
    "sequence from= 1",
    "sequence tests=0 1",
    "sequence tests=21 1",
    "sequence to=3 1",
  )
  expect parse_opening(line) fails BadLine { .. }
}

test "the largest opening fits in a line, and a larger one is refused" {
  largest = "sequence from=1000000" + ", -{"9".repeat(1000)}".repeat(100)
  expect largest.size <= max_line_size
  expect parse_opening(largest).terms.size == 100
  expect parse_opening("sequence" + " 1".repeat(101)) fails BadLine { .. }
  expect parse_opening("sequence " + "9".repeat(1001)) fails BadLine { .. }
}

test "any term is read exactly, in an opening or a response" (chunks: [u64], is_negative: Bool) {
  term = Integer.from_sign_and_magnitude(is_negative, big.Nat.from_limbs(chunks.first_items(51)))
  expect parse_opening("sequence 1 {term} 1").terms[1] == term
  expect parse_response("term 3 {term}", 3) == :term(term)
}

test "a line that isn't UTF-8 is refused" {
  expect parse_opening(concat(["sequence 1 ", [u8(0xff)]])) fails BadLine {
    reason: "the line isn't UTF-8",
  }
}

test "a response is the term that was asked for, or stop" {
  expect parse_response("term 8 -34", 8) == :term(Integer.from_int(-34))
  expect parse_response("stop", 8) == :stop

  line = each("", "34", "term 8", "term 7 34", "term 9 34", "term 8 34 55", "term 8 1/2", "stop 8")
  expect parse_response(line, 8) fails BadLine { .. }
}
