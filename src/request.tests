test "the first index is 0 unless the notebook gives one" {
  expect parse_opening("sequence 7").first_index == 0
  expect parse_opening("sequence from=1000000 7").first_index == 1_000_000
}

test "explore is 0 unless the notebook gives a number up to 50" {
  expect parse_opening("sequence 7").explore_limit == 0
  limit = each(0, 1, 50)
  expect parse_opening("sequence explore={limit} 7").explore_limit == limit
  expect parse_opening(
    "sequence explore={each("51", "-1", "", "two", "1.5", "9".repeat(30))} 7"
  ) fails BadLine { reason: "explore must be 0 to 50" }
}

test "reuse is 0 unless the notebook gives a number up to 50" {
  expect parse_opening("sequence 7").reuse_limit == 0
  limit = each(0, 1, 50)
  expect parse_opening("sequence reuse={limit} 7").reuse_limit == limit
  expect parse_opening(
    "sequence reuse={each("51", "-1", "", "two", "1.5", "9".repeat(30))} 7"
  ) fails BadLine { reason: "reuse must be 0 to 50" }
}

test "a malformed opening is an error" {
  line = each(
    "",
    "term 0 1",
    "sequence",
    "sequence from=1",
    "sequence 1.5",
    "sequence 1 - 2",
    "sequence from=-1 1",
    "sequence from=1000001 1",
    "sequence from= 1",
    "sequence tests=0 1",
    "sequence tests=21 1",
    "sequence to=3 1",
  )
  expect parse_opening(line) fails BadLine { .. }
}

test "the largest opening fits in a line, and a larger one is an error" {
  largest =
    "sequence from=1000000 tests=20 explore=50 reuse=50" + ", -{"9".repeat(1000)}".repeat(100)
  expect largest.size <= max_line_size
  expect parse_opening(largest).terms.size == 100
  expect parse_opening("sequence" + " 1".repeat(101)) fails BadLine { .. }
  expect parse_opening("sequence " + "9".repeat(1001)) fails BadLine { .. }
}

test "any term is read exactly, in an opening or a reply" (chunks: [u64], is_negative: Bool) {
  term = Integer.from_sign_and_magnitude(is_negative, big.Nat.from_limbs(chunks.first_items(51)))
  expect parse_opening("sequence 1 {term} 1").terms[1] == term
  expect parse_reply("term 3 {term}", 3) == :term(term)
}

test "an opening that isn't UTF-8 is an error" {
  expect parse_opening(concat(["sequence 1 ", [u8(0xff)]])) fails BadLine {
    reason: "the line isn't UTF-8",
  }
}

test "a reply is the term that was asked for, or stop" {
  expect parse_reply("term 8 -34", 8) == :term(Integer.from_int(-34))
  expect parse_reply("stop", 8) == :stop
  expect parse_reply("", 8) == :blank

  line = each("34", "term 8", "term 7 34", "term 9 34", "term 8 34 55", "term 8 1,000", "stop 8")
  expect parse_reply(line, 8) == :slip("expected: term 8 VALUE, or stop")
}
