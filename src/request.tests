import ./helpers { integers }

test "terms are separated by spaces or commas" {
  expect parse_opening("sequence 1, -2,+3\t4 ").terms == integers([1, -2, 3, 4])
}

test "a space always separates terms, even before three zeros" {
  expect parse_opening("sequence 1 000").terms == integers([1, 0])
}

test "the first index is 0 unless the notebook gives one" {
  expect parse_opening("sequence 7").first_index == 0
  expect parse_opening("sequence from=1000000 7").first_index == 1_000_000
}

test "explore is 0 unless the notebook gives a number up to 50" {
  expect parse_opening("sequence 7").explore_limit == 0
  limit = each(0, 1, 50)
  expect parse_opening("sequence explore={limit} 7").explore_limit == limit
  expect parse_opening(
    "sequence explore={each("51", "-1", "", "two", "1.5", "9".repeat(30))} 7"
  ) fails BadLine { reason: "explore must be 0 to 50" }
}

test "reuse is 0 unless the notebook gives a number up to 50" {
  expect parse_opening("sequence 7").reuse_limit == 0
  limit = each(0, 1, 50)
  expect parse_opening("sequence reuse={limit} 7").reuse_limit == limit
  expect parse_opening(
    "sequence reuse={each("51", "-1", "", "two", "1.5", "9".repeat(30))} 7"
  ) fails BadLine { reason: "reuse must be 0 to 50" }
}

test "a malformed opening is an error" {
  line = each(
    "",
    "term 0 1",
    "sequence",
    "sequence from=1",
    "sequence 1.5",
    "sequence 1 - 2",
    "sequence from=-1 1",
    "sequence from=1000001 1",
    "sequence from= 1",
    "sequence tests=0 1",
    "sequence tests=21 1",
    "sequence to=3 1",
  )
  expect parse_opening(line) fails BadLine { .. }
}

test "the largest opening fits in a line, and a larger one is an error" {
  largest =
    "sequence from=1000000 tests=20 explore=50 reuse=50" + ", -{"9".repeat(1000)}".repeat(100)
  expect largest.size <= max_line_size
  expect parse_opening(largest).terms.size == 100
  expect parse_opening("sequence" + " 1".repeat(101)) fails BadLine { .. }
  expect parse_opening("sequence " + "9".repeat(1001)) fails BadLine { .. }
}

test "any term is read exactly, in an opening or a reply" (chunks: [u64], is_negative: Bool) {
  term = Integer.from_sign_and_magnitude(is_negative, big.Nat.from_limbs(chunks.first_items(51)))
  expect parse_opening("sequence 1 {term} 1").terms[1] == term
  expect parse_reply("term 3 {term}", 3) == :term(term)
}

test "a term is allowed just when it's accepted, on each side of the limit" {
  size = each(999..=1001)
  magnitude = each("1" + "0".repeat(size - 1), "9".repeat(size))
  word = each("", "+", "-") + magnitude
  term = Integer.parse_decimal(word) else panic("not a number")
  expect is_allowed_term(term) == (size <= 1000)
  if size <= 1000 {
    expect parse_reply("term 3 {word}", 3) == :term(term)
  } else {
    expect parse_reply("term 3 {word}", 3) == :fatal("a term is an integer of at most 1000 digits")
  }
}

const has_separators = "write numbers without thousands separators"

test "a table's row is read as its numbers, or is an error if any is grouped" (numbers: [Int]) {
  row = [7] + numbers.first_items(99)
  line = "sequence " + row.map(number => number.with_commas()).join(each(" ", ", ", "\t"))
  if row.all(number => -1000 < number < 1000) {
    expect parse_opening(line).terms == integers(row)
  } else {
    expect parse_opening(line) fails BadLine { reason: has_separators }
  }
}

// README.md's rule for doubtful commas, on a line that's given as each word with the gap before it.
fn breaks_comma_rule(pieces: [(Str, Str)]) -> Bool {
  first = pieces.find_where(((_, word)) => word.to_int() is not none) else panic("no terms")
  last = pieces.find_last_where(((_, word)) => word.to_int() is not none) else panic("no terms")
  is_spaced = pieces[first + 1..last + 1].any(((gap, _)) => gap.has(' ') or gap.has('\t'))

  // Every word ends in a digit, apart from "sequence".
  pieces[1..].any(((gap, word)) => {
    gap == "," and word.size == 3 and word[0].is_digit() and (is_spaced or word[0] == '0')
  })
}

test "any three words are an error by the rule for doubtful commas, or else each is read whole" {
  words = ["42", "250", "050", "-25", "0250", "from=1"]
  gaps = [",", " ", "\t", ", ", " ,", ",,"]
  pieces: List<(Str, Str)> = [
    (each(" ", ","), each(words)),
    (each(gaps), each(words)),
    (each(gaps), each(words)),
  ]
  terms = pieces.filter_map(((_, word)) => word.to_int())
  if terms.is_empty() { return }

  for ending in ["", " ", ", tests=2"] {
    line = "sequence" + pieces.map(((gap, word)) => gap + word).join("") + ending
    if breaks_comma_rule(pieces) {
      expect parse_opening(line) fails BadLine { reason: has_separators }
    } else {
      expect parse_opening(line).terms == integers(terms)
    }
  }
}

test "an opening that isn't UTF-8 is an error" {
  expect parse_opening(concat(["sequence 1 ", [u8(0xff)]])) fails BadLine {
    reason: "the line isn't UTF-8",
  }
}

test "a reply is the term that was asked for, or stop" {
  expect parse_reply("term 8 -34", 8) == :term(Integer.from_int(-34))
  expect parse_reply("stop", 8) == :stop
  expect parse_reply("", 8) == :blank

  line = each("34", "term 8", "term 7 34", "term 9 34", "term 8 34 55", "term 8 1,000", "stop 8")
  expect parse_reply(line, 8) == :slip("expected: term 8 VALUE, or stop")
}

test "a value that isn't an integer is a slip, however long it is" {
  long = "9".repeat(1001)
  value = each("1/2", "-", "+", "-+{long}", "--{long}", "{long}.0", "{long}-")
  expect parse_reply("term 8 {value}", 8) == :slip("a term is an integer of at most 1000 digits")
}
