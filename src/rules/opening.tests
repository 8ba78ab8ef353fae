// How an opening line and its options are read.
import big { Integer }
import server/scenarios { write_bytes }
import ../main { not_a_term, pipe, send, with_server }
import ../request { BadLine, max_line_size, parse_opening, parse_reply }

test "the first index is 0 unless the notebook gives one" {
  expect parse_opening("sequence 7").first_index == 0
  expect parse_opening("sequence from=1000000 7").first_index == 1_000_000
}

test "explore is 0 unless the notebook gives a number up to 50" {
  expect parse_opening("sequence 7").explore_limit == 0
  limit = each(0, 1, 50)
  expect parse_opening("sequence explore={limit} 7").explore_limit == limit
  expect parse_opening(
    "sequence explore={each("51", "-1", "", "two", "1.5", "9".repeat(30))} 7"
  ) fails BadLine { reason: "explore must be 0 to 50" }
}

test "an explore that's out of range gets an error" with scenarios {
  with_server(() => {
    expect send("a", "sequence explore={each(51, -1)} 1 2 3\n") == ["error explore must be 0 to 50"]
  })
}

test "reuse is 0 unless the notebook gives a number up to 50" {
  expect parse_opening("sequence 7").reuse_limit == 0
  limit = each(0, 1, 50)
  expect parse_opening("sequence reuse={limit} 7").reuse_limit == limit
  expect parse_opening(
    "sequence reuse={each("51", "-1", "", "two", "1.5", "9".repeat(30))} 7"
  ) fails BadLine { reason: "reuse must be 0 to 50" }
}

test "a reuse that's out of range gets an error" with scenarios {
  with_server(() => {
    expect send("a", "sequence reuse={each(51, -1)} 1 2 3\n") == ["error reuse must be 0 to 50"]
  })
}

test "options may come between the terms, or after them" with scenarios {
  with_server(() => {
    expect send("a", "sequence 1 4 tests=2 9 16 from=1\n")
      == ["guess 1 polynomial a(n) = n^2", "need 5"]
    expect send("a", "term 5 25\n") == ["need 6"]
    expect send("a", "term 6 36\n")[..3]
      == ["tested 1", "answer 1 tested polynomial a(n) = n^2", "predict 7 49"]
  })
}

test "any term is read exactly, in an opening or a reply" (chunks: [u64], is_negative: Bool) {
  term = Integer.from_sign_and_magnitude(is_negative, big.Nat.from_limbs(chunks.first_items(51)))
  expect parse_opening("sequence 1 {term} 1").terms[1] == term
  expect parse_reply("term 3 {term}", 3) == :term(term)
}

test "the largest opening fits in a line, and a larger one is an error" {
  largest =
    "sequence from=1000000 tests=20 explore=50 reuse=50" + ", -{"9".repeat(1000)}".repeat(100)
  expect largest.size <= max_line_size
  expect parse_opening(largest).terms.size == 100
  expect parse_opening("sequence" + " 1".repeat(101)) fails BadLine { .. }
  expect parse_opening("sequence " + "9".repeat(1001)) fails BadLine { .. }
}

test "a malformed opening is an error" {
  line = each(
    "",
    "term 0 1",
    "sequence",
    "sequence from=1",
    "sequence 1.5",
    "sequence 1 - 2",
    "sequence from=-1 1",
    "sequence from=1000001 1",
    "sequence from= 1",
    "sequence tests=0 1",
    "sequence tests=21 1",
    "sequence to=3 1",
  )
  expect parse_opening(line) fails BadLine { .. }
}

test "an opening that isn't UTF-8 is an error" {
  expect parse_opening(concat(["sequence 1 ", [u8(0xff)]])) fails BadLine {
    reason: "the line isn't UTF-8",
  }
}

test "a bad opening ends the call with the reason" with scenarios {
  with_server(() => {
    received = write_bytes("a", "sequence 1 two\nsequence 1 2\n", 1s)
    expect received.bytes() == "error {not_a_term}\n"
    expect received.is_closed()
    expect send("b", "1".repeat(110_000)) == ["error the line is too long"]
  })
}

test "an opening with two mistakes gets one error" with scenarios {
  with_server(() => {
    (words, reason) = each(
      ("to=3 x", "unknown option"),
      ("x to=3", not_a_term),
      ("1,000 tests=0", "tests must be 1 to 20"),
      ("1,000" + " 1".repeat(100), "write numbers without thousands separators"),
    )
    expect send("a", "sequence {words}\n") == ["error {reason}"]
  })
}

test "a call that opens like a browser's request is sent nothing" with scenarios {
  with_server(() => {
    expect pipe(each("GET / HTTP/1.1\r\nHost: a\r\n\r\n", "POST / HTTP/1.1\r\n\r\nsequence 1 2"))
      == []
  })
}
