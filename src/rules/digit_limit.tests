// A term has up to 1,000 digits, and one that would have more isn't asked for.
import big { Integer }
import server/scenarios
import ../helpers { factorial, power_of_ten }
import ../main {
  answer_in, answer_without_id, counting, counting_guessed, lines_of, not_a_term, send, with_server,
}
import ../request { is_allowed_term, parse_reply }

test "a term is allowed just when it's accepted, on each side of the limit" {
  size = each(999..=1001)
  magnitude = each("1" + "0".repeat(size - 1), "9".repeat(size))
  word = each("", "+", "-") + magnitude
  term = Integer.parse_decimal(word) else panic("not a number")
  expect is_allowed_term(term) == (size <= 1000)
  if size <= 1000 {
    expect parse_reply("term 3 {word}", 3) == :term(term)
  } else {
    expect parse_reply("term 3 {word}", 3) == :fatal(not_a_term)
  }
}

test "a value that isn't an integer is a slip, however long it is" {
  long = "9".repeat(1001)
  value = each("1/2", "-", "+", "-+{long}", "--{long}", "{long}.0", "{long}-")
  expect parse_reply("term 8 {value}", 8) == :slip(not_a_term)
}

test "a fresh term of over 1,000 digits gets an error" with scenarios {
  with_server(() => {
    expect send("a", counting) == counting_guessed
    expect send("a", "term 3 {power_of_ten(1000)}\n") == ["error {not_a_term}"]
  })
}

test "leading zeros count towards a term's 1,000 digits" with scenarios {
  with_server(() => {
    expect send("a", counting) == counting_guessed
    expect send("a", "term 3 {"0".repeat(999)}4\n")[..2]
      == ["tested 1", "answer 1 tested polynomial a(n) = n + 1"]
    expect send("b", counting) == counting_guessed
    expect send("b", "term 3 {"0".repeat(1000)}4\n") == ["error {not_a_term}"]
  })
}

test "a call ends with its answer when the next term would have over 1,000 digits" with scenarios {
  with_server(() => {
    terms = List.filled_by(12, at => "{factorial(at + 438)}").join(" ")
    lines = send("a", "sequence from=438 {terms}\n")
    expect lines_of("need", lines).size == 0
    expect lines[..2].map(line => line.words().list()[2]).sorted() == ["interleaving", "term_ratio"]
    expect answer_without_id([lines[2]]).starts_with("untested term_ratio")
    expect lines[3..]
      == List.filled_by(10, at => "predict {at + 450} {factorial(at + 450)}") + ["done"]
  })
}

test "a term of exactly 1,000 digits is the last that's asked for" with scenarios {
  with_server(() => {
    formula = "recurrence a(996) = {power_of_ten(996)}, a(n) = 10*a(n-1)"
    terms = List.filled_by(3, at => "{power_of_ten(at + 996)}").join(" ")
    expect send("a", "sequence from=996 tests=2 {terms}\n") == ["guess 1 {formula}", "need 999"]
    expect send("a", "term 999 {power_of_ten(999)}\n").filter(line => not line.starts_with("guess"))
      == ["answer 1 untested {formula}"]
        + List.filled_by(10, at => "predict {at + 1000} {power_of_ten(at + 1000)}")
        + ["done"]
  })
}

test "a term's sign isn't one of its digits" with scenarios {
  with_server(() => {
    formula = "recurrence a(996) = -{power_of_ten(996)}, a(n) = 10*a(n-1)"
    terms = List.filled_by(3, at => "-{power_of_ten(at + 996)}").join(" ")
    expect send("a", "sequence from=996 {terms}\n") == ["guess 1 {formula}", "need 999"]
    expect answer_in(send("a", "term 999 -{power_of_ten(999)}\n")) == "answer 1 tested {formula}"
  })
}
