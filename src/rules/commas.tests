// Commas separate words, unless they may be thousands separators.
import server/scenarios { write_bytes }
import ../helpers { integers }
import ../main { answer_in, lines_of, send, with_server }
import ../request { BadLine, parse_opening }

const has_separators = "write numbers without thousands separators"

test "terms are separated by spaces or commas" {
  expect parse_opening("sequence 1, -2,+3\t4 ").terms == integers([1, -2, 3, 4])
}

test "a space always separates terms, even before three zeros" {
  expect parse_opening("sequence 1 000").terms == integers([1, 0])
}

test "commas alone can separate terms of three digits" with scenarios {
  with_server(() => {
    expect send("a", "sequence from=1 tests=2 100,200,300\n")
      == ["guess 1 polynomial a(n) = 100*n", "need 4"]
    expect send("a", "term 4 400\n").last() == "need 5"
    lines = send("a", "term 5 500\n")
    expect answer_in(lines) == "answer 1 tested polynomial a(n) = 100*n"
    expect lines_of("predict", lines)[0] == "predict 6 600"
  })
}

test "commas and spaces can be mixed where no comma is doubtful" with scenarios {
  with_server(() => {
    expect send("a", "sequence 1000,2000 3000\n")
      == ["guess 1 polynomial a(n) = 1000*n + 1000", "need 3"]
    lines = send("b", "sequence 1,2,3, 4,5,6\n")
    expect lines.any(line => line.ends_with("polynomial a(n) = n + 1")) and lines.last() == "need 6"
  })
}

test "an opening with thousands separators gets an error" with scenarios {
  with_server(() => {
    terms = each(
      "1,000 2,000 3,000",
      "1, 1, 2, 5, 14, 42, 132, 429, 1,430, 4,862, 16,796, 58,786",
      "1,10,100,1,000",
      "from=1,500 1 2 3",
    )
    received = write_bytes("a", "sequence {terms}\n", 1s)
    expect received.bytes() == "error {has_separators}\n"
    expect received.is_closed()
  })
}

test "a table's row is read as its numbers, or is an error if any is grouped" (numbers: [Int]) {
  row = [7] + numbers.first_items(99)
  line = "sequence " + row.map(number => number.with_commas()).join(each(" ", ", ", "\t"))
  if row.all(number => -1000 < number < 1000) {
    expect parse_opening(line).terms == integers(row)
  } else {
    expect parse_opening(line) fails BadLine { reason: has_separators }
  }
}

// README.md's rule for doubtful commas, on a line that's given as each word with the gap before it.
fn breaks_comma_rule(pieces: [(Str, Str)]) -> Bool {
  first = pieces.find_where(((_, word)) => word.to_int() is not none) else panic("no terms")
  last = pieces.find_last_where(((_, word)) => word.to_int() is not none) else panic("no terms")
  is_spaced = pieces[first + 1..last + 1].any(((gap, _)) => gap.has(' ') or gap.has('\t'))

  // Every word ends in a digit, apart from "sequence".
  pieces[1..].any(((gap, word)) => {
    gap == "," and word.size == 3 and word[0].is_digit() and (is_spaced or word[0] == '0')
  })
}

test "any three words are an error by the rule for doubtful commas, or else each is read whole" {
  words = ["42", "250", "050", "-25", "0250", "from=1"]
  gaps = [",", " ", "\t", ", ", " ,", ",,"]
  pieces: List<(Str, Str)> = [
    (each(" ", ","), each(words)),
    (each(gaps), each(words)),
    (each(gaps), each(words)),
  ]
  terms = pieces.filter_map(((_, word)) => word.to_int())
  if terms.is_empty() { return }

  for ending in ["", " ", ", tests=2"] {
    line = "sequence" + pieces.map(((gap, word)) => gap + word).join("") + ending
    if breaks_comma_rule(pieces) {
      expect parse_opening(line) fails BadLine { reason: has_separators }
    } else {
      expect parse_opening(line).terms == integers(terms)
    }
  }
}
