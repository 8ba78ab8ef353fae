// How a reply is read, and what a slip or a blank line does.
import big { Integer }
import server/scenarios { write_bytes }
import ../helpers { power_of_ten }
import ../main {
  answer_in, counting, counting_guessed, expected_term, lines_of, not_a_term, pipe, send, squares,
  squares_guessed, with_server,
}
import ../request { parse_reply }

test "a reply is the term that was asked for, or stop" {
  expect parse_reply("term 8 -34", 8) == :term(Integer.from_int(-34))
  expect parse_reply("stop", 8) == :stop
  expect parse_reply("", 8) == :blank

  line = each("34", "term 8", "term 7 34", "term 9 34", "term 8 34 55", "term 8 1,000", "stop 8")
  expect parse_reply(line, 8) == :slip("expected: term 8 VALUE, or stop")
}

test "a reply may have commas, plus signs and leading zeros" with scenarios {
  with_server(() => {
    expect send("a", counting) == counting_guessed
    expect send("a", "term,+03,+04\n")[..2]
      == ["tested 1", "answer 1 tested polynomial a(n) = n + 1"]
  })
}

test "a notebook that stops gets an untested answer" with scenarios {
  with_server(() => {
    expect send("a", squares) == squares_guessed
    expect answer_in(send("a", "stop\n")) == "answer 1 untested polynomial a(n) = n^2 + 1"
  })
}

test "a notebook can ask for more tests, and can send terms before they're needed" with scenarios {
  with_server(() => {
    lines = send("a", "sequence tests=3 from=1 2 5 10 17\nterm 5 26\nterm 6 37\n")
    expect lines.last() == "need 7" and not lines.has("tested 1")
    expect send("a", "term 7 50\n").has("tested 1")
  })
}

test "a term that's never asked for is ignored, even if it contradicts the answer" with scenarios {
  with_server(() => {
    lines = send("a", squares + "term 5 26\nterm 6 99\n")
    expect answer_in(lines) == "answer 1 tested polynomial a(n) = n^2 + 1"
    expect lines.has("predict 6 37") and lines.last() == "done"
  })
}

test "a term for another index is refused, and refutes nothing" with scenarios {
  with_server(() => {
    expect send("a", squares) == squares_guessed
    expect send("a", "term 4 17\n") == ["refused {expected_term(5)}", "need 5"]
    expect answer_in(send("a", "term 5 26\n")) == "answer 1 tested polynomial a(n) = n^2 + 1"
  })
}

test "a mistyped term is asked for again, and blank lines are skipped" with scenarios {
  with_server(() => {
    expect send("a", counting) == counting_guessed
    expect send("a", "term 3 4.0\n") == ["refused {not_a_term}", "need 3"]
    expect send("a", "\n".repeat(5)) == []
    lines = send("a", "term 3 4\n")
    expect lines[0] == "tested 1" and answer_in(lines) == "answer 1 tested polynomial a(n) = n + 1"
    expect lines_of("predict", lines)[0] == "predict 4 5"
  })
}

test "a term that's sent twice is only one test" with scenarios {
  with_server(() => {
    expect send("a", "sequence from=1 tests=2 1 4 9 16\n")
      == ["guess 1 polynomial a(n) = n^2", "need 5"]
    expect send("a", "term 5 25\n") == ["need 6"]
    expect send("a", "term 5 25\n") == ["refused {expected_term(6)}", "need 6"]
    lines = send("a", "term 6 36\n")
    expect lines[0] == "tested 1" and answer_in(lines) == "answer 1 tested polynomial a(n) = n^2"
    expect lines_of("predict", lines)[0] == "predict 7 49"
  })
}

test "the third slip for one term ends the call" with scenarios {
  with_server(() => {
    expect send("a", "sequence tests=2 1 2 3\n") == counting_guessed
    for _ in 0..2 {
      expect send("a", "x\n") == ["refused {expected_term(3)}", "need 3"]
    }

    expect send("a", "term 3 4\n") == ["need 4"]
    for _ in 0..2 {
      expect send("a", "x\n") == ["refused {expected_term(4)}", "need 4"]
    }

    expect send("a", "\n") == []
    received = write_bytes("a", "x\n", 1s)
    expect received.bytes() == "error {expected_term(4)}\n" and received.is_closed()
  })
}

test "a slip uses up no exploring, and a term that's too long is no slip" with scenarios {
  with_server(() => {
    expect send("a", "sequence explore=1 1 2\n") == ["need 2"]
    expect send("a", "term 2 three\n") == ["refused {not_a_term}", "need 2"]
    expect send("a", "term 2 3\n") == counting_guessed
    expect send("a", "term 3 {each("", "+", "-")}{power_of_ten(1000)}\n") == ["error {not_a_term}"]
  })
}

test "asking again counts towards neither the limit of 50 nor explore" with scenarios {
  with_server(() => {
    replies =
      List.filled_by(51, at => "x\n\nx\nterm {at + 2} {Integer.from_int(at + 2).pow(at + 2)}\n")
    lines = send("a", "sequence explore=50 3 1\n{replies.join("")}")
    expect lines
      == List.filled_by(50, at => at + 2).flat_map(n => {
        refusal = "refused {expected_term(n)}"
        round: List<Text> = ["need {n}", refusal, "need {n}", refusal, "need {n}"]
        round
      }) + ["done"]
  })
}

test "a reply that's too long, or a blank opening, still ends the call at once" with scenarios {
  with_server(() => {
    expect pipe(squares + each("x", " ").repeat(110_000) + "\nterm 5 26\n")
      == squares_guessed + ["error the line is too long"]
    expect pipe("\n" + squares) == ["error expected: sequence TERM TERM ..."]
  })
}

type Stray =
  | blank(Blank)
  | comma
  | other_index(Bool)
  | no_value
  | two_values
  | fraction
  | long_fraction
  | long_term_for_other_index
  | not_utf8

type Blank = empty | spaces | crlf | no_break_space

// The line, when a(n) has been asked for, and the reason why it's refused.
fn Stray.line_and_reason(self, n: Int) -> (List<u8>, Text?) {
  expected = expected_term(n)
  match self {
    :blank(:empty) => ([], none)
    :blank(:spaces) => (concat([" \t "]), none)
    :blank(:crlf) => (concat(["\r"]), none)
    :blank(:no_break_space) => (concat(["\u{a0}"]), none)
    :comma => (concat([","]), expected)
    :other_index(is_later) => (concat(["term {if is_later { n + 1 } else { n - 1 }} 7"]), expected)
    :no_value => (concat(["term {n}"]), expected)
    :two_values => (concat(["term {n} 1,000"]), expected)
    :fraction => (concat(["term {n} 1/2"]), not_a_term)
    :long_fraction => (concat(["term {n} {power_of_ten(1000)}.0"]), not_a_term)
    :long_term_for_other_index => (concat(["term {n + 1} {power_of_ten(1000)}"]), expected)
    :not_utf8 => (concat(["term {n} ", [u8(0xff)]]), "the line isn't UTF-8")
  }
}

type Strays = List<Stray> where it.size <= 4

test "stray lines are refused or skipped, and change nothing else until the third slip" (
  strays: [Strays; 3],
) with scenarios {
  with_server(() => {
    // This explores, guesses, retracts and tests.
    opening = "sequence from=1 explore=2 1 2\n"
    expect send("careless", opening) == send("careful", opening)
    for at, term in [4, 7, 11] {
      n = at + 3
      var slip_count = 0
      for stray in strays[at] {
        (line, reason) = stray.line_and_reason(n)
        received = write_bytes("careless", concat([line, "\n"]), 1s)
        if reason is not none { slip_count += 1 }
        expect received.bytes() == match reason {
          none => ""
          some(why) if slip_count < 3 => "refused {why}\nneed {n}\n"
          some(why) => "error {why}\n"
        }

        expect received.is_closed() == (slip_count == 3)
        if slip_count == 3 { return }
      }

      lines = send("careful", "term {n} {term}\n")
      expect send("careless", "term {n} {term}\n") == lines
      expect (lines.last() == "done") == (at == 2)
    }
  })
}
