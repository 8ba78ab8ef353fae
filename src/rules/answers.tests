// How guesses are tested and retracted, and which one is the answer.
import tasks
import server/scenarios { write_bytes }
import ../helpers { factorial }
import ../main {
  answer_in, answer_without_id, lines_of, moser, send, squares, squares_guessed, with_server,
}

test "a sequence that nothing explains ends with no answer" with scenarios {
  with_server(() => {
    received = write_bytes("primes", "sequence 2 3 5 7 11 13 17 19 23 29 31 37\n", 1s)
    expect received.bytes() == "done\n"
    expect received.is_closed()
  })
}

test "a guess that predicts a fresh term is tested, and ends the call" with scenarios {
  with_server(() => {
    expect send("a", squares) == squares_guessed
    expect send("a", "term 5 26\n")
      == ["tested 1", "answer 1 tested polynomial a(n) = n^2 + 1"]
        + List.filled_by(10, at => "predict {at + 6} {(at + 6) * (at + 6) + 1}")
        + ["done"]
  })
}

test "a guess that misses a fresh term is retracted" with scenarios {
  with_server(() => {
    expect send("a", squares) == squares_guessed
    expect send("a", "term 5 1000\n") == ["retract 1 5 26", "done"]
  })
}

test "Moser's circle looks like doubling until a fresh term refutes that" with scenarios {
  with_server(() => {
    expect send("a", "sequence from=1 1 2 4 8 16\n")
      == ["guess 1 recurrence a(1) = 1, a(n) = 2*a(n-1)", "need 6"]
    expect send("a", "term 6 31\n") == ["retract 1 6 32", "guess 2 {moser}", "need 7"]
    expect answer_in(send("a", "term 7 57\n")) == "answer 2 tested {moser}"
  })
}

test "a term ratio that has reached 0 is retracted if the terms go on" with scenarios {
  with_server(() => {
    expect send("a", "sequence explore=1 1 -4 6 -4 1 0 0\n")
      == ["guess 1 term_ratio a(0) = 1, a(n) = (n - 5)*a(n-1)/n", "need 7"]
    expect send("a", "term 7 1\n") == ["retract 1 7 0", "need 8"]
    expect send("a", "stop\n") == ["done"]
  })
}

test "a method with no guess races again, even while another's guess stands" with scenarios {
  with_server(() => {
    expect send("a", "sequence tests=2 1 2 3 4\n") == ["guess 1 polynomial a(n) = n + 1", "need 4"]
    lines = send("a", "term 4 5\n")
    expect lines.any(
      line => line.ends_with("recurrence a(0) = 1, a(1) = 2, a(n) = 2*a(n-1) - a(n-2)")
    )

    // That guess was fitted to a(4), so it's one test behind.
    expect lines_of("tested", send("a", "term 5 6\n")) == ["tested 1"]
  })
}

test "an interleaving isn't tested until each strand has predicted a term" with scenarios {
  with_server(() => {
    formula = "interleaving a(2*n) = 9; a(2*n+1) = n"
    expect send("a", "sequence 9 0 9 1 9 2\n") == ["guess 1 {formula}", "need 6"]
    expect send("a", "term 6 9\n") == ["need 7"]
    expect answer_in(send("a", "term 7 3\n")) == "answer 1 tested {formula}"
  })
}

test "a call asks for at most 50 terms, and then says that its answer is untested" with scenarios {
  with_server(() => {
    cycle = [4, 9, 1]
    replies = List.filled_by(50, at => "term {at + 6} {cycle[at % 3]}\n").join("")
    lines = send("a", "sequence tests=20 4 9 1 4 9 1\n{replies}")
    expect lines_of("need", lines).size == 50
    expect answer_without_id(lines)
      == "untested interleaving a(3*n) = 4; a(3*n+1) = 9; a(3*n+2) = 1"
  })
}

test "calls that race at once each get their own answer, whichever method finishes first"
    with scenarios {
  with_server(() => {
    answers = simulate(only: [], () => tasks.map_index(3, at => {
      step = at + 2
      terms = List.filled_by(8, n => "{step * n}").join(" ")
      answer_without_id(send("call-{at}", "sequence {terms}\nterm 8 {step * 8}\n"))
    }))

    expect answers == List.filled_by(3, at => "tested polynomial a(n) = {at + 2}*n")
  })
}

test "a tie has the same answer, whichever method finishes first" with scenarios {
  with_server(() => {
    lines = simulate(only: [], () => send("a", "sequence 2 -2 2 -2 2 -2 2 -2\nstop\n"))
    expect lines.any(line => line.ends_with("interleaving a(2*n) = 2; a(2*n+1) = -2"))
    expect answer_without_id(lines) == "untested recurrence a(0) = 2, a(n) = -a(n-1)"
  })
}

test "a prediction that isn't an integer is never rounded" with scenarios {
  with_server(() => {
    expect send("a", "sequence 24 12 6\nstop\n").last_items(3)
      == ["predict 3 3", "predict 4 none", "done"]
    expect send("b", "sequence 12 6 3\nterm 3 1\n").has("retract 1 3 none")
  })
}

test "a rational function's predictions end at its pole" with scenarios {
  with_server(() => {
    formula = "rational_function a(n) = -60/(n - 5)"
    expect send("a", "sequence 12 15 20 30\n") == ["guess 1 {formula}", "need 4"]
    expect send("a", "term 4 60\n") == [
      "tested 1",
      "guess 2 term_ratio a(0) = 12, a(n) = (n - 6)*a(n-1)/(n - 5)",
      "answer 1 tested {formula}",
      "predict 5 none",
      "done",
    ]
  })
}

test "a tested formula may predict none where the sequence goes on" with scenarios {
  with_server(() => {
    terms = List.filled_by(12, n => "{factorial(n).mul_int(n - 12)}")
    lines = send("a", "sequence {terms[..11].join(" ")}\nterm 11 {terms[11]}\n")
    expect answer_without_id(lines).starts_with("tested term_ratio")
    expect lines.last_items(3) == ["predict 12 0", "predict 13 none", "done"]
  })
}
