// With `reuse`, an opening's last terms count as tests.
import server/scenarios
import ../helpers { catalan }
import ../main {
  answer_in, answer_without_id, counting_guessed, guesses_in, lines_of, moser, send, spaced,
  with_server,
}

test "twelve Catalan numbers can test their own formula" with scenarios {
  with_server(() => {
    terms = spaced(catalan)
    formula = "term_ratio a(0) = 1, a(n) = (4*n - 2)*a(n-1)/(n + 1)"
    lines = send("a", "sequence reuse=1 {terms}\n")
    expect lines[..5] == [
      "guess 1 {formula}",
      "tested 1",
      "answer 1 tested {formula}",
      "predict 12 208012",
      "predict 13 742900",
    ]
    expect lines.size == 14 and lines.last() == "done"
    expect send("b", "sequence reuse={each(5, 50)} {terms}\n") == lines
    expect send("c", "sequence reuse=0 {terms}\n") == ["guess 1 {formula}", "need 12"]
  })
}

test "a fresh term adds to the tests that were reused" with scenarios {
  with_server(() => {
    opening = "sequence tests=3 reuse=2 0 1 1 2 3 5 8 13 21\n"
    formula = "recurrence a(0) = 0, a(1) = 1, a(n) = a(n-1) + a(n-2)"
    expect send("a", opening) == ["guess 1 {formula}", "need 9"]
    lines = send("a", "term 9 34\n")
    expect lines_of("tested", lines) == ["tested 1"]
    expect guesses_in(lines).any(guess => guess.starts_with("interleaving"))
    expect answer_in(lines) == "answer 1 tested {formula}"
    expect answer_in(send("b", opening + "stop\n")) == "answer 1 untested {formula}"
  })
}

test "a reused term only tests its own strand" with scenarios {
  with_server(() => {
    terms = "1 0 3 5 9 10 27 15 81 20"
    answer = "tested interleaving a(0) = 1, a(2*n) = 3*a(2*n-2); a(2*n+1) = 5*n"
    lines = send("a", "sequence reuse=2 {terms}\n")
    expect answer_without_id(lines) == answer and lines_of("need", lines) == []
    expect lines_of("predict", lines)[..2] == ["predict 10 243", "predict 11 25"]

    expect send("b", "sequence reuse=1 {terms}\n").last() == "need 10"
    expect answer_without_id(send("b", "term 10 243\n")) == answer
  })
}

test "reused terms test each strand, whichever one the opening starts with" with scenarios {
  with_server(() => {
    terms = "1 5 2 2 5 4 3 5 8 4 5 16"
    formula = "interleaving a(9) = 2, a(3*n) = 2*a(3*n-3); a(3*n+1) = n - 1; a(3*n+2) = 5"
    expect send("a", "sequence from=7 reuse=3 {terms}\n")[..6] == [
      "guess 1 {formula}",
      "tested 1",
      "answer 1 tested {formula}",
      "predict 19 5",
      "predict 20 5",
      "predict 21 32",
    ]
    expect send("b", "sequence from=7 reuse=2 {terms}\n") == ["guess 1 {formula}", "need 19"]
  })
}

test "each guess that reused terms have tested says so once, whichever method finishes first"
    with scenarios {
  with_server(() => {
    lines = simulate(only: [], () => send("a", "sequence reuse=1 7 7 7 7 7 7\n"))
    expect guesses_in(lines[..3]) == [
      "interleaving a(2*n) = 7; a(2*n+1) = 7",
      "polynomial a(n) = 7",
      "recurrence a(0) = 7, a(n) = a(n-1)",
    ]
    expect lines[3..5] == lines[..3]
      .filter(line => not line.contains("interleaving"))
      .map(line => "tested {line.words().list()[1]}")
    expect answer_without_id([lines[5]]) == "tested polynomial a(n) = 7"
  })
}

test "a guess that's made after a fresh term reuses nothing" with scenarios {
  with_server(() => {
    expect send("a", "sequence from=1 tests=2 reuse=1 1 2 4 8 16\n")
      == ["guess 1 recurrence a(1) = 1, a(n) = 2*a(n-1)", "need 6"]
    expect send("a", "term 6 31\n") == ["retract 1 6 32", "guess 2 {moser}", "need 7"]
    expect send("a", "term 7 57\n") == ["need 8"]
    lines = send("a", "term 8 99\n")
    expect lines[0] == "tested 2" and answer_in(lines) == "answer 2 tested {moser}"
  })
}

test "reused terms can test a holonomic formula, but its two to spare can't" with scenarios {
  with_server(() => {
    terms = "1 0 1 2 9 44 265 1854 14833 133496 1334961"
    formula = "holonomic a(0) = 1, a(1) = 0, a(n) = (n - 1)*a(n-1) + (n - 1)*a(n-2)"
    lines = send("a", "sequence tests=2 reuse=2 {terms}\n")
    expect answer_without_id(lines) == "tested {formula}" and lines_of("need", lines) == []
    expect lines_of("predict", lines)[0] == "predict 11 14684570"
    expect send("b", "sequence tests=3 reuse=3 {terms}\n") == ["guess 1 {formula}", "need 11"]
  })
}

test "reuse does nothing for an opening with no guess, and uses up no exploring" with scenarios {
  with_server(() => {
    primes = "2 3 5 7 11 13 17 19 23 29"
    expect send("a", "sequence reuse=2 {primes}\n") == ["done"]
    expect send("b", "sequence reuse=2 explore=1 {primes}\n") == ["need 10"]
    expect send("b", "term 10 31\n") == ["done"]
  })
}

test "a term that a guess needed is never reused, however many may be" with scenarios {
  with_server(() => {
    limit = each(1, 3, 50)
    expect send("a", "sequence reuse={limit} 1 2 3\n") == counting_guessed
    expect send("b", "sequence reuse={limit} 1\n") == ["done"]

    // The last term is a test, but the one before it was the term to spare.
    expect send("c", "sequence tests=2 reuse={limit} from=1 2 5 10 17 26\n").last() == "need 6"
    expect answer_without_id(send("c", "term 6 37\n")) == "tested polynomial a(n) = n^2 + 1"
  })
}

test "reused terms don't count towards the limit of 50" with scenarios {
  with_server(() => {
    // Three strands need 60 tests.
    limit = each(9, 10)
    cycle = [4, 9, 1]
    replies = List.filled_by(51, at => "term {at + 18} {cycle[at % 3]}\n").join("")
    lines = send("a", "sequence tests=20 reuse={limit}{" 4 9 1".repeat(6)}\n{replies}")
    expect lines_of("need", lines).size == 50
    expect answer_without_id(lines).starts_with(if limit == 10 { "tested" } else { "untested" })
  })
}
