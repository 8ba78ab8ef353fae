// These tests run the real main on a simulated network and clock.
import server/fakes
import server/scenarios { checkpoint, close, send_sigterm, wait, write_bytes }
import ./helpers { catalan, large_numbers }
import ./polynomial

pub fn with_server(scenario: fn()) {
  scenarios.run(main, settings: ["--listen", "127.0.0.1:8090"], scenario)
}

// Sends text on the named call, and returns the lines that arrive within a second.
pub fn send(name: Str, text: Str) -> List<Text> {
  write_bytes(name, text, 1s).bytes().utf8_lossy().lines().map(line => "{line}")
}

// Makes a call that sends the text and closes its sending side, and returns all that it gets.
pub fn pipe(text: Str) -> List<Text> {
  (received, _) = fakes.send_request(8090, text, true, 0)
  received.lines().map(line => "{line}")
}

pub fn spaced(terms: [Int]) -> Text { terms.map(term => "{term}").join(" ") }

pub fn lines_of(kind: Str, lines: [Text]) -> List<Text> {
  lines.filter(line => line.starts_with(kind))
}

pub fn answer_in(lines: [Text]) -> Text { lines_of("answer", lines).first() else "" }

// The method and formula of an answer. Its id is left out, since that depends on the race.
pub fn answer_without_id(lines: [Text]) -> Text { answer_in(lines).words().list()[2..].join(" ") }

// The methods and formulas that were guessed, in alphabetical order, since ids depend on the race.
pub fn guesses_in(lines: [Text]) -> List<Text> {
  lines_of("guess", lines).map(line => line.words().list()[2..].join(" ")).sorted()
}

pub const counting = "sequence 1 2 3\n"
pub const counting_guessed: List<Text> = ["guess 1 polynomial a(n) = n + 1", "need 3"]

// Four terms that only a polynomial explains.
pub const squares = "sequence from=1 2 5 10 17\n"
pub const squares_guessed: List<Text> = ["guess 1 polynomial a(n) = n^2 + 1", "need 5"]

pub const moser = "polynomial a(n) = (n^4 - 6*n^3 + 23*n^2 - 18*n + 24)/24"

pub const not_a_term = "a term is an integer of at most 1000 digits"

pub fn expected_term(n: Int) -> Text { "expected: term {n} VALUE, or stop" }

test "a call that never opens is dropped" with scenarios {
  with_server(() => {
    expect send("a", "sequence 1 2") == []
    wait(2m)
    expect send("a", "") == ["error no whole line arrived in time"]
  })
}

test "a term may take a month, and other calls go on meanwhile" with scenarios {
  with_server(() => {
    expect send("slow", squares) == squares_guessed
    expect send("halfway", squares + "term 5 2") == squares_guessed
    expect send("gone", squares) == squares_guessed
    close("gone")

    expect send("quick", squares + "term 5 26\n").last() == "done"
    wait(24h * 30)
    expect send("slow", "term 5 26\n").has("tested 1")
  })
}

fn serve_one_call_at_a_time() -> u8 {
  options = listener.Options { ..call.options, max_connections: 1 }
  has_listened = listener.serve(
    "127.0.0.1",
    8090,
    options,
    _ => {},
    connection => call.handle(edit connection),
    call.send_goodbye,
  )
  if has_listened { 0 } else { 1 }
}

test "a waiting call keeps its place when the server is full" with scenarios {
  scenarios.run(serve_one_call_at_a_time, () => {
    expect send("slow", squares) == squares_guessed
    wait(1h)
    expect send("late", squares) == ["error the server is full"]
    expect send("slow", "term 5 26\n").has("tested 1")
  })
}

test "a term that stalls partway ends the call, and is never used" with scenarios {
  with_server(() => {
    expect send("a", squares + "term 5 2") == squares_guessed
    wait(50s)
    expect send("a", "") == []
    wait(20s)
    expect send("a", "") == ["error no whole line arrived in time"]
  })
}

test "a shutdown doesn't wait for a term" with scenarios {
  with_server(() => {
    expect send("a", squares) == squares_guessed
    since = checkpoint()
    send_sigterm()
    expect since.exit_codes() == [0]
    expect checkpoint().at - since.at < 1000
    expect send("a", "") == ["error the server is shutting down"]
  })
}

test "a method says so when its formula is too large to find" with scenarios {
  with_server(() => {
    // The zeros make half of the equations trivial, so a recurrence fits any numbers between them.
    expect send("a", "sequence 0 {large_numbers().map(number => "{number} 0").join(" ")}\n")
      == ["gave_up recurrence", "done"]
  })
}

test "a recurrence that misses the last term isn't reported as too large" with scenarios {
  with_server(() => {
    terms = large_numbers().map(number => "0 0 {number}").join(" ")
    expect send("a", "sequence {terms} 0 0\n") == ["gave_up recurrence", "done"]
    expect send("b", "sequence {terms} 0 0 1\n") == ["done"]
  })
}

test "an interleaving with an unexplained strand isn't reported as too large" with scenarios {
  with_server(() => {
    // One strand has a huge recurrence, and the other has no formula. Either may be tried first.
    terms = large_numbers().map(number => "0 1 {number} {number}").join(" ")
    expect send("a", "sequence from={each(0, 1)} {terms} 0 2\n") == ["done"]
  })
}

test "a method that gives up doesn't stop the exploring" with scenarios {
  with_server(() => {
    terms = large_numbers().map(number => "{number} 0").join(" ")
    expect send("a", "sequence explore=1 0 {terms}\n") == ["gave_up recurrence", "need 13"]
  })
}

test "the Motzkin numbers have a holonomic formula, which outlasts their polynomial"
    with scenarios {
  with_server(() => {
    formula = "holonomic a(0) = 1, a(1) = 1, a(n) = ((2*n + 1)*a(n-1) + (3*n - 3)*a(n-2))/(n + 2)"
    opened = send("a", "sequence 1 1 2 4 9 21 51 127 323 835 2188 5798\n")
    guesses = guesses_in(opened)
    expect opened.size == 3 and opened.last() == "need 12"
    expect guesses[0] == formula and guesses[1].starts_with("polynomial")

    lines = send("a", "term 12 15511\n")
    expect lines[0].starts_with("retract") and answer_without_id(lines) == "tested {formula}"
    expect lines[3..5] == ["predict 13 41835", "predict 14 113634"]
  })
}

test "the derangements are only guessed with two terms to spare" with scenarios {
  with_server(() => {
    formula = "holonomic a(0) = 1, a(1) = 0, a(n) = (n - 1)*a(n-1) + (n - 1)*a(n-2)"
    expect send("a", "sequence 1 0 1 2 9 44 265 1854 14833\n") == ["guess 1 {formula}", "need 9"]
    expect answer_in(send("a", "term 9 133496\n")) == "answer 1 tested {formula}"
    expect send("b", "sequence 1 0 1 2 9 44 265 1854\n") == ["done"]
  })
}

test "a holonomic formula can start irregularly" with scenarios {
  with_server(() => {
    expect send("a", "sequence 0 0 1 2 4 8\n")
      == ["guess 1 holonomic a(0) = 0, a(1) = 0, a(2) = 1, a(n) = 2*a(n-1)", "need 6"]
    expect send("b", "sequence from=1 1 1 1 3 12 60 360 2520\n")
      == ["guess 1 holonomic a(1) = 1, a(2) = 1, a(3) = 1, a(n) = (n - 1)*a(n-1)", "need 9"]
  })
}

test "there's no holonomic guess for a term ratio, the partitions or a fit to zeros"
    with scenarios {
  with_server(() => {
    expect send("a", "sequence {spaced(catalan)}\n")
      == ["guess 1 term_ratio a(0) = 1, a(n) = (4*n - 2)*a(n-1)/(n + 1)", "need 12"]
    expect send("b", "sequence 1 1 2 3 5 7 11 15 22 30 42 56\n") == ["done"]
    expect send("c", "sequence 1 0 1 0 5 0 61 0 1385 0 50521 0 2702765 0 199360981 0\n") == ["done"]
  })
}

test "a strand can be holonomic" with scenarios {
  with_server(() => {
    formula =
      "interleaving a(0) = 1, a(2) = 0, a(2*n) = (n - 1)*a(2*n-2) + (n - 1)*a(2*n-4); a(2*n+1) = n"
    expect send("a", "sequence 1 0 0 1 1 2 2 3 9 4 44 5 265 6 1854 7 14833 8\n")
      == ["guess 1 {formula}", "need 18"]
    expect send("a", "term 18 133496\n") == ["need 19"]
    expect answer_in(send("a", "term 19 9\n")) == "answer 1 tested {formula}"
  })
}

test "a holonomic formula gives no term where Q is 0" with scenarios {
  with_server(() => {
    // After its first term, this is 1 / (10 - n), scaled.
    opening = "sequence 7 280 315 360 420 504 630 840\n"
    formula = "holonomic a(0) = 7, a(1) = 280, a(n) = (n - 11)*a(n-1)/(n - 10)"
    expect send("a", opening + "stop\n") == [
      "guess 1 {formula}",
      "need 8",
      "answer 1 untested {formula}",
      "predict 8 1260",
      "predict 9 2520",
      "predict 10 none",
      "done",
    ]
    expect send("b", "sequence 7 280 315 360 420 504 630 840 1260 2520\nterm 10 0\n").last_items(2)
      == ["retract 1 10 none", "done"]
  })
}

test "the holonomic method says so when its formula is too large to find" with scenarios {
  with_server(() => {
    // A polynomial of degree 5 obeys one equation of order 2 and degree 2.
    terms = List.filled_by(13, n => "{polynomial.evaluate(large_numbers(), n)}").join(" ")
    expect send("a", "sequence {terms}\n").has("gave_up holonomic")
  })
}

test "a term may still take a month after a slip or a blank line" with scenarios {
  with_server(() => {
    expect send("a", squares) == squares_guessed
    _ = send("a", each("x\n", "\n", "x\n \n"))
    wait(24h * 30)
    expect send("a", "term 5 26\n").has("tested 1")
  })
}

test "a shutdown after a slip or a blank line ends the call with its error" with scenarios {
  with_server(() => {
    expect send("a", squares) == squares_guessed
    _ = send("a", each("x\n", "\n"))
    since = checkpoint()
    send_sigterm()
    expect since.exit_codes() == [0] and checkpoint().at - since.at < 1000
    expect send("a", "") == ["error the server is shutting down"]
  })
}
