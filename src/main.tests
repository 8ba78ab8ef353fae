// Helpers that run the real main on a simulated network and clock, and then the tests of waiting
// and of shutting down. The protocol's other rules each have a file in rules/.
import server/fakes
import server/scenarios { checkpoint, close, send_sigterm, wait, write_bytes }

pub fn with_server(scenario: fn()) {
  scenarios.run(main, settings: ["--listen", "127.0.0.1:8090"], scenario)
}

// Sends text on the named call, and returns the lines that arrive within a second.
pub fn send(name: Str, text: Str) -> List<Text> {
  write_bytes(name, text, 1s).bytes().utf8_lossy().lines().map(line => "{line}")
}

// Makes a call that sends the text and closes its sending side, and returns all that it gets.
pub fn pipe(text: Str) -> List<Text> {
  (received, _) = fakes.send_request(8090, text, true, 0)
  received.lines().map(line => "{line}")
}

pub fn spaced(terms: [Int]) -> Text { terms.map(term => "{term}").join(" ") }

pub fn lines_of(kind: Str, lines: [Text]) -> List<Text> {
  lines.filter(line => line.starts_with(kind))
}

pub fn answer_in(lines: [Text]) -> Text { lines_of("answer", lines).first() else "" }

// The method and formula of an answer. Its id is left out, since that depends on the race.
pub fn answer_without_id(lines: [Text]) -> Text { answer_in(lines).words().list()[2..].join(" ") }

// The methods and formulas that were guessed, in alphabetical order, since ids depend on the race.
pub fn guesses_in(lines: [Text]) -> List<Text> {
  lines_of("guess", lines).map(line => line.words().list()[2..].join(" ")).sorted()
}

pub const counting = "sequence 1 2 3\n"
pub const counting_guessed: List<Text> = ["guess 1 polynomial a(n) = n + 1", "need 3"]

// Four terms that only a polynomial explains.
pub const squares = "sequence from=1 2 5 10 17\n"
pub const squares_guessed: List<Text> = ["guess 1 polynomial a(n) = n^2 + 1", "need 5"]

pub const moser = "polynomial a(n) = (n^4 - 6*n^3 + 23*n^2 - 18*n + 24)/24"

pub const not_a_term = "a term is an integer of at most 1000 digits"

pub fn expected_term(n: Int) -> Text { "expected: term {n} VALUE, or stop" }

test "a term may take a month, and other calls go on meanwhile" with scenarios {
  with_server(() => {
    expect send("slow", squares) == squares_guessed
    expect send("halfway", squares + "term 5 2") == squares_guessed
    expect send("gone", squares) == squares_guessed
    close("gone")

    expect send("quick", squares + "term 5 26\n").last() == "done"
    wait(24h * 30)
    expect send("slow", "term 5 26\n").has("tested 1")
  })
}

test "a term may still take a month after a slip or a blank line" with scenarios {
  with_server(() => {
    expect send("a", squares) == squares_guessed
    _ = send("a", each("x\n", "\n", "x\n \n"))
    wait(24h * 30)
    expect send("a", "term 5 26\n").has("tested 1")
  })
}

fn serve_one_call_at_a_time() -> u8 {
  options = listener.Options { ..call.options, max_connections: 1 }
  has_listened = listener.serve(
    "127.0.0.1",
    8090,
    options,
    _ => {},
    connection => call.handle(edit connection),
    call.send_goodbye,
  )
  if has_listened { 0 } else { 1 }
}

test "a waiting call keeps its place when the server is full" with scenarios {
  scenarios.run(serve_one_call_at_a_time, () => {
    expect send("slow", squares) == squares_guessed
    wait(1h)
    expect send("late", squares) == ["error the server is full"]
    expect send("slow", "term 5 26\n").has("tested 1")
  })
}

test "a call that never opens is dropped" with scenarios {
  with_server(() => {
    expect send("a", "sequence 1 2") == []
    wait(2m)
    expect send("a", "") == ["error no whole line arrived in time"]
  })
}

test "a term that stalls partway ends the call, and is never used" with scenarios {
  with_server(() => {
    expect send("a", squares + "term 5 2") == squares_guessed
    wait(50s)
    expect send("a", "") == []
    wait(20s)
    expect send("a", "") == ["error no whole line arrived in time"]
  })
}

test "a shutdown doesn't wait for a term" with scenarios {
  with_server(() => {
    expect send("a", squares) == squares_guessed
    since = checkpoint()
    send_sigterm()
    expect since.exit_codes() == [0]
    expect checkpoint().at - since.at < 1000
    expect send("a", "") == ["error the server is shutting down"]
  })
}

test "a shutdown after a slip or a blank line ends the call with its error" with scenarios {
  with_server(() => {
    expect send("a", squares) == squares_guessed
    _ = send("a", each("x\n", "\n"))
    since = checkpoint()
    send_sigterm()
    expect since.exit_codes() == [0] and checkpoint().at - since.at < 1000
    expect send("a", "") == ["error the server is shutting down"]
  })
}
