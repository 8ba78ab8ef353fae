// These tests run the real main on a simulated network and clock.
import server/scenarios { wait, write_bytes }

fn with_server(scenario: fn()) {
  scenarios.run(main, settings: ["--listen", "127.0.0.1:8090"], scenario)
}

// Sends text on the named call, and returns the lines that arrive within a second.
fn send(name: Str, text: Str) -> List<Text> {
  write_bytes(name, text, 1s).bytes().utf8_lossy().lines().map(line => "{line}")
}

test "a sequence that nothing explains ends with no answer" with scenarios {
  with_server(() => {
    reply = write_bytes("primes", "sequence 2 3 5 7 11 13 17 19 23 29 31 37\n", 1s)
    expect reply.bytes() == "done\n"
    expect reply.is_closed()
  })
}

test "a bad opening ends the call with the reason" with scenarios {
  with_server(() => {
    reply = write_bytes("a", "sequence 1 two\nsequence 1 2\n", 1s)
    expect reply.bytes() == "error a term is an integer of at most 1000 digits\n"
    expect reply.is_closed()
    expect send("b", "1".repeat(110_000)) == ["error the line is too long"]
  })
}

test "a call that never opens is dropped" with scenarios {
  with_server(() => {
    expect send("a", "sequence 1 2") == []
    wait(2m)
    expect send("a", "") == ["error no whole line arrived in time"]
  })
}
