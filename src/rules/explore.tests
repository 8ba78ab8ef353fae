// With `explore`, a call that has no guess asks for more terms.
import big { Integer }
import server/scenarios
import ../main { answer_in, lines_of, send, squares_guessed, with_server }

test "explore counts the terms that are asked for with no guess, over the whole call"
    with scenarios {
  with_server(() => {
    expect send("a", "sequence explore=2 5\n") == ["need 1"]
    expect send("a", "term 1 5\n") == ["guess 1 polynomial a(n) = 5", "need 2"]
    expect send("a", "term 2 7\n") == ["retract 1 2 5", "need 3"]
    expect send("a", "term 3 1\n") == ["done"]
  })
}

test "a stop while exploring ends the call, with an answer only if a guess stands" with scenarios {
  with_server(() => {
    expect send("a", "sequence explore=2 5\nstop\n") == ["need 1", "done"]
    expect answer_in(send("b", "sequence explore=2 5\nterm 1 5\nstop\n"))
      == "answer 1 untested polynomial a(n) = 5"
    expect send("c", "sequence explore=2 5\nterm 1 5\nterm 2 7\nstop\n").last_items(2)
      == ["need 3", "done"]
  })
}

test "a guess that was fitted to an explored term still needs all its tests" with scenarios {
  with_server(() => {
    expect send("a", "sequence tests=2 explore=1 from=1 2 5 10\n") == ["need 4"]
    expect send("a", "term 4 17\n") == squares_guessed
    expect send("a", "term 5 26\n") == ["need 6"]
    expect answer_in(send("a", "term 6 37\n")) == "answer 1 tested polynomial a(n) = n^2 + 1"
  })
}

test "explore changes nothing while a guess stands" with scenarios {
  with_server(() => {
    expect send("a", "sequence explore=50 1 2 3\nterm 3 4\n")
      == send("b", "sequence 1 2 3\nterm 3 4\n")
  })
}

test "explored terms count towards the limit of 50" with scenarios {
  with_server(() => {
    // The first term tests a guess, so only 49 of the rest are asked for.
    replies = List.filled_by(51, at => "term {at + 2} {Integer.from_int(at + 2).pow(at + 2)}\n")
    lines = send("a", "sequence explore=50 1 1\n{replies.join("")}")
    expect lines_of("need", lines).size == 50
    expect lines.last_items(2) == ["need 51", "done"]
  })
}

test "exploring finds the recurrence for Apery's numbers, if it may go far enough" with scenarios {
  with_server(() => {
    terms = "1 5 73 1445 33001 819005 21460825 584307365 16367912425 468690849005"
      + " 13657436403073 403676083788125"
    formula = "holonomic a(0) = 1, a(1) = 5, a(n) = ((34*n^3 - 51*n^2 + 27*n - 5)*a(n-1)"
      + " + (-n^3 + 3*n^2 - 3*n + 1)*a(n-2))/n^3"
    limit = each(2, 3)
    expect send("a", "sequence tests=2 explore={limit} {terms}\n") == ["need 12"]
    expect send("a", "term 12 12073365010564729\n") == ["need 13"]
    expect send("a", "term 13 364713572395983725\n")
      == [if limit == 2 { "done" } else { "need 14" }]
    if limit == 2 { return }

    expect send("a", "term 14 11111571997143198073\n") == ["guess 1 {formula}", "need 15"]
    expect send("a", "term 15 341034504521827105445\n") == ["need 16"]
    expect answer_in(send("a", "term 16 10534522198396293262825\n")) == "answer 1 tested {formula}"
  })
}
