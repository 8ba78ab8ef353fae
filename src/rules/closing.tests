// What a call gets when the notebook closes its sending side.
import server/scenarios
import ../helpers { power_of_ten }
import ../main { counting, counting_guessed, expected_term, pipe, with_server }

const no_newline = "error the last line has no newline"
const doubling = "sequence 1 2 4 8 16\n"
const doubling_guessed: List<Text> = ["guess 1 recurrence a(0) = 1, a(n) = 2*a(n-1)", "need 5"]

test "an opening with no newline gets an error, unless it's blank" with scenarios {
  with_server(() => {
    expect pipe(each("sequence 1 2 4 8 16", "stop")) == [no_newline]
    expect pipe(each("", " \t\r")) == []
  })
}

test "a term with no newline gets an error, whether it's right or wrong" with scenarios {
  with_server(() => {
    expect pipe(doubling + each("term 5 31", "term 5 32")) == doubling_guessed + [no_newline]
  })
}

test "a term that's too long and has no newline gets the error for the newline" with scenarios {
  with_server(() => {
    expect pipe(counting + "term 3 {power_of_ten(1000)}") == counting_guessed + [no_newline]
  })
}

test "a stop or a blank needs no newline" with scenarios {
  with_server(() => {
    lines = pipe(doubling + each("stop", " stop\r", "  ", ""))
    expect lines[..4]
      == doubling_guessed
        + ["answer 1 untested recurrence a(0) = 1, a(n) = 2*a(n-1)", "predict 5 32"]
    expect lines.last() == "done"
  })
}

test "a stop with no newline may have commas, but no other word" with scenarios {
  with_server(() => {
    expect pipe(counting + ",stop,")[..4]
      == counting_guessed + ["answer 1 untested polynomial a(n) = n + 1", "predict 3 4"]
    expect pipe(counting + each("stop now", ",")) == counting_guessed + [no_newline]
  })
}

test "a close after two slips isn't a third" with scenarios {
  with_server(() => {
    slips = counting + "STOP\nx\n"
    refusal: List<Text> = ["refused {expected_term(3)}", "need 3"]
    refused = counting_guessed + refusal + refusal
    expect pipe(slips)[..7] == refused + ["answer 1 untested polynomial a(n) = n + 1"]
    expect pipe(slips + "term 3 4") == refused + [no_newline]
  })
}

test "wherever a call is cut off, no part of a line that it waited for goes unanswered"
    with scenarios {
  with_server(() => {
    // The server waits for the first three lines, and never asks for the fourth.
    lines = ["sequence from=1 1 2 4 8 16", " term 6 31", each("term 7 57", "stop"), "term 8 0"]
    ending = each("\n", "\r\n")
    for at, line in lines {
      whole_lines = lines[..at].map(earlier => earlier + ending).join("")
      uncut = pipe(whole_lines)
      for size in 0..line.size + ending.size {
        part = (line + ending)[..size]
        expected = if at == 3 or part.trim() is "" | "stop" {
          uncut
        } else {
          uncut[..uncut.find_where(sent => sent.starts_with("answer")) else 0] + [no_newline]
        }

        expect (part, pipe(whole_lines + part)) == (part, expected)
      }
    }
  })
}
