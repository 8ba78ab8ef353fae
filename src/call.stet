// Handles one call, from the notebook's opening line to the answer.
import big { Integer }
import net
import tasks
import server/listener { Connection }
import ./inquiry { Inquiry }
import ./method { Method }
import ./race
import ./refit
import ./reply
import ./request

const max_asked_terms = 50
const max_refusals_per_term = 2

pub const options: listener.Options = listener.Options {
  files_per_connection: 0,
  read_timeout: 60s,
  memory_per_connection: 512 << 10,
  shutdown_timeout: 4s,
  limits: tasks.Limits { cpu: :per_slice(30s), memory: 64 << 20 },
}

// Calls could only share state through a port, and these hold none of theirs.
pub fn handle(edit connection: Connection) uses Clock, network.io, tasks {
  converse(edit connection) catch failure {
    match failure {
      request.BadLine(bad) => connection.send("error {bad.reason}\n")
      race.Interrupted(_) => fail listener.EndReason.draining
      listener.EndReason(reason) => fail reason
    }
  }
}

// Whether each term that has arrived was recorded, and its retractions and tests were sent.
spec fn has_caught_up() -> Bool {
  after request.parse_response returned :term(term) { reply.record_term(term: term) called }
    and after reply.record_term returned lines { Connection.send(bytes: lines) called }
}

spec fn is_reply(bytes: [u8]) -> Bool {
  bytes.is_empty()
    or (last reply.guess returned line and line == bytes)
    or (last reply.gave_up returned line and line == bytes)
    or (last reply.need returned line and line == bytes)
    or (last reply.refusal returned lines and lines == bytes)
    or (last reply.record_term returned lines and lines == bytes)
    or (last reply.record_reuse returned line and line == bytes)
    or (last reply.conclusion returned lines and lines == bytes)
}

// Whether each slip so far was refused, for its own reason.
spec fn has_refused_slips() -> Bool {
  after request.parse_response returned :slip(slip) { reply.refusal(reason: slip.reason) called }
    and after reply.refusal returned lines { Connection.send(bytes: lines) called }
}

// Whether the listener has been told that the lines so far are whole.
spec fn is_between_lines() -> Bool {
  after Connection.send returned _ { Connection.mark_idle called }
}

// Whether the next term has at most 1,000 digits, supposing that the simplest guess is right.
spec fn expects_allowed_term(inquiry: Inquiry) -> Bool {
  best = inquiry.simplest() else return true
  every term: Integer {
    if best.formula.gives(inquiry.terms, term.value()) { decimal(term.value().abs()).size <= 1000 }
  }
}

fn converse(edit connection: Connection) {
  // The inquiry's terms are the notebook's, with each recorded once and none left out.
  claim before Inquiry.new(first_index, required_tests, terms) {
    last request.parse_opening returned opening
      and opening.first_index == first_index
      and opening.required_tests == required_tests
      and opening.terms == terms
  }

  claim before reply.record_term(_, term) {
    last request.parse_response returned :term(term)
      and after reply.record_term returned _ { request.parse_response called }
  }

  claim before reply.need(_) { has_caught_up() }
  claim before reply.conclusion(_) { has_caught_up() }
  claim never uses Inquiry.add_term except [reply.record_term]

  // Terms are only reused before the first is asked for, and no more than the notebook allowed.
  claim before reply.record_reuse(_, _, fitted_count) {
    reply.need never called
      and last request.parse_opening returned opening
      and opening.terms.size - fitted_count <= opening.reuse_limit
  }

  claim never uses Inquiry.backdate except [reply.record_reuse]

  // Only reply's lines are sent, and a guess is only announced once it stands.
  claim before Connection.send(_, bytes) { is_reply(bytes) }
  claim never uses network.io except [Connection.send, Connection.flush, Connection.read_line]
  claim before reply.guess(made) { last Inquiry.propose returned some(made) }
  claim if succeeds {
    any reply.conclusion returned lines { Connection.send(bytes: lines) called }
  }

  // A shutdown can end the call with an error, whether it's searching or waiting for a line.
  claim before search(_, _) { is_between_lines() }
  claim before refit.fewest_terms(_, _, _, _) { is_between_lines() }
  claim before Connection.read_line(_, _) { is_between_lines() }

  // The notebook is never set to work on a term that's expected to be refused.
  claim before reply.need(index) {
    last Inquiry.next_index(asking) returned index and expects_allowed_term(asking)
  }

  // With no guess, a term is only asked for if the notebook allowed one more. Each term that was
  // asked for before has been recorded, and so counted.
  claim before reply.need(index) {
    last request.parse_opening returned opening
      and last Inquiry.next_index(asking) returned index
      and (not asking.standing.is_empty() or asking.explored_count < opening.explore_limit)
  }

  claim before reply.need(_) {
    after reply.need returned _ { reply.record_term called }
  }

  // Asking again is only ever for the term that was asked for last.
  claim before reply.refusal(_, index) { last reply.need(index) returned _ }

  // The wait for a term has no time limit.
  claim before Connection.read_line(reading, _) {
    if reply.need called { reading.idle_timeout == forever }
  }

  opening = request.parse_opening(read_opening(edit connection))
  var inquiry = Inquiry(opening.first_index, opening.required_tests, opening.terms)

  // A term may take days to compute. TCP keepalive drops a notebook that has gone.
  connection.idle_timeout = forever

  search(edit connection, edit inquiry)
  reuse_terms(edit connection, edit inquiry, opening.reuse_limit)

  for _ in 0..max_asked_terms {
    // No term's lines are left over from the round before.
    invariant has_caught_up()

    if not should_ask(inquiry, opening.explore_limit) { break }
    term = ask(edit connection, inquiry.next_index()) else break
    send_now(edit connection, reply.record_term(edit inquiry, term))
    search(edit connection, edit inquiry)
  }

  connection.send(reply.conclusion(inquiry))
}

fn read_opening(edit connection: Connection) -> List<u8> {
  next_line(edit connection) catch :closed {
    request.check_unended_line(connection.buffered())
    fail listener.EndReason.closed
  }
}

// Races the methods that have no standing guess, and sends each new guess as it comes.
fn search(edit connection: Connection, edit inquiry: Inquiry) {
  entrants = Method.all.filter(method => not inquiry.standing.any(guess => guess.method == method))
  terms = copy inquiry.terms
  race.run(entrants, terms, inquiry.first_index, (method, finding) => {
    // A guess goes by the name of the method that made it, which is what breaks a tie.
    claim before Inquiry.propose(_, credited, _) { credited == method }

    // A guess that stands is sent at once, and doesn't wait in the buffer for the slower methods.
    claim if succeeds {
      after Inquiry.propose returned some(made) { reply.guess(made) called }
    }

    claim if succeeds {
      after reply.guess returned sent { Connection.send(bytes: sent) called }
    }

    claim if succeeds {
      after Connection.send returned _ { Connection.flush called }
    }

    claim if succeeds { is_between_lines() }

    line = match finding {
      :found(formula) => {
        guess = inquiry.propose(method, formula) else panic("a method's formula fits the terms")
        reply.guess(guess)
      }
      :gave_up => reply.gave_up(method)
      :nothing => ""
    }

    send_now(edit connection, line)
  })
}

// Lets the last terms test each guess that its method also makes without them.
fn reuse_terms(edit connection: Connection, edit inquiry: Inquiry, reuse_limit: Size) {
  // The guesses and the terms stay as they were.
  claim inquiry.terms == old inquiry.terms
  claim inquiry.standing.map(guess => (guess.id, guess.method, guess.formula))
    == (old inquiry).standing.map(guess => (guess.id, guess.method, guess.formula))

  claim if succeeds {
    after reply.record_reuse returned line { Connection.send(bytes: line) called }
  }

  for at in 0..inquiry.standing.size {
    guess = inquiry.standing[at]
    fitted_count =
      refit.fewest_terms(guess.method, guess.formula, inquiry.terms, reuse_limit) else continue
    send_now(edit connection, reply.record_reuse(edit inquiry, at, fitted_count))
  }
}

// A term is costly, so one that would be refused if the simplest guess is right isn't asked for.
fn should_ask(inquiry: Inquiry, explore_limit: Size) -> Bool {
  claim result
    == if inquiry.standing.is_empty() {
      inquiry.explored_count < explore_limit
    } else {
      inquiry.needs_term() and expects_allowed_term(inquiry)
    }

  best = inquiry.simplest() else return inquiry.explored_count < explore_limit
  if not inquiry.needs_term() { return false }
  expected = best.formula.next(inquiry.terms) else return true
  request.is_allowed_term(expected)
}

// Returns the term, or none if the notebook stops.
fn ask(edit connection: Connection, index: Int) -> Integer? {
  // No line is passed over in silence unless it's blank. A failure ends the call with an error.
  claim after Connection.read_line returned line { request.parse_response(line, index) called }
  claim before Connection.read_line(_, _) { has_refused_slips() }
  claim if succeeds { has_refused_slips() }
  claim if succeeds {
    after request.parse_response returned :term(term) { result == some(term) }
  }

  // What a close leaves of a line is checked before the close counts as a stop.
  claim if succeeds {
    after Connection.read_line(reading, _) failed :closed {
      request.check_unended_response(reading.buffered()) returned _
    }
  }

  claim reply.refusal.calls.size <= 2

  // The wait after a slip or a blank line has no time limit either.
  claim before Connection.read_line(_, _) {
    after Connection.read_line returned _ { Connection.mark_idle called }
  }

  connection.send(reply.need(index))
  var refusal_count = 0
  loop {
    // A notebook that has closed its sending side may still be reading.
    line = next_line(edit connection) catch :closed {
      request.check_unended_response(connection.buffered())
      return none
    }

    match request.parse_response(line, index) {
      :term(term) => return term
      :stop => return none
      :blank => {}
      :slip(slip) => {
        if refusal_count == max_refusals_per_term { fail slip }
        refusal_count += 1
        connection.send(reply.refusal(slip.reason, index))
      }
    }
  }
}

// Sends lines that a search may follow, so they mustn't wait in the buffer. Marking the call idle
// tells the listener that they're whole. A shutdown can then interrupt the search and add its
// error, where it would otherwise reset the connection.
fn send_now(edit connection: Connection, lines: Str) {
  connection.send(lines)
  connection.flush()
  connection.mark_idle()
}

// Waits for a line, which also sends any that are in the buffer. The call is marked idle for a
// shutdown's sake, as in `send_now`, and so that the wait isn't timed as a line that has stalled.
fn next_line(edit connection: Connection) -> List<u8> {
  connection.mark_idle()
  connection.read_line(request.max_line_size)
}

// The listener calls this when a call ends in any way but by a return from `handle`.
pub fn send_goodbye(socket: net.Conn, reason: listener.EndReason) {
  why = match reason {
    :full => "the server is full"
    :draining => "the server is shutting down"
    :idle => "no whole line arrived in time"
    :too_long => "the line is too long"
    :stopped(_) | :closed | :aborted => return
  }

  _ = Net.write(socket, "error {why}\n")
}
