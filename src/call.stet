// Handles one call, from the notebook's opening line to the answer.
import big { Integer }
import net
import tasks
import server/listener { Connection }
import ./evidence
import ./inquiry { Inquiry }
import ./method { Method }
import ./output
import ./race
import ./refit
import ./request

part claims/call

const max_asked_terms = 50
const max_refusals_per_term = 2

pub const options: listener.Options = listener.Options {
  files_per_connection: 0,
  read_timeout: 60s,
  memory_per_connection: 512 << 10,
  shutdown_timeout: 4s,
  limits: tasks.Limits { cpu: :per_slice(30s), memory: 64 << 20 },
}

// Calls could only share state through a port, and these hold none of theirs.
pub fn handle(edit connection: Connection) uses Clock, network.io, tasks {
  converse(edit connection) catch failure {
    match failure {
      request.BadLine(bad) => connection.send(output.error(bad.reason))
      race.Interrupted(_) => fail listener.EndReason.draining
      listener.EndReason(reason) => fail reason
    }
  }
}

fn converse(edit connection: Connection) {
  // The inquiry's terms are the notebook's, with each recorded once, and reused only as allowed.
  claim before Inquiry.new(first, tests, terms) { is_as_opened(first, tests, terms) }
  claim before evidence.record_reuse(_, _, fitted_count) { may_reuse_from(fitted_count) }
  claim before evidence.record_term(_, term) { has_just_arrived(term) }
  claim never uses Inquiry.backdate except [evidence.record_reuse]
  claim never uses Inquiry.add_term except [evidence.record_term]

  // These lines are only written when they're due, and only what was written is sent.
  claim before output.guess(made) { last Inquiry.propose returned some(made) }
  claim before output.need(index) { has_caught_up() and may_ask_for(index) }
  claim before output.refusal(_, index) { last output.need(index) returned _ }
  claim before output.conclusion(_) { has_caught_up() }
  claim if succeeds { has_concluded() }
  claim before Connection.send(_, bytes) { is_output(bytes) }
  claim never uses network.io except [Connection.send, Connection.flush, Connection.read_line]

  // A shutdown can end any wait with an error, but the wait for a term has no time limit.
  claim before search(_, _) { is_between_lines() }
  claim before refit.fewest_terms(_, _, _, _) { is_between_lines() }
  claim before Connection.read_line(reading, _) { is_between_lines() and is_patient(reading) }

  opening = request.parse_opening(read_opening(edit connection))
  var inquiry = Inquiry(opening.first_index, opening.required_tests, opening.terms)

  // A term may take days to compute. TCP keepalive drops a notebook that has gone.
  connection.idle_timeout = forever

  search(edit connection, edit inquiry)
  reuse_terms(edit connection, edit inquiry, opening.reuse_limit)

  for _ in 0..max_asked_terms {
    // No term's lines are left over from the round before.
    invariant has_caught_up()

    if not should_ask(inquiry, opening.explore_limit) { break }
    term = ask(edit connection, inquiry.next_index()) else break
    send_now(edit connection, evidence.record_term(edit inquiry, term))
    search(edit connection, edit inquiry)
  }

  connection.send(output.conclusion(inquiry))
}

fn read_opening(edit connection: Connection) -> List<u8> {
  next_line(edit connection) catch :closed {
    request.check_unended_line(connection.buffered())
    fail listener.EndReason.closed
  }
}

// Races the methods that have no standing guess, and sends each new guess as it comes.
fn search(edit connection: Connection, edit inquiry: Inquiry) {
  entrants = Method.all.filter(method => not inquiry.standing.any(guess => guess.method == method))
  terms = copy inquiry.terms
  race.run(entrants, terms, inquiry.first_index, (method, finding) => {
    // A guess goes by the name of the method that made it, which is what breaks a tie.
    claim before Inquiry.propose(_, credited, _) { credited == method }

    // A guess that stands is sent at once, and doesn't wait in the buffer for the slower methods.
    claim if succeeds {
      after Inquiry.propose returned some(made) { output.guess(made) called }
    }

    claim if succeeds {
      after output.guess returned sent { Connection.send(bytes: sent) called }
    }

    claim if succeeds {
      after Connection.send returned _ { Connection.flush called }
    }

    claim if succeeds { is_between_lines() }

    line = match finding {
      :found(formula) => {
        guess = inquiry.propose(method, formula) else panic("a method's formula fits the terms")
        output.guess(guess)
      }
      :gave_up => output.gave_up(method)
      :nothing => ""
    }

    send_now(edit connection, line)
  })
}

// Lets the last terms test each guess that its method also makes without them.
fn reuse_terms(edit connection: Connection, edit inquiry: Inquiry, reuse_limit: Size) {
  // The guesses and the terms stay as they were.
  claim inquiry.terms == old inquiry.terms
  claim inquiry.standing.map(guess => (guess.id, guess.method, guess.formula))
    == (old inquiry).standing.map(guess => (guess.id, guess.method, guess.formula))

  claim if succeeds {
    after evidence.record_reuse returned line { Connection.send(bytes: line) called }
  }

  for at in 0..inquiry.standing.size {
    guess = inquiry.standing[at]
    fitted_count =
      refit.fewest_terms(guess.method, guess.formula, inquiry.terms, reuse_limit) else continue
    send_now(edit connection, evidence.record_reuse(edit inquiry, at, fitted_count))
  }
}

// A term is costly, so one that would be too long if the simplest guess is right isn't asked for.
fn should_ask(inquiry: Inquiry, explore_limit: Size) -> Bool {
  claim result
    == if inquiry.standing.is_empty() {
      inquiry.explored_count < explore_limit
    } else {
      inquiry.needs_term() and expects_allowed_term(inquiry)
    }

  best = inquiry.simplest() else return inquiry.explored_count < explore_limit
  if not inquiry.needs_term() { return false }
  expected = best.formula.next(inquiry.terms) else return true
  request.is_allowed_term(expected)
}

// Returns the term, or none if the notebook stops.
fn ask(edit connection: Connection, index: Int) -> Integer? {
  // No line is passed over in silence unless it's blank. A failure ends the call with an error.
  claim after Connection.read_line returned line { request.parse_reply(line, index) called }
  claim before Connection.read_line(_, _) { has_refused_slips() }
  claim if succeeds { has_refused_slips() }
  claim if succeeds { request.parse_reply never returned :fatal(_) }
  claim if succeeds {
    after request.parse_reply returned :term(term) { result == some(term) }
  }

  // What a close leaves of a line is checked before the close counts as a stop.
  claim if succeeds {
    after Connection.read_line(reading, _) failed :closed {
      request.check_unended_reply(reading.buffered(), index) returned _
    }
  }

  claim output.refusal.calls.size <= 2

  // The wait after a slip or a blank line has no time limit either.
  claim before Connection.read_line(_, _) {
    after Connection.read_line returned _ { Connection.mark_idle called }
  }

  connection.send(output.need(index))
  var refusal_count = 0
  loop {
    invariant output.refusal.calls.size == refusal_count <= max_refusals_per_term

    // A notebook that has closed its sending side may still be reading.
    line = next_line(edit connection) catch :closed {
      request.check_unended_reply(connection.buffered(), index)
      return none
    }

    match request.parse_reply(line, index) {
      :term(term) => return term
      :stop => return none
      :blank => {}
      :fatal(reason) => fail request.BadLine { reason }
      :slip(reason) => {
        if refusal_count == max_refusals_per_term { fail request.BadLine { reason } }
        refusal_count += 1
        connection.send(output.refusal(reason, index))
      }
    }
  }
}

// Sends lines that a search may follow, so they mustn't wait in the buffer. Marking the call idle
// tells the listener that they're whole. A shutdown can then interrupt the search and add its
// error, where it would otherwise reset the connection.
fn send_now(edit connection: Connection, lines: Str) {
  connection.send(lines)
  connection.flush()
  connection.mark_idle()
}

// Waits for a line, which also sends any that are in the buffer. The call is marked idle for a
// shutdown's sake, as in `send_now`, and so that the wait isn't timed as a line that has stalled.
fn next_line(edit connection: Connection) -> List<u8> {
  connection.mark_idle()
  connection.read_line(request.max_line_size)
}

// The listener calls this when a call ends in any way but by a return from `handle`.
pub fn send_goodbye(socket: net.Conn, reason: listener.EndReason) {
  why = match reason {
    :full => "the server is full"
    :draining => "the server is shutting down"
    :idle => "no whole line arrived in time"
    :too_long => "the line is too long"
    :stopped(_) | :closed | :aborted => return
  }

  _ = Net.write(socket, output.error(why))
}
