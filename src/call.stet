// Handles one call, from the notebook's opening line to the answer.
import net
import tasks
import server/listener { Connection }
import ./inquiry { Inquiry }
import ./method { Method }
import ./race
import ./reply
import ./request

const max_asked_terms = 50

pub const options: listener.Options = listener.Options {
  files_per_connection: 0,
  read_timeout: 60s,
  memory_per_connection: 512 << 10,
  shutdown_timeout: 4s,
  limits: tasks.Limits { cpu: :per_slice(30s), memory: 64 << 20 },
}

pub fn handle(edit connection: Connection) {
  converse(edit connection) catch request.BadLine(e) { connection.send("error {e.reason}\n") }
}

fn converse(edit connection: Connection) {
  connection.mark_idle()
  opening = request.parse_opening(connection.read_line(request.max_line_size))
  var inquiry = Inquiry(opening.first_index, opening.required_tests, opening.terms)

  // A term may take days to compute. TCP keepalive drops a notebook that has gone.
  connection.idle_timeout = forever

  search(edit connection, edit inquiry)
  for _ in 0..max_asked_terms {
    if not inquiry.needs_term() { break }
    :term(term) = ask(edit connection, inquiry.next_index()) else break
    connection.send(reply.record_term(edit inquiry, term))
    search(edit connection, edit inquiry)
  }

  connection.send(reply.conclusion(inquiry))
}

// Races the methods that have no standing guess, and sends each new guess as it comes.
fn search(edit connection: Connection, edit inquiry: Inquiry) {
  connection.flush()
  entrants = Method.all.filter(method => not inquiry.standing.any(guess => guess.method == method))
  terms = copy inquiry.terms
  race.run(entrants, terms, inquiry.first_index, (method, finding) => {
    match finding {
      :found(formula) => {
        guess = inquiry.propose(method, formula) else panic("a method's formula fits the terms")
        connection.send(reply.guess(guess))
      }
      :gave_up => connection.send(reply.gave_up(method))
      :nothing => {}
    }

    connection.flush()
  }) catch race.Interrupted {} {
    fail listener.EndReason.draining
  }
}

fn ask(edit connection: Connection, index: Int) -> request.Response {
  connection.send("need {index}\n")
  connection.mark_idle()

  // A notebook that has closed its sending side may still be reading.
  line = connection.read_line(request.max_line_size) catch :closed { return :stop }
  request.parse_response(line, index)
}

// The listener calls this when a call ends in any way but by a return from `handle`.
pub fn send_goodbye(socket: net.Conn, reason: listener.EndReason) {
  why = match reason {
    :full => "the server is full"
    :draining => "the server is shutting down"
    :idle => "no whole line arrived in time"
    :too_long => "the line is too long"
    :stopped(_) | :closed | :aborted => return
  }

  _ = Net.write(socket, "error {why}\n")
}
