// Handles one call, from the notebook's opening line to the answer.
import net
import tasks
import server/listener
import ./request

pub const options: listener.Options = listener.Options {
  files_per_connection: 0,
  memory_per_connection: 512 << 10,
  shutdown_timeout: 4s,
  limits: tasks.Limits { cpu: :per_slice(30s), memory: 64 << 20 },
}

pub fn handle(edit connection: listener.Connection) {
  connection.mark_idle()
  _ = request.parse_opening(connection.read_line(request.max_line_size)) catch request.BadLine(e) {
    return connection.send("error {e.reason}\n")
  }

  connection.send("done\n")
}

// The listener calls this when a call ends in any way but by a return from `handle`.
pub fn send_goodbye(socket: net.Conn, reason: listener.EndReason) {
  why = match reason {
    :full => "the server is full"
    :draining => "the server is shutting down"
    :idle => "no whole line arrived in time"
    :too_long => "the line is too long"
    :stopped(_) | :closed | :aborted => return
  }

  _ = Net.write(socket, "error {why}\n")
}
