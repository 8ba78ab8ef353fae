// guess-the-sequence --listen HOST:PORT
//
// Looks for a formula behind an integer sequence. Each connection is a call about one sequence.

import cli
import net
import tasks
import server/listener
import ./call

data Options is cli.Cli {
  listen: net.Address,  // where notebooks connect
}

fn main() {
  Options { listen: address } = cli.read<Options>("guess-the-sequence")
  has_listened = listener.serve(
    address.host,
    address.port,
    call.options,
    port => Console.line("listening on {address.line_with_port(port)}"),
    connection => call.handle(edit connection),
    call.send_goodbye,
  )
  if not has_listened { tasks.quit(1) }
}
