// A message broker for tests, which is as awkward as its delivery contract allows.
import cli
import net
import shared_state
import tasks
import server/listener
import ./contract { Contract }
import ./run { Run }
import ./talk { Broker }

data Options is cli.Cli {
  listen: net.Address,  // where clients connect
}

// The exit code is 2 for a bad option, and 1 for any other failure.
fn main() {
  options = cli.read<Options>("broker")
  address = options.listen
  with Broker = shared_state.new(Run(Contract {}), Run.visit_tables) {
    has_listened = listener.serve(
      address.host,
      address.port,
      talk.options,
      port => Console.line("listening on {address.line_with_port(port)}"),
      connection => talk.handle_connection(edit connection),
      talk.send_goodbye,
    )
    if not has_listened { tasks.quit(1) }
  }
}
