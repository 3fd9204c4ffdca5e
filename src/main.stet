// Reads the contract from the command line, and starts the server.
import cli
import net
import shared_state
import tasks
import server/listener
import ./contract { Contract, Duplicates, Losses, Scope }
import ./liberty { Pattern }
import ./run { Run }
import ./talk { Broker }

// A message broker for tests, which is as awkward as its delivery contract allows.
data Options {
  listen: net.Address,  // where clients connect
  order: List<Scope>,  // promises order per topic, publisher, key, or several, as in topic+key
  duplicates: Duplicates = :forbidden,  // whether a message may come again, and out of order
  losses: Losses = :forbidden,  // whether a message may never come
  seed: u64 = 1,  // decides which liberties are taken
  off: List<Pattern>,  // switches off a liberty, such as ann:3:delay or *:*:drop
  only: List<Pattern>,  // switches off every liberty that matches none of these
}

Options is cli.Cli {
  order as "--order SCOPE"
  duplicates as "--duplicates"
  losses as "--losses"
  off as "--off LIBERTY"
  only as "--only LIBERTY"
}

// The exit code is 2 for a bad option, and 1 for any other failure.
fn main() {
  Options { listen: address, order, duplicates, losses, seed, off, only } =
    cli.read<Options>("broker")
  contract = Contract { order, duplicates, losses }
  with Broker = shared_state.new(Run(contract, seed, off, only), Run.visit_tables) {
    has_listened = listener.serve(
      address.host,
      address.port,
      talk.options,
      port => Console.line("listening on {address.line_with_port(port)}"),
      connection => talk.handle_connection(edit connection),
      talk.send_goodbye,
    )
    if not has_listened { tasks.quit(1) }
  }
}
