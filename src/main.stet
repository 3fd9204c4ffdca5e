// Reads the contract from the command line, and starts the server.
import cli
import net
import shared_state
import system
import tasks
import server/listener
import ./broker { Broker }
import ./contract { Contract, Duplicates, Losses, Scope }
import ./liberty { Pattern }
import ./run { Run }
import ./talk

// A message broker for tests, which is as awkward as its delivery contract allows.
data Options {
  listen: net.Address,  // where clients connect
  order: List<Scope>,  // promises order per topic, publisher, key, or several, as in topic+key
  duplicates: Duplicates = :forbidden,  // whether a message may come again, and out of order
  losses: Losses = :forbidden,  // whether a message may never come
  seed: u64 = 1,  // decides which liberties are taken
  off: List<PatternArgument>,  // switches off a liberty, such as ann:3:delay or *:*:drop
  only: List<PatternArgument>,  // switches off every liberty that matches none of these
}

Options is cli.Cli {
  order as "--order SCOPE"
  duplicates as "--duplicates"
  losses as "--losses"
  off as "--off LIBERTY"
  only as "--only LIBERTY"
}

// A few private-use characters reach a program escaped. A subscriber's name may have them.
data PatternArgument { pattern: Pattern }

PatternArgument is Shown {
  fn text(self) -> Text { "{@pattern}" }
}

PatternArgument is FromText {
  misfit = Pattern.misfit

  fn read(text: Str) -> PatternArgument? {
    typed = system.raw_name_bytes(text)
    PatternArgument { pattern: try Pattern.read(typed.utf8() else text) }
  }
}

// The exit code is 2 for a bad option, and 1 for any other failure.
fn main() {
  Options { listen: address, order, duplicates, losses, seed, off, only } =
    cli.read<Options>("broker")
  contract = Contract { order, duplicates, losses }
  start = Run(contract, seed, off.map(each => each.pattern), only.map(each => each.pattern))
  with Broker = shared_state.new(start, Run.visit_tables) {
    has_listened = listener.serve(
      address.host,
      address.port,
      talk.options,
      port => Console.line("listening on {address.line_with_port(port)}"),
      connection => talk.handle_connection(edit connection),
      talk.send_goodbye,
    )
    if not has_listened { tasks.quit(1) }
  }
}
