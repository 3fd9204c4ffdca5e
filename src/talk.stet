// Handles one connection: it reads each command, and sends the reply.
import net
import shared_state { SharedState }
import tasks
import server/listener
import ./protocol { Command }
import ./run { Run }

const max_line_size = 1 << 20

pub shared port Broker = SharedState<Run>

pub const options: listener.Options = listener.Options {
  shutdown_timeout: 4s,
  files_per_connection: 0,
  memory_per_connection: 2 * max_line_size,
}

pub fn handle_connection(edit connection: listener.Connection) {
  loop {
    connection.mark_idle()
    line = connection.read_line(max_line_size)

    // A bad line closes the connection, since the client may be speaking some other protocol.
    command = protocol.parse_command(line) catch bad_line {
      return connection.send("error {bad_line.reason()}\n")
    }

    connection.send(run_command(command))
  }
}

fn run_command(command: Command) -> Text {
  match command {
    :publish(post) => {
      id = shared_state.change(Broker, (run, _) => run.publish(Frozen.of(post)))
      "ok {id}\n"
    }
  }
}

pub fn send_goodbye(socket: net.Conn, reason: listener.EndReason) {
  match reason {
    :full => _ = Net.write(socket, "error the broker is too busy\n")
    :too_long => _ = Net.write(socket, "error a line may have at most {max_line_size} bytes\n")
    :draining | :idle | :stopped(_) | :closed | :aborted => {}
  }
}
