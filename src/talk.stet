// Handles one connection: it answers each command, and sends a subscriber its stream.
import net
import tasks
import server/listener
import ./broker { Outcome }
import ./incoming { Leftovers }
import ./line { Line, max_line_size }
import ./memory
import ./outgoing
import ./protocol { BadLine, Denial }
import ./run { Cursor, Refusal }

pub const options: listener.Options = listener.Options {
  ..memory.connection_limits,
  shutdown_timeout: 4s,
  read_timeout: 60s,

  // The size of a run bounds a replay's work, which a slow machine has to be left to finish.
  limits: tasks.Limits { cpu: :per_slice(forever) },
}

data Session {
  cursor: Cursor? = none,  // if the connection has a subscriber
  line: Line = Line(),     // as much of the next command as has been read
}

pub fn handle_connection(edit connection: listener.Connection) {
  var session = Session {}
  answer_all(edit connection, edit session) catch ending {
    match ending {
      // A bad line closes the connection, since the client may be speaking some other protocol.
      BadLine(bad_line) => connection.send("error {bad_line.reason()}\n")

      // A replayed stream needs a new connection, since on this one it would repeat messages.
      Refusal(_) => {
        answer_arrived(edit connection, edit session)
        connection.send("replayed\n")
      }
      listener.EndReason(reason) => {
        if reason is :aborted { answer_arrived(edit connection, edit session) }
        fail reason
      }
    }
  }
}

fn answer_all(edit connection: listener.Connection, edit session: Session) {
  loop {
    if edit session.cursor is some(cursor) { outgoing.send_events(edit connection, edit cursor) }
    incoming.read_more(edit connection, edit session.line, session.cursor)
    if not session.line.has_ended { continue }

    // A client may only listen, or sit in a debugger. TCP keepalive drops a dead one.
    connection.idle_timeout = forever
    answer(edit connection, edit session)
  }
}

// Carries out the whole commands that are left on a connection that's ending, up to any bad line.
fn answer_arrived(edit connection: listener.Connection, edit session: Session) {
  var leftovers = Leftovers(edit connection)
  while leftovers.finish_line(connection.socket, edit session.line) {
    answer(edit connection, edit session) catch failure {
      if failure is not listener.EndReason(:aborted) { return }
    }
  }
}

// Carries out the line that has been read, before it sends anything.
fn answer(edit connection: listener.Connection, edit session: Session) {
  reply = match session.run_line() {
    :done => "ok"
    :number(number) => "ok {number}"
    :stream(start) => {
      session.cursor = start
      "ok"
    }
    :report => "ok {outgoing.send_report(edit connection)}"
    :search(progress) => broker.finish_step(progress)
  } catch failure {
    match failure {
      Refusal(refusal) => "error {protocol.refusal_reason(refusal)}"
      Denial(denial) => "error {denial.reason()}"
      BadLine(bad_line) => fail bad_line
      listener.EndReason(reason) => fail reason
    }
  }

  connection.send("{reply}\n")
}

// The line is dropped here, so that it isn't held while a reply waits for the client.
fn Session.run_line(edit self) -> Outcome {
  line = replace(edit @line, Line())
  broker.run_line(line, has_subscriber: @cursor is not none)
}

pub fn send_goodbye(socket: net.Conn, reason: listener.EndReason) {
  match reason {
    :full => _ = Net.write(socket, "error the broker is too busy\n")
    :too_long => _ = Net.write(socket, "error a line may have at most {max_line_size} bytes\n")
    :draining | :idle | :stopped(_) | :closed | :aborted => {}
  }
}
