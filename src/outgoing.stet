// Sends streams and reports a little at a time, so that a connection never holds much memory.
import shared_state
import server/listener
import ./broker { Broker }
import ./protocol
import ./run { Cursor, Refusal }

const page_size = 32        // how many lines are read from the run at a time
const send_size = 16 << 10  // how many bytes are gathered for one write

// Sends all that follows the cursor, and moves it on. It fails if the run has been replayed.
pub fn send_events(edit connection: listener.Connection, edit cursor: Cursor) {
  var output = ""
  loop {
    events = shared_state.read(Broker, run => run.events(cursor, page_size))
    if events.is_empty() { return connection.send(output) }
    cursor.position += events.size
    for event in events {
      protocol.write_event(event, piece => gather(edit connection, edit output, piece))
    }
  }
}

// Joins small pieces for one write. A large one is sent from where it is.
fn gather(edit connection: listener.Connection, edit output: Text, piece: Str) {
  claim if succeeds { output.size <= send_size }

  if output.size + piece.size > send_size {
    connection.send(output)
    output.clear()
  }

  if piece.size > send_size { connection.send(piece) } else { output.add(piece) }
}

// Sends the report as it is now, whatever is published meanwhile. Returns how many entries it has.
pub fn send_report(edit connection: listener.Connection) -> Int {
  (contract, seed, switches, count, replay_count) = shared_state.read(
    Broker,
    run => (run.contract, run.seed, run.switches, run.liberty_count(), run.replay_count),
  )
  var output = ""
  protocol.write_heading(contract.value, seed, switches.value, piece => {
    gather(edit connection, edit output, piece)
  })

  for from in 0..count by page_size {
    entries = shared_state.read(Broker, run => {
      if run.replay_count != replay_count { fail Refusal.replayed }
      run.report(from, min(page_size, count - from))
    }) catch refusal {
      connection.send(output)
      fail refusal
    }

    for entry in entries {
      gather(edit connection, edit output, protocol.report_line(entry))
    }
  }

  connection.send(output)
  count
}
