// Reads a connection's input into lines. Line decides where their pieces are cut.
import net
import shared_state
import tasks
import server/listener
import ./broker { Broker, has_memory_to_read, news_for }
import ./line { Line, piece_size }
import ./run { Cursor }

// Waits for the line's next piece, or until there's news for the connection's subscriber.
pub fn read_more(edit connection: listener.Connection, edit line: Line, cursor: Cursor?) {
  if line.size == 0 { connection.mark_idle() }
  last_piece = wait_for_last_piece(edit connection, cursor) catch listener.EndReason(:too_long) {
    used = line.cut_full_piece(connection.buffered(), has_memory_to_read)
    return connection.skip(used)
  }

  line.end_with(last_piece else return, has_memory_to_read)
}

// Returns none if news comes first.
fn wait_for_last_piece(edit connection: listener.Connection, cursor: Cursor?) -> List<u8>? {
  reader = cursor else return connection.read_line(piece_size)
  connection.read_line_or(
    piece_size,
    news_for(reader.name),
    () => shared_state.read(Broker, run => run.has_news(reader)),
  )
}

// The input that has arrived on a connection that's ending. It's read from the socket itself, since
// a Connection won't read once a send has failed.
pub type Leftovers { input: List<u8> }

pub fn Leftovers.new(edit connection: listener.Connection) -> Leftovers {
  input = copy connection.buffered()
  connection.skip(input.size)
  Leftovers { input }
}

// Returns false if the rest of the line hasn't arrived, or it's too long.
pub fn Leftovers.finish_line(edit self, socket: net.ConnId, edit line: Line) -> Bool {
  while not line.has_ended and tasks.yield_now() {
    used = line.cut_piece(@input, has_memory_to_read) catch _ { return false }
    if used > 0 {
      @input.remove_range(0, used)
    } else {
      :ok(count) = Net.read_some(socket, edit @input, piece_size) else return false
      if count == 0 { return false }
    }
  }

  line.has_ended
}
