// The broker's budget for memory. What it holds may grow only while this adds up to less than 70%
// of its limit, which is where `config.has_memory_for_growth` draws the line:
//
//     what it holds now + growth + flush + parsing + buffers
//
// A Need has the middle three. The buffers are those of every connection that may yet open.
import server/config
import server/listener
import ./line { max_line_size, piece_size }
import ./protocol { Command }
import ./run { Run }

// This only sets how many connections fit, in the half of the limit that the listener gives them.
// It's far more than one holds, to leave most memory for the run.
const share_per_connection = 896 << 10

// A connection's buffers can hold twice this. The other half fits between where growth stops, at
// 70% of the limit, and where changes do, at 75%.
const buffers_per_connection = 64 << 10

const growth_per_topic = 2048  // the most that a subscription adds for each of its topics
const parsing_per_line = 2 * max_line_size  // what it takes to join a line's pieces and parse it

// The listener's options that decide how many clients can connect.
pub const connection_limits: listener.Options = listener.Options {
  files_per_connection: 0,
  memory_per_connection: share_per_connection,
}

// The bytes that have to be free before the broker takes on something more.
pub type Need {
  growth: Int = 0,   // what it adds to the run
  flush: Int = 0,    // what a plain flush would then take
  parsing: Int = 0,  // what the next line may take
}

pub fn Need.fits(self) -> Bool {
  buffers = connection_limits.effective_max_connections() * buffers_per_connection
  config.has_memory_for_growth(@growth + @flush + @parsing + buffers)
}

// A client may stall partway through a long line, so its pieces have to leave enough for a flush.
pub fn need_for_piece(run: Run) -> Need {
  Need { flush: if run.is_flushed { 0 } else { run.flush_memory() } }
}

// This is none for the commands that get at what the run has already accepted. They're always
// tried.
pub fn need_for_command(run: Run, command: Command) -> Need? {
  growth = match command {
    :publish(post) => min(post.size(), piece_size)  // Any more replaces its line's pieces.
    :flush_topic(topic) => topic.size
    :subscribe(name, topics) if not run.has_subscriber(name) => topics.size * growth_per_topic
    :flush if run.is_flushed => 0
    :subscribe(_, _) | :flush | :resume(_, _) | :report | :replay(_) => return none
    :search | :verdict(_, _) => return none
  }

  Need { growth, flush: run.flush_memory(), parsing: parsing_per_line }
}
