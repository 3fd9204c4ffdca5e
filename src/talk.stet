// Handles one connection: it answers each command, and sends a subscriber its stream.
import net
import shared_state { SharedState, Tx }
import tasks
import server/config
import server/listener
import ./incoming { Leftovers }
import ./line { Line, max_line_size, piece_size }
import ./message { max_name_size }
import ./outgoing
import ./protocol { BadLine, Command }
import ./run { Cursor, Progress, Refusal, Run }

const memory_per_topic = 2048              // the most bytes that a subscription adds for each
const memory_per_line = 2 * max_line_size  // what it takes to join the pieces of one and parse it
const stream_changed = tasks.Notify.new()

pub shared port Broker = SharedState<Run>

pub const options: listener.Options = listener.Options {
  shutdown_timeout: 4s,
  read_timeout: 60s,
  files_per_connection: 0,

  // The size of a run bounds a replay's work, which a slow machine has to be left to finish.
  limits: tasks.Limits { cpu: :per_slice(forever) },

  // This only sets how many fit. It's far more than one holds, to leave most memory for the run.
  memory_per_connection: 896 << 10,
}

data Session {
  cursor: Cursor? = none,  // if the connection has a subscriber
  line: Line = Line(),     // as much of the next command as has been read
}

pub fn handle_connection(edit connection: listener.Connection) {
  var session = Session {}
  answer_all(edit connection, edit session) catch ending {
    match ending {
      // A bad line closes the connection, since the client may be speaking some other protocol.
      BadLine(bad_line) => connection.send("error {bad_line.reason()}\n")

      // A replayed stream needs a new connection, since on this one it would repeat messages.
      Refusal(_) => {
        answer_arrived(edit connection, edit session)
        connection.send("replayed\n")
      }
      listener.EndReason(reason) => {
        if reason is :aborted { answer_arrived(edit connection, edit session) }
        fail reason
      }
    }
  }
}

fn answer_all(edit connection: listener.Connection, edit session: Session) {
  loop {
    if edit session.cursor is some(cursor) { outgoing.send_events(edit connection, edit cursor) }
    incoming.read_more(edit connection, edit session.line, session.cursor)
    if not session.line.has_ended { continue }

    // A client may only listen, or sit in a debugger. TCP keepalive drops a dead one.
    connection.idle_timeout = forever
    answer(edit connection, edit session)
  }
}

// Carries out the whole commands that are left on a connection that's ending, up to any bad line.
fn answer_arrived(edit connection: listener.Connection, edit session: Session) {
  var leftovers = Leftovers(edit connection)
  while leftovers.finish_line(connection.socket, edit session.line) {
    answer(edit connection, edit session) catch failure {
      if failure is not listener.EndReason(:aborted) { return }
    }
  }
}

// Carries out the line that has been read, before it sends anything.
fn answer(edit connection: listener.Connection, edit session: Session) {
  reply = match session.run_line() {
    :done => "ok"
    :number(number) => "ok {number}"
    :stream(start) => {
      session.cursor = start
      "ok"
    }
    :report => "ok {outgoing.send_report(edit connection)}"
    :search(progress) => finish_step(progress)
  } catch Refusal(refusal) {
    "error {protocol.refusal_reason(refusal)}"
  }

  connection.send("{reply}\n")
}

fn Session.run_line(edit self) -> Outcome {
  line = replace(edit @line, Line())
  has_subscriber = @cursor is not none
  within_memory(() => {
    command = protocol.parse_command(line.bytes() else fail Refusal.out_of_memory)
    run_command(command, has_subscriber)
  }) catch Refusal(:out_of_memory) {
    fail refusal_when_short(line, has_subscriber)
  }
}

// A line that there's no memory to read or parse still gets any refusal that ranks above that one.
fn refusal_when_short(line: Line, has_subscriber: Bool) -> Refusal {
  start = line.start.first_items(2 * max_name_size).utf8_lossy()
  shared_state.read(Broker, run => match start.words().list() {
    ["subscribe", ..] if has_subscriber => Refusal.second_subscriber
    ["subscribe", name, ..] if run.is_searching() and not run.has_subscriber(name) => :searching
    ["publish", ..] | ["flush", ..] if run.is_searching() => :searching
    else => :out_of_memory
  })
}

// What a command's reply has to say.
type Outcome = done | number(Int) | stream(Cursor) | report | search(Progress)

// This never waits, so only one parsed command takes up memory at a time.
fn run_command(command: Command, has_subscriber: Bool) -> Outcome {
  match command {
    :publish(post) => :number(change_run(command, run => run.publish(Frozen.of(post))))
    :flush => :number(change_run(command, run => run.flush()))
    :flush_topic(topic) => :number(change_run(command, run => run.flush_topic(Frozen.of(topic))))
    :report => :report
    :subscribe(_, _) | :resume(_, _) if has_subscriber => fail Refusal.second_subscriber
    :subscribe(name, topics) => :stream(change_run(command, run => run.subscribe(name, topics)))
    :resume(name, position) => :stream(shared_state.read(Broker, run => run.resume(name, position)))
    :replay(off) => {
      change_run(command, run => run.replay(off))
      :done
    }
    :search => :search(change_run(command, run => run.start_search()))
    :verdict(trial, verdict) => :search(change_run(command, run => run.judge(trial, verdict)))
  }
}

// Takes a search on to its next trial or its end, and returns the reply.
fn finish_step(take start: Progress) -> Text {
  var progress = start
  loop {
    progress = match progress {
      :trial(number) => return "ok trial {number}"
      :found(blamed) => {
        lines = blamed.map(entry => protocol.blame_line(entry))
        return "{lines.join("")}ok found {blamed.size}"
      }
      :unfinished(work) => {
        // Other clients are answered between replays.
        if not tasks.yield_now() { fail listener.EndReason.draining }
        within_memory(() => change_run(:search, run => run.carry_on(work)))
      }
    }
  }
}

// A client may stall partway through a long line, so that has to leave enough for a flush too.
pub fn has_memory_to_read() -> Bool {
  has_spare(shared_state.read(Broker, run => if run.is_flushed { 0 } else { run.flush_memory() }))
}

fn has_memory_for(command: Command) -> Bool {
  bytes = shared_state.read(Broker, run => memory_needed(run, command)) else return true
  has_spare(bytes + memory_per_line)
}

// Leaves room for the buffers of every connection that may yet open. Each can hold 128 KB, and
// half of that fits between where growth stops, at 70% of memory, and where changes do, at 75%.
fn has_spare(bytes: Int) -> Bool {
  config.has_memory_for_growth(bytes + options.effective_max_connections() * (64 << 10))
}

// A command that adds to the run has to leave enough memory for a flush. This is none for those
// that get at what the run has already accepted, since they're always tried.
fn memory_needed(run: Run, command: Command) -> Int? {
  if run.is_searching() { return none }  // Nothing can be added.
  growth = match command {
    // Any more takes the place of its line's pieces.
    :publish(post) => min(post.size(), piece_size)
    :flush_topic(topic) => topic.size
    :subscribe(name, topics) if not run.has_subscriber(name) => topics.size * memory_per_topic
    :flush if run.is_flushed => 0
    :subscribe(_, _) | :flush | :resume(_, _) | :report | :replay(_) => return none
    :search | :verdict(_, _) => return none
  }

  growth + run.flush_memory()
}

fn change_run<R: Copy + Owned>(
  command: Command,
  change: pure fn(edit Run) -> R fails Refusal,
) -> R {
  if not has_memory_for(command) { fail Refusal.out_of_memory }
  shared_state.change(Broker, (run, tx) => {
    wake_subscribers(run, command, edit tx)
    change(edit run)
  })
}

// Work that runs out of memory is dropped and refused, and its connection carries on.
fn within_memory<R: Copy + Owned, E: Copy>(work: concurrent fn() -> R fails E | Refusal) -> R {
  tasks.isolated(work) catch tasks.StopReport(report) {
    if report.reason is :memory and not report.had_side_effect { fail Refusal.out_of_memory }
    fail listener.EndReason.stopped(report.reason)
  }
}

// What a subscriber's connections wait on. It's woken when their stream may have changed.
pub fn news_for(name: Str) -> tasks.Notify { stream_changed.derive_from_text(name) }

// Wakes just those whose streams the command can change.
fn wake_subscribers(run: Run, command: Command, edit tx: Tx) {
  names = match command {
    :publish(post) => run.audience(post.topic)
    :flush_topic(topic) => run.audience(topic)
    :flush | :replay(_) | :search | :verdict(_, _) => run.subscriber_names()
    :subscribe(_, _) | :resume(_, _) | :report => return
  }

  for name in names { tx.wake_all(news_for(name)) }
}

pub fn send_goodbye(socket: net.Conn, reason: listener.EndReason) {
  match reason {
    :full => _ = Net.write(socket, "error the broker is too busy\n")
    :too_long => _ = Net.write(socket, "error a line may have at most {max_line_size} bytes\n")
    :draining | :idle | :stopped(_) | :closed | :aborted => {}
  }
}
