// Starts the built broker for the scripts beside this, and talks to it on real sockets.
import exec
import net
import settings
import streams
import system
import unix

pub const example_flags = "--order key --duplicates unordered --losses allowed --seed 9"
pub const max_line_size = 1 << 20
pub const out_of_memory = "error out of memory"
const max_heading_size = 32 << 20
const batch_size = 1000

pub type Client { pub socket: net.Conn, lines: streams.LineReader }

pub fn Client.new(port: net.Port) -> Client {
  Client {
    socket: net.connect("127.0.0.1", port),
    lines: streams.LineReader.new_fail_fast(max_heading_size),
  }
}

pub fn Client.receive(edit self) -> Text {
  if not @socket.next_line(edit @lines) { panic("the broker closed the connection") }
  @lines.line().utf8_lossy()
}

pub fn Client.ask(edit self, command: Str) -> Text {
  @socket.add("{command}\n")
  @receive()
}

// Reads a subscriber's stream up to the next `ending`, and returns its messages' ids.
pub fn Client.receive_ids(edit self, ending: Str = "flushed") -> List<Int> {
  var ids = List<Int>()
  loop {
    line = @receive()
    if line == ending { return ids }
    ids.push(line.split(' ').get(1)?.to_int() else panic("a line isn't a message"))
  }
}

// Returns the lines of a reply, up to the one that begins with `ok` or `error`.
pub fn Client.ask_all(edit self, command: Str) -> List<Text> {
  var lines: List<Text> = [@ask(command)]
  while lines[lines.size - 1].cut(' ').0 is not "ok" | "error" { lines.push(@receive()) }
  lines
}

// Sends the commands that are numbered 1 to `count`, and returns their replies of one line each.
// They go in batches, since the broker stops reading if too many replies are left unread.
pub fn Client.ask_many(edit self, count: Size, command: fn(Int) -> Text) -> List<Text> {
  var replies = List<Text>()
  for batch in ids_up_to(count).chunks(batch_size) {
    @socket.add(batch.map(number => "{command(number)}\n").join(""))
    for _ in batch { replies.push(@receive()) }
  }

  replies
}

// Publishes a run's first `count` messages.
pub fn Client.publish_many(edit self, count: Size, topic_and_key: fn(Int) -> Text) {
  replies = @ask_many(count, id => "publish shop {topic_and_key(id)}")
  ensure(replies == ids_up_to(count).map(id => "ok {id}"), "each message is accepted")
}

// Returns how many messages were accepted, with the `earlier` ones.
pub fn Client.publish_until_refused(edit self, payload_size: Size, earlier: Size = 0) -> Size {
  command = "publish shop t k {"x".repeat(payload_size)}"
  var count: Size = earlier
  loop {
    reply = @ask(command)
    if reply == out_of_memory { return count }
    count += 1
    ensure(reply == "ok {count}", "a publish is accepted until memory is short")
  }
}

// Returns a new connection on which `command`, a subscribe or a resume, has begun a stream.
pub fn open_stream(port: net.Port, command: Str) -> Client {
  var client = Client(port)
  ensure(client.ask(command) == "ok", "a subscriber can get its stream")
  client
}

pub fn subscriber(port: net.Port, name: Str, topics: Str) -> Client {
  open_stream(port, "subscribe {name} {topics}")
}

// Subscribes s0, s1 and so on, whose clients then leave.
pub fn subscribe_many(port: net.Port, count: Int, topics: Str = "t") {
  for i in 0..count { _ = subscriber(port, "s{i}", topics) }
}

// The ids in a stream, up to its first `flushed`.
pub fn first_stream(port: net.Port, command: Str) -> List<Int> {
  var client = open_stream(port, command)
  client.receive_ids()
}

pub fn ensure(holds: Bool, rule: Str) {
  if not holds {
    Log.line("it should be true that {rule}")
    panic("a check failed")
  }
}

// `memory` is a limit like a container's, such as "64M".
pub fn with_broker<E>(flags: Str, memory: Setting? = none, check: fn(net.Port) fails E) {
  with_command(broker_command(flags), memory, check)
}

pub fn broker_command(flags: Str) -> exec.Command {
  program = Env.get("PROGRAM") else panic("PROGRAM isn't set")
  words = "--listen 127.0.0.1:{assigned_port()} {flags}".words().map(word => copy word)
  exec.any_program(program, words)
}

// Starts it as if the flags had been pasted into a shell.
pub fn with_broker_from_shell<E>(flags: Str, check: fn(net.Port) fails E) {
  line = "exec \"$PROGRAM\" --listen 127.0.0.1:{assigned_port()} {flags}"
  with_command(exec.any_shell("sh", system.decode_file_name(line)), none, check)
}

// `stet test` gives each script a port of its own.
fn assigned_port() -> net.Port { settings.port("PORT") else panic("PORT isn't set") }

fn with_command<E>(command: exec.Command, memory: Setting?, check: fn(net.Port) fails E) {
  var start = exec.Start { output: :pipe, error: :inherit }
  if memory is some(size) {
    start.settings.push(exec.EnvVar { name: "STET_MEMORY", value: size })
  }

  :started(server) = exec.start(command, start) else panic("the broker didn't start")
  if Exec.stream(server, :output)?.next() is none { panic("the broker didn't start") }

  check(assigned_port())

  // On Windows, :term is a kill.
  stopped = exec.stop(server, :term, 10s)
  ensure(stopped is :exited(0) or Process.system() is :windows, "the broker stops cleanly")
}

pub fn ids_up_to(count: Size) -> List<Int> { List.filled_by(count, i => i + 1) }
