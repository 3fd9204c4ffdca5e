// Checks what the built broker does when a client closes without reading, or closes just its
// sending side.
import net
import random
import tasks
import ./harness { Client, ensure, example_flags, ids_up_to, subscriber, with_broker }

fn send_and_close(port: net.Port, input: Str) {
  client = Client(port)
  client.socket.add(input)
}

fn send_and_read(port: net.Port, input: Str) {
  client = Client(port)
  client.socket.add(input)
  Net.shutdown(client.socket)
  var replies = List<u8>()
  while Net.read(client.socket, edit replies, 64 << 10) is :ok(_) { replies.clear() }
}

fn try_many_publishes(port: net.Port) {
  var ann = subscriber(port, "ann", "t"), shop = Client(port)
  send_and_close(port, ids_up_to(1000).map(id => "publish shop t k {id}\n").join(""))
  _ = tasks.sleep(1s)
  _ = shop.ask("flush")
  ensure(ann.receive_ids().sorted() == ids_up_to(1000), "ann has each message once")
}

// Every kind of command, so that the first send to fail may be a reply, a report or a stream. It's
// short enough for the system to take it all at once. The last line is cut short.
fn draw_input(seed: u64) -> Text {
  var rng = random.new(seed), input = ""
  for i in 0..400 {
    command = match rng.below(40) {
      0 => "subscribe bob t"
      1 => "resume bob 0"
      2 => "report"
      3 => "flush t"
      4 => "replay *:*:delay"
      5 => "flush\nsearch\nverdict 1 fail"
      6 if input.size < 10_000 => "publish shop t k {"x".repeat(rng.below(40_000))}"
      else => "publish shop t k {i}"
    }

    input.add("{command}{if rng.below(2) == 0 { "\n" } else { "\r\n" }}")
  }

  "{input}flush\nreplay *:*:stall\npublish shop t k cut"
}

// Waits for the input's last replay, and returns the report and all of ann's stream.
fn outcome(port: net.Port) -> List<Text> {
  var shop = Client(port), ann = Client(port)
  deadline = Clock.monotonic() + 30s
  while not shop.ask_all("report")[0].ends_with("stall") {
    ensure(Clock.monotonic() < deadline, "the last whole command is carried out")
    _ = tasks.sleep(10ms)
  }

  ensure(shop.ask("flush end") == "ok 0", "the stream's end can be marked")
  var lines = shop.ask_all("report") + [ann.ask("subscribe ann t end")]
  while lines.last() != "flushed end" { lines.push(ann.receive()) }
  lines
}

fn try_drawn_input(seed: u64) {
  input = draw_input(seed)
  var outcomes = List<List<Text>>()
  for is_read in [true, false] {
    with_broker("--duplicates unordered", port => {
      _ann = subscriber(port, "ann", "t end")  // She stays connected.
      if is_read { send_and_read(port, input) } else { send_and_close(port, input) }
      outcomes.push(outcome(port))
    })
  }

  ensure(outcomes[0] == outcomes[1], "input {seed} does the same whether or not its client reads")
}

fn try_half_closed_subscriber(port: net.Port) {
  ann = subscriber(port, "ann", "orders")
  Net.shutdown(ann.socket)
  var rest = List<u8>()
  ensure(Net.read(ann.socket, edit rest, 1) is :closed, "she's closed, and sent nothing more")

  var shop = Client(port), again = Client(port)
  posts = ["a placed", "b placed", "a paid", "b paid"]
  shop.publish_many(posts.size, id => "orders {posts[id - 1]}")
  _ = shop.ask("flush")
  ensure(
    again.ask("subscribe ann orders") == "error that name has already subscribed",
    "her name is still taken",
  )
  ensure(again.ask("resume ann 0") == "ok", "she can resume")
  ensure(again.receive_ids() == [2, 4, 4, 4, 3], "her stream grew while she was away")
}

fn main() {
  with_broker("", try_many_publishes)
  for seed in 0..20 { try_drawn_input(u64(seed)) }
  with_broker(example_flags, try_half_closed_subscriber)
}
