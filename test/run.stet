// Checks the built broker on real sockets, with a run filled to each of its limits.
import net
import ./harness {
  Client, ensure, first_stream, ids_up_to, max_line_size, open_stream, subscribe_many, subscriber,
  with_broker,
}

// The subscriber reads nothing until the end.
fn try_most_messages(port: net.Port) {
  count = 499_999
  var ann = subscriber(port, "ann", "t"), shop = Client(port)
  shop.publish_many(count, id => "t k{id % 7}")

  ensure(shop.ask("publish shop t k") == "error the run is full", "one more is refused")
  ensure(shop.ask("flush").starts_with("ok"), "a full run can be flushed")
  ids = ann.receive_ids()
  ensure(not ids.is_sorted(), "some messages are reordered")
  ensure(
    ids.sorted_by(id => id % 7) == ids_up_to(count).sorted_by(id => id % 7),
    "each key's messages come once and in order",
  )

  _ = shop.ask("report")
  var line = shop.receive(), entries = 0
  while line.starts_with("taken ann:") {
    entries += 1
    line = shop.receive()
  }

  ensure(entries > 100_000 and line == "ok {entries}", "the report is whole")
  for (command, expected) in [("replay *:*:*", ids_up_to(count)), ("replay", ids)] {
    var again = Client(port)
    ensure(shop.ask(command) == "ok" and again.ask("subscribe ann t") == "ok", "it replays")
    ensure(again.receive_ids() == expected, "a replay gives the right stream")
  }
}

fn try_most_subscribers(port: net.Port) {
  subscribe_many(port, 1000)
  var shop = Client(port)
  ensure(shop.ask("subscribe s1000 t") == "error the run is full", "just 1000 can subscribe")

  shop.publish_many(60, id => "t k{id}")
  _ = shop.ask("flush")
  var seen = Set<List<Int>>()
  for i in 0..1000 {
    ids = first_stream(port, "resume s{i} 0")
    ensure(ids.sorted() == ids_up_to(60), "each gets every message once")
    ensure(seen.add(ids), "each gets a different stream")
  }
}

fn try_largest_messages(port: net.Port) {
  var ann = subscriber(port, "ann", "t"), shop = Client(port)
  command = "publish shop t k ".pad_end(max_line_size, 'x')
  for id in 1..=256 {
    ensure(shop.ask(command) == "ok {id}", "the longest line is accepted")
  }

  ensure(shop.ask(command) == "error the run is full", "one more is refused")
  _ = shop.ask("flush")
  ensure(ann.receive() == command.replace("publish", "message 1"), "a payload comes whole")
  ensure(ann.receive_ids() == ids_up_to(256)[1..], "the rest come in order")
  ensure(shop.ask("{command}x").starts_with("error a line may"), "a longer line is refused")
}

fn try_topic_flush_when_full(port: net.Port) {
  var ann = subscriber(port, "ann", "orders"), shop = Client(port)
  shop.publish_many(499_999, _ => "orders a")
  ensure(shop.ask("flush orders") == "error the run is full", "a topic's flush is refused")

  // With this seed, message 499,678 is still stalled. It and the 321 that wait behind it are held,
  // and so are 89 copies.
  ensure(shop.ask("flush") == "ok 411", "a plain flush still releases everything")
}

// The flush takes nearly the last of the run's steps. All else that's held has to go ahead of the
// topic's one message.
fn try_largest_topic_flush(port: net.Port) {
  (count, topic) = (995, "t".repeat(255))
  subscribe_many(port, 1000, "{topic} other")

  var shop = Client(port)
  shop.publish_many(count, id => if id == count { "{topic} k" } else { "other k" })
  ensure(shop.ask("flush {topic}").starts_with("ok"), "there's room for one flush of the topic")
  ensure(shop.ask("flush {topic}") == "error the run is full", "a second is refused")
  ensure(shop.ask("flush") == "ok 0", "the first left nothing held")
  for i in 0..1000 {
    var client = open_stream(port, "resume s{i} 0")
    ensure(client.receive_ids("flushed {topic}") == ids_up_to(count), "each has all, in order")
  }
}

fn main() {
  with_broker("--order key", try_most_messages)
  with_broker("--order key", try_most_subscribers)
  with_broker("--order key", try_largest_messages)
  with_broker("--order topic --duplicates unordered --seed 3", try_topic_flush_when_full)
  with_broker("--order key", try_largest_topic_flush)
}
