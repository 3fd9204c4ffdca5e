// Checks the built broker when its memory runs short before its run is full.
import net
import ./harness {
  Client, ensure, first_stream, ids_up_to, out_of_memory, subscribe_many, with_broker,
}

const search_steps = 4

// Ways to fill the memory. Under `--order topic`, a stalled message holds all that follow it.
table Load       | subscribers: Int | payload_size: Size | flags: Str {
  held           | 1000             | 0                  | "--order topic"
  held_copies    | 1000             | 0                  | "--order topic --duplicates ordered"
  sent_copies    | 1000             | 0                  | "--duplicates unordered"
  long_held      | 50               | 0                  | "--order topic --duplicates ordered"
  small_messages | 1                | 0                  | ""
  large_messages | 3                | 1_000_000          | "--order topic"
}

fn ensure_flush_releases(port: net.Port, count: Size) {
  var client = Client(port)
  ensure(client.ask("flush").starts_with("ok"), "a broker that's short of memory can be flushed")
  ensure(client.ask("resume s0 0") == "ok", "a subscriber can resume")
  ensure(Set.of(client.receive_ids()) == Set.of(ids_up_to(count)), "it gets every message")
}

// Whether a replay fits depends on the load, so either answer is right if the run bears it out.
fn ensure_replay_is_answered(port: net.Port, count: Size) {
  stream = first_stream(port, "resume s0 0")
  var shop = Client(port)
  reply = shop.ask("replay *:*:*")
  if reply == "ok" {
    return ensure(first_stream(port, "subscribe s0 t") == ids_up_to(count), "it was replayed")
  }

  ensure(reply == out_of_memory, "a replay that doesn't fit is refused")
  ensure(shop.ask("resume s0 0") == "ok", "the connection carries on")
  ensure(shop.receive_ids() == stream, "a refused replay changes nothing")
}

// Takes a few steps, and returns how many of them fitted. It leaves any trial waiting.
fn ensure_search_is_answered(port: net.Port) -> Int {
  var shop = Client(port)
  for waiting in 0..search_steps {
    (stream, report) = (first_stream(port, "resume s0 0"), shop.ask_all("report"))
    reply = shop.ask(if waiting == 0 { "search" } else { "verdict {waiting} pass" })
    if reply == "ok trial {waiting + 1}" {
      _ = first_stream(port, "subscribe s0 t")
      ensure(shop.ask("publish shop t k") == "error a search is going on", "a trial takes no input")
      continue
    }

    ensure(reply == out_of_memory, "a step that doesn't fit is refused")
    ensure(first_stream(port, "resume s0 0") == stream, "a refused step leaves the stream")
    ensure(shop.ask_all("report") == report, "a refused step leaves the report")
    if waiting == 0 {
      ensure(shop.ask("verdict 1 pass") == "error no such trial", "no search has begun")
    } else {
      ensure(shop.ask("search") == "ok trial {waiting}", "the trial is still waiting")
    }

    return waiting
  }

  search_steps
}

// Later trials take more liberties, and so more memory. The run grows until one of them is refused.
fn try_growing_search(port: net.Port) {
  subscribe_many(port, 100)
  var shop = Client(port)
  loop {
    for _ in 0..20 { _ = shop.ask("publish shop t k") }
    _ = shop.ask("flush")
    steps = ensure_search_is_answered(port)
    if steps < search_steps {
      return ensure(steps > 0, "a verdict is refused before a search is")
    }

    ensure(shop.ask("replay") == "ok", "a search can be abandoned")
    _ = first_stream(port, "subscribe s0 t")
  }
}

fn try_search_of_load(port: net.Port, load: Load) {
  subscribe_many(port, load.subscribers)
  var shop = Client(port)
  _ = shop.publish_until_refused(load.payload_size)
  _ = shop.ask("flush")
  _ = ensure_search_is_answered(port)
}

fn try_load(port: net.Port, load: Load) {
  subscribe_many(port, load.subscribers)
  var shop = Client(port)
  count = shop.publish_until_refused(load.payload_size)
  ensure(
    count * load.subscribers > 20_000 or count * load.payload_size > 16 << 20,
    "it takes a fair load before it refuses",
  )
  if load.payload_size == 0 {
    ensure(shop.ask("flush t") == out_of_memory, "a topic's flush is refused like a small publish")
  }

  ensure_flush_releases(port, count)
  ensure_replay_is_answered(port, count)
}

// Here it's subscriptions that fill the memory, while messages are held.
fn try_late_subscribers(port: net.Port) {
  subscribe_many(port, 900)
  var shop = Client(port)
  shop.publish_many(20, _ => "t k")

  for i in 0..100 {
    var client = Client(port)
    topics = List.filled_by(2000, topic => "{i}-{topic}").join(" ")
    reply = client.ask("subscribe {"{i}".pad_end(255, 'n')} {topics}")
    if reply == out_of_memory { return ensure_flush_releases(port, 20) }
    ensure(reply == "ok", "a subscribe is accepted until memory is short")
  }

  panic("memory never ran short")
}

// A flush that releases nothing still adds a line to every stream.
fn try_empty_flushes(port: net.Port) {
  subscribe_many(port, 1000)
  var shop = Client(port), reply = shop.ask("flush")
  while reply == "ok 0" { reply = shop.ask("flush") }
  ensure(reply == out_of_memory, "an empty flush is accepted until memory is short")

  ensure_replay_is_answered(port, 0)
}

// Here it's the flushes of one topic that fill the memory, while another's messages are held.
fn try_topic_flushes(port: net.Port) {
  subscribe_many(port, 1000, "t quiet")
  var shop = Client(port)
  shop.publish_many(20, _ => "t k")

  var count = 0, reply = shop.ask("flush quiet")
  while reply == "ok 0" {
    count += 1
    reply = shop.ask("flush quiet")
  }

  ensure(count > 0 and reply == out_of_memory, "a topic's flush is accepted until memory is short")
  ensure(shop.ask("flush").starts_with("ok"), "there's still enough for a plain flush")
  ensure(shop.ask("resume s0 0") == "ok", "a subscriber can resume")
  var ids = List<Int>()
  for _ in 0..count { ids.append(shop.receive_ids("flushed quiet")) }
  ensure(ids + shop.receive_ids() == ids_up_to(20), "it gets every message")
}

fn main() {
  with_broker("--duplicates unordered", "32M", try_growing_search)
  limits: List<Setting> = ["32M", "48M"]
  for memory in limits {
    for load in Load.all {
      with_broker(load.flags, memory, port => try_load(port, load))
      with_broker("{load.flags} --losses allowed", memory, port => try_search_of_load(port, load))
    }

    with_broker("--order topic", memory, try_late_subscribers)
    with_broker("", memory, try_empty_flushes)
    with_broker("--order topic", memory, try_topic_flushes)
  }
}
