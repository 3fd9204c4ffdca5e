// Checks that the built broker can replay and search a run that's full of topics' flushes. Just
// sending the run can take a minute, so the gate leaves this out. README.md says how to run it.
import net
import /test/harness { Client, ensure, open_stream, subscriber, with_broker }

const busy: Text = "{"x".repeat(254)}a"
const quiet: Text = "{"x".repeat(254)}b"
const flush_count = 489_000

// The ids that come before each flush's line.
fn stream(port: net.Port, command: Str) -> List<List<Int>> {
  var ann = open_stream(port, command)
  var batches = List.filled_by(flush_count, _ => ann.receive_ids("flushed {quiet}"))
  batches.push(ann.receive_ids())
  batches
}

fn try_many_flushes(port: net.Port) {
  _ = subscriber(port, "ann", "{busy} {quiet}")
  var shop = Client(port)
  shop.publish_many(10_000, _ => "{busy} a")
  replies = shop.ask_many(flush_count, _ => "flush {quiet}")
  ensure(replies.all(reply => reply == "ok 0"), "each flush is accepted, and releases nothing")
  ensure(shop.ask("flush") == "ok 4394", "much was held all along")

  first = stream(port, "resume ann 0")
  ensure(shop.ask("replay") == "ok", "it replays")
  ensure(stream(port, "subscribe ann {busy} {quiet}") == first, "her stream is as it was")

  ensure(shop.ask("search") == "ok trial 1", "a search begins")
  var reply = shop.ask_all("verdict 1 pass")
  while reply[0].strip_prefix("ok trial ") is some(trial) {
    reply = shop.ask_all("verdict {trial} fail")
  }

  ensure(reply.last() == "ok found 1", "the search ends")
  ensure(shop.ask("replay") == "ok" and shop.ask("search") == "ok trial 1", "another begins")
  for trial in 1..=12 {
    ensure(shop.ask("verdict {trial} pass") == "ok trial {trial + 1}", "each verdict is answered")
  }
}

fn main() {
  with_broker("--order topic --duplicates ordered --seed 113", try_many_flushes)
}
