// Checks that a crowd of subscribers doesn't slow the built broker. Each time is compared with
// another from the same machine.
import net
import ./harness { Client, ensure, with_broker }

const max_slowdown = 8

fn subscriber(port: net.Port, name: Str, topics: Str) -> Client {
  var client = Client(port)
  ensure(client.ask("subscribe {name} {topics}") == "ok", "each can subscribe")
  client
}

// The best of several tries, since other work may interrupt one.
fn best_time<E>(work: fn(Int) fails E) -> Duration {
  var best = forever
  for attempt in 0..10 {
    start = Clock.monotonic()
    work(attempt)
    best = min(best, Clock.monotonic() - start)
  }

  best
}

fn time_repeated(edit client: Client, command: Str) -> Duration {
  best_time(_ => {
    client.socket.add("{command}\n".repeat(500))
    for _ in 0..500 { _ = client.receive() }
  })
}

fn ensure_no_slower(command: Str, alone: Duration, in_crowd: Duration) {
  Log.line("{command} took {alone} alone, and {in_crowd} in a crowd")
  ensure(in_crowd < alone * max_slowdown, "a crowd doesn't slow a command")
}

fn try_listening_crowd(port: net.Port) {
  var shop = Client(port)
  alone = time_repeated(edit shop, "publish shop t k")
  _crowd = List.filled_by(700, i => subscriber(port, "s{i}", "other"))
  ensure_no_slower("publish", alone, time_repeated(edit shop, "publish shop t k"))
}

fn main() { with_broker("", try_listening_crowd) }
