// Checks that a crowd of subscribers or a backlog doesn't slow the built broker. Each time is
// compared with another from the same machine.
import net
import ./harness { Client, ensure, subscriber, with_broker }

const max_slowdown = 8

// The best of several tries, since other work may interrupt one.
fn best_time<E>(work: fn(Int) fails E) -> Duration {
  var best = forever
  for attempt in 0..10 {
    start = Clock.monotonic()
    work(attempt)
    best = min(best, Clock.monotonic() - start)
  }

  best
}

fn time_repeated(edit client: Client, command: Str) -> Duration {
  best_time(_ => {
    client.socket.add("{command}\n".repeat(500))
    for _ in 0..500 { _ = client.receive() }
  })
}

fn ensure_no_slower(command: Str, alone: Duration, in_crowd: Duration) {
  Log.line("{command} took {alone} alone, and {in_crowd} in a crowd")
  ensure(in_crowd < alone * max_slowdown, "a crowd doesn't slow a command")
}

// None of these commands involves the crowd.
fn try_listening_crowd(port: net.Port) {
  commands = ["publish shop unheard k", "publish shop t k", "subscribe ann t", "resume bob 0"]
  _ = subscriber(port, "ann", "t")
  var shop = Client(port)
  alone = commands.map(command => time_repeated(edit shop, command))
  var crowd = List.filled_by(700, i => subscriber(port, "s{i}", "other"))
  for at, command in commands {
    ensure_no_slower(command, alone[at], time_repeated(edit shop, command))
  }

  _ = shop.ask("flush")
  for edit client in crowd {
    ensure(client.receive() == "flushed", "the crowd was listening")
  }

  _ = shop.ask("replay")
  for edit client in crowd {
    ensure(client.receive() == "replayed", "each is told of a replay")
  }
}

// With these flags, the first 10,000 messages of a topic leave 4,394 deliveries held.
const backlog_flags = "--order topic --duplicates ordered --seed 113"

// The input follows a backlog that it doesn't release. With every liberty off, nothing is held.
fn try_backlog(port: net.Port, input: Str) {
  _ = subscriber(port, "ann", "a b c")
  var shop = Client(port)
  whole_input = "publish shop a k\n".repeat(10_000) + input
  commands = whole_input.lines()
  replies = shop.ask_many(commands.size, number => copy commands[number - 1])
  ensure(replies.all(reply => reply.starts_with("ok ")), "each command is accepted")

  prompt = best_time(_ => ensure(shop.ask("replay *:*:*") == "ok", "it replays"))
  held = best_time(_ => ensure(shop.ask("replay") == "ok", "it replays"))
  Log.line("a replay took {prompt} with nothing held, and {held} with a backlog")
  ensure(held < prompt * max_slowdown, "a backlog doesn't slow a replay")
}

fn main() {
  with_broker("", try_listening_crowd)
  for round in [
    "flush b\n".repeat(100),
    "flush b\nflush c\n".repeat(50),
    "publish shop a k\n" + "flush b\n".repeat(100),
    "publish shop b k\n" + "flush b\n".repeat(100),
  ] {
    with_broker(backlog_flags, port => try_backlog(port, round.repeat(300)))
  }
}
