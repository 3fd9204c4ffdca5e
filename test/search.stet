// Checks that the built broker can search large runs.
import net
import ./harness { Client, ensure, example_flags, first_stream, subscriber, with_broker }

fn play(port: net.Port, names: [Str], count: Size, key: fn(Int) -> Text) {
  for name in names { _ = subscriber(port, name, "orders") }

  var shop = Client(port)
  shop.publish_many(count, id => "orders {key(id)}")
  _ = shop.ask("flush")
}

fn play_long_run(port: net.Port) { play(port, ["ann", "bob"], 20_000, id => "k{(id - 1) % 5}") }

// README.md's limit on the trials that it takes to find so many culprits.
fn trial_limit(culprits: Int, suspects: Int) -> Int {
  var log = 0
  while (1 << log) < suspects { log += 1 }
  culprits * (log + 3)
}

// Returns the last reply.
fn search_all<E>(
  port: net.Port,
  max_trials: Int,
  is_failure: fn(Int) -> Bool fails E,
) -> List<Text> {
  var shop = Client(port), reply = shop.ask_all("search"), trial = 1
  while reply[0] == "ok trial {trial}" {
    ensure(trial <= max_trials, "there are few enough trials")
    reply = shop.ask_all("verdict {trial} {if is_failure(trial) { "fail" } else { "pass" }}")
    trial += 1
  }

  reply
}

fn report(port: net.Port) -> List<Text> {
  var client = Client(port)
  client.ask_all("report")
}

fn try_two_distant_losses() {
  var trial_report = List<Text>()
  with_broker(example_flags, port => {
    play_long_run(port)
    suspects = 27_088
    ensure(report(port).last() == "ok {suspects}", "there are many liberties")
    reply = search_all(port, trial_limit(culprits: 2, suspects: suspects), trial => {
      if trial == 2 { trial_report = report(port) }
      not first_stream(port, "subscribe ann orders").has(1)
        and not first_stream(port, "subscribe bob orders").has(20_000)
    })

    ensure(reply == ["blame ann:1:drop", "blame bob:20000:drop", "ok found 2"], "both are blamed")
  })

  with_broker(trial_report[0].trim_prefix("report "), port => {
    play_long_run(port)
    ensure(report(port) == trial_report, "a long heading repeats its trial")
  })
}

// Only the last few messages can overtake, so most liberties change no stream, and the first
// verdict leads through many replays.
fn try_full_run(port: net.Port) {
  count = 499_999
  play(port, ["ann"], count, id => if id <= count - 20 { "k" } else { "-" })
  var shop = Client(port)
  ensure(shop.ask("flush") == "error the run is full", "the run is full")
  ensure(shop.ask("search") == "ok trial 1", "it can be searched")
  ensure(shop.ask("flush") == "error a search is going on", "a trial takes no input")

  var other = Client(port)
  ensure(other.ask("search") == "ok trial 1", "another client shares the search")
  shop.socket.add("verdict 1 pass\n")
  ensure(other.ask("search") == "ok trial 1", "it's answered during a long step")
  ensure(other.ask("replay") == "ok", "it can abandon the search")
  ensure(shop.receive() == "error no such trial", "the verdict then comes to nothing")

  suspects = 207_042
  ensure(report(port).last() == "ok {suspects}", "there are many liberties")
  limit = trial_limit(culprits: 1, suspects: suspects)
  reply = search_all(port, limit, _ => not first_stream(port, "subscribe ann orders").is_sorted())
  ensure(reply.last() == "ok found 1", "one liberty is blamed")
  ensure(not first_stream(port, "subscribe ann orders").is_sorted(), "it breaks the order alone")
}

fn main() {
  try_two_distant_losses()
  with_broker("--order key", try_full_run)
}
