// Checks that the built broker's connections can't use up the memory that it needs to answer them.
import net
import tasks
import ./harness {
  Client, ensure, ids_up_to, max_line_size, out_of_memory, subscriber, with_broker,
}

fn fill_and_flush(port: net.Port, payload_size: Size) -> Size {
  var shop = Client(port)
  count = shop.publish_until_refused(payload_size)
  ensure(shop.ask("flush").starts_with("ok "), "there's still enough for a plain flush")
  count
}

fn try_large_messages(port: net.Port, is_paused: Bool) {
  var readers = List.filled_by(60, i => (subscriber(port, "s{i}", "t"), List<Int>()))
  early = if is_paused { some(fill_and_flush(port, 1_000_000)) } else { none }
  (_, count) = tasks.all(
    () => tasks.each(edit readers, (_, reader) => { reader.1 = reader.0.receive_ids() }),
    () => early else fill_and_flush(port, 1_000_000),
  )

  ensure(count > 128, "half of the memory can go to messages")
  ensure(readers.all(reader => reader.1 == ids_up_to(count)), "each has every message, in order")
}

fn long_subscribe() -> Text {
  "subscribe bob {List.filled_by(140_000, i => "t{i}").join(" ")}"
}

fn try_long_subscribe(port: net.Port) {
  _ = subscriber(port, "ann", "t")
  var shop = Client(port), bob = Client(port)
  _ = shop.publish_until_refused(10_000)
  ensure(bob.ask(long_subscribe()) == out_of_memory, "a long subscribe is refused")
  ensure(shop.ask("flush").starts_with("ok "), "there's still enough for a plain flush")
}

// The ways in which a client can make its connection hold memory.
type Habit = unread_stream | unread_report | unread_replies | unfinished_line

const long_name: Text = "n".repeat(255)
const pipelined = 2000

fn begin(edit client: Client, habit: Habit) {
  client.socket.add(match habit {
    :unread_stream => "resume {long_name} 0\n"
    :unread_report => "report\n"
    :unread_replies => "report\n" + "resume nobody 0\n".repeat(pipelined)
    :unfinished_line => "resume nobody 0".pad_end(max_line_size)
  })
}

fn finish(edit client: Client, habit: Habit, count: Size) {
  nobody = "error that name hasn't subscribed"
  match habit {
    :unread_stream => {
      ensure(client.receive() == "ok", "a subscriber can resume")
      ensure(client.receive_ids() == ids_up_to(count), "it has every message, in order")
    }
    :unread_report | :unread_replies => {
      while not client.receive().starts_with("ok ") {}
      if habit is :unread_replies {
        for _ in 0..pipelined {
          ensure(client.receive() == nobody, "each command has its reply")
        }
      }
    }
    :unfinished_line => {
      // Which lines were given up depends on the order in which their pieces came.
      reply = client.ask("")
      ensure(reply == nobody or reply == out_of_memory, "a long line has its reply")
    }
  }
}

fn connect_until_busy(port: net.Port) -> List<Client> {
  var clients = List<Client>()
  loop {
    var client = Client(port)
    if client.ask("resume nobody 0") == "error the broker is too busy" { return clients }
    clients.push(client)
  }
}

// Every connection that fits has the habit, from before the run fills the memory or from after.
fn try_full_house(port: net.Port, habit: Habit, payload_size: Size, is_late: Bool) {
  early = 4000
  _ = subscriber(port, long_name, "t")
  var shop = Client(port)
  for _ in 0..early { _ = shop.ask("publish shop t k") }

  var crowd = connect_until_busy(port)
  if not is_late {
    for edit client in crowd { begin(edit client, habit) }
  }

  count = shop.publish_until_refused(payload_size, early)
  if is_late {
    for edit client in crowd { begin(edit client, habit) }
  }

  ensure(shop.ask(long_subscribe()) == out_of_memory, "a long subscribe is refused")

  // README.md lets a replay be refused if it doesn't fit, and this one is wrong if it does.
  reply = shop.ask("replay{" x:*:*".repeat(170_000)}")
  ensure(reply == out_of_memory or reply == "error no liberty matches x:*:*", "so is a long replay")
  ensure(shop.ask("flush").starts_with("ok "), "there's still enough for a plain flush")
  for edit client in crowd { finish(edit client, habit, count) }
}

// These lines don't fit, but there's a better reason to give.
fn try_other_refusals(port: net.Port) {
  var ann = subscriber(port, "ann", "quiet"), shop = Client(port)
  _ = subscriber(port, "cy", "t")
  _ = shop.publish_until_refused(10_000)
  ensure(
    ann.ask(long_subscribe()) == "error this connection already has a subscriber",
    "a second subscriber gets its usual error",
  )
  _ = shop.ask("flush")
  ensure(shop.ask("search") == "ok trial 1", "a search begins")
  ensure(shop.ask(long_subscribe()) == "error a search is going on", "a trial takes no input")
  ensure(shop.ask("x".repeat(max_line_size + 1)).starts_with("error a line may"), "it's too long")
}

fn main() {
  for is_paused in [true, false] {
    with_broker("--order topic", "256M", port => try_large_messages(port, is_paused))
  }

  with_broker("", "64M", try_long_subscribe)
  with_broker("", "64M", try_other_refusals)
  limits: List<Setting> = ["32M", "96M"]
  for memory in limits {
    for habit in Habit.all {
      for (size, is_late) in [(1_000_000, false), (1_000_000, true), (5000, false), (5000, true)] {
        with_broker("--order topic", memory, port => try_full_house(port, habit, size, is_late))
      }
    }
  }
}
