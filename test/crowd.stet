// Checks that the built broker's connections can't use up the memory that it needs to answer them.
import net
import tasks
import ./harness { Client, ensure, ids_up_to, out_of_memory, subscriber, with_broker }

fn fill_and_flush(port: net.Port, payload_size: Size) -> Size {
  var shop = Client(port)
  count = shop.publish_until_refused(payload_size)
  ensure(shop.ask("flush").starts_with("ok "), "there's still enough for a plain flush")
  count
}

fn try_large_messages(port: net.Port, is_paused: Bool) {
  var readers = List.filled_by(60, i => (subscriber(port, "s{i}", "t"), List<Int>()))
  early = if is_paused { some(fill_and_flush(port, 1_000_000)) } else { none }
  (_, count) = tasks.all(
    () => tasks.each(edit readers, (_, reader) => { reader.1 = reader.0.receive_ids() }),
    () => early else fill_and_flush(port, 1_000_000),
  )

  ensure(count > 128, "half of the memory can go to messages")
  ensure(readers.all(reader => reader.1 == ids_up_to(count)), "each has every message, in order")
}

fn long_subscribe() -> Text {
  "subscribe bob {List.filled_by(140_000, i => "t{i}").join(" ")}"
}

fn try_long_subscribe(port: net.Port) {
  _ = subscriber(port, "ann", "t")
  var shop = Client(port), bob = Client(port)
  _ = shop.publish_until_refused(10_000)
  ensure(bob.ask(long_subscribe()) == out_of_memory, "a long subscribe is refused")
  ensure(shop.ask("flush").starts_with("ok "), "there's still enough for a plain flush")
}

fn main() {
  for is_paused in [true, false] {
    with_broker("--order topic", "256M", port => try_large_messages(port, is_paused))
  }

  with_broker("", "64M", try_long_subscribe)
}
