// Checks the built broker when its memory runs short before its run is full.
import net
import ./harness { Client, ensure, ids_up_to, with_broker }

fn try_flush(port: net.Port) {
  for i in 0..1000 {
    var client = Client(port)
    ensure(client.ask("subscribe s{i} t") == "ok", "each can subscribe")
  }

  var shop = Client(port), count = 0
  loop {
    reply = shop.ask("publish shop t k") catch _ { break }
    if not reply.starts_with("ok") { break }
    count += 1
  }

  var other = Client(port)
  reply = other.ask("flush") catch _ { "" }
  ensure(reply.starts_with("ok"), "a broker that's short of memory can be flushed")
  ensure(other.ask("resume s0 0") == "ok", "a subscriber can resume")
  ensure(other.receive_ids() == ids_up_to(count), "it gets every message")
}

fn main() { with_broker("--order topic", "48M", try_flush) }
