// Checks how many clients the built broker lets connect, which depends on its limit on memory.
import net
import ./harness { Client, ensure, ids_up_to, subscriber, with_broker }

fn try_most_clients(port: net.Port) {
  var readers = List.filled_by(1000, i => subscriber(port, "s{i}", "t"))
  var shops = List.filled_by(20, _ => Client(port))
  for id in 1..=20 {
    ensure(shops[id - 1].ask("publish shop t k") == "ok {id}", "each can publish")
  }

  ensure(shops[0].ask("flush").starts_with("ok "), "one can flush")
  for edit reader in readers {
    ensure(reader.receive_ids().sorted() == ids_up_to(20), "each has every message")
  }
}

// Half of the 32 MiB goes to connections, at 896 KiB each.
fn try_too_many_connections(port: net.Port) {
  var clients = List.filled_by(18, _ => Client(port))
  for edit client in clients { ensure(client.ask("flush") == "ok 0", "18 can connect") }
  var late = Client(port)
  ensure(late.ask("flush") == "error the broker is too busy", "one more is told why it can't")
  ensure(clients[0].ask("flush") == "ok 0", "the others carry on")
}

fn main() {
  with_broker("", "2G", try_most_clients)
  with_broker("", "32M", try_too_many_connections)
}
