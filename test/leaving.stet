// Checks that the built broker carries out the commands of a client that closes without reading.
import net
import tasks
import ./harness { Client, ensure, ids_up_to, with_broker }

fn send_and_close(port: net.Port, input: Str) {
  client = Client(port)
  client.socket.add(input)
}

fn try_many_publishes(port: net.Port) {
  var ann = Client(port), shop = Client(port)
  ensure(ann.ask("subscribe ann t") == "ok", "ann can subscribe")
  send_and_close(port, ids_up_to(1000).map(id => "publish shop t k {id}\n").join(""))
  _ = tasks.sleep(1s)
  _ = shop.ask("flush")
  ensure(ann.receive_ids().sorted() == ids_up_to(1000), "ann has each message once")
}

fn main() { with_broker("", try_many_publishes) }
