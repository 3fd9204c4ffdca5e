// Checks how the built broker exits when it can't start.
import exec
import net
import ./harness { Client, broker_command, ensure, with_broker }

fn ensure_exit(flags: Str, code: Int) {
  ending = exec.run(broker_command(flags), timeout: 30s)
  ensure(ending.code() == code, "it exits with {code}")
  ensure(ending.unchecked_output.is_empty(), "it writes nothing to standard output")
}

fn try_address_in_use(port: net.Port) {
  ensure_exit("", 1)
  var shop = Client(port)
  ensure(shop.ask("flush") == "ok 0", "the first broker still answers")
}

fn main() {
  ensure_exit("--order colour", 2)
  ensure_exit("--off ann:0:drop", 2)
  with_broker("", try_address_in_use)
}
