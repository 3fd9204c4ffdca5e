import ./contract { Scope }
import ./message { Post }

const by_key: Contract = Contract { order: [Scope { fields: [:key] }] }
const plain: Plan = Plan {}

// Offers a message for each key and plan, and then flushes. A bar ends what each offer released.
fn deliveries(contract: Contract, offers: [(Str, Plan)]) -> Text {
  var stream = Stream(Frozen.of(contract)), batches = List<List<Message>>()
  for at, (key, plan) in offers {
    post = Frozen.of(Post { publisher: "shop", topic: "orders", key, payload: "" })
    batches.push(stream.offer(Message { id: at + 1, post }, plan))
  }

  batches.push(stream.flush())
  batches.map(batch => batch.map(message => "{message.id}").join(" ")).join("|")
}

test "a plain message goes out at once" {
  expect deliveries(by_key, [("a", plain), ("a", plain)]) == "1|2|"
}

test "a held message lets that many others pass" {
  offers = [("a", Plan { wait: 2 }), ("b", plain), ("c", plain), ("d", plain)]
  expect deliveries(by_key, offers) == "|2|3 1|4|"
}

test "a message waits behind a held one only if the contract orders them" {
  offers = [("a", Plan { wait: 2 }), ("a", plain), ("b", plain)]
  expect deliveries(by_key, offers) == "||3 1 2|"
  expect deliveries(Contract {}, offers) == "|2|3 1|"
}

test "a flush releases what's held, as it would have gone out" {
  offers = [("a", Plan { wait: 1024 }), ("b", Plan { wait: 9 }), ("a", plain)]
  expect deliveries(by_key, offers) == "|||2 1 3"
}

test "a lost message doesn't hold up its key" {
  lossy = Contract { ..by_key, losses: :allowed }
  expect deliveries(lossy, [("a", Plan { is_lost: true }), ("a", plain)]) == "|2|"
}

test "a late copy is overtaken in its scope only if duplicates are unordered" {
  offers = [("a", Plan { copies: [2] }), ("a", plain), ("b", plain)]
  expect deliveries(Contract { ..by_key, duplicates: :unordered }, offers) == "1|2|3 1|"
  expect deliveries(Contract { ..by_key, duplicates: :ordered }, offers) == "1||3 1 2|"
}

test "a copy can't get ahead of a first delivery that has to wait" {
  offers = [("a", Plan { wait: 3 }), ("a", Plan { copies: [0, 1] }), ("a", plain), ("b", plain)]
  expect deliveries(Contract { ..by_key, duplicates: :unordered }, offers) == "|||4 1 2 2 3|2"
}
