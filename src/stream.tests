import ./contract { Scope }
import ./message { Post }

const by_key: Contract = Contract { order: [Scope { fields: [:key] }] }
const plain: Plan = Plan {}

// Offers a message for each key and plan, and then flushes. A bar ends what each offer released.
fn deliveries(contract: Contract, offers: [(Str, Plan)]) -> Text {
  var stream = Stream(Frozen.of(contract)), batches = List<List<Message>>()
  for (key, plan) in offers { batches.push(stream.offer_next("shop orders {key}", plan)) }
  batches.push(stream.flush())
  ids_by_batch(batches)
}

fn Stream.offer_next(edit self, names: Str, plan: Plan) -> List<Message> {
  words = names.words().list()
  post = Frozen.of(Post { publisher: words[0], topic: words[1], key: words[2], payload: "" })
  @offer(Message { id: @last_id + 1, post }, plan)
}

fn ids_by_batch(batches: [List<Message>]) -> Text {
  batches.map(batch => batch.map(message => "{message.id}").join(" ")).join("|")
}

test "a plain message goes out at once" {
  expect deliveries(by_key, [("a", plain), ("a", plain)]) == "1|2|"
}

test "a held message lets that many others pass" {
  offers = [("a", Plan { wait: 2 }), ("b", plain), ("c", plain), ("d", plain)]
  expect deliveries(by_key, offers) == "|2|3 1|4|"
}

test "a message waits behind a held one only if the contract orders them" {
  offers = [("a", Plan { wait: 2 }), ("a", plain), ("b", plain)]
  expect deliveries(by_key, offers) == "||3 1 2|"
  expect deliveries(Contract {}, offers) == "|2|3 1|"
}

test "a flush releases what's held, as it would have gone out" {
  offers = [("a", Plan { wait: 1024 }), ("b", Plan { wait: 9 }), ("a", plain)]
  expect deliveries(by_key, offers) == "|||2 1 3"
}

test "a lost message doesn't hold up its key" {
  lossy = Contract { ..by_key, losses: :allowed }
  expect deliveries(lossy, [("a", Plan { is_lost: true }), ("a", plain)]) == "|2|"
}

test "a late copy is overtaken in its scope only if duplicates are unordered" {
  offers = [("a", Plan { copies: [2] }), ("a", plain), ("b", plain)]
  expect deliveries(Contract { ..by_key, duplicates: :unordered }, offers) == "1|2|3 1|"
  expect deliveries(Contract { ..by_key, duplicates: :ordered }, offers) == "1||3 1 2|"
}

test "a copy can't get ahead of a first delivery that has to wait" {
  offers = [("a", Plan { wait: 3 }), ("a", Plan { copies: [0, 1] }), ("a", plain), ("b", plain)]
  expect deliveries(Contract { ..by_key, duplicates: :unordered }, offers) == "|||4 1 2 2 3|2"
}

// Offers a message for each "PUBLISHER TOPIC KEY" and plan, and flushes topic t. Returns what that
// released, and then what comes with each of four unrelated messages, with bars between.
fn after_topic_flush(contract: Contract, offers: [(Str, Plan)]) -> Text {
  var stream = Stream(Frozen.of(contract))
  for (names, plan) in offers { _ = stream.offer_next(names, plan) }

  var batches: List<List<Message>> = [stream.flush_topic("t")]
  for _ in 0..4 {
    batches.push(stream.offer_next("z z z", plain).filter(message => message.id <= offers.size))
  }

  ids_by_batch(batches)
}

const slow: Plan = Plan { wait: 4 }

test "a topic's flush releases its messages and copies in order, and the rest keep their waits" {
  offers = [("p t a", Plan { wait: 9, copies: [5] }), ("p u b", slow), ("p t c", slow)]
  expect after_topic_flush(Contract { ..by_key, duplicates: :unordered }, offers) == "3 1 1|||2|"
}

test "it takes along what has to come first, but not what was only waiting behind" {
  offers = [("p u a", slow), ("p t a", plain), ("p u a", plain)]
  expect after_topic_flush(by_key, offers) == "1 2||3||"
}

test "it follows a chain of promises through several scopes" {
  contract = Contract { order: [Scope { fields: [:key] }, Scope { fields: [:publisher] }] }
  offers = [("p u a", slow), ("q v a", plain), ("r u a", plain), ("q t b", plain)]
  expect after_topic_flush(contract, offers) == "1 2 4|3|||"
}

test "it takes along another topic's copy only if duplicates are ordered" {
  offers = [("p u a", Plan { wait: 2, copies: [2] }), ("p t a", plain)]
  expect after_topic_flush(Contract { ..by_key, duplicates: :ordered }, offers) == "1 1 2||||"
  expect after_topic_flush(Contract { ..by_key, duplicates: :unordered }, offers) == "1 2|||1|"
}

test "a late copy doesn't take along a newer message that's held ahead of it" {
  offers = [("p t a", Plan { copies: [9] }), ("p u a", slow)]
  expect after_topic_flush(Contract { ..by_key, duplicates: :unordered }, offers) == "1||||2"
}
