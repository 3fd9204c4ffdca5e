import ./samples { scopes }

// Each letter is a field: the publisher, the topic, and the key if there is one.
fn post(letters: Str) -> Post {
  Post {
    publisher: letters[0..1],
    topic: letters[1..2],
    key: if letters.size > 2 { letters[2..] } else { none },
    payload: "",
  }
}

fn orders(order: Str, a: Str, b: Str) -> Bool {
  Contract { order: scopes(order) }.orders(post(a), post(b))
}

test "a scope orders just the messages that share its field" {
  expect orders("publisher", "ptk", "pxy") and not orders("publisher", "ptk", "xtk")
  expect orders("topic", "ptk", "xty") and not orders("topic", "ptk", "pxk")
  expect orders("key", "ptk", "xyk") and not orders("key", "ptk", "ptx")
  expect not orders("", "ptk", "ptk")
}

test "a joined scope needs all of its fields, and separate scopes each hold" {
  expect orders("topic+key", "ptk", "xtk")
  expect not orders("topic+key", "ptk", each("pxk", "ptx"))
  expect orders("topic key", "ptk", each("pxk", "ptx"))
  expect not orders("topic key", "ptk", "pxy")
}

test "messages without a key don't share one" {
  expect not orders(each("key", "topic+key"), "pt", "pt")
  expect orders("topic", "pt", "pt")
}

test "a misspelled scope is refused" {
  expect Scope.read(each("", "keys", "topic+", "+", "topic,key")) is none
}
