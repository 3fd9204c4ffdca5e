// README.md's first example, which many other scenes begin with.
import server/scenarios
import ../main { receive, send, with_server }

pub const example_flags = "--order key --duplicates unordered --losses allowed --seed 9"
pub const example_heading = "report --seed 9 --order key --duplicates unordered --losses allowed"

pub const example_stream = """
  message 2 shop orders b placed
  message 4 shop orders b paid
  message 4 shop orders b paid
  message 4 shop orders b paid
  message 3 shop orders a paid
  flushed

  """

// Publishes the example's four messages, and doesn't flush.
pub fn publish_example() {
  for post in ["a placed", "b placed", "a paid", "b paid"] {
    _ = send("shop", "publish shop orders {post}\n")
  }
}

// Plays the whole example to these subscribers, each on a connection of its own name.
pub fn play_example(names: [Str]) {
  for name in names { expect send(name, "subscribe {name} orders\n") == "ok\n" }
  publish_example()
  _ = send("shop", "flush\n")
}

// This pins a seed's stream on the wire, and seeds.tests pins more.
test "README.md's example gives its stream and its report" with scenarios {
  with_server(example_flags, () => {
    play_example(["ann"])
    expect receive("ann") == example_stream
    expect send("shop", "report\n") == """
      report --seed 9 --order key --duplicates unordered --losses allowed
      taken ann:1:drop
      taken ann:2:delay wait=2
      taken ann:3:stall wait=1014
      taken ann:4:repeat copies=1
      taken ann:4:echo wait=1 copies=1
      ok 5

      """
  })
}
