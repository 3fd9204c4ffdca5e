// Flushing one topic while others are held.
import tasks
import server/scenarios
import ../main { outline, receive, send, with_server }

const two_topic_flags = "--order topic --duplicates unordered --seed 3"

// Leaves deliveries of both topics held.
fn play_two_topics() {
  expect send("ann", "subscribe ann orders mail\n") == "ok\n"
  expect send("bob", "subscribe bob mail\n") == "ok\n"
  for post in ["orders a placed", "mail a welcome", "orders b placed", "mail b welcome"] {
    _ = send("shop", "publish shop {post}\n")
  }

  expect outline(receive("ann")) == "1 3 3 3" and receive("bob") == ""
}

// Returns the reply to a command, and what ann and bob then get, with bars between.
fn outcome(command: Str) -> Text {
  reply = send("shop", "{command}\n")
  [reply, receive("ann"), receive("bob")].map(text => outline(text)).join("|")
}

test "a topic's flush reaches all its subscribers, leaves the report, and counts for resume"
    with scenarios {
  with_server(two_topic_flags, () => {
    play_two_topics()
    report = send("shop", "report\n")
    expect outcome("flush mail") == "ok 7|2 4 4 flushed mail|2 2 4 4 flushed mail"
    expect send("shop", "report\n") == report
    expect outcome("flush") == "ok 1|1 flushed|flushed"
    expect outline(send("again", "resume ann 8\n")) == "ok 1 flushed"
  })
}

test "just a topic's subscribers hear of its flush, even if nothing was held" with scenarios {
  with_server(two_topic_flags, () => {
    play_two_topics()
    expect outcome("flush orders") == "ok 1|1 flushed orders|"
    expect outcome("flush orders") == "ok 0|flushed orders|"
    expect outcome("flush refunds") == "ok 0||"
    expect send("shop", "flush\n") == "ok 7\n"
  })
}

test "what a topic's flush leaves held comes when it would have" with scenarios {
  has_flush = each(true, false)
  with_server(two_topic_flags, () => {
    play_two_topics()
    if has_flush { expect send("shop", "flush orders\n") == "ok 1\n" }
    _ = send("shop", "publish shop orders c\n".repeat(18))
    expect not receive("ann").contains(" mail ")

    expect send("shop", "publish shop orders c\n") == "ok 23\n"
    mail = receive("ann").lines().filter(line => line.contains(" mail ")).join("\n")
    expect outline(mail) == "2 4 4" and receive("bob") == ""
  })
}

test "a replay repeats a topic's flush in its place" with scenarios {
  with_server(two_topic_flags, () => {
    play_two_topics()
    expect send("shop", "flush mail\nflush\nreplay ann:2:stall\n") == "ok 7\nok 1\nok\n"
    expect outline(send("again", "subscribe ann orders mail\n"))
      == "ok 1 2 3 3 3 4 4 flushed mail 1 flushed"
  })
}

test "a search needs a plain flush, and its trials repeat a topic's flush but take no new one"
    with scenarios {
  with_server(two_topic_flags, () => {
    play_two_topics()
    expect send("shop", "flush mail\nflush orders\nsearch\n") == "ok 7\nok 1\nerror flush first\n"
    expect send("shop", "flush\nsearch\n") == "ok 0\nok trial 1\n"
    expect outline(send("again", "subscribe ann orders mail\n"))
      == "ok 1 2 3 4 flushed mail flushed orders flushed"
    expect send("shop", "flush mail\n") == "error a search is going on\n"
    expect receive("again") == ""
  })
}

test "a topic's flush after the plain one doesn't hold up a search" with scenarios {
  with_server(two_topic_flags, () => {
    play_two_topics()
    expect send("shop", "flush\nflush mail\nsearch\n") == "ok 8\nok 0\nok trial 1\n"
  })
}

test "a flush that names two topics releases nothing" with scenarios {
  with_server(two_topic_flags, () => {
    play_two_topics()
    expect outcome("flush orders mail") == "error usage: flush [TOPIC]||"
    expect send("other", "flush\n") == "ok 8\n"
  })
}

test "a topic's flush also releases and counts what the contract puts first" with scenarios {
  with_server("--order publisher --duplicates unordered --seed 3", () => {
    expect send("ann", "subscribe ann orders mail\n") == "ok\n"
    expect send("bob", "subscribe bob mail\n") == "ok\n"
    expect outcome("publish shop orders a\npublish shop mail a\npublish shop orders b")
      == "ok 1 ok 2 ok 3|1|"
    expect outcome("flush orders") == "ok 5|2 3 3 3 1 flushed orders|"
    expect outcome("flush") == "ok 2|flushed|2 2 flushed"
  })
}

test "clients that race to flush their own topics each have theirs settled" with scenarios {
  with_server("--order key --duplicates unordered", () => {
    expect send("ann", "subscribe ann t0 t1 t2\n") == "ok\n"
    _ = simulate(only: [], () => tasks.map_index(3, i => {
      send("p{i}", "publish p t{i} k a\npublish p t{i} k b\nflush t{i}\n")
    }))

    stream = receive("ann")
    for i in 0..3 {
      (earlier, later) = stream.cut_text("flushed t{i}\n")
      expect earlier.contains(" t{i} k a\n") and earlier.contains(" t{i} k b\n")
      expect later is some(rest) and not rest.contains(" t{i}")
    }

    expect send("shop", "flush\n") == "ok 0\n"
  })
}
