// Publishing, subscribing and resuming.
import tasks
import server/scenarios { close, wait, write_bytes }
import ../main { receive, send, with_server }
import ./example { example_flags, example_stream, publish_example }

test "messages are numbered, and a bad line closes the connection" with scenarios {
  with_server("", () => {
    expect send("shop", "publish shop orders k a\npublish shop orders k b\n") == "ok 1\nok 2\n"

    reply = write_bytes("shop", "eat pears\npublish shop orders k c\n", 1s)
    expect reply.bytes() == "error unknown command\n"
    expect reply.is_closed()
  })
}

test "clients that publish at once each get a different id" with scenarios {
  with_server("", () => {
    replies = simulate(only: [], () => tasks.map_index(3, i => send("p{i}", "publish p{i} t k\n")))
    expect replies.sorted() == ["ok 1\n", "ok 2\n", "ok 3\n"]
  })
}

test "a subscriber gets its topics' messages from then on, however long it waits" with scenarios {
  with_server("--order publisher", () => {
    expect send("shop", "publish shop orders k early\n") == "ok 1\n"
    expect send("ann", "subscribe ann orders refunds orders\n") == "ok\n"
    expect send("bob", "subscribe bob mail\n") == "ok\n"
    wait(10m)
    _ = send(
      "shop",
      "publish shop orders k a b\npublish shop ads k\npublish shop refunds -\nflush\n",
    )
    expect receive("ann") == "message 2 shop orders k a b\nmessage 4 shop refunds -\nflushed\n"
    expect receive("bob") == "flushed\n"
  })
}

test "topics match exactly, even if they look like wildcards" with scenarios {
  with_server("--off=*:*:*", () => {
    expect send("ann", "subscribe ann * orders.*\n") == "ok\n"
    expect send("shop", "publish shop orders k\npublish shop orders.eu k\npublish shop * k\n")
      == "ok 1\nok 2\nok 3\n"
    expect send("shop", "flush orders\nflush *\nflush\n") == "ok 0\n".repeat(3)
    expect receive("ann") == "message 3 shop * k\nflushed *\nflushed\n"
  })
}

test "a connection has one subscriber" with scenarios {
  with_server("", () => {
    expect send("ann", "subscribe ann t\nsubscribe bob t\n")
      == "ok\nerror this connection already has a subscriber\n"
    expect send("ann", "resume ann 0\n") == "error this connection already has a subscriber\n"
    expect send("bob", "subscribe bob t\n") == "ok\n"
  })
}

test "of clients that ask for a name at once, one gets it" with scenarios {
  with_server("", () => {
    replies = simulate(only: [], () => tasks.map_index(3, i => send("s{i}", "subscribe ann t\n")))
    expect replies.count(reply => reply == "ok\n") == 1
    expect replies.count(reply => reply == "error that name has already subscribed\n") == 2
  })
}

test "publishers that race each keep their order, and a flush leaves nothing out" with scenarios {
  with_server("--order publisher", () => {
    expect send("ann", "subscribe ann t\n") == "ok\n"
    _ = simulate(only: [], () => tasks.map_index(3, i => {
      send("p{i}", "publish p{i} t - a\npublish p{i} t - b\npublish p{i} t - c\nflush\n")
    }))

    lines = receive("ann").lines()
    expect lines.size == 12 and lines.last() == "flushed"
    for i in 0..3 {
      expect lines.filter_map(line => line.cut_text(" p{i} t - ").1) == ["a", "b", "c"]
    }
  })
}

test "a subscriber that was away can resume from any line" with scenarios {
  with_server(example_flags, () => {
    expect send("ann", "subscribe ann orders\n") == "ok\n"
    close("ann")
    publish_example()
    _ = send("shop", "flush\n")

    count = each(0, 4, 6)
    rest = example_stream.lines()[count..].map(line => "{line}\n").join("")
    expect send("ann", "resume ann {count}\n") == "ok\n{rest}"
  })
}

test "a resume leaves the earlier connection its stream, and a replay ends both" with scenarios {
  with_server(example_flags, () => {
    expect send("ann", "subscribe ann orders\n") == "ok\n"
    expect send("second", "resume ann 0\n") == "ok\n"
    publish_example()
    _ = send("shop", "flush\n")
    expect receive("ann") == example_stream and receive("second") == example_stream

    expect send("shop", "replay\n") == "ok\n"
    for connection in ["ann", "second"] {
      ending = write_bytes(connection, "", 1s)
      expect ending.bytes() == "replayed\n" and ending.is_closed()
    }
  })
}

test "a resume is refused if it can't carry on the same stream" with scenarios {
  with_server("", () => {
    expect send("ann", "subscribe ann orders\n") == "ok\n"
    expect send("other", "resume bob 0\n") == "error that name hasn't subscribed\n"
    expect send("other", "resume ann 1\n") == "error that stream doesn't have so many lines\n"
    expect send("other", "replay\nresume ann 0\n") == "ok\nerror the run was replayed\n"
  })
}
