// Replays, and what they do to subscribers' connections.
import tasks
import server/scenarios { close, write_bytes }
import ../main { receive, send, with_server }
import ./example { example_flags, example_stream, play_example }

test "a replay ends a subscriber's connection, and a new one gets the new stream" with scenarios {
  with_server(example_flags, () => {
    play_example(["ann"])
    expect receive("ann") == example_stream

    expect send("shop", "replay ann:1:drop\n") == "ok\n"
    ending = write_bytes("ann", "", 1s)
    expect ending.bytes() == "replayed\n" and ending.is_closed()

    close("ann")
    expect send("ann", "subscribe ann mail\n")
      == "error that name had other topics in the replayed input\n"
    expect send("ann", "subscribe ann orders\n")
      == "ok\nmessage 1 shop orders a placed\n{example_stream}"
  })
}

test "every liberty in a list is switched off, on the command line or in a replay" with scenarios {
  ids = ["ann:1:drop", "ann:2:delay", "ann:3:stall", "ann:4:repeat", "ann:4:echo"]
  cut = each(0, 2, 5)
  flags = ids[..cut].map(id => " --off {id}").join("")
  with_server("{example_flags}{flags}", () => {
    play_example(["ann"])
    expect send("shop", "replay {ids[cut..].join(" ")}\n") == "ok\n"
    expect send("again", "subscribe ann orders\n") == """
      ok
      message 1 shop orders a placed
      message 2 shop orders b placed
      message 3 shop orders a paid
      message 4 shop orders b paid
      flushed

      """
  })
}

test "each replay ends the streams, and lets a name subscribe once more and resume" with scenarios {
  with_server(example_flags, () => {
    play_example(["ann"])
    expect receive("ann") == example_stream
    for round in 1..=3 {
      expect send("shop", "replay\n") == "ok\n"
      expect receive("ann") == "replayed\n"
      close("ann")
      expect send("ann", "subscribe ann orders\n") == "ok\n{example_stream}"
      expect send("other-{round}", "subscribe ann orders\nresume ann 5\n")
        == "error that name has already subscribed\nok\nflushed\n"
    }
  })
}

test "a replay that names a liberty wrongly changes nothing" with scenarios {
  with_server(example_flags, () => {
    play_example(["ann"])
    expect send("shop", "replay *:*:ghost ann:1:drop ann:2:drop\n")
      == "error no liberty matches ann:2:drop\n"
    typo = each("bob:*:*", "*:5:*", "ann:*:ghost")
    expect send("shop", "replay {typo}\n") == "error no liberty matches {typo}\n"
    expect receive("ann") == example_stream
  })
}

test "a client that subscribes during a replay gets one stream, or is told" with scenarios {
  with_server("", () => {
    commands = ["subscribe ann t\n", "replay\nflush\n"]
    replies = simulate(only: [], () => tasks.map_index(2, i => send("c{i}", commands[i])))
    expect replies[1] == "ok\nok 0\n"

    // It came before both commands, between them, or after both.
    expect replies[0] is "ok\nreplayed\n" | "ok\nflushed\n" | "ok\n"
  })
}

test "a subscriber's commands that have arrived are answered before it's sent replayed"
    with scenarios {
  with_server("", () => {
    ending = write_bytes("ann", "subscribe ann t\nreplay\npublish p t k\npublish p t k cut", 1s)
    expect ending.bytes() == "ok\nok\nok 1\nreplayed\n" and ending.is_closed()
    expect send("shop", "publish p t k\n") == "ok 2\n"
  })
}
