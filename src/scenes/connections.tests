// Odd and long lines, time limits and shutting down.
import server/scenarios { checkpoint, send_sigterm, wait, write_bytes }
import ../main { receive, send, with_server }
import ./example { example_flags, example_stream, publish_example }

test "a tab or a form feed after flush is white space, but a vertical tab isn't" with scenarios {
  space = each("\t", "\u{c}")
  with_server(example_flags, () => {
    expect send("ann", "subscribe ann orders\n") == "ok\n"
    publish_example()
    refusal = write_bytes("typist", "flush \u{b}\n", 1s)
    expect refusal.bytes() == "error usage: flush [TOPIC]\n" and refusal.is_closed()
    expect send("shop", "flush {space}\n") == "ok 2\n"
    expect receive("ann") == example_stream
  })
}

test "a line that looks like HTTP closes the connection only if it's the first" with scenarios {
  with_server("", () => {
    ending = write_bytes("browser", "subscribe ann HTTP/1.1\n", 1s)
    expect ending.bytes() == "" and ending.is_closed()
    expect send("ann", "flush\n") == "ok 0\n"
    expect send("ann", "subscribe ann HTTP/1.1\n") == "ok\n"
  })
}

// A line is read in pieces of 8,192 bytes.
test "a long line comes whole, wherever its pieces end" with scenarios {
  (ending, is_subscriber) = (each("\n", "\r\n"), each(false, true))
  with_server("--off *:*:*", () => {
    expect send("ann", "subscribe ann t\n") == "ok\n"
    if is_subscriber { expect send("shop", "subscribe shop other\n") == "ok\n" }
    for at, size in [8190, 8191, 8192, 8193, 16_383, 16_384, 16_385, 40_000] {
      command = "publish p t k {"茶".repeat((size - 14) / 3)}{"x".repeat((size - 14) % 3)}"
      expect send("shop", "{command}{ending}") == "ok {at + 1}\n"
      expect receive("ann") == "{command.replace("publish", "message {at + 1}")}\n"
    }
  })
}

test "a connection has a minute to send its first command, or the rest of a line" with scenarios {
  (start, reply, rest) = each(
    ("", "", "flush\n"),
    ("flush\nflu", "ok 0\n", "sh\n"),
    ("flush\n{"flush".pad_end(8193)}", "ok 0\n", "\n"),
    ("flush\n{"flush".pad_end(16_384)}", "ok 0\n", "\n"),
  )
  with_server("", () => {
    expect send("slow", start) == reply and send("silent", start) == reply
    wait(55s)
    expect send("slow", rest) == "ok 0\n"
    wait(10s)
    expect write_bytes("silent", "", 1s).is_closed()
  })
}

test "a subscriber that stops partway through a long line gets its stream for a minute"
    with scenarios {
  with_server("", () => {
    expect send("ann", "subscribe ann t\npublish p t k {"x".repeat(20_000)}") == "ok\n"
    wait(50s)
    expect send("shop", "flush\n") == "ok 0\n" and receive("ann") == "flushed\n"
    wait(15s)
    expect write_bytes("ann", "", 1s).is_closed()
  })
}

test "a subscriber that stops reading is cut off, and can resume with nothing missing"
    with scenarios {
  with_server("--order topic", () => {
    expect send("ann", "subscribe ann t\n") == "ok\n"
    post = "p t k {"x".repeat(500)}\n"
    _ = send("shop", "publish {post}".repeat(1000) + "flush\n")
    wait(2m)
    ending = write_bytes("ann", "", 1s)
    expect ending.is_closed()

    // The last line may be only part of one.
    received = ending.bytes().utf8_lossy()
    count = received.count("\n")
    expect count < 1000
    rest = send("again", "resume ann {count}\n")
    expect received.lines()[..count] + rest.lines()[1..]
      == (List.filled_by(1000, i => "message {i + 1} {post}").join("") + "flushed\n").lines()
  })
}

test "a client that's cut off for not reading has its whole commands carried out" with scenarios {
  with_server("--order topic", () => {
    expect send("ann", "subscribe ann t\n") == "ok\n"
    _ = send("shop", "publish p t k {"x".repeat(500)}\n".repeat(1000) + "flush\n")
    ending = each("publish p t k cut", "eat pears\npublish p t k\n")
    _ = write_bytes("ann", "publish p t k\nreport\npublish p t k\r\n{ending}", 0s)
    wait(2m)
    expect send("shop", "publish p t k\n") == "ok 1003\n"
    expect write_bytes("ann", "", 1s).is_closed()
  })
}

test "a shutdown doesn't wait for an idle client" with scenarios {
  with_server("", () => {
    expect send("shop", "publish shop orders k\n") == "ok 1\n"
    expect send("ann", "subscribe ann orders\n") == "ok\n"
    since = checkpoint()
    send_sigterm()
    expect since.exit_codes() == [0]
    elapsed_ms = checkpoint().at - since.at
    expect elapsed_ms < 1000
  })
}
