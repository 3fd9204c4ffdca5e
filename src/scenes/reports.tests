// Reports, their headings, and the options that switch liberties off.
import server/scenarios { wait, write_bytes }
import ../main { outline, receive, send, with_server }
import ./example { example_flags, example_heading, example_stream, play_example }
import ./reader { read_liberty }

// The report and the stream that README.md's example leaves after some replays.
fn replayed_example(name: Str, replays: Str) -> Text {
  play_example([name])
  for line in replays.lines() { expect send("shop", "{line}\n") == "ok\n" }
  send("late", "report\nsubscribe {name} orders\n")
}

test "a liberty can be switched off from the command line" with scenarios {
  with_server("{example_flags} --off ann:1:drop", () => {
    play_example(["ann"])
    expect receive("ann") == "message 1 shop orders a placed\n{example_stream}"
    expect send("shop", "report\n").lines()[1..3] == ["off ann:1:drop", "taken ann:2:delay wait=2"]
  })
}

test "liberties that are joined by a comma are one pattern, which matches nothing" with scenarios {
  joined = "ann:1:drop,ann:2:delay"
  with_server("{example_flags} --off {joined}", () => {
    play_example(["ann"])
    expect receive("ann") == example_stream
    report = send("shop", "report\n").lines()
    expect report[0] == "{example_heading} --off='{joined}'"
    expect report.count(line => line.starts_with("taken ")) == 5 and report.last() == "ok 5"
    expect send("shop", "replay {joined}\n") == "error no liberty matches {joined}\n"
  })
}

test "--only holds through every replay, and more can be switched off" with scenarios {
  with_server("{example_flags} --off *:*:echo --only ann:4:* --only *:*:drop", () => {
    play_example(["ann"])
    expect outline(receive("ann")) == "2 3 4 4 flushed"
    expect outline(send("second", "replay ann:1:drop\nsubscribe ann orders\n"))
      == "ok ok 1 2 3 4 4 flushed"
    expect send("shop", "report\n").lines()[0]
      == "{example_heading} --only=ann:4:* --only=*:*:drop --off=*:*:echo --off=ann:1:drop"
    expect outline(send("third", "replay\nsubscribe ann orders\n")) == "ok ok 2 3 4 4 flushed"
  })
}

test "a report's heading has the options that repeat its run" with scenarios {
  flags = "--seed {u64.max_value()} --order topic+key --order publisher --duplicates ordered"
  with_server(flags, () => {
    expect send("shop", "report\n") == "report {flags} --losses forbidden\nok 0\n"
  })
}

test "a report's heading says which liberties are off" with scenarios {
  with_server("--off ann:1:drop", () => {
    expect send("shop", "report\n")
      == "report --seed 1 --duplicates forbidden --losses forbidden --off=ann:1:drop\nok 0\n"
  })
}

test "a broker that's started from a report's heading gives the same stream and report"
    with scenarios {
  name = each("ann", "-a:b=c")
  off = each("", "--off *:*:drop", "--off *:2:* --off={name}:3:*", "--only={name}:4:*")
  replays = each("replay", "replay *:*:*\nreplay *:*:delay *:*:stall", "replay {name}:*:*")
  var first = ""
  with_server("{example_flags} {off}", () => { first = replayed_example(name, replays) })
  flags = first.lines()[0].trim_prefix("report ")
  with_server(flags, () => { expect replayed_example(name, "replay") == first })
}

test "a long report has each liberty once, and none from after it was asked for" with scenarios {
  with_server("--losses allowed --off *:*:delay --off *:*:stall", () => {
    // The long name makes the report too large to be sent until its client reads.
    name = "n".repeat(255)
    expect send("ann", "subscribe {name} t\n") == "ok\n"
    _ = send("shop", "publish p t k\n".repeat(3000))
    got = Set.of(receive("ann").lines().map(line => copy line.split(' ').get(1) else ""))
    start = write_bytes("reader", "report\n", 0s).bytes().utf8_lossy()
    wait(1s)
    expect send("shop", "publish p t k\n".repeat(300)).ends_with("ok 3300\n")

    report = start + receive("reader")
    lines = report.lines()
    expect lines.size > 1000 and lines.last() == "ok {lines.size - 2}"
    lost = List.filled_by(3000, i => i + 1).filter(id => not got.has("{id}"))
    expect lines.filter_map(line => read_liberty(line)?.message_id) == lost
  })
}

test "a report that a replay interrupts ends in an error, and doesn't mix the two" with scenarios {
  with_server("--losses allowed", () => {
    // The long name makes the report too large to be sent until its client reads.
    expect send("ann", "subscribe {"n".repeat(255)} t\n") == "ok\n"
    _ = send("shop", "publish p t k\n".repeat(3000))
    start = write_bytes("reader", "report\n", 0s).bytes().utf8_lossy()
    wait(1s)
    expect send("shop", "replay *:*:*\n") == "ok\n"

    report = start + receive("reader")
    expect report.ends_with("\nerror the run was replayed\n") and not report.contains("\noff ")
  })
}
