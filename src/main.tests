// These tests run the real main on a simulated network and clock.
import shlex
import tasks
import server/scenarios { checkpoint, close, send_sigterm, wait, write_bytes }
import ./judge
import ./liberty { Liberty }
import ./message { Message, Name, Post }
import ./oddity { Kind, Oddity }
import ./run { Event }
import ./timetable

// The flags may have quotes, as in a shell.
fn with_server(flags: Str, scenario: fn()) {
  words = shlex.split("--listen 127.0.0.1:8090 {flags}") else panic("a quote is left open")
  scenarios.run(main, settings: words, scenario)
}

// Sends text on the named connection, which stays open, and returns what arrives within a second.
fn send(connection: Str, text: Str) -> Text {
  write_bytes(connection, text, 1s).bytes().utf8_lossy()
}

fn receive(connection: Str) -> Text { send(connection, "") }

test "messages are numbered, and a bad line closes the connection" with scenarios {
  with_server("", () => {
    expect send("shop", "publish shop orders k a\npublish shop orders k b\n") == "ok 1\nok 2\n"

    reply = write_bytes("shop", "eat pears\npublish shop orders k c\n", 1s)
    expect reply.bytes() == "error unknown command\n"
    expect reply.is_closed()
  })
}

test "clients that publish at once each get a different id" with scenarios {
  with_server("", () => {
    replies = simulate(only: [], () => tasks.map_index(3, i => send("p{i}", "publish p{i} t k\n")))
    expect replies.sorted() == ["ok 1\n", "ok 2\n", "ok 3\n"]
  })
}

test "a subscriber gets its topics' messages from then on, however long it waits" with scenarios {
  with_server("--order publisher", () => {
    expect send("shop", "publish shop orders k early\n") == "ok 1\n"
    expect send("ann", "subscribe ann orders refunds orders\n") == "ok\n"
    expect send("bob", "subscribe bob mail\n") == "ok\n"
    wait(10m)
    _ = send(
      "shop",
      "publish shop orders k a b\npublish shop ads k\npublish shop refunds -\nflush\n",
    )
    expect receive("ann") == "message 2 shop orders k a b\nmessage 4 shop refunds -\nflushed\n"
    expect receive("bob") == "flushed\n"
  })
}

test "a connection has one subscriber" with scenarios {
  with_server("", () => {
    expect send("ann", "subscribe ann t\nsubscribe bob t\n")
      == "ok\nerror this connection already has a subscriber\n"
    expect send("ann", "resume ann 0\n") == "error this connection already has a subscriber\n"
    expect send("bob", "subscribe bob t\n") == "ok\n"
  })
}

test "of clients that ask for a name at once, one gets it" with scenarios {
  with_server("", () => {
    replies = simulate(only: [], () => tasks.map_index(3, i => send("s{i}", "subscribe ann t\n")))
    expect replies.count(reply => reply == "ok\n") == 1
    expect replies.count(reply => reply == "error that name has already subscribed\n") == 2
  })
}

test "publishers that race each keep their order, and a flush leaves nothing out" with scenarios {
  with_server("--order publisher", () => {
    expect send("ann", "subscribe ann t\n") == "ok\n"
    _ = simulate(only: [], () => tasks.map_index(3, i => {
      send("p{i}", "publish p{i} t - a\npublish p{i} t - b\npublish p{i} t - c\nflush\n")
    }))

    lines = receive("ann").lines()
    expect lines.size == 12 and lines.last() == "flushed"
    for i in 0..3 {
      expect lines.filter_map(line => line.cut_text(" p{i} t - ").1) == ["a", "b", "c"]
    }
  })
}

const example_flags = "--order key --duplicates unordered --losses allowed --seed 9"

// Publishes the messages of README.md's example, and flushes.
fn publish_example() {
  for post in ["a placed", "b placed", "a paid", "b paid"] {
    _ = send("shop", "publish shop orders {post}\n")
  }

  _ = send("shop", "flush\n")
}

const example_stream = """
  message 2 shop orders b placed
  message 4 shop orders b paid
  message 4 shop orders b paid
  message 4 shop orders b paid
  message 3 shop orders a paid
  flushed

  """

// This pins a seed's stream on the wire, and seeds.tests pins more.
test "README.md's example gives its stream and its report" with scenarios {
  with_server(example_flags, () => {
    expect send("ann", "subscribe ann orders\n") == "ok\n"
    publish_example()
    expect receive("ann") == example_stream
    expect send("shop", "report\n") == """
      report --seed 9 --order key --duplicates unordered --losses allowed
      taken ann:1:drop
      taken ann:2:delay wait=2
      taken ann:3:stall wait=1014
      taken ann:4:repeat copies=1
      taken ann:4:echo wait=1 copies=1
      ok 5

      """
  })
}

test "a liberty can be switched off from the command line" with scenarios {
  with_server("{example_flags} --off ann:1:drop", () => {
    expect send("ann", "subscribe ann orders\n") == "ok\n"
    publish_example()
    expect receive("ann") == "message 1 shop orders a placed\n{example_stream}"
    expect send("shop", "report\n").lines()[1..3] == ["off ann:1:drop", "taken ann:2:delay wait=2"]
  })
}

// Shows each message by its id, and any other line as it is.
fn outline(text: Str) -> Text {
  text.lines().map(line => copy (line.strip_prefix("message ")?.cut(' ').0 else line)).join(" ")
}

const example_heading = "report --seed 9 --order key --duplicates unordered --losses allowed"

test "--only holds through every replay, and more can be switched off" with scenarios {
  with_server("{example_flags} --off *:*:echo --only ann:4:* --only *:*:drop", () => {
    expect send("ann", "subscribe ann orders\n") == "ok\n"
    publish_example()
    expect outline(receive("ann")) == "2 3 4 4 flushed"
    expect outline(send("second", "replay ann:1:drop\nsubscribe ann orders\n"))
      == "ok ok 1 2 3 4 4 flushed"
    expect send("shop", "report\n").lines()[0]
      == "{example_heading} --only=ann:4:* --only=*:*:drop --off=*:*:echo --off=ann:1:drop"
    expect outline(send("third", "replay\nsubscribe ann orders\n")) == "ok ok 2 3 4 4 flushed"
  })
}

test "a replay ends a subscriber's connection, and a new one gets the new stream" with scenarios {
  with_server(example_flags, () => {
    expect send("ann", "subscribe ann orders\n") == "ok\n"
    publish_example()
    expect receive("ann") == example_stream

    expect send("shop", "replay ann:1:drop\n") == "ok\n"
    ending = write_bytes("ann", "", 1s)
    expect ending.bytes() == "replayed\n" and ending.is_closed()

    close("ann")
    expect send("ann", "subscribe ann mail\n")
      == "error that name had other topics in the replayed input\n"
    expect send("ann", "subscribe ann orders\n")
      == "ok\nmessage 1 shop orders a placed\n{example_stream}"
  })
}

test "every liberty in a list is switched off, on the command line or in a replay" with scenarios {
  ids = ["ann:1:drop", "ann:2:delay", "ann:3:stall", "ann:4:repeat", "ann:4:echo"]
  cut = each(0, 2, 5)
  flags = ids[..cut].map(id => " --off {id}").join("")
  with_server("{example_flags}{flags}", () => {
    expect send("early", "subscribe ann orders\n") == "ok\n"
    publish_example()
    expect send("shop", "replay {ids[cut..].join(" ")}\n") == "ok\n"
    expect send("ann", "subscribe ann orders\n") == """
      ok
      message 1 shop orders a placed
      message 2 shop orders b placed
      message 3 shop orders a paid
      message 4 shop orders b paid
      flushed

      """
  })
}

test "each replay ends the streams, and lets a name subscribe once more and resume" with scenarios {
  with_server(example_flags, () => {
    expect send("ann-0", "subscribe ann orders\n") == "ok\n"
    publish_example()
    expect receive("ann-0") == example_stream
    for round in 1..=3 {
      expect send("shop", "replay\n") == "ok\n"
      expect receive("ann-{round - 1}") == "replayed\n"
      expect send("ann-{round}", "subscribe ann orders\n") == "ok\n{example_stream}"
      expect send("other-{round}", "subscribe ann orders\nresume ann 5\n")
        == "error that name has already subscribed\nok\nflushed\n"
    }
  })
}

test "a replay that names a liberty wrongly changes nothing" with scenarios {
  with_server(example_flags, () => {
    expect send("ann", "subscribe ann orders\n") == "ok\n"
    publish_example()
    expect send("shop", "replay *:*:ghost ann:1:drop ann:2:drop\n")
      == "error no liberty matches ann:2:drop\n"
    typo = each("bob:*:*", "*:5:*", "ann:*:ghost")
    expect send("shop", "replay {typo}\n") == "error no liberty matches {typo}\n"
    expect receive("ann") == example_stream
  })
}

test "a client that subscribes during a replay gets one stream, or is told" with scenarios {
  with_server("", () => {
    commands = ["subscribe ann t\n", "replay\nflush\n"]
    replies = simulate(only: [], () => tasks.map_index(2, i => send("c{i}", commands[i])))
    expect replies[1] == "ok\nok 0\n"

    // It came before both commands, between them, or after both.
    expect replies[0] is "ok\nreplayed\n" | "ok\nflushed\n" | "ok\n"
  })
}

test "a subscriber that was away can resume from any line" with scenarios {
  with_server(example_flags, () => {
    expect send("ann", "subscribe ann orders\n") == "ok\n"
    close("ann")
    publish_example()

    count = each(0, 4, 6)
    rest = example_stream.lines()[count..].map(line => "{line}\n").join("")
    expect send("ann", "resume ann {count}\n") == "ok\n{rest}"
  })
}

test "a subscriber that stops reading is cut off, and can resume with nothing missing"
    with scenarios {
  with_server("--order topic", () => {
    expect send("ann", "subscribe ann t\n") == "ok\n"
    post = "p t k {"x".repeat(500)}\n"
    _ = send("shop", "publish {post}".repeat(1000) + "flush\n")
    wait(2m)
    ending = write_bytes("ann", "", 1s)
    expect ending.is_closed()

    // The last line may be only part of one.
    received = ending.bytes().utf8_lossy()
    count = received.count("\n")
    expect count < 1000
    rest = send("again", "resume ann {count}\n")
    expect received.lines()[..count] + rest.lines()[1..]
      == (List.filled_by(1000, i => "message {i + 1} {post}").join("") + "flushed\n").lines()
  })
}

test "a client that's cut off for not reading has its whole commands carried out" with scenarios {
  with_server("--order topic", () => {
    expect send("ann", "subscribe ann t\n") == "ok\n"
    _ = send("shop", "publish p t k {"x".repeat(500)}\n".repeat(1000) + "flush\n")
    ending = each("publish p t k cut", "eat pears\npublish p t k\n")
    _ = write_bytes("ann", "publish p t k\nreport\npublish p t k\r\n{ending}", 0s)
    wait(2m)
    expect send("shop", "publish p t k\n") == "ok 1003\n"
    expect write_bytes("ann", "", 1s).is_closed()
  })
}

test "a subscriber's commands that have arrived are answered before it's sent replayed"
    with scenarios {
  with_server("", () => {
    ending = write_bytes("ann", "subscribe ann t\nreplay\npublish p t k\npublish p t k cut", 1s)
    expect ending.bytes() == "ok\nok\nok 1\nreplayed\n" and ending.is_closed()
    expect send("shop", "publish p t k\n") == "ok 2\n"
  })
}

test "a resume is refused if it can't carry on the same stream" with scenarios {
  with_server("", () => {
    expect send("ann", "subscribe ann orders\n") == "ok\n"
    expect send("other", "resume bob 0\n") == "error that name hasn't subscribed\n"
    expect send("other", "resume ann 1\n") == "error that stream doesn't have so many lines\n"
    expect send("other", "replay\nresume ann 0\n") == "ok\nerror the run was replayed\n"
  })
}

test "a report that a replay interrupts ends in an error, and doesn't mix the two" with scenarios {
  with_server("--losses allowed", () => {
    // The long name makes the report too large to be sent until its client reads.
    expect send("ann", "subscribe {"n".repeat(255)} t\n") == "ok\n"
    _ = send("shop", "publish p t k\n".repeat(3000))
    start = write_bytes("reader", "report\n", 0s).bytes().utf8_lossy()
    wait(1s)
    expect send("shop", "replay *:*:*\n") == "ok\n"

    report = start + receive("reader")
    expect report.ends_with("\nerror the run was replayed\n") and not report.contains("\noff ")
  })
}

test "a long report has each liberty once, and none from after it was asked for" with scenarios {
  with_server("--losses allowed --off *:*:delay --off *:*:stall", () => {
    // The long name makes the report too large to be sent until its client reads.
    name = "n".repeat(255)
    expect send("ann", "subscribe {name} t\n") == "ok\n"
    _ = send("shop", "publish p t k\n".repeat(3000))
    got = Set.of(receive("ann").lines().map(line => copy line.split(' ').get(1) else ""))
    start = write_bytes("reader", "report\n", 0s).bytes().utf8_lossy()
    wait(1s)
    expect send("shop", "publish p t k\n".repeat(300)).ends_with("ok 3300\n")

    report = start + receive("reader")
    lines = report.lines()
    expect lines.size > 1000 and lines.last() == "ok {lines.size - 2}"
    lost = List.filled_by(3000, i => i + 1).filter(id => not got.has("{id}"))
    expect lines.filter_map(line => read_liberty(line)?.message_id) == lost
  })
}

test "a report's heading has the options that repeat its run" with scenarios {
  flags = "--seed {u64.max_value()} --order topic+key --order publisher --duplicates ordered"
  with_server(flags, () => {
    expect send("shop", "report\n") == "report {flags} --losses forbidden\nok 0\n"
  })
}

test "a report's heading says which liberties are off" with scenarios {
  with_server("--off ann:1:drop", () => {
    expect send("shop", "report\n")
      == "report --seed 1 --duplicates forbidden --losses forbidden --off=ann:1:drop\nok 0\n"
  })
}

test "a broker that's started from a report's heading gives the same stream and report"
    with scenarios {
  name = each("ann", "-a:b=c")
  off = each("", "--off *:*:drop", "--off *:2:* --off={name}:3:*", "--only={name}:4:*")
  replays = each("replay", "replay *:*:*\nreplay *:*:delay *:*:stall", "replay {name}:*:*")
  var first = ""
  with_server("{example_flags} {off}", () => { first = replayed_example(name, replays) })
  flags = first.lines()[0].trim_prefix("report ")
  with_server(flags, () => { expect replayed_example(name, "replay") == first })
}

// The report and the stream that README.md's example leaves after some replays.
fn replayed_example(name: Str, replays: Str) -> Text {
  expect send("early", "subscribe {name} orders\n") == "ok\n"
  publish_example()
  for line in replays.lines() { expect send("shop", "{line}\n") == "ok\n" }
  send("late", "report\nsubscribe {name} orders\n")
}

// Plays README.md's example to these subscribers, each on a connection of its own name.
fn play_example(names: [Str]) {
  for name in names { expect send(name, "subscribe {name} orders\n") == "ok\n" }
  publish_example()
}

// Subscribes again after a replay, and returns the ids in the stream.
fn replayed_ids(name: Str) -> List<Int> {
  lines = send("again", "subscribe {name} orders\n").lines().map(line => copy line)
  close("again")
  expect lines.first() == "ok" and lines.last() == "flushed"
  judge.ids(lines[1..].map(line => read_event(line) else panic("not an event")))
}

data Trial { streams: List<List<Int>>, report: Text }

// Searches to the end. Returns the last reply, and each trial.
fn search_all(names: [Str], is_failure: fn([List<Int>]) -> Bool) -> (Text, List<Trial>) {
  var reply = send("shop", "search\n"), trials = List<Trial>()
  while reply == "ok trial {trials.size + 1}\n" {
    streams = names.map(name => replayed_ids(name))
    verdict = if is_failure(streams) { "fail" } else { "pass" }
    trials.push(Trial { streams, report: send("shop", "report\n") })
    reply = send("judge-{trials.size % 2}", "verdict {trials.size} {verdict}\n")
  }

  (reply, trials)
}

test "a search blames a loss, and its result stands until the next replay" with scenarios {
  with_server(example_flags, () => {
    play_example(["ann"])
    (reply, trials) = search_all(["ann"], streams => not streams[0].has(1))
    expect receive("ann") == "{example_stream}replayed\n"

    // README.md shows these.
    expect trials.map(trial => trial.streams[0]) == [[1, 2, 3, 4], [3, 2, 4], [2, 3, 4]]
    expect reply == "blame ann:1:drop\nok found 1\n"
    expect replayed_ids("ann") == [2, 3, 4]
    expect send("shop", "report\n") == """
      {example_heading} --only=ann:1:drop
      taken ann:1:drop
      off ann:2:delay wait=2
      off ann:3:stall wait=1014
      off ann:4:repeat copies=1
      off ann:4:echo wait=1 copies=1
      ok 5

      """
    expect send("shop", "replay\nreport\n").lines()[..2] == ["ok", example_heading]
    expect replayed_ids("ann") == [2, 4, 4, 4, 3]
  })

  with_server("{example_flags} --only=ann:1:drop", () => {
    play_example(["ann"])
    expect outline(receive("ann")) == "2 3 4 flushed"
    expect send("shop", "replay\n") == "ok\n"
    expect replayed_ids("ann") == [2, 3, 4]
  })
}

test "a search blames two liberties that fail together, and tries their one stream once"
    with scenarios {
  with_server(example_flags, () => {
    play_example(["ann"])
    (reply, trials) = search_all(["ann"], streams => streams[0].count(id => id == 4) == 3)
    expect reply == "blame ann:4:repeat copies=1\nblame ann:4:echo wait=1 copies=1\nok found 2\n"
    expect replayed_ids("ann") == [1, 2, 3, 4, 4, 4]
    expect trials.count(trial => trial.streams[0] == [1, 2, 3, 4, 4]) == 1
  })
}

test "nothing is blamed if the client fails with every suspect off" with scenarios {
  with_server(example_flags, () => {
    play_example(["ann"])
    expect send("shop", "search\nverdict 1 fail\nverdict 1 fail\n")
      == "ok trial 1\nok found 0\nerror no such trial\n"
    expect send("shop", "report\n").lines()[0] == "{example_heading} --off=*:*:*"
  })
}

test "a liberty that was off stays off through a search" with scenarios {
  (flags, list) =
    each(("", "ann:4:repeat"), (" --off=*:*:repeat", ""), (" --only=*:*:echo --only=*:1:*", ""))
  with_server("{example_flags}{flags}", () => {
    play_example(["ann"])
    expect send("shop", "replay {list}\n") == "ok\n"
    (reply, trials) = search_all(["ann"], streams => streams[0].count(id => id == 4) > 1)
    expect trials.all(trial => trial.report.contains("\noff ann:4:repeat copies=1\n"))
    expect reply == "blame ann:4:echo wait=1 copies=1\nok found 1\n"
    expect send("shop", "report\n").lines()[0] == "{example_heading} --only=ann:4:echo"
    expect send("shop", "replay\nreport\n").lines()[1] == "{example_heading}{flags}"
  })
}

test "a search blames the liberties of several subscribers, and each trial's heading repeats it"
    with scenarios {
  names: List<Str> = ["ann", "bob"]
  var trials = List<Trial>()
  with_server(example_flags, () => {
    play_example(names)
    expect outline(receive("bob")) == "2 2 2 1 1 1 3 4 4 flushed"
    ending = search_all(names, ids => not ids[0].has(1) and ids[1].count(id => id == 2) > 1)
    expect ending.0 == "blame ann:1:drop\nblame bob:2:repeat copies=2\nok found 2\n"
    trials = ending.1
  })

  for trial in trials {
    with_server(trial.report.lines()[0].trim_prefix("report "), () => {
      play_example(names)
      expect names.map(name => judge.ids(receive(name).lines().filter_map(read_event)))
        == trial.streams
      expect send("shop", "report\n") == trial.report
    })
  }
}

test "a heading quotes a name that a shell would change, and the other lines don't" with scenarios {
  (name, blamed, quoted, ids) = each(
    ("Consumer$1", "Consumer$1:1:delay", "'Consumer$1:1:delay'", "2 1 3 4"),
    (`CORP\ann`, `CORP\ann:1:ghost`, `'CORP\ann:1:ghost'`, "1 2 3 4 1"),
    ("o'neil", "o'neil:1:ghost", `'o'\''neil:1:ghost'`, "1 2 3 4 1"),
    ("ann", "ann:1:drop", "ann:1:drop", "2 3 4"),
  )
  with_server(example_flags, () => {
    play_example([name])
    (reply, _) = search_all([name], streams => streams[0] != [1, 2, 3, 4])
    expect reply.words().list()[..2] == ["blame", blamed]
    report = send("shop", "report\n").lines()
    expect report[0] == "{example_heading} --only={quoted}"
    expect report[1].starts_with("taken {blamed}") and report[2].starts_with("off {name}:")
    expect send("shop", "replay *:*:*\nreport\n").lines()[1] == "{example_heading} --off=*:*:*"
  })

  with_server("{example_flags} --only={quoted}", () => {
    play_example([name])
    expect outline(receive(name)) == "{ids} flushed"
  })
}

test "a waiting trial takes no input, outlasts refusals, and gives way to a replay" with scenarios {
  with_server(example_flags, () => {
    expect send("early", "subscribe ann orders\n") == "ok\n"
    for post in ["a placed", "b placed", "a paid", "b paid"] {
      _ = send("shop", "publish shop orders {post}\n")
    }

    expect send("leaver", "verdict 1 pass\nsearch\n") == "error no such trial\nerror flush first\n"
    _ = send("shop", "flush\n")
    expect send("leaver", "search\n") == "ok trial 1\n"
    close("leaver")
    expect outline(send("ann", "subscribe ann orders\n")) == "ok 1 2 3 4 flushed"

    publish = "publish shop orders a shipped\n"
    expect send("shop", "{publish}flush\nsubscribe cy orders\n")
      == "error a search is going on\n".repeat(3)
    expect send("shop", "verdict 2 pass\nverdict 0 pass\n") == "error no such trial\n".repeat(2)
    expect send("shop", "replay ann:9:drop\n") == "error no liberty matches ann:9:drop\n"
    expect send("typist", "verdict 1\n") == "error usage: verdict N pass|fail\n"
    expect send("shop", "search\n") == "ok trial 1\n"
    expect receive("ann") == ""

    expect send("shop", "replay\nverdict 1 pass\n") == "ok\nerror no such trial\n"
    expect receive("ann") == "replayed\n"
    expect replayed_ids("ann") == [2, 4, 4, 4, 3]
    expect send("shop", publish) == "ok 5\n"
  })
}

test "a search ends at once if no liberty changes a stream" with scenarios {
  with_server("--order topic --seed 9", () => {
    expect send("ann", "subscribe ann orders\n") == "ok\n"
    _ = send("shop", "publish shop orders a\n".repeat(50) + "flush\n")
    expect send("shop", "report\nsearch\n").ends_with("\nok 20\nok found 0\n")
    expect receive("ann").ends_with("\nflushed\nreplayed\n")
  })
}

test "after a search, later messages get no liberties, and another starts afresh" with scenarios {
  with_server(example_flags, () => {
    play_example(["ann"])
    _ = search_all(["ann"], streams => not streams[0].has(1))
    expect send("cy", "subscribe cy orders\n") == "ok\n"
    _ = send("shop", "publish shop orders a\n".repeat(6))
    expect outline(receive("cy")) == "5 6 7 8 9 10"
    expect send("shop", "flush\n") == "ok 0\n"
    expect replayed_ids("ann") == [2, 3, 4, 5, 6, 7, 8, 9, 10]
    for _ in 0..2 {
      expect send("shop", "search\nverdict 1 pass\n")
        == "ok trial 1\nblame ann:1:drop\nok found 1\n"
    }
  })
}

test "clients that race share one search, and one of their verdicts counts" with scenarios {
  with_server("{example_flags} --only ann:1:drop", () => {
    play_example(["ann"])
    starts = simulate(only: [], () => tasks.map_index(3, i => send("c{i}", "search\n")))
    expect starts.all(reply => reply == "ok trial 1\n")
    ends = simulate(only: [], () => tasks.map_index(3, i => send("c{i}", "verdict 1 pass\n")))
    expect ends.count(reply => reply == "blame ann:1:drop\nok found 1\n") == 1
    expect ends.count(reply => reply == "error no such trial\n") == 2
  })
}

const two_topic_flags = "--order topic --duplicates unordered --seed 3"

// Leaves deliveries of both topics held.
fn play_two_topics() {
  expect send("ann", "subscribe ann orders mail\n") == "ok\n"
  expect send("bob", "subscribe bob mail\n") == "ok\n"
  for post in ["orders a placed", "mail a welcome", "orders b placed", "mail b welcome"] {
    _ = send("shop", "publish shop {post}\n")
  }

  expect outline(receive("ann")) == "1 3 3 3" and receive("bob") == ""
}

// Returns the reply to a command, and what ann and bob then get, with bars between.
fn outcome(command: Str) -> Text {
  reply = send("shop", "{command}\n")
  [reply, receive("ann"), receive("bob")].map(text => outline(text)).join("|")
}

test "a topic's flush reaches all its subscribers, leaves the report, and counts for resume"
    with scenarios {
  with_server(two_topic_flags, () => {
    play_two_topics()
    report = send("shop", "report\n")
    expect outcome("flush mail") == "ok 7|2 4 4 flushed mail|2 2 4 4 flushed mail"
    expect send("shop", "report\n") == report
    expect outcome("flush") == "ok 1|1 flushed|flushed"
    expect outline(send("again", "resume ann 8\n")) == "ok 1 flushed"
  })
}

test "just a topic's subscribers hear of its flush, even if nothing was held" with scenarios {
  with_server(two_topic_flags, () => {
    play_two_topics()
    expect outcome("flush orders") == "ok 1|1 flushed orders|"
    expect outcome("flush orders") == "ok 0|flushed orders|"
    expect outcome("flush refunds") == "ok 0||"
    expect send("shop", "flush\n") == "ok 7\n"
  })
}

test "what a topic's flush leaves held comes when it would have" with scenarios {
  has_flush = each(true, false)
  with_server(two_topic_flags, () => {
    play_two_topics()
    if has_flush { expect send("shop", "flush orders\n") == "ok 1\n" }
    _ = send("shop", "publish shop orders c\n".repeat(18))
    expect not receive("ann").contains(" mail ")

    expect send("shop", "publish shop orders c\n") == "ok 23\n"
    mail = receive("ann").lines().filter(line => line.contains(" mail ")).join("\n")
    expect outline(mail) == "2 4 4" and receive("bob") == ""
  })
}

test "a replay repeats a topic's flush in its place" with scenarios {
  with_server(two_topic_flags, () => {
    play_two_topics()
    expect send("shop", "flush mail\nflush\nreplay ann:2:stall\n") == "ok 7\nok 1\nok\n"
    expect outline(send("again", "subscribe ann orders mail\n"))
      == "ok 1 2 3 3 3 4 4 flushed mail 1 flushed"
  })
}

test "a search needs a plain flush, and its trials repeat a topic's flush but take no new one"
    with scenarios {
  with_server(two_topic_flags, () => {
    play_two_topics()
    expect send("shop", "flush mail\nflush orders\nsearch\n") == "ok 7\nok 1\nerror flush first\n"
    expect send("shop", "flush\nsearch\n") == "ok 0\nok trial 1\n"
    expect outline(send("again", "subscribe ann orders mail\n"))
      == "ok 1 2 3 4 flushed mail flushed orders flushed"
    expect send("shop", "flush mail\n") == "error a search is going on\n"
    expect receive("again") == ""
  })
}

test "a topic's flush after the plain one doesn't hold up a search" with scenarios {
  with_server(two_topic_flags, () => {
    play_two_topics()
    expect send("shop", "flush\nflush mail\nsearch\n") == "ok 8\nok 0\nok trial 1\n"
  })
}

test "a flush that names two topics releases nothing" with scenarios {
  with_server(two_topic_flags, () => {
    play_two_topics()
    expect outcome("flush orders mail") == "error usage: flush [TOPIC]||"
    expect send("other", "flush\n") == "ok 8\n"
  })
}

test "a topic's flush also releases and counts what the contract puts first" with scenarios {
  with_server("--order publisher --duplicates unordered --seed 3", () => {
    expect send("ann", "subscribe ann orders mail\n") == "ok\n"
    expect send("bob", "subscribe bob mail\n") == "ok\n"
    expect outcome("publish shop orders a\npublish shop mail a\npublish shop orders b")
      == "ok 1 ok 2 ok 3|1|"
    expect outcome("flush orders") == "ok 5|2 3 3 3 1 flushed orders|"
    expect outcome("flush") == "ok 2|flushed|2 2 flushed"
  })
}

test "clients that race to flush their own topics each have theirs settled" with scenarios {
  with_server("--order key --duplicates unordered", () => {
    expect send("ann", "subscribe ann t0 t1 t2\n") == "ok\n"
    _ = simulate(only: [], () => tasks.map_index(3, i => {
      send("p{i}", "publish p t{i} k a\npublish p t{i} k b\nflush t{i}\n")
    }))

    stream = receive("ann")
    for i in 0..3 {
      (earlier, later) = stream.cut_text("flushed t{i}\n")
      expect earlier.contains(" t{i} k a\n") and earlier.contains(" t{i} k b\n")
      expect later is some(rest) and not rest.contains(" t{i}")
    }

    expect send("shop", "flush\n") == "ok 0\n"
  })
}

test "a connection has a minute to send its first command, or the rest of a line" with scenarios {
  (start, reply, rest) = each(
    ("", "", "flush\n"),
    ("flush\nflu", "ok 0\n", "sh\n"),
    ("flush\n{"flush".pad_end(8193)}", "ok 0\n", "\n"),
    ("flush\n{"flush".pad_end(16_384)}", "ok 0\n", "\n"),
  )
  with_server("", () => {
    expect send("slow", start) == reply and send("silent", start) == reply
    wait(55s)
    expect send("slow", rest) == "ok 0\n"
    wait(10s)
    expect write_bytes("silent", "", 1s).is_closed()
  })
}

// A line is read in pieces of 8,192 bytes.
test "a long line comes whole, wherever its pieces end" with scenarios {
  (ending, is_subscriber) = (each("\n", "\r\n"), each(false, true))
  with_server("--off *:*:*", () => {
    expect send("ann", "subscribe ann t\n") == "ok\n"
    if is_subscriber { expect send("shop", "subscribe shop other\n") == "ok\n" }
    for at, size in [8190, 8191, 8192, 8193, 16_383, 16_384, 16_385, 40_000] {
      command = "publish p t k {"茶".repeat((size - 14) / 3)}{"x".repeat((size - 14) % 3)}"
      expect send("shop", "{command}{ending}") == "ok {at + 1}\n"
      expect receive("ann") == "{command.replace("publish", "message {at + 1}")}\n"
    }
  })
}

test "a subscriber that stops partway through a long line gets its stream for a minute"
    with scenarios {
  with_server("", () => {
    expect send("ann", "subscribe ann t\npublish p t k {"x".repeat(20_000)}") == "ok\n"
    wait(50s)
    expect send("shop", "flush\n") == "ok 0\n" and receive("ann") == "flushed\n"
    wait(15s)
    expect write_bytes("ann", "", 1s).is_closed()
  })
}

test "a shutdown doesn't wait for an idle client" with scenarios {
  with_server("", () => {
    expect send("shop", "publish shop orders k\n") == "ok 1\n"
    expect send("ann", "subscribe ann orders\n") == "ok\n"
    since = checkpoint()
    send_sigterm()
    expect since.exit_codes() == [0]
    elapsed_ms = checkpoint().at - since.at
    expect elapsed_ms < 1000
  })
}

type Pick = a | b

table Guest | topics: [Str] {
  ann       | ["a", "b"]
  bob       | ["a"]
  cy        | ["b", "c"]
}

table Body | text: Str {
  empty    | ""
  spaced   | " two  words "
  foreign  | "thé 茶"
  tricky   | "flushed"
}

type Step =
  | publish(publisher: Pick, topic: Pick, key: Pick?, body: Body)
  | join(Guest)
  | flush
  | flush_topic(Pick)

type Steps = List<Step> where it.size <= 40

// What a subscriber is owed, and what came on its connection after each of those commands.
data Inbox { owed: List<Event> = [], batches: List<List<Event>> = [] }

// These two read the broker's lines as README.md gives them, without any of its code.
fn read_event(line: Str) -> Event? {
  if line == "flushed" { return :flushed }
  if line.strip_prefix("flushed ") is some(topic) { return :flushed_topic(Frozen.of(topic)) }
  fields = line.split(' ').list()
  ["message", id, publisher, topic, key, ..] = fields else return none
  post = Post {
    publisher,
    topic,
    key: if key == "-" { none } else { key },
    payload: fields[5..].join(" "),
  }

  :message(Message { id: try id.to_int(), post: Frozen.of(post) })
}

fn read_liberty(line: Str) -> Liberty? {
  words = line.words().list()
  ["taken", id, ..] = words else return none
  parts = id.split(':').list()
  [subscriber, message_id, kind] = parts else return none
  wait_text = words.filter_map(word => word.strip_prefix("wait=")).first() else "0"
  copies_text = words.filter_map(word => word.strip_prefix("copies=")).first() else "0"
  Liberty {
    subscriber,
    message_id: try message_id.to_int(),
    oddity: Oddity {
      kind: try Kind.from_name(kind),
      wait: try wait_text.to_int(),
      copies: try copies_text.to_int(),
    },
  }
}

fn Inbox.collect(edit self, guest: Guest, owed: Event) {
  @owed.push(owed)
  lines = receive(guest.name).lines()
  @batches.push(lines.map(line => read_event(line) else panic("not an event")))
}

test "what comes on each socket obeys the contract, and comes when the report says" (
  scopes: List<Scope>,
  duplicates: Duplicates,
  losses: Losses,
  seed: u64,
  steps: Steps,
) with scenarios {
  order = scopes.filter(scope => not scope.fields.is_empty())  // An empty one can't be written.
  contract = Contract { order, duplicates, losses }
  flags = order.map(scope => "--order {scope.fields.map(field => field.name).join("+")} ").join("")
  with_server("{flags}--duplicates {duplicates.name} --losses {losses.name} --seed {seed}", () => {
    var posts = List<Post>(), inboxes = Map<Guest, Inbox>()
    for step in [Step.join(:ann)] + steps + [Step.flush] {
      match step {
        :join(guest) => if not inboxes.has(guest) {
          expect send(guest.name, "subscribe {guest.name} {guest.topics.join(" ")}\n") == "ok\n"
          inboxes[guest] = Inbox {}
        }
        :flush => {
          expect send("shop", "flush\n").starts_with("ok ")
          for guest in inboxes.keys() { inboxes[guest].collect(guest, :flushed) }
        }
        :flush_topic(topic) => {
          expect send("shop", "flush {topic.name}\n").starts_with("ok ")
          event = Event.flushed_topic(Frozen.of(topic.name))
          for guest in inboxes.keys() {
            if guest.topics.has(topic.name) { inboxes[guest].collect(guest, event) }
          }
        }
        :publish(publisher, topic, key, body) => {
          post = Post {
            publisher: publisher.name,
            topic: topic.name,
            key: key?.name,
            payload: body.text,
          }

          posts.push(post)
          command = "publish {publisher.name} {topic.name} {key?.name else "-"} {body.text}\n"
          expect send("shop", command) == "ok {posts.size}\n"
          event = Event.message(Message { id: posts.size, post: Frozen.of(post) })
          for guest in inboxes.keys() {
            if guest.topics.has(topic.name) { inboxes[guest].collect(guest, event) }
          }
        }
      }
    }

    report = send("shop", "report\n").lines()
    entries = report[1..report.size - 1].map(line => read_liberty(line) else panic("not a liberty"))
    for guest, inbox in inboxes {
      stream = inbox.batches.flat_map(batch => batch)
      expect judge.whole_breach(contract, posts, inbox.owed, stream) == none
      taken = entries.filter(entry => entry.subscriber == guest.name)
      expect inbox.batches.map(batch => judge.ids(batch).sorted())
        == timetable.of(contract, inbox.owed, taken)
    }
  })
}
