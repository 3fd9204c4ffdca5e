// Searches for the liberties that break a client.
import tasks
import server/scenarios { close }
import ../judge
import ../main { outline, receive, send, with_server }
import ./example { example_flags, example_heading, example_stream, play_example, publish_example }
import ./reader { read_event }

data Trial { streams: List<List<Int>>, report: Text }

// Subscribes again after a replay, and returns the ids in the stream.
fn replayed_ids(name: Str) -> List<Int> {
  lines = send("again", "subscribe {name} orders\n").lines().map(line => copy line)
  close("again")
  expect lines.first() == "ok" and lines.last() == "flushed"
  judge.ids(lines[1..].map(line => read_event(line) else panic("not an event")))
}

// Searches to the end. Returns the last reply, and each trial.
fn search_all(names: [Str], is_failure: fn([List<Int>]) -> Bool) -> (Text, List<Trial>) {
  var reply = send("shop", "search\n"), trials = List<Trial>()
  while reply == "ok trial {trials.size + 1}\n" {
    streams = names.map(name => replayed_ids(name))
    verdict = if is_failure(streams) { "fail" } else { "pass" }
    trials.push(Trial { streams, report: send("shop", "report\n") })
    reply = send("judge-{trials.size % 2}", "verdict {trials.size} {verdict}\n")
  }

  (reply, trials)
}

test "a search blames a loss, and its result stands until the next replay" with scenarios {
  with_server(example_flags, () => {
    play_example(["ann"])
    (reply, trials) = search_all(["ann"], streams => not streams[0].has(1))
    expect receive("ann") == "{example_stream}replayed\n"

    // README.md shows these.
    expect trials.map(trial => trial.streams[0]) == [[1, 2, 3, 4], [3, 2, 4], [2, 3, 4]]
    expect reply == "blame ann:1:drop\nok found 1\n"
    expect replayed_ids("ann") == [2, 3, 4]
    expect send("shop", "report\n") == """
      {example_heading} --only=ann:1:drop
      taken ann:1:drop
      off ann:2:delay wait=2
      off ann:3:stall wait=1014
      off ann:4:repeat copies=1
      off ann:4:echo wait=1 copies=1
      ok 5

      """
    expect send("shop", "replay\nreport\n").lines()[..2] == ["ok", example_heading]
    expect replayed_ids("ann") == [2, 4, 4, 4, 3]
  })

  with_server("{example_flags} --only=ann:1:drop", () => {
    play_example(["ann"])
    expect outline(receive("ann")) == "2 3 4 flushed"
    expect send("shop", "replay\n") == "ok\n"
    expect replayed_ids("ann") == [2, 3, 4]
  })
}

test "a search blames two liberties that fail together, and tries their one stream once"
    with scenarios {
  with_server(example_flags, () => {
    play_example(["ann"])
    (reply, trials) = search_all(["ann"], streams => streams[0].count(id => id == 4) == 3)
    expect reply == "blame ann:4:repeat copies=1\nblame ann:4:echo wait=1 copies=1\nok found 2\n"
    expect replayed_ids("ann") == [1, 2, 3, 4, 4, 4]
    expect trials.count(trial => trial.streams[0] == [1, 2, 3, 4, 4]) == 1
  })
}

test "nothing is blamed if the client fails with every suspect off" with scenarios {
  with_server(example_flags, () => {
    play_example(["ann"])
    expect send("shop", "search\nverdict 1 fail\nverdict 1 fail\n")
      == "ok trial 1\nok found 0\nerror no such trial\n"
    expect send("shop", "report\n").lines()[0] == "{example_heading} --off=*:*:*"
  })
}

test "a liberty that was off stays off through a search" with scenarios {
  (flags, list) =
    each(("", "ann:4:repeat"), (" --off=*:*:repeat", ""), (" --only=*:*:echo --only=*:1:*", ""))
  with_server("{example_flags}{flags}", () => {
    play_example(["ann"])
    expect send("shop", "replay {list}\n") == "ok\n"
    (reply, trials) = search_all(["ann"], streams => streams[0].count(id => id == 4) > 1)
    expect trials.all(trial => trial.report.contains("\noff ann:4:repeat copies=1\n"))
    expect reply == "blame ann:4:echo wait=1 copies=1\nok found 1\n"
    expect send("shop", "report\n").lines()[0] == "{example_heading} --only=ann:4:echo"
    expect send("shop", "replay\nreport\n").lines()[1] == "{example_heading}{flags}"
  })
}

test "a search blames the liberties of several subscribers, and each trial's heading repeats it"
    with scenarios {
  names: List<Str> = ["ann", "bob"]
  var trials = List<Trial>()
  with_server(example_flags, () => {
    play_example(names)
    expect outline(receive("bob")) == "2 2 2 1 1 1 3 4 4 flushed"
    ending = search_all(names, ids => not ids[0].has(1) and ids[1].count(id => id == 2) > 1)
    expect ending.0 == "blame ann:1:drop\nblame bob:2:repeat copies=2\nok found 2\n"
    trials = ending.1
  })

  for trial in trials {
    with_server(trial.report.lines()[0].trim_prefix("report "), () => {
      play_example(names)
      expect names.map(name => judge.ids(receive(name).lines().filter_map(read_event)))
        == trial.streams
      expect send("shop", "report\n") == trial.report
    })
  }
}

test "a heading quotes a name that a shell would change, and the other lines don't" with scenarios {
  (name, blamed, quoted, ids) = each(
    ("Consumer$1", "Consumer$1:1:delay", "'Consumer$1:1:delay'", "2 1 3 4"),
    (`CORP\ann`, `CORP\ann:1:ghost`, `'CORP\ann:1:ghost'`, "1 2 3 4 1"),
    ("o'neil", "o'neil:1:ghost", `'o'\''neil:1:ghost'`, "1 2 3 4 1"),
    ("ann", "ann:1:drop", "ann:1:drop", "2 3 4"),
  )
  with_server(example_flags, () => {
    play_example([name])
    (reply, _) = search_all([name], streams => streams[0] != [1, 2, 3, 4])
    expect reply.words().list()[..2] == ["blame", blamed]
    report = send("shop", "report\n").lines()
    expect report[0] == "{example_heading} --only={quoted}"
    expect report[1].starts_with("taken {blamed}") and report[2].starts_with("off {name}:")
    expect send("shop", "replay *:*:*\nreport\n").lines()[1] == "{example_heading} --off=*:*:*"
  })

  with_server("{example_flags} --only={quoted}", () => {
    play_example([name])
    expect outline(receive(name)) == "{ids} flushed"
  })
}

test "a waiting trial takes no input, outlasts refusals, and gives way to a replay" with scenarios {
  with_server(example_flags, () => {
    expect send("early", "subscribe ann orders\n") == "ok\n"
    publish_example()
    expect send("leaver", "verdict 1 pass\nsearch\n") == "error no such trial\nerror flush first\n"
    _ = send("shop", "flush\n")
    expect send("leaver", "search\n") == "ok trial 1\n"
    close("leaver")
    expect outline(send("ann", "subscribe ann orders\n")) == "ok 1 2 3 4 flushed"

    publish = "publish shop orders a shipped\n"
    expect send("shop", "{publish}flush\nsubscribe cy orders\n")
      == "error a search is going on\n".repeat(3)
    expect send("shop", "verdict 2 pass\nverdict 0 pass\n") == "error no such trial\n".repeat(2)
    expect send("shop", "replay ann:9:drop\n") == "error no liberty matches ann:9:drop\n"
    expect send("typist", "verdict 1\n") == "error usage: verdict N pass|fail\n"
    expect send("shop", "search\n") == "ok trial 1\n"
    expect receive("ann") == ""

    expect send("shop", "replay\nverdict 1 pass\n") == "ok\nerror no such trial\n"
    expect receive("ann") == "replayed\n"
    expect replayed_ids("ann") == [2, 4, 4, 4, 3]
    expect send("shop", publish) == "ok 5\n"
  })
}

test "a search ends at once if no liberty changes a stream" with scenarios {
  with_server("--order topic --seed 9", () => {
    expect send("ann", "subscribe ann orders\n") == "ok\n"
    _ = send("shop", "publish shop orders a\n".repeat(50) + "flush\n")
    expect send("shop", "report\nsearch\n").ends_with("\nok 20\nok found 0\n")
    expect receive("ann").ends_with("\nflushed\nreplayed\n")
  })
}

test "after a search, later messages get no liberties, and another starts afresh" with scenarios {
  with_server(example_flags, () => {
    play_example(["ann"])
    _ = search_all(["ann"], streams => not streams[0].has(1))
    expect send("cy", "subscribe cy orders\n") == "ok\n"
    _ = send("shop", "publish shop orders a\n".repeat(6))
    expect outline(receive("cy")) == "5 6 7 8 9 10"
    expect send("shop", "flush\n") == "ok 0\n"
    expect replayed_ids("ann") == [2, 3, 4, 5, 6, 7, 8, 9, 10]
    for _ in 0..2 {
      expect send("shop", "search\nverdict 1 pass\n")
        == "ok trial 1\nblame ann:1:drop\nok found 1\n"
    }
  })
}

test "clients that race share one search, and one of their verdicts counts" with scenarios {
  with_server("{example_flags} --only ann:1:drop", () => {
    play_example(["ann"])
    starts = simulate(only: [], () => tasks.map_index(3, i => send("c{i}", "search\n")))
    expect starts.all(reply => reply == "ok trial 1\n")
    ends = simulate(only: [], () => tasks.map_index(3, i => send("c{i}", "verdict 1 pass\n")))
    expect ends.count(reply => reply == "blame ann:1:drop\nok found 1\n") == 1
    expect ends.count(reply => reply == "error no such trial\n") == 2
  })
}
