// A seed in a bug report has to go on giving the same streams, so these tests pin some. If one
// fails, the change that you've made breaks those reports. Don't just paste in the new answer.
import fnv
import ./contract { Contract, Duplicates, Losses }
import ./message { Name, Post }
import ./wire
import ./run { Cursor, Run }
import ./protocol
import ./samples { scopes }

// Publishers, topics and keys take turns at different paces, so that they come in every mix.
fn publish_all(edit run: Run, from: Int, to: Int) {
  for id in from..=to {
    _ = run.publish(Frozen.of(Post {
      publisher: "p{id % 3}",
      topic: "t{id % 2}",
      key: if id % 5 == 0 { none } else { "k{id % 5}" },
      payload: "body {id}",
    }))
  }
}

fn stream_lines(run: Run, name: Name) -> List<Text> {
  events = run.events(Cursor { name, replay_count: 0, position: 0 }, 1 << 30)
  events.map(event => wire.event_line(event))
}

// Shows each message by its id, and each flush by a bar.
fn ids_and_flushes(run: Run, name: Name) -> Text {
  stream_lines(run, name).map(line => copy line.split(' ').get(1) else "|").join(" ")
}

test "a seed keeps its streams, with shared topics, a latecomer and a flush partway" {
  contract = Contract { order: scopes("key"), duplicates: :unordered, losses: :allowed }
  var run = Run(contract, 9)
  _ = run.subscribe("bob", Set.of(["t0", "t1"]))
  _ = run.subscribe("ann", Set.of(["t0", "t1"]))
  _ = run.subscribe("cy", Set.of(["t1"]))
  publish_all(edit run, 1, 6)
  _ = run.subscribe("di", Set.of(["t0"]))
  publish_all(edit run, 7, 12)
  _ = run.flush()
  publish_all(edit run, 13, 20)
  _ = run.flush()

  expect ids_and_flushes(run, "ann")
    == "4 4 2 4 6 6 7 5 11 11 5 5 9 9 12 7 3 8 8 | 13 15 14 16 17 18 19 20 16 |"
  expect ids_and_flushes(run, "bob")
    == "2 2 2 1 1 1 3 5 6 6 6 8 4 9 9 6 5 11 4 8 12 10 | 13 13 13 13 15 17 14 16 20 20 19 20 20 |"
  expect ids_and_flushes(run, "cy") == "1 3 5 5 7 9 9 5 7 11 11 3 | 13 19 17 |"
  expect ids_and_flushes(run, "di") == "12 12 10 | 14 14 16 16 18 20 20 |"
}

// A hash of all the lines that a long run sends, and of its report. It has more subscribers than
// there are treatments, and more messages than the longest wait.
fn fingerprint(order: Str, duplicates: Duplicates, losses: Losses, seed: u64) -> u64 {
  var run = Run(Contract { order: scopes(order), duplicates, losses }, seed)
  crowd = List.filled_by(12, i => "crowd-{i}")
  for name in crowd { _ = run.subscribe(name, Set.of(["t1"])) }
  publish_all(edit run, 1, 60)
  _ = run.flush()
  _ = run.subscribe("ann", Set.of(["t0", "t1"]))
  publish_all(edit run, 61, 1300)
  _ = run.flush()

  lines = (crowd + ["ann"]).flat_map(name => stream_lines(run, name))
  report = run.report(0, run.liberty_count()).map(entry => protocol.report_line(entry))
  fnv.hash_64((lines + report).join(""))
}

test fingerprint {
  "", :forbidden, :forbidden, 1                          => 0x3274_d0c9_5d3a_05fe
  "topic", :forbidden, :allowed, 0                       => 0x8807_bc7f_26eb_a013
  "publisher", :ordered, :forbidden, 2                   => 0x1f2e_182e_b10c_b289
  "topic+key", :unordered, :forbidden, 1 << 32           => 0x92f8_8383_7648_1ec8
  "key", :ordered, :allowed, 9                           => 0xe286_53f8_f0d5_c659
  "publisher key", :unordered, :allowed, u64.max_value() => 0xd2db_0775_140a_0bd1
}
