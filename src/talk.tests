import ./contract { Contract }
import ./message { Post }
import ./quota { Quota }

type Pick = a | b

type Step =
  | publish(topic: Pick)
  | subscribe(name: Pick, topic: Pick)
  | flush
  | flush_topic(Pick)
  | replay

type Steps = List<Step> where it.size <= 20

fn Step.command(self) -> Command {
  match self {
    :publish(topic) => :publish(Post { publisher: "p", topic: topic.name, key: none, payload: "" })
    :subscribe(name, topic) => :subscribe(name.name, Set.of([copy topic.name]))
    :flush => :flush
    :flush_topic(topic) => :flush_topic(topic.name)
    :replay => :replay([])
  }
}

// Returns why the run refused the command, if it did.
fn apply(edit run: Run, command: Command) -> Refusal? {
  match command {
    :publish(post) => _ = run.publish(Frozen.of(post))
    :subscribe(name, topics) => _ = run.subscribe(name, topics)
    :flush => _ = run.flush()
    :flush_topic(topic) => _ = run.flush_topic(Frozen.of(topic))
    :replay(off) => run.replay(off)
    :search => _ = run.start_search()
    :verdict(trial, verdict) => _ = run.judge(trial, verdict)
    :resume(_, _) | :report => {}
  } catch refusal {
    return refusal
  }

  none
}

test "the commands that need spare memory are those that a full run refuses" (steps: Steps) {
  var run = Run(Contract {}, 1, limits: Quota { ..quota.per_run, steps: 4 })
  for step in [Step.subscribe(:a, :a), Step.publish(:a)] {
    expect apply(edit run, step.command()) is none
  }

  for step in steps {
    needs_memory = memory_needed(run, step.command()) is not none
    expect needs_memory == (apply(edit run, step.command()) == Refusal.full)
  }
}

// The listener gives half of the memory to connections.
test "the 2 GB that README.md asks for has room for a run's subscribers and 20 other clients" {
  expect 2_000_000_000 / 2 / options.memory_per_connection >= quota.per_run.subscribers + 20
}

// The size of a run is limited, but any limit on time would be too short for some machine.
test "no command is stopped for the time that it takes" {
  expect options.limits.for_server().cpu.limit() == forever
}
