import ./contract { Contract }
import ./quota { Quota }
import ./run { Refusal }
import ./samples { Pick, Step, post_of }

data Subscription { name: Pick, topic: Pick }

// Each step comes with whether a replay follows it.
type StepsAndReplays = List<(Step<Subscription, Text>, Bool)> where it.size <= 20

fn command_of(step: Step<Subscription, Text>) -> Command {
  match step {
    :publish(publisher, topic, key, payload) => :publish(post_of(publisher, topic, key, payload))
    :subscribe(Subscription { name, topic }) => :subscribe(name.name, Set.of([copy topic.name]))
    :flush => :flush
    :flush_topic(topic) => :flush_topic(topic.name)
  }
}

// Returns why the run refused the command, if it did.
fn apply(edit run: Run, command: Command) -> Refusal? {
  match command {
    :publish(post) => _ = run.publish(Frozen.of(post))
    :subscribe(name, topics) => _ = run.subscribe(name, topics)
    :flush => _ = run.flush()
    :flush_topic(topic) => _ = run.flush_topic(Frozen.of(topic))
    :replay(off) => run.replay(off)
    :search => _ = run.start_search()
    :verdict(trial, verdict) => _ = run.judge(trial, verdict)
    :resume(_, _) | :report => {}
  } catch refusal {
    return refusal
  }

  none
}

fn expect_need_just_if_full(edit run: Run, command: Command) {
  needs_memory = need_for_command(run, command) is not none
  expect needs_memory == (apply(edit run, command) == Refusal.full)
}

test "the commands that need spare memory are those that a full run refuses" (
  steps: StepsAndReplays,
) {
  var run = Run(Contract {}, 1, limits: Quota { ..quota.per_run, steps: 4 })
  expect apply(edit run, :subscribe("a", Set.of(["a"]))) is none
  expect apply(edit run, :publish(post_of(:a, :a, none, ""))) is none
  for (step, is_replayed) in steps {
    expect_need_just_if_full(edit run, command_of(step))
    if is_replayed { expect_need_just_if_full(edit run, :replay([])) }
  }
}
