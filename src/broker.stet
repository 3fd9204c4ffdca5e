// Carries out commands on the run that all connections share.
import shared_state { SharedState }
import tasks
import server/listener
import ./line { Line }
import ./memory
import ./protocol { Command, Denial, Opening }
import ./run { Cursor, Progress, Refusal, Run }

const stream_changed = tasks.Notify.new()

pub shared port Broker = SharedState<Run>

// What a command's reply has to say.
pub type Outcome = done | number(Int) | stream(Cursor) | report | search(Progress)

// A line gets the first refusal that applies, in the order that they're tested here. This never
// waits, so only one parsed command takes up memory at a time.
pub fn run_line(line: Line, has_subscriber: Bool) -> Outcome {
  within_memory(() => {
    command = protocol.parse_command(line.bytes() else fail Denial.out_of_memory)
    admit(command.opening(), has_subscriber)
    if not has_memory_for(command) { fail Denial.out_of_memory }
    run_command(command)
  }) catch Denial(:out_of_memory) {
    // Memory may have run out before `admit` was asked. Its refusal comes first even so, except for
    // a resume, which is only that long if it's padded.
    if protocol.parse_opening(line.start) is some(opening) and opening.verb is not :resume {
      admit(opening, has_subscriber)
    }

    fail Denial.out_of_memory
  }
}

// Refuses what can't be done now, whatever the rest of the command says.
fn admit(opening: Opening, has_subscriber: Bool) {
  match opening.verb {
    :subscribe | :resume if has_subscriber => fail Denial.second_subscriber
    :subscribe => if opening.name is some(name) {
      shared_state.read(Broker, run => run.admit_subscriber(name))
    }
    :publish | :flush => shared_state.read(Broker, run => run.admit_input())
    :resume | :report | :replay | :search | :verdict => {}
  }
}

fn run_command(command: Command) -> Outcome {
  match command {
    :publish(post) => :number(change_run(:topic(post.topic), run => run.publish(Frozen.of(post))))
    :flush => :number(change_run(:everyone, run => run.flush()))
    :flush_topic(name) => :number(change_run(:topic(name), run => run.flush_topic(Frozen.of(name))))
    :report => :report
    :subscribe(name, topics) => :stream(change_run(:nobody, run => run.subscribe(name, topics)))
    :resume(name, position) => :stream(shared_state.read(Broker, run => run.resume(name, position)))
    :replay(off) => {
      change_run(:everyone, run => run.replay(off))
      :done
    }
    :search => :search(change_run(:everyone, run => run.start_search()))
    :verdict(trial, verdict) => :search(change_run(:everyone, run => run.judge(trial, verdict)))
  }
}

// Takes a search on to its next trial or its end, and returns the reply.
pub fn finish_step(take start: Progress) -> Text {
  var progress = start
  loop {
    progress = match progress {
      :trial(number) => return "ok trial {number}"
      :found(blamed) => {
        lines = blamed.map(entry => protocol.blame_line(entry))
        return "{lines.join("")}ok found {blamed.size}"
      }
      :unfinished(work) => {
        // Other clients are answered between replays.
        if not tasks.yield_now() { fail listener.EndReason.draining }
        within_memory(() => change_run(:everyone, run => run.carry_on(work)))
      }
    }
  }
}

pub fn has_memory_to_read() -> Bool {
  shared_state.read(Broker, run => memory.need_for_piece(run)).fits()
}

fn has_memory_for(command: Command) -> Bool {
  need = shared_state.read(Broker, run => memory.need_for_command(run, command)) else return true
  need.fits()
}

// The subscribers whose streams a change can touch. Only they are woken.
type Affected = nobody | topic(Str) | everyone

fn change_run<R: Copy + Owned>(
  affected: Affected,
  change: pure fn(edit Run) -> R fails Refusal,
) -> R {
  shared_state.change(Broker, (run, tx) => {
    names = match affected {
      :nobody => List<Text>()
      :topic(topic) => run.audience(topic)
      :everyone => run.subscriber_names()
    }

    for name in names { tx.wake_all(news_for(name)) }
    change(edit run)
  })
}

// Work that runs out of memory is dropped and refused, and its connection carries on.
fn within_memory<R: Copy + Owned, E: Copy>(work: concurrent fn() -> R fails E | Denial) -> R {
  tasks.isolated(work) catch tasks.StopReport(report) {
    if report.reason is :memory and not report.had_side_effect { fail Denial.out_of_memory }
    fail listener.EndReason.stopped(report.reason)
  }
}

// What a subscriber's connections wait on. It's woken when their stream may have changed.
pub fn news_for(name: Str) -> tasks.Notify { stream_changed.derive_from_text(name) }
