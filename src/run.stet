// One run of the broker: all that it has been told, and all that it has done about it.
part run_subscriber, run_input, run_reading, run_replay, run_search, run_rules

import sha256 { Sha256 }
import shared_state { Queue, Table, Visitor }
import ./bisection { Verdict }
import ./contract { Contract, promises_order }
import ./journal { Journal }
import ./liberty { Liberty, Pattern, Switches, every_liberty }
import ./message { Message, Name, Post }
import ./oddity { Chooser, Deal, Oddity }
import ./quota { Quota }
import ./search { Fingerprint, Search }
import ./stream { Plan, Stream }

// Why a run won't do what it was asked.
pub type Refusal =
  | name_taken
  | other_topics
  | no_such_subscriber
  | past_the_end
  | no_such_liberty(Pattern)
  | replayed
  | full
  | not_flushed
  | searching
  | no_such_trial

pub type Run {
  pub readonly contract: Frozen<Contract>,
  pub readonly seed: u64,
  first_switches: Frozen<Switches>,
  pub readonly switches: Frozen<Switches>,  // as the latest replay, trial or result left them
  search: Frozen<Search>? = none,           // the one whose trial is waiting
  pub readonly replay_count: Int = 0,
  limits: Quota,
  room: Quota,                           // what's left of those
  pub readonly is_flushed: Bool = true,  // whether a plain flush has followed every publish
  inputs: Queue<Input> = Queue(),
  message_count: Int = 0,
  published: ProofOnly<List<Message>> = proof_only([]),
  subscribers: Table<Text, Subscriber> = Table(),
  liberties: Journal<Liberty> = Journal(),

  // Each topic's subscribers. They're sorted, so it doesn't matter which of them connected first.
  audiences: Table<Text, List<Name>> = Table(),

  // Topics that have had no publish since their own flush, so that nothing of them is held. Without
  // this, a replay could spend most of its time looking through backlogs in `flush_audience`.
  settled: Table<Text, ()> = Table(),
}
  claim @published.size == @message_count
    and every at, message in @published { message.id == at + 1 }
  claim are_audiences_of(@audiences, @subscribers)
  claim every name: Text {
    if @subscribers.get(name) is some(subscriber) {
      is_up_to_date(subscriber, @contract.value, @published)
    }
  }
  claim if @is_flushed { holds_nothing(@subscribers) }
  claim every topic: Text, name: Text {
    if @settled.has(topic) and @subscribers.get(name) is some(subscriber) {
      holds_none_of(subscriber, topic)
    }
  }
  claim if @search is not none { @is_flushed }
  // With every liberty off, each message comes once, at once and in order.
  claim if @switches.off.has(every_liberty) { are_prompt(@subscribers) }
  claim every method { @contract == old @contract }
  claim every method except [replay, start_search, judge, carry_on, advance] {
    carries_on(old self, self)
      and identical(@switches, old @switches)
      and identical(@search, old @search)
  }

pub fn Run.new(
  contract: Contract,
  seed: u64,
  off: [Pattern] = [],
  only: [Pattern] = [],
  limits: Quota = quota.per_run,
) -> Run {
  claim result.contract.value == contract and result.published.is_empty()
  claim every pattern: Pattern { result.switches.off.has(pattern) == off.has(pattern) }
  claim every pattern: Pattern { result.switches.only.has(pattern) == only.has(pattern) }

  switches = Frozen.of(Switches { only: Set.of(only), off: Set.of(off) })
  Run {
    contract: Frozen.of(copy contract),
    seed,
    limits,
    room: limits,
    first_switches: switches,
    switches,
  }
}

pub fn Run.visit_tables(edit self, edit visitor: Visitor) {
  @subscribers.visit_with_rows(edit visitor, Subscriber.visit_tables)
  @inputs.visit(edit visitor)
  @liberties.visit(edit visitor)
  @audiences.visit(edit visitor)
  @settled.visit(edit visitor)
  prove every topic: Text {
    identical(@audiences.get(topic), (old @audiences).get(topic))
  }

  prove every name: Text {
    match (old @subscribers).get(name) {
      some(was) => @subscribers.get(name) is some(now)
        and has_same_terms(was, now)
        and identical(now.stream, was.stream)
      none => not @subscribers.has(name)
    }
  }
}
