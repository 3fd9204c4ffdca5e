// One run of the broker: all that it has been told, and all that it has done about it.
part run_rules, run_search

import sha256 { Sha256 }
import shared_state { Queue, Table, Visitor }
import ./bisection { Verdict }
import ./contract { Contract, promises_order }
import ./journal { Journal }
import ./liberty { Liberty, Pattern, Switches, every_liberty }
import ./message { Message, Name, Post }
import ./oddity { Chooser, Deal, Oddity }
import ./quota { Quota }
import ./search { Fingerprint, Search }
import ./stream { Plan, Stream }

// What a subscriber is sent.
pub type Event = message(Message) | flushed | flushed_topic(Frozen<Name>)

pub type Refusal =
  | second_subscriber
  | name_taken
  | other_topics
  | no_such_subscriber
  | past_the_end
  | no_such_liberty(Pattern)
  | replayed
  | full
  | out_of_memory
  | not_flushed
  | searching
  | no_such_trial

// A command that deliveries depend on.
type Input =
  | subscribe(name: Name, topics: Frozen<Set<Text>>)
  | publish(Frozen<Post>)
  | flush
  | flush_topic(Frozen<Name>)

// How far a reader has got in a subscriber's stream. A replay makes it stale.
pub data Cursor { name: Name, replay_count: Int, position: Int }

// A subscriber outlives its connection, which only reads `events`. So a slow or absent client
// changes nobody's deliveries.
type Subscriber {
  topics: Frozen<Set<Text>>,
  missed: ProofOnly<Int>,  // how many messages were published before it subscribed
  chooser: Chooser,
  stream: Stream,
  events: Journal<Event> = Journal(),
  is_claimed: Bool = false,  // After a replay, this is false until its client subscribes again.
}
  // Its client can read just what the stream has released.
  claim messages_in(@events.items) == @stream.released()

fn Subscriber.visit_tables(edit self, edit visitor: Visitor) { @events.visit(edit visitor) }

fn Subscriber.offer(edit self, message: Message, plan: Plan) {
  proved require plan.is_legal(@stream.contract.value), message.id > @stream.last_id
  claim is_offered(old self, self, message)
  claim if is_prompt(old self) and plan == Plan {} { is_prompt(self) }

  deliver(edit @events, @stream.offer(message, plan))
}

// Returns how many deliveries it released.
fn Subscriber.flush(edit self) -> Size {
  claim is_released(old self, self)

  released = @stream.flush()
  deliver(edit @events, released)
  @events.push(:flushed)
  released.size
}

// Returns how many deliveries it released.
fn Subscriber.flush_topic(edit self, topic: Frozen<Name>, is_settled: Bool) -> Size {
  proved require if is_settled { holds_none_of(self, topic.value) }
  claim is_topic_released(old self, self, topic)

  released = if is_settled { List<Message>() } else { @stream.flush_topic(topic.value) }
  deliver(edit @events, released)
  @events.push(:flushed_topic(topic))
  released.size
}

// In bytes, with some to spare. A change copies the subscriber with all that it holds, and then
// each held delivery becomes an event, which may make the journal double its storage.
fn Subscriber.flush_memory(self) -> Int { 2048 + 320 * @stream.held_count() + 64 * @events.size() }

fn deliver(edit events: Journal<Event>, messages: [Message]) {
  claim events.items == old events.items + events_of(messages)
  claim messages_in(events.items) == messages_in(old events.items) + messages

  for message in messages { events.push(:message(message)) }
}

pub type Run {
  pub readonly contract: Frozen<Contract>,
  pub readonly seed: u64,
  first_switches: Frozen<Switches>,
  pub readonly switches: Frozen<Switches>,  // as the latest replay, trial or result left them
  search: Frozen<Search>? = none,           // the one whose trial is waiting
  pub readonly replay_count: Int = 0,
  limits: Quota,
  room: Quota,                           // what's left of those
  pub readonly is_flushed: Bool = true,  // whether a plain flush has followed every publish
  inputs: Queue<Input> = Queue(),
  message_count: Int = 0,
  published: ProofOnly<List<Message>> = proof_only([]),
  subscribers: Table<Text, Subscriber> = Table(),
  liberties: Journal<Liberty> = Journal(),

  // Each topic's subscribers. They're sorted, so it doesn't matter which of them connected first.
  audiences: Table<Text, List<Name>> = Table(),

  // The topics that have had no publish since their own flush. Another flush of one needn't look
  // through what's held, which in a replay could take most of the time.
  settled: Table<Text, ()> = Table(),
}
  claim @published.size == @message_count
    and every at, message in @published { message.id == at + 1 }
  claim are_audiences_of(@audiences, @subscribers)
  claim every name: Text {
    if @subscribers.get(name) is some(subscriber) {
      is_up_to_date(subscriber, @contract.value, @published)
    }
  }
  claim if @is_flushed { holds_nothing(@subscribers) }
  claim every topic: Text, name: Text {
    if @settled.has(topic) and @subscribers.get(name) is some(subscriber) {
      holds_none_of(subscriber, topic)
    }
  }
  claim if @search is not none { @is_flushed }
  // With every liberty off, each message comes once, at once and in order.
  claim if @switches.off.has(every_liberty) { are_prompt(@subscribers) }
  claim every method { @contract == old @contract }
  claim every method except [replay, start_search, judge, carry_on, advance] {
    carries_on(old self, self)
      and identical(@switches, old @switches)
      and identical(@search, old @search)
  }

pub fn Run.new(
  contract: Contract,
  seed: u64,
  off: [Pattern] = [],
  only: [Pattern] = [],
  limits: Quota = quota.per_run,
) -> Run {
  claim result.contract.value == contract and result.published.is_empty()
  claim every pattern: Pattern { result.switches.off.has(pattern) == off.has(pattern) }
  claim every pattern: Pattern { result.switches.only.has(pattern) == only.has(pattern) }

  switches = Frozen.of(Switches { only: Set.of(only), off: Set.of(off) })
  Run {
    contract: Frozen.of(copy contract),
    seed,
    limits,
    room: limits,
    first_switches: switches,
    switches,
  }
}

pub fn Run.visit_tables(edit self, edit visitor: Visitor) {
  @subscribers.visit_with_rows(edit visitor, Subscriber.visit_tables)
  @inputs.visit(edit visitor)
  @liberties.visit(edit visitor)
  @audiences.visit(edit visitor)
  @settled.visit(edit visitor)
  prove every topic: Text {
    identical(@audiences.get(topic), (old @audiences).get(topic))
  }

  prove every name: Text {
    match (old @subscribers).get(name) {
      some(was) => @subscribers.get(name) is some(now)
        and has_same_terms(was, now)
        and identical(now.stream, was.stream)
      none => not @subscribers.has(name)
    }
  }
}

fn Run.spend(edit self, need: Quota) {
  if not @room.covers(need) { fail Refusal.full }
  @room.spend(need)
}

// Adds a subscriber, or claims one that a replay has added. A stream can be claimed only once,
// since a client that reconnected would otherwise get its messages twice.
pub fn Run.subscribe(edit self, name: Name, topics: Set<Text>) -> Cursor fails Refusal
    uses nothing {
  claim if old @search is not none and not (old @subscribers).has(name) {
    fails :searching and identical(self, old self)
  }

  claim if succeeds {
    result.name == name
      and result.position == 0
      and @subscribers.get(name) is some(subscriber)
      and subscriber.topics.value == topics
      and ((old @subscribers).has(name) or subscriber.missed == @published.size)
  }

  if @is_searching() and not @subscribers.has(name) { fail Refusal.searching }
  if not @subscribers.has(name) { @add_subscriber(name, Frozen.of(topics)) }
  edit subscriber = @subscribers.at_to_edit(name)
  if subscriber.is_claimed { fail Refusal.name_taken }
  if subscriber.topics.value != topics { fail Refusal.other_topics }
  subscriber.is_claimed = true
  Cursor { name, replay_count: @replay_count, position: 0 }
}

pub fn Run.has_subscriber(self, name: Str) -> Bool { @subscribers.has(name) }

pub fn Run.subscriber_names(self) -> List<Text> { @subscribers.keys() }

pub fn Run.audience(self, topic: Name) -> List<Text> {
  (@audiences.get(topic) else []).map(name => copy name[..])
}

// Returns a cursor for a client that already has the first `position` events of a stream.
pub fn Run.resume(self, name: Name, position: Size) -> Cursor fails Refusal {
  subscriber = @subscribers.get(name) else fail Refusal.no_such_subscriber

  // A position from before a replay would skip or repeat messages of the new stream.
  if not subscriber.is_claimed { fail Refusal.replayed }
  if position > subscriber.events.size() { fail Refusal.past_the_end }
  Cursor { name, replay_count: @replay_count, position }
}

fn Run.add_subscriber(edit self, name: Name, topics: Frozen<Set<Text>>) {
  require not @subscribers.has(name)
  claim if succeeds {
    @subscribers.get(name) is some(added) and added.missed == @published.size
  }

  bytes = name.size + topics.value.keys().sum(topic => topic.size)
  @spend(Quota { subscribers: 1, steps: 1 + topics.value.size, bytes })
  @inputs.push_back(:subscribe(name, topics))
  @subscribers.put(name, Subscriber {
    topics,
    missed: proof_only(@message_count),
    chooser: Chooser(@seed, name),
    stream: Stream(@contract),
  })

  for topic in topics.value {
    invariant every other: Text, member: Text {
      times_listed(@audiences, other, member)
        == times_listed(old @audiences, other, member)
          + if member == name and topics.value.has(other) and not _rest.has(other) { 1 } else { 0 }
    }

    join(edit @audiences, topic, name)
  }
}

fn join(edit audiences: Table<Text, List<Name>>, topic: Text, name: Name) {
  claim every other: Text, member: Text {
    times_listed(audiences, other, member)
      == times_listed(old audiences, other, member)
        + if member == name and other == topic { 1 } else { 0 }
  }

  edit audience = audiences.get_or_insert(topic, [])
  audience.insert(audience.partition_point(other => other < name), name)
}

// Returns the new message's id.
pub fn Run.publish(edit self, post: Frozen<Post>) -> Int fails Refusal uses nothing {
  claim if old @search is not none { fails :searching and identical(self, old self) }
  claim if succeeds {
    @published == old @published + [Message { id: result, post }]
  }

  if @is_searching() { fail Refusal.searching }
  audience = copy (@audiences.get(post.topic) else [])
  @spend(Quota { steps: 1 + audience.size, bytes: post.value.size() })
  @inputs.push_back(:publish(post))
  @is_flushed = false
  @settled.remove(post.topic)
  @message_count += 1
  message = Message { id: @message_count, post }
  @published = proof_only(@published + [message])
  offer_to_all(edit @subscribers, edit @liberties, audience, message, @switches.value)
  message.id
}

// Offers a message to each of its audience, and reports the liberties that are chosen.
fn offer_to_all(
  edit subscribers: Table<Text, Subscriber>,
  edit liberties: Journal<Liberty>,
  audience: [Name],
  message: Message,
  switches: Switches,
) {
  proved require every name: Text { audience.count(each => each == name) <= 1 }
  proved require every name in audience {
    subscribers.get(name) is some(subscriber) and subscriber.stream.last_id < message.id
  }

  claim are_offered(old subscribers, subscribers, audience, message)
  claim if switches.off.has(every_liberty) and are_prompt(old subscribers) {
    are_prompt(subscribers)
  }

  var deal = Deal()
  for done, name in audience {
    invariant are_offered(old subscribers, subscribers, audience[..done], message)
    invariant if switches.off.has(every_liberty) and are_prompt(old subscribers) {
      are_prompt(subscribers)
    }

    edit subscriber = subscribers.at_to_edit(name)
    chosen = subscriber.chooser.choose(subscriber.stream.contract.value, edit deal)
    taken = record(edit liberties, name, message.id, chosen, switches)
    subscriber.offer(message, oddity.to_plan(taken))
  }
}

// Adds the chosen oddities to the report, and returns those that aren't switched off.
fn record(
  edit liberties: Journal<Liberty>,
  name: Name,
  message_id: Int,
  chosen: [Oddity],
  switches: Switches,
) -> List<Oddity> {
  claim liberties.items
    == old liberties.items + chosen.map(each => entry_for(name, message_id, each, switches))
  claim result == chosen.filter(each => not entry_for(name, message_id, each, switches).is_off)
  claim every each in result { chosen.has(each) }
  claim if switches.off.has(every_liberty) { result.is_empty() }

  var taken = List<Oddity>()
  for each in chosen {
    var entry = Liberty { subscriber: name, message_id, oddity: each }
    entry.is_off = switches.is_off(entry)
    if not entry.is_off { taken.push(each) }
    liberties.push(entry)
  }

  taken
}

// Releases everything that's held, and returns how many deliveries that was.
pub fn Run.flush(edit self) -> Int fails Refusal uses nothing {
  // Every subscriber is sent all that was held for it, and then `flushed`.
  claim if succeeds {
    every name: Text {
      if (old @subscribers).get(name) is some(was) {
        @subscribers.get(name) is some(now) and is_released(was, now)
      }
    }
  }

  claim if old @search is not none { fails :searching and identical(self, old self) }

  // Nothing is held afterward, even if it's refused.
  claim holds_nothing(@subscribers) and @published == old @published

  if @is_searching() { fail Refusal.searching }

  // A flush that may have something to release is let through even if the run is full.
  need = Quota { steps: 1 + @subscribers.size() }
  if @is_flushed and not @room.covers(need) { fail Refusal.full }
  @room.spend(need)
  @inputs.push_back(:flush)
  @is_flushed = true
  flush_all(edit @subscribers)
}

// How many bytes have to be free for a flush to finish.
pub fn Run.flush_memory(self) -> Int {
  var total = 0
  @subscribers.each((_, subscriber) => { total += subscriber.flush_memory() })
  total
}

fn flush_all(edit subscribers: Table<Text, Subscriber>) -> Int {
  claim every name: Text {
    match (old subscribers).get(name) {
      some(was) => subscribers.get(name) is some(now) and is_released(was, now)
      none => not subscribers.has(name)
    }
  }

  var count = 0
  names = subscribers.keys()
  prove every name: Text { names.has(name) == subscribers.has(name) }
  prove every j in 0..names.size {
    every i in 0..j { names[i] != names[j] }
  }

  for done, name in names {
    invariant are_released(old subscribers, subscribers, names[..done])

    prove not names[..done].has(name)
    count += subscribers.at_to_edit(name).flush()
  }

  count
}

// Releases what's held of one topic, and returns how many deliveries that took.
pub fn Run.flush_topic(edit self, topic: Frozen<Name>) -> Int fails Refusal uses nothing {
  // The topic's subscribers are sent all that was held of it, and nobody else changes.
  claim if succeeds {
    every name: Text {
      if (old @subscribers).get(name) is some(was) {
        @subscribers.get(name) is some(now)
          and if was.topics.value.has(topic.value) {
            is_topic_released(was, now, topic)
          } else {
            identical(now, was)
          }
      }
    }
  }

  claim if old @search is not none { fails :searching }
  claim if fails { identical(self, old self) }
  claim identical(@liberties, old @liberties) and @published == old @published
  claim @is_flushed == old @is_flushed

  if @is_searching() { fail Refusal.searching }
  audience = copy (@audiences.get(topic.value) else [])
  @spend(Quota { steps: 1 + audience.size, bytes: topic.value.size })
  @inputs.push_back(:flush_topic(topic))
  is_settled = @settled.has(topic.value)
  if not is_settled and not audience.is_empty() { @settled.put(topic.value, ()) }
  count = flush_audience(edit @subscribers, audience, topic, is_settled)

  // Nobody else held any of the topic, since a stream holds only what it was offered.
  prove every name: Text {
    if @subscribers.get(name) is some(subscriber) and not subscriber.topics.value.has(topic.value) {
      holds_none_of(subscriber, topic.value)
    }
  } by {
    holds_only_its_topics(old self, name, topic.value)
  }

  count
}

fn flush_audience(
  edit subscribers: Table<Text, Subscriber>,
  audience: [Name],
  topic: Frozen<Name>,
  is_settled: Bool,
) -> Int {
  proved require every name: Text { audience.count(each => each == name) <= 1 }
  proved require every name in audience {
    subscribers.get(name) is some(subscriber)
      and (not is_settled or holds_none_of(subscriber, topic.value))
  }

  claim are_topic_released(old subscribers, subscribers, audience, topic)

  var count = 0
  for done, name in audience {
    invariant are_topic_released(old subscribers, subscribers, audience[..done], topic)

    count += subscribers.at_to_edit(name).flush_topic(topic, is_settled)
  }

  count
}

// Starts over, and takes the same input again with these liberties off. It abandons a search.
pub fn Run.replay(edit self, off: [Pattern]) fails Refusal uses nothing {
  claim if succeeds {
    every pattern: Pattern {
      @switches.off.has(pattern) == (off.has(pattern) or (old @first_switches).off.has(pattern))
    }
  }

  claim if fails { identical(self, old self) } else { @search is none }
  claim if succeeds { @switches.only == (old @first_switches).only }

  if @first_unmatched(off) is some(pattern) { fail Refusal.no_such_liberty(pattern) }

  var switches = copy @first_switches.value
  switches.off.extend(off)
  self = @replayed(switches)
}

// The run that the same input gives with these switches.
fn Run.replayed(self, take switches: Switches) -> Run fails Refusal {
  claim if succeeds {
    result.contract == @contract
      and identical(result.switches.value, switches)
      and result.search is none
  }

  var next = Run(@contract.value, @seed, limits: @limits)
  next.first_switches = @first_switches
  next.switches = Frozen.of(switches)
  next.replay_count = @replay_count + 1
  @inputs.each(input => match input {
    :subscribe(name, topics) => next.add_subscriber(name, topics)
    :publish(post) => _ = next.publish(post)
    :flush => _ = next.flush()
    :flush_topic(topic) => _ = next.flush_topic(topic)
  })

  next
}

// A typing mistake would switch nothing off, and so clear a liberty that's to blame. A pattern
// that gives at most a kind can't be one.
fn Run.first_unmatched(self, patterns: [Pattern]) -> Pattern? {
  var unmatched = Set.of(patterns)
  unmatched.retain(pattern => pattern.subscriber is not none or pattern.message_id is not none)
  @liberties.each(entry => {
    for pattern in entry.matching_patterns() { _ = unmatched.swap_remove(pattern) }
  })

  patterns.first_where(pattern => unmatched.has(pattern))
}

// Whether `events` would return some, or fail.
pub fn Run.has_news(self, cursor: Cursor) -> Bool {
  cursor.replay_count != @replay_count
    or cursor.position < @subscribers.at(cursor.name).events.size()
}

// Returns at most `count` of the events that follow the cursor.
pub fn Run.events(self, cursor: Cursor, count: Int) -> List<Event> fails Refusal {
  claim fails == (cursor.replay_count != @replay_count)
  claim if succeeds and @subscribers.get(cursor.name) is some(subscriber) {
    if 0 <= cursor.position <= subscriber.events.items.size and count >= 0 {
      result == subscriber.events.items[cursor.position..].first_items(count)
    }
  }

  if cursor.replay_count != @replay_count { fail Refusal.replayed }
  @subscribers.at(cursor.name).events.page(cursor.position, count)
}

pub fn Run.liberty_count(self) -> Int { @liberties.size() }

// Returns at most `count` of the report's entries, leaving out the first `from`.
pub fn Run.report(self, from: Int, count: Int) -> List<Liberty> { @liberties.page(from, count) }
