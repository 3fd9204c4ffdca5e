// A run's input: subscribes, publishes and flushes. Each is recorded for a replay.
part of run

// A command that deliveries depend on.
type Input =
  | subscribe(name: Name, topics: Frozen<Set<Text>>)
  | publish(Frozen<Post>)
  | flush
  | flush_topic(Frozen<Name>)

// The input can't grow while a trial waits.
pub fn Run.admit_input(self) fails Refusal {
  claim if @search is none { succeeds } else { fails :searching }

  if @search is not none { fail Refusal.searching }
}

// A subscriber that the run already has adds nothing to its input.
pub fn Run.admit_subscriber(self, name: Text) fails Refusal {
  claim if @search is none or @subscribers.has(name) { succeeds } else { fails :searching }

  if not @subscribers.has(name) { @admit_input() }
}

fn Run.spend(edit self, need: Quota) {
  if not @room.covers(need) { fail Refusal.full }
  @room.spend(need)
}

// Adds a subscriber, or claims one that a replay has added. A stream can be claimed only once,
// since a client that reconnected would otherwise get its messages twice.
pub fn Run.subscribe(edit self, name: Name, topics: Set<Text>) -> Cursor fails Refusal
    uses nothing {
  claim if old @search is not none and not (old @subscribers).has(name) {
    fails :searching and identical(self, old self)
  }

  claim if succeeds {
    result.name == name
      and result.position == 0
      and @subscribers.get(name) is some(subscriber)
      and subscriber.topics.value == topics
      and ((old @subscribers).has(name) or subscriber.missed == @published.size)
  }

  @admit_subscriber(name)
  if not @subscribers.has(name) { @add_subscriber(name, Frozen.of(topics)) }
  edit subscriber = @subscribers.at_to_edit(name)
  if subscriber.is_claimed { fail Refusal.name_taken }
  if subscriber.topics.value != topics { fail Refusal.other_topics }
  subscriber.is_claimed = true
  Cursor { name, replay_count: @replay_count, position: 0 }
}

fn Run.add_subscriber(edit self, name: Name, topics: Frozen<Set<Text>>) {
  require not @subscribers.has(name)
  claim if succeeds {
    @subscribers.get(name) is some(added) and added.missed == @published.size
  }

  bytes = name.size + topics.value.keys().sum(topic => topic.size)
  @spend(Quota { subscribers: 1, steps: 1 + topics.value.size, bytes })
  @inputs.push_back(:subscribe(name, topics))
  @subscribers.put(name, Subscriber {
    topics,
    missed: proof_only(@message_count),
    chooser: Chooser(@seed, name),
    stream: Stream(@contract),
  })

  for topic in topics.value {
    invariant every other: Text, member: Text {
      times_listed(@audiences, other, member)
        == times_listed(old @audiences, other, member)
          + if member == name and topics.value.has(other) and not _rest.has(other) { 1 } else { 0 }
    }

    join(edit @audiences, topic, name)
  }
}

fn join(edit audiences: Table<Text, List<Name>>, topic: Text, name: Name) {
  claim every other: Text, member: Text {
    times_listed(audiences, other, member)
      == times_listed(old audiences, other, member)
        + if member == name and other == topic { 1 } else { 0 }
  }

  edit audience = audiences.get_or_insert(topic, [])
  audience.insert(audience.partition_point(other => other < name), name)
}

// Returns the new message's id.
pub fn Run.publish(edit self, post: Frozen<Post>) -> Int fails Refusal uses nothing {
  claim if old @search is not none { fails :searching and identical(self, old self) }
  claim if succeeds {
    @published == old @published + [Message { id: result, post }]
  }

  @admit_input()
  audience = copy (@audiences.get(post.topic) else [])
  @spend(Quota { steps: 1 + audience.size, bytes: post.value.size() })
  @inputs.push_back(:publish(post))
  @is_flushed = false
  @settled.remove(post.topic)
  @message_count += 1
  message = Message { id: @message_count, post }
  @published = proof_only(@published + [message])
  offer_to_all(edit @subscribers, edit @liberties, audience, message, @switches.value)
  message.id
}

// Offers a message to each of its audience, and reports the liberties that are chosen.
fn offer_to_all(
  edit subscribers: Table<Text, Subscriber>,
  edit liberties: Journal<Liberty>,
  audience: [Name],
  message: Message,
  switches: Switches,
) {
  proved require every name: Text { audience.count(each => each == name) <= 1 }
  proved require every name in audience {
    subscribers.get(name) is some(subscriber) and subscriber.stream.last_id < message.id
  }

  claim are_offered(old subscribers, subscribers, audience, message)
  claim if switches.off.has(every_liberty) and are_prompt(old subscribers) {
    are_prompt(subscribers)
  }

  var deal = Deal()
  for done, name in audience {
    invariant are_offered(old subscribers, subscribers, audience[..done], message)
    invariant if switches.off.has(every_liberty) and are_prompt(old subscribers) {
      are_prompt(subscribers)
    }

    edit subscriber = subscribers.at_to_edit(name)
    chosen = subscriber.chooser.choose(subscriber.stream.contract.value, edit deal)
    taken = record(edit liberties, name, message.id, chosen, switches)
    subscriber.offer(message, oddity.to_plan(taken))
  }
}

// Adds the chosen oddities to the report, and returns those that aren't switched off.
fn record(
  edit liberties: Journal<Liberty>,
  name: Name,
  message_id: Int,
  chosen: [Oddity],
  switches: Switches,
) -> List<Oddity> {
  claim liberties.items
    == old liberties.items + chosen.map(each => entry_for(name, message_id, each, switches))
  claim result == chosen.filter(each => not entry_for(name, message_id, each, switches).is_off)
  claim every each in result { chosen.has(each) }
  claim if switches.off.has(every_liberty) { result.is_empty() }

  var taken = List<Oddity>()
  for each in chosen {
    var entry = Liberty { subscriber: name, message_id, oddity: each }
    entry.is_off = switches.is_off(entry)
    if not entry.is_off { taken.push(each) }
    liberties.push(entry)
  }

  taken
}

// Releases everything that's held, and returns how many deliveries that was.
pub fn Run.flush(edit self) -> Int fails Refusal uses nothing {
  // Every subscriber is sent all that was held for it, and then `flushed`.
  claim if succeeds {
    every name: Text {
      if (old @subscribers).get(name) is some(was) {
        @subscribers.get(name) is some(now) and is_released(was, now)
      }
    }
  }

  claim if old @search is not none { fails :searching and identical(self, old self) }

  // Nothing is held afterward, even if it's refused.
  claim holds_nothing(@subscribers) and @published == old @published

  @admit_input()

  // A flush that may have something to release is let through even if the run is full.
  need = Quota { steps: 1 + @subscribers.size() }
  if @is_flushed and not @room.covers(need) { fail Refusal.full }
  @room.spend(need)
  @inputs.push_back(:flush)
  @is_flushed = true
  flush_all(edit @subscribers)
}

fn flush_all(edit subscribers: Table<Text, Subscriber>) -> Int {
  claim every name: Text {
    match (old subscribers).get(name) {
      some(was) => subscribers.get(name) is some(now) and is_released(was, now)
      none => not subscribers.has(name)
    }
  }

  var count = 0
  names = subscribers.keys()
  prove every name: Text { names.has(name) == subscribers.has(name) }
  prove every j in 0..names.size {
    every i in 0..j { names[i] != names[j] }
  }

  for done, name in names {
    invariant are_released(old subscribers, subscribers, names[..done])

    prove not names[..done].has(name)
    count += subscribers.at_to_edit(name).flush()
  }

  count
}

// Releases what's held of one topic, and returns how many deliveries that took.
pub fn Run.flush_topic(edit self, topic: Frozen<Name>) -> Int fails Refusal uses nothing {
  // The topic's subscribers are sent all that was held of it, and nobody else changes.
  claim if succeeds {
    every name: Text {
      if (old @subscribers).get(name) is some(was) {
        @subscribers.get(name) is some(now)
          and if was.topics.value.has(topic.value) {
            is_topic_released(was, now, topic)
          } else {
            identical(now, was)
          }
      }
    }
  }

  claim if old @search is not none { fails :searching }
  claim if fails { identical(self, old self) }
  claim identical(@liberties, old @liberties) and @published == old @published
  claim @is_flushed == old @is_flushed

  @admit_input()
  audience = copy (@audiences.get(topic.value) else [])
  @spend(Quota { steps: 1 + audience.size, bytes: topic.value.size })
  @inputs.push_back(:flush_topic(topic))
  count = flush_audience(edit @subscribers, edit @settled, audience, topic)

  // Nobody else held any of the topic, since a stream holds only what it was offered.
  prove every name: Text {
    if @subscribers.get(name) is some(subscriber) and not subscriber.topics.value.has(topic.value) {
      holds_none_of(subscriber, topic.value)
    }
  } by {
    holds_only_its_topics(old self, name, topic.value)
  }

  count
}

// A subscriber that holds nothing of the topic is only told of the flush, however much else it
// holds. For a settled topic that's known without looking, and a flush leaves its topic settled.
fn flush_audience(
  edit subscribers: Table<Text, Subscriber>,
  edit settled: Table<Text, ()>,
  audience: [Name],
  topic: Frozen<Name>,
) -> Int {
  proved require every name: Text { audience.count(each => each == name) <= 1 }
  proved require every name in audience {
    subscribers.get(name) is some(subscriber)
      and (not settled.has(topic.value) or holds_none_of(subscriber, topic.value))
  }

  claim are_topic_released(old subscribers, subscribers, audience, topic)
  claim every other: Text {
    if settled.has(other) { other == topic.value or (old settled).has(other) }
  }

  was_settled = settled.has(topic.value)
  var count = 0
  for done, name in audience {
    invariant are_topic_released(old subscribers, subscribers, audience[..done], topic)

    edit subscriber = subscribers.at_to_edit(name)
    if was_settled or not subscriber.stream.holds_topic(topic.value) {
      subscriber.mark_flushed(topic)
    } else {
      count += subscriber.flush_topic(topic)
    }
  }

  // A topic with no audience is quick anyway, and isn't worth the memory.
  if not was_settled and not audience.is_empty() { settled.put(topic.value, ()) }
  count
}
