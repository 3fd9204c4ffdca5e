// What it means for a run to keep its rules, and why every Run does.
part of run

// This holds at every moment. `got` is the messages that the subscriber's client can read, and
// `run.published` is those that `publish` has accepted.
pub proof fn every_stream_obeys_the_contract(run: Run, name: Text) {
  require run.subscribers.has(name)

  spec subscriber = run.subscribers.at(name)
  spec got = messages_in(subscriber.events.items)

  // I get only what was published to my topics after I subscribed, unaltered.
  claim every message in got {
    run.published.has(message)
      and subscriber.topics.value.has(message.post.topic)
      and message.id > subscriber.missed
  }

  // Once nothing is held, as after a flush, I have all of that, unless losses are allowed.
  claim if run.contract.losses is :forbidden and holds_nothing(run.subscribers) {
    every message in run.published {
      if subscriber.topics.value.has(message.post.topic) and message.id > subscriber.missed {
        got.has(message)
      }
    }
  }

  // Nothing comes twice, unless that's allowed.
  claim if run.contract.duplicates is :forbidden {
    every j in 0..got.size {
      every i in 0..j { got[i].id != got[j].id }
    }
  }

  // Nothing comes out of its promised order, except an unordered duplicate.
  claim every j in 0..got.size {
    every i in 0..j {
      if got[i].id > got[j].id
          and promises_order(run.contract.value, got[j].post.value, got[i].post.value) {
        run.contract.duplicates is :unordered and any k in 0..j { got[k] == got[j] }
      }
    }
  }

  // With every liberty off, I have each of my messages once and in order, with no need of a flush.
  claim if run.switches.off.has(every_liberty) { got == owed(subscriber, run.published) }

  stream.obeys_its_contract(subscriber.stream)
}

spec fn messages_in(events: [Event]) -> [Message] {
  events.flat_map(event => if event is :message(message) { [message] } else { [] })
}

spec fn events_of(messages: [Message]) -> [Event] {
  messages.map(message => Event.message(message))
}

// The messages that have been published to a subscriber's topics since it subscribed.
spec fn owed(subscriber: Subscriber, published: [Message]) -> [Message] {
  published.filter(
    message => message.id > subscriber.missed and subscriber.topics.value.has(message.post.topic)
  )
}

spec fn is_up_to_date(subscriber: Subscriber, contract: Contract, published: [Message]) -> Bool {
  subscriber.stream.contract.value == contract
    and subscriber.stream.offered == owed(subscriber, published)
    and subscriber.stream.last_id <= published.size
    and subscriber.missed <= published.size
}

spec fn lists(names: [Name], name: Text) -> Bool {
  any each in names { each == name }
}

spec fn times_listed(audiences: Table<Text, List<Name>>, topic: Text, name: Text) -> Int {
  if audiences.get(topic) is some(audience) { audience.count(each => each == name) } else { 0 }
}

// Each topic's audience has all of its subscribers, once each, and nobody else.
spec fn are_audiences_of(
  audiences: Table<Text, List<Name>>,
  subscribers: Table<Text, Subscriber>,
) -> Bool {
  every topic: Text, name: Text {
    times_listed(audiences, topic, name)
      == if subscribers.get(name) is some(subscriber) and subscriber.topics.value.has(topic) {
        1
      } else {
        0
      }
  }
}

spec fn has_same_terms(was: Subscriber, now: Subscriber) -> Bool {
  identical(now.topics, was.topics)
    and now.missed == was.missed
    and now.stream.contract == was.stream.contract
}

// No message or subscriber is forgotten, and no line of a stream is taken back.
spec fn carries_on(was: Run, now: Run) -> Bool {
  was.published.is_prefix_of(now.published) and every name: Text {
    if was.subscribers.get(name) is some(before) {
      now.subscribers.get(name) is some(after)
        and has_same_terms(before, after)
        and before.events.items.is_prefix_of(after.events.items)
    }
  }
}

spec fn is_offered(was: Subscriber, now: Subscriber, message: Message) -> Bool {
  has_same_terms(was, now)
    and now.stream.offered == was.stream.offered + [message]
    and now.stream.last_id == message.id
    and (every each in now.stream.holding() { each == message or was.stream.holding().has(each) })
    and was.events.items.is_prefix_of(now.events.items)
}

// The message has been offered to those in `audience`, and nobody else has changed.
spec fn are_offered(
  was: Table<Text, Subscriber>,
  now: Table<Text, Subscriber>,
  audience: [Name],
  message: Message,
) -> Bool {
  every name: Text {
    if lists(audience, name) {
      was.get(name) is some(before)
        and now.get(name) is some(after)
        and is_offered(before, after, message)
    } else {
      identical(now.get(name), was.get(name))
    }
  }
}

spec fn holds_nothing(subscribers: Table<Text, Subscriber>) -> Bool {
  every name: Text {
    if subscribers.get(name) is some(subscriber) { subscriber.stream.holding().is_empty() }
  }
}

spec fn holds_none_of(subscriber: Subscriber, topic: Text) -> Bool {
  every message in subscriber.stream.holding() { message.post.topic != topic }
}

proof fn holds_only_its_topics(run: Run, name: Text, topic: Text) {
  claim if run.subscribers.get(name) is some(subscriber)
      and not subscriber.topics.value.has(topic) {
    holds_none_of(subscriber, topic)
  }

  if run.subscribers.get(name) is some(subscriber) {
    prove every message in subscriber.stream.holding() { subscriber.stream.offered.has(message) }
  }
}

// The subscriber has been sent all that was held for it, and then `flushed`.
spec fn is_released(was: Subscriber, now: Subscriber) -> Bool {
  opaque
  has_same_terms(was, now)
    and now.events.items == was.events.items + events_of(was.stream.holding()) + [Event.flushed]
    and now.stream.holding().is_empty()
    and now.stream.offered == was.stream.offered
    and now.stream.last_id == was.stream.last_id
}

// Those in `names` have been flushed, and nobody else has changed.
spec fn are_released(
  was: Table<Text, Subscriber>,
  now: Table<Text, Subscriber>,
  names: [Text],
) -> Bool {
  every name: Text {
    if names.has(name) {
      was.get(name) is some(before) and now.get(name) is some(after) and is_released(before, after)
    } else {
      identical(now.get(name), was.get(name))
    }
  }
}

// The subscriber has been sent what it takes to settle the topic, and then `flushed TOPIC`.
spec fn is_topic_released(was: Subscriber, now: Subscriber, topic: Frozen<Name>) -> Bool {
  if not was.stream.released().is_prefix_of(now.stream.released()) { return false }
  gone = now.stream.released()[was.stream.released().size..]
  has_same_terms(was, now)
    and now.events.items == was.events.items + events_of(gone) + [Event.flushed_topic(topic)]
    and stream.settles_topic(was.stream, now.stream, topic.value, gone)
    and (every each in now.stream.holding() { was.stream.holding().has(each) })
    and now.stream.offered == was.stream.offered
    and now.stream.last_id == was.stream.last_id
    and identical(now.chooser, was.chooser)
}

// The topic has been flushed for those in `audience`, and nobody else has changed.
spec fn are_topic_released(
  was: Table<Text, Subscriber>,
  now: Table<Text, Subscriber>,
  audience: [Name],
  topic: Frozen<Name>,
) -> Bool {
  every name: Text {
    if lists(audience, name) {
      was.get(name) is some(before)
        and now.get(name) is some(after)
        and is_topic_released(before, after, topic)
    } else {
      identical(now.get(name), was.get(name))
    }
  }
}

// A liberty is off just if the switches rule it out.
spec fn entry_for(name: Name, message_id: Int, chosen: Oddity, switches: Switches) -> Liberty {
  entry = Liberty { subscriber: name, message_id, oddity: chosen }
  Liberty { ..entry, is_off: liberty.rules_out(switches, entry) }
}

// It has been sent each of its messages once, in order, and none is held.
spec fn is_prompt(subscriber: Subscriber) -> Bool {
  subscriber.stream.released() == subscriber.stream.offered
    and subscriber.stream.holding().is_empty()
}

spec fn are_prompt(subscribers: Table<Text, Subscriber>) -> Bool {
  every name: Text {
    if subscribers.get(name) is some(subscriber) { is_prompt(subscriber) }
  }
}
