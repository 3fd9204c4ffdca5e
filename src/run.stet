// One run of the broker: all that it has been told, and all that it has done about it.
import shared_state { Queue, Table, Visitor }
import ./contract { Contract }
import ./liberty { Liberty, Pattern }
import ./message { Message, Name, Post }
import ./oddity { Chooser, Deal, Oddity }
import ./stream { Stream }

// What a subscriber is sent.
pub type Event = message(Message) | flushed

pub type Refusal = name_taken

// A subscriber outlives its connection, which only reads `events`. So a slow or absent client
// changes nobody's deliveries.
type Subscriber { chooser: Chooser, stream: Stream, events: Queue<Event> = Queue() }

fn Subscriber.visit_tables(edit self, edit visitor: Visitor) { @events.visit(edit visitor) }

fn Subscriber.deliver(edit self, messages: [Message]) {
  for message in messages { @events.push_back(:message(message)) }
}

pub type Run {
  pub readonly contract: Frozen<Contract>,
  pub readonly seed: u64,
  off: Frozen<Set<Pattern>>,
  message_count: Int = 0,
  subscribers: Table<Text, Subscriber> = Table(),
  liberties: Queue<Liberty> = Queue(),

  // Each topic's subscribers. They're sorted, so it doesn't matter which of them connected first.
  audiences: Table<Text, List<Name>> = Table(),
}

pub fn Run.new(contract: Contract, seed: u64, off: [Pattern] = []) -> Run {
  Run { contract: Frozen.of(contract), seed, off: Frozen.of(Set.of(off)) }
}

pub fn Run.visit_tables(edit self, edit visitor: Visitor) {
  @subscribers.visit_with_rows(edit visitor, Subscriber.visit_tables)
  @liberties.visit(edit visitor)
  @audiences.visit(edit visitor)
}

pub fn Run.subscribe(edit self, name: Name, topics: Set<Text>) fails Refusal uses nothing {
  if @subscribers.has(name) { fail Refusal.name_taken }
  @subscribers.put(name, Subscriber { chooser: Chooser(@seed, name), stream: Stream(@contract) })
  for topic in topics {
    edit audience = @audiences.get_or_insert(topic, [])
    audience.insert(audience.partition_point(other => other < name), name)
  }
}

// Returns the new message's id.
pub fn Run.publish(edit self, post: Frozen<Post>) -> Int uses nothing {
  @message_count += 1
  message = Message { id: @message_count, post }
  if @audiences.get(post.topic) is some(audience) {
    var deal = Deal()
    for name in copy audience { @offer(name, message, edit deal) }
  }

  message.id
}

fn Run.offer(edit self, name: Name, message: Message, edit deal: Deal) {
  edit subscriber = @subscribers.at_to_edit(name)
  var taken = List<Oddity>()
  for chosen in subscriber.chooser.choose(@contract.value, edit deal) {
    patterns = liberty.matching_patterns(name, message.id, chosen.kind)
    is_off = patterns.any(pattern => @off.value.has(pattern))
    @liberties.push_back(Liberty {
      subscriber: name,
      message_id: message.id,
      oddity: chosen,
      is_off,
    })

    if not is_off { taken.push(chosen) }
  }

  released = subscriber.stream.offer(message, oddity.to_plan(taken))
  subscriber.deliver(released)
}

// Releases everything that's held, and returns how many deliveries that was.
pub fn Run.flush(edit self) -> Int uses nothing {
  var count = 0
  for name in @subscribers.keys() {
    edit subscriber = @subscribers.at_to_edit(name)
    released = subscriber.stream.flush()
    count += released.size
    subscriber.deliver(released)
    subscriber.events.push_back(:flushed)
  }

  count
}

pub fn Run.event_count(self, name: Name) -> Int { @subscribers.at(name).events.size() }

// Returns at most `count` of a subscriber's events, leaving out the first `from`.
pub fn Run.events(self, name: Name, from: Int, count: Int) -> List<Event> {
  page(@subscribers.at(name).events, from, count)
}

pub fn Run.liberty_count(self) -> Int { @liberties.size() }

// Returns at most `count` of the report's entries, leaving out the first `from`.
pub fn Run.report(self, from: Int, count: Int) -> List<Liberty> { page(@liberties, from, count) }

fn page<T: Copy + Owned>(queue: Queue<T>, from: Int, count: Int) -> List<T> {
  var items = List<T>()
  for at in from..from + count { items.push(queue.get(at) else break) }
  items
}
