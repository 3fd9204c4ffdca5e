// One subscriber of a run, which keeps what its stream releases as events for its client.
part of run

// What a subscriber is sent.
pub type Event = message(Message) | flushed | flushed_topic(Frozen<Name>)

// A subscriber outlives its connection, which only reads `events`. So a slow or absent client
// changes nobody's deliveries.
type Subscriber {
  topics: Frozen<Set<Text>>,
  missed: ProofOnly<Int>,  // how many messages were published before it subscribed
  chooser: Chooser,
  stream: Stream,
  events: Journal<Event> = Journal(),
  is_claimed: Bool = false,  // After a replay, this is false until its client subscribes again.
}
  // Its client can read just what the stream has released.
  claim messages_in(@events.items) == @stream.released()

fn Subscriber.visit_tables(edit self, edit visitor: Visitor) { @events.visit(edit visitor) }

fn Subscriber.offer(edit self, message: Message, plan: Plan) {
  proved require plan.is_legal(@stream.contract.value), message.id > @stream.last_id
  claim is_offered(old self, self, message)
  claim if is_prompt(old self) and plan == Plan {} { is_prompt(self) }

  deliver(edit @events, @stream.offer(message, plan))
}

// Returns how many deliveries it released.
fn Subscriber.flush(edit self) -> Size {
  claim is_released(old self, self)

  released = @stream.flush()
  deliver(edit @events, released)
  @events.push(:flushed)
  released.size
}

// Returns how many deliveries it released.
fn Subscriber.flush_topic(edit self, topic: Frozen<Name>) -> Size {
  claim is_topic_released(old self, self, topic)

  released = @stream.flush_topic(topic.value)
  deliver(edit @events, released)
  @events.push(:flushed_topic(topic))
  released.size
}

// All that `flush_topic` comes to when nothing of the topic is held.
fn Subscriber.mark_flushed(edit self, topic: Frozen<Name>) {
  proved require holds_none_of(self, topic.value)
  claim is_topic_released(old self, self, topic)

  @events.push(:flushed_topic(topic))
}

// In bytes, with some to spare. A change copies the subscriber with all that it holds, and then
// each held delivery becomes an event, which may make the journal double its storage.
fn Subscriber.flush_memory(self) -> Int { 2048 + 320 * @stream.held_count() + 64 * @events.size() }

fn deliver(edit events: Journal<Event>, messages: [Message]) {
  claim events.items == old events.items + events_of(messages)
  claim messages_in(events.items) == messages_in(old events.items) + messages

  for message in messages { events.push(:message(message)) }
}
