// What can be read from a run without changing it.
part of run

// How far a reader has got in a subscriber's stream. A replay makes it stale.
pub data Cursor { name: Name, replay_count: Int, position: Int }

// Returns a cursor for a client that already has the first `position` events of a stream.
pub fn Run.resume(self, name: Name, position: Size) -> Cursor fails Refusal {
  subscriber = @subscribers.get(name) else fail Refusal.no_such_subscriber

  // A position from before a replay would skip or repeat messages of the new stream.
  if not subscriber.is_claimed { fail Refusal.replayed }
  if position > subscriber.events.size() { fail Refusal.past_the_end }
  Cursor { name, replay_count: @replay_count, position }
}

// Whether `events` would return some, or fail.
pub fn Run.has_news(self, cursor: Cursor) -> Bool {
  cursor.replay_count != @replay_count
    or cursor.position < @subscribers.at(cursor.name).events.size()
}

// Returns at most `count` of the events that follow the cursor.
pub fn Run.events(self, cursor: Cursor, count: Int) -> List<Event> fails Refusal {
  claim fails == (cursor.replay_count != @replay_count)
  claim if succeeds and @subscribers.get(cursor.name) is some(subscriber) {
    if 0 <= cursor.position <= subscriber.events.items.size and count >= 0 {
      result == subscriber.events.items[cursor.position..].first_items(count)
    }
  }

  if cursor.replay_count != @replay_count { fail Refusal.replayed }
  @subscribers.at(cursor.name).events.page(cursor.position, count)
}

pub fn Run.liberty_count(self) -> Int { @liberties.size() }

// Returns at most `count` of the report's entries, leaving out the first `from`.
pub fn Run.report(self, from: Int, count: Int) -> List<Liberty> { @liberties.page(from, count) }

pub fn Run.has_subscriber(self, name: Str) -> Bool { @subscribers.has(name) }

pub fn Run.subscriber_names(self) -> List<Text> { @subscribers.keys() }

pub fn Run.audience(self, topic: Str) -> List<Text> {
  (@audiences.get(topic) else []).map(name => copy name[..])
}

// How many bytes have to be free for a flush to finish.
pub fn Run.flush_memory(self) -> Int {
  var total = 0
  @subscribers.each((_, subscriber) => { total += subscriber.flush_memory() })
  total
}
