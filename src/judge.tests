// Says whether a stream obeys a contract. It's written from the spec's words, and calls none of the
// broker's code. The post with id n is `posts[n - 1]`.
import ./contract { Contract, Scope }
import ./message { Message, Post }
import ./run { Event }

fn are_in_scope(scope: Scope, a: Post, b: Post) -> Bool {
  if scope.fields.has(:topic) and a.topic != b.topic { return false }
  if scope.fields.has(:publisher) and a.publisher != b.publisher { return false }
  not scope.fields.has(:key) or (b.key is not none and a.key == b.key)
}

pub fn are_ordered(contract: Contract, a: Post, b: Post) -> Bool {
  contract.order.any(scope => are_in_scope(scope, a, b))
}

// Returns the first rule that a flushed stream of ids breaks. `owed` is what was published to it.
pub fn breach(contract: Contract, posts: [Post], owed: [Int], stream: [Int]) -> Text? {
  for at, id in stream {
    if not owed.has(id) { return "{id} wasn't published to this subscriber" }
    is_copy = stream[..at].has(id)
    if is_copy and contract.duplicates is :forbidden { return "{id} came twice" }
    if is_copy and contract.duplicates is :unordered { continue }
    for ahead in stream[..at] {
      is_ordered = are_ordered(contract, posts[ahead - 1], posts[id - 1])
      if ahead > id and is_ordered { return "{ahead} overtook {id}" }
    }
  }

  for id in owed {
    if contract.losses is :forbidden and not stream.has(id) { return "{id} was lost" }
  }

  none
}

pub fn ids(events: [Event]) -> List<Int> {
  events.filter_map(event => if event is :message(message) { message.id } else { none })
}

// The ids that come ahead of each plain `flushed`, and then those that follow the last.
fn ids_by_flush(events: [Event]) -> List<List<Int>> {
  events.split_where(event => event is :flushed).map(part => ids(part))
}

// Returns the first rule that a whole stream breaks. `owed` is what a broker that took no liberties
// would send, and ends with a flush. Each flush has to settle all that was published before it.
pub fn whole_breach(contract: Contract, posts: [Post], owed: [Event], stream: [Event]) -> Text? {
  for event in stream {
    if event is :message(message) and posts.get(message.id - 1) != message.post.value {
      return "{message.id} isn't as it was published"
    }
  }

  (owed_parts, parts) = (ids_by_flush(owed), ids_by_flush(stream))
  if parts.size != owed_parts.size { return "it has the wrong number of flushes" }
  for at, part in parts {
    for id in part {
      if owed_parts[..at].any(earlier => earlier.has(id)) { return "{id} came after its flush" }
    }

    if breach(contract, posts, owed_parts[at], part) is some(rule) { return rule }
  }

  topic_flush_breach(owed, stream)
}

fn flush_places(events: [Event]) -> List<Int> {
  List.filled_by(events.size, at => at).filter(at => events[at] is not :message(_))
}

// Each `flushed TOPIC` has to come in its place, and settle all that the topic had by then.
fn topic_flush_breach(owed: [Event], stream: [Event]) -> Text? {
  (owed_places, places) = (flush_places(owed), flush_places(stream))
  if places.map(at => stream[at]) != owed_places.map(at => owed[at]) {
    return "it has the wrong flushes"
  }

  for nth, place in places {
    :flushed_topic(topic) = stream[place] else continue
    earlier = ids(owed[..owed_places[nth]])
    for at, event in stream {
      :message(Message { id, post }) = event else continue
      if at < place and not earlier.has(id) { return "{id} came before it was published" }
      if at > place and earlier.has(id) and post.topic == topic.value {
        return "{id} came after its topic's flush"
      }
    }
  }

  none
}

test "the judge notices each kind of breach" {
  posts = List.filled(2, Post { publisher: "p", topic: "t", key: none, payload: "" })
  strict = Contract { order: [Scope { fields: [:topic] }] }
  expect breach(strict, posts, [1, 2], [1, 2]) is none
  expect breach(strict, posts, [1], [1, 2]) == "2 wasn't published to this subscriber"
  expect breach(strict, posts, [1, 2], [1, 1, 2]) == "1 came twice"
  expect breach(strict, posts, [1, 2], [2, 1]) == "2 overtook 1"
  expect breach(strict, posts, [1, 2], [1]) == "2 was lost"
  expect breach(Contract { ..strict, duplicates: :ordered }, posts, [1, 2], [1, 2, 1])
    == "2 overtook 1"
  expect breach(Contract { ..strict, duplicates: :unordered }, posts, [1, 2], [1, 2, 1]) is none
}

test "the judge looks at each flush, and at the whole of each message" {
  post = Post { publisher: "p", topic: "t", key: none, payload: "tea" }
  (posts, flushed) = ([post, post], Event.flushed)
  one = Event.message(Message { id: 1, post: Frozen.of(post) })
  two = Event.message(Message { id: 2, post: Frozen.of(post) })
  altered = Event.message(Message { id: 1, post: Frozen.of(Post { ..post, payload: "" }) })
  owed = [one, flushed, two, flushed]
  loosest = Contract { duplicates: :unordered, losses: :allowed }

  expect whole_breach(Contract {}, posts, owed, owed) is none
  expect whole_breach(Contract {}, posts, owed, [flushed, one, two, flushed]) == "1 was lost"
  expect whole_breach(loosest, posts, owed, [one, one, flushed, flushed]) is none
  expect whole_breach(loosest, posts, owed, [flushed, one, flushed]) == "1 came after its flush"
  expect whole_breach(loosest, posts, owed, [one, flushed, flushed, one])
    == "1 came after its flush"
  expect whole_breach(loosest, posts, owed, [two, flushed, flushed])
    == "2 wasn't published to this subscriber"
  expect whole_breach(loosest, posts, owed, [one, two, flushed])
    == "it has the wrong number of flushes"
  expect whole_breach(loosest, posts, owed, [altered, flushed, flushed])
    == "1 isn't as it was published"
}

test "the judge holds a topic's flush to that topic" {
  post = Post { publisher: "p", topic: "t", key: none, payload: "" }
  posts = [post, Post { ..post, topic: "u" }]
  one = Event.message(Message { id: 1, post: Frozen.of(posts[0]) })
  two = Event.message(Message { id: 2, post: Frozen.of(posts[1]) })
  (flushed, flushed_t) = (Event.flushed, Event.flushed_topic(Frozen.of("t")))
  owed = [one, two, flushed_t, flushed]
  loose = Contract { duplicates: :unordered }

  expect whole_breach(loose, posts, owed, [one, flushed_t, two, flushed]) is none
  expect whole_breach(loose, posts, owed, [one, two, flushed_t, one, flushed])
    == "1 came after its topic's flush"
  expect whole_breach(loose, posts, owed, [one, two, flushed]) == "it has the wrong flushes"
  expect whole_breach(loose, posts, [one, flushed_t, two, flushed], owed)
    == "2 came before it was published"
}
