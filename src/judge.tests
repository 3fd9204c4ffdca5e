// Says whether a stream obeys a contract. It's written from the spec's words, and calls none of the
// broker's code. A stream is a list of message ids, and the post with id n is `posts[n - 1]`.
import ./contract { Contract, Scope }
import ./message { Post }

fn are_in_scope(scope: Scope, a: Post, b: Post) -> Bool {
  if scope.fields.has(:topic) and a.topic != b.topic { return false }
  if scope.fields.has(:publisher) and a.publisher != b.publisher { return false }
  not scope.fields.has(:key) or (b.key is not none and a.key == b.key)
}

// Returns the first rule that a flushed stream breaks. `owed` is what was published to it.
pub fn breach(contract: Contract, posts: [Post], owed: [Int], stream: [Int]) -> Text? {
  for at, id in stream {
    if not owed.has(id) { return "{id} wasn't published to this subscriber" }
    is_copy = stream[..at].has(id)
    if is_copy and contract.duplicates is :forbidden { return "{id} came twice" }
    if is_copy and contract.duplicates is :unordered { continue }
    for ahead in stream[..at] {
      is_ordered = contract.order.any(scope => are_in_scope(scope, posts[ahead - 1], posts[id - 1]))
      if ahead > id and is_ordered { return "{ahead} overtook {id}" }
    }
  }

  for id in owed {
    if contract.losses is :forbidden and not stream.has(id) { return "{id} was lost" }
  }

  none
}

test "the judge notices each kind of breach" {
  posts = List.filled(2, Post { publisher: "p", topic: "t", key: none, payload: "" })
  strict = Contract { order: [Scope { fields: [:topic] }] }
  expect breach(strict, posts, [1, 2], [1, 2]) is none
  expect breach(strict, posts, [1], [1, 2]) == "2 wasn't published to this subscriber"
  expect breach(strict, posts, [1, 2], [1, 1, 2]) == "1 came twice"
  expect breach(strict, posts, [1, 2], [2, 1]) == "2 overtook 1"
  expect breach(strict, posts, [1, 2], [1]) == "2 was lost"
  expect breach(Contract { ..strict, duplicates: :ordered }, posts, [1, 2], [1, 2, 1])
    == "2 overtook 1"
  expect breach(Contract { ..strict, duplicates: :unordered }, posts, [1, 2], [1, 2, 1]) is none
}
