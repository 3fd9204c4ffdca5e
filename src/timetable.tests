// Works out from a report when each delivery should come. It's written from README.md's table of
// liberties, and calls none of the broker's code. A turn is a position in what a subscriber is
// owed, so each is a publish to it or a flush.
import ./contract { Contract, Scope }
import ./judge
import ./liberty { Liberty }
import ./message { Message, Post }
import ./oddity { Kind, Oddity }
import ./run { Event }

// The ids that each turn releases, sorted. `taken` is the liberties that were taken with `owed`.
pub fn of(contract: Contract, owed: [Event], taken: [Liberty]) -> List<List<Int>> {
  var batches = List.filled(owed.size, List<Int>())
  var blockers = List<(Post, Int)>()  // deliveries that keep their order, each with its turn
  for turn, event in owed {
    :message(message) = event else continue
    oddities = taken.filter(entry => entry.message_id == message.id).map(entry => entry.oddity)
    if oddities.any(each => each.kind is :drop) { continue }

    var first =
      turn + oddities.sum(each => if each.kind is :delay | :stall { each.wait } else { 0 })
    blockers.retain(((_, due)) => due >= turn)
    for (post, due) in blockers {
      if judge.are_ordered(contract, post, message.post.value) { first = max(first, due) }
    }

    var wanted: List<Int> = [first]
    for each in oddities { wanted.grow_by(each.copies, first + each.wait) }
    next_flush = turn + (owed[turn..].find(:flushed) else panic("it doesn't end with a flush"))
    for at, wish in wanted {
      due = min(wish, next_flush)
      batches[due].push(message.id)
      if at == 0 or contract.duplicates is :ordered { blockers.push((message.post.value, due)) }
    }
  }

  batches
}

// Five messages with the keys a, a, b, b and c, and a flush. Message 1 has the liberties.
fn sample(duplicates: contract.Duplicates, oddities: [(Kind, Int, Size)]) -> Text {
  var owed = List<Event>()
  for at, key in ["a", "a", "b", "b", "c"] {
    post = Frozen.of(Post { publisher: "p", topic: "t", key, payload: "" })
    owed.push(:message(Message { id: at + 1, post }))
  }

  taken = oddities.map(((kind, wait, copies)) => Liberty {
    subscriber: "ann",
    message_id: 1,
    oddity: Oddity { kind, wait, copies },
  })

  by_key = Contract { order: [Scope { fields: [:key] }], duplicates, losses: :allowed }
  of(by_key, owed + [Event.flushed], taken).map(ids => ids.map(id => "{id}").join(" ")).join("|")
}

test "the timetable agrees with some that were worked out by hand" {
  expect sample(:forbidden, []) == "1|2|3|4|5|"
  expect sample(:forbidden, [(:drop, 0, 0)]) == "|2|3|4|5|"
  expect sample(:forbidden, [(:delay, 2, 0)]) == "||1 2 3|4|5|"
  expect sample(:forbidden, [(:stall, 9, 0)]) == "||3|4|5|1 2"
  expect sample(:unordered, [(:repeat, 0, 2)]) == "1 1 1|2|3|4|5|"
  expect sample(:unordered, [(:delay, 1, 0), (:echo, 2, 1)]) == "|1 2|3|1 4|5|"
  expect sample(:ordered, [(:delay, 1, 0), (:echo, 2, 1)]) == "|1|3|1 2 4|5|"
}
