// Works out from a report when each delivery should come. It's written from README.md's table of
// liberties, and calls none of the broker's code. A turn is a position in what a subscriber is
// owed, so each is a publish to it or a flush.
import ./contract { Contract, Scope }
import ./judge
import ./liberty { Liberty }
import ./message { Message, Post }
import ./oddity { Kind, Oddity }
import ./run { Event }

// A delivery that hasn't come yet. It's due once that many messages have been published.
data Pending { message: Message, due: Int, keeps_order: Bool }

// The ids that each turn releases, sorted. `taken` is the liberties that were taken with `owed`.
pub fn of(contract: Contract, owed: [Event], taken: [Liberty]) -> List<List<Int>> {
  var batches = List<List<Int>>(), pending = List<Pending>(), now = 0
  for event in owed {
    going = match event {
      :message(message) => {
        now += 1
        pending.append(schedule(contract, message, taken, pending, now))
        pending.filter(each => each.due <= now)
      }
      :flushed => copy pending
      :flushed_topic(topic) => needed_for(contract, topic.value, pending)
    }

    pending.retain(each => not going.has(each))
    batches.push(going.map(each => each.message.id))
  }

  batches
}

// The deliveries of a message that has just been published.
fn schedule(
  contract: Contract,
  message: Message,
  taken: [Liberty],
  pending: [Pending],
  now: Int,
) -> List<Pending> {
  oddities = taken.filter(entry => entry.message_id == message.id).map(entry => entry.oddity)
  if oddities.any(each => each.kind is :drop) { return [] }

  var first = now + oddities.sum(each => if each.kind is :delay | :stall { each.wait } else { 0 })
  for earlier in pending {
    if comes_before(contract, earlier, message) { first = max(first, earlier.due) }
  }

  var deliveries: List<Pending> = [Pending { message, due: first, keeps_order: true }]
  for each in oddities {
    keeps_order = contract.duplicates is :ordered
    deliveries.grow_by(each.copies, Pending { message, due: first + each.wait, keeps_order })
  }

  deliveries
}

fn comes_before(contract: Contract, earlier: Pending, later: Message) -> Bool {
  earlier.keeps_order
    and earlier.message.id < later.id
    and judge.are_ordered(contract, earlier.message.post.value, later.post.value)
}

// The topic's deliveries, and as few others as it takes to break no promise of order.
fn needed_for(contract: Contract, topic: Str, pending: [Pending]) -> List<Pending> {
  var needed = pending.filter(each => each.message.post.topic == topic)
  loop {
    wider = pending.filter(each => {
      needed.has(each) or needed.any(later => comes_before(contract, each, later.message))
    })

    if wider.size == needed.size { return needed }
    needed = wider
  }
}

// Five messages with the keys a, a, b, b and c, and a flush. Message 1 has the liberties.
fn sample(duplicates: contract.Duplicates, oddities: [(Kind, Int, Size)]) -> Text {
  var owed = List<Event>()
  for at, key in ["a", "a", "b", "b", "c"] {
    post = Frozen.of(Post { publisher: "p", topic: "t", key, payload: "" })
    owed.push(:message(Message { id: at + 1, post }))
  }

  taken = oddities.map(((kind, wait, copies)) => Liberty {
    subscriber: "ann",
    message_id: 1,
    oddity: Oddity { kind, wait, copies },
  })

  by_key = Contract { order: [Scope { fields: [:key] }], duplicates, losses: :allowed }
  of(by_key, owed + [Event.flushed], taken).map(ids => ids.map(id => "{id}").join(" ")).join("|")
}

test "the timetable agrees with some that were worked out by hand" {
  expect sample(:forbidden, []) == "1|2|3|4|5|"
  expect sample(:forbidden, [(:drop, 0, 0)]) == "|2|3|4|5|"
  expect sample(:forbidden, [(:delay, 2, 0)]) == "||1 2 3|4|5|"
  expect sample(:forbidden, [(:stall, 9, 0)]) == "||3|4|5|1 2"
  expect sample(:unordered, [(:repeat, 0, 2)]) == "1 1 1|2|3|4|5|"
  expect sample(:unordered, [(:delay, 1, 0), (:echo, 2, 1)]) == "|1 2|3|1 4|5|"
  expect sample(:ordered, [(:delay, 1, 0), (:echo, 2, 1)]) == "|1|3|1 2 4|5|"
}
