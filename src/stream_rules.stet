// What it means for a stream to obey its contract, and why every Stream does.
part of stream

// All that `offer` and the flushes have returned.
pub spec fn Stream.released(self) -> [Message] { messages(@sent) }

// All that they have yet to return.
pub spec fn Stream.holding(self) -> [Message] { messages(@held) }

// This holds at every moment, for any plans.
pub proof fn obeys_its_contract(stream: Stream) {
  spec contract = stream.contract.value
  spec got = stream.released()

  // Nothing is made up or altered.
  claim every message in got { stream.offered.has(message) }

  // Nothing is lost, unless that's allowed.
  claim if contract.losses is :forbidden and stream.holding().is_empty() {
    every message in stream.offered { got.has(message) }
  }

  // Nothing comes twice, unless that's allowed.
  claim if contract.duplicates is :forbidden {
    every j in 0..got.size {
      every i in 0..j { got[i].id != got[j].id }
    }
  }

  // Nothing comes out of its promised order, except an unordered duplicate.
  claim every j in 0..got.size {
    every i in 0..j {
      if got[i].id > got[j].id and promises_order(contract, got[j].post.value, got[i].post.value) {
        contract.duplicates is :unordered and any k in 0..j { got[k] == got[j] }
      }
    }
  }
}

spec fn messages(line: [Delivery]) -> [Message] { line.map(delivery => delivery.message) }

spec fn carries(line: [Delivery], message: Message) -> Bool {
  any delivery in line { delivery.message == message }
}

spec fn may_overtake(contract: Contract, message: Message, other: Delivery) -> Bool {
  (other.is_copy and contract.duplicates is :unordered)
    or not promises_order(contract, other.message.post.value, message.post.value)
}

// A line is a stream's deliveries: those that were sent, and then those that are held.
spec fn keeps_order(contract: Contract, line: [Delivery]) -> Bool {
  every j in 0..line.size {
    every i in 0..j {
      line[i].message.id <= line[j].message.id or may_overtake(contract, line[i].message, line[j])
    }
  }
}

// A delivery is marked as a copy just if it is one, and then the contract allows it.
spec fn marks_copies(contract: Contract, line: [Delivery]) -> Bool {
  every j in 0..line.size {
    if line[j].is_copy {
      contract.duplicates is not :forbidden and any i in 0..j { line[i].message == line[j].message }
    } else {
      every i in 0..j { line[i].message.id != line[j].message.id }
    }
  }
}

// Nothing of the topic is left, and all that was held has either gone or is still held. A message
// of another topic has gone only if it was promised ahead of one that has gone too.
pub spec fn settles_topic(was: Stream, now: Stream, topic: Name, gone: [Message]) -> Bool {
  (every message in now.holding() { message.post.topic != topic })
    and is_permutation(gone + now.holding(), was.holding())
    and are_promised_first(was.contract.value, gone, topic)
}

spec fn are_promised_first(contract: Contract, gone: [Message], topic: Name) -> Bool {
  every message in gone {
    message.post.topic == topic or any later in gone {
      message.id < later.id and promises_order(contract, message.post.value, later.post.value)
    }
  }
}

proof fn needed_are_promised(contract: Contract, going: [Delivery], topic: Name) {
  require are_needed(contract, going, topic)
  claim are_promised_first(contract, messages(going), topic)
}

// Each is of the topic, or has to come before another of them.
spec fn are_needed(contract: Contract, going: [Delivery], topic: Name) -> Bool {
  every delivery in going {
    delivery.message.post.topic == topic or any later in going {
      delivery.message.id < later.message.id and not may_overtake(contract, later.message, delivery)
    }
  }
}

// The line has the same deliveries as the original, in an order that the contract allows.
spec fn may_replace(contract: Contract, line: [Delivery], original: [Delivery]) -> Bool {
  keeps_order(contract, line) and marks_copies(contract, line) and is_permutation(line, original)
}

// A delivery can be moved behind those that it doesn't block, but a first one not behind its copy.
proof fn can_stay_behind(
  contract: Contract,
  front: [Delivery],
  delivery: Delivery,
  going: [Delivery],
  back: [Delivery],
) {
  spec was = front + [delivery] + going + back
  spec now = front + going + [delivery] + back

  require keeps_order(contract, was), marks_copies(contract, was)
  require every later in going {
    (later.message.id != delivery.message.id or delivery.is_copy)
      and (later.message.id < delivery.message.id
        or may_overtake(contract, later.message, delivery))
  }

  claim may_replace(contract, now, was)
}
