// What it means for a stream to obey its contract, and why every Stream does.
part of stream

// All that `offer` and `flush` have returned.
pub spec fn Stream.released(self) -> [Message] { messages(@sent) }

// All that they have yet to return.
pub spec fn Stream.holding(self) -> [Message] { messages(@held) }

// This holds at every moment, for any plans.
pub proof fn obeys_its_contract(stream: Stream) {
  spec contract = stream.contract.value
  spec got = stream.released()

  // Nothing is made up or altered.
  claim every message in got { stream.offered.has(message) }

  // Nothing is lost, unless that's allowed.
  claim if contract.losses is :forbidden and stream.holding().is_empty() {
    every message in stream.offered { got.has(message) }
  }

  // Nothing comes twice, unless that's allowed.
  claim if contract.duplicates is :forbidden {
    every j in 0..got.size {
      every i in 0..j { got[i].id != got[j].id }
    }
  }

  // Nothing comes out of its promised order, except an unordered duplicate.
  claim every j in 0..got.size {
    every i in 0..j {
      if got[i].id > got[j].id and promises_order(contract, got[j].post.value, got[i].post.value) {
        contract.duplicates is :unordered and any k in 0..j { got[k] == got[j] }
      }
    }
  }
}

spec fn messages(line: [Delivery]) -> [Message] { line.map(delivery => delivery.message) }

spec fn carries(line: [Delivery], message: Message) -> Bool {
  any delivery in line { delivery.message == message }
}

spec fn may_overtake(contract: Contract, message: Message, other: Delivery) -> Bool {
  (other.is_copy and contract.duplicates is :unordered)
    or not promises_order(contract, other.message.post.value, message.post.value)
}

// A line is a stream's deliveries: those that were sent, and then those that are held.
spec fn keeps_order(contract: Contract, line: [Delivery]) -> Bool {
  every j in 0..line.size {
    every i in 0..j {
      line[i].message.id <= line[j].message.id or may_overtake(contract, line[i].message, line[j])
    }
  }
}

// A delivery is marked as a copy just if it is one, and then the contract allows it.
spec fn marks_copies(contract: Contract, line: [Delivery]) -> Bool {
  every j in 0..line.size {
    if line[j].is_copy {
      contract.duplicates is not :forbidden and any i in 0..j { line[i].message == line[j].message }
    } else {
      every i in 0..j { line[i].message.id != line[j].message.id }
    }
  }
}
