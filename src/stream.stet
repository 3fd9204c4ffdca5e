// One subscriber's deliveries. A plan proposes what happens to each message, and the stream follows
// it as far as the contract allows, so no plan can put messages out of their promised order.
//
// Time is counted in the messages that have been offered, since a clock wouldn't repeat.
part stream_rules

import ./contract { Contract, promises_order }
import ./message { Message, Name }

pub const max_wait = 1024

// A number of later messages to wait for.
pub type Wait = Int where 0 <= it <= max_wait

// The default plan delivers a message once, at once.
pub data Plan {
  is_lost: Bool = false,
  wait: Wait = 0,
  copies: List<Wait> = [],  // how long each copy waits after the first delivery
}

pub fn Plan.is_legal(self, contract: Contract) -> Bool {
  (not @is_lost or contract.losses is :allowed)
    and (@copies.is_empty() or contract.duplicates is not :forbidden)
}

data Delivery {
  message: Message,
  due: Int,  // It goes out just ahead of the offer that has this number.
  is_copy: Bool,
}

// Whether a message that was published later has to come after this delivery.
fn Delivery.blocks(self, later: Message, contract: Contract) -> Bool {
  is_free = @is_copy and contract.duplicates is :unordered
  not is_free and contract.orders(@message.post.value, later.post.value)
}

pub type Stream {
  pub readonly contract: Frozen<Contract>,
  next_offer: Int = 0,
  pub readonly last_id: Int = 0,
  held: List<Delivery> = [],  // in the order that they'll go out
  pub readonly offered: ProofOnly<List<Message>> = proof_only([]),
  sent: ProofOnly<List<Delivery>> = proof_only([]),
}
  claim keeps_order(@contract.value, @sent + @held)
  claim marks_copies(@contract.value, @sent + @held)
  claim every message in @offered { message.id <= @last_id }
  claim every a in @offered {
    every b in @offered { a.id != b.id or a == b }
  }
  claim every delivery in @sent + @held { @offered.has(delivery.message) }
  claim if @contract.losses is :forbidden {
    every message in @offered { carries(@sent + @held, message) }
  }

pub fn Stream.new(contract: Frozen<Contract>) -> Stream { Stream { contract } }

pub fn Stream.held_count(self) -> Size { @held.size }

pub fn Stream.holds_topic(self, topic: Name) -> Bool {
  claim result == any message in @holding() { message.post.topic == topic }

  @held.any(delivery => delivery.message.post.topic == topic)
}

// Takes the subscriber's next message, and returns the deliveries that are now due.
pub fn Stream.offer(edit self, message: Message, plan: Plan) -> List<Message> {
  // The first is tested at run time, so it stops a caller that's never proved, such as a test. The
  // second never runs, but makes `stet prove` refuse any caller that could fail the first.
  require plan.is_legal(@contract.value), message.id > @last_id
  proved require plan.is_legal(@contract.value), message.id > @last_id

  claim @contract == old @contract and @last_id == message.id
  claim @offered == old @offered + [message]
  claim @released() == (old self).released() + result

  // Nothing comes back once it's no longer held.
  claim every each in result + @holding() { each == message or (old self).holding().has(each) }

  // It takes no liberty that wasn't planned.
  claim if (old self).holding().is_empty() and plan == Plan {} {
    result == [message] and @holding().is_empty()
  }

  number = @next_offer
  @next_offer += 1
  if plan.is_lost {
    @last_id = message.id
    @offered = proof_only(@offered + [message])
  } else {
    first = @hold_first(message, if plan.wait == 0 { number } else { @next_offer + plan.wait })
    for wait in plan.copies {
      invariant every delivery in @held {
        delivery.message == message or carries(old @held, delivery.message)
      }

      @hold_copy(first, wait)
    }
  }

  @release(@first_due_after(@next_offer, from: 0))
}

// Returns every delivery that was still held.
pub fn Stream.flush(edit self) -> List<Message> {
  claim @contract == old @contract and @last_id == old @last_id and @offered == old @offered
  claim @released() == (old self).released() + result
  claim result == (old self).holding() and @holding().is_empty()
  claim if @contract.losses is :forbidden {
    every message in @offered { @released().has(message) }
  }

  @release(@held.size)
}

// Returns the topic's held deliveries, and those that the contract puts ahead of them. The rest are
// due when they were.
pub fn Stream.flush_topic(edit self, topic: Name) -> List<Message> {
  claim @contract == old @contract and @last_id == old @last_id and @offered == old @offered
  claim @released() == (old self).released() + result
  claim settles_topic(old self, self, topic, result)

  (going, staying) = @split_for_topic(topic)
  proof needed_are_promised(@contract.value, going, topic)
  @held = going + staying
  @release(going.size)
}

// Returns the deliveries that have to go for none of the topic's to be left, and then the others.
// Each part keeps its order.
fn Stream.split_for_topic(self, topic: Name) -> (List<Delivery>, List<Delivery>) {
  claim may_replace(@contract.value, @sent + result.0 + result.1, @sent + @held)
  claim are_needed(@contract.value, result.0, topic)
  claim every delivery in result.1 { delivery.message.post.topic != topic }

  // No delivery is added, lost or given another time.
  claim is_permutation(result.0 + result.1, @held)

  // A delivery can only block those behind it, so one pass from the back finds whole chains.
  var going = List<Delivery>(), staying = List<Delivery>()
  for at, delivery in reverse @held {
    invariant may_replace(
      @contract.value,
      @sent + @held[..at] + going.reversed() + staying.reversed(),
      @sent + @held,
    )
    invariant are_needed(@contract.value, going, topic)
    invariant every other in going { @offered.has(other.message) }
    invariant every other in staying { other.message.post.topic != topic }
    invariant is_permutation(going + staying, @held[at..])

    is_needed = delivery.message.post.topic == topic or going.any(later => {
      delivery.message.id < later.message.id and delivery.blocks(later.message, @contract.value)
    })

    if is_needed {
      going.push(delivery)
    } else {
      // Whatever needs a copy needs its first delivery too, so that can't be left behind.
      prove @offered.has(delivery.message)
      prove every later in going {
        later.message.id != delivery.message.id or later.message == delivery.message
      }

      prove every later in going { later.message.id != delivery.message.id or delivery.is_copy }
      proof can_stay_behind(
        @contract.value,
        @sent + @held[..at],
        delivery,
        going.reversed(),
        staying.reversed(),
      )
      staying.push(delivery)
    }
  }

  going.reverse()
  staying.reverse()
  (going, staying)
}

// Returns the message's place. It's due later than was wanted if it has to follow another.
fn Stream.hold_first(edit self, message: Message, wanted: Int) -> Int {
  proved require message.id > @last_id
  claim 0 <= result < @held.size
  claim @offered == old @offered + [message]

  from = @first_legal_place(message)
  due = if from == 0 { wanted } else { max(wanted, @held[from - 1].due) }
  place = @first_due_after(due, from)
  delivery = Delivery { message, due, is_copy: false }
  @held.insert(place, delivery)
  @last_id = message.id
  @offered = proof_only(@offered + [message])
  place
}

// Holds a copy of the newest message, which is at `first`. Any place behind that is legal, since
// the copy overtakes nothing there that the first delivery hasn't.
fn Stream.hold_copy(edit self, first: Int, wait: Wait) {
  proved require @contract.duplicates is not :forbidden
  proved require 0 <= first < @held.size and @held[first].message.id == @last_id
  claim @held.size == old @held.size + 1 and @held[first] == old @held[first]

  original = @held[first]
  due = if wait == 0 { original.due } else { max(original.due, @next_offer) + wait }
  place = @first_due_after(due, from: first + 1)
  delivery = Delivery { message: original.message, due, is_copy: true }
  @held.insert(place, delivery)
}

// The place just behind the last delivery that `message` may not overtake.
fn Stream.first_legal_place(self, message: Message) -> Int {
  claim 0 <= result <= @held.size
  claim every at in result..@held.size { may_overtake(@contract.value, message, @held[at]) }

  blocker = @held.find_last_where(other => other.blocks(message, @contract.value)) else return 0
  blocker + 1
}

fn Stream.first_due_after(self, due: Int, from: Int) -> Int {
  claim from <= result <= @held.size

  from + @held[from..].partition_point(delivery => delivery.due <= due)
}

fn Stream.release(edit self, count: Int) -> List<Message> {
  claim messages(@sent) == messages(old @sent) + result
  claim result == messages((old @held)[..count]) and @held == (old @held)[count..]
  claim result + messages(@held) == messages(old @held)

  released = @held[..count].map(delivery => delivery.message)
  @sent = proof_only(@sent + @held[..count])
  @held.remove_range(0, count)
  released
}
