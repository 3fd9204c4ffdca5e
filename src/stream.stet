// One subscriber's deliveries. A plan proposes what happens to each message, and the stream follows
// it as far as the contract allows, so no plan can put messages out of their promised order.
//
// Time is counted in the messages that have been offered, since a clock wouldn't repeat.
import ./contract { Contract }
import ./message { Message }

pub const max_wait = 1024

// A number of later messages to wait for.
pub type Wait = Int where 0 <= it <= max_wait

// The default plan delivers a message once, at once.
pub data Plan {
  is_lost: Bool = false,
  wait: Wait = 0,
  copies: List<Wait> = [],  // how long each copy waits after the first delivery
}

pub fn Plan.is_legal(self, contract: Contract) -> Bool {
  (not @is_lost or contract.losses is :allowed)
    and (@copies.is_empty() or contract.duplicates is not :forbidden)
}

data Delivery {
  message: Message,
  due: Int,         // It goes out just ahead of the offer that has this number.
  is_pinned: Bool,  // Later messages of its scope have to stay behind it.
}

pub type Stream {
  contract: Frozen<Contract>,
  next_offer: Int = 0,
  held: List<Delivery> = [],  // in the order that they'll go out
}

pub fn Stream.new(contract: Frozen<Contract>) -> Stream { Stream { contract } }

// Takes the subscriber's next message, and returns the deliveries that are now due.
pub fn Stream.offer(edit self, message: Message, plan: Plan) -> List<Message> {
  require plan.is_legal(@contract.value)

  number = @next_offer
  @next_offer += 1
  if not plan.is_lost {
    wanted = if plan.wait == 0 { number } else { @next_offer + plan.wait }
    due = @hold_first(message, wanted)
    for wait in plan.copies { @hold_copy(message, due, wait) }
  }

  @release(@first_due_after(@next_offer, from: 0))
}

// Returns every delivery that was still held.
pub fn Stream.flush(edit self) -> List<Message> { @release(@held.size) }

// Returns when the message is due, which is later than was wanted if it has to follow another.
fn Stream.hold_first(edit self, message: Message, wanted: Int) -> Int {
  from = @first_legal_place(message)
  due = if from == 0 { wanted } else { max(wanted, @held[from - 1].due) }
  @held.insert(@first_due_after(due, from), Delivery { message, due, is_pinned: true })
  due
}

fn Stream.hold_copy(edit self, message: Message, first_due: Int, wait: Wait) {
  due = if wait == 0 { first_due } else { max(first_due, @next_offer) + wait }
  is_pinned = @contract.duplicates is not :unordered
  @held.insert(@first_due_after(due, from: 0), Delivery { message, due, is_pinned })
}

// The place just behind the last delivery that `message` may not overtake.
fn Stream.first_legal_place(self, message: Message) -> Int {
  blocker = @held.find_last_where(
    other => other.is_pinned
      and @contract.value.orders(other.message.post.value, message.post.value)
  ) else return 0
  blocker + 1
}

fn Stream.first_due_after(self, due: Int, from: Int) -> Int {
  from + @held[from..].partition_point(delivery => delivery.due <= due)
}

fn Stream.release(edit self, count: Int) -> List<Message> {
  released = @held[..count].map(delivery => delivery.message)
  @held.remove_range(0, count)
  released
}
