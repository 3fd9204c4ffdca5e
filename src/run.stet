// One run of the broker: all that it has been told, and all that it has done about it.
import shared_state { Queue, Visitor }
import ./message { Message, Post }

pub type Run { messages: Queue<Message> = Queue() }

pub fn Run.new() -> Run { Run {} }

pub fn Run.visit_tables(edit self, edit visitor: Visitor) { @messages.visit(edit visitor) }

// Returns the new message's id.
pub fn Run.publish(edit self, post: Frozen<Post>) -> Int {
  id = @messages.size() + 1
  @messages.push_back(Message { id, post })
  id
}
