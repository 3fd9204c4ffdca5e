// What publishers send and subscribers receive.

pub const max_name_size = 255

// The name of a publisher, a subscriber, a topic or a key.
pub type Name = Text where is_name(it)

pub fn is_name(text: Str) -> Bool {
  1 <= text.size <= max_name_size and text.bytes.all(byte => byte > ' ' and byte != 127)
}

// A message as its publisher gives it.
pub data Post { publisher: Name, topic: Name, key: Name?, payload: Text }

pub fn Post.size(self) -> Int {
  @publisher.size + @topic.size + (@key?.size else 0) + @payload.size
}

// Ids count up from 1, in the order that the broker accepts posts. Copies share their post.
pub data Message { id: Int, post: Frozen<Post> }
