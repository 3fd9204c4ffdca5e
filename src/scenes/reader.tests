// Reads the broker's lines as README.md gives them, without any of its code.
import ../liberty { Liberty }
import ../message { Message, Post }
import ../oddity { Kind, Oddity }
import ../run { Event }

pub fn read_event(line: Str) -> Event? {
  if line == "flushed" { return :flushed }
  if line.strip_prefix("flushed ") is some(topic) { return :flushed_topic(Frozen.of(topic)) }
  fields = line.split(' ').list()
  ["message", id, publisher, topic, key, ..] = fields else return none
  post = Post {
    publisher,
    topic,
    key: if key == "-" { none } else { key },
    payload: fields[5..].join(" "),
  }

  :message(Message { id: try id.to_int(), post: Frozen.of(post) })
}

pub fn read_liberty(line: Str) -> Liberty? {
  words = line.words().list()
  ["taken", id, ..] = words else return none
  parts = id.split(':').list()
  [subscriber, message_id, kind] = parts else return none
  wait_text = words.filter_map(word => word.strip_prefix("wait=")).first() else "0"
  copies_text = words.filter_map(word => word.strip_prefix("copies=")).first() else "0"
  Liberty {
    subscriber,
    message_id: try message_id.to_int(),
    oddity: Oddity {
      kind: try Kind.from_name(kind),
      wait: try wait_text.to_int(),
      copies: try copies_text.to_int(),
    },
  }
}
