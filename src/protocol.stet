// The lines that clients send and receive. README.md describes them.
import ./message { Name, Post, max_name_size }

const no_key = "-"

pub type Command = publish(Post)
pub type BadLine = not_text | unknown_command | bad_name | usage(Text)

pub fn BadLine.reason(self) -> Text {
  match self {
    :not_text => "a line must be UTF-8, with no carriage return inside it"
    :unknown_command => "unknown command"
    :bad_name => "a name must be 1 to {max_name_size} bytes, with no control characters"
    :usage(form) => "usage: {form}"
  }
}

pub fn parse_command(line: [u8]) -> Command fails BadLine {
  text = line.utf8() else fail BadLine.not_text

  // Many clients end a line at a carriage return, so a payload with one could forge a delivery.
  if text.has('\r') { fail BadLine.not_text }
  (verb, rest) = text.cut(' ')
  arguments = rest else ""
  match verb {
    "publish" => :publish(parse_post(arguments))
    else => fail BadLine.unknown_command
  }
}

fn parse_name(word: Str) -> Name { Name.of(word) else fail BadLine.bad_name }

// The payload is the rest of the line, with its spaces as they are.
fn parse_post(arguments: Str) -> Post {
  (publisher, after_publisher) = arguments.cut(' ')
  (topic, after_topic) = (after_publisher else "").cut(' ')
  (key, payload) = (after_topic else "").cut(' ')
  if key.is_empty() { fail BadLine.usage("publish PUBLISHER TOPIC KEY [PAYLOAD]") }
  Post {
    publisher: parse_name(publisher),
    topic: parse_name(topic),
    key: if key == no_key { none } else { parse_name(key) },
    payload: payload else "",
  }
}
