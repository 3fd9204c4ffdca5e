import shlex

test "a payload keeps its spaces, and may be left out" {
  expect parse_command("publish shop orders k1  two  words ")
    == :publish(Post { publisher: "shop", topic: "orders", key: "k1", payload: " two  words " })
  expect parse_command("publish shop orders -")
    == :publish(Post { publisher: "shop", topic: "orders", key: none, payload: "" })
}

test "a malformed post is refused" {
  expect parse_command("publish shop orders") fails :usage(_)
  expect parse_command("publish shop  orders k1") fails :bad_name
  expect parse_command("publish shop or\tders k1") fails :bad_name
  expect parse_command("publish shop orders {"k".repeat(256)}") fails :bad_name
  expect parse_command("publish shop orders k1 a\rflushed") fails :not_text
  expect parse_command([0xff]) fails :not_text
}

test "a subscription needs a topic, and counts each once" {
  expect parse_command("subscribe ann") fails :usage(_)
  expect parse_command("subscribe ann a b a") == parse_command("subscribe ann b a")
}

test "a subscriber can't have a name that would match everyone's liberties" {
  expect parse_command("subscribe * orders") fails :wildcard_name
}

test "a resume needs a count that's in range" {
  expect parse_command(
    "resume ann {each("", "-1", "x", "1 2", "99999999999999999999")}"
  ) fails :usage(_)
}

test "a verdict needs a trial's number, and then pass or fail" {
  expect parse_command("verdict 12 fail") == :verdict(12, :fail)
  rest = each("", "1", "pass", "pass 1", "-1 pass", "x fail", "1 PASS", "1 maybe", "1 pass now")
  expect parse_command("verdict {rest}") fails :usage(_)
}

test "a flush may name one topic, which has to be a name" {
  topic = each("mail", "*", "-", "thé", "t".repeat(255))
  expect parse_command("flush {topic}") == :flush_topic(topic)
  expect parse_command("flush ") == :flush

  rest = each("orders mail", "or\tders", "a\u{1}", "\u{7f}", "t".repeat(256))
  expect parse_command("flush {rest}") fails :usage("flush [TOPIC]")
}

test "a usage error gives the form of its command, however the line is spaced" {
  form = each(
    "flush [TOPIC]",
    "report",
    "publish PUBLISHER TOPIC KEY [PAYLOAD]",
    "subscribe NAME TOPIC...",
    "resume NAME COUNT",
    "replay [SUBSCRIBER:MESSAGE:KIND...]",
    "search",
    "verdict N pass|fail",
  )
  verb = form.cut(' ').0
  rest = if verb == "flush" { "right now" } else { "now" }
  line = "{each("", " ", "\t")}{verb}{each(" ", "  ", "\t")}{rest}"
  expect parse_command(line) fails :usage(given) and given == form
}

test "no line makes the parser panic" (rest: List<u8>) {
  verb =
    each("", "publish ", "subscribe ", "resume ann ", "flush ", "replay ", "verdict ", "verdict 1 ")
  _ = parse_command(concat([verb, rest])) catch _ { return }
}

test "a pattern is quoted just if its name has more than letters, digits and _-.:/@" {
  plain = "abcdefghijklmnopqrstuvwxyzABCDEFGHIJKLMNOPQRSTUVWXYZ0123456789_-.:/@"
  character = "{Char(u8(each(33..256)))}"
  word = shell_word(Pattern { subscriber: "a{character}", message_id: none, kind: none })
  expect (word == "a{character}:*:*") == plain.contains(character)
  expect shlex.split(word) == ["a{character}:*:*"]
}
