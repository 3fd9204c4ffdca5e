fn matches(text: Str) -> Bool {
  echo = Oddity { kind: :echo, wait: 1, copies: 1 }
  entry = Liberty { subscriber: "host:80", message_id: 7, oddity: echo }
  entry.matching_patterns().has(Pattern.read(text) else panic("not a pattern"))
}

test "each part of a pattern matches itself, or anything if it's a wildcard" {
  text = "{each("host:80", "*")}:{each("7", "*")}:{each("echo", "*")}"
  expect matches(text)
  expect Pattern.read(text).map(pattern => "{pattern}") == text
}

test "a pattern that differs in any part doesn't match" {
  expect not matches(each("host:7:echo", "host:80:8:echo", "host:80:7:drop", "*:*:ghost"))
}

test "a malformed pattern is refused" {
  expect Pattern.read(each("", "echo", "7:echo", ":7:echo", "a:0:echo", "a:x:echo", "a:7:x"))
    is none
}
