// The lines that clients send and receive. README.md describes them.
import ./bisection { Verdict }
import ./contract { Contract }
import ./liberty { Liberty, Pattern, Switches }
import ./message { Message, Name, Post, max_name_size }
import ./run { Event, Refusal }

const no_key = "-"
const plain_in_shell = ascii_set_where(c => c.is_letter() or c.is_digit() or "_-.:/@".has(c))

// A command's first word, and the form that its usage error gives.
pub table Verb | form: Str {
  publish      | "publish PUBLISHER TOPIC KEY [PAYLOAD]"
  subscribe    | "subscribe NAME TOPIC..."
  resume       | "resume NAME COUNT"
  flush        | "flush [TOPIC]"
  report       | "report"
  replay       | "replay [SUBSCRIBER:MESSAGE:KIND...]"
  search       | "search"
  verdict      | "verdict N pass|fail"
}

pub type Command =
  | publish(Post)
  | subscribe(name: Name, topics: Set<Text>)
  | resume(name: Name, position: Size)
  | flush
  | flush_topic(Name)
  | report
  | replay(off: List<Pattern>)
  | search
  | verdict(trial: Size, verdict: Verdict)

// As much of a command as the start of its line tells. A subscribe has its subscriber's name.
pub data Opening { verb: Verb, name: Text? = none }

pub fn Command.opening(self) -> Opening {
  match self {
    :publish(_) => Opening { verb: :publish }
    :subscribe(name, _) => Opening { verb: :subscribe, name }
    :resume(_, _) => Opening { verb: :resume }
    :flush | :flush_topic(_) => Opening { verb: :flush }
    :report => Opening { verb: :report }
    :replay(_) => Opening { verb: :replay }
    :search => Opening { verb: :search }
    :verdict(_, _) => Opening { verb: :verdict }
  }
}

pub type BadLine = not_text | unknown_command | bad_name | wildcard_name | usage(Text)

pub fn BadLine.reason(self) -> Text {
  match self {
    :not_text => "a line must be UTF-8, with no carriage return inside it"
    :unknown_command => "unknown command"
    :bad_name => "a name must be 1 to {max_name_size} bytes, with no control characters"
    :wildcard_name => "a subscriber can't be named {liberty.wildcard}"
    :usage(form) => "usage: {form}"
  }
}

// Why the broker turns down a command that the run itself might have taken.
pub type Denial = second_subscriber | out_of_memory

pub fn Denial.reason(self) -> Text {
  match self {
    :second_subscriber => "this connection already has a subscriber"
    :out_of_memory => "out of memory"
  }
}

pub fn parse_command(line: [u8]) -> Command fails BadLine {
  text = line.utf8() else fail BadLine.not_text

  // Many clients end a line at a carriage return, so a payload with one could forge a delivery.
  if text.has('\r') { fail BadLine.not_text }
  if text.strip_prefix("publish ") is some(rest) { return :publish(parse_post(rest)) }

  (verb, words) = split_verb(text) else fail BadLine.unknown_command
  match (verb, words[..]) {
    (:subscribe, [name, ..]) if name == liberty.wildcard => fail BadLine.wildcard_name
    (:subscribe, [name, _, ..]) => :subscribe(parse_name(name), parse_topics(words[1..]))
    (:resume, [name, count]) if parse_count(count) is some(size) => :resume(parse_name(name), size)
    (:flush, []) => :flush
    (:flush, [word]) if Name.of(word) is some(topic) => :flush_topic(topic)
    (:report, []) => :report
    (:search, []) => :search
    (:replay, _) => :replay(words.map(word => parse_pattern(word)))
    (:verdict, [number, word])
      if parse_count(number) is some(trial) and Verdict.from_name(word) is some(verdict) =>
        :verdict(trial, verdict)
    else => fail BadLine.usage(verb.form)  // A publish gets here if it's spaced wrongly.
  }
}

// Looks at just enough of a line for a verb and the longest name, and checks nothing else.
pub fn parse_opening(start: [u8]) -> Opening? {
  text = start.first_items(2 * max_name_size).utf8_lossy()
  (verb, words) = try split_verb(text)
  Opening { verb, name: if verb is :subscribe { words.first() } else { none } }
}

// Returns a line's verb, and the words that follow it.
fn split_verb(text: Str) -> (Verb, List<Str>)? {
  var words = text.words().list()
  verb = try Verb.from_name(try words.first())
  words.remove(0)
  (verb, words)
}

fn parse_name(word: Str) -> Name { Name.of(word) else fail BadLine.bad_name }

fn parse_count(word: Str) -> Size? { Size.of(try word.parse_digits(10)) }

fn parse_pattern(word: Str) -> Pattern {
  Pattern.read(word) else fail BadLine.usage("replay [SUBSCRIBER:MESSAGE:KIND...]")
}

fn parse_topics(words: [Str]) -> Set<Text> {
  var topics = Set<Text>()
  for word in words { topics.add(parse_name(word)) }
  topics
}

// The payload is the rest of the line, with its spaces as they are.
fn parse_post(arguments: Str) -> Post {
  (publisher, after_publisher) = arguments.cut(' ')
  (topic, after_topic) = (after_publisher else "").cut(' ')
  (key, payload) = (after_topic else "").cut(' ')
  if key.is_empty() { fail BadLine.usage(Verb.publish.form) }
  Post {
    publisher: parse_name(publisher),
    topic: parse_name(topic),
    key: if key == no_key { none } else { parse_name(key) },
    payload: payload else "",
  }
}

// The payload is a piece of its own, so that a large one needn't be copied for each subscriber.
pub fn write_event<E>(event: Event, write: fn(Str) fails E) {
  match event {
    :message(message) => {
      post = message.post
      gap = if post.payload.is_empty() { "" } else { " " }
      write("message {message.id} {post.publisher} {post.topic} {post.key else no_key}{gap}")
      write(post.payload)
      write("\n")
    }
    :flushed => write("flushed\n")
    :flushed_topic(topic) => write("flushed {topic.value}\n")
  }
}

// The first line of a report has the options that repeat its run. It's written in pieces, since a
// trial's may name most of the run's liberties.
pub fn write_heading<E>(contract: Contract, seed: u64, switches: Switches, write: fn(Str) fails E) {
  order = contract.order.map(scope => " --order {scope}").join("")
  freedoms = "--duplicates {contract.duplicates.name} --losses {contract.losses.name}"
  write("report --seed {seed}{order} {freedoms}")

  // Without the `=`, a name that begins with a dash would be read as an option.
  for pattern in switches.only { write(" --only={shell_word(pattern)}") }
  for pattern in switches.off { write(" --off={shell_word(pattern)}") }
  write("\n")
}

// Only the subscriber's name calls for quotes, and a wildcard doesn't.
fn shell_word(pattern: Pattern) -> Text {
  word = "{pattern}"
  if (pattern.subscriber else "").bytes.all(byte => plain_in_shell.has(byte)) { return word }
  "'{word.replace("'", `'\''`)}'"
}

pub fn report_line(entry: Liberty) -> Text {
  liberty_line(if entry.is_off { "off" } else { "taken" }, entry)
}

pub fn blame_line(entry: Liberty) -> Text { liberty_line("blame", entry) }

fn liberty_line(label: Str, entry: Liberty) -> Text {
  wait = if entry.oddity.wait > 0 { " wait={entry.oddity.wait}" } else { "" }
  copies = if entry.oddity.copies > 0 { " copies={entry.oddity.copies}" } else { "" }
  "{label} {entry.id()}{wait}{copies}\n"
}

pub fn refusal_reason(refusal: Refusal) -> Text {
  match refusal {
    :name_taken => "that name has already subscribed"
    :other_topics => "that name had other topics in the replayed input"
    :no_such_subscriber => "that name hasn't subscribed"
    :past_the_end => "that stream doesn't have so many lines"
    :no_such_liberty(pattern) => "no liberty matches {pattern}"
    :full => "the run is full"
    :replayed => "the run was replayed"
    :not_flushed => "flush first"
    :searching => "a search is going on"
    :no_such_trial => "no such trial"
  }
}
