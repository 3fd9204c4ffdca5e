// Holds generated runs to the judge and the timetable, going only by what comes on the sockets.
import server/scenarios
import ../contract { Contract, Duplicates, Losses, Scope }
import ../judge
import ../main { receive, send, with_server }
import ../message { Message, Post }
import ../run { Event }
import ../samples { Step, post_of }
import ../timetable
import ./reader { read_event, read_liberty }

table Guest | topics: [Str] {
  ann       | ["a", "b"]
  bob       | ["a"]
  cy        | ["b", "c"]
}

table Body | text: Str {
  empty    | ""
  spaced   | " two  words "
  foreign  | "thé 茶"
  tricky   | "flushed"
}

type SocketStep = Step<Guest, Body>
type SocketSteps = List<SocketStep> where it.size <= 40

// What a subscriber is owed, and what came on its connection after each of those commands.
data Inbox { owed: List<Event> = [], batches: List<List<Event>> = [] }

fn Inbox.collect(edit self, guest: Guest, owed: Event) {
  @owed.push(owed)
  lines = receive(guest.name).lines()
  @batches.push(lines.map(line => read_event(line) else panic("not an event")))
}

test "what comes on each socket obeys the contract, and comes when the report says" (
  scopes: List<Scope>,
  duplicates: Duplicates,
  losses: Losses,
  seed: u64,
  steps: SocketSteps,
) with scenarios {
  order = scopes.filter(scope => not scope.fields.is_empty())  // An empty one can't be written.
  contract = Contract { order, duplicates, losses }
  flags = order.map(scope => "--order {scope.fields.map(field => field.name).join("+")} ").join("")
  with_server("{flags}--duplicates {duplicates.name} --losses {losses.name} --seed {seed}", () => {
    var posts = List<Post>(), inboxes = Map<Guest, Inbox>()
    for step in [SocketStep.subscribe(:ann)] + steps + [SocketStep.flush] {
      match step {
        :subscribe(guest) => if not inboxes.has(guest) {
          expect send(guest.name, "subscribe {guest.name} {guest.topics.join(" ")}\n") == "ok\n"
          inboxes[guest] = Inbox {}
        }
        :flush => {
          expect send("shop", "flush\n").starts_with("ok ")
          for guest in inboxes.keys() { inboxes[guest].collect(guest, :flushed) }
        }
        :flush_topic(topic) => {
          expect send("shop", "flush {topic.name}\n").starts_with("ok ")
          event = Event.flushed_topic(Frozen.of(topic.name))
          for guest in inboxes.keys() {
            if guest.topics.has(topic.name) { inboxes[guest].collect(guest, event) }
          }
        }
        :publish(publisher, topic, key, body) => {
          post = post_of(publisher, topic, key, body.text)
          posts.push(post)
          command = "publish {publisher.name} {topic.name} {key?.name else "-"} {body.text}\n"
          expect send("shop", command) == "ok {posts.size}\n"
          event = Event.message(Message { id: posts.size, post: Frozen.of(post) })
          for guest in inboxes.keys() {
            if guest.topics.has(topic.name) { inboxes[guest].collect(guest, event) }
          }
        }
      }
    }

    report = send("shop", "report\n").lines()
    entries = report[1..report.size - 1].map(line => read_liberty(line) else panic("not a liberty"))
    for guest, inbox in inboxes {
      stream = inbox.batches.flat_map(batch => batch)
      expect judge.whole_breach(contract, posts, inbox.owed, stream) == none
      taken = entries.filter(entry => entry.subscriber == guest.name)
      expect inbox.batches.map(batch => judge.ids(batch).sorted())
        == timetable.of(contract, inbox.owed, taken)
    }
  })
}
