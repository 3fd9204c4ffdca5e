// What it means for a run to keep its rules, and why every Run does.
part of run

spec fn messages_in(events: [Event]) -> [Message] {
  events.flat_map(event => if event is :message(message) { [message] } else { [] })
}

spec fn events_of(messages: [Message]) -> [Event] {
  messages.map(message => Event.message(message))
}
