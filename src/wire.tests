// Helps tests that compare streams as their clients would see them.
import ./protocol
import ./run { Event }

pub fn event_line(event: Event) -> Text {
  var line = ""
  protocol.write_event(event, piece => line.add(piece))
  line
}
