// The entries of the report.
import ./message { Name }
import ./oddity { Oddity }

// An oddity that was chosen for one message to one subscriber.
pub data Liberty { subscriber: Name, message_id: Int, oddity: Oddity }

// No treatment has a kind twice, so this is unique in a run.
pub fn Liberty.id(self) -> Text { "{@subscriber}:{@message_id}:{@oddity.kind.name}" }
