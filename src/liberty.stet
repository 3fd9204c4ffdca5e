// The entries of the report, and the patterns that switch them off.
import ./message { Name }
import ./oddity { Kind, Oddity }

pub const wildcard = "*"

// An oddity that was chosen for one message to one subscriber. It was taken unless it's off.
pub data Liberty { subscriber: Name, message_id: Int, oddity: Oddity, is_off: Bool = false }

// No treatment has a kind twice, so this is unique in a run.
pub fn Liberty.id(self) -> Text { "{@subscriber}:{@message_id}:{@oddity.kind.name}" }

// A liberty's id, with none for each part that's a wildcard.
pub data Pattern { subscriber: Text?, message_id: Int?, kind: Kind? }

// The pattern that matches just this liberty.
pub fn Liberty.pattern(self) -> Pattern {
  Pattern { subscriber: @subscriber, message_id: @message_id, kind: @oddity.kind }
}

pub Pattern is Shown {
  fn text(self) -> Text {
    message_id = @message_id.map(id => "{id}") else wildcard
    "{@subscriber else wildcard}:{message_id}:{@kind?.name else wildcard}"
  }
}

pub Pattern is FromText {
  misfit = "must be SUBSCRIBER:MESSAGE:KIND, where any part may be *"

  // It's read from the right, since a name may have a colon.
  fn read(text: Str) -> Pattern? {
    (rest, last) = text.cut_last(':')
    (name, middle) = rest.cut_last(':')
    (id, kind) = (try middle, try last)
    if not message.is_name(name) { return none }
    Pattern {
      subscriber: if name == wildcard { none } else { name },
      message_id: if id == wildcard { none } else { try parse_message_id(id) },
      kind: if kind == wildcard { none } else { try Kind.from_name(kind) },
    }
  }
}

fn parse_message_id(text: Str) -> Int? {
  if text.to_int() is some(id) and id >= 1 { id } else { none }
}

pub spec fn Pattern.matches(self, entry: Liberty) -> Bool {
  (@subscriber is not some(name) or name == entry.subscriber)
    and (@message_id is not some(id) or id == entry.message_id)
    and (@kind is not some(kind) or kind == entry.oddity.kind)
}

// The eight patterns that match a liberty. Looking these up is quick however many are off.
pub fn Liberty.matching_patterns(self) -> List<Pattern> {
  claim every pattern: Pattern { result.has(pattern) == pattern.matches(self) }

  List.filled_by(8, parts => Pattern {
    subscriber: if (parts & 1) == 0 { none } else { @subscriber },
    message_id: if (parts & 2) == 0 { none } else { @message_id },
    kind: if (parts & 4) == 0 { none } else { @oddity.kind },
  })
}

pub const every_liberty: Pattern = Pattern { subscriber: none, message_id: none, kind: none }

// Says which liberties are off. If `only` is empty, it rules nothing out.
pub data Switches { only: Set<Pattern> = Set(), off: Set<Pattern> = Set() }

// Switches off every liberty that matches none of these, even if there are none.
pub fn only(patterns: [Pattern]) -> Switches {
  claim every entry: Liberty {
    rules_out(result, entry) == not any pattern in patterns { pattern.matches(entry) }
  }

  if patterns.is_empty() { return Switches { off: Set.of([every_liberty]) } }
  Switches { only: Set.of(patterns) }
}

pub spec fn rules_out(switches: Switches, entry: Liberty) -> Bool {
  (any pattern in switches.off { pattern.matches(entry) })
    or not (switches.only.is_empty() or any pattern in switches.only { pattern.matches(entry) })
}

pub fn Switches.is_off(self, entry: Liberty) -> Bool {
  claim result == rules_out(self, entry)

  patterns = entry.matching_patterns()
  is_wanted = @only.is_empty() or patterns.any(pattern => @only.has(pattern))
  not is_wanted or patterns.any(pattern => @off.has(pattern))
}
