// Takes a run's input again, with other liberties off.
part of run

// Starts over, and takes the same input again with these liberties off. It abandons a search.
pub fn Run.replay(edit self, off: [Pattern]) fails Refusal uses nothing {
  claim if succeeds {
    every pattern: Pattern {
      @switches.off.has(pattern) == (off.has(pattern) or (old @first_switches).off.has(pattern))
    }
  }

  claim if fails { identical(self, old self) } else { @search is none }
  claim if succeeds { @switches.only == (old @first_switches).only }

  if @first_unmatched(off) is some(pattern) { fail Refusal.no_such_liberty(pattern) }

  var switches = copy @first_switches.value
  switches.off.extend(off)
  self = @replayed(switches)
}

// The run that the same input gives with these switches.
fn Run.replayed(self, take switches: Switches) -> Run fails Refusal {
  claim if succeeds {
    result.contract == @contract
      and identical(result.switches.value, switches)
      and result.search is none
  }

  var next = Run(@contract.value, @seed, limits: @limits)
  next.first_switches = @first_switches
  next.switches = Frozen.of(switches)
  next.replay_count = @replay_count + 1
  @inputs.each(input => match input {
    :subscribe(name, topics) => next.add_subscriber(name, topics)
    :publish(post) => _ = next.publish(post)
    :flush => _ = next.flush()
    :flush_topic(topic) => _ = next.flush_topic(topic)
  })

  next
}

// A typing mistake would switch nothing off, and so clear a liberty that's to blame. A pattern
// that gives at most a kind can't be one.
fn Run.first_unmatched(self, patterns: [Pattern]) -> Pattern? {
  var unmatched = Set.of(patterns)
  unmatched.retain(pattern => pattern.subscriber is not none or pattern.message_id is not none)
  @liberties.each(entry => {
    for pattern in entry.matching_patterns() { _ = unmatched.swap_remove(pattern) }
  })

  patterns.first_where(pattern => unmatched.has(pattern))
}
