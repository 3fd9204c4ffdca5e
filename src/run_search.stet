// Leads a search, by replaying the run with the liberties that it wants.
part of run

pub type Progress = trial(Int) | found(List<Liberty>) | unfinished(Unfinished)

// A verdict may lead through many known streams, and each takes a replay to recognize. So a call
// makes just one replay, and returns this if more are needed. The run hasn't changed yet.
pub type Unfinished { search: Frozen<Search>, replay_count: Int }

// Starts a search, unless one is going on.
pub fn Run.start_search(edit self) -> Progress fails Refusal uses nothing {
  if @search is some(current) { return :trial(current.trial_count) }
  if not @is_flushed { fail Refusal.not_flushed }

  var suspects = List<Int>()
  for place in 0..@liberties.size() {
    if not @liberties.at(place).is_off { suspects.push(place) }
  }

  @advance(Search(suspects, @fingerprint()))
}

pub fn Run.judge(edit self, trial: Int, verdict: Verdict) -> Progress fails Refusal uses nothing {
  current = @search else fail Refusal.no_such_trial
  if trial != current.trial_count { fail Refusal.no_such_trial }

  var judged = copy current.value
  judged.judge(verdict)
  @advance(judged)
}

// It's too late if a replay or another verdict has ended the trial meanwhile.
pub fn Run.carry_on(edit self, work: Unfinished) -> Progress fails Refusal uses nothing {
  if work.replay_count != @replay_count { fail Refusal.no_such_trial }
  @advance(work.search.value)
}

fn Run.advance(edit self, take current: Search) -> Progress fails Refusal {
  claim if fails or result is :unfinished(_) { identical(self, old self) }

  places = current.wanted()
  var next = @replayed(liberty.only(places.map(place => @liberties.at(place).pattern())))
  if not current.is_over() { current.consider(next.fingerprint()) }

  if current.is_waiting() {
    if not next.is_flushed { panic("a search begins after a flush, and takes no input") }
    trial = current.trial_count
    next.search = Frozen.of(current)
    self = next
    :trial(trial)
  } else if current.is_over() and current.wanted() == places {
    self = next
    :found(places.map(place => copy @liberties.at(place)))
  } else {
    :unfinished(Unfinished { search: Frozen.of(current), replay_count: @replay_count })
  }
}

// A message's id settles the rest of its line, and no id is 0. Flushes needn't be told apart, since
// every replay has the same ones in the same order.
fn Run.fingerprint(self) -> Fingerprint {
  var hash = Sha256()
  for name in @subscribers.keys().sorted() {
    events = @subscribers.at(name).events
    hash.add(u64(events.size()).le_bytes())
    events.each(event => {
      id = if event is :message(message) { message.id } else { 0 }
      hash.add(u64(id).le_bytes())
    })
  }

  hash.digest()
}
