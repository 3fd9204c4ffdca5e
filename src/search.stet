// Decides which of a bisection's questions need a trial. A client sees only streams, so a question
// whose streams have been judged already gets the same verdict.
import ./bisection { Bisection, Verdict }

// A hash of every subscriber's stream, which may be too large to keep for each trial.
pub type Fingerprint = [u8; 32]

// Liberties are known by their places in the report, which are the same in every replay.
pub type Search {
  bisection: Bisection,
  verdicts: Map<Fingerprint, Verdict>,
  on_trial: Fingerprint? = none,
  pub readonly trial_count: Int = 0,
}

// `failing` is the streams that all the suspects give.
pub fn Search.new(take suspects: List<Int>, failing: Fingerprint) -> Search {
  var verdicts = Map<Fingerprint, Verdict>()
  verdicts[failing] = :fail
  Search { bisection: Bisection(suspects), verdicts }
}

pub fn Search.is_over(self) -> Bool { @bisection.is_over() }

pub fn Search.is_waiting(self) -> Bool { @on_trial is not none }

// The liberties to take in the next replay. Once it's over, they're the blamed ones.
pub fn Search.wanted(self) -> List<Int> {
  if @is_over() { @bisection.suspects } else { @bisection.question() }
}

// Takes the streams that the wanted liberties give, and starts a trial if they're new.
pub fn Search.consider(edit self, streams: Fingerprint) {
  require not @is_over() and not @is_waiting()

  if @verdicts.get(streams) is some(verdict) { return @bisection.answer(verdict) }
  @on_trial = streams
  @trial_count += 1
}

pub fn Search.judge(edit self, verdict: Verdict) {
  streams = @on_trial.take() else panic("no trial is waiting")
  @verdicts[streams] = verdict
  @bisection.answer(verdict)
}
