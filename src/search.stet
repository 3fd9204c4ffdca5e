// Decides which of a bisection's questions need a trial. A client sees only streams, so a question
// whose streams have been judged already gets the same verdict.
import ./bisection { Bisection, Verdict, is_closer, is_without }

// A hash of every subscriber's stream, which may be too large to keep for each trial.
pub type Fingerprint = [u8; 32]

// Liberties are known by their places in the report, which are the same in every replay.
pub type Search {
  bisection: Bisection,
  verdicts: Map<Fingerprint, Verdict>,
  on_trial: Fingerprint? = none,
  pub readonly trial_count: Int = 0,

  // Each list of liberties that has been replayed, with the streams that it gave.
  replays: ProofOnly<List<Replay>>,
}
  claim if @on_trial is some(streams) {
    not @bisection.is_over() and not @verdicts.has(streams) and any replay in @replays {
      replay.taken == @bisection.question() and replay.streams == streams
    }
  }
  claim every taken in @bisection.failed { was_judged(@replays, @verdicts, taken, :fail) }
  claim every taken in @bisection.passed { was_judged(@replays, @verdicts, taken, :pass) }
  // No verdict is forgotten or changed, so no streams are tried twice.
  claim every method {
    every streams, verdict in old @verdicts { @verdicts.get(streams) == verdict }
  }
  claim every method except [judge] { @verdicts == old @verdicts }

data Replay { taken: List<Int>, streams: Fingerprint }

// These liberties gave streams that have this verdict.
spec fn was_judged(
  replays: [Replay],
  verdicts: Map<Fingerprint, Verdict>,
  taken: [Int],
  verdict: Verdict,
) -> Bool {
  any replay in replays {
    replay.taken == taken and verdicts.get(replay.streams) == verdict
  }
}

pub proof fn the_blame_is_borne_out(search: Search) {
  require search.is_over()

  spec blamed = search.bisection.suspects
  claim search.wanted() == blamed

  // The blamed liberties alone gave streams that failed.
  claim was_judged(search.replays, search.verdicts, blamed, :fail)

  // Leaving out any one of them gave streams that I passed.
  claim every at in 0..blamed.size {
    any replay in search.replays {
      is_without(replay.taken, blamed, at) and search.verdicts.get(replay.streams) == :pass
    }
  }

  // The bisection has had those answers, and each came from a verdict on a replay's streams.
  bisection.ends_with_each_needed(search.bisection)
}

// `failing` is the streams that all the suspects give.
pub fn Search.new(take suspects: List<Int>, failing: Fingerprint) -> Search {
  claim every streams, verdict in result.verdicts { streams == failing and verdict is :fail }

  var verdicts = Map<Fingerprint, Verdict>()
  verdicts[failing] = :fail
  Search {
    replays: proof_only([Replay { taken: suspects, streams: failing }]),
    bisection: Bisection(suspects),
    verdicts,
  }
}

pub fn Search.is_over(self) -> Bool { @bisection.is_over() }

pub fn Search.is_waiting(self) -> Bool { @on_trial is not none }

// The liberties to take in the next replay. Once it's over, they're the blamed ones.
pub fn Search.wanted(self) -> List<Int> {
  if @is_over() { @bisection.suspects } else { @bisection.question() }
}

// Takes the streams that the wanted liberties give, and starts a trial if they're new.
pub fn Search.consider(edit self, streams: Fingerprint) {
  require not @is_over() and not @is_waiting()
  claim @is_waiting() == not (old @verdicts).has(streams)
  claim if @is_waiting() {
    @on_trial == streams
      and @trial_count == old @trial_count + 1
      and identical(@bisection, old @bisection)
  } else {
    @trial_count == old @trial_count and is_closer(@bisection, old @bisection)
  }

  taken = @wanted()
  @replays = proof_only(@replays + [Replay { taken, streams }])
  if @verdicts.get(streams) is some(verdict) { return @bisection.answer(verdict) }
  @on_trial = streams
  @trial_count += 1
}

pub fn Search.judge(edit self, verdict: Verdict) {
  claim old @on_trial is some(streams) and @verdicts.get(streams) == verdict
  claim every streams, _ in @verdicts { (old @verdicts).has(streams) or old @on_trial == streams }
  claim not @is_waiting() and is_closer(@bisection, old @bisection)

  streams = @on_trial.take() else panic("no trial is waiting")
  @verdicts[streams] = verdict
  @bisection.answer(verdict)
}
