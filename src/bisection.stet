// Narrows a list of suspects that fails to one that still fails, but passes without any one of
// them. Each question leaves out a range of the list, and a failure drops that range for good.
//
// It blames suspects from the back. It asks whether those blamed so far fail alone, and if not,
// finds the next by a binary search. Last it tries without each in turn, since one suspect may
// have been needed only to undo another that has since been dropped.

pub type Verdict = pass | fail

pub type Bisection {
  pub readonly suspects: List<Int>,  // These fail together.
  open: Size,                        // how many at the front haven't been blamed
  too_few: Size? = none,             // The first so many of those pass, along with the blamed.
  confirmed: Size = 0,               // Once none is open, each of the first so many is needed.

  // The lists that have had each verdict. The first list counts as having failed.
  pub readonly failed: ProofOnly<List<List<Int>>>,
  pub readonly passed: ProofOnly<List<List<Int>>> = proof_only([]),
}
  claim @open <= @suspects.size and @confirmed <= @suspects.size and (@open == 0 or @confirmed == 0)
  claim @failed.has(@suspects)
  claim if @too_few is some(count) { count + 1 < @open }
  claim every at in 0..@confirmed { lists_without(@passed, @suspects, at) }

pub spec fn is_without(rest: [Int], suspects: [Int], at: Int) -> Bool {
  0 <= at < suspects.size and rest == suspects[..at] + suspects[at + 1..]
}

spec fn lists_without(lists: [List<Int>], suspects: [Int], at: Int) -> Bool {
  any rest in lists { is_without(rest, suspects, at) }
}

pub proof fn ends_with_each_needed(bisection: Bisection) {
  require bisection.is_over()
  claim bisection.failed.has(bisection.suspects)
  claim every at in 0..bisection.suspects.size {
    any rest in bisection.passed { is_without(rest, bisection.suspects, at) }
  }
}

// Neither number can be negative, so a bisection can't get closer forever.
pub spec fn is_closer(now: Bisection, was: Bisection) -> Bool {
  now.suspects.size < was.suspects.size
    or (now.suspects.size == was.suspects.size and 0 <= passes_left(now) < passes_left(was))
}

// A loose limit on how many more questions can pass in a row.
spec fn passes_left(bisection: Bisection) -> Int {
  size = bisection.suspects.size
  gap = if bisection.too_few is some(count) { size - count } else { size + 1 }
  bisection.open * (size + 2) + gap + size - bisection.confirmed
}

pub fn Bisection.new(take suspects: List<Int>) -> Bisection {
  claim result.suspects == suspects and result.failed == [suspects] and result.passed.is_empty()

  Bisection { open: suspects.size, failed: proof_only([suspects]), suspects }
}

pub fn Bisection.is_over(self) -> Bool { @confirmed == @suspects.size }

// The suspects that need a verdict next.
pub fn Bisection.question(self) -> List<Int> {
  require not @is_over()

  if @open == 0 { return @suspects[..@confirmed] + @suspects[@confirmed + 1..] }
  @suspects[..@cut()] + @suspects[@open..]
}

// How many of the open suspects are in the question.
fn Bisection.cut(self) -> Size {
  if @too_few is some(count) { (count + @open) / 2 } else { 0 }
}

pub fn Bisection.answer(edit self, verdict: Verdict) {
  require not @is_over()
  claim is_closer(self, old self)
  claim every suspect in @suspects { (old @suspects).has(suspect) }
  claim match verdict {
    :fail => @failed == old @failed + [(old self).question()] and @passed == old @passed
    :pass => @passed == old @passed + [(old self).question()] and @failed == old @failed
  }

  (question, cut) = (@question(), @cut())
  match verdict {
    :fail => {
      @failed = proof_only(@failed + [question])
      @suspects = question
      @open = cut
      @confirmed = 0
    }
    :pass => {
      @passed = proof_only(@passed + [question])
      if @open > 0 { @too_few = cut } else { @confirmed += 1 }
    }
  }

  // The last open suspect makes the difference.
  if @too_few is some(count) and count + 1 == @open {
    @open = count
    @too_few = none
  }
}
