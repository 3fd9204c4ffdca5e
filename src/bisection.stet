// Narrows a list of suspects that fails to one that still fails, but passes without any one of
// them. Each question leaves out a range of the list, and a failure drops that range for good.
//
// It blames suspects from the back. It asks whether those blamed so far fail alone, and if not,
// finds the next by a binary search. Last it tries without each in turn, since one suspect may
// have been needed only to undo another that has since been dropped.

pub type Verdict = pass | fail

pub type Bisection {
  pub readonly suspects: List<Int>,  // These fail together.
  open: Size,                        // how many at the front haven't been blamed
  too_few: Size? = none,             // The first so many of those pass, along with the blamed.
  confirmed: Size = 0,               // Once none is open, each of the first so many is needed.
}

pub fn Bisection.new(take suspects: List<Int>) -> Bisection {
  Bisection { open: suspects.size, suspects }
}

pub fn Bisection.is_over(self) -> Bool { @confirmed == @suspects.size }

// The suspects that need a verdict next.
pub fn Bisection.question(self) -> List<Int> {
  require not @is_over()

  if @open == 0 { return @suspects[..@confirmed] + @suspects[@confirmed + 1..] }
  @suspects[..@cut()] + @suspects[@open..]
}

// How many of the open suspects are in the question.
fn Bisection.cut(self) -> Size {
  if @too_few is some(count) { (count + @open) / 2 } else { 0 }
}

pub fn Bisection.answer(edit self, verdict: Verdict) {
  require not @is_over()

  cut = @cut()
  match verdict {
    :fail => {
      @suspects = @question()
      @open = cut
      @confirmed = 0
    }
    :pass if @open > 0 => @too_few = cut
    :pass => @confirmed += 1
  }

  // The last open suspect makes the difference.
  if @too_few is some(count) and count + 1 == @open {
    @open = count
    @too_few = none
  }
}
