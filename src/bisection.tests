// Returns the blamed suspects, and how many questions it took.
fn bisect(count: Size, is_failure: fn([Int]) -> Bool) -> (List<Int>, Int) {
  var bisection = Bisection(List.filled_by(count, at => at)), questions = 0
  while not bisection.is_over() {
    bisection.answer(if is_failure(bisection.question()) { :fail } else { :pass })
    questions += 1
  }

  (bisection.suspects, questions)
}

fn expect_found_in_time(count: Size, culprits: [Int]) {
  (blamed, questions) = bisect(count, taken => culprits.all(culprit => taken.has(culprit)))
  var log = 0
  while (1 << log) < count { log += 1 }
  expect blamed == culprits
  expect questions <= max(1, culprits.size * (log + 3))
}

test "any K culprits among up to twelve suspects are found in K * (L + 3) questions" {
  count = each(0..=12)
  for bits in 0..(1 << count) {
    culprits = List.filled_by(count, at => at).filter(at => ((bits >> at) & 1) == 1)
    expect_found_in_time(count, culprits)
  }
}

type Picks = List<u16> where it.size <= 8

test "so are a few among thousands" (extra: u8, picks: Picks) {
  count = 3969 + Int(extra)  // This lies on either side of a power of two.
  expect_found_in_time(count, Set.of(picks.map(pick => Int(pick) % count)).keys().sorted())
}

test "whichever subsets of four suspects fail, the blamed fail, and pass without any one" {
  for failures in (1 << 15)..(1 << 16) {
    (blamed, _) = bisect(4, taken => is_listed(failures, taken))
    expect is_listed(failures, blamed)
    for left_out in blamed {
      expect not is_listed(failures, blamed.filter(suspect => suspect != left_out))
    }
  }
}

// `subsets` has a bit for each subset.
fn is_listed(subsets: Int, subset: [Int]) -> Bool {
  ((subsets >> subset.sum(suspect => 1 << suspect)) & 1) == 1
}
