import ./samples { loosest, post_of }

// Ann has subscribed, and a search may have begun.
fn sample_run(is_searching: Bool) -> Run {
  var run = Run(loosest, 9)
  _ = run.subscribe("ann", Set.of(["a"]))
  _ = run.publish(Frozen.of(post_of(:a, :a, none, "")))
  _ = run.flush()
  if is_searching { expect run.start_search() is :trial(1) }
  run
}

// Why a long line that begins with `start` is refused, if there's room for only its first piece.
fn reason_when_short(start: Str, has_subscriber: Bool, is_searching: Bool) -> Text {
  var line = Line()
  _ = line.cut_piece(start.pad_end(10_000), () => false)
  line.end_with([' '], () => false)
  with Broker = shared_state.new(sample_run(is_searching), Run.visit_tables) {
    _ = run_line(line, has_subscriber) catch failure {
      if failure is Refusal(refusal) { return protocol.refusal_reason(refusal) }
      if failure is Denial(denial) { return denial.reason() }
    }
  }

  panic("it wasn't refused")
}

test reason_when_short {
  "subscribe bob t", true, true   => "this connection already has a subscriber"
  "subscribe", true, false        => "this connection already has a subscriber"
  "subscribe bob t", false, true  => "a search is going on"
  "\t subscribe *", false, true   => "a search is going on"
  "publish p t k", true, true     => "a search is going on"
  "flush two topics", false, true => "a search is going on"
  "subscribe ann a", false, true  => "out of memory"
  "subscribe", false, true        => "out of memory"
  "subscribe bob t", false, false => "out of memory"
  "publish p t k", true, false    => "out of memory"
  "resume ann 0", true, true      => "out of memory"
  "replay", true, true            => "out of memory"
  "eat pears", true, true         => "out of memory"
}
