import random
import ./contract { Scope }
import ./judge
import ./oddity { Kind }
import ./samples { Pick, Step, loosest, post_of, scopes }
import ./wire
import ./timetable

type RunStep = Step<Pick, Text>

// A run, and what its input entitles each subscriber to.
data PlayedRun {
  run: Run,
  posts: List<Post> = [],
  owed: Map<Text, List<Event>> = Map(),
  sizes: Map<Text, List<Int>> = Map(),  // each stream's size at first, and after each of those
}

// "all" subscribes to both topics first, and a step may subscribe "a" or "b" to the topic of that
// name. It ends with a flush.
fn play(take run: Run, steps: [RunStep]) -> PlayedRun {
  var played = PlayedRun { run }
  played.subscribe("all", ["a", "b"])
  for step in steps {
    match step {
      :subscribe(pick) => played.subscribe(pick.name, [pick.name])
      :flush => played.flush()
      :flush_topic(pick) => played.flush_topic(pick.name)
      :publish(publisher, topic, key, payload) => {
        played.publish(post_of(publisher, topic, key, payload))
      }
    }
  }

  played.flush()
  played
}

fn PlayedRun.subscribe(edit self, name: Name, topics: [Text]) {
  if @owed.has(name) { return }
  _ = @run.subscribe(name, Set.of(topics))
  @owed[name] = []
  @sizes[name] = [0]
}

fn PlayedRun.publish(edit self, post: Post) {
  @posts.push(post)
  message = Message { id: @posts.size, post: Frozen.of(post) }
  expect @run.publish(message.post) == message.id
  for name in ["all", post.topic[..]] {
    if @owed.has(name) { @owe(name, :message(message)) }
  }
}

fn PlayedRun.flush(edit self) {
  earlier = @run.delivery_count()
  released = @run.flush()
  expect released == @run.delivery_count() - earlier
  for name in @owed.keys() { @owe(name, :flushed) }
}

// What it releases has to come in the order that a plain flush would have given.
fn PlayedRun.flush_topic(edit self, topic: Name) {
  var whole = copy @run
  _ = whole.flush()
  earlier = @run.delivery_count()
  released = @run.flush_topic(Frozen.of(topic))
  expect released == @run.delivery_count() - earlier
  for name in ["all", topic[..]] {
    if not @owed.has(name) { continue }
    @owe(name, :flushed_topic(Frozen.of(topic)))
    expect is_subsequence(@run.ids(name), whole.ids(name))
  }
}

fn is_subsequence(part: [Int], whole: [Int]) -> Bool {
  var found = 0
  for id in whole {
    if part.get(found) == id { found += 1 }
  }

  found == part.size
}

fn PlayedRun.owe(edit self, name: Name, event: Event) {
  @owed[name].push(event)
  @sizes[name].push(@run.subscribers.at(name).events.size())
}

// The ids that each publish or flush released to a subscriber, sorted.
fn PlayedRun.batches(self, name: Name) -> List<List<Int>> {
  (events, sizes) = (@run.all_events(name), @sizes[name])
  List.filled_by(sizes.size - 1, at => judge.ids(events[sizes[at]..sizes[at + 1]]).sorted())
}

fn Run.all_events(self, name: Name) -> List<Event> {
  @events(Cursor { name, replay_count: @replay_count, position: 0 }, 1 << 30)
}

fn Run.ids(self, name: Name) -> List<Int> { judge.ids(@all_events(name)) }

fn Run.delivery_count(self) -> Int { @subscribers.keys().sum(name => @ids(name).size) }

// Messages that go through every mix of publisher, topic and key.
fn mixed_posts(count: Size) -> List<RunStep> {
  List.filled_by(
    count,
    i => :publish(Pick.all[i % 2], Pick.all[i / 2 % 2], Pick.all.get(i % 3), "body {i}"),
  )
}

fn PlayedRun.expect_legal(self, contract: Contract) {
  for name, owed in @owed {
    expect judge.whole_breach(contract, @posts, owed, @run.all_events(name)) == none
  }
}

test "every stream obeys the contract" (contract: Contract, seed: u64, steps: List<RunStep>) {
  play(Run(contract, seed), steps).expect_legal(contract)
}

test "so does one that's long enough for long waits to run out" {
  contract = Contract {
    order: [Scope { fields: [:topic, :key] }, Scope { fields: [:publisher, :key] }],
    duplicates: each(:forbidden, :ordered, :unordered),
  }

  play(Run(contract, 1), mixed_posts(1500)).expect_legal(contract)
}

test "the same seed and input give the same deliveries" (
  contract: Contract,
  seed: u64,
  steps: List<RunStep>,
) {
  first = play(Run(contract, seed), steps)
  second = play(Run(contract, seed), steps)
  for name, _ in first.owed {
    expect first.run.all_events(name) == second.run.all_events(name)
  }
}

test "subscribers get different streams, whichever of them came first" (seed: u64) {
  posts = List.filled(30, RunStep.publish(:a, :a, none, ""))
  first = play(Run(loosest, seed), [RunStep.subscribe(:a)] + posts).run
  expect first.ids("all") != first.ids("a")

  var other_way = Run(loosest, seed)
  _ = other_way.subscribe("a", Set.of(["a"]))
  second = play(other_way, posts).run
  expect first.ids("all") == second.ids("all") and first.ids("a") == second.ids("a")
}

// Every list of at most `size` ids from 1 to `count`.
fn all_streams(count: Int, size: Int) -> List<List<Int>> {
  var streams: List<List<Int>> = [[]]
  if size == 0 { return streams }
  for rest in all_streams(count, size - 1) {
    for id in 1..=count { streams.push([id] + rest) }
  }

  streams
}

test "each legal stream of three messages in up to four deliveries comes from some seed" {
  contract = Contract {
    order: each([], [Scope { fields: [:publisher] }]),
    duplicates: each(:forbidden, :ordered, :unordered),
    losses: each(:forbidden, :allowed),
  }

  steps = mixed_posts(3)
  posts = play(Run(contract, 0), steps).posts
  var unseen =
    all_streams(3, 4).filter(ids => judge.breach(contract, posts, [1, 2, 3], ids) is none)
  for seed in 0..200_000 {
    if unseen.is_empty() { break }
    seen = play(Run(contract, u64(seed)), steps).run.ids("all")
    unseen.retain(ids => ids != seen)
  }

  expect unseen == []
}

fn Run.whole_report(self) -> List<Liberty> { @report(0, @liberty_count()) }

fn Run.taken(self) -> List<Liberty> { @whole_report().filter(entry => not entry.is_off) }

// Works out from the report alone when and how often each message comes, and which may be
// overtaken.
fn PlayedRun.expect_true_report(self) {
  for name, owed in @owed {
    taken = @run.taken().filter(entry => entry.subscriber == name)
    (ids, batches) = (@run.ids(name), @batches(name))
    expect batches == timetable.of(@run.contract.value, owed, taken)
    expect_reported_counts(ids, judge.ids(owed), taken)
    expect_overtaking_needs_a_wait(ids, taken)
    expect_repeats_follow_at_once(ids, taken, @released_without_copies(owed, batches))
  }
}

fn expect_reported_counts(ids: [Int], owed_ids: [Int], taken: [Liberty]) {
  for id in owed_ids {
    oddities = taken.filter(entry => entry.message_id == id).map(entry => entry.oddity)
    is_dropped = oddities.any(each => each.kind is :drop)
    deliveries = if is_dropped { 0 } else { 1 + oddities.sum(each => each.copies) }
    expect ids.count(each => each == id) == deliveries
  }
}

// The wait may be the message's own, or that of an earlier one which it had to follow.
fn expect_overtaking_needs_a_wait(ids: [Int], taken: [Liberty]) {
  for at, id in ids {
    if ids.find(id) == at and ids[..at].any(ahead => ahead > id) {
      expect taken.any(entry => entry.message_id <= id and entry.oddity.wait > 0)
    }
  }
}

// The repeats of a message in `parted` come later, when the timetable says, but still together.
fn expect_repeats_follow_at_once(ids: [Int], taken: [Liberty], parted: [Int]) {
  for repeat in taken.filter(entry => entry.oddity.kind is :repeat) {
    id = repeat.message_id
    places = List.filled_by(ids.size, at => at).filter(at => ids[at] == id)
    start = if parted.has(id) { places[1] } else { places[0] + 1 }
    expect ids[start..start + repeat.oddity.copies].all(each => each == id)
  }
}

// The messages that first came with another topic's flush, which leaves unordered copies held.
fn PlayedRun.released_without_copies(self, owed: [Event], batches: [List<Int>]) -> List<Int> {
  if @run.contract.duplicates is not :unordered { return [] }
  judge.ids(owed).filter(id => {
    batches.find_where(batch => batch.has(id)) is some(turn)
      and owed[turn] is :flushed_topic(topic)
      and topic.value != @posts[id - 1].topic
  })
}

test "the report explains each stream" (contract: Contract, seed: u64, steps: List<RunStep>) {
  played = play(Run(contract, seed), steps)
  played.expect_true_report()
  expect Set.of(played.run.whole_report().map(entry => entry.id())).size
    == played.run.liberty_count()
}

test "the report explains a stream in which long waits run out" {
  contract = Contract {
    order: each([], [Scope { fields: [:topic, :key] }]),
    duplicates: each(:ordered, :unordered),
  }

  played = play(Run(contract, 4), mixed_posts(1500))
  played.expect_true_report()

  // Long waits are rare, and this seed was picked for having some.
  for kind in [Kind.stall, :ghost] {
    expect played.run.whole_report().any(entry => {
      entry.oddity.kind == kind and 250 < entry.oddity.wait < 1500 - entry.message_id
    })
  }
}

test "topics' flushes in a long run release just what they have to, whatever the contract" {
  order = each("", "topic", "key", "publisher", "topic+key publisher+key", "topic key")
  contract = Contract { order: scopes(order), duplicates: each(:forbidden, :ordered, :unordered) }

  var rng = random.new(1)
  steps = List.filled_by(400, _ => {
    (publisher, topic) = (Pick.all[rng.below(2)], Pick.all[rng.below(2)])
    if rng.below(6) == 0 { return RunStep.flush_topic(topic) }
    RunStep.publish(publisher, topic, Pick.all.get(rng.below(3)), "")
  })

  played = play(Run(contract, 1), [RunStep.subscribe(:a)] + steps)
  played.expect_legal(contract)
  played.expect_true_report()
}

test "a topic's flush doesn't change the report" (
  contract: Contract,
  seed: u64,
  steps: List<RunStep>,
) {
  others = steps.filter(step => step is not :flush_topic(_))
  expect play(Run(contract, seed), steps).run.whole_report()
    == play(Run(contract, seed), others).run.whole_report()
}

fn pattern(text: Str) -> Pattern { Pattern.read(text) else panic("not a pattern") }

test "with every liberty off, each message comes once and in order" (
  contract: Contract,
  seed: u64,
  steps: List<RunStep>,
) {
  var played = play(Run(contract, seed, [pattern("*:*:*")]), steps)
  played.expect_true_report()

  // No flush follows this one, so it has to come at once.
  played.publish(Post { publisher: "a", topic: "a", key: none, payload: "" })
  for name, owed in played.owed { expect played.run.all_events(name) == owed }
}

// The ids of the liberties whose positions are set in `bits`, which repeats.
fn Run.some_liberty_ids(self, bits: u8) -> List<Text> {
  var ids = List<Text>()
  for at, entry in @whole_report() {
    if ((bits >> (at % 8)) & 1) == 1 { ids.push(entry.id()) }
  }

  ids
}

test "switching liberties off keeps the others and the contract" (
  contract: Contract,
  seed: u64,
  steps: List<RunStep>,
  bits: u8,
) {
  first = play(Run(contract, seed), steps).run
  off = first.some_liberty_ids(bits)
  second = play(Run(contract, seed, off.map(id => pattern(id))), steps)
  expect second.run.whole_report()
    == first.whole_report().map(entry => Liberty { ..entry, is_off: off.has(entry.id()) })
  second.expect_legal(contract)
  second.expect_true_report()
}

test "keeping only some liberties is like switching the others off" (
  contract: Contract,
  seed: u64,
  steps: List<RunStep>,
  bits: u8,
) {
  first = play(Run(contract, seed), steps).run
  only = (first.some_liberty_ids(bits) + ["nobody:*:*"]).map(id => pattern(id))
  off = first.some_liberty_ids(~bits).map(id => pattern(id))
  kept = play(Run(contract, seed, only: only), steps)
  expect kept.run.whole_report() == play(Run(contract, seed, off), steps).run.whole_report()
  kept.expect_legal(contract)
  kept.expect_true_report()
}

test "a replay, and what follows it, is like a new run with those liberties off" (
  contract: Contract,
  seed: u64,
  steps: List<RunStep>,
  bits: u8,
) {
  always_off = [pattern("*:*:ghost")]
  var replayed = play(Run(contract, seed, always_off), steps)
  off = replayed.run.some_liberty_ids(bits).map(id => pattern(id))
  replayed.run.replay([pattern("*:*:*")])  // The next replay switches these on again.
  replayed.run.replay(off)

  var fresh = play(Run(contract, seed, off + always_off), steps)
  later = Post { publisher: "a", topic: "a", key: none, payload: "" }
  replayed.publish(later)
  fresh.publish(later)
  expect replayed.run.whole_report() == fresh.run.whole_report()
  for name, _ in fresh.owed {
    expect replayed.run.all_events(name) == fresh.run.all_events(name)
  }
}

test "a full run refuses more, but still flushes and replays" (seed: u64) {
  var run = Run(Contract {}, seed, limits: Quota { ..quota.per_run, steps: 8 })
  post = Frozen.of(Post { publisher: "p", topic: "t", key: none, payload: "" })
  _ = run.subscribe("ann", Set.of(["t"]))
  for id in 1..=3 { expect run.publish(post) == id }
  expect run.publish(post) fails :full

  _ = run.flush()
  expect run.flush() fails :full
  ids = run.ids("ann")
  expect ids.sorted() == [1, 2, 3]

  run.replay([])
  expect run.ids("ann") == ids
  expect run.publish(post) fails :full
}

test "subscribers and bytes are limited too" {
  var run = Run(Contract {}, 1, limits: Quota { subscribers: 1, steps: 100, bytes: 10 })
  _ = run.subscribe("a", Set.of(["t"]))
  expect run.subscribe("b", Set.of(["t"])) fails :full

  post = Post { publisher: "p", topic: "t", key: "k", payload: "12345" }
  expect run.publish(Frozen.of(Post { ..post, payload: "123456" })) fails :full
  expect run.publish(Frozen.of(post)) == 1
}

test "a command takes one step, and one more for each subscriber or topic that it involves" {
  var run = Run(Contract {}, 1, limits: Quota { ..quota.per_run, steps: 100 })
  _ = run.subscribe("ann", Set.of(["a", "b", "c"]))
  _ = run.subscribe("bob", Set.of(["a"]))
  expect run.room.steps == 100 - 4 - 2

  for topic in ["a", "b", "z"] {
    _ = run.publish(Frozen.of(Post { publisher: "p", topic, key: none, payload: "" }))
  }

  expect run.room.steps == 94 - 3 - 2 - 1
  _ = run.flush()
  expect run.room.steps == 88 - 3
  for topic in ["a", "b", "z"] { _ = run.flush_topic(Frozen.of(topic)) }
  expect run.room.steps == 85 - 3 - 2 - 1
}

test "a topic's flush needs room for its steps and its name, or it changes nothing" {
  limits = each(Quota { ..quota.per_run, steps: 5 }, Quota { ..quota.per_run, bytes: 15 })
  var run = Run(Contract {}, 1, limits: limits)
  _ = run.subscribe("ann", Set.of(["mail"]))
  _ = run.publish(Frozen.of(Post { publisher: "p", topic: "mail", key: none, payload: "" }))

  // There's one step left, or three bytes.
  expect run.flush_topic(Frozen.of("mail")) fails :full
  expect run.all_events("ann") == []
  expect run.flush_topic(Frozen.of("ads")) == 0
  expect run.flush_topic(Frozen.of("a")) fails :full
  run.replay([])
  expect run.flush() == 1
}

test "a topic's flush reaches just its subscribers, and a replay repeats it in its place" {
  var run = Run(Contract {}, 1)
  _ = run.subscribe("ann", Set.of(["mail"]))
  _ = run.subscribe("bob", Set.of(["ads"]))
  post = Frozen.of(Post { publisher: "p", topic: "mail", key: none, payload: "" })
  mail = Frozen.of(post.topic)
  _ = run.publish(post)
  expect run.flush_topic(mail) == 1
  _ = run.subscribe("cy", Set.of(["mail"]))

  if each(false, true) { run.replay([]) }
  expect run.all_events("ann") == [:message(Message { id: 1, post }), :flushed_topic(mail)]
  expect run.all_events("bob") == [] and run.all_events("cy") == []
}

type Streams = List<List<Text>>
type FewSteps = List<RunStep> where it.size <= 16

fn Run.streams(self) -> Streams {
  @subscribers.keys().sorted().map(name => @all_events(name).map(wire.event_line))
}

// A copy of the run, after a `replay` that names every other liberty.
fn Run.with_just(self, taken: [Liberty]) -> Run {
  var run = copy self
  others = @whole_report().filter(entry => not taken.has(entry))
  run.replay(others.map(entry => pattern(entry.id())))
  run
}

// Searches to the end. Returns the blamed liberties, and those that each trial took.
fn search_run(
  edit run: Run,
  is_failure: fn(Run) -> Bool fails Refusal,
) -> (List<Liberty>, List<List<Liberty>>) {
  var progress = run.start_search(), trials = List<List<Liberty>>()
  loop {
    progress = match progress {
      :found(blamed) => return (blamed, trials)
      :unfinished(work) => run.carry_on(work)
      :trial(number) => {
        trials.push(run.taken())
        expect number == trials.size
        run.judge(number, if is_failure(run) { :fail } else { :pass })
      }
    }
  }
}

test "whatever the verdicts, each trial is a new and legal replay, and the blame is borne out" (
  contract: Contract,
  seed: u64,
  steps: FewSteps,
  bits: u8,
  whim: u64,
) {
  var played = play(Run(contract, seed), steps)
  played.run.replay(played.run.some_liberty_ids(bits & (bits >> 1)).map(id => pattern(id)))
  start = copy played.run
  var has_failed = Map.of_pairs([(start.streams(), true)]), rng = random.new(whim)
  odds = rng.between(2, 8)
  (blamed, trials) = search_run(edit played.run, run => {
    expect not has_failed.has(run.streams())
    expect has_failed.size > 1 or run.taken() == []
    replayed = start.with_just(run.taken())
    expect run.streams() == replayed.streams() and run.whole_report() == replayed.whole_report()
    PlayedRun { run, posts: played.posts, owed: played.owed }.expect_legal(contract)
    has_failed[run.streams()] = rng.below(odds) == 0
    has_failed[run.streams()]
  })

  expect played.run.taken() == blamed
  expect played.run.streams() == start.with_just(blamed).streams()
  expect has_failed.get(played.run.streams()) == true
  for left_out in blamed {
    rest = blamed.filter(entry => entry != left_out)
    expect has_failed.get(start.with_just(rest).streams()) == false
  }

  var again = copy start
  expect search_run(edit again, run => has_failed[run.streams()]) == (blamed, trials)
}

test "an unfinished verdict changes nothing, and is refused if its trial has ended meanwhile" {
  contract = Contract { order: [Scope { fields: [:topic] }], losses: :allowed }
  var run = play(Run(contract, 9), List.filled(20, RunStep.publish(:a, :a, none, ""))).run
  var progress = run.start_search(), waiting = 0, streams = run.streams()
  while progress is :trial(number) {
    (waiting, streams) = (number, run.streams())
    progress = run.judge(number, :pass)
  }

  :unfinished(work) = copy progress else panic("delays change nothing here, so some streams recur")
  expect run.streams() == streams
  expect run.start_search() is :trial(number) and number == waiting
  if each(true, false) {
    run.replay([])
  } else {
    progress = run.judge(waiting, :fail)
    while progress is :unfinished(other) { progress = run.carry_on(other) }
  }

  expect run.carry_on(work) fails :no_such_trial
}
