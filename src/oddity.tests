import ./samples { loosest }

fn choices(seed: u64, name: Name, contract: Contract, count: Size) -> List<List<Oddity>> {
  var chooser = Chooser(seed, name)
  List.filled_by(count, _ => {
    var deal = Deal()
    chooser.choose(contract, edit deal)
  })
}

fn kinds(oddities: [Oddity]) -> List<Kind> { oddities.map(oddity => oddity.kind) }

fn kinds_used(contract: Contract) -> List<Kind> {
  used = choices(1, "ann", contract, 100).flat_map(oddities => kinds(oddities))
  Kind.all.filter(kind => used.has(kind))
}

test "it uses every kind of oddity that the contract allows, and no other" {
  expect kinds_used(Contract {}) == [:delay, :stall]
  expect kinds_used(Contract { losses: :allowed }) == [:delay, :stall, :drop]
  expect kinds_used(Contract { duplicates: each(:ordered, :unordered) })
    == [:delay, :stall, :repeat, :echo, :ghost]
}

// By their usual weights, the two rarest would both come up in 25 messages once in 300 runs.
test "untried treatments are favored, so a short run has them all" {
  for seed in 0..200 {
    tried = choices(u64(seed), "ann", loosest, 25).map(oddities => kinds(oddities))
    expect Set.of(tried.filter(each => not each.is_empty())).size == 9
  }
}

test "the seed and the name decide the choices" (seed: u64) {
  anns = choices(seed, "ann", loosest, 40)
  expect anns == choices(seed, "ann", loosest, 40)
  expect anns != choices(seed, "bob", loosest, 40)
  expect anns != choices(seed +% 1, "ann", loosest, 40)
}

test "new subscribers each get a different treatment, until those run out" (seed: u64) {
  var deal = Deal()
  dealt = List.filled_by(12, i => {
    var chooser = Chooser(seed, "subscriber-{i}")
    kinds(chooser.choose(loosest, edit deal))
  })

  expect Set.of(dealt[..10]).size == 10
}

test "waits cover the ranges that README.md gives" {
  oddities = choices(1, "ann", loosest, 100_000).flat_map(each => each)
  (kind, least, most) = each(
    (Kind.repeat, 0, 0),
    (Kind.delay, 1, 4),
    (Kind.echo, 1, 4),
    (Kind.stall, 5, 1024),
    (Kind.ghost, 5, 1024),
  )
  waits = oddities.filter(oddity => oddity.kind == kind).map(oddity => oddity.wait)
  expect waits.min() == least
  expect waits.max() is some(longest) and most / 2 <= longest <= most
}
