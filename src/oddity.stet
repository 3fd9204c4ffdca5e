// Chooses what happens to each message on its way to a subscriber.
//
// The choices never depend on what has been delivered. That's why a liberty can be switched off
// without changing any of the others.
import fnv
import random
import ./contract { Contract }
import ./message { Name }
import ./stream { Plan, Wait, max_wait }

const max_short_wait = 4

// The weight of a treatment that a subscriber hasn't had yet. It's twice the total of the weights
// below, so even the last untried one is likelier than all the rest together.
const untried_weight = 2000

type Length = zero | short | long

pub table Kind | length: Length | is_duplicate: Bool {
  delay        | :short         | false
  stall        | :long          | false
  repeat       | :zero          | true
  echo         | :short         | true
  ghost        | :long          | true
  drop         | :zero          | false
}

pub data Oddity { kind: Kind, wait: Wait, copies: Size }

// Long waits are rare, since all that queues behind one loses its own timing.
table Treatment  | weight: Int | kinds: [Kind] {
  plain          | 400         | []
  delayed        | 280         | [:delay]
  stalled        | 2           | [:stall]
  repeated       | 70          | [:repeat]
  echoed         | 70          | [:echo]
  haunted        | 3           | [:ghost]
  delayed_repeat | 30          | [:delay, :repeat]
  delayed_echo   | 30          | [:delay, :echo]
  repeat_echo    | 15          | [:repeat, :echo]
  dropped        | 100         | [:drop]
}

// Nothing is lost or sent again unless the contract allows it.
pub spec fn is_legal(oddity: Oddity, contract: Contract) -> Bool {
  (oddity.kind is not :drop or contract.losses is :allowed)
    and (oddity.copies == 0 or contract.duplicates is not :forbidden)
}

pub fn to_plan(oddities: [Oddity]) -> Plan {
  claim result.is_lost == any oddity in oddities { oddity.kind is :drop }
  claim result.copies.is_empty() or any oddity in oddities { oddity.copies > 0 }
  claim if oddities.is_empty() { result == Plan {} }

  var plan = Plan {}
  for oddity in oddities {
    match oddity.kind {
      :delay | :stall => plan.wait = oddity.wait
      :repeat | :echo | :ghost => plan.copies.grow_by(oddity.copies, oddity.wait)
      :drop => plan.is_lost = true
    }
  }

  plan
}

fn Kind.is_allowed(self, contract: Contract) -> Bool {
  match self {
    :delay | :stall => true  // No contract promises a time.
    :repeat | :echo | :ghost => contract.duplicates is not :forbidden
    :drop => contract.losses is :allowed
  }
}

// The treatments that one message has been given so far, each with its subscriber's history.
pub type Deal { given: Set<(u64, Treatment)> }

pub fn Deal.new() -> Deal { Deal { given: Set() } }

// The choices for one subscriber.
pub type Chooser {
  rng: random.Rng,
  untried: List<Treatment>,
  history: u64 = 1,  // a hash of its treatments so far
}

pub fn Chooser.new(seed: u64, subscriber: Name) -> Chooser {
  Chooser {
    rng: random.stream(seed, Int(fnv.hash_64(subscriber) >> 2)),
    untried: Treatment.all.filter(treatment => treatment is not :plain),
  }
}

// Returns the oddities for the subscriber's next message.
pub fn Chooser.choose(edit self, contract: Contract, edit deal: Deal) -> List<Oddity> uses nothing {
  claim every oddity in result { is_legal(oddity, contract) }

  allowed = Treatment.all.filter(each => each.kinds.all(kind => kind.is_allowed(contract)))

  // Subscribers that have been treated alike so far part ways here, if they can.
  distinct = allowed.filter(each => not deal.given.has((@history, each)))
  treatment = @draw(if distinct.is_empty() { allowed } else { distinct })
  prove allowed.has(treatment)
  deal.given.add((@history, treatment))
  @history = @history *% 31 +% u64(Int(treatment))
  @untried.retain(each => each != treatment)
  treatment.kinds.map(kind => Oddity {
    kind,
    wait: @draw_wait(kind.length),
    copies: @draw_copies(kind),
  })
}

fn Chooser.weight(self, treatment: Treatment) -> Int {
  if @untried.has(treatment) { untried_weight } else { treatment.weight }
}

fn Chooser.draw(edit self, treatments: [Treatment]) -> Treatment {
  claim treatments.has(result)

  var ticket = @rng.below(treatments.sum(treatment => @weight(treatment)))
  for treatment in treatments {
    ticket -= @weight(treatment)
    if ticket < 0 { return treatment }
  }

  panic("a ticket is below the total of the weights")
}

fn Chooser.draw_wait(edit self, length: Length) -> Wait {
  match length {
    :zero => 0
    :short => @rng.between(1, max_short_wait)
    :long => {
      // Each scale is as likely as the next, since subscribers' memories come in all sizes.
      limit = max_wait >> @rng.below(8)
      @rng.between(max_short_wait + 1, limit)
    }
  }
}

// A duplicate is usually one copy, but any number can come up.
fn Chooser.draw_copies(edit self, kind: Kind) -> Size {
  claim (result > 0) == kind.is_duplicate

  if not kind.is_duplicate { return 0 }
  var copies: Size = 1
  while @rng.below(5) == 0 { copies += 1 }
  copies
}
