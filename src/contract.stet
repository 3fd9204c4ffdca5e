// What the broker promises its subscribers. It may do anything that this doesn't rule out.
import ./message { Post }

pub type Field = topic | publisher | key

// Messages that agree in all of these fields arrive in the order that they were published.
pub data Scope { fields: List<Field> }

pub type Duplicates =
  | forbidden
  | ordered    // A copy is bound by the promised order too, as in 1 1 2.
  | unordered  // Only first deliveries are, so 1 2 1 is legal.

pub type Losses = forbidden | allowed

// Order holds in each of the scopes.
pub data Contract {
  order: List<Scope> = [],
  duplicates: Duplicates = :forbidden,
  losses: Losses = :forbidden,
}

fn Field.is_shared(self, a: Post, b: Post) -> Bool {
  match self {
    :topic => a.topic == b.topic
    :publisher => a.publisher == b.publisher
    :key => a.key is not none and a.key == b.key
  }
}

pub spec fn promises_order(contract: Contract, a: Post, b: Post) -> Bool {
  any scope in contract.order {
    (a.topic == b.topic or not scope.fields.has(:topic))
      and (a.publisher == b.publisher or not scope.fields.has(:publisher))
      and ((b.key is not none and a.key == b.key) or not scope.fields.has(:key))
  }
}

// Whether these two have to arrive in the order that they were published.
pub fn Contract.orders(self, a: Post, b: Post) -> Bool {
  claim result == promises_order(self, a, b)

  @order.any(scope => scope.fields.all(field => field.is_shared(a, b)))
}

pub Scope is Shown {
  fn text(self) -> Text { @fields.map(field => field.name).join("+") }
}

pub Scope is FromText {
  misfit = "must be topic, publisher or key, or several joined by +"

  fn read(text: Str) -> Scope? {
    var fields = List<Field>()
    for name in text.split('+') { fields.push_unique(try Field.from_name(name)) }
    Scope { fields }
  }
}
