// The inputs that several files of tests are built from.
import ./contract { Contract, Scope }
import ./message { Post }

pub const loosest: Contract = Contract { duplicates: :unordered, losses: :allowed }

// Reads a contract's order from text such as "topic+key publisher".
pub fn scopes(text: Str) -> List<Scope> {
  text.words().map(word => Scope.read(word) else panic("not a scope"))
}

// With only two names, generated steps often share one.
pub type Pick = a | b

// A command of a generated input. Each test chooses who may subscribe, and what a payload may be.
pub type Step<Who, Payload> =
  | publish(publisher: Pick, topic: Pick, key: Pick?, payload: Payload)
  | subscribe(Who)
  | flush
  | flush_topic(Pick)

pub fn post_of(publisher: Pick, topic: Pick, key: Pick?, payload: Str) -> Post {
  Post { publisher: publisher.name, topic: topic.name, key: key?.name, payload }
}
