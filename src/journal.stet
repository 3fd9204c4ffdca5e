// A list that only grows, and that's quick to copy. Proofs read it as `items`.
import shared_state { Queue, Visitor }

pub type Journal<T: Copy + Owned> {
  queue: Queue<T> = Queue(),
  pub readonly items: ProofOnly<List<T>> = proof_only([]),
}
  claim @queue.size() == @items.size
  claim every at: Int { identical(@queue.get(at), @items.get(at)) }

pub fn Journal.new<T: Copy + Owned>() -> Journal<T> {
  claim result.items.is_empty()

  Journal {}
}

pub fn Journal.visit(edit self, edit visitor: Visitor) {
  claim identical(@items, old @items)

  @queue.visit(edit visitor)
}

pub fn Journal.size(self) -> Size {
  claim result == @items.size

  @queue.size()
}

pub fn Journal.push(edit self, take item: T) {
  claim identical(@items, old @items + [item])

  @items = proof_only(@items + [item])
  @queue.push_back(item)
}

pub fn Journal.at(self, index: Int) -> read T {
  @queue.get(index) else panic("the index is out of range")
}

// Returns at most `count` of the items, leaving out the first `from`.
pub fn Journal.page(self, from: Size, count: Size) -> List<T> {
  claim result.size == min(count, max(@items.size - from, 0))
  claim every at, item in result { identical(item, @items[from + at]) }

  size = min(count, max(@size() - from, 0))
  List.filled_by(size, at => copy @queue.get(from + at) else panic("a queue has no gaps"))
}

pub fn Journal.each<T: Copy + Owned, E>(self, visit: fn(T) fails E) fails E { @queue.each(visit) }
