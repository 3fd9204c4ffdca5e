// A line that's read in pieces, so that a long one can be given up when memory is short.

pub type Line {
  pub readonly start: List<u8> = [],  // the first piece, which is always kept

  // Frozen memory counts as the run's does, and a connection isn't stopped for holding it.
  rest: List<Frozen<List<u8>>> = [],
  is_whole: Bool = true,
  pub readonly size: Size = 0,  // with any pieces that weren't kept
}

pub fn Line.new() -> Line { Line {} }

pub fn Line.add(edit self, take piece: List<u8>, has_room: fn() -> Bool) {
  @size += piece.size
  if @start.is_empty() {
    @start = piece
  } else if @is_whole and has_room() {
    @rest.push(Frozen.of(piece))
  } else {
    @is_whole = false
    @rest.clear()
  }
}

// This is none if there wasn't room for every piece.
pub fn Line.bytes(self) -> List<u8>? {
  if not @is_whole { return none }

  var bytes = List<u8>()
  bytes.reserve(@size)
  bytes.extend(@start)
  for piece in @rest { bytes.extend(piece.value) }
  bytes
}
