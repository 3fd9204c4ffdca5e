// A line that's read in pieces, so that a long one can be given up when memory is short.
import server/listener

pub const max_line_size = 1 << 20
pub const piece_size = 8 << 10

pub type Line {
  pub readonly start: List<u8> = [],  // the first piece, which is always kept

  // Frozen memory counts as the run's does, and a connection isn't stopped for holding it.
  rest: List<Frozen<List<u8>>> = [],
  is_whole: Bool = true,
  pub readonly size: Size = 0,  // with any pieces that weren't kept
  pub readonly has_ended: Bool = false,
}

pub fn Line.new() -> Line { Line {} }

// Cuts the line's next piece from the front of `input`, and returns how many bytes that used up.
// It's 0 if more input is needed.
pub fn Line.cut_piece(edit self, input: [u8], has_room: fn() -> Bool) -> Int {
  end = input.find('\n') else return @cut_full_piece(input, has_room)
  @end_with(input[..end].strip_suffix("\r") else input[..end], has_room)
  end + 1
}

// The same, for a line that's known not to end within this piece.
pub fn Line.cut_full_piece(edit self, input: [u8], has_room: fn() -> Bool) -> Int {
  // A byte is always left. It may be the CR of the line's ending, and while a connection has it,
  // what follows is still timed as part of a line.
  if input.size <= piece_size { return 0 }
  @add(input[..piece_size], has_room)
  piece_size
}

pub fn Line.end_with(edit self, take piece: List<u8>, has_room: fn() -> Bool) {
  @add(piece, has_room)
  @has_ended = true
}

fn Line.add(edit self, take piece: List<u8>, has_room: fn() -> Bool) {
  if @size + piece.size > max_line_size { fail listener.EndReason.too_long }
  @size += piece.size
  if @start.is_empty() {
    @start = piece
  } else if @is_whole and has_room() {
    @rest.push(Frozen.of(piece))
  } else {
    @is_whole = false
    @rest.clear()
  }
}

// This is none if there wasn't room for every piece.
pub fn Line.bytes(self) -> List<u8>? {
  if not @is_whole { return none }

  var bytes = List<u8>()
  bytes.reserve(@size)
  bytes.extend(@start)
  for piece in @rest { bytes.extend(piece.value) }
  bytes
}
