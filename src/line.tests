test "a line gives all of its pieces in order, or nothing" (pieces: List<(List<u8>, Bool)>) {
  var line = Line()
  line.add([1], () => false)
  for (piece, has_room) in pieces { line.add(piece, () => has_room) }

  whole = [u8(1)] + pieces.flat_map(piece => piece.0)
  expect line.start == [1] and line.size == whole.size
  expect line.bytes() == if pieces.all(piece => piece.1) { whole } else { none }
}
