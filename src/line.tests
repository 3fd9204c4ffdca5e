test "a line gives all of its pieces in order, or nothing" (pieces: List<(List<u8>, Bool)>) {
  var line = Line()
  line.add([1], () => false)
  for (piece, has_room) in pieces { line.add(piece, () => has_room) }

  whole = [u8(1)] + pieces.flat_map(piece => piece.0)
  expect line.start == [1] and line.size == whole.size
  expect line.bytes() == if pieces.all(piece => piece.1) { whole } else { none }
}

test "a line is cut from its input whole, and without what follows, however that arrives" {
  text = "x".repeat(each(0, 8191, 8192, 8193, 16_383, 16_384, 16_385))
  sent = "{text}{each("\n", "\r\n")}next\n"
  var line = Line(), input = List<u8>()
  for arrival in sent.bytes.chunks(each(1000, 8192, 8193, 100_000)) {
    input.extend(arrival)
    while not line.has_ended {
      used = line.cut_piece(input, () => true)
      if used == 0 { break }
      input.remove_range(0, used)
    }
  }

  expect line.has_ended and line.bytes() == text.bytes and input == "next\n"
}
