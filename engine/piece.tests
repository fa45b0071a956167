// Ways for the tests of a pass to cut it up.

// The pieces of a pass of `length` operations, which have `stride` of them each.
pub fn pieces(length: Size, stride: Size) -> List<Piece> {
  var made = List<Piece>()
  for start in 0..length by stride { made.push(Piece { start, end: min(start + stride, length) }) }
  made
}

// Runs a pass in those pieces, each with the carry from the one before, and returns the last carry.
pub fn in_pieces(length: Size, stride: Size, run: fn(Piece) -> u64) -> ignorable u64 {
  var carry: u64 = 0
  for piece in pieces(length, stride) { carry = run(Piece { ..piece, carry }) }
  carry
}
