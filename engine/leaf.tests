// No digit or entry of the table is negative, so a leaf of all ones has the largest sums.
test "the largest leaf's sums can be rounded exactly" {
  var to = List.filled(decimal_words, u64(0)), lines = List.filled(lines_for(words), line.zero)
  piece = Piece { start: 0, end: length(words) }
  expect convert(edit to, List.filled(words, u64.max_value()), edit lines, piece) == 0
  for held in lines { expect held.re.all(sum => sum.abs() < 0.75 * F64(3 << 50)) }
}
