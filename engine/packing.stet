// Turns a text's digits into binary chunks. They're first *packed*, which makes each word a digit
// in base 10^19. Each chunk is then converted to binary where it is.
import ./loops { multiply_add }
import ./piece { Piece, Remaining }
import ./powers { packed_digits }

const tens: List<u64> = List.filled_by(packed_digits, place => u64(10).pow(place))
const packed_base = u64(10).pow(packed_digits)

// Packs the text's digits into `to`, which starts as zeros, and skips its other bytes. Takes one
// operation for each byte, from the last to the first, and carries the count of digits so far.
pub fn pack(edit to: [u64], text: [u8], piece: Piece) -> u64 {
  require piece.end <= text.size

  var count = Size(piece.carry)
  for byte in reverse text[text.size - piece.end..text.size - piece.start] {
    if not byte.is_digit() { continue }
    to[count / packed_digits] += u64(byte - '0') * tens[count % packed_digits]
    count += 1
  }

  u64(count)
}

// How many operations `to_binary` takes on `size` words.
pub fn length(size: Size) -> Size { size * (size - 1) / 2 }

// Converts packed words to binary by Horner's rule, with a row for each word below the top one.
pub fn to_binary(edit words: [u64], piece: Piece) {
  var remaining = Remaining { start: piece.start, end: piece.end }
  for converted in 1..words.size {
    part = remaining.next(converted) else continue
    take_in(edit words[words.size - 1 - converted..], part)
  }
}

// Sets `row` to its lowest word plus 10^19 times the binary number above that. Takes one operation
// for each word of that number, which leaves its carry in the word's place.
inline fn take_in(edit row: [u64], piece: Piece) {
  require piece.end < row.size

  var carry = row[piece.start]
  for i in piece.start..piece.end {
    (row[i], carry) = multiply_add(row[i + 1], packed_base, carry, 0)
  }

  row[piece.end] = carry
}
