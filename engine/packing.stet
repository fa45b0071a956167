// Turns a text's digits into binary chunks. They're first *packed*, which makes each word a digit
// in base 10^19. Each chunk is then converted to binary where it is.
part proofs/packing

import ./form { digits_of }
import ./loops { multiply_add }
import ./piece { Piece, Remaining }
import ./powers { packed_digits }
import ./worth { value, weight }

const tens: List<u64> = List.filled_by(packed_digits, place => u64(10).pow(place))
const packed_base = u64(10).pow(packed_digits)

// Packs the text's digits into `to`, which starts as zeros, and skips its other bytes. Takes one
// operation for each byte, from the last to the first, and carries the count of digits so far.
pub fn pack(edit to: [u64], text: [u8], piece: Piece) -> u64 {
  require piece.end <= text.size
  spec is_valid = has_packed(old to, text, piece.start, piece.carry)
  claim if is_valid { has_packed(to, text, piece.end, result) }

  var count = Size(piece.carry)
  for at in reverse text.size - piece.end..text.size - piece.start {
    // The digits from `at` on have been packed.
    invariant if is_valid { has_packed(to, text, text.size - at, count) }

    byte = text[at]
    if not byte.is_digit() { continue }
    spec before = to
    to[count / packed_digits] += u64(byte - '0') * tens[count % packed_digits]
    prove if is_valid { has_packed(to, text, text.size - at, count + 1) } by {
      packed_digit(before, to, text, at, count)
    }

    count += 1
  }

  u64(count)
}

// How many operations `to_binary` takes on `size` words.
pub fn length(size: Size) -> Size { size * (size - 1) / 2 }

// Converts packed words to binary by Horner's rule, with a row for each word below the top one.
pub fn to_binary(edit words: [u64], piece: Piece) {
  spec original = converting(old words, 1, piece.start)
  claim converting(words, 1, piece.end) == original

  var remaining = Remaining { start: piece.start, end: piece.end }
  for converted in 1..words.size {
    invariant remaining.start == piece.start - rows_length(converted)
      and remaining.end == piece.end - rows_length(converted)
    invariant original
      == if remaining.end >= 0 {
        converting(words, converted, max(remaining.start, 0))
      } else {
        converting(words, 1, piece.end)
      }

    proof skipped_rows(words, converted, piece.end)
    part = remaining.next(converted) else continue
    spec before = words
    take_in(edit words[words.size - 1 - converted..], part)
    proof same_row(before, words, converted, part.start, part.end)
    proof skipped_rows(words, converted, piece.end)
  }

  proof skipped_rows(words, max(words.size, 1), piece.end)
}

// Sets `row` to its lowest word plus 10^19 times the binary number above that. Takes one operation
// for each word of that number, which leaves its carry in the word's place.
inline fn take_in(edit row: [u64], piece: Piece) {
  require piece.end < row.size
  spec original = taking_in(old row, piece.start, (old row)[piece.start])
  claim taking_in(row, piece.end, row[piece.end]) == original

  var carry = row[piece.start]
  for i in piece.start..piece.end {
    invariant taking_in(row, i, carry) == original

    spec (before, carried) = (row, carry)
    (row[i], carry) = multiply_add(row[i + 1], packed_base, carry, 0)
    proof next_column(before, row, i, carried, carry)
  }

  row[piece.end] = carry
}
