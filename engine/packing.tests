import big { Nat }
import random
import ./piece { in_pieces, pieces }

type Stride = Int where 1 <= it <= 100
type Length = Int where 1 <= it <= packed_digits * powers.smallest

test "a chunk's digits are packed and converted to their number, in any pieces" (
  size: Length,
  seed: u16,
  stride: Stride,
) {
  var rng = random.new(seed), text = ""
  alphabet = each("0123456789", "9", "00000009", "189 ,\n")
  for _ in 0..size { text.push(alphabet[rng.below(alphabet.size)]) }
  var words = List.filled(size.ceil_div(packed_digits), u64(0))
  in_pieces(size, stride, piece => pack(edit words, text, piece))
  for piece in pieces(length(words.size), stride) { to_binary(edit words, piece) }

  digits = text.replace(" ", "").replace(",", "").replace("\n", "")
  expect Nat.from_limbs(words) == Nat.parse_decimal("0{digits}")
}
