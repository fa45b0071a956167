import big { Nat }
import ../tests/samples { Texture }

const long = Span { at: 1, size: 7 }
const short = long.next(4)
const target = short.next(11)

fn memory(texture: Texture, seed: u16) -> List<u64> {
  samples.words(target.end() + 1, texture, seed)
}

fn value(words: [u64], number: Span) -> Nat { Nat.from_limbs(words[number.at..number.end()]) }

type Stride = Int where 1 <= it <= 30

// Runs a pass of `length` operations, `stride` of them at a time.
fn in_pieces(length: Size, stride: Stride, run: fn(Piece) -> u64) {
  var start = 0, carry: u64 = 0
  while start < length {
    carry = run(Piece { start, end: min(start + stride, length), carry })
    start += stride
  }
}

test "assign fills the top with zeros" {
  var words = memory(:noise, 1)
  assign(edit words, target, short, Piece { start: 0, end: target.size, carry: 0 })
  expect value(words, target) == value(words, short)
}

test "add, in pieces" (texture: Texture, seed: u16, stride: Stride) {
  var words = memory(texture, seed)
  to = each(target, long)
  sum = value(words, long).add(value(words, short))
  in_pieces(to.size, stride, piece => add(edit words, to, long, short, piece))
  expect value(words, to) == sum.low_bits(64 * to.size)
}

test "subtract, in pieces" (texture: Texture, seed: u16, stride: Stride) {
  var words = memory(texture, seed)
  before = value(words, long)
  in_pieces(long.size, stride, piece => subtract(edit words, long, short, piece))
  expect value(words, long).add(value(words, short)).low_bits(64 * long.size) == before
}

test "multiply, in pieces" (texture: Texture, seed: u16, stride: Stride) {
  var words = memory(texture, seed)
  product = value(words, long).mul(value(words, short))
  length = long.size * short.size
  in_pieces(length, stride, piece => multiply(edit words, target, long, short, piece))
  expect value(words, target) == product
}
