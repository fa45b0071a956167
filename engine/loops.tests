import big { Nat }
import ../tests/samples { Texture }

type Stride = Int where 1 <= it <= 30

// Runs a pass of `length` operations, `stride` of them at a time, and returns its last carry.
fn in_pieces(length: Size, stride: Stride, run: fn(Piece) -> u64) -> ignorable u64 {
  var start = 0, carry: u64 = 0
  while start < length {
    carry = run(Piece { start, end: min(start + stride, length), carry })
    start += stride
  }

  carry
}

test "assign fills the top with zeros" (stride: Stride) {
  var to = samples.words(11, :noise, 1)
  source = samples.words(4, :noise, 2)
  in_pieces(to.size, stride, piece => {
    assign(edit to, source, piece)
    0
  })

  expect Nat.from_limbs(to) == Nat.from_limbs(source)
}

test "add, in pieces" (textures: (Texture, Texture), seed: u16, stride: Stride) {
  var to = samples.words(43, textures.0, seed)
  amount = samples.words(43, textures.1, Int(seed) + 1)
  sum = Nat.from_limbs(to).add(Nat.from_limbs(amount))
  carry = in_pieces(to.size, stride, piece => add(edit to, amount, Adder(:binary, :plus), piece))
  expect Nat.from_limbs(to + [carry]) == sum
}

test "subtract, in pieces" (textures: (Texture, Texture), seed: u16, stride: Stride) {
  before = samples.words(43, textures.0, seed)
  amount = samples.words(43, textures.1, Int(seed) + 1)
  var to = copy before
  borrow = in_pieces(to.size, stride, piece => add(edit to, amount, Adder(:binary, :minus), piece))
  expect Nat.from_limbs(to).add(Nat.from_limbs(amount)) == Nat.from_limbs(before + [borrow])
}

test "multiply, in pieces" (texture: Texture, seed: u16, stride: Stride) {
  (a, b) = (samples.words(7, texture, seed), samples.words(4, texture, Int(seed) + 1))
  var to = samples.words(11, :noise)
  in_pieces(a.size * b.size, stride, piece => multiply(edit to, a, b, piece))
  expect Nat.from_limbs(to) == Nat.from_limbs(a).mul(Nat.from_limbs(b))
}
