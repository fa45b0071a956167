import big { Nat }
import ../tests/samples { Texture }
import ./piece { in_pieces, pieces }

type Stride = Int where 1 <= it <= 30

test "assign fills the top with zeros" (stride: Stride) {
  var to = samples.words(11, :noise, 1)
  source = samples.words(4, :noise, 2)
  for piece in pieces(to.size, stride) { assign(edit to, source, piece) }
  expect Nat.from_limbs(to) == Nat.from_limbs(source)
}

test "add, in pieces" (textures: (Texture, Texture), seed: u16, stride: Stride) {
  var to = samples.words(43, textures.0, seed)
  amount = samples.words(43, textures.1, Int(seed) + 1)
  sum = Nat.from_limbs(to).add(Nat.from_limbs(amount))
  carry = in_pieces(to.size, stride, piece => add(edit to, amount, Adder(:binary, :plus), piece))
  expect Nat.from_limbs(to + [carry]) == sum
}

test "subtract, in pieces" (textures: (Texture, Texture), seed: u16, stride: Stride) {
  before = samples.words(43, textures.0, seed)
  amount = samples.words(43, textures.1, Int(seed) + 1)
  var to = copy before
  borrow = in_pieces(to.size, stride, piece => add(edit to, amount, Adder(:binary, :minus), piece))
  expect Nat.from_limbs(to).add(Nat.from_limbs(amount)) == Nat.from_limbs(before + [borrow])
}

test "multiply, in pieces" (texture: Texture, seed: u16, stride: Stride) {
  (a, b) = (samples.words(7, texture, seed), samples.words(4, texture, Int(seed) + 1))
  var to = samples.words(11, :noise)
  in_pieces(a.size * b.size, stride, piece => multiply(edit to, a, b, piece))
  expect Nat.from_limbs(to) == Nat.from_limbs(a).mul(Nat.from_limbs(b))
}
