import big { Integer }
import pausable { multiply }
import ./running { finish, plenty }
import ./samples { Texture, number, small }

type Words = Int where 0 <= it <= 200
type Budget = Int where 1 <= it <= 5000

test "small products have the right sign and value" (a: Int, b: Int) {
  expect finish(multiply(small(a), small(b), plenty), 1) == Integer.from_i128(i128(a) * b)
}

test "a product with zero is zero, and isn't negative" {
  long = Frozen.of(number(100, :noise).neg())
  expect finish(multiply(long, small(0), plenty)) == small(0).value
  expect finish(multiply(small(0), long, plenty)) == small(0).value
  expect finish(multiply(small(0), small(0), plenty)) == small(0).value
}

test "a product agrees with big's" (
  sizes: (Words, Words),
  textures: (Texture, Texture),
  seed: u16,
  budget: Budget,
) {
  a = number(sizes.0, textures.0, seed)
  b = number(sizes.1, textures.1, Int(seed) + 1)
  expect finish(multiply(a, b, plenty), budget) == a.mul(b.value)
}
