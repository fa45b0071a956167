import ../tests/machines
import ../tests/plain
import ../tests/samples { Texture }

type Words = Int where 1 <= it <= 700

// With the smallest transforms, Karatsuba's method starts at 64 words.
const cramped = 128

fn product(largest_cycle: Size, a: Frozen<Integer>, b: Frozen<Integer>) -> Integer {
  machines.answer(:product(a, b), largest_cycle, collect)
}

test "every method agrees with the plain product" (
  sizes: (Words, Words),
  textures: (Texture, Texture),
  seed: u16,
) {
  a = samples.number(sizes.0, textures.0, seed)
  b = samples.number(sizes.1, textures.1, Int(seed) + 1)
  expect product(each(cramped, transform.largest_cycle), a, b) == plain.multiply(a.value, b.value)
}

test "products are right at the sizes where Karatsuba's method cuts them differently" {
  sizes = [9, 62, 63, 64, 65, 125, 126, 127, 128, 189, 190, 252, 253, 441]
  texture = each(Texture.all_ones, :extremes)
  for long in sizes {
    for short in sizes {
      if short > long { break }
      (a, b) = (samples.number(long, texture, short), samples.number(short, texture, long))
      expect product(cramped, a, b) == a.mul(b.value)
    }
  }
}

test "a square is right, and so is a product that only looks like one at its ends" (
  size: Words,
  texture: Texture,
  seed: u16,
) {
  a = samples.number(size + 2, texture, seed)
  b = each(a, Frozen.of(a.neg()), Frozen.of(a.bit_xor(samples.word_power(size))))
  expect product(each(cramped, transform.largest_cycle), a, b) == plain.multiply(a.value, b.value)
}

test "a million-digit product is split by Karatsuba's method, into three of about half the size" {
  expect method(Arithmetic {}, 51_906, 51_906) is :karatsuba(25_953..=30_000)
  work = [16_000, 32_000].map(size => cost(Arithmetic {}, size, size, false).work)
  expect 29 * work[0] < 10 * work[1] < 31 * work[0]
}
