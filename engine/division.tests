import ../tests/machines
import ../tests/plain
import ../tests/samples { Texture }

type Words = Int where 1 <= it <= 600

fn divided(largest_cycle: Size, a: Frozen<Integer>, b: Frozen<Integer>) -> Division {
  machines.answer(:quotient(a, b), largest_cycle, collect)
}

test "every method agrees with plain long division" (
  sizes: (Words, Words),
  textures: (Texture, Texture),
  seed: u16,
) {
  a = samples.number(sizes.0 + sizes.1, textures.0, seed)
  b = samples.number(sizes.1, textures.1, Int(seed) + 1)
  expect divided(each(128, 256, transform.largest_cycle), a, b) == plain.divide(a.value, b.value)
}

test "a first block that takes a larger transform than the others leaves the reciprocal's alone" {
  (largest_cycle, dividend_size, divisor_size) = each((256, 305, 205), (512, 684, 425))
  (a, b) = (samples.number(dividend_size, :noise, 1), samples.number(divisor_size, :noise, 2))
  expect divided(largest_cycle, a, b) == plain.divide(a.value, b.value)
}

// An estimate is too low when the remainder is near zero, and a reciprocal is at its limits when
// the divisor is a power of 2^64 or just under one.
test "estimates are settled at the ends of every range" {
  set_time_limit(120s)
  (quotient_size, divisor_size) = each((30, 700), (130, 127), (300, 128), (500, 25), (1500, 1480))
  power = samples.word_power(divisor_size - 1)
  divisor = each(power, power.add_int(1), power.shl(64).sub_int(1))
  quotient = samples.number(quotient_size, each(Texture.all_ones, :lone_bit)).value
  remainder = each(Integer.from_int(0), divisor.sub_int(1))
  dividend = Frozen.of(divisor.mul(quotient).add(remainder))
  largest_cycle = if quotient_size > 1000 { 128 } else { transform.largest_cycle }
  expect divided(largest_cycle, dividend, Frozen.of(divisor)) == Division { quotient, remainder }
}

// With the smallest transforms, blocks are split by Karatsuba's method above 1,464 words. The ratio
// is uneven until the numbers are well above that.
test "doubling the longest numbers takes about three times the work, and not four" {
  set_time_limit(120s)
  works = [3800, 7600].map(size => {
    (a, b) = (samples.number(2 * size, :noise), samples.number(size, :noise, 1))
    var machine = machines.started(:quotient(a, b), 128)
    machine.run(Int.max_value())
  })

  expect 28 * works[0] < 10 * works[1] < 32 * works[0]
}
