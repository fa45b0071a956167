import big { Integer }
import pausable { Progress, multiply }
import ./running { Budget, finish, has_close_estimate, plenty }
import ./samples { Texture, Words, number, small, word_power }

test "small products have the right sign and value" (a: Int, b: Int) {
  expect finish(multiply(small(a), small(b), plenty), 1) == Integer.from_i128(i128(a) * b)
}

test "a product with zero is zero, and isn't negative" {
  long = Frozen.of(number(100, :noise).neg())
  expect finish(multiply(long, small(0), plenty)) == small(0).value
  expect finish(multiply(small(0), long, plenty)) == small(0).value
  expect finish(multiply(small(0), small(0), plenty)) == small(0).value
}

test "a product agrees with big's" (
  sizes: (Words, Words),
  textures: (Texture, Texture),
  seed: u16,
  budget: Budget,
) {
  a = number(sizes.0, textures.0, seed)
  b = number(sizes.1, textures.1, Int(seed) + 1)
  expect finish(multiply(a, b, plenty), budget) == a.mul(b.value)
}

test "products agree with big's at the sizes where the method changes" {
  sizes = [1, 2, 8, 9, 31, 32, 33, 59, 60, 61, 62, 63, 64, 65, 66, 67, 119, 127, 129]
  texture = each(Texture.all_ones, :extremes)
  for long in sizes {
    for short in sizes {
      if short > long { break }
      (a, b) = (number(long, texture, short), number(short, texture, long))
      expect finish(multiply(a, b, plenty), 1000) == a.mul(b.value)
    }
  }
}

// Checks the answer, and returns the job's last progress.
fn finished_product(a: Frozen<Integer>, b: Frozen<Integer>, budget: Int) -> Progress {
  var job = multiply(a, b, pausable.memory_to_multiply(a, b))
  while job.advance(budget).is_running() {}
  expect job.take_answer() == a.mul(b.value)
  job.progress
}

// A shorter square goes to schoolbook multiplication, as any product of its size does.
const shortest_transformed_square = 35

test "a square doesn't overrun its estimate, which is within a fifth for lookalikes too" {
  size = each(31, 32, 33, 34, 35, 40, 63, 64, 500, 1100, 9000)
  a = each(number(size, :noise), Frozen.of(word_power(size).sub_int(12_345)))
  budget = if size < 100 { each(1, 7, 100, 1_000_000) } else { 100 }
  square = finished_product(a, a, budget)
  expect square.operations <= square.estimate and has_close_estimate(square)
  expect finished_product(a, Frozen.of(a.neg()), budget) == square

  // These have the same size and ends, and differ in one bit.
  for bit in [64 * 20, 32 * size] {
    lookalike = finished_product(a, Frozen.of(a.bit_xor(Integer.from_int(1).shl(bit))), budget)
    expect has_close_estimate(lookalike)
    if size >= shortest_transformed_square { expect square.operations < lookalike.operations }
  }
}

// test/callers/memory.mjs expects the same figure in JavaScript.
test "a product of 100,000 digits by as many has the same memory figure in every build" {
  a = Frozen.of(Integer.from_int(7).pow(118_329))
  b = Frozen.of(Integer.from_int(3).pow(209_590))
  expect pausable.memory_to_multiply(a, b) == 608_576
}

fn work(a: Frozen<Integer>, b: Frozen<Integer>) -> Int {
  var job = multiply(a, b, plenty)
  job.advance(plenty).operations
}

test "doubling a square that fits in one transform takes under three times the work" {
  (short, long) = (number(512, :noise), number(1024, :noise))
  expect work(long, long) < 3 * work(short, short)
}

// Karatsuba's method starts above 8,191 words, so these have none, one and two levels of it.
test "doubling long factors takes three times the work, and not four" {
  set_time_limit(120s)
  other_seed = each(0, 1)  // With the same seed it's a square.
  works = [8000, 16_000, 32_000].map(size => {
    work(number(size, :noise), number(size, :noise, other_seed))
  })

  for i in 0..2 { expect 29 * works[i] < 10 * works[i + 1] < 31 * works[i] }
}
