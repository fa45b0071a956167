import big { Division, Integer, Nat }
import pausable { DivisionByZero, Progress, divide }
import ./running { Budget, finish, has_close_estimate, plenty }
import ./samples { Texture, Words, extreme_words, number, repeated, small, word_power }

test "small divisions round as an Int's do" (a: Int, b: Int) {
  if b == 0 {
    expect divide(small(a), small(b), each(0, plenty)) fails DivisionByZero {}
    return
  }

  answer = finish(divide(small(a), small(b), plenty), 1)
  expect answer.quotient == Integer.from_i128(i128(a) / b)
  expect answer.remainder == Integer.from_i128(i128(a) % b)
}

test "a quotient or a remainder of zero isn't negative" {
  (zero, divisor) = (Integer.from_int(0), Frozen.of(word_power(1)))
  expect finish(divide(small(-5), divisor, plenty))
    == Division { quotient: zero, remainder: small(-5).value }
  expect finish(divide(Frozen.of(word_power(2).neg()), divisor, plenty))
    == Division { quotient: word_power(1).neg(), remainder: zero }
}

expect "{DivisionByZero {}}" == "can't divide by zero"

test "a division agrees with big's" (
  sizes: (Words, Words),
  textures: (Texture, Texture),
  seed: u16,
  budget: Budget,
) {
  a = number(sizes.0 + each(0, sizes.1), textures.0, seed)
  b = number(sizes.1 + 1, textures.1, Int(seed) + 1)
  expect finish(divide(a, b, plenty), budget) == a.div_rem_truncated(b.value)
}

// The number whose words are picked by the digits of `index` in base 6.
fn extreme_number(index: Size) -> Frozen<Integer> {
  Frozen.of(
    Nat.from_limbs([1, 6, 36, 216].map(place => extreme_words[index / place % 6])).to_integer()
  )
}

test "every way to guess a word badly is corrected" {
  set_time_limit(120s)
  for divisor in 1..216 {
    b = extreme_number(divisor)
    for dividend in 0..216 {
      a = extreme_number(6 * dividend)
      expect finish(divide(a, b, plenty)) == a.div_rem_truncated(b.value)
    }
  }
}

// The largest remainder makes each guess at the quotient as high as it gets. With a quotient of all
// ones, it also makes the top of the dividend equal the top of the divisor.
test "a dividend that's built from a quotient and a remainder gives them back" {
  (quotient_size, divisor_size) =
    each((1, 1), (9, 1), (3, 4), (47, 48), (48, 49), (100, 97), (60, 200), (230, 110))
  for texture in Texture.all {
    divisor = number(divisor_size, texture, 1)
    for quotient_texture in [Texture.all_ones, :lone_bit, :runs] {
      quotient = number(quotient_size, quotient_texture, 2).value
      for remainder in [Integer.from_int(0), divisor.sub_int(1)] {
        dividend = Frozen.of(divisor.mul(quotient).add(remainder))
        expect finish(divide(dividend, divisor, plenty), 53) == Division { quotient, remainder }
      }
    }
  }
}

test "doubling numbers that fit in one transform takes well under four times the work" {
  work = [512, 1024].map(size => {
    var job = divide(number(2 * size, :noise), number(size, :noise), plenty)
    job.advance(plenty).operations
  })

  expect work[1] < work[0] * 34 / 10
}

fn progress_at_end(dividend: Integer, divisor: Integer) -> Progress {
  var job = divide(Frozen.of(dividend), Frozen.of(divisor), plenty)
  job.advance(plenty)
}

test "the estimate allows for an exact division that's settled and trimmed word by word" {
  divisor = word_power(16_348).add_int(1)
  expect has_close_estimate(progress_at_end(divisor.mul(word_power(each(0..8))), divisor))
}

test "the estimate holds for a short quotient, whether the remainder is large, small or zero" {
  divisor = number(each(300, 5000), :noise).value
  quotient = number(each(1, 2, 3, 5, 6, 7, 8, 12, 40), :noise, 1).shr(each(0, 63))
  for remainder in [Integer.from_int(0), divisor.shr(1), divisor.sub_int(1)] {
    expect has_close_estimate(progress_at_end(divisor.mul(quotient).add(remainder), divisor))
  }
}

// Every remainder here is so near the divisor that each word of the quotient is guessed too high.
// No estimate from the sizes alone could be within a fifth of both this and an ordinary division.
test "the worst numbers for long division take about twice their estimate" {
  (quotient_size, divisor_size) = each((2000, 6), (5, 2000))
  divisor = word_power(divisor_size).shr(1).add(word_power(divisor_size - 2)).sub_int(1)
  quotient = repeated(u64.max_value() - 1, quotient_size)
  progress = progress_at_end(divisor.mul(quotient.add_int(1)).sub_int(1), divisor)
  expect 3 * progress.estimate < 2 * progress.operations < 5 * progress.estimate
}

test "a division that overruns its estimate waits at 0.99, and is still right" {
  divisor = word_power(6).shr(1).add(word_power(4)).sub_int(1)
  quotient = repeated(u64.max_value() - 1, 2000)
  dividend = divisor.mul(quotient.add_int(1)).sub_int(1)
  var job = divide(Frozen.of(dividend), Frozen.of(divisor), plenty)
  expect job.progress.estimate == 20_071
  for budget in [20_071, 1000] {
    expect job.advance(budget).is_running() and job.progress.fraction() == 0.99
  }

  expect job.advance(plenty).fraction() == 1.0
  expect job.take_answer() == Division { quotient, remainder: divisor.sub_int(1) }
}

// The second dividend has only its first guess too high, and then a remainder of zero to trim.
test "even one bad guess can put a short quotient's work beyond any estimate from its size" {
  divisor = word_power(1999).add(word_power(1997).shl(1)).sub_int(1)
  quotient = Nat.from_limbs([u64.max_value(), u64.max_value() - 1]).to_integer()
  ordinary = progress_at_end(number(2001, :noise).value, divisor)
  exact = progress_at_end(divisor.mul(quotient), divisor)
  expect ordinary.estimate == exact.estimate and has_close_estimate(ordinary)
  expect 3 * ordinary.operations < 2 * exact.operations < 3 * exact.estimate
}
