// Long division, which finds a quotient one word, or *row*, at a time.
import u128 { U128 }
import ./banks { Banks }
import ./loops
import ./pass { Ripple }
import ./span { Span }
import ./stack { Stack }

// Where a division's numbers are, each in a different bank. The divisor has at least two words. The
// dividend is as long as the other two together, and its top words are less than the divisor, so
// the quotient fits. It's turned into the remainder in place.
pub data Layout { quotient: Span, divisor: Span, dividend: Span }
  where quotient.size > 0 and divisor.size >= 2 and dividend.size == quotient.size + divisor.size

// The remainder with one more word, which isn't zero while the remainder is out of range.
pub fn Layout.wide_remainder(self) -> Span { @dividend.low(@divisor.size + 1) }

// The division that finds all but the lowest `count` words of the quotient.
fn Layout.above(self, count: Size) -> Layout {
  require count < @quotient.size

  Layout { ..self, quotient: @quotient.above(count), dividend: @dividend.above(count) }
}

// The division that finds the lowest `count` words of the quotient, once the others are found.
fn Layout.low(self, count: Size) -> Layout {
  require 0 < count <= @quotient.size

  Layout { ..self, quotient: @quotient.low(count), dividend: @dividend.low(count + @divisor.size) }
}

// A row is a guess, a pass that subtracts that multiple of the divisor, and a check of the sign.
pub fn row_length(divisor_size: Size) -> Int { 1 + (divisor_size + 1) + 1 }

// How long a division takes, as a number of a transform's operations.
pub fn time(quotient: Size, divisor: Size) -> Int { quotient * (14 * divisor + 200) }

// The most tasks that a division has on the stack: the other rows, and a correction's three.
pub const stack_tasks = 4

// Does as many whole rows as `budget` pays for, or else starts one. Returns how many operations
// that took, which is the same as if each row's tasks had been run.
pub fn run(edit stack: Stack, edit banks: Banks, layout: Layout, budget: Int) -> Int {
  require budget > 0
  claim 1 <= result <= budget
  claim if (old stack).has_room_for(:rows(layout)) { stack.all_fit() }

  length = row_length(layout.divisor.size)
  affordable = min(budget / length, layout.quotient.size)
  if affordable == 0 {
    start_row(edit stack, edit banks, layout)
    return 1
  }

  Layout { quotient, divisor, dividend } = layout.above(layout.quotient.size - affordable)
  (rows, is_negative) = banks.lend_two(quotient, dividend, divisor, (to, rest, by) => {
    divide(edit to, edit rest, by)
  })

  rest = layout.quotient.size - rows
  if rest > 0 { stack.schedule([:rows(layout.low(rest))]) }
  if is_negative { stack.schedule([:correct(layout.above(rest).low(1))]) }
  rows * length - Int(is_negative)
}

fn start_row(edit stack: Stack, edit banks: Banks, layout: Layout) {
  rest = layout.quotient.size - 1
  if rest > 0 { stack.schedule([:rows(layout.low(rest))]) }

  row = layout.above(rest)
  guess = Guesser(banks.words(row.divisor)).guess(banks.words(row.dividend))
  banks.place(row.quotient)[0] = guess
  stack.schedule([:run(:subtract_multiple(row.dividend, row.divisor, guess)), :correct(row)])
}

// A guess that was too high leaves a negative remainder. This lowers it by one until it doesn't.
pub fn plan_correction(edit stack: Stack, banks: Banks, row: Layout) {
  claim if (old stack).has_room_for(:correct(row)) { stack.all_fit() }

  if banks.word(row.dividend, row.divisor.size) == 0 { return }
  stack.schedule([
    :ripple(Ripple { number: row.quotient, sign: :minus, amount: 1 }),
    :run(:add(row.dividend, :plus, row.divisor)),
    :correct(row),
  ])
}

// Does rows from the top down, and returns how many. It stops after one whose remainder is
// negative, and says so.
simd fn divide(edit quotient: [u64], edit dividend: [u64], divisor: [u64]) -> (Size, Bool) {
  require quotient.size > 0, divisor.size >= 2, dividend.size == quotient.size + divisor.size
  claim 1 <= result.0 <= quotient.size

  guesser = Guesser(divisor)
  if divisor.size == 2 {
    divide_by_two_words(edit quotient, edit dividend, guesser)
    return (quotient.size, false)
  }

  for i in reverse 0..quotient.size {
    edit row = dividend[i..i + divisor.size + 1]
    guess = guesser.guess(row)
    quotient[i] = guess
    borrow = loops.subtract_row(edit row[..divisor.size], divisor, guess, 0)
    row[divisor.size] = row[divisor.size] -% borrow
    if row[divisor.size] != 0 { return (quotient.size - i, true) }
  }

  (quotient.size, false)
}

// Every guess is exact here, and comes with its remainder, which can stay in registers.
inline fn divide_by_two_words(edit quotient: [u64], edit dividend: [u64], guesser: Guesser) {
  require dividend.size == quotient.size + 2

  bits = guesser.bits
  var rest = U128 { high: dividend[quotient.size + 1], low: dividend[quotient.size] }.shl(bits)
  for i in reverse 0..quotient.size {
    top = U128 { high: rest.high, low: rest.low | shifted(0, dividend[i], bits) }
    (quotient[i], rest) = guesser.divide(top, dividend[i] <<% bits)
  }

  dividend.fill(0)
  (dividend[1], dividend[0]) = (rest.shr(bits).high, rest.shr(bits).low)
}

type Shift = Int where 0 <= it < 64

// The divisor's top two words, as they'd be if it were shifted left by `bits` to set its top bit.
// `inverse` is (2^192 - 1) / `top` - 2^64. This is Möller and Granlund's way to divide by them.
type Guesser { bits: Shift, top: U128, inverse: u64 }

// The upper word of two that are shifted left.
inline fn shifted(high: u64, low: u64, bits: Shift) -> u64 {
  (high <<% bits) | ((low >> 1) >> (63 - bits))  // One shift can't be by all 64 bits.
}

inline fn Guesser.new(divisor: [u64]) -> Guesser {
  size = divisor.size
  bits: Shift = divisor[size - 1].leading_zeros()
  high = shifted(divisor[size - 1], divisor[size - 2], bits)
  low = shifted(divisor[size - 2], if size > 2 { divisor[size - 3] } else { 0 }, bits)

  // This is Knuth's guess from the high word alone, which is at most 2 too high.
  top = U128 { high, low }
  (guess, rest) = (~high).div_wide(~low, high)
  left_over = U128 { high: rest, low: u64.max_value() }
  owed = u128.mul_wide(guess, low)
  excess = if not left_over.less(owed) {
    0
  } else {
    1 + Int(top.less(owed.wrapping_sub(left_over)))
  }

  Guesser { bits, top, inverse: guess - u64(excess) }
}

// Guesses a row's word of the quotient from its top words. It's right, or seldom one too high.
inline fn Guesser.guess(self, row: [u64]) -> u64 {
  size = row.size
  high = shifted(row[size - 1], row[size - 2], @bits)
  middle = shifted(row[size - 2], row[size - 3], @bits)
  low = shifted(row[size - 3], if size > 3 { row[size - 4] } else { 0 }, @bits)
  if high == @top.high and middle == @top.low { return u64.max_value() }
  @divide(U128 { high, low: middle }, low).0
}

// Returns the quotient and the remainder of three words, whose upper two are less than `top`.
inline fn Guesser.divide(self, upper: U128, low: u64) -> (u64, U128) {
  estimate = u128.mul_wide(upper.high, @inverse).wrapping_add(upper)
  first_rest = U128 { high: upper.low -% estimate.high *% @top.high, low }
    .wrapping_sub(@top)
    .wrapping_sub(u128.mul_wide(estimate.high, @top.low))

  // The estimate plus one is often too high, so a mask is faster than a branch.
  too_high = 0 -% u64(first_rest.high >= estimate.low)
  quotient = estimate.high +% 1 +% too_high
  rest = first_rest.wrapping_add(U128 { high: @top.high & too_high, low: @top.low & too_high })
  if rest.high >= @top.high and not rest.less(@top) {
    return (quotient +% 1, rest.wrapping_sub(@top))
  }

  (quotient, rest)
}
