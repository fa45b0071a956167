// The steps of a division, and what they need.
import big { Division, Integer }
import u128 { U128 }
import ./memory { Memory, word_count }
import ./needs { Needs }
import ./span { Span }
import ./stack { Stack }

// Where a division's numbers are. The dividend is as long as the other two together, and its top
// words are less than the divisor, so the quotient fits. It's turned into the remainder in place.
pub data Layout { quotient: Span, divisor: Span, dividend_at: Size, free: Size }

pub fn Layout.dividend(self) -> Span {
  Span { at: @dividend_at, size: @quotient.size + @divisor.size }
}

pub fn Layout.remainder(self) -> Span { @dividend().low(@divisor.size) }

// Puts a division's numbers side by side, from index `at` on. They take `2 * dividend_size` words.
pub fn Layout.new(at: Size, dividend_size: Size, divisor_size: Size) -> Layout {
  divisor = Span { at: at + dividend_size, size: divisor_size }
  quotient = divisor.next(dividend_size - divisor_size)
  Layout { quotient, divisor, dividend_at: at, free: quotient.end() }
}

// The division that finds all but the lowest `count` words of the quotient.
fn Layout.above(self, count: Size) -> Layout {
  Layout { ..self, quotient: @quotient.above(count), dividend_at: @dividend_at + count }
}

// The division that finds the lowest `count` words of the quotient, once the others are found.
fn Layout.low(self, count: Size) -> Layout { Layout { ..self, quotient: @quotient.low(count) } }

// The dividend gets a spare word on top, for `plan` to shift into.
fn job_layout(dividend: Integer, divisor: Integer) -> Layout {
  Layout.new(0, max(word_count(dividend), word_count(divisor)) + 1, word_count(divisor))
}

pub fn start(edit stack: Stack, dividend: Integer, divisor: Integer) {
  layout = job_layout(dividend, divisor)
  stack.schedule([
    :run(:load(layout.dividend(), 0)),
    :run(:load(layout.divisor, 1)),
    :divide(layout),
    :run(:store(0, layout.quotient)),
    :run(:store(1, layout.remainder())),
  ])
}

pub fn collect(edit memory: Memory) -> Division {
  is_negative = memory.operands[0].negative
  Division {
    quotient: memory.outputs[0].take_integer(is_negative != memory.operands[1].negative),
    remainder: memory.outputs[1].take_integer(is_negative),
  }
}

// Schedules a division whose dividend has a zero word on top, and whose divisor doesn't. Both are
// shifted until the divisor's top bit is set, since a guess at a quotient from the top words alone
// is then at most 2 too high. The divisor is left shifted.
pub fn plan(edit stack: Stack, scratch: [u64], layout: Layout) {
  bits = scratch[layout.divisor.end() - 1].leading_zeros()
  stack.schedule([
    :run(:scale(layout.dividend(), u64(1) << bits)),
    :run(:scale(layout.divisor, u64(1) << bits)),
    :divide_normalized(layout),
    :run(:shift_right(layout.remainder(), bits)),
  ])
}

// Schedules a division whose divisor has its top bit set.
pub fn plan_normalized(edit stack: Stack, edit scratch: [u64], layout: Layout) {
  Layout { quotient, divisor, .. } = layout
  if divisor.size == 1 {
    stack.schedule([:run(:divide_by_word(quotient, layout.dividend(), scratch[divisor.at]))])
  } else {
    plan_one_word(edit stack, edit scratch, layout)
  }
}

// One row of long division, which finds the quotient's top word.
fn plan_one_word(edit stack: Stack, edit scratch: [u64], layout: Layout) {
  rest = layout.quotient.size - 1
  if rest > 0 { stack.schedule([:divide_normalized(layout.low(rest))]) }

  row = layout.above(rest)
  guess = guess_word(scratch, row)
  scratch[row.quotient.at] = guess
  stack.schedule([:run(:subtract_multiple(row.dividend(), row.divisor, guess)), :correct(row)])
}

// Guesses a quotient of one word, as in Knuth's Algorithm D. It's never too low, and seldom too
// high.
fn guess_word(scratch: [u64], row: Layout) -> u64 {
  (top, divisor_top) = (row.dividend().end() - 1, row.divisor.end() - 1)
  if scratch[top] == scratch[divisor_top] { return u64.max_value() }

  (guess, rest) = scratch[top].div_wide(scratch[top - 1], scratch[divisor_top])
  left_over = U128 { high: rest, low: scratch[top - 2] }
  owed = u128.mul_wide(guess, scratch[divisor_top - 1])
  if not left_over.less(owed) { return guess }

  two_words = U128 { high: scratch[divisor_top], low: scratch[divisor_top - 1] }
  if two_words.less(owed.wrapping_sub(left_over)) { guess - 2 } else { guess - 1 }
}

// A quotient that's too high leaves a negative remainder, which shows in the word above it. This
// lowers the quotient by one at a time until that word is zero.
pub fn plan_correction(edit stack: Stack, scratch: [u64], layout: Layout) {
  signed_remainder = layout.dividend().low(layout.divisor.size + 1)
  if scratch[signed_remainder.end() - 1] == 0 { return }
  stack.schedule([
    :run(:decrement(layout.quotient)),
    :run(:add(signed_remainder, signed_remainder, layout.divisor)),
    :correct(layout),
  ])
}

pub fn needs(dividend: Integer, divisor: Integer) -> Needs {
  layout = job_layout(dividend, divisor)
  (quotient_size, divisor_size) = (layout.quotient.size, layout.divisor.size)
  Needs {
    scratch_words: layout.free,
    stack_tasks: 7,
    output_words: [quotient_size, divisor_size],
    estimated_work: layout.free + divisor_size + estimated_work(quotient_size, divisor_size),
  }
}

// About how many operations `plan` and its steps take.
pub fn estimated_work(quotient_size: Size, divisor_size: Size) -> Int {
  shifting = quotient_size + 3 * divisor_size
  shifting + quotient_size * (if divisor_size == 1 { 1 } else { divisor_size + 3 })
}
