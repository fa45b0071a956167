// The steps of a division, and what they need.
import big { Division, Integer }
import u128 { U128 }
import ./banks { word_count }
import ./memory { Arithmetic, Memory }
import ./multiplication
import ./needs { Cost, Needs }
import ./pass { Ripple }
import ./span { Span }
import ./stack { Stack }

// If the quotient or the divisor has fewer words than this, long division is faster than recursion.
const recursion_words = 48

// Where a division's numbers are. The dividend is as long as the other two together, and its top
// words are less than the divisor, so the quotient fits. It's turned into the remainder in place.
pub data Layout { quotient: Span, divisor: Span, dividend_at: Size, free: Size }

pub fn Layout.dividend(self) -> Span {
  Span { at: @dividend_at, size: @quotient.size + @divisor.size }
}

pub fn Layout.remainder(self) -> Span { @dividend().low(@divisor.size) }

// The remainder with one more word, which isn't zero while the remainder is negative.
fn Layout.signed_remainder(self) -> Span { @dividend().low(@divisor.size + 1) }

// Puts a division's numbers side by side, from index `at` on. They take `2 * dividend_size` words.
pub fn Layout.new(at: Size, dividend_size: Size, divisor_size: Size) -> Layout {
  divisor = Span { at: at + dividend_size, size: divisor_size }
  quotient = divisor.next(dividend_size - divisor_size)
  Layout { quotient, divisor, dividend_at: at, free: quotient.end() }
}

// The division that finds all but the lowest `count` words of the quotient.
fn Layout.above(self, count: Size) -> Layout {
  Layout { ..self, quotient: @quotient.above(count), dividend_at: @dividend_at + count }
}

// The division that finds the lowest `count` words of the quotient, once the others are found.
fn Layout.low(self, count: Size) -> Layout { Layout { ..self, quotient: @quotient.low(count) } }

// The dividend gets a spare word on top, for `plan` to shift into.
fn job_layout(dividend: Integer, divisor: Integer) -> Layout {
  Layout.new(0, max(word_count(dividend), word_count(divisor)) + 1, word_count(divisor))
}

pub fn start(edit stack: Stack, dividend: Integer, divisor: Integer) {
  layout = job_layout(dividend, divisor)
  stack.schedule([
    :run(:assign(layout.dividend(), Span { bank: :first_operand, size: word_count(dividend) })),
    :run(:assign(layout.divisor, Span { bank: :second_operand, size: word_count(divisor) })),
    :divide(layout),
    :run(:assign(Span { bank: :first_answer, size: layout.quotient.size }, layout.quotient)),
    :run(:assign(Span { bank: :second_answer, size: layout.divisor.size }, layout.remainder())),
    :trim(:second_answer),
  ])
}

pub fn collect(edit memory: Memory) -> Division {
  is_negative = memory.banks.operands[0].negative
  Division {
    quotient: memory.banks.take_integer(
      :first_answer,
      is_negative != memory.banks.operands[1].negative,
    ),
    remainder: memory.banks.take_integer(:second_answer, is_negative),
  }
}

// Schedules a division whose dividend has a zero word on top, and whose divisor doesn't. Both are
// shifted until the divisor's top bit is set, since a guess at a quotient from the top words alone
// is then at most 2 too high. The divisor is left shifted.
pub fn plan(edit stack: Stack, scratch: [u64], layout: Layout) {
  bits = scratch[layout.divisor.end() - 1].leading_zeros()
  stack.schedule([
    :run(:scale(layout.dividend(), u64(1) << bits)),
    :run(:scale(layout.divisor, u64(1) << bits)),
    :divide_normalized(layout),
    :run(:shift_right(layout.remainder(), bits)),
  ])
}

// Schedules a division whose divisor has its top bit set.
pub fn plan_normalized(edit stack: Stack, edit scratch: [u64], layout: Layout) {
  Layout { quotient, divisor, .. } = layout
  if divisor.size == 1 {
    stack.schedule([:run(:divide_by_word(quotient, layout.dividend(), scratch[divisor.at]))])
  } else if not is_recursive(quotient.size, divisor.size) {
    plan_one_word(edit stack, edit scratch, layout)
  } else if quotient.size >= divisor.size {
    half = quotient.size / 2
    stack.schedule([:divide_normalized(layout.above(half)), :divide_normalized(layout.low(half))])
  } else {
    plan_many_words(edit stack, layout)
  }
}

fn is_recursive(quotient_size: Size, divisor_size: Size) -> Bool {
  min(quotient_size, divisor_size) >= recursion_words
}

// One row of long division, which finds the quotient's top word.
fn plan_one_word(edit stack: Stack, edit scratch: [u64], layout: Layout) {
  rest = layout.quotient.size - 1
  if rest > 0 { stack.schedule([:divide_normalized(layout.low(rest))]) }

  row = layout.above(rest)
  guess = guess_word(scratch, row)
  scratch[row.quotient.at] = guess
  stack.schedule([:run(:subtract_multiple(row.dividend(), row.divisor, guess)), :correct(row)])
}

// Guesses a quotient of one word, as in Knuth's Algorithm D. It's never too low, and seldom too
// high.
fn guess_word(scratch: [u64], row: Layout) -> u64 {
  (top, divisor_top) = (row.dividend().end() - 1, row.divisor.end() - 1)
  if scratch[top] == scratch[divisor_top] { return u64.max_value() }

  (guess, rest) = scratch[top].div_wide(scratch[top - 1], scratch[divisor_top])
  left_over = U128 { high: rest, low: scratch[top - 2] }
  owed = u128.mul_wide(guess, scratch[divisor_top - 1])
  if not left_over.less(owed) { return guess }

  two_words = U128 { high: scratch[divisor_top], low: scratch[divisor_top - 1] }
  if two_words.less(owed.wrapping_sub(left_over)) { guess - 2 } else { guess - 1 }
}

// Burnikel and Ziegler's step, for a quotient that's shorter than the divisor. It guesses the whole
// quotient from as many of the divisor's top words, and accounts for the others by one product. So
// most of a division's work is done by Karatsuba's method.
fn plan_many_words(edit stack: Stack, layout: Layout) {
  Layout { quotient, divisor, .. } = layout
  ignored = divisor.size - quotient.size
  tops = Layout {
    ..layout,
    divisor: divisor.above(ignored),
    dividend_at: layout.dividend_at + ignored,
  }

  product = Span { at: layout.free, size: divisor.size }
  stack.schedule([
    :guess(tops, 0),
    :multiply(product, quotient, divisor.low(ignored), product.end()),
    :run(:add(layout.signed_remainder(), :minus, product)),
    :correct(layout),
  ])
}

// Schedules the division of the top words. With the low words left out, the dividend's upper half
// may equal the divisor, so this first compares them a word at a time. `matched` words are equal so
// far.
pub fn plan_guess(edit stack: Stack, scratch: [u64], tops: Layout, matched: Size) {
  Layout { quotient, divisor, .. } = tops
  dividend = tops.dividend()
  if matched == divisor.size {
    // The quotient wouldn't fit, so the guess is the largest that does. That leaves a remainder of
    // the dividend's lower half plus the divisor.
    stack.schedule([
      :run(:assign(quotient, span.empty)),
      :ripple(Ripple { number: quotient, sign: :minus, amount: 1 }),
      :run(:assign(dividend.above(divisor.size), span.empty)),
      :run(:add(dividend, :plus, divisor)),
    ])
  } else if scratch[dividend.end() - 1 - matched] == scratch[divisor.end() - 1 - matched] {
    stack.schedule([:guess(tops, matched + 1)])
  } else {
    stack.schedule([:divide_normalized(tops)])
  }
}

// A guess that was too high leaves a negative remainder. This lowers it by one until it doesn't.
pub fn plan_correction(edit stack: Stack, scratch: [u64], layout: Layout) {
  signed_remainder = layout.signed_remainder()
  if scratch[signed_remainder.end() - 1] == 0 { return }
  stack.schedule([
    :ripple(Ripple { number: layout.quotient, sign: :minus, amount: 1 }),
    :run(:add(signed_remainder, :plus, layout.divisor)),
    :correct(layout),
  ])
}

pub fn needs(dividend: Integer, divisor: Integer) -> Needs {
  arithmetic = Arithmetic {}
  layout = job_layout(dividend, divisor)
  (quotient_size, divisor_size) = (layout.quotient.size, layout.divisor.size)
  Needs {
    cost: Cost {
      scratch_words: layout.free + scratch_words(arithmetic, quotient_size, divisor_size),
      lines: multiplication.most_room(arithmetic, divisor_size).lines,
      stack_tasks: 3 + stack_tasks(arithmetic, quotient_size, divisor_size),
      work: layout.free + divisor_size + estimated_work(arithmetic, quotient_size, divisor_size),
    },
    answer_words: [quotient_size, divisor_size],
  }
}

// The most scratch that `plan` uses from `free` on, for numbers of up to these sizes. Only one
// product is held at a time.
pub fn scratch_words(arithmetic: Arithmetic, quotient_size: Size, divisor_size: Size) -> Int {
  if not is_recursive(quotient_size, divisor_size) { return 0 }
  divisor_size + multiplication.most_room(arithmetic, divisor_size).scratch_words
}

// The most tasks that `plan` has on the stack, for numbers of up to these sizes. Its last shift
// waits throughout, and each halving of the quotient leaves four more waiting. Above those is a
// product, or a row of long division, which has up to four tasks.
pub fn stack_tasks(arithmetic: Arithmetic, quotient_size: Size, divisor_size: Size) -> Int {
  var waiting = 1, rest = quotient_size
  while is_recursive(rest, divisor_size) {
    rest = rest.ceil_div(2)
    waiting += 4
  }

  waiting + max(multiplication.most_room(arithmetic, divisor_size).stack_tasks, 4)
}

// About how many operations `plan` and its steps take.
pub fn estimated_work(arithmetic: Arithmetic, quotient_size: Size, divisor_size: Size) -> Int {
  var quotient = quotient_size, divisor = divisor_size, copies = 1
  var work = quotient + 3 * divisor
  while is_recursive(quotient, divisor) {
    if quotient >= divisor {
      (quotient, copies) = (quotient.ceil_div(2), 2 * copies)
    } else {
      work += copies
        * (multiplication.cost(arithmetic, quotient, divisor - quotient, false).work + 2 * divisor)
      divisor = quotient
    }
  }

  work + copies * quotient * (if divisor == 1 { 1 } else { divisor + 3 })
}
