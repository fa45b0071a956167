// The steps of a multiplication, and what they need.
//
// Karatsuba's method splits a long product until its parts are short enough for a transform to get
// exactly right. The shortest are left to schoolbook multiplication.
part proofs/multiplication

import big { Integer }
import ./banks { Banks, Operands, word_count }
import ./convolution
import ./loops
import ./memory { Arithmetic, Memory }
import ./needs { Cost, Needs, estimate_between }
import ./room { Use, is_product, reach, transforms_use, use_of }
import ./span { Span }
import ./stack { Stack, Task }
import ./transform { Cycle }
import ./worth { signed }

// One operation of schoolbook multiplication takes about as long as this many of a transform's.
pub const schoolbook_time = 12

// Schoolbook multiplication is always faster with this few words in a factor, or pairs of words.
const schoolbook_words = 8
const schoolbook_pairs = 1000

// Two shorter factors of one size go to schoolbook multiplication, so their square does too. A
// transform counts many more operations there, and one estimate has to serve for both.
const square_words = 35

pub fn start(edit stack: Stack, arithmetic: Arithmetic, operands: Operands) {
  spec a = operands.spans().0
  spec b = operands.spans().1
  claim if arithmetic.radix is :binary and 0 < min(a.size, b.size) <= 8 {
    stack.waiting() == (old stack).waiting() + [schoolbook_task(product_span(a, b), a, b)]
  }

  claim if needs(arithmetic, operands.first(), operands.second()) returns needed
      and (old stack).is_made_for(needed.cost, arithmetic, operands) {
    stack.all_fit()
  }

  (first, second) = operands.spans()
  if first.size == 0 or second.size == 0 { return }
  if may_be_square(operands.first(), operands.second()) {
    stack.schedule([:compare_factors(0)])
  } else {
    plan(edit stack, arithmetic, product_span(first, second), first, second, 0)
  }
}

// Where a job's whole product goes.
fn product_span(a: Span, b: Span) -> Span { Span { bank: :answer, size: a.size + b.size } }

// A square takes two transforms in place of three. This only looks at the ends of the factors,
// since comparing them whole is work, which has to wait for a budget.
fn may_be_square(a: Integer, b: Integer) -> Bool {
  (x, y) = (a.magnitude.limbs, b.magnitude.limbs)
  x.size == y.size and x.size >= square_words and x.first() == y.first() and x.last() == y.last()
}

// Compares the factors' words from index `matched` on, at one operation each, and returns how many
// it did. Once it knows whether they're equal, it leaves their product as the next task.
pub fn compare_factors(edit stack: Stack, banks: Banks, matched: Size, budget: Int) -> Int {
  require budget > 0, matched < word_count(banks.operands.first())
  claim 1 <= result <= budget
  claim never uses Banks.all_of except [Banks.words]
  claim before Banks.words(_, number) { number.size <= budget }
  claim Banks.words.calls.size <= 2

  // It's charged for each word up to the first that differs, or else for all that it could afford.
  spec x = banks.all_of(:first_operand)
  spec y = banks.all_of(:second_operand)
  spec last = matched + result - 1
  claim last < min(x.size, y.size) and x[matched..last] == y[matched..last]
  claim x[last] != y[last] or result == budget or last == x.size - 1

  claim if (old stack).has_room_for(:compare_factors(matched))
      and stack.room.is_for(banks.operands) {
    stack.all_fit()
  }

  (first, second) = banks.operands.spans()
  product = product_span(first, second)
  count = min(budget, first.size - matched)
  differing = loops.first_difference(
    banks.words(first.above(matched).low(count)),
    banks.words(second.above(matched).low(count)),
  )
  if differing is some(i) {
    stack.schedule([:multiply(product, first, second, 0)])
    return i + 1
  }

  stack.schedule([
    if matched + count < first.size {
      :compare_factors(matched + count)
    } else {
      :multiply(product, first, first, 0)
    },
  ])
  count
}

pub fn collect(edit memory: Memory) -> Integer {
  spec before = old memory.banks
  claim result.value() == signed(
    before.operands.first().negative != before.operands.second().negative,
    before.all_of(:answer),
  )

  edit banks = memory.banks
  banks.take_integer(:answer, banks.operands.first().negative != banks.operands.second().negative)
}

// The last two cut the factors after `half` words.
type Method = schoolbook | transforms(cycle: Cycle) | lopsided(half: Size) | karatsuba(half: Size)

fn method(arithmetic: Arithmetic, long: Size, short: Size, is_square: Bool = false) -> Method {
  require short <= long

  claim if result is :transforms(cycle) { short + 1 < cycle <= arithmetic.largest_cycle }
  claim if result is :transforms(cycle) and is_square { 2 * short < cycle }
  claim if arithmetic.radix is :binary and short <= 8 { result is :schoolbook }
  claim if result is :lopsided(half) { 0 < short <= half < long }
  claim if result is :karatsuba(half) { 0 < half < short and half + 1 < long <= 2 * half }

  // Schoolbook multiplication is only for binary words.
  is_binary = arithmetic.radix is :binary
  if is_binary and (short <= schoolbook_words or long <= schoolbook_pairs / short) {
    return :schoolbook
  }

  longest = arithmetic.largest_cycle / 2 - 1
  if short <= longest {
    if is_square { return :transforms(convolution.cycle_above(2 * short)) }
    cycle = convolution.best_cycle(long, short, arithmetic.largest_cycle)
    is_slower = convolution.product_time(long, short, cycle) > schoolbook_time * long * short
    return if is_binary and is_slower { :schoolbook } else { :transforms(cycle) }
  }

  // A part costs as much as one of `longest` words even if it's somewhat shorter, so the cut is
  // between two of as few parts as there can be.
  parts = long.ceil_div(longest)
  half = parts.ceil_div(2) * long.ceil_div(parts)
  if short <= half { :lopsided(half) } else { :karatsuba(half) }
}

// The cycle of a product that's worked out by transforms alone.
pub fn transform_cycle(arithmetic: Arithmetic, long: Size, short: Size) -> Cycle? {
  if method(arithmetic, long, short) is :transforms(found) { found } else { none }
}

// How long a product takes, as a number of a transform's operations, if it's too short for
// Karatsuba's method.
pub fn time(arithmetic: Arithmetic, a_size: Size, b_size: Size) -> Int {
  (long, short) = (max(a_size, b_size), min(a_size, b_size))
  cycle = transform_cycle(arithmetic, long, short) else return schoolbook_time * long * short
  convolution.product_time(long, short, cycle)
}

// Schedules `to = a * b`, where `to` is as long as both factors together, and neither is empty. Its
// steps may use the scratch memory from index `free` on.
pub fn plan(edit stack: Stack, arithmetic: Arithmetic, to: Span, a: Span, b: Span, free: Size) {
  claim if arithmetic.radix is :binary and 0 < min(a.size, b.size) <= 8 {
    stack.waiting() == (old stack).waiting() + [schoolbook_task(to, a, b)]
  }

  spec fits = (old stack).room.arithmetic == arithmetic
    and (old stack).has_room_for(:multiply(to, a, b, free))
  claim if fits { stack.all_fit() }

  (long, short) = if a.size >= b.size { (a, b) } else { (b, a) }

  // This keeps the search short in a caller's release.
  prove if fits {
    is_product(to, long, short, free)
      and stack.can_hold(
        product_use(arithmetic, long.size, short.size, long == short).above(free, 0)
      )
  }

  match method(arithmetic, long.size, short.size, long == short) {
    :schoolbook => stack.schedule([:run(:schoolbook(to, long, short))])
    :transforms(cycle) => convolution.schedule_product(edit stack, to, long, short, cycle)
    :lopsided(half) => plan_lopsided(edit stack, to, long, short, half, free)
    :karatsuba(half) => plan_karatsuba(edit stack, to, long, short, half, free)
  }
}

// `short` is too short to be cut where `long` is, so it multiplies each half of `long`.
fn plan_lopsided(edit stack: Stack, to: Span, long: Span, short: Span, half: Size, free: Size) {
  proved require 0 < short.size <= half < long.size
  spec arithmetic = (old stack).room.arithmetic
  spec used = lopsided_use(
    product_use(arithmetic, half, short.size, false),
    product_use(arithmetic, long.size - half, short.size, false),
    short.size,
  )
  spec fits = (old stack).can_hold(used.above(free, 0)) and is_product(to, long, short, free)
  claim if fits { stack.all_fit() }

  low = to.low(half + short.size)
  overlap = Span { at: free, size: short.size }
  stack.schedule([
    :multiply(low, long.low(half), short, free),
    :run(:assign(overlap, low.above(half))),
    :multiply(to.above(half), long.above(half), short, overlap.end()),
    :run(:add(to.above(half), :plus, overlap)),
  ])
}

// With the factors cut into halves a1:a0 and b1:b0, the middle of the product, a1 b0 + a0 b1, is
// (a0 + a1)(b0 + b1) - a0 b0 - a1 b1. So three half-size products do the work of four.
fn plan_karatsuba(edit stack: Stack, to: Span, long: Span, short: Span, half: Size, free: Size) {
  proved require half < short.size <= long.size and half + 1 < long.size
  spec arithmetic = (old stack).room.arithmetic
  spec used = karatsuba_use(
    product_use(arithmetic, half + 1, half + 1, long == short),
    product_use(arithmetic, half, half, long == short),
    product_use(arithmetic, long.size - half, short.size - half, long == short),
    half,
  )
  spec fits = (old stack).can_hold(used.above(free, 0)) and is_product(to, long, short, free)
  claim if fits { stack.all_fit() }

  (low, high) = (to.low(2 * half), to.above(2 * half))
  middle = Span { at: free, size: 2 * (half + 1) }
  upper = to.above(half)

  // The sums borrow the product's place, so `middle` has to be worked out first.
  long_sum = to.low(half + 1)
  short_sum = if long == short { long_sum } else { long_sum.next(half + 1) }
  spec waiting = stack.waiting().size
  prove if fits {
    stack.room.fits(
      :multiply(middle, long_sum, short_sum, middle.end()),
      waiting + 2 + karatsuba_additions,
    )
  }

  stack.schedule([
    :multiply(middle, long_sum, short_sum, middle.end()),
    :multiply(low, long.low(half), short.low(half), middle.end()),
    :multiply(high, long.above(half), short.above(half), middle.end()),
    :run(:add(middle, :minus, low)),
    :run(:add(middle, :minus, high)),
    // The product fits in `to`, so any words of `middle` that would reach past it are zeros.
    :run(:add(upper, :plus, middle.low(min(middle.size, upper.size)))),
  ])

  prove if fits { stack.all_fit() }
  schedule_sum(edit stack, long_sum, long, half)
  if long != short { schedule_sum(edit stack, short_sum, short, half) }
}

fn schedule_sum(edit stack: Stack, sum: Span, factor: Span, half: Size) {
  claim stack.grew_by(old stack, use_of(max(reach(sum), reach(factor)), 0, sum_tasks))

  stack.schedule([:run(:assign(sum, factor.low(half))), :run(:add(sum, :plus, factor.above(half)))])
}

pub fn needs(arithmetic: Arithmetic, a: Integer, b: Integer) -> Needs {
  if a.is_zero() or b.is_zero() { return Needs { cost: Cost { stack_tasks: 0 } } }
  (a_size, b_size) = (word_count(a), word_count(b))
  var either = cost(arithmetic, a_size, b_size, false)
  if may_be_square(a, b) {
    square = cost(arithmetic, a_size, b_size, true)
    either = Cost {
      ..either.and_then(square),
      work: estimate_between(min(square.work, either.work), max(square.work, either.work)),
    }
  }

  Needs { cost: either, answer_words: a_size + b_size }
}

// Follows `plan` into each of its products. A square's factors are the same span.
// allow(deep-input): Each level leaves at most about two thirds of the longer factor.
pub fn cost(arithmetic: Arithmetic, a_size: Size, b_size: Size, is_square: Bool) -> Cost {
  claim product_use(arithmetic, a_size, b_size, is_square).is_within(result)
  decreases max(a_size, b_size)

  (long, short) = (max(a_size, b_size), min(a_size, b_size))

  match method(arithmetic, long, short, is_square) {
    :schoolbook => Cost { work: long * short }
    :transforms(cycle) => convolution.cost(long, short, cycle, is_square)
    :lopsided(half) => {
      holding = Cost { scratch_words: short, stack_tasks: 0, work: 2 * short }
      cost(arithmetic, half, short, false)
        .and_then(cost(arithmetic, long - half, short, false).within(holding))
        .within(Cost { stack_tasks: 3 })
    }
    :karatsuba(half) => {
      sums = if is_square { long } else { long + short }
      holding = Cost {
        scratch_words: 2 * (half + 1),
        stack_tasks: 5,
        work: sums + long + short + 2 * half,
      }

      cost(arithmetic, half + 1, half + 1, is_square)
        .and_then(cost(arithmetic, half, half, is_square))
        .and_then(cost(arithmetic, long - half, short - half, is_square))
        .and_then(Cost { stack_tasks: 5 })
        .within(holding)
    }
  }
}
