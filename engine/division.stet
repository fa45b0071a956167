// The steps of a division, and what they need.
//
// The quotient is found a block at a time, from the top. The remainder so far moves up in its bank,
// and the dividend's next words are brought down beside it. Short numbers then take long division.
// Otherwise the block is estimated by multiplying by the divisor's reciprocal, as in Barrett's
// method, which makes it right or one too low.
part proofs/division

import big { Division, Integer }
import ./banks { Banks, word_count }
import ./convolution { Blocks, Factor, rounds_exactly }
import ./long_division { Layout }
import ./memory { Arithmetic, Memory }
import ./multiplication
import ./needs { Cost, Needs, estimate_between }
import ./pass { Ripple }
import ./reciprocal
import ./reduction { Reduction, Wrapped }
import ./room { Room, Use, blocks_use, quotient_fits, lines_end, lines_with, use_of, working_end }
import ./room_terms { convolution_tasks, factor_tasks, largest_size, rows_tasks, wrapped_tasks }
import ./span { Span }
import ./stack { Stack, Task }
import ./transform { Cycle }
import ./worth { signed }

// A division takes `block` words of the quotient at a time. It keeps the transforms of the
// reciprocal and the divisor, if every block multiplies by those.
pub type Method {
  block: Size,
  is_long: Bool = false,
  reciprocal: Factor? = none,
  divisor: Factor? = none,
}
  claim if @reciprocal is some(kept) { kept.size == @block + 2 and 2 * kept.size < kept.cycle }
  claim @block > 0
  claim if @divisor is some(kept) { rounds_exactly(kept.size, @block) }

// Long division takes this many words at a time, unless the divisor is longer.
const long_block = 256

// Long division is always faster with this few words in the quotient or the divisor, or pairs of
// them.
const long_words = 6
const long_pairs = 1500

// Once the quotient and the divisor each take this many of the largest transforms, it's faster to
// have a few long blocks, whose products are split by Karatsuba's method.
const karatsuba_blocks = 24

// A block's reciprocal has two more words, and so does the top of the dividend that it multiplies.
fn reciprocal_size(block: Size) -> Size { block + 2 }

fn longest_block(cycle: Cycle) -> Size { cycle / 2 - 3 }

// The size of equal blocks, of at most `longest` words, that make up the quotient.
fn even_block(quotient: Size, longest: Size) -> Size {
  quotient.ceil_div(quotient.ceil_div(longest))
}

fn Method.new(arithmetic: Arithmetic, quotient: Size, divisor: Size) -> Method {
  require quotient > 0

  claim if result.divisor is some(kept) { kept.size == divisor }
  claim result.keeps_clear(arithmetic, divisor, quotient)

  var best = Method { block: min(quotient, max(divisor, long_block)), is_long: true }
  shorter = min(quotient, divisor)
  if shorter <= long_words or max(quotient, divisor) <= long_pairs / shorter { return best }
  if shorter > karatsuba_blocks * longest_block(arithmetic.largest_cycle) {
    return Method { block: even_block(quotient, shorter.ceil_div(4)) }
  }

  // The best block is from about a quarter of the quotient to twice the divisor.
  largest = min(
    convolution.cycle_above(2 * reciprocal_size(min(quotient, max(divisor + divisor / 2, 120)))),
    arithmetic.largest_cycle,
  )
  var best_time = long_division.time(quotient, divisor)
  for halvings in 0..3 {
    cycle = largest >> halvings
    if cycle < transform.smallest_cycle { break }
    block = even_block(quotient, longest_block(cycle))
    (method, time) = Method.by_reciprocal(arithmetic, quotient, divisor, block)
    if time < best_time { (best, best_time) = (method, time) }
  }

  if not best.is_long { best.place_spectra(arithmetic, quotient, divisor) }
  best
}

// Returns the method with this block, and how long it takes. Its spectra have no place yet.
fn Method.by_reciprocal(
  arithmetic: Arithmetic,
  quotient: Size,
  divisor: Size,
  block: Size,
) -> (Method, Int) {
  proved require 0 < block <= longest_block(arithmetic.largest_cycle)
  claim if result.0.reciprocal is some(kept) { kept.cycle <= arithmetic.largest_cycle }
  claim if result.0.divisor is some(kept) { kept.size == divisor }

  (count, size) = (quotient.ceil_div(block), reciprocal_size(block))
  var method = Method { block }, time = reciprocal.time(divisor, size)
  cycle = convolution.cycle_above(2 * size)
  if reduction.wrap_cycle(arithmetic, divisor, block, count) is some(wrap) {
    method.divisor = Factor { at: 0, cycle: wrap, size: divisor }
    time += convolution.time(wrap, count)
  } else {
    time += count * reduction.time(arithmetic, divisor, block)
  }

  schoolbook_time = count * size * size * multiplication.schoolbook_time
  if convolution.time(cycle, count) < schoolbook_time {
    method.reciprocal = Factor { at: 0, cycle, size }
  }

  (method, time + min(convolution.time(cycle, count), schoolbook_time))
}

// Puts the transforms that are kept after all the lines that any block works in. The first block
// may take more of those than the others do, though it's shorter.
fn Method.place_spectra(edit self, arithmetic: Arithmetic, quotient: Size, divisor: Size) {
  claim @keeps_clear(arithmetic, divisor, quotient)

  var free_line = blocks_cost(arithmetic, self, quotient, divisor).lines
  if edit @divisor is some(kept) {
    kept.at = free_line
    free_line = kept.end()
  }

  if edit @reciprocal is some(kept) { kept.at = free_line }
}

pub fn start(edit stack: Stack, arithmetic: Arithmetic, banks: Banks) {
  spec a = banks.operands.first()
  spec b = banks.operands.second()
  spec room = (old stack).room
  spec fits = not b.is_zero()
    and needs(arithmetic, a, b) returns needed
    and (old stack).is_made_for(needed.cost, arithmetic, banks.operands)
  claim if fits { stack.all_fit() }
  claim if word_count(a) > 0 and word_count(b) == 1 {
    stack.waiting() == (old stack).waiting() + short_tasks(word_count(a), b.magnitude.limbs[0])
  }

  prove if fits { stack.all_fit() }
  (dividend, divisor) = banks.operands.spans()
  remainder = Span { bank: :remainder, size: min(dividend.size, divisor.size) }
  if dividend.size < divisor.size {
    stack.schedule([:run(:assign(remainder, dividend))])
    return
  }

  quotient = Span { bank: :answer, size: dividend.size - divisor.size + 1 }
  stack.schedule([:trim(remainder)])
  if divisor.size == 1 {
    stack.schedule([:run(:divide_by_word(quotient, dividend, banks.word(divisor, 0)))])
    return
  }

  method = Method(arithmetic, quotient.size, divisor.size)
  prove chosen_method(arithmetic, quotient.size, divisor.size) == method
  prove if fits {
    division_use(arithmetic, quotient.size, divisor.size).is_within(room.cost)
  }

  prove if fits {
    stack.all_fit() and room.fits(:divide(method, quotient.size), behind_blocks)
  }

  stack.schedule([:divide(method, quotient.size)])
  if method.is_long { return }
  inverse = Span { size: reciprocal_size(method.block) }
  if method.divisor is some(kept) { convolution.schedule_factor(edit stack, kept, divisor) }
  if method.reciprocal is some(kept) { convolution.schedule_factor(edit stack, kept, inverse) }
  prove if fits {
    stack.all_fit() and room.fits(:reciprocal(divisor, inverse), behind_reciprocal)
  }

  stack.schedule([:reciprocal(divisor, inverse)])
}

pub fn collect(edit memory: Memory) -> Division {
  spec before = old memory.banks
  spec is_negative_dividend = before.operands.first().negative
  claim result.quotient.value()
    == signed(is_negative_dividend != before.operands.second().negative, before.all_of(:answer))
  claim result.remainder.value() == signed(is_negative_dividend, before.all_of(:remainder))

  edit banks = memory.banks
  is_negative = banks.operands.first().negative
  Division {
    quotient: banks.take_integer(:answer, is_negative != banks.operands.second().negative),
    remainder: banks.take_integer(:remainder, is_negative),
  }
}

// Schedules the highest block of the quotient's lowest `left` words, and then the others.
pub fn plan_block(edit stack: Stack, banks: Banks, method: Method, left: Size) {
  spec room = (old stack).room
  spec fits = room.is_for(banks.operands) and (old stack).has_room_for(:divide(method, left))
  claim if fits { stack.all_fit() }

  spec waiting = stack.waiting().size
  (dividend, divisor) = banks.operands.spans()
  size = if left <= method.block { left } else { (left - 1) % method.block + 1 }
  rest = left - size
  proof first_block_fits(room, method, left, size, waiting)
  if rest > 0 { stack.schedule([:divide(method, rest)]) }

  window = Span { bank: :remainder, size: size + divisor.size }
  layout = Layout { quotient: Span { bank: :answer, at: rest, size }, divisor, dividend: window }

  if method.is_long {
    stack.schedule([:rows(layout)])
  } else {
    schedule_barrett(edit stack, method, layout)
  }

  prove if fits { stack.can_hold(use_of(0, 0, bringing_down_tasks)) }

  // The first block has a zero word on top, so its top words are less than the divisor.
  if left + divisor.size > dividend.size {
    stack.schedule([:run(:assign(window, dividend.above(rest)))])
  } else {
    stack.schedule([
      :run(:move_up(window, size)),
      :run(:assign(window.low(size), dividend.above(rest))),
    ])
  }
}

fn schedule_barrett(edit stack: Stack, method: Method, layout: Layout) {
  proved require layout.quotient.size <= method.block
  spec room = (old stack).room
  spec is_laid_out = layout.quotient.bank is :answer
    and layout.dividend.bank is :remainder
    and layout.divisor.bank is :second_operand
  spec used = method.barrett_use(room.arithmetic, layout.divisor.size, layout.quotient.size)
  spec fits = is_laid_out and (old stack).can_hold(used) and method.kept_end() <= room.cost.lines

  // There's room left for bringing down the dividend's words.
  claim if fits { stack.can_hold(use_of(0, 0, bringing_down_tasks)) }

  Layout { quotient, divisor, dividend } = layout
  inverse = Span { size: reciprocal_size(method.block) }
  top = dividend.high(quotient.size + 2)
  product = inverse.next(top.size + inverse.size)
  step = Reduction { number: dividend, divisor, multiple: quotient }
  spec waiting = stack.waiting().size
  proof block_parts(method, room.arithmetic, divisor.size, quotient.size)
  prove if fits {
    room.holds(use_of(product.end(), 0, bringing_down_tasks + 1 + behind_estimate), waiting)
      and room.fits(:settle(layout, 0), waiting)
  }

  prove if fits and method.divisor is none {
    room.fits(:reduce(step, inverse.end()), waiting + behind_reducing)
  }

  stack.schedule([
    :run(:assign(quotient, product.above(inverse.size + 1))),
    if method.divisor is some(kept) {
      :reduce_wrapped(Wrapped(step, kept))
    } else {
      :reduce(step, inverse.end())
    },
    :settle(layout, 0),
  ])

  prove if fits { stack.all_fit() }
  if method.reciprocal is some(factor) {
    blocks = Blocks { to: product, long: top, factor, kept: 0, sign: :plus }
    prove if fits {
      stack.can_hold(blocks_use(blocks).above(0, bringing_down_tasks))
    }

    convolution.plan_blocks(edit stack, blocks)
  } else {
    prove if fits {
      room.fits(:multiply(product, top, inverse, product.end()), waiting + behind_estimate)
    }

    stack.schedule([:multiply(product, top, inverse, product.end())])
  }
}

// An estimate that was too low leaves a remainder that's at least the divisor. This compares them a
// word at a time, from the top. `matched` words are equal so far.
pub fn plan_settle(edit stack: Stack, banks: Banks, layout: Layout, matched: Size) {
  claim if (old stack).has_room_for(:settle(layout, matched)) { stack.all_fit() }

  Layout { quotient, divisor, .. } = layout
  remainder = layout.wide_remainder()
  i = divisor.size - matched
  (ours, theirs) = (banks.word(remainder, i), if matched == 0 { 0 } else { banks.word(divisor, i) })
  if ours == theirs and i > 0 {
    stack.schedule([:settle(layout, matched + 1)])
  } else if ours >= theirs {
    stack.schedule([
      :ripple(Ripple { number: quotient, sign: :plus, amount: 1 }),
      :run(:add(remainder, :minus, divisor)),
      :settle(layout, 0),
    ])
  }
}

pub fn needs(arithmetic: Arithmetic, dividend_number: Integer, divisor_number: Integer) -> Needs {
  spec divisor_size = word_count(divisor_number)
  claim result.cost.stack_tasks >= if word_count(dividend_number) < divisor_size { 1 } else { 2 }
  claim if 2 <= divisor_size <= word_count(dividend_number) {
    division_use(arithmetic, word_count(dividend_number) - divisor_size + 1, divisor_size)
      .is_within(result.cost)
  }

  (dividend, divisor) = (word_count(dividend_number), word_count(divisor_number))
  if dividend < divisor {
    return Needs { cost: Cost { work: dividend }, remainder_words: dividend }
  }

  quotient = dividend - divisor + 1
  if divisor <= 1 {
    return Needs {
      cost: Cost { stack_tasks: 2, work: quotient + 2 },
      answer_words: quotient,
      remainder_words: 1,
    }
  }

  // Behind each block wait the others, and the trimming.
  method = Method(arithmetic, quotient, divisor)
  count = quotient.ceil_div(method.block)
  holding = Cost { stack_tasks: 1 + Int(count > 1), work: quotient + count * (divisor + 1) + 1 }
  if method.is_long {
    rows = Cost {
      stack_tasks: long_division.stack_tasks,
      work: quotient * long_division.row_length(divisor),
    }

    // A remainder near zero is trimmed word by word, and one near the divisor takes a correction.
    return Needs {
      cost: allowing_for(rows.within(holding), divisor + 3),
      answer_words: quotient,
      remainder_words: method.block + divisor,
    }
  }

  size = reciprocal_size(method.block)
  var cost = reciprocal.cost(arithmetic, divisor, size)
    .within(Cost { stack_tasks: 5 })
    .and_then(blocks_cost(arithmetic, method, quotient, divisor))
  for spectrum in [method.reciprocal, method.divisor] {
    kept = spectrum else continue
    cost = cost.and_then(convolution.factor_cost(kept))
  }

  // Any block may be compared with the whole divisor and then settled, before the trimming.
  Needs {
    cost: allowing_for(
      cost.within(Cost { ..holding, scratch_words: size }),
      (2 * count + 1) * divisor,
    ),
    answer_words: quotient,
    remainder_words: max(method.block + divisor, reciprocal.bank_words(divisor, size)),
  }
}

// Some numbers take up to `extra` more operations than others of their size, as when a division is
// exact. That's a large part of the work if the quotient is short.
fn allowing_for(cost: Cost, extra: Int) -> Cost {
  Cost { ..cost, work: estimate_between(cost.work, cost.work + extra) }
}

fn blocks_cost(arithmetic: Arithmetic, method: Method, quotient: Size, divisor: Size) -> Cost {
  require quotient > 0
  claim method.blocks_use(arithmetic, divisor, quotient)
    .above(-(method.block + guard_words), 0)
    .is_within(result)

  count = quotient.ceil_div(method.block)
  first = quotient - (count - 1) * method.block
  whole = block_cost(arithmetic, method, divisor, method.block)
  if first == method.block { return whole.times(count) }
  whole.times(count - 1).and_then(block_cost(arithmetic, method, divisor, first))
}

// The cost of one block of Barrett's method, which has `size` words.
fn block_cost(arithmetic: Arithmetic, method: Method, divisor: Size, size: Size) -> Cost {
  claim method.barrett_use(arithmetic, divisor, size)
    .above(-(method.block + guard_words), 0)
    .is_within(result)

  (top, inverse) = (size + 2, reciprocal_size(method.block))
  estimating = if method.reciprocal is some(kept) {
    Cost {
      lines: convolution.working(kept.cycle).end(),
      stack_tasks: 3,
      work: convolution.block_work(kept.cycle),
    }
  } else {
    multiplication.cost(arithmetic, top, inverse, false)
  }

  reducing = if method.divisor is some(kept) {
    reduction.wrapped_cost(divisor, size, kept.cycle)
  } else {
    reduction.cost(arithmetic, divisor, size)
  }

  // Bringing down the dividend's words takes two more tasks, and the steps after the estimate
  // three.
  estimating.within(Cost { scratch_words: top + inverse, stack_tasks: 2 + 3, work: size })
    .and_then(reducing.within(Cost { stack_tasks: 1 }))
}
