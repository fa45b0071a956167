// The steps of a product that's worked out by transforms, and what they need.
//
// The shorter factor is transformed once, and multiplies the longer a block at a time.
//
// Rounding can't change the answer. With u = 2^-53, a sweep of radix 8 adds a relative error of at
// most 7.5 u, in Euclidean length: 2.8 for its roots, 3 for its sums, and 1.7 for the square root
// of i. The largest transform has four of those and one of radix 2, which adds 3.8 u. A product
// takes three transforms, and 13.6 u for its rows. So by Percival's argument (Math. Comp. 72,
// 2003), each coefficient is within 116 u |a| |b| of the truth. The two factors have at most 2^16
// digits together, of at most 2^15 each, so |a| |b| <= 2^45, and the error is under 116/256.
//
// That leaves little to spare. A longer cycle, a wider digit or a rougher root would break it on
// rare inputs that no test is likely to find.
import ./loops { Sign }
import ./needs { Cost }
import ./opening
import ./pass { Gather }
import ./room { blocks_use, lines_end, lines_with, reach, transforms_use, use_of, working_end }
import ./room_terms { convolution_tasks, factor_tasks }
import ./span { Span }
import ./stack { Stack }
import ./sweep { planes }
import ./transform { Cycle, Spectrum }

// What that bound needs of two factors with this many words. Each word has four digits, and the top
// one can carry into one more.
pub spec fn rounds_exactly(a_size: Int, b_size: Int) -> Bool {
  (4 * a_size + 1) + (4 * b_size + 1) <= 1 << 16
}

// The transform of a number of `size` words, which is kept from line `at` on to multiply others by.
pub data Factor { at: Size, cycle: Cycle, size: Size }

pub fn Factor.spectrum(self) -> Spectrum { Spectrum.new(@at, @cycle) }

pub fn Factor.end(self) -> Size { @spectrum().end() }

// Where a block is transformed.
pub fn working(cycle: Cycle) -> Spectrum { Spectrum.new(transform.workbench_lines, cycle) }

// Where the shorter factor's transform is, unless the caller keeps it somewhere else.
pub fn beside_working(cycle: Cycle, size: Size) -> Factor {
  Factor { at: working(cycle).end(), cycle, size }
}

// The most words of the longer factor that can be multiplied at once. The top digit of each factor
// can carry into one more.
fn block_size(cycle: Cycle, short: Size) -> Size { cycle - 1 - short }

// What's left of a product. It adds `long` times `factor` to the lowest `kept` words of `to`, or
// subtracts that, and leaves out what doesn't fit.
pub data Blocks { to: Span, long: Span, factor: Factor, kept: Size, sign: Sign }

// Schedules transforming `number` into `factor`.
pub fn schedule_factor(edit stack: Stack, factor: Factor, number: Span) {
  proved require number.size == factor.size
  claim stack.grew_by(
    old stack,
    use_of(reach(number), lines_end(factor.at, factor.cycle), factor_tasks),
  )

  stack.schedule([:run(:open(factor.spectrum(), number)), :run(:forward(factor.spectrum()))])
}

// A plan has to schedule each convolution by one of these three, which makes it prove that the
// rounding is safe.
pub fn schedule_convolution(edit stack: Stack, number: Span, factor: Factor, target: Gather) {
  proved require rounds_exactly(number.size, factor.size)
  claim stack.grew_by(
    old stack,
    use_of(max(reach(number), reach(target.to)), lines_with(factor), convolution_tasks),
  )

  x = working(factor.cycle)
  stack.schedule([
    :run(:open(x, number)),
    :run(:convolve(x, factor.spectrum())),
    :run(:gather(x, target)),
  ])
}

fn schedule_square(edit stack: Stack, number: Span, cycle: Cycle, target: Gather) {
  proved require rounds_exactly(number.size, number.size)

  x = working(cycle)
  stack.schedule([:run(:open(x, number)), :run(:square(x)), :run(:gather(x, target))])
}

// The other factor is one of the constant powers, which has half the cycle's words.
pub fn schedule_by_power(edit stack: Stack, number: Span, cycle: Cycle, target: Gather) {
  proved require rounds_exactly(number.size, cycle / 2)
  claim stack.grew_by(
    old stack,
    use_of(max(reach(number), reach(target.to)), working_end(cycle), convolution_tasks),
  )

  x = working(cycle)
  stack.schedule([:run(:open(x, number)), :run(:convolve_by_power(x)), :run(:gather(x, target))])
}

// Schedules `to = long * short`.
pub fn schedule_product(edit stack: Stack, to: Span, long: Span, short: Span, cycle: Cycle) {
  proved require short.size < cycle - 1
  proved require if long == short { 2 * short.size < cycle }
  claim stack.grew_by(
    old stack,
    transforms_use(cycle, long == short).above(max(reach(to), max(reach(long), reach(short))), 0),
  )

  if long == short {
    schedule_square(edit stack, long, cycle, Gather { to, kept: 0, sign: :plus })
    return
  }

  factor = beside_working(cycle, short.size)
  plan_blocks(edit stack, Blocks { to, long, factor, kept: 0, sign: :plus })
  schedule_factor(edit stack, factor, short)
}

// Schedules the lowest block, and then the others.
pub fn plan_blocks(edit stack: Stack, blocks: Blocks) {
  claim stack.grew_by(old stack, blocks_use(blocks))

  Blocks { to, long, factor, kept, sign } = blocks
  size = block_size(factor.cycle, factor.size)
  if size < min(long.size, to.size) {
    stack.schedule([
      :blocks(Blocks {
        ..blocks,
        to: to.above(size),
        long: long.above(size),
        kept: max(kept, factor.cycle) - size,
      }),
    ])
  }

  schedule_convolution(edit stack, long.low(min(size, long.size)), factor, Gather {
    to,
    kept,
    sign,
  })
}

// The operations that transform a factor, and those that multiply a block that fills the cycle.
fn factor_work(cycle: Cycle) -> Int { works[cycle.trailing_zeros()].0 }

pub fn block_work(cycle: Cycle) -> Int { works[cycle.trailing_zeros()].1 }

// Planning asks for those often enough to slow a short job down, so they're listed for each power
// of two.
const works: List<(Int, Int)> = List.filled_by(transform.largest_cycle.bit_width(), bits => {
  cycle = max(1 << bits, transform.smallest_cycle)
  rows = working(cycle).rows
  (
    opening.length(rows) + transform.forward_length(rows),
    opening.length(rows) + transform.convolve_length(rows) + planes * cycle,
  )
})

// The cost of `schedule_factor`.
pub fn factor_cost(factor: Factor) -> Cost {
  Cost { lines: factor.end(), stack_tasks: 2, work: factor_work(factor.cycle) }
}

fn work(long: Size, short: Size, cycle: Cycle) -> Int {
  factor_work(cycle) + long.ceil_div(block_size(cycle, short)) * block_work(cycle)
}

// About how many of a transform's operations take as long as starting a block does.
const block_overhead = 2000

// How long it takes to transform a factor and multiply some blocks by it, as a number of a
// transform's operations.
pub fn time(cycle: Cycle, blocks: Size) -> Int {
  factor_work(cycle) + block_overhead / 2 + blocks * (block_work(cycle) + block_overhead)
}

pub fn product_time(long: Size, short: Size, cycle: Cycle) -> Int {
  time(cycle, long.ceil_div(block_size(cycle, short)))
}

// The smallest cycle that has more than `words` words.
pub fn cycle_above(words: Size) -> Size {
  claim result > words and result >= transform.smallest_cycle and result.is_power_of_two()
  claim result == transform.smallest_cycle or result <= 2 * words

  max(1 << words.bit_width(), transform.smallest_cycle)
}

// The cycle that's fastest for a product.
pub fn best_cycle(long: Size, short: Size, largest: Cycle) -> Cycle {
  require 2 * short < largest, largest.is_power_of_two()
  claim short + 1 < result <= largest

  var best = cycle_above(short + short / 2), best_time = product_time(long, short, best)

  // A cycle that's over 16 times the shorter factor never pays.
  for bits in best.bit_width()..min(cycle_above(min(long + short, 8 * short)), largest)
      .bit_width() {
    next_time = product_time(long, short, 1 << bits)
    if next_time < best_time { (best, best_time) = (1 << bits, next_time) }
  }

  best
}

pub fn cost(long: Size, short: Size, cycle: Cycle, is_square: Bool) -> Cost {
  if is_square {
    return Cost { lines: working(cycle).end(), stack_tasks: 3, work: block_work(cycle) }
  }

  Cost { lines: beside_working(cycle, short).end(), stack_tasks: 6, work: work(long, short, cycle) }
}
