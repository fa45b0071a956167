// The steps of a product that's worked out by transforms, and what they need.
//
// The shorter factor is transformed once, and multiplies the longer a block at a time.
//
// Rounding can't change the answer. With u = 2^-53, a sweep of radix 8 adds a relative error of at
// most 7.5 u, in Euclidean length: 2.8 for its roots, 3 for its sums, and 1.7 for the square root
// of i. The largest transform has four of those and one of radix 2, which adds 3.8 u. A product
// takes three transforms, and 13.6 u for its rows. So by Percival's argument (Math. Comp. 72,
// 2003), each coefficient is within 116 u |a| |b| of the truth. The two factors have at most 2^16
// digits together, of at most 2^15 each, so |a| |b| <= 2^45, and the error is under 116/256.
//
// That leaves little to spare. A longer cycle, a wider digit or a rougher root would break it on
// rare inputs that no test is likely to find.
import ./loops { Sign }
import ./needs { Cost }
import ./opening
import ./pass { Gather }
import ./span { Span }
import ./stack { Stack }
import ./sweep { planes }
import ./transform { Spectrum }

// Where a block is transformed.
pub fn working(cycle: Size) -> Spectrum { Spectrum.new(transform.workbench_lines, cycle) }

// Where the shorter factor's transform is, unless the caller keeps it somewhere else.
pub fn beside_working(cycle: Size) -> Spectrum { Spectrum.new(working(cycle).end(), cycle) }

// The most words of the longer factor that can be multiplied at once. The top digit of each factor
// can carry into one more.
fn block_size(cycle: Size, short: Size) -> Size { cycle - 1 - short }

// What's left of a product. It adds `long` times the `short` words whose transform is `factor` to
// the lowest `kept` words of `to`, or subtracts that, and leaves out what doesn't fit.
pub data Blocks { to: Span, long: Span, factor: Spectrum, short: Size, kept: Size, sign: Sign }

// Schedules transforming `number` into `factor`.
pub fn schedule_factor(edit stack: Stack, factor: Spectrum, number: Span) {
  stack.schedule([:run(:open(factor, number)), :run(:forward(factor))])
}

// Schedules `to = long * short`. If they're the same span, the square has to fit in the cycle.
pub fn schedule_product(edit stack: Stack, to: Span, long: Span, short: Span, cycle: Size) {
  x = working(cycle)
  if long == short {
    stack.schedule([
      :run(:open(x, long)),
      :run(:square(x)),
      :run(:gather(x, Gather { to, kept: 0, sign: :plus })),
    ])

    return
  }

  factor = beside_working(cycle)
  plan_blocks(edit stack, Blocks { to, long, factor, short: short.size, kept: 0, sign: :plus })
  schedule_factor(edit stack, factor, short)
}

// Schedules the lowest block, and then the others.
pub fn plan_blocks(edit stack: Stack, blocks: Blocks) {
  Blocks { to, long, factor, short, kept, sign } = blocks
  x = working(factor.cycle())
  size = block_size(x.cycle(), short)
  if size < min(long.size, to.size) {
    stack.schedule([
      :blocks(Blocks {
        ..blocks,
        to: to.above(size),
        long: long.above(size),
        kept: max(kept, x.cycle()) - size,
      }),
    ])
  }

  stack.schedule([
    :run(:open(x, long.low(min(size, long.size)))),
    :run(:convolve(x, factor)),
    :run(:gather(x, Gather { to, kept, sign })),
  ])
}

// The operations that transform a factor, and those that multiply a block that fills the cycle.
fn factor_work(cycle: Size) -> Int { works[cycle.trailing_zeros()].0 }

pub fn block_work(cycle: Size) -> Int { works[cycle.trailing_zeros()].1 }

// Planning asks for those often enough to slow a short job down, so they're listed for each power
// of two.
const works: List<(Int, Int)> = List.filled_by(transform.largest_cycle.bit_width(), bits => {
  cycle = max(1 << bits, transform.smallest_cycle)
  rows = working(cycle).rows
  (
    opening.length(rows) + transform.forward_length(rows),
    opening.length(rows) + transform.convolve_length(rows) + planes * cycle,
  )
})

// The cost of `schedule_factor`.
pub fn factor_cost(factor: Spectrum) -> Cost {
  Cost { lines: factor.end(), stack_tasks: 2, work: factor_work(factor.cycle()) }
}

fn work(long: Size, short: Size, cycle: Size) -> Int {
  factor_work(cycle) + long.ceil_div(block_size(cycle, short)) * block_work(cycle)
}

// About how many of a transform's operations take as long as starting a block does.
const block_overhead = 2000

// How long it takes to transform a factor and multiply some blocks by it, as a number of a
// transform's operations.
pub fn time(cycle: Size, blocks: Size) -> Int {
  factor_work(cycle) + block_overhead / 2 + blocks * (block_work(cycle) + block_overhead)
}

pub fn product_time(long: Size, short: Size, cycle: Size) -> Int {
  time(cycle, long.ceil_div(block_size(cycle, short)))
}

// The smallest cycle that has more than `words` words.
pub fn cycle_above(words: Size) -> Size { max(1 << words.bit_width(), transform.smallest_cycle) }

// The cycle that's fastest for a product. `short` has to be under half of `largest`.
pub fn best_cycle(long: Size, short: Size, largest: Size) -> Size {
  var best = cycle_above(short + short / 2), best_time = product_time(long, short, best)

  // A cycle that's over 16 times the shorter factor never pays.
  for bits in best.bit_width()..min(cycle_above(min(long + short, 8 * short)), largest)
      .bit_width() {
    next_time = product_time(long, short, 1 << bits)
    if next_time < best_time { (best, best_time) = (1 << bits, next_time) }
  }

  best
}

pub fn cost(long: Size, short: Size, cycle: Size, is_square: Bool) -> Cost {
  if is_square {
    return Cost { lines: working(cycle).end(), stack_tasks: 3, work: block_work(cycle) }
  }

  Cost { lines: beside_working(cycle).end(), stack_tasks: 6, work: work(long, short, cycle) }
}
