// Subtracts a multiple of a divisor from a number, when the result is known to be short.
//
// Only the result's words are worked out. If they fit in a cycle, the product can wrap around it,
// which gives the result modulo 2^(64 cycle) + 1 from a transform of about half the usual size.
import ./banks { Banks }
import ./convolution { Blocks, Factor, rounds_exactly }
import ./memory { Arithmetic }
import ./multiplication
import ./needs { Cost }
import ./pass { Gather, Ripple }
import ./room { Use, reduction_reach, transforms_use }
import ./span { Span }
import ./stack { Stack }
import ./transform { Cycle }

// `number - divisor * multiple` has to fit in one word more than the divisor, and not be negative.
// It replaces that many of the number's low words, and the others are left as they were.
pub data Reduction { number: Span, divisor: Span, multiple: Span }

fn Reduction.kept(self) -> Span { @number.low(@divisor.size + 1) }

// The cycle to wrap around, if that's the faster way to do `count` reductions by one divisor. In
// the largest cycle, the factors could be too long to round correctly.
pub fn wrap_cycle(arithmetic: Arithmetic, divisor: Size, multiple: Size, count: Size) -> Cycle? {
  claim if result is some(cycle) { max(divisor, multiple) < cycle }
  claim if result is not none { rounds_exactly(divisor, multiple) }

  cycle = convolution.cycle_above(max(divisor, multiple))
  if cycle >= arithmetic.largest_cycle { return none }
  plain_time = count * time(arithmetic, divisor, multiple)
  if convolution.time(cycle, count) < plain_time { cycle } else { none }
}

// A reduction that wraps around the cycle of `factor`, which is the divisor's transform.
pub type Wrapped { pub readonly reduction: Reduction, pub readonly factor: Factor }
  claim rounds_exactly(@factor.size, @reduction.multiple.size)

pub fn Wrapped.new(reduction: Reduction, factor: Factor) -> Wrapped {
  proved require rounds_exactly(factor.size, reduction.multiple.size)

  Wrapped { reduction, factor }
}

pub fn plan_wrapped(edit stack: Stack, banks: Banks, wrapped: Wrapped) {
  claim if (old stack).has_room_for(:reduce_wrapped(wrapped)) { stack.all_fit() }

  Reduction { number, divisor, multiple } = wrapped.reduction
  kept = wrapped.reduction.kept()
  lowest = banks.word(number, 0) -% banks.word(divisor, 0) *% banks.word(multiple, 0)
  stack.schedule([:unwrap(kept, lowest)])

  target = Gather { to: kept, kept: kept.size, sign: :minus }
  convolution.schedule_convolution(edit stack, multiple, wrapped.factor, target)

  wrapping = number.above(min(number.size, wrapped.factor.cycle))
  stack.schedule([:run(:add(kept, :minus, wrapping.low(min(wrapping.size, kept.size))))])
}

// What's left after wrapping is the result plus a few times 2^(64 cycle) + 1. The result's lowest
// word is known, which shows how many.
pub fn unwrap(banks: Banks, kept: Span, lowest: u64) -> Ripple? {
  Ripple.signed(kept, lowest -% banks.word(kept, 0))
}

pub fn wrapped_cost(divisor: Size, multiple: Size, cycle: Cycle) -> Cost {
  wrapping = (divisor + multiple - cycle).clamp(0, divisor)
  Cost {
    lines: convolution.working(cycle).end(),
    stack_tasks: 5,
    work: wrapping + convolution.block_work(cycle),
  }
}

// The multiple's higher words don't reach the result.
fn relevant_size(divisor: Size, multiple: Size) -> Size { min(multiple, divisor + 1) }

// How long a reduction takes if it doesn't wrap, as a number of a transform's operations.
pub fn time(arithmetic: Arithmetic, divisor: Size, multiple: Size) -> Int {
  multiplication.time(arithmetic, divisor, relevant_size(divisor, multiple))
}

// Schedules a reduction that doesn't wrap. It may use the scratch memory from index `free` on.
pub fn plan(edit stack: Stack, arithmetic: Arithmetic, reduction: Reduction, free: Size) {
  spec room = (old stack).room
  spec fits = room.arithmetic == arithmetic and (old stack).has_room_for(:reduce(reduction, free))
  claim if fits { stack.all_fit() }

  prove if fits {
    reduction_reach(reduction) <= free
      and stack.can_hold(
        reduction_use(arithmetic, reduction.divisor.size, reduction.multiple.size).above(free, 0)
      )
  }

  (divisor, kept) = (reduction.divisor, reduction.kept())
  multiple = reduction.multiple.low(relevant_size(divisor.size, reduction.multiple.size))
  (long, short) = if divisor.size >= multiple.size {
    (divisor, multiple)
  } else {
    (multiple, divisor)
  }

  if multiplication.transform_cycle(arithmetic, long.size, short.size) is some(cycle) {
    factor = convolution.beside_working(cycle, short.size)
    blocks = Blocks { to: kept, long, factor, kept: kept.size, sign: :minus }
    convolution.plan_blocks(edit stack, blocks)
    convolution.schedule_factor(edit stack, factor, short)
  } else {
    product = Span { at: free, size: long.size + short.size }
    stack.schedule([
      :multiply(product, long, short, product.end()),
      :run(:add(kept, :minus, product.low(kept.size))),
    ])
  }
}

pub fn cost(arithmetic: Arithmetic, divisor: Size, multiple: Size) -> Cost {
  claim reduction_use(arithmetic, divisor, multiple).is_within(result)

  relevant = relevant_size(divisor, multiple)
  (long, short) = (max(divisor, relevant), min(divisor, relevant))
  if multiplication.transform_cycle(arithmetic, long, short) is some(cycle) {
    return convolution.cost(long, short, cycle, false)
  }

  holding = Cost { scratch_words: long + short, work: divisor }
  multiplication.cost(arithmetic, long, short, false).within(holding)
}

// What a reduction that doesn't wrap uses, as `product_use` counts it.
pub spec fn reduction_use(arithmetic: Arithmetic, divisor: Size, multiple: Size) -> Use {
  claim result.words >= 0 and result.lines >= 0 and result.tasks >= 1

  relevant = min(multiple, divisor + 1)
  (long, short) = (max(divisor, relevant), min(divisor, relevant))
  used = multiplication.product_use(arithmetic, long, short, false)
  if multiplication.is_by_transforms(arithmetic, long, short) {
    used
  } else {
    used.above(long + short, 1)  // The subtraction waits behind the product.
  }
}
