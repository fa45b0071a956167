// The steps of a multiplication, and what they need.
import big { Integer }
import ./memory { Memory, word_count }
import ./needs { Needs }
import ./span { Span }
import ./stack { Stack }

// If either factor has fewer words than this, schoolbook multiplication is faster.
const karatsuba_words = 32

pub fn start(edit stack: Stack, a: Integer, b: Integer) {
  first = Span { at: 0, size: word_count(a) }
  second = first.next(word_count(b))
  product = second.next(first.size + second.size)
  stack.schedule([
    :run(:load(first, 0)),
    :run(:load(second, 1)),
    :multiply(product, first, second, product.end()),
    :run(:store(0, product)),
  ])
}

pub fn collect(edit memory: Memory) -> Integer {
  memory.outputs[0].take_integer(memory.operands[0].negative != memory.operands[1].negative)
}

// Schedules `to = a * b`, where `to` is as long as both factors together. Its steps may use the
// scratch memory from index `free` on.
pub fn plan(edit stack: Stack, to: Span, a: Span, b: Span, free: Size) {
  (long, short) = if a.size >= b.size { (a, b) } else { (b, a) }
  if short.size == 0 {
    stack.schedule([:run(:assign(to, span.empty))])
  } else if short.size < karatsuba_words {
    stack.schedule([:run(:schoolbook(to, long, short))])
  } else if short.size <= lower_half(long.size) {
    plan_lopsided(edit stack, to, long, short, free)
  } else {
    plan_karatsuba(edit stack, to, long, short, free)
  }
}

fn lower_half(size: Size) -> Size { (size + 1) / 2 }

// `short` is too short to be cut where `long` is, so it multiplies each half of `long`.
fn plan_lopsided(edit stack: Stack, to: Span, long: Span, short: Span, free: Size) {
  half = lower_half(long.size)
  low = to.low(half + short.size)
  high = Span { at: free, size: to.size - half }
  stack.schedule([
    :multiply(low, long.low(half), short, free),
    :multiply(high, long.above(half), short, high.end()),
    :run(:add(to.above(half), high, low.above(half))),
  ])
}

// With the factors cut into halves a1:a0 and b1:b0, the middle of the product, a1 b0 + a0 b1, is
// (a0 + a1)(b0 + b1) - a0 b0 - a1 b1. So three half-size products do the work of four.
fn plan_karatsuba(edit stack: Stack, to: Span, long: Span, short: Span, free: Size) {
  half = lower_half(long.size)
  (low, high) = (to.low(2 * half), to.above(2 * half))
  middle = Span { at: free, size: 2 * (half + 1) }
  upper = to.above(half)

  // The sums borrow the product's place, so `middle` has to be worked out first.
  long_sum = to.low(half + 1)
  short_sum = to.above(half + 1).low(half + 1)
  stack.schedule([
    :run(:add(long_sum, long.low(half), long.above(half))),
    :run(:add(short_sum, short.low(half), short.above(half))),
    :multiply(middle, long_sum, short_sum, middle.end()),
    :multiply(low, long.low(half), short.low(half), middle.end()),
    :multiply(high, long.above(half), short.above(half), middle.end()),
    :run(:subtract(middle, low)),
    :run(:subtract(middle, high)),
    // The product fits in `to`, so any words of `middle` that would reach past it are zeros.
    :run(:add(upper, upper, middle.low(min(middle.size, upper.size)))),
  ])
}

pub fn needs(a: Integer, b: Integer) -> Needs {
  (long, short) = (max(word_count(a), word_count(b)), min(word_count(a), word_count(b)))
  Needs {
    scratch_words: 2 * (long + short)
      + (if short < karatsuba_words { 0 } else { scratch_words(long) }),
    stack_tasks: 1 + stack_tasks(long),
    output_words: [long + short, 0],
    estimated_work: 2 * (long + short) + estimated_work(long, short),
  }
}

// The most scratch that `plan` uses, for factors of up to `size` words: a `middle` for each level.
pub fn scratch_words(size: Size) -> Int {
  var words = 0, rest = size
  while rest >= karatsuba_words {
    rest = lower_half(rest) + 1
    words += 2 * rest
  }

  words
}

// The most tasks that `plan` has on the stack, for factors of up to `size` words. Each level leaves
// five waiting behind its first product, and the deepest has all eight.
pub fn stack_tasks(size: Size) -> Int {
  var tasks = 3, rest = size
  while rest >= karatsuba_words {
    rest = lower_half(rest) + 1
    tasks += 5
  }

  tasks
}

// About how many operations a product takes. It follows `plan` into the one smaller product whose
// factors differ in size, which there are `copies` of.
pub fn estimated_work(a_size: Size, b_size: Size) -> Int {
  var long = max(a_size, b_size), short = min(a_size, b_size), copies = 1, work = 0
  while short >= karatsuba_words {
    half = lower_half(long)
    if short <= half {
      work += copies * (half + short)
      (long, copies) = (half, 2 * copies)
    } else {
      work += copies * (2 * balanced_work(half) + 9 * half)
      (long, short) = (long - half, short - half)
    }
  }

  work + copies * (long * short + 1)
}

fn balanced_work(size: Size) -> Int {
  var rest = size, copies = 1, work = 0
  while rest >= karatsuba_words {
    rest = lower_half(rest)
    work += copies * 9 * rest
    copies *= 3
  }

  work + copies * rest * (rest + 1)
}
