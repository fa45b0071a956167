// The steps of a multiplication, and what they need.
import big { Integer }
import ./banks { word_count }
import ./memory { Memory }
import ./needs { Needs }
import ./span { Span }
import ./stack { Stack }

// If either factor has fewer words than this, schoolbook multiplication is faster.
const karatsuba_words = 32

pub fn start(edit stack: Stack, a: Integer, b: Integer) {
  product = Span { bank: :first_answer, size: product_size(a, b) }
  first = Span { bank: :first_operand, size: word_count(a) }
  second = Span { bank: :second_operand, size: word_count(b) }
  stack.schedule([:multiply(product, first, second, 0)])
}

fn product_size(a: Integer, b: Integer) -> Size {
  if a.is_zero() or b.is_zero() { 0 } else { word_count(a) + word_count(b) }
}

pub fn collect(edit memory: Memory) -> Integer {
  edit banks = memory.banks
  banks.take_integer(:first_answer, banks.operands[0].negative != banks.operands[1].negative)
}

// Schedules `to = a * b`, where `to` is as long as both factors together. Its steps may use the
// scratch memory from index `free` on.
pub fn plan(edit stack: Stack, to: Span, a: Span, b: Span, free: Size) {
  (long, short) = if a.size >= b.size { (a, b) } else { (b, a) }
  if short.size == 0 {
    stack.schedule([:run(:assign(to, span.empty))])
  } else if short.size < karatsuba_words {
    stack.schedule([:run(:schoolbook(to, long, short))])
  } else if short.size <= lower_half(long.size) {
    plan_lopsided(edit stack, to, long, short, free)
  } else {
    plan_karatsuba(edit stack, to, long, short, free)
  }
}

fn lower_half(size: Size) -> Size { (size + 1) / 2 }

// `short` is too short to be cut where `long` is, so it multiplies each half of `long`.
fn plan_lopsided(edit stack: Stack, to: Span, long: Span, short: Span, free: Size) {
  half = lower_half(long.size)
  low = to.low(half + short.size)
  high = Span { at: free, size: to.size - half }
  stack.schedule([
    :multiply(low, long.low(half), short, free),
    :multiply(high, long.above(half), short, high.end()),
    :run(:assign(to.above(low.size), span.empty)),
    :run(:add(to.above(half), :plus, high)),
  ])
}

// With the factors cut into halves a1:a0 and b1:b0, the middle of the product, a1 b0 + a0 b1, is
// (a0 + a1)(b0 + b1) - a0 b0 - a1 b1. So three half-size products do the work of four.
fn plan_karatsuba(edit stack: Stack, to: Span, long: Span, short: Span, free: Size) {
  half = lower_half(long.size)
  (low, high) = (to.low(2 * half), to.above(2 * half))
  middle = Span { at: free, size: 2 * (half + 1) }
  upper = to.above(half)

  // The sums borrow the product's place, so `middle` has to be worked out first.
  long_sum = to.low(half + 1)
  short_sum = to.above(half + 1).low(half + 1)
  stack.schedule([
    :run(:assign(long_sum, long.low(half))),
    :run(:add(long_sum, :plus, long.above(half))),
    :run(:assign(short_sum, short.low(half))),
    :run(:add(short_sum, :plus, short.above(half))),
    :multiply(middle, long_sum, short_sum, middle.end()),
    :multiply(low, long.low(half), short.low(half), middle.end()),
    :multiply(high, long.above(half), short.above(half), middle.end()),
    :run(:add(middle, :minus, low)),
    :run(:add(middle, :minus, high)),
    // The product fits in `to`, so any words of `middle` that would reach past it are zeros.
    :run(:add(upper, :plus, middle.low(min(middle.size, upper.size)))),
  ])
}

pub fn needs(a: Integer, b: Integer) -> Needs {
  (long, short) = (max(word_count(a), word_count(b)), min(word_count(a), word_count(b)))
  Needs {
    scratch_words: if short < karatsuba_words { 0 } else { scratch_words(long) },
    stack_tasks: 1 + stack_tasks(long),
    output_words: [product_size(a, b), 0],
    estimated_work: estimated_work(long, short),
  }
}

// The most scratch that `plan` uses, for factors of up to `size` words: a `middle` for each level.
pub fn scratch_words(size: Size) -> Int {
  var words = 0, rest = size
  while rest >= karatsuba_words {
    rest = lower_half(rest) + 1
    words += 2 * rest
  }

  words
}

// The most tasks that `plan` has on the stack, for factors of up to `size` words. Each level leaves
// five waiting behind its first product, and the deepest has all ten.
pub fn stack_tasks(size: Size) -> Int {
  var tasks = 5, rest = size
  while rest >= karatsuba_words {
    rest = lower_half(rest) + 1
    tasks += 5
  }

  tasks
}

// About how many operations a product takes. It follows `plan` into the one smaller product whose
// factors differ in size, which there are `copies` of.
pub fn estimated_work(a_size: Size, b_size: Size) -> Int {
  var long = max(a_size, b_size), short = min(a_size, b_size), copies = 1, work = 0
  while short >= karatsuba_words {
    half = lower_half(long)
    if short <= half {
      work += copies * (2 * half + short)
      (long, copies) = (half, 2 * copies)
    } else {
      work += copies * (2 * balanced_work(half) + 10 * half)
      (long, short) = (long - half, short - half)
    }
  }

  work + copies * (long * short + 1)
}

fn balanced_work(size: Size) -> Int {
  var rest = size, copies = 1, work = 0
  while rest >= karatsuba_words {
    rest = lower_half(rest)
    work += copies * 10 * rest
    copies *= 3
  }

  work + copies * rest * (rest + 1)
}
