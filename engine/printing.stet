// The steps of printing a number in decimal, and what they need.
//
// A *chunk* is 19 digits, the most that fit in a word. The number is given as many words as it can
// have chunks, and is converted in place. Dividing it by a power of ten leaves the upper chunks'
// value in the upper words and the others' in the lower, and so on until each word holds one chunk.
//
// The powers lie after the number. One of `n` words is 10^(19 n), and each is the square of the one
// before it.
import big { Integer }
import ./division { Layout }
import ./banks { word_count }
import ./memory { Memory, chunk_digits }
import ./multiplication { without_transforms }
import ./needs { Cost, Needs }
import ./span { Span }
import ./stack { Stack }

const chunk_base: u64 = 10_000_000_000_000_000_000

// Up to this many chunks, it's faster to divide them off one at a time.
const leaf_chunks = 16

// A word holds 1.013996 chunks, which is just under 1 + 1/71. Zero has a chunk too.
fn chunk_count(words: Size) -> Size { max(words + words.ceil_div(71), 1) }

// How many words at the bottom of a power are zeros, since 2^(19 n) divides 10^(19 n).
fn low_zeros(power_size: Size) -> Size { power_size * chunk_digits / 64 }

// The sizes of the first and last powers, chosen so that each split is close to the middle.
type Powers { smallest: Size, largest: Size }

fn Powers.new(chunks: Size) -> Powers {
  var smallest = chunks.ceil_div(2), ratio = 1
  while smallest > leaf_chunks { (smallest, ratio) = (smallest.ceil_div(2), 2 * ratio) }
  Powers { smallest, largest: smallest * ratio }
}

fn Powers.words(self) -> Size { 2 * @largest - @smallest }

// A part of the number that's still in binary, and a power that's at least half as long. That's
// known to have at least `top_zeros` zero words on top.
pub data Split { number: Span, power: Span, top_zeros: Size = 0, free: Size }

// The split of `part` by the next smaller power.
fn Split.of_part(self, part: Span) -> Split {
  half = @power.size / 2
  Split { number: part, power: Span { at: @power.at - half, size: half }, free: @free }
}

pub fn start(edit stack: Stack, integer: Integer) {
  number = Span { at: 0, size: chunk_count(word_count(integer)) }
  sizes = Powers.new(number.size)
  powers = number.next(sizes.words())
  stack.schedule([
    :run(:assign(number, Span { bank: :first_operand, size: word_count(integer) })),
    :first_power(powers.low(sizes.smallest), 0),
    :squares(powers.low(sizes.smallest), powers.end()),
    :split(Split { number, power: powers.high(sizes.largest), free: powers.end() }),
    :write_out(number),
  ])
}

pub fn collect(edit memory: Memory) -> Text { memory.text.take_text() }

// Builds the smallest power a chunk at a time. Its lowest `done` words hold 10^(19 done) so far.
pub fn plan_first_power(edit stack: Stack, edit scratch: [u64], power: Span, done: Size) {
  if done == power.size { return }
  scratch[power.at + done] = if done == 0 { 1 } else { 0 }
  stack.schedule([:run(:scale(power.low(done + 1), chunk_base)), :first_power(power, done + 1)])
}

// Squares `power`, and then its square, until the powers reach `free`.
pub fn plan_squares(edit stack: Stack, power: Span, free: Size) {
  if power.end() == free { return }
  (square, zeros) = (power.next(2 * power.size), low_zeros(power.size))
  stack.schedule([
    :run(:assign(square.low(2 * zeros), span.empty)),
    :multiply(square.above(2 * zeros), power.above(zeros), power.above(zeros), free),
    :squares(square, free),
  ])
}

// Schedules turning a part of the number into chunks.
pub fn plan_split(edit stack: Stack, scratch: [u64], split: Split) {
  Split { number, power, top_zeros, .. } = split
  if number.size == 1 { return }
  if number.size <= leaf_chunks {
    rest = number.above(1)
    stack.schedule([
      :run(:divide_by_word(rest, number, chunk_base)),
      :split(Split { ..split, number: rest }),
    ])
  } else if number.size <= power.size {
    stack.schedule([:split(split.of_part(number))])
  } else if scratch[power.end() - 1 - top_zeros] == 0 {
    stack.schedule([:split(Split { ..split, top_zeros: top_zeros + 1 })])
  } else {
    plan_halves(edit stack, split)
  }
}

// The power's low zeros are left out of the division. The number's words beside them are already
// those of the remainder.
fn plan_halves(edit stack: Stack, split: Split) {
  Split { number, power, top_zeros, free } = split
  zeros = low_zeros(power.size)
  layout = Layout.new(free, number.size - zeros + 1, power.size - zeros - top_zeros)
  (low, high) = (number.low(power.size), number.above(power.size))
  stack.schedule([
    :run(:assign(layout.dividend(), number.above(zeros))),
    :run(:assign(layout.divisor, power.above(zeros))),
    :divide(layout),
    :run(:assign(low.above(zeros), layout.remainder())),
    :run(:assign(high, layout.quotient)),
    :split(split.of_part(low)),
    :split(split.of_part(high)),
  ])
}

// Skips the leading chunks that are zero, one at a time, and then schedules the others' digits.
pub fn plan_write_out(edit stack: Stack, edit memory: Memory, chunks: Span) {
  top = memory.banks.lists[0][chunks.end() - 1]
  if top == 0 and chunks.size > 1 {
    stack.schedule([:write_out(chunks.low(chunks.size - 1))])
    return
  }

  digits = (chunks.size - 1) * chunk_digits + (if top == 0 { 1 } else { top.ilog10() + 1 })
  memory.text.begin(memory.banks.operands[0].negative, digits)
  stack.schedule([:run(:spell(chunks, digits))])
}

pub fn needs(integer: Integer) -> Needs {
  chunks = chunk_count(word_count(integer))
  powers = Powers.new(chunks)

  // Squaring needs less scratch and stack than dividing by the square does.
  dividing_words =
    2 * (chunks + 1) + division.scratch_words(without_transforms, chunks, powers.largest)

  // Behind a division wait the rest of its split, the upper half of each earlier one, and the
  // digits.
  waiting_tasks = 4 + u64(chunks).bit_width() + 1
  Needs {
    cost: Cost {
      scratch_words: chunks + powers.words() + dividing_words,
      stack_tasks: waiting_tasks + division.stack_tasks(without_transforms, chunks, powers.largest),
      work: estimated_work(chunks),
    },
    text_bytes: 1 + chunks * chunk_digits,
  }
}

// About how many operations it takes to build the powers, split by them, and write the digits.
fn estimated_work(chunks: Size) -> Int {
  var size = chunks, splits = 1, work = 0
  while size > leaf_chunks {
    size = size.ceil_div(2)
    divisor_size = size - low_zeros(size)
    work += multiplication.cost(without_transforms, divisor_size / 2, divisor_size / 2, true).work
    work += splits * (division.estimated_work(without_transforms, size, divisor_size) + 4 * size)
    splits *= 2
  }

  work + chunks * (size / 2 + 2 + chunk_digits)
}
