// Converts a *leaf* of a number, which is up to 53 words, to decimal words.
//
// A table has each power of 2^32 in base 10^8. The leaf's 16-bit digits are multiplied by those and
// summed in floats, which is exact, and the sums are then carried like a convolution's.
import ./digits
import ./line { Lanes, Line, lanes }
import ./loops { Radix }
import ./piece { Piece, Remaining }
import ./sweep { planes }

// These are the most words whose value fits in 64 decimal words, which is half the smallest cycle.
pub const words = 53
pub const decimal_words = 64

pub type Words = Int where 0 <= it <= words
type Row = Int where 0 <= it < decimal_words / lanes

// The most decimal words that a number of this many words has. Each takes 1.2041199… of them.
pub fn decimal_size(size: Size) -> Size { size + (size * 20_412).ceil_div(100_000) }

pub type Base = Int where 2 <= it <= 100_000_000

// The lowest `count` digits of 2^bits in base `base`.
pub fn digits_of_power(bits: Size, base: Base, count: Size) -> List<Int> {
  var found = List.filled(count, 0)
  found[0] = 1
  for _ in 0..bits / 32 { shift_up(edit found, base) }
  found
}

// Multiplies a number in base `base` by 2^32.
fn shift_up(edit number: [Int], base: Base) {
  var carry = 0
  for edit digit in number {
    total = (digit << 32) + carry
    (digit, carry) = (total % base, total / base)
  }
}

// `table[row * words + i][half]` has the decimal words `8 * row..8 * row + 8` of 2^(64 i + 32
// half). Their low eight digits are the real parts, and the others are the imaginary parts.
const table: List<[Line; 2]> = make_table()

fn make_table() -> List<[Line; 2]> {
  // There are spare entries at the end, since they're sliced eight at a time.
  var made = List.filled(decimal_words / lanes * words + lanes, [line.zero; 2])
  var power = digits_of_power(0, 100_000_000, 2 * decimal_words)
  for half in 0..2 * words {
    for i in 0..decimal_words {
      edit entry = made[i / lanes * words + half / 2][half % 2]
      (entry.re[i % lanes], entry.im[i % lanes]) = (F64(power[2 * i]), F64(power[2 * i + 1]))
    }

    shift_up(edit power, 100_000_000)
  }

  made
}

// The words before this one are too small to reach a row of the result.
fn first_word(row: Row) -> Size { row * words / 8 }

// A row is cleared, has eight products added for each word, and then has its sums rearranged.
const clear_length = planes * lanes
const word_length = 8 * lanes
const rearrange_length = 2 * lanes

fn row_length(row: Row, size: Words) -> Size {
  clear_length + max(size - first_word(row), 0) * word_length + rearrange_length
}

fn input_lines(size: Size) -> Size { planes * size.ceil_div(lanes) }

// How many lines a leaf of `size` words needs.
pub fn lines_for(size: Size) -> Size { input_lines(size) + input_lines(decimal_size(size)) }

// How many operations a leaf of `size` words takes.
pub fn length(size: Words) -> Size { lengths[size] }

const lengths: List<Size> = List.filled_by(words + 1, count_operations)

fn count_operations(size: Size) -> Size {
  var total = lanes * input_lines(size) + planes * decimal_size(size)
  for row in 0..decimal_size(size).ceil_div(lanes) { total += row_length(row, size) }
  total
}

// Sets `to`, which has the `decimal_size` of `source`, and returns the carry for the next piece.
pub fn convert(edit to: [u64], source: [u64], edit lines: [Line], piece: Piece) -> u64 {
  require source.size <= words, to.size <= decimal_words

  var remaining = Remaining { start: piece.start, end: piece.end }
  middle = input_lines(source.size)
  end = middle + input_lines(to.size)
  if remaining.next(lanes * middle) is some(part) {
    digits.split(edit lines[..middle], source, Radix.decimal, part)
  }

  sum_rows(edit lines[middle..end], lines[..middle], source.size, edit remaining)
  part = remaining.next(planes * to.size) else return 0
  digits.gather(edit to, 0, lines[middle..end], 1.0, Radix.decimal, Piece {
    ..part,
    carry: piece.carry,
  })
}

simd fn sum_rows(edit output: [Line], input: [Line], size: Words, edit remaining: Remaining) {
  for row in 0..output.size / planes {
    piece = remaining.next(row_length(row, size)) else continue
    edit held = output[planes * row..planes * row + planes]
    var sums = [[0.0; 8]; 4]
    for j in 0..planes { sums[j] = held[j].re }
    sum_row(edit sums, input, row, size, piece)
    for j in 0..planes { held[j].re = sums[j] }
  }
}

inline fn sum_row(edit sums: [Lanes; 4], input: [Line], row: Row, size: Words, piece: Piece) {
  var remaining = Remaining { start: piece.start, end: piece.end }
  if remaining.next(clear_length) is some(part) {
    for j in 0..planes {
      line.set_lanes(edit sums[j], [0.0; 8], part.start - lanes * j, part.end - lanes * j)
    }
  }

  first = first_word(row)
  if remaining.next(max(size - first, 0) * word_length) is some(part) {
    cut = part.cut(word_length)
    add_partly(edit sums, input, row, part.start, cut.head_end)
    add_words(edit sums, input, row, first + cut.first, first + cut.last)
    add_partly(edit sums, input, row, cut.tail_start, part.end)
  }

  if remaining.next(rearrange_length) is some(part) {
    for pair in 0..2 {
      (low, high) = rearranged(sums[2 * pair], sums[2 * pair + 1])
      line.set_lanes(edit sums[2 * pair], low, part.start - lanes * pair, part.end - lanes * pair)
      line.set_lanes(
        edit sums[2 * pair + 1],
        high,
        part.start - lanes * pair,
        part.end - lanes * pair,
      )
    }
  }
}

// Adds all the terms of the words `first..last`.
inline fn add_words(edit sums: [Lanes; 4], input: [Line], row: Row, first: Size, last: Size) {
  // These sums are exact, so it's safe to keep two sets, which run side by side.
  var others = [[0.0; 8]; 4]
  for group in first / lanes..last.ceil_div(lanes) {
    held = input[group * planes..group * planes + planes]
    entries = table[row * words + group * lanes..row * words + group * lanes + lanes]
    for k in max(first - group * lanes, 0)..min(last - group * lanes, lanes) {
      for j in 0..planes { sums[j] = plus_term(sums[j], held, k, entries[k], 0, j) }
      for j in 0..planes { others[j] = plus_term(others[j], held, k, entries[k], 1, j) }
    }
  }

  for j in 0..planes { sums[j] = line.sum(sums[j], others[j]) }
}

// Adds a term to sum `j` for half of the word that's in lane `k`. The even sums take that half's
// lower digit, and the first two take the entry's low eight digits.
inline fn plus_term(
  sum: Lanes,
  held: [Line],
  k: Int,
  entry: [Line; 2],
  half: Int,
  j: Int,
) -> Lanes {
  power = if j < 2 { entry[half].re } else { entry[half].im }
  line.plus_product(sum, [held[2 * half + j % 2].re[k]; 8], power)
}

// Does the operations `start..end` of those that add a row's terms.
inline fn add_partly(edit sums: [Lanes; 4], input: [Line], row: Row, start: Size, end: Size) {
  if start >= end { return }
  for index in start / word_length..end.ceil_div(word_length) {
    i = first_word(row) + index
    held = input[i / lanes * planes..i / lanes * planes + planes]
    for half in 0..2 {
      for j in 0..planes {
        done = index * word_length + (half * planes + j) * lanes
        total = plus_term(sums[j], held, i % lanes, table[row * words + i], half, j)
        line.set_lanes(edit sums[j], total, start - done, end - done)
      }
    }
  }
}

// Turns `low + 2^16 high` into `low + 10^4 high`. The test of the largest leaf shows that the new
// sums are still small enough to gather.
inline fn rearranged(low: Lanes, high: Lanes) -> (Lanes, Lanes) {
  var upper = [0.0; 8]
  for k in 0..lanes {
    upper[k] = high[k].mul_add(0.0001, digits.rounder) - digits.rounder
  }

  rest = line.minus_product(high, upper, [10_000.0; 8])
  (line.plus_product(low, rest, [65_536.0; 8]), line.product(upper, [65_536.0; 8]))
}
