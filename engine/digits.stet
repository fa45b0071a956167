// Cuts a number's words into the digits that a transform takes, and gathers its results into words.
// Both take one operation for each digit, which is four for each word.
import ./line { Lanes, Line, lanes }
import ./loops { Radix, Sign }
import ./piece { Piece }
import ./sweep { planes }

const digit_bits = 16
const digit_mask: u64 = 0xffff
pub const row_length = planes * lanes

// A float from 2^52 to 2^53 holds a whole number in its low bits. So adding this one rounds a
// number and makes it an integer, which vectors can't otherwise do on most processors.
pub const rounder = 5_629_499_534_213_120.0  // 2^52 + 2^50
const rounder_bits: u64 = 0x4334 << 48

// Fills the lines of a spectrum with the digits of `source`, which has to be shorter than its
// cycle.
pub fn split(edit lines: [Line], source: [u64], radix: Radix, piece: Piece) {
  cut = piece.cut(row_length)
  if piece.start < cut.head_end {
    split_singly(edit lines, source, radix, piece.start, cut.head_end)
  }

  split_rows(edit lines, source, radix, cut.first, cut.last)
  if cut.tail_start < piece.end {
    split_singly(edit lines, source, radix, cut.tail_start, piece.end)
  }
}

// Binary digits are made to run from -2^15 to 2^15, by carrying 1 out of those that are larger.
// That quarters the bound on a product's error. Decimal ones are small enough already.
inline fn offset(radix: Radix) -> u64 {
  if radix is :binary { 0x8000 } else { 0 }
}

// A word's three low digits, each with `offset` added, and their carry.
inline fn low_digits(word: u64, word_below: u64, offset: u64) -> u64 {
  (word & 0xffff_ffff_ffff) +% offset *% 0x1_0001_0001 +% ((word_below >> 63) & (offset >> 15))
}

inline fn digit(word: u64, low: u64, offset: u64, plane: Int) -> F64 {
  if plane == 3 {
    return F64.from_bits((rounder_bits ^ offset ^ (word >> 48)) +% (low >> 48))
      - (rounder + F64(offset))
  }

  // In a float of this size, the digit's lowest bit is worth 1.
  shift = digit_bits * plane
  size = u64(1075 - shift) << 52
  F64.from_bits(size | (low & (digit_mask << shift))) - (F64.from_bits(size) + F64(offset))
}

inline fn word_or_zero(words: [u64], i: Int) -> u64 { words.get(i) else 0 }

fn split_singly(edit lines: [Line], source: [u64], radix: Radix, start: Size, end: Size) {
  half = lines.size / planes * lanes
  for index in start..end {
    (i, plane) = (index / planes, index % planes)
    word = word_or_zero(source, i)
    value = digit(
      word,
      low_digits(word, word_or_zero(source, i - 1), offset(radix)),
      offset(radix),
      plane,
    )
    edit held = lines[(if i < half { i } else { i - half }) / lanes * planes + plane]
    if i < half { held.re[i % lanes] = value } else { held.im[i % lanes] = value }
  }
}

// Does the groups of eight words from `first` to `last`.
simd fn split_rows(edit lines: [Line], source: [u64], radix: Radix, first: Size, last: Size) {
  rows = lines.size / planes
  filled = (source.size / lanes + 1).clamp(first, max(first, last))
  for group in first..filled {
    store_row(edit lines, rows, group, of_group(source, radix, group))
  }

  for group in filled..last { store_row(edit lines, rows, group, [[0.0; 8]; 4]) }
}

// The digits of a group of eight words, with a row for each plane.
pub inline fn of_group(source: [u64], radix: Radix, group: Size) -> [Lanes; 4] {
  at = group * lanes
  var words = [u64(0); 8], below = [u64(0); 8], low = [u64(0); 8], row = [[0.0; 8]; 4]
  if 1 <= at <= source.size - lanes {
    for k in 0..lanes { words[k] = source[at + k] }
    for k in 0..lanes { below[k] = source[at + k - 1] }
  } else {
    if at <= source.size - lanes {
      for k in 0..lanes { words[k] = source[at + k] }
    } else {
      // Blending the words in keeps the row in a register.
      for i, word in source[at..] {
        for k in 0..lanes {
          words[k] = if k == i { word } else { words[k] }
        }
      }
    }

    lowest = word_or_zero(source, at - 1)
    for k in 0..lanes {
      below[k] = if k == 0 { lowest } else { words[k - 1] }
    }
  }

  for k in 0..lanes { low[k] = low_digits(words[k], below[k], offset(radix)) }
  for plane in 0..planes {
    for k in 0..lanes {
      row[plane][k] = digit(words[k], low[k], offset(radix), plane)
    }
  }

  row
}

inline fn store_row(edit lines: [Line], rows: Size, group: Size, row: [Lanes; 4]) {
  if group < rows {
    edit part = lines[group * planes..group * planes + planes]
    for plane in 0..planes { part[plane].re = row[plane] }
  } else {
    edit part = lines[(group - rows) * planes..(group - rows) * planes + planes]
    for plane in 0..planes { part[plane].im = row[plane] }
  }
}

inline fn load_row(lines: [Line], rows: Size, group: Size) -> [Lanes; 4] {
  var row = [[0.0; 8]; 4]
  if group < rows {
    part = lines[group * planes..group * planes + planes]
    for plane in 0..planes { row[plane] = part[plane].re }
  } else {
    part = lines[(group - rows) * planes..(group - rows) * planes + planes]
    for plane in 0..planes { row[plane] = part[plane].im }
  }

  row
}

// What `gather` multiplies a convolution's results by.
pub fn scale(rows: Size, sign: Sign) -> F64 {
  (if sign is :plus { 1.0 } else { -1.0 }) / F64(lanes * rows)
}

// Multiplies the coefficients in `lines` by `scale`, rounds them, and adds them to the lowest
// `kept` words of `to`. Its other words count as zeros. Returns the carry, in two's complement.
pub fn gather(
  edit to: [u64],
  kept: Size,
  lines: [Line],
  scale: F64,
  radix: Radix,
  piece: Piece,
) -> u64 {
  cut = piece.cut(row_length)
  from = Coefficients { lines, scale, kept }
  var carry = Int.wrap(piece.carry), next = cut.first
  if piece.start < cut.head_end {
    carry = from.gather_singly(edit to, radix, piece.start, cut.head_end, carry)
  }

  while next < cut.last {
    invariant cut.first <= next <= cut.last + 1
    decreases cut.last - next

    (stopped, carried) = match radix {
      :binary => from.gather_binary(edit to, next, cut.last, carry)
      :decimal => from.gather_decimal(edit to, next, cut.last, carry)
    }

    (next, carry) = (max(stopped, next) + 1, carried)
    if stopped < cut.last {
      carry = from.gather_singly(edit to, radix, stopped * row_length, next * row_length, carry)
    }
  }

  if cut.tail_start < piece.end {
    carry = from.gather_singly(edit to, radix, cut.tail_start, piece.end, carry)
  }

  u64.wrap(carry)
}

type Coefficients { lines: [Line], scale: F64, kept: Size }

simd fn Coefficients.gather_singly(
  self,
  edit to: [u64],
  radix: Radix,
  start: Size,
  end: Size,
  carried: Int,
) -> Int {
  half = @lines.size / planes * lanes
  var carry = carried
  for i in start / planes..end.ceil_div(planes) {
    at = (if i < half { i } else { i - half }) / lanes * planes
    row = @lines[at..at + planes]
    before = if i < @kept { to[i] } else { 0 }
    var word = to[i]
    for plane in 0..planes {
      if not (start <= planes * i + plane < end) { continue }
      coefficient = if i < half { row[plane].re[i % lanes] } else { row[plane].im[i % lanes] }
      shift = digit_bits * plane
      total = carry + Int((before >> shift) & digit_mask) + rounded(coefficient, @scale)
      carry = if radix is :binary { total >> digit_bits } else { total.floor_div(10_000) }
      found = if radix is :binary { total } else { total - 10_000 * carry }
      word = (word & ~(digit_mask << shift)) | ((u64.wrap(found) & digit_mask) << shift)
    }

    to[i] = word
  }

  carry
}

inline fn rounded(coefficient: F64, scale: F64) -> Int {
  Int.wrap(coefficient.mul_add(scale, rounder).bits() -% rounder_bits)
}

// The words of a group that `gather` adds to.
inline fn Coefficients.kept_words(self, target: [u64], group: Size) -> [u64; 8] {
  require target.size == lanes

  var words = [u64(0); 8]
  for k in 0..lanes { words[k] = target[k] }
  for k in 0..lanes {
    words[k] = if k < @kept - group * lanes { words[k] } else { 0 }
  }

  words
}

// These two do groups of eight words from `first` on, and return the group that they stopped at and
// the carry into it. They find each word's carry from its own coefficients, and stop before `last`
// if the carry from below may change that, which is rare.
simd fn Coefficients.gather_binary(
  self,
  edit to: [u64],
  first: Size,
  last: Size,
  carried: Int,
) -> (Size, Int) {
  require first < last
  claim first <= result.0 <= last

  (lines, scale) = (@lines, @scale)
  var earlier = [carried; 8]
  for group in first..last {
    row = load_row(lines, lines.size / planes, group)
    edit target = to[group * lanes..group * lanes + lanes]
    before = @kept_words(target, group)
    var low = [u64(0); 8], high = [0; 8], incoming = [0; 8], sums = [u64(0); 8]

    // A coefficient has at most 46 bits, so `lower` and `upper` don't wrap.
    for k in 0..lanes {
      lower = rounded(row[0][k], scale)
        +% (rounded(row[1][k], scale) <<% digit_bits)
        +% Int.wrap(before[k] & 0xffff_ffff)
      upper = rounded(row[2][k], scale)
        +% (rounded(row[3][k], scale) <<% digit_bits)
        +% Int.wrap(before[k] >> 32)
      low[k] = u64.wrap(lower +% (upper <<% 32))
      high[k] = (upper +% (lower >> 32)) >> 32
    }

    for k in 0..lanes {
      incoming[k] = if k == 0 { earlier[7] } else { high[k - 1] }
    }

    for k in 0..lanes { sums[k] = low[k] +% u64.wrap(incoming[k]) }
    var crossing: u8 = 0
    for k in 0..lanes {
      crossing |= if Int.wrap(sums[k] ^ low[k]) < 0 { u8(1) << k } else { 0 }
    }

    if crossing != 0 { return (group, earlier[7]) }
    for k in 0..lanes { target[k] = sums[k] }
    earlier = high
  }

  (last, earlier[7])
}

simd fn Coefficients.gather_decimal(
  self,
  edit to: [u64],
  first: Size,
  last: Size,
  carried: Int,
) -> (Size, Int) {
  require first < last
  claim first <= result.0 <= last

  (lines, scale) = (@lines, @scale)
  var earlier = [F64(carried); 8]
  for group in first..last {
    var row = load_row(lines, lines.size / planes, group)
    edit target = to[group * lanes..group * lanes + lanes]
    before = @kept_words(target, group)
    var expected = [0.0; 8], carry = [0.0; 8], words = [u64(0); 8]
    for plane in 0..planes {
      for k in 0..lanes {
        kept = F64.from_bits(rounder_bits | ((before[k] >> (digit_bits * plane)) & digit_mask))
        row[plane][k] = row[plane][k].mul_add(scale, kept) - rounder
      }
    }

    for k in 0..lanes {
      upper = row[2][k].mul_add(1e-8, row[3][k] * 1e-4)
      expected[k] = (upper + row[0][k].mul_add(1e-16, row[1][k] * 1e-12)).floor()
    }

    for k in 0..lanes {
      carry[k] = if k == 0 { earlier[7] } else { expected[k - 1] }
    }

    for plane in 0..planes {
      for k in 0..lanes {
        // This rounds down, since it's at least 0.00005 from a tie, and its error is under that.
        total = row[plane][k] + carry[k]
        next = (total - 4999.5).mul_add(1e-4, rounder) - rounder
        row[plane][k] = next.mul_add(-1e4, total)
        carry[k] = next
      }
    }

    var wrong: u8 = 0
    for k in 0..lanes {
      wrong |= if carry[k] != expected[k] { u8(1) << k } else { 0 }
    }

    if wrong != 0 { return (group, rounded(earlier[7], 1.0)) }
    for k in 0..lanes {
      lower = row[1][k].mul_add(65_536.0, row[0][k] + rounder).bits()
      upper = row[3][k].mul_add(65_536.0, row[2][k] + rounder).bits()
      words[k] = (lower & 0xffff_ffff) | (upper <<% 32)
    }

    for k in 0..lanes { target[k] = words[k] }
    earlier = expected
  }

  (last, rounded(earlier[7], 1.0))
}
