// Cuts a number's words into the digits that a transform takes, and gathers its results into words.
// Both take one operation for each digit, which is four for each word.
import ./line { Lanes, Line, lanes }
import ./loops { Sign }
import ./piece { Piece }
import ./sweep { planes }

const digit_bits = 16
const digit_mask: u64 = 0xffff
const row_length = planes * lanes

// A float from 2^52 to 2^53 holds a whole number in its low bits. So adding this one rounds a
// number and makes it an integer, which vectors can't otherwise do on most processors.
const rounder = 5_629_499_534_213_120.0  // 2^52 + 2^50
const rounder_bits: u64 = 0x4334 << 48

// Fills the lines of a spectrum with the digits of `source`, which has to be shorter than its
// cycle.
pub fn split(edit lines: [Line], source: [u64], piece: Piece) {
  cut = piece.cut(row_length)
  if piece.start < cut.head_end { split_singly(edit lines, source, piece.start, cut.head_end) }
  split_rows(edit lines, source, cut.first, cut.last)
  if cut.tail_start < piece.end { split_singly(edit lines, source, cut.tail_start, piece.end) }
}

// A word's digits are made to run from -2^15 to 2^15 by borrowing from the next, which quarters the
// bound on a product's error. This returns the three low ones, each with 2^15 added, and their
// carry.
inline fn balanced_low(word: u64, word_below: u64) -> u64 {
  (word & 0xffff_ffff_ffff) +% 0x8000_8000_8000 +% (word_below >> 63)
}

inline fn digit(word: u64, low: u64, plane: Int) -> F64 {
  field = if plane == 3 {
    ((word >> 48) ^ 0x8000) +% (low >> 48)
  } else {
    (low >> (digit_bits * plane)) & digit_mask
  }

  F64.from_bits(rounder_bits | field) - (rounder + 32_768.0)
}

inline fn word_or_zero(words: [u64], i: Int) -> u64 { words.get(i) else 0 }

fn split_singly(edit lines: [Line], source: [u64], start: Size, end: Size) {
  half = lines.size / planes * lanes
  for index in start..end {
    (i, plane) = (index / planes, index % planes)
    word = word_or_zero(source, i)
    value = digit(word, balanced_low(word, word_or_zero(source, i - 1)), plane)
    edit held = lines[(if i < half { i } else { i - half }) / lanes * planes + plane]
    if i < half { held.re[i % lanes] = value } else { held.im[i % lanes] = value }
  }
}

// Does the groups of eight words from `first` to `last`.
simd fn split_rows(edit lines: [Line], source: [u64], first: Size, last: Size) {
  rows = lines.size / planes
  filled = (source.size / lanes + 1).clamp(first, max(first, last))
  for group in first..filled {
    at = group * lanes
    var words = [u64(0); 8], below = [u64(0); 8], low = [u64(0); 8]
    if 1 <= at <= source.size - lanes {
      for k in 0..lanes { words[k] = source[at + k] }
      for k in 0..lanes { below[k] = source[at + k - 1] }
    } else {
      var padded = [u64(0); 9]
      for i in max(at - 1, 0)..min(at + lanes, source.size) { padded[i + 1 - at] = source[i] }
      for k in 0..lanes { words[k] = padded[k + 1] }
      for k in 0..lanes { below[k] = padded[k] }
    }

    for k in 0..lanes { low[k] = balanced_low(words[k], below[k]) }
    var row = [[0.0; 8]; 4]
    for plane in 0..planes {
      for k in 0..lanes { row[plane][k] = digit(words[k], low[k], plane) }
    }

    store_row(edit lines, rows, group, row)
  }

  for group in filled..last { store_row(edit lines, rows, group, [[0.0; 8]; 4]) }
}

inline fn store_row(edit lines: [Line], rows: Size, group: Size, row: [Lanes; 4]) {
  if group < rows {
    edit part = lines[group * planes..group * planes + planes]
    for plane in 0..planes { part[plane].re = row[plane] }
  } else {
    edit part = lines[(group - rows) * planes..(group - rows) * planes + planes]
    for plane in 0..planes { part[plane].im = row[plane] }
  }
}

inline fn load_row(lines: [Line], rows: Size, group: Size) -> [Lanes; 4] {
  var row = [[0.0; 8]; 4]
  if group < rows {
    part = lines[group * planes..group * planes + planes]
    for plane in 0..planes { row[plane] = part[plane].re }
  } else {
    part = lines[(group - rows) * planes..(group - rows) * planes + planes]
    for plane in 0..planes { row[plane] = part[plane].im }
  }

  row
}

// What `gather` multiplies a convolution's results by.
pub fn scale(rows: Size, sign: Sign) -> F64 {
  (if sign is :plus { 1.0 } else { -1.0 }) / F64(lanes * rows)
}

// Multiplies the coefficients in `lines` by `scale`, rounds them, and adds them to the lowest
// `kept` words of `to`. Its other words count as zeros. Returns the carry, in two's complement.
pub fn gather(edit to: [u64], kept: Size, lines: [Line], scale: F64, piece: Piece) -> u64 {
  cut = piece.cut(row_length)
  var carry = Int.wrap(piece.carry), group = cut.first
  if piece.start < cut.head_end {
    carry = gather_singly(edit to, kept, lines, scale, piece.start, cut.head_end, carry)
  }

  while group < cut.last {
    (stopped, carried) = gather_rows(edit to, kept, lines, scale, group, cut.last, carry)
    (group, carry) = (max(stopped, group) + 1, carried)
    if stopped < cut.last {
      start = stopped * row_length
      carry = gather_singly(edit to, kept, lines, scale, start, start + row_length, carry)
    }
  }

  if cut.tail_start < piece.end {
    carry = gather_singly(edit to, kept, lines, scale, cut.tail_start, piece.end, carry)
  }

  u64.wrap(carry)
}

simd fn gather_singly(
  edit to: [u64],
  kept: Size,
  lines: [Line],
  scale: F64,
  start: Size,
  end: Size,
  carried: Int,
) -> Int {
  half = lines.size / planes * lanes
  var carry = carried
  for index in start..end {
    (i, plane) = (index / planes, index % planes)
    held = lines[(if i < half { i } else { i - half }) / lanes * planes + plane]
    coefficient = if i < half { held.re[i % lanes] } else { held.im[i % lanes] }
    shift = digit_bits * plane
    before = if i < kept { (to[i] >> shift) & digit_mask } else { 0 }
    total = carry + Int(before) + rounded(coefficient, scale)
    to[i] = (to[i] & ~(digit_mask << shift)) | ((u64.wrap(total) & digit_mask) << shift)
    carry = total >> digit_bits
  }

  carry
}

inline fn rounded(coefficient: F64, scale: F64) -> Int {
  Int.wrap(coefficient.mul_add(scale, rounder).bits() -% rounder_bits)
}

// Does groups of eight words from `first` on, and returns the group that it stopped at and the
// carry into it. It stops before `last` if a carry may have to pass through a whole word, which is
// rare.
simd fn gather_rows(
  edit to: [u64],
  kept: Size,
  lines: [Line],
  scale: F64,
  first: Size,
  last: Size,
  carried: Int,
) -> (Size, Int) {
  rows = lines.size / planes
  var earlier = [carried; 8]
  for group in first..last {
    row = load_row(lines, rows, group)
    edit target = to[group * lanes..group * lanes + lanes]
    var before = [u64(0); 8]
    var low = [u64(0); 8]
    var high = [0; 8]
    var incoming = [0; 8]
    var sums = [u64(0); 8]
    for k in 0..lanes { before[k] = target[k] }
    for k in 0..lanes {
      before[k] = if k < kept - group * lanes { before[k] } else { 0 }
    }

    // A coefficient has at most 46 bits, so these don't wrap.
    for k in 0..lanes {
      lower = rounded(row[0][k], scale)
        +% (rounded(row[1][k], scale) <<% digit_bits)
        +% Int.wrap(before[k] & 0xffff_ffff)
      upper = rounded(row[2][k], scale)
        +% (rounded(row[3][k], scale) <<% digit_bits)
        +% Int.wrap(before[k] >> 32)
      low[k] = u64.wrap(lower +% (upper <<% 32))
      high[k] = (upper +% (lower >> 32)) >> 32
    }

    for k in 0..lanes {
      incoming[k] = if k == 0 { earlier[7] } else { high[k - 1] }
    }

    for k in 0..lanes { sums[k] = low[k] +% u64.wrap(incoming[k]) }
    var crossing: u8 = 0
    for k in 0..lanes {
      crossing |= if Int.wrap(sums[k] ^ low[k]) < 0 { u8(1) << k } else { 0 }
    }

    if crossing != 0 { return (group, earlier[7]) }
    for k in 0..lanes { target[k] = sums[k] }
    earlier = high
  }

  (last, earlier[7])
}
