// The inner loops. Each does one piece of a pass over some numbers, and returns the carry
// that the next piece starts with. So a pass can stop after any word.
import cost
import u128 { U128 }
import ./piece { Piece }

// Sets `to` to `source`, cut or padded with zeros to fit. Takes one operation for each word of
// `to`.
pub fn assign(edit to: [u64], source: [u64], piece: Piece) {
  claim cost.steps() <= piece.size() + 2

  copied = source.size.clamp(piece.start, piece.end)
  if piece.start < copied {
    to[piece.start..copied].copy_from(source[piece.start..copied])
  }

  to[copied..piece.end].fill(0)
}

pub type Sign = plus | minus

// A word has four digits of 16 bits. In a decimal word, each is under 10^4.
pub type Radix = binary | decimal

// Adds `amount` to the low words of `to`, or subtracts it, and returns the carry or the borrow.
// Takes one operation for each word of `amount`.
pub simd fn add(edit to: [u64], amount: [u64], adder: Adder, piece: Piece) -> u64 {
  require piece.end <= amount.size <= to.size
  claim cost.steps() <= piece.size()

  var at = piece.start, carry = piece.carry
  while at + 8 <= piece.end {
    carry = adder.add_eight(edit to[at..at + 8], amount[at..at + 8], carry)
    at += 8
  }

  for i in at..piece.end { (to[i], carry) = adder.add_word(to[i], amount[i], carry) }
  carry
}

// Masks that make a binary sum serve for either sign and radix. A difference a - b is ~(~a + b). A
// decimal digit carries as a binary one does if it's first raised by `gap`, which is 2^16 - 10^4.
// The digits that end up with their top bit set are then too high by that much.
pub type Adder { flip: u64, raise: u64, gap: u64 }

pub fn Adder.new(radix: Radix, sign: Sign) -> Adder {
  gap: u64 = if radix is :decimal { 0xd8f0_d8f0_d8f0_d8f0 } else { 0 }
  if sign is :plus {
    Adder { flip: 0, raise: gap, gap }
  } else {
    Adder { flip: u64.max_value(), raise: 0, gap }
  }
}

inline fn Adder.before(self, word: u64) -> u64 { (word +% @raise) ^ @flip }

inline fn Adder.after(self, sum: u64) -> u64 {
  word = sum ^ @flip
  top_bits = word & 0x8000_8000_8000_8000
  word -% (((top_bits <<% 1) -% (top_bits >> 15)) & @gap)
}

// Returns `word ± (amount + carry)`, and what that carries or borrows.
pub inline fn Adder.add_word(self, word: u64, amount: u64, carry: u64) -> (u64, u64) {
  partial = @before(word) +% amount
  sum = partial +% carry
  (@after(sum), u64((partial < amount) | (sum < partial)))
}

inline fn Adder.add_eight(self, edit to: [u64], amount: [u64], carry: u64) -> u64 {
  require to.size == 8, amount.size == 8

  var added = [u64(0); 8], sums = [u64(0); 8], starting: u8 = 0, passing: u8 = 0
  for k in 0..8 { added[k] = amount[k] }
  for k in 0..8 { sums[k] = @before(to[k]) +% added[k] }
  for k in 0..8 {
    starting |= if sums[k] < added[k] { u8(1) << k } else { 0 }
  }

  for k in 0..8 {
    passing |= if sums[k] == u64.max_value() { u8(1) << k } else { 0 }
  }

  // There's a bit for each word that starts a carry, and for each that would pass one on. So one
  // small addition finds all the words that receive one.
  carries = (2 * u64(starting) +% carry +% u64(passing)) ^ u64(passing)
  for k in 0..8 { sums[k] = @after(sums[k] +% ((carries >> k) & 1)) }
  for k in 0..8 { to[k] = sums[k] }
  carries >> 8
}

// Sets `to` to `a * b` by schoolbook multiplication, with one row for each word of `b`. Takes one
// operation for each pair of words.
pub simd fn multiply(edit to: [u64], a: [u64], b: [u64], piece: Piece) -> u64 {
  require a.size > 0, to.size == a.size + b.size
  claim cost.steps() <= 2 * piece.size()

  var row = 0, column = 0, left = piece.end - piece.start, carry = piece.carry
  if piece.start > 0 { (row, column) = (piece.start / a.size, piece.start % a.size) }
  while left > 0 {
    decreases left

    if row > 0 and column == 0 and left >= 2 * a.size {
      add_two_rows(edit to[row..row + a.size + 2], a, b[row], b[row + 1])
      (row, left) = (row + 2, left - 2 * a.size)
      continue
    }

    end = min(a.size, column + left)
    carry = if row == 0 {
      set_multiple(edit to[column..end], a[column..end], b[0], carry)
    } else {
      add_multiple(edit to[row + column..row + end], a[column..end], b[row], carry)
    }

    if end < a.size { break }
    to[row + a.size] = carry
    left -= end - column
    (row, column, carry) = (row + 1, 0, 0)
  }

  carry
}

inline fn set_multiple(edit to: [u64], a: [u64], factor: u64, carried: u64) -> u64 {
  require to.size == a.size

  var carry = carried
  for i, word in a { (to[i], carry) = multiply_add(word, factor, 0, carry) }
  carry
}

inline fn add_multiple(edit to: [u64], a: [u64], factor: u64, carried: u64) -> u64 {
  require to.size == a.size

  var carry = carried
  for i, word in a { (to[i], carry) = multiply_add(word, factor, to[i], carry) }
  carry
}

// Does two whole rows of a product side by side, which halves the loads and stores.
inline fn add_two_rows(edit to: [u64], a: [u64], low: u64, high: u64) {
  require to.size == a.size + 2

  var low_carry: u64 = 0, high_carry: u64 = 0
  for i, word in a {
    (sum, carry) = multiply_add(word, low, to[i], low_carry)
    to[i] = sum
    (low_carry, high_carry) = multiply_add(word, high, high_carry, carry)
  }

  (to[a.size], to[a.size + 1]) = (low_carry, high_carry)
}

// Subtracts `a * factor` from `to`, which is one word longer than `a`, and ends up in two's
// complement if it was the smaller. Takes one operation for each word of `to`.
pub fn subtract_multiple(edit to: [u64], a: [u64], factor: u64, piece: Piece) -> u64 {
  require piece.end <= to.size, to.size == a.size + 1
  claim cost.steps() <= piece.size()

  end = min(piece.end, a.size)
  borrow = subtract_row(edit to[piece.start..end], a[piece.start..end], factor, piece.carry)
  if piece.end == to.size { to[a.size] = to[a.size] -% borrow }
  borrow
}

// Subtracts `a * factor + borrowed` from `to`, and returns what's borrowed from the next word.
pub inline fn subtract_row(edit to: [u64], a: [u64], factor: u64, borrowed: u64) -> u64 {
  require to.size == a.size

  // The compiler doesn't unroll a loop that carries.
  var borrow = borrowed, at = 0
  while at + 4 <= a.size {
    for i in 0..4 {
      (to[at + i], borrow) = multiply_subtract(to[at + i], a[at + i], factor, borrow)
    }

    at += 4
  }

  for i in at..a.size {
    (to[i], borrow) = multiply_subtract(to[i], a[i], factor, borrow)
  }

  borrow
}

// Returns `word - a * b - borrow`, and what that borrows from the next word.
inline fn multiply_subtract(word: u64, a: u64, b: u64, borrow: u64) -> (u64, u64) {
  amount = u128.mul_wide(a, b).wrapping_add(U128 { low: borrow })

  // If the amount's high word is all ones then its low word is zero, so this doesn't wrap.
  (word -% amount.low, amount.high +% u64(word < amount.low))
}

// Sets `to` to `dividend / divisor`, and carries the remainder. Takes one operation for each word,
// from the top down.
pub fn divide_by_word(edit to: [u64], dividend: [u64], divisor: u64, piece: Piece) -> u64 {
  require piece.end <= to.size, dividend.size == to.size
  claim cost.steps() <= piece.size()

  var remainder = piece.carry
  for i in reverse to.size - piece.end..to.size - piece.start {
    (to[i], remainder) = remainder.div_wide(dividend[i], divisor)
  }

  remainder
}

// The first index at which two numbers of the same size differ.
pub simd fn first_difference(a: [u64], b: [u64]) -> Size? {
  require a.size == b.size
  claim if result is some(i) { i < a.size }
  claim cost.steps() <= if result is some(i) { i + 1 } else { a.size }

  for i, word in a {
    if word != b[i] { return i }
  }

  none
}

// Copies all but the top `by` words that far up. Takes one operation for each, from the top down.
pub fn move_up(edit number: [u64], by: Size, piece: Piece) {
  claim cost.steps() <= piece.size() + 1

  from = number.size - by - piece.end
  number.copy_items(from, from + by, piece.end - piece.start)
}

// Returns the low and high words of `a * b + c + d`, which always fits in two.
inline fn multiply_add(a: u64, b: u64, c: u64, d: u64) -> (u64, u64) {
  sum = u128.mul_wide(a, b).wrapping_add(U128 { low: c }).wrapping_add(U128 { low: d })
  (sum.low, sum.high)
}
