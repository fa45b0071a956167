// The inner loops. Each does one piece of a pass over some spans of `words`, and returns the carry
// that the next piece starts with. So a pass can stop after any word.
import u128 { U128 }
import ./piece { Piece }
import ./span { Span }

// Sets `to` to `source`, cut or padded with zeros to fit. Takes one operation for each word of
// `to`.
pub fn assign(edit words: [u64], to: Span, source: Span, piece: Piece) {
  require piece.end <= to.size, to.end() <= words.size, source.end() <= words.size

  for i in piece.start..piece.end { words[to.at + i] = word_or_zero(words, source, i) }
}

// Sets `to` to `long + short`, and drops a carry out of its top. It may start where either does.
// Takes one operation for each word of `to`.
pub fn add(edit words: [u64], to: Span, long: Span, short: Span, piece: Piece) -> u64 {
  require piece.end <= to.size, short.size <= long.size
  require to.end() <= words.size, long.end() <= words.size, short.end() <= words.size

  short_end = short.size.clamp(piece.start, piece.end)
  var carry = piece.carry != 0
  for i in piece.start..short_end {
    (words[to.at + i], carry) = add_words(words[long.at + i], words[short.at + i], carry)
  }

  for i in short_end..piece.end {
    if not carry and to == long { break }
    (words[to.at + i], carry) = add_words(word_or_zero(words, long, i), 0, carry)
  }

  u64(carry)
}

// Subtracts `amount` from `to`, which ends up in two's complement if it was the smaller. Takes one
// operation for each word of `to`.
pub fn subtract(edit words: [u64], to: Span, amount: Span, piece: Piece) -> u64 {
  require piece.end <= to.size, to.end() <= words.size, amount.end() <= words.size

  amount_end = amount.size.clamp(piece.start, piece.end)
  var borrow = piece.carry != 0
  for i in piece.start..amount_end {
    (words[to.at + i], borrow) = subtract_words(words[to.at + i], words[amount.at + i], borrow)
  }

  for i in amount_end..piece.end {
    if not borrow { break }
    (words[to.at + i], borrow) = subtract_words(words[to.at + i], 0, borrow)
  }

  u64(borrow)
}

// Subtracts 1, as a borrow into the lowest word. Takes one operation for each word of `number`.
pub fn decrement(edit words: [u64], number: Span, piece: Piece) -> u64 {
  borrow = if piece.start == 0 { 1 } else { piece.carry }
  subtract(edit words, number, number.low(0), Piece { ..piece, carry: borrow })
}

// Sets `to` to `a * b` by schoolbook multiplication, with one row for each word of `b`. Takes one
// operation for each pair of words.
pub fn multiply(edit words: [u64], to: Span, a: Span, b: Span, piece: Piece) -> u64 {
  require a.size > 0, to.size == a.size + b.size
  require to.end() <= words.size, a.end() <= words.size

  var row = piece.start / a.size, column = piece.start % a.size
  var left = piece.end - piece.start, carry = piece.carry
  while left > 0 {
    if row > 0 and column == 0 and left >= 2 * a.size {
      add_two_rows(edit words, to.above(row), a, words[b.at + row], words[b.at + row + 1])
      (row, left) = (row + 2, left - 2 * a.size)
      continue
    }

    end = min(a.size, column + left)
    row_piece = Piece { start: column, end, carry }
    carry = if row == 0 {
      multiply_by_word(edit words, to, a, words[b.at], row_piece)
    } else {
      add_multiple(edit words, to.above(row), a, words[b.at + row], row_piece)
    }

    if end < a.size { break }
    words[to.at + row + a.size] = carry
    left -= end - column
    (row, column, carry) = (row + 1, 0, 0)
  }

  carry
}

// Sets the low words of `to` to `a * factor`. Takes one operation for each word of `a`.
pub fn multiply_by_word(edit words: [u64], to: Span, a: Span, factor: u64, piece: Piece) -> u64 {
  require to.at + piece.end <= words.size, a.at + piece.end <= words.size

  var carry = piece.carry
  for i in piece.start..piece.end {
    product = u128.mul_wide(words[a.at + i], factor).wrapping_add(U128 { low: carry })
    (words[to.at + i], carry) = (product.low, product.high)
  }

  carry
}

fn add_multiple(edit words: [u64], to: Span, a: Span, factor: u64, piece: Piece) -> u64 {
  require to.at + piece.end <= words.size, a.at + piece.end <= words.size

  var carry = piece.carry
  for i in piece.start..piece.end {
    (words[to.at + i], carry) = multiply_add(words[a.at + i], factor, words[to.at + i], carry)
  }

  carry
}

// Does two whole rows of a product side by side, which halves the loads and stores.
fn add_two_rows(edit words: [u64], to: Span, a: Span, low: u64, high: u64) {
  require to.at + a.size + 2 <= words.size, a.end() <= words.size

  var low_carry: u64 = 0, high_carry: u64 = 0
  for i in 0..a.size {
    word = words[a.at + i]
    (sum, carry) = multiply_add(word, low, words[to.at + i], low_carry)
    words[to.at + i] = sum
    (low_carry, high_carry) = multiply_add(word, high, high_carry, carry)
  }

  (words[to.at + a.size], words[to.at + a.size + 1]) = (low_carry, high_carry)
}

// Subtracts `a * factor` from `to`, which is one word longer than `a`, and ends up in two's
// complement if it was the smaller. Takes one operation for each word of `to`.
pub fn subtract_multiple(edit words: [u64], to: Span, a: Span, factor: u64, piece: Piece) -> u64 {
  require piece.end <= to.size, to.size == a.size + 1
  require to.end() <= words.size, a.end() <= words.size

  var borrow = piece.carry
  for i in piece.start..min(piece.end, a.size) {
    amount = u128.mul_wide(words[a.at + i], factor).wrapping_add(U128 { low: borrow })
    before = words[to.at + i]
    words[to.at + i] = before -% amount.low

    // If the amount's high word is all ones then its low word is zero, so this doesn't wrap.
    borrow = amount.high +% u64(before < amount.low)
  }

  if piece.end == to.size { words[to.at + a.size] = words[to.at + a.size] -% borrow }
  borrow
}

// Sets `to` to `dividend / divisor`, and leaves the remainder in `dividend`, which is one word
// longer and has a top word below `divisor`. `to` may be all but its lowest word. Takes one
// operation for each word of `to`, from the top down.
pub fn divide_by_word(edit words: [u64], to: Span, dividend: Span, divisor: u64, piece: Piece) {
  require piece.end <= to.size, dividend.size == to.size + 1
  require to.end() <= words.size, dividend.end() <= words.size

  for i in reverse to.size - piece.end..to.size - piece.start {
    at = dividend.at + i
    (quotient, remainder) = words[at + 1].div_wide(words[at], divisor)
    (words[at + 1], words[at]) = (0, remainder)
    words[to.at + i] = quotient
  }
}

// Takes one operation for each word of `number`.
pub fn shift_right(edit words: [u64], number: Span, bits: Int, piece: Piece) {
  require 0 <= bits < 64, piece.end <= number.size, number.end() <= words.size

  for i in piece.start..piece.end {
    above = word_or_zero(words, number, i + 1)
    shifted_in = (above <<% 1) <<% (63 - bits)  // One shift can't be by all 64 bits.
    words[number.at + i] = (words[number.at + i] >> bits) | shifted_in
  }
}

fn word_or_zero(words: [u64], number: Span, i: Size) -> u64 {
  require number.end() <= words.size

  if i < number.size { words[number.at + i] } else { 0 }
}

// The compiler turns this form, with a Bool for the carry, into a chain of add-with-carry.
inline fn add_words(a: u64, b: u64, carry: Bool) -> (u64, Bool) {
  partial = a +% b
  sum = partial +% u64(carry)
  (sum, (partial < a) | (sum < partial))
}

inline fn subtract_words(a: u64, b: u64, borrow: Bool) -> (u64, Bool) {
  partial = a -% b
  (partial -% u64(borrow), (a < b) | (partial < u64(borrow)))
}

// Returns the low and high words of `a * b + c + d`, which always fits in two.
inline fn multiply_add(a: u64, b: u64, c: u64, d: u64) -> (u64, u64) {
  sum = u128.mul_wide(a, b).wrapping_add(U128 { low: c }).wrapping_add(U128 { low: d })
  (sum.low, sum.high)
}
