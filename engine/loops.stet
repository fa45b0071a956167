// The inner loops. Each does one piece of a pass over some numbers, and returns the carry
// that the next piece starts with. So a pass can stop after any word.
part proofs/loops

import u128 { U128 }
import ./piece { Piece }
import ./worth { are_words, base, field, is_word, value, value_in, weight, weight_in, word_value }

// Sets `to` to `source`, cut or padded with zeros to fit. Takes one operation for each word of
// `to`.
pub fn assign(edit to: [u64], source: [u64], piece: Piece) {
  require piece.end <= to.size

  claim every i in 0..to.size {
    to[i] == if piece.start <= i < piece.end { source.get(i) else 0 } else { (old to)[i] }
  }

  copied = source.size.clamp(piece.start, piece.end)
  if piece.start < copied {
    to[piece.start..copied].copy_from(source[piece.start..copied])
  }

  to[copied..piece.end].fill(0)
}

pub type Sign = plus | minus

// A word has four digits of 16 bits. In a decimal word, each is under 10^4.
pub type Radix = binary | decimal

// Adds `amount` to the low words of `to`, or subtracts it, and returns the carry or the borrow.
// Takes one operation for each word of `amount`.
pub simd fn add(edit to: [u64], amount: [u64], adder: Adder, piece: Piece) -> u64 {
  require piece.end <= amount.size <= to.size
  spec is_valid = adder.takes(old to, amount, piece.carry)
  spec original = adder.before_adding(old to, amount, piece.start, piece.carry)
  claim if is_valid {
    adder.takes(to, amount, result)
      and adder.before_adding(to, amount, piece.end, result) == original
  }

  var at = piece.start, carry = piece.carry
  while at + 8 <= piece.end {
    invariant if is_valid {
      adder.takes(to, amount, carry) and adder.before_adding(to, amount, at, carry) == original
    }

    spec (before, carried) = (to, carry)
    carry = adder.add_eight(edit to[at..at + 8], amount[at..at + 8], carry)
    prove if is_valid { adder.before_adding(to, amount, at + 8, carry) == original } by {
      added_run(adder, before, to, amount, at, 8, carried, carry)
    }

    at += 8
  }

  for i in at..piece.end {
    invariant if is_valid {
      adder.takes(to, amount, carry) and adder.before_adding(to, amount, i, carry) == original
    }

    spec before = to
    (to[i], carry) = adder.add_word(to[i], amount[i], carry)
    proof worth.changed_word(adder.radix(), before, to, i)
    proof worth.next_word(adder.radix(), amount, i)
  }

  carry
}

// Masks that make a binary sum serve for either sign and radix. A difference a - b is ~(~a + b). A
// decimal digit carries as a binary one does if it's first raised by `gap`, which is 2^16 - 10^4.
// The digits that end up with their top bit set are then too high by that much.
pub type Adder { flip: u64, raise: u64, gap: u64 }
  claim @gap == 0 or @gap == decimal_gap
  claim (@flip == 0 and @raise == @gap) or (@flip == u64.max_value() and @raise == 0)

const decimal_gap: u64 = 0xd8f0_d8f0_d8f0_d8f0

pub spec fn Adder.radix(self) -> Radix {
  if @gap == 0 { :binary } else { :decimal }
}

pub spec fn Adder.signed(self, amount: Int) -> Int {
  if @flip == 0 { amount } else { -amount }
}

// What `to` was worth before `done` words of `amount` were added to it, or subtracted.
pub spec fn Adder.before_adding(self, to: [u64], amount: [u64], done: Int, carry: u64) -> Int {
  require 0 <= done <= amount.size

  value_in(@radix(), to)
    + @signed(weight_in(@radix(), done) * carry - value_in(@radix(), amount[..done]))
}

// The words are all in this radix, and the carry is one that a sum could leave.
pub spec fn Adder.takes(self, to: [u64], amount: [u64], carry: u64) -> Bool {
  are_words(@radix(), to) and are_words(@radix(), amount) and carry <= 1
}

pub fn Adder.new(radix: Radix, sign: Sign) -> Adder {
  claim result.radix() == radix and result.signed(1) == if sign is :plus { 1 } else { -1 }

  gap: u64 = if radix is :decimal { decimal_gap } else { 0 }
  if sign is :plus {
    Adder { flip: 0, raise: gap, gap }
  } else {
    Adder { flip: u64.max_value(), raise: 0, gap }
  }
}

inline fn Adder.before(self, word: u64) -> u64 { (word +% @raise) ^ @flip }

inline fn Adder.after(self, sum: u64) -> u64 {
  word = sum ^ @flip
  top_bits = word & 0x8000_8000_8000_8000
  word -% (((top_bits <<% 1) -% (top_bits >> 15)) & @gap)
}

// Returns `word ± (amount + carry)`, and what that carries or borrows.
pub inline fn Adder.add_word(self, word: u64, amount: u64, carry: u64) -> (u64, u64) {
  claim if is_word(@radix(), word) and is_word(@radix(), amount) and carry <= 1 {
    is_word(@radix(), result.0)
      and result.1 <= 1
      and word_value(@radix(), result.0) + @signed(base(@radix()) * result.1)
        == word_value(@radix(), word) + @signed(word_value(@radix(), amount) + carry)
  }

  partial = @before(word) +% amount
  sum = partial +% carry
  prove if @gap != 0 and is_word(:decimal, word) and is_word(:decimal, amount) and carry <= 1 {
    @adds_digits(word, amount, Int(carry), @after(sum), Int((partial < amount) | (sum < partial)))
  } by bits

  prove if @gap == 0 { @after(sum) == sum ^ @flip } by bits
  prove if @gap == 0 and @flip != 0 {
    @after(sum) == u64.max_value() - sum and @before(word) == u64.max_value() - word
  } by bits

  (@after(sum), u64((partial < amount) | (sum < partial)))
}

inline fn Adder.add_eight(self, edit to: [u64], amount: [u64], carry: u64) -> u64 {
  require to.size == 8, amount.size == 8
  claim if @takes(old to, amount, carry) {
    @takes(to, amount, result)
      and @before_adding(to, amount, 8, result) == @before_adding(old to, amount, 0, carry)
  }

  var added = [u64(0); 8], sums = [u64(0); 8], starting: u8 = 0, passing: u8 = 0
  for k in 0..8 { added[k] = amount[k] }
  for k in 0..8 { sums[k] = @before(to[k]) +% added[k] }
  for k in 0..8 {
    starting |= if sums[k] < added[k] { u8(1) << k } else { 0 }
  }

  for k in 0..8 {
    passing |= if sums[k] == u64.max_value() { u8(1) << k } else { 0 }
  }

  // There's a bit for each word that starts a carry, and for each that would pass one on. So one
  // small addition finds all the words that receive one.
  carries = (2 * u64(starting) +% carry +% u64(passing)) ^ u64(passing)
  for k in 0..8 { sums[k] = @after(sums[k] +% ((carries >> k) & 1)) }
  for k in 0..8 { to[k] = sums[k] }

  // Each word is what it would be if they were added one at a time.
  prove if carry <= 1 { carries & 1 == carry and carries >> 8 <= 1 }
  prove if carry <= 1 {
    every k in 0..8 {
      @add_word((old to)[k], amount[k], (carries >> k) & 1) == (to[k], (carries >> (k + 1)) & 1)
    }
  }

  prove if @takes(old to, amount, carry) {
    @takes(to, amount, carries >> 8)
      and @before_adding(to, amount, 8, carries >> 8) == @before_adding(old to, amount, 0, carry)
  } by {
    chain(self, old to, to, amount, carries, 8)
  }

  carries >> 8
}

// `done` operations of a schoolbook product have been done.
pub spec fn has_multiplied(to: [u64], a: [u64], b: [u64], done: Int, carry: u64) -> Bool {
  a.size > 0 and done >= 0 and has_multiplied_to(to, a, b, done / a.size, done % a.size, carry)
}

// Sets `to` to `a * b` by schoolbook multiplication, with one row for each word of `b`. Takes one
// operation for each pair of words.
pub simd fn multiply(edit to: [u64], a: [u64], b: [u64], piece: Piece) -> u64 {
  require a.size > 0, to.size == a.size + b.size, piece.end <= a.size * b.size
  spec is_valid = has_multiplied(old to, a, b, piece.start, piece.carry)
  claim if is_valid { has_multiplied(to, a, b, piece.end, result) }

  var row = 0, column = 0, left = piece.end - piece.start, carry = piece.carry
  if piece.start > 0 { (row, column) = (piece.start / a.size, piece.start % a.size) }
  while left > 0 {
    invariant 0 <= column < a.size
      and row >= 0
      and left >= 0
      and row * a.size + column + left == piece.end
    invariant if is_valid { has_multiplied_to(to, a, b, row, column, carry) }
    decreases left

    spec (before, carried) = (to, carry)
    if row > 0 and column == 0 and left >= 2 * a.size {
      add_two_rows(edit to[row..row + a.size + 2], a, b[row], b[row + 1])
      prove if is_valid { has_multiplied_to(to, a, b, row + 2, 0, carry) } by {
        two_rows(before, to, a, b, row)
      }

      (row, left) = (row + 2, left - 2 * a.size)
      continue
    }

    end = min(a.size, column + left)
    carry = if row == 0 {
      set_multiple(edit to[column..end], a[column..end], b[0], carry)
    } else {
      add_multiple(edit to[row + column..row + end], a[column..end], b[row], carry)
    }

    prove if is_valid { row_total(to, a, b, row, end, carry) == 0 } by {
      part_of_row(before, to, a, b, row, column, end, carried, carry)
    }

    if end < a.size {
      prove piece.end / a.size == row and piece.end % a.size == end
      break
    }

    spec below_top = to
    to[row + a.size] = carry
    prove if is_valid { has_multiplied_to(to, a, b, row + 1, 0, 0) } by {
      end_of_row(below_top, to, a, b, row, carry)
    }

    left -= end - column
    (row, column, carry) = (row + 1, 0, 0)
  }

  carry
}

inline fn set_multiple(edit to: [u64], a: [u64], factor: u64, carried: u64) -> u64 {
  require to.size == a.size
  claim value(to) + weight(a.size) * result == value(a) * factor + carried

  var carry = carried
  for i, word in a {
    invariant value(to[..i]) + weight(i) * carry == value(a[..i]) * factor + carried

    (to[i], carry) = multiply_add(word, factor, 0, carry)
    proof worth.next_word(:binary, to, i)
    proof worth.next_word(:binary, a, i)
  }

  carry
}

inline fn add_multiple(edit to: [u64], a: [u64], factor: u64, carried: u64) -> u64 {
  require to.size == a.size
  claim value(to) + weight(a.size) * result == value(old to) + value(a) * factor + carried

  var carry = carried
  for i, word in a {
    invariant value(to[..i]) + weight(i) * carry
      == value((old to)[..i]) + value(a[..i]) * factor + carried

    (to[i], carry) = multiply_add(word, factor, to[i], carry)
    proof worth.next_words(:binary, old to, to, a, i)
  }

  carry
}

// Does two whole rows of a product side by side, which halves the loads and stores.
inline fn add_two_rows(edit to: [u64], a: [u64], low: u64, high: u64) {
  require to.size == a.size + 2
  claim value(to) == value((old to)[..a.size]) + value(a) * (low + (high << 64))

  var low_carry: u64 = 0, high_carry: u64 = 0
  for i, word in a {
    invariant value(to[..i]) + weight(i) * (low_carry + (high_carry << 64))
      == value((old to)[..i]) + value(a[..i]) * (low + (high << 64))
    invariant to[i..] == (old to)[i..]

    (sum, carry) = multiply_add(word, low, to[i], low_carry)
    to[i] = sum
    (low_carry, high_carry) = multiply_add(word, high, high_carry, carry)
    proof worth.next_words(:binary, old to, to, a, i)
  }

  (to[a.size], to[a.size + 1]) = (low_carry, high_carry)
  proof worth.next_word(:binary, to, a.size)
  proof worth.next_word(:binary, to, a.size + 1)
}

// What `to` was worth before the multiple of `done` words of `a` was subtracted from it.
pub spec fn before_subtracting(to: [u64], a: [u64], factor: u64, done: Int, borrow: u64) -> Int {
  require 0 <= done <= a.size

  value(to) - weight(done) * borrow + value(a[..done]) * factor
}

// Subtracts `a * factor` from `to`, which is one word longer than `a`, and ends up in two's
// complement if it was the smaller. Takes one operation for each word of `to`.
pub fn subtract_multiple(edit to: [u64], a: [u64], factor: u64, piece: Piece) -> u64 {
  require piece.end <= to.size, to.size == a.size + 1
  spec original = before_subtracting(old to, a, factor, piece.start, piece.carry)
  claim if piece.end < to.size {
    before_subtracting(to, a, factor, piece.end, result) == original
  } else {
    value(to) == original - value(a) * factor
      or value(to) == original - value(a) * factor + weight(to.size)
  }

  end = min(piece.end, a.size)
  borrow = subtract_row(edit to[piece.start..end], a[piece.start..end], factor, piece.carry)
  proof worth.changed_run(:binary, old to, to, piece.start, end)
  proof worth.next_run(:binary, a, piece.start, end)
  prove before_subtracting(to, a, factor, end, borrow) == original

  if piece.end == to.size {
    spec below_top = to
    to[a.size] = to[a.size] -% borrow
    proof worth.changed_word(:binary, below_top, to, a.size)
  }

  borrow
}

// Subtracts `a * factor + borrowed` from `to`, and returns what's borrowed from the next word.
pub inline fn subtract_row(edit to: [u64], a: [u64], factor: u64, borrowed: u64) -> u64 {
  require to.size == a.size
  claim value(to) - weight(a.size) * result == value(old to) - value(a) * factor - borrowed

  // The compiler doesn't unroll a loop that carries.
  var borrow = borrowed, at = 0
  while at + 4 <= a.size {
    invariant has_subtracted(old to, to, a, factor, borrowed, at, borrow)

    for i in 0..4 {
      invariant has_subtracted(old to, to, a, factor, borrowed, at + i, borrow)

      (to[at + i], borrow) = multiply_subtract(to[at + i], a[at + i], factor, borrow)
      proof worth.next_words(:binary, old to, to, a, at + i)
    }

    at += 4
  }

  for i in at..a.size {
    invariant has_subtracted(old to, to, a, factor, borrowed, i, borrow)

    (to[i], borrow) = multiply_subtract(to[i], a[i], factor, borrow)
    proof worth.next_words(:binary, old to, to, a, i)
  }

  borrow
}

// Returns `word - a * b - borrow`, and what that borrows from the next word.
inline fn multiply_subtract(word: u64, a: u64, b: u64, borrow: u64) -> (u64, u64) {
  claim result.0 - (result.1 << 64) == word - a * b - borrow

  amount = u128.mul_wide(a, b).wrapping_add(U128 { low: borrow })

  // If the amount's high word is all ones then its low word is zero, so this doesn't wrap.
  (word -% amount.low, amount.high +% u64(word < amount.low))
}

// The top `done` words of the dividend have been divided.
pub spec fn has_divided(
  to: [u64],
  dividend: [u64],
  divisor: u64,
  done: Int,
  remainder: u64,
) -> Bool {
  0 <= done <= to.size == dividend.size
    and remainder < divisor
    and value(to[to.size - done..]) * divisor + remainder == value(dividend[to.size - done..])
}

// Sets `to` to `dividend / divisor`, and carries the remainder. Takes one operation for each word,
// from the top down.
pub fn divide_by_word(edit to: [u64], dividend: [u64], divisor: u64, piece: Piece) -> u64 {
  require piece.end <= to.size, dividend.size == to.size
  claim if has_divided(old to, dividend, divisor, piece.start, piece.carry) {
    has_divided(to, dividend, divisor, piece.end, result)
  }

  var remainder = piece.carry
  for i in reverse to.size - piece.end..to.size - piece.start {
    invariant if has_divided(old to, dividend, divisor, piece.start, piece.carry) {
      has_divided(to, dividend, divisor, to.size - i, remainder)
    }

    (to[i], remainder) = remainder.div_wide(dividend[i], divisor)
    proof worth.lowest_word(to[i..])
  }

  remainder
}

// The first index at which two numbers of the same size differ.
pub simd fn first_difference(a: [u64], b: [u64]) -> Size? {
  require a.size == b.size
  claim if result is some(i) { i < a.size }
  claim if result is some(i) { a[i] != b[i] and a[..i] == b[..i] } else { a == b }

  for i, word in a {
    if word != b[i] { return i }
  }

  none
}

// Copies all but the top `by` words that far up. Takes one operation for each, from the top down.
pub fn move_up(edit number: [u64], by: Size, piece: Piece) {
  claim every i in 0..number.size {
    number[i] == (old number)[if piece.start < number.size - i <= piece.end { i - by } else { i }]
  }

  from = number.size - by - piece.end
  number.copy_items(from, from + by, piece.end - piece.start)
}

// Returns the low and high words of `a * b + c + d`, which always fits in two.
pub inline fn multiply_add(a: u64, b: u64, c: u64, d: u64) -> (u64, u64) {
  claim result.0 + (result.1 << 64) == a * b + c + d

  sum = u128.mul_wide(a, b).wrapping_add(U128 { low: c }).wrapping_add(U128 { low: d })
  (sum.low, sum.high)
}
