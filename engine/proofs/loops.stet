// Lemmas for the inner loops' claims.
part of loops

// The sum is what school arithmetic gives, one of the four decimal digits at a time.
spec fn Adder.adds_digits(
  self,
  word: u64,
  amount: u64,
  carry: Int,
  sum: u64,
  carried: Int,
) -> Bool {
  first = @digit_carry(field(word, 0), field(amount, 0) + carry)
  second = @digit_carry(field(word, 16), field(amount, 16) + first)
  third = @digit_carry(field(word, 32), field(amount, 32) + second)
  carried == @digit_carry(field(word, 48), field(amount, 48) + third)
    and field(sum, 0) == @digit_sum(field(word, 0), field(amount, 0) + carry)
    and field(sum, 16) == @digit_sum(field(word, 16), field(amount, 16) + first)
    and field(sum, 32) == @digit_sum(field(word, 32), field(amount, 32) + second)
    and field(sum, 48) == @digit_sum(field(word, 48), field(amount, 48) + third)
}

spec fn Adder.digit_carry(self, digit: Int, amount: Int) -> Int {
  if 0 <= digit + @signed(amount) < 10_000 { 0 } else { 1 }
}

spec fn Adder.digit_sum(self, digit: Int, amount: Int) -> Int {
  total = digit + @signed(amount)
  if total < 0 { total + 10_000 } else if total < 10_000 { total } else { total - 10_000 }
}

// Eight words that are each added with the carry in their bit of `carries` add up as numbers.
proof fn chain(adder: Adder, before: [u64], after: [u64], amount: [u64], carries: u64, count: Int) {
  require 0 <= count <= 8, before.size == 8, after.size == 8, amount.size == 8
  require are_words(adder.radix(), before), are_words(adder.radix(), amount)
  require every k in 0..8 {
    adder.add_word(before[k], amount[k], (carries >> k) & 1) == (after[k], (carries >> (k + 1)) & 1)
  }

  claim are_words(adder.radix(), after[..count])
  claim adder.before_adding(after[..count], amount, count, (carries >> count) & 1)
    == adder.before_adding(before[..count], amount, 0, carries & 1)

  if count > 0 {
    chain(adder, before, after, amount, carries, count - 1)
    worth.next_words(adder.radix(), before, after, amount, count - 1)
  }
}

// A sum of some words in the middle of two numbers is part of the sum of those numbers.
proof fn added_run(
  adder: Adder,
  before: [u64],
  after: [u64],
  amount: [u64],
  at: Int,
  count: Int,
  carried: u64,
  carry: u64,
) {
  require 0 <= at, 0 <= count, at + count <= amount.size <= before.size == after.size
  require after[..at] == before[..at], after[at + count..] == before[at + count..]
  require adder.before_adding(after[at..at + count], amount[at..at + count], count, carry)
    == adder.before_adding(before[at..at + count], amount[at..at + count], 0, carried)
  claim adder.before_adding(after, amount, at + count, carry)
    == adder.before_adding(before, amount, at, carried)

  worth.changed_run(adder.radix(), before, after, at, at + count)
  worth.next_run(adder.radix(), amount, at, at + count)
  prove value_in(adder.radix(), amount[at..at + count][..0]) == 0
    and weight_in(adder.radix(), 0) == 1
}

// The rows before `row` are done, and so is that one up to `column`.
spec fn has_multiplied_to(
  to: [u64],
  a: [u64],
  b: [u64],
  row: Int,
  column: Int,
  carry: u64,
) -> Bool {
  if to.size != a.size + b.size or not (0 <= row <= b.size and 0 <= column < a.size) {
    return false
  }

  written = if row == 0 { column } else { row + a.size }
  if column == 0 {
    return carry == 0 and value(to[..written]) == value(a) * value(b[..row])
  }

  row < b.size
    and value(to[..written]) + weight(row + column) * carry
      == value(a) * value(b[..row]) + weight(row) * value(a[..column]) * b[row]
}

// How far a product that's partway through a row is from what it should be.
spec fn row_total(to: [u64], a: [u64], b: [u64], row: Int, column: Int, carry: u64) -> Int {
  require to.size == a.size + b.size, 0 <= row < b.size, 0 <= column <= a.size

  value(to[..if row == 0 { column } else { row + a.size }])
    + weight(row + column) * carry
    - value(a) * value(b[..row])
    - weight(row) * value(a[..column]) * b[row]
}

proof fn part_of_row(
  before: [u64],
  to: [u64],
  a: [u64],
  b: [u64],
  row: Int,
  column: Int,
  end: Int,
  carried: u64,
  carry: u64,
) {
  require to.size == before.size == a.size + b.size, 0 <= row < b.size, 0 <= column < end <= a.size
  require to[..row + column] == before[..row + column], to[row + end..] == before[row + end..]
  require has_multiplied_to(before, a, b, row, column, carried)
  require value(to[row + column..row + end]) + weight(end - column) * carry
    == (if row == 0 { 0 } else { value(before[row + column..row + end]) })
      + value(a[column..end]) * b[row]
      + carried
  claim row_total(to, a, b, row, end, carry) == 0

  prove row_total(before, a, b, row, column, carried) == 0

  worth.next_run(:binary, a, column, end)
  if row == 0 {
    worth.next_run(:binary, to, column, end)
  } else {
    worth.changed_run(:binary, before[..row + a.size], to[..row + a.size], row + column, row + end)
    worth.weights_multiply(:binary, row, column)
    worth.weights_multiply(:binary, row + column, end - column)
  }
}

proof fn end_of_row(before: [u64], to: [u64], a: [u64], b: [u64], row: Int, carry: u64) {
  require to.size == before.size == a.size + b.size, 0 <= row < b.size, a.size > 0
  require to[..row + a.size] == before[..row + a.size], to[row + a.size] == carry
  require row_total(before, a, b, row, a.size, carry) == 0
  claim has_multiplied_to(to, a, b, row + 1, 0, 0)

  worth.next_word(:binary, to, row + a.size)
  worth.next_word(:binary, b, row)
}

proof fn two_rows(before: [u64], to: [u64], a: [u64], b: [u64], row: Int) {
  require to.size == before.size == a.size + b.size, 0 < row, row + 2 <= b.size
  require to[..row] == before[..row], has_multiplied_to(before, a, b, row, 0, 0)
  require value(to[row..row + a.size + 2])
    == value(before[row..row + a.size]) + value(a) * (b[row] + (b[row + 1] << 64))
  claim has_multiplied_to(to, a, b, row + 2, 0, 0)

  worth.next_run(:binary, before, row, row + a.size)
  worth.next_run(:binary, to, row, row + a.size + 2)
  worth.next_word(:binary, b, row)
  worth.next_word(:binary, b, row + 1)
}

spec fn has_subtracted(
  before: [u64],
  to: [u64],
  a: [u64],
  factor: u64,
  borrowed: u64,
  done: Int,
  borrow: u64,
) -> Bool {
  0 <= done <= a.size <= to.size == before.size
    and to[done..] == before[done..]
    and value(to[..done]) - weight(done) * borrow
      == value(before[..done]) - value(a[..done]) * factor - borrowed
}
