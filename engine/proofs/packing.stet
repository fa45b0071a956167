// What packed words are worth at each point, and lemmas for the claims about that. A packed
// word has 19 digits, so it's worth 10^19 times as much as the one below it.
part of packing

// The number that's left when `above` is put on top of some packed words.
spec fn under(words: [u64], above: Int) -> Int {
  top = words.last() else return above
  under(words[..words.size - 1], top + 10_000_000_000_000_000_000 * above)
}

pub spec fn packed_value(words: [u64]) -> Int { under(words, 0) }

// `words` has the digits among the text's last `done` bytes, and there are `count` of those.
pub spec fn has_packed(words: [u64], text: [u8], done: Int, count: Int) -> Bool {
  0 <= done <= text.size
    and count == digits_of(text[text.size - done..]).size
    and packed_value(words) == value_of_digits(digits_of(text[text.size - done..]), 10)
}

spec fn ten_to(exponent: Int) -> Int {
  if exponent <= 0 { 1 } else { 10 * ten_to(exponent - 1) }
}

proof fn tens_multiply(a: Int, b: Int) {
  require a >= 0, b >= 0
  claim ten_to(a + b) == ten_to(a) * ten_to(b)

  if b > 0 { tens_multiply(a, b - 1) }
}

proof fn listed_ten(place: Int) {
  require 0 <= place < 19
  claim tens[place] == ten_to(place)
}

proof fn above_is_scaled(words: [u64], above: Int, more: Int) {
  claim under(words, above + more) == under(words, above) + ten_to(19 * words.size) * more

  if words.last() is some(top) {
    base = 10_000_000_000_000_000_000
    above_is_scaled(words[..words.size - 1], top + base * above, base * more)
    tens_multiply(19 * (words.size - 1), 19)
  }
}

proof fn raised_word(before: [u64], after: [u64], at: Int, above: Int) {
  require 0 <= at < before.size == after.size, after == before.with_item_at(at, after[at])
  claim under(after, above) == under(before, above) + ten_to(19 * at) * (after[at] - before[at])

  top = before.size - 1
  rest = before[top] + 10_000_000_000_000_000_000 * above
  if at == top {
    above_is_scaled(before[..top], rest, after[at] - before[at])
  } else {
    raised_word(before[..top], after[..top], at, rest)
  }
}

proof fn digit_in_front(digit: u8, digits: [u8]) {
  claim value_of_digits([digit] + digits, 10)
    == digit_of(digit) * ten_to(digits.size) + value_of_digits(digits, 10)

  if digits.size > 0 { digit_in_front(digit, digits[..digits.size - 1]) }
}

proof fn byte_in_front(text: [u8], at: Int) {
  require 0 <= at < text.size
  claim digits_of(text[at..])
    == if '0' <= text[at] <= '9' {
      [text[at]] + digits_of(text[at + 1..])
    } else {
      digits_of(text[at + 1..])
    }
}

proof fn packed_digit(before: [u64], after: [u64], text: [u8], at: Int, count: Int) {
  spec word = count / 19

  require 0 <= at < text.size, '0' <= text[at] <= '9', count >= 0, word < before.size == after.size
  require has_packed(before, text, text.size - at - 1, count)
  require after == before.with_item_at(word, after[word])
  require after[word] == before[word] + (text[at] - '0') * tens[count % 19]

  claim has_packed(after, text, text.size - at, count + 1)

  byte_in_front(text, at)
  digit_in_front(text[at], digits_of(text[at + 1..]))
  raised_word(before, after, word, 0)
  listed_ten(count % 19)
  tens_multiply(19 * word, count % 19)
}

// What a row is worth when `done` of its operations have left `carry`.
spec fn taking_in(row: [u64], done: Int, carry: Int) -> Int {
  require 0 <= done < row.size

  value(row[..done]) + weight(done) * (carry + 10_000_000_000_000_000_000 * value(row[done + 1..]))
}

// What the words are worth, `done` operations after the top `converted` of them were binary.
pub spec fn converting(words: [u64], converted: Int, done: Int) -> Int {
  require converted > 0, done >= 0
  decreases max(words.size - converted, 0)

  if converted >= words.size { return value(words) }
  if done >= converted { return converting(words, converted + 1, done - converted) }
  at = words.size - 1 - converted
  under(words[..at], taking_in(words[at..], done, words[at + done]))
}

spec fn rows_length(converted: Int) -> Int {
  claim result >= 0 and if converted > 0 { 2 * result == converted * (converted - 1) } else { true }

  if converted <= 1 { 0 } else { rows_length(converted - 1) + converted - 1 }
}

proof fn next_column(before: [u64], after: [u64], at: Int, carried: u64, carry: u64) {
  require 0 <= at < before.size - 1, after.size == before.size
  require after == before.with_item_at(at, after[at])
  require after[at] + (carry << 64) == before[at + 1] * 10_000_000_000_000_000_000 + carried
  claim taking_in(after, at + 1, carry) == taking_in(before, at, carried)

  worth.next_word(:binary, after, at)
  worth.lowest_word(before[at + 1..])
}

proof fn skipped_rows(words: [u64], converted: Int, done: Int) {
  require converted > 0
  claim if done >= rows_length(converted) {
    converting(words, 1, done) == converting(words, converted, done - rows_length(converted))
  }

  if converted > 1 { skipped_rows(words, converted - 1, done) }
}

proof fn same_row(before: [u64], after: [u64], converted: Int, start: Int, end: Int) {
  spec at = before.size - 1 - converted

  require 0 <= start < end <= converted < before.size == after.size, after[..at] == before[..at]
  require taking_in(after[at..], end, after[at + end])
    == taking_in(before[at..], start, before[at + start])

  claim converting(after, converted, end) == converting(before, converted, start)

  if end == converted {
    worth.next_word(:binary, after[at..], end)
    row_begins(after, converted + 1)
  }
}

// Between two rows, the words are packed ones under a binary number.
proof fn row_begins(words: [u64], converted: Int) {
  require 0 < converted <= words.size

  spec at = words.size - converted
  claim converting(words, converted, 0) == under(words[..at], value(words[at..]))
}

pub proof fn converting_ends(words: [u64], all: Int) {
  require all == words.size * (words.size - 1) / 2
  claim converting(words, 1, 0) == packed_value(words) and converting(words, 1, all) == value(words)

  if words.size > 0 {
    row_begins(words, 1)
    skipped_rows(words, words.size, all)
  }
}
