// What a list of words is worth, for claims about the arithmetic. None of this is built.
import big
import ./loops { Radix }

// The lowest word is first.
pub spec fn value_in(radix: Radix, words: [u64]) -> Int {
  claim result >= 0

  top = words.last() else return 0
  value_in(radix, words[..words.size - 1])
    + weight_in(radix, words.size - 1) * word_value(radix, top)
}

// What a 1 is worth in the word at index `place`.
pub spec fn weight_in(radix: Radix, place: Int) -> Int {
  claim result > 0

  if place <= 0 { 1 } else { base(radix) * weight_in(radix, place - 1) }
}

pub spec fn value(words: [u64]) -> Int { value_in(:binary, words) }

pub spec fn signed(is_negative: Bool, words: [u64]) -> Int {
  if is_negative { -value(words) } else { value(words) }
}

pub spec fn weight(place: Int) -> Int { weight_in(:binary, place) }

pub spec fn base(radix: Radix) -> Int {
  if radix is :binary { 1 << 64 } else { 10_000_000_000_000_000 }
}

pub spec fn field(word: u64, shift: Int) -> Int { Int((word >> shift) & 0xffff) }

pub spec fn is_word(radix: Radix, word: u64) -> Bool {
  radix is :binary
    or (field(word, 0) < 10_000
      and field(word, 16) < 10_000
      and field(word, 32) < 10_000
      and field(word, 48) < 10_000)
}

pub spec fn are_words(radix: Radix, words: [u64]) -> Bool {
  every word in words { is_word(radix, word) }
}

pub spec fn word_value(radix: Radix, word: u64) -> Int {
  opaque

  if radix is :binary { return Int(word) }
  field(word, 0)
    + 10_000 * (field(word, 16) + 10_000 * (field(word, 32) + 10_000 * field(word, 48)))
}

pub proof fn weights_multiply(radix: Radix, a: Int, b: Int) {
  require a >= 0, b >= 0
  claim weight_in(radix, a + b) == weight_in(radix, a) * weight_in(radix, b)

  if b > 0 { weights_multiply(radix, a, b - 1) }
}

pub proof fn next_word(radix: Radix, words: [u64], at: Int) {
  require 0 <= at < words.size
  claim value_in(radix, words[..at + 1])
    == value_in(radix, words[..at]) + weight_in(radix, at) * word_value(radix, words[at])
  claim weight_in(radix, at + 1) == base(radix) * weight_in(radix, at)
}

// For a loop that turns `before` into `after` by adding in `other`, and has just done word `at`.
pub proof fn next_words(radix: Radix, before: [u64], after: [u64], other: [u64], at: Int) {
  require 0 <= at < min(before.size, min(after.size, other.size))
  claim value_in(radix, before[..at + 1])
    == value_in(radix, before[..at]) + weight_in(radix, at) * word_value(radix, before[at])
  claim value_in(radix, after[..at + 1])
    == value_in(radix, after[..at]) + weight_in(radix, at) * word_value(radix, after[at])
  claim value_in(radix, other[..at + 1])
    == value_in(radix, other[..at]) + weight_in(radix, at) * word_value(radix, other[at])
  claim weight_in(radix, at + 1) == base(radix) * weight_in(radix, at)
}

pub proof fn is_limbs_value(words: [u64]) {
  claim value(words) == big.limbs_value(words)
    and weight(words.size) == big.place_value(2 * words.size)

  if words.size > 0 {
    is_limbs_value(words[..words.size - 1])
    big.prefix_value_step(words, words.size - 1)
  }
}

pub proof fn next_run(radix: Radix, words: [u64], from: Int, to: Int) {
  require 0 <= from <= to <= words.size
  claim value_in(radix, words[..to])
    == value_in(radix, words[..from]) + weight_in(radix, from) * value_in(radix, words[from..to])
  claim weight_in(radix, to) == weight_in(radix, from) * weight_in(radix, to - from)
}

pub proof fn changed_run(radix: Radix, before: [u64], after: [u64], from: Int, to: Int) {
  require 0 <= from <= to <= before.size == after.size
  require after[..from] == before[..from], after[to..] == before[to..]
  claim value_in(radix, after) - value_in(radix, before)
    == weight_in(radix, from)
      * (value_in(radix, after[from..to]) - value_in(radix, before[from..to]))

  next_run(radix, before, from, to)
  next_run(radix, after, from, to)
}

pub proof fn changed_word(radix: Radix, before: [u64], after: [u64], at: Int) {
  require 0 <= at < before.size == after.size, after == before.with_item_at(at, after[at])
  claim value_in(radix, after) - value_in(radix, before)
    == weight_in(radix, at) * (word_value(radix, after[at]) - word_value(radix, before[at]))
}

pub proof fn lowest_word(words: [u64]) {
  require words.size > 0
  claim value(words) == words[0] + base(:binary) * value(words[1..])
}
