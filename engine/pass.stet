// Passes are the tasks that do a job's arithmetic. Each is a known number of word operations, which
// can be done in pieces of any size.
import ./loops { Sign }
import ./memory { Memory }
import ./piece { Piece }
import ./span { Span }

pub type Pass =
  | assign(to: Span, source: Span)
  | add(to: Span, sign: Sign, amount: Span)
  | schoolbook(to: Span, a: Span, b: Span)
  | scale(number: Span, factor: u64)
  | subtract_multiple(to: Span, a: Span, factor: u64)
  | divide_by_word(to: Span, dividend: Span, divisor: u64)
  | shift_right(number: Span, bits: Int)
  | spell(chunks: Span, digits: Size)

// How many word operations the whole pass takes.
pub fn Pass.length(self) -> Size {
  match self {
    :assign(to, _) | :subtract_multiple(to, _, _) | :divide_by_word(to, _, _) => to.size
    :scale(number, _) | :shift_right(number, _) => number.size
    :add(_, _, amount) => amount.size
    :schoolbook(_, a, b) => a.size * b.size
    :spell(_, digits) => digits
  }
}

// Does one piece of the pass, and returns the carry for the next.
pub fn Pass.run(self, edit memory: Memory, piece: Piece) -> u64 {
  edit banks = memory.banks
  match self {
    :assign(to, source) => banks.lend(
      to,
      source,
      span.empty,
      (target, from, _) => loops.assign(edit target, from, piece),
    )
    :add(to, sign, amount) => {
      return banks.lend(to, amount, span.empty, (target, from, _) => {
        loops.add(edit target, from, sign, piece)
      })
    }
    :schoolbook(to, a, b) =>
      return banks.lend(to, a, b, (target, x, y) => loops.multiply(edit target, x, y, piece))
    :scale(to, by) => return loops.multiply_by_word(edit banks.lists[0], to, to, by, piece)
    :subtract_multiple(to, a, by) =>
      return loops.subtract_multiple(edit banks.lists[0], to, a, by, piece)
    :divide_by_word(to, dividend, by) =>
      loops.divide_by_word(edit banks.lists[0], to, dividend, by, piece)
    :shift_right(number, bits) => loops.shift_right(edit banks.lists[0], number, bits, piece)
    :spell(chunks, _) => return memory.text.spell(banks.lists[0], chunks, piece)
  }

  0
}

// What a pass that ended with `carry` still has to add to the words above those that it covered.
pub fn Pass.ripple(self, carry: u64) -> Ripple? {
  match self {
    :add(to, sign, amount) => Ripple.of(to.above(amount.size), sign, carry)
    else => none
  }
}

// Adds a word to a number or subtracts it, and drops a carry out of the top. It takes one operation
// for each word that changes.
pub data Ripple { number: Span, sign: Sign, amount: u64 }

pub fn Ripple.of(number: Span, sign: Sign, amount: u64) -> Ripple? {
  if number.size > 0 and amount != 0 { Ripple { number, sign, amount } } else { none }
}

// Changes the lowest word, and returns what's left to do.
pub fn Ripple.step(self, edit memory: Memory) -> Ripple? {
  edit word = memory.banks.place(@number)[0]
  (sum, carry) = loops.add_word(word, @amount, @sign, 0)
  word = sum
  Ripple.of(@number.above(1), @sign, carry)
}
