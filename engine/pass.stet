// Passes are the tasks that do a job's arithmetic. Each is a known number of word operations, which
// can be done in pieces of any size.
import ./digits
import ./grouping { Grouping, separate }
import ./leaf
import ./loops { Adder, Radix, Sign, has_divided, has_multiplied }
import ./memory { Memory }
import ./opening
import ./packing
import ./piece { Piece }
import ./powers
import ./span { Span }
import ./sweep { planes }
import ./transform { Spectrum, workbench_lines }

pub type Pass =
  | assign(to: Span, source: Span)
  | fill(to: Span, word: u64)
  | move_up(number: Span, by: Size)
  | add(to: Span, sign: Sign, amount: Span)
  | schoolbook(to: Span, a: Span, b: Span)
  | open(to: Spectrum, source: Span)
  | forward(Spectrum)
  | convolve(x: Spectrum, factor: Spectrum)
  | square(Spectrum)
  | convolve_by_power(Spectrum)
  | gather(from: Spectrum, target: Gather)
  | subtract_multiple(to: Span, a: Span, factor: u64)
  | divide_by_word(to: Span, dividend: Span, divisor: u64)
  | leaf(to: Span, source: Span)
  | spell(number: Span, digits: Size)
  | separate(grouping: Grouping, characters: Size)
  | pack(to: Span, bytes: Size)
  | to_binary(chunk: Span)

// A convolution's result is added to the lowest `kept` words of `to`, or subtracted from them. Any
// words above those count as zeros, so they have to be within the cycle.
pub data Gather { to: Span, kept: Size, sign: Sign }

// How many word operations the whole pass takes.
pub fn Pass.length(self) -> Size {
  match self {
    :assign(to, _) | :fill(to, _) | :subtract_multiple(to, _, _) | :divide_by_word(to, _, _) =>
      to.size
    :move_up(number, by) => number.size - by
    :add(_, _, amount) => amount.size
    :schoolbook(_, a, b) => a.size * b.size
    :open(x, _) => opening.length(x.rows)
    :forward(x) => transform.forward_length(x.rows)
    :convolve(x, _) | :square(x) | :convolve_by_power(x) => transform.convolve_length(x.rows)
    :gather(x, target) => planes * min(target.to.size, x.cycle())
    :leaf(_, source) => leaf.length(source.size)
    :spell(_, count) | :separate(_, count) | :pack(_, count) => count
    :to_binary(chunk) => packing.length(chunk.size)
  }
}

// Does one piece of the pass, and returns the carry for the next.
pub fn Pass.run(self, edit memory: Memory, radix: Radix, piece: Piece) -> u64 {
  claim memory.banks.all_of(:scratch).size == old memory.banks.all_of(:scratch).size

  spec before = old memory.banks
  claim if self is :schoolbook(to, a, b)
      and before.is_all_of(to, :answer)
      and before.is_operand(a)
      and before.is_operand(b) {
    memory.banks.all_of(:answer).size == to.size
      and if has_multiplied(
        before.all_of(:answer),
        before.words(a),
        before.words(b),
        piece.start,
        piece.carry,
      ) {
        has_multiplied(
          memory.banks.all_of(:answer),
          before.words(a),
          before.words(b),
          piece.end,
          result,
        )
      }
  }

  claim if self is :divide_by_word(to, a, by)
      and before.is_all_of(to, :answer)
      and before.is_operand(a) {
    memory.banks.all_of(:answer).size == to.size
      and memory.banks.all_of(:remainder) == before.all_of(:remainder)
      and if has_divided(before.all_of(:answer), before.words(a), by, piece.start, piece.carry) {
        has_divided(memory.banks.all_of(:answer), before.words(a), by, piece.end, result)
      }
  }

  edit banks = memory.banks
  match self {
    :assign(to, source) =>
      banks.lend(to, source, (target, x) => loops.assign(edit target, x, piece))
    :fill(to, word) => banks.place(to)[piece.start..piece.end].fill(word)
    :move_up(number, by) => loops.move_up(edit banks.place(number), by, piece)
    :add(to, sign, amount) => return banks.lend(
      to,
      amount,
      (target, x) => loops.add(edit target, x, Adder(radix, sign), piece),
    )
    :schoolbook(to, a, b) => return banks.lend_with_two(
      to,
      a,
      b,
      (target, x, y) => loops.multiply(edit target, x, y, piece),
    )
    :open(x, source) =>
      opening.run(edit memory.lines[x.at..x.end()], banks.words(source), radix, piece)
    :forward(x) => transform.forward(edit memory.lines, x, piece)
    :convolve(x, factor) => memory.lines.edit_split(factor.at, (working, kept) => {
      transform.convolve(edit working, x, kept[..factor.end() - factor.at], piece)
    })
    :square(x) => transform.convolve(edit memory.lines, x, [], piece)
    :convolve_by_power(x) =>
      transform.convolve(edit memory.lines, x, powers.transform_for(radix, x.cycle()), piece)
    :gather(x, target) => {
      edit to = banks.place(target.to)
      scale = digits.scale(x.rows, target.sign)
      return digits.gather(edit to, target.kept, memory.lines[x.at..x.end()], scale, radix, piece)
    }
    :subtract_multiple(to, a, by) =>
      return banks.lend(to, a, (target, x) => loops.subtract_multiple(edit target, x, by, piece))
    :divide_by_word(to, dividend, by) => return banks.lend(
      to,
      dividend,
      (target, x) => loops.divide_by_word(edit target, x, by, piece),
    )
    :leaf(to, source) => {
      edit lines = memory.lines[workbench_lines..]
      return banks.lend(to, source, (target, x) => leaf.convert(edit target, x, edit lines, piece))
    }
    :spell(number, _) => memory.text.spell(banks.words(number), piece)
    :separate(grouping, count) => separate(edit memory.text.last(count), grouping, piece)
    :pack(to, bytes) => return banks.lend_with_text(
      to,
      bytes,
      (target, text) => packing.pack(edit target, text, piece),
    )
    :to_binary(chunk) => packing.to_binary(edit banks.place(chunk), piece)
  }

  0
}

// Where a pass's last carry goes, which is usually into the words above those that it covered. A
// division's is its remainder.
pub fn Pass.ripple(self, carry: u64) -> Ripple? {
  match self {
    :add(to, sign, amount) => Ripple.of(to.above(amount.size), sign, carry)
    :gather(x, target) => Ripple.signed(target.to.above(min(target.to.size, x.cycle())), carry)
    :divide_by_word(_, _, _) => Ripple.of(Span { bank: :remainder, size: 1 }, :plus, carry)
    else => none
  }
}

// Adds a word to a number or subtracts it, and drops a carry out of the top. It takes one operation
// for each word that changes.
pub data Ripple { number: Span, sign: Sign, amount: u64 }

pub fn Ripple.of(number: Span, sign: Sign, amount: u64) -> Ripple? {
  if number.size > 0 and amount != 0 { Ripple { number, sign, amount } } else { none }
}

// Adds an amount that's in two's complement.
pub fn Ripple.signed(number: Span, amount: u64) -> Ripple? {
  if amount >> 63 == 0 {
    Ripple.of(number, :plus, amount)
  } else {
    Ripple.of(number, :minus, 0 -% amount)
  }
}

// Changes the lowest word, and returns what's left to do.
pub fn Ripple.step(self, edit memory: Memory, radix: Radix) -> Ripple? {
  edit word = memory.banks.place(@number)[0]
  (sum, carry) = Adder(radix, @sign).add_word(word, @amount, 0)
  word = sum
  Ripple.of(@number.above(1), @sign, carry)
}
