// Passes are the tasks that do a job's arithmetic. Each is a known number of word operations, which
// can be done in pieces of any size.
import ./loops
import ./piece { Piece }
import ./memory { Memory, Slot, load }
import ./span { Span }

pub type Pass =
  | load(to: Span, operand: Slot)
  | store(output: Slot, source: Span)
  | assign(to: Span, source: Span)
  | add(to: Span, long: Span, short: Span)
  | subtract(to: Span, amount: Span)
  | schoolbook(to: Span, a: Span, b: Span)
  | scale(number: Span, factor: u64)
  | subtract_multiple(to: Span, a: Span, factor: u64)
  | decrement(number: Span)
  | divide_by_word(to: Span, dividend: Span, divisor: u64)
  | shift_right(number: Span, bits: Int)
  | spell(chunks: Span, digits: Size)

// How many word operations the whole pass takes.
pub fn Pass.length(self) -> Size {
  match self {
    :load(to, _) | :assign(to, _) | :add(to, _, _) | :subtract(to, _) => to.size
    :subtract_multiple(to, _, _) | :divide_by_word(to, _, _) => to.size
    :scale(number, _) | :decrement(number) | :shift_right(number, _) => number.size
    :store(_, source) => source.size
    :schoolbook(_, a, b) => a.size * b.size
    :spell(_, digits) => digits
  }
}

// Does one piece of the pass, and returns the carry for the next.
pub fn Pass.run(self, edit memory: Memory, piece: Piece) -> u64 {
  edit scratch = memory.scratch
  match self {
    :load(to, slot) => load(edit scratch, to, memory.operands[slot].magnitude.limbs, piece)
    :store(slot, source) => memory.outputs[slot].store(scratch, source, piece)
    :assign(to, source) => loops.assign(edit scratch, to, source, piece)
    :add(to, long, short) => return loops.add(edit scratch, to, long, short, piece)
    :subtract(to, amount) => return loops.subtract(edit scratch, to, amount, piece)
    :schoolbook(to, a, b) => return loops.multiply(edit scratch, to, a, b, piece)
    :scale(to, factor) => return loops.multiply_by_word(edit scratch, to, to, factor, piece)
    :subtract_multiple(to, a, by) => return loops.subtract_multiple(edit scratch, to, a, by, piece)
    :decrement(number) => return loops.decrement(edit scratch, number, piece)
    :divide_by_word(to, dividend, by) => loops.divide_by_word(edit scratch, to, dividend, by, piece)
    :shift_right(number, bits) => loops.shift_right(edit scratch, number, bits, piece)
    :spell(chunks, _) => return memory.text.spell(scratch, chunks, piece)
  }

  0
}
