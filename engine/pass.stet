// Passes are the tasks that do a job's arithmetic. Each is a known number of word operations, which
// can be done in pieces of any size.
import ./loops { Piece }
import ./memory { Memory, Slot, load }
import ./span { Span }

pub type Pass =
  | load(to: Span, operand: Slot)
  | store(output: Slot, source: Span)
  | assign(to: Span, source: Span)
  | add(to: Span, long: Span, short: Span)
  | subtract(to: Span, amount: Span)
  | schoolbook(to: Span, a: Span, b: Span)

// How many word operations the whole pass takes.
pub fn Pass.length(self) -> Size {
  match self {
    :load(to, _) | :assign(to, _) | :add(to, _, _) | :subtract(to, _) => to.size
    :store(_, source) => source.size
    :schoolbook(_, a, b) => a.size * b.size
  }
}

// Does one piece of the pass, and returns the carry for the next.
pub fn Pass.run(self, edit memory: Memory, piece: Piece) -> u64 {
  edit scratch = memory.scratch
  match self {
    :load(to, slot) => load(edit scratch, to, memory.operands[slot].magnitude.limbs, piece)
    :store(slot, source) => memory.outputs[slot].store(scratch, source, piece)
    :assign(to, source) => loops.assign(edit scratch, to, source, piece)
    :add(to, long, short) => return loops.add(edit scratch, to, long, short, piece)
    :subtract(to, amount) => return loops.subtract(edit scratch, to, amount, piece)
    :schoolbook(to, a, b) => return loops.multiply(edit scratch, to, a, b, piece)
  }

  0
}
