// The steps of a multiplication, and what they need.
import big { Integer }
import ./memory { Memory, word_count }
import ./needs { Needs }
import ./span { Span }
import ./stack { Stack }

pub fn needs(a: Integer, b: Integer) -> Needs {
  size = word_count(a) + word_count(b)
  Needs {
    scratch_words: 2 * size,
    stack_tasks: 4,
    output_words: [size, 0],
    estimated_work: 2 * size + word_count(a) * word_count(b),
  }
}

pub fn start(edit stack: Stack, a: Integer, b: Integer) {
  first = Span { at: 0, size: word_count(a) }
  second = first.next(word_count(b))
  product = second.next(first.size + second.size)
  stack.schedule([
    :run(:load(first, 0)),
    :run(:load(second, 1)),
    :run(:schoolbook(product, first, second)),
    :run(:store(0, product)),
  ])
}

pub fn collect(edit memory: Memory) -> Integer {
  memory.outputs[0].take_integer(memory.operands[0].negative != memory.operands[1].negative)
}
