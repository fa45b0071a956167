// What a job needs, which is worked out from the sizes of its operands before it starts.
pub data Needs {
  scratch_words: Size,
  stack_tasks: Size,
  output_words: [Size; 2] = [0, 0],
  text_bytes: Size = 0,
  estimated_work: Int,
}

const word_bytes = 8

// A package can't ask for a type's size, so this is a bound that a test compares with the heap.
const task_bytes = 88

// A list's allocation is never smaller than four words, and a job has two lists for its answer and
// one for scratch.
const rounding_bytes = 3 * 4 * word_bytes

// The most that the job asks of the heap.
pub fn Needs.bytes(self) -> Int {
  words = @scratch_words + @output_words[0] + @output_words[1]
  words * word_bytes + @text_bytes + @stack_tasks * task_bytes + rounding_bytes
}
