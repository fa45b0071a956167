// What a job needs, which is worked out from the sizes of its operands before it starts.

// What a task needs, along with all the tasks that it schedules. `work` is about how many
// operations they take.
pub data Cost { scratch_words: Size = 0, lines: Size = 0, stack_tasks: Size = 1, work: Int = 0 }

// The cost of this task and then another, which can use the same memory.
pub fn Cost.and_then(self, other: Cost) -> Cost {
  Cost {
    scratch_words: max(@scratch_words, other.scratch_words),
    lines: max(@lines, other.lines),
    stack_tasks: max(@stack_tasks, other.stack_tasks),
    work: @work + other.work,
  }
}

pub fn Cost.times(self, count: Int) -> Cost { Cost { ..self, work: count * @work } }

// The cost of this task while another holds some memory and has tasks waiting, with that one's
// work.
pub fn Cost.within(self, other: Cost) -> Cost {
  Cost {
    scratch_words: @scratch_words + other.scratch_words,
    lines: @lines + other.lines,
    stack_tasks: @stack_tasks + other.stack_tasks,
    work: @work + other.work,
  }
}

// An estimate for a job that may take anything from `least` to `most` operations, depending on its
// numbers' words. It's within a fifth of them all if `most` is at most half as much again.
pub fn estimate_between(least: Int, most: Int) -> Int {
  require 0 < least <= most
  claim least <= result <= most
  claim if 2 * most <= 3 * least { 5 * result <= 6 * least and 4 * most < 5 * (result + 1) }

  Int(2 * i128(least) * most / (i128(least) + most))
}

pub data Needs {
  cost: Cost,
  answer_words: Size = 0,
  remainder_words: Size = 0,
  text_bytes: Size = 0,
}

const word_bytes = 8
const line_bytes = 128

// A package can't ask for a type's size, so this is a bound that a test compares with the heap.
const task_bytes = 104

// A list's allocation is never smaller than four words, and a job has two lists for its answer and
// one for scratch.
const rounding_bytes = 3 * 4 * word_bytes

// The most that the job asks of the heap.
pub fn Needs.bytes(self) -> Int {
  words = @cost.scratch_words + @answer_words + @remainder_words
  words * word_bytes
    + @cost.lines * line_bytes
    + @text_bytes
    + @cost.stack_tasks * task_bytes
    + rounding_bytes
}
